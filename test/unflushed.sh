# Prints a file with the most lists, steps and load lines, which never flushes. It's given the number
# of copies, and how to load them.
unflushed() {
  for copy in $(seq "$1"); do echo "copy c$copy"; done
  for list in $(seq 8); do
    echo save
    for step in $(seq 15); do
      case $(((list + step) % 5)) in 0) part=header ;; 1) part=data ;; 2) part=blank ;; *) part= ;; esac
      echo "write c$((list * step / 2 % $1 + 1)) $part"
    done
    if [ "$list" = 4 ]; then echo confirm; else echo 'write c1'; fi
  done
  for _ in $(seq 8); do echo load "$2" $(seq -f 'c%g' "$1"); done
}
