#!/bin/sh
# Tests the output and exit codes of the built program, $PROGRAM. It runs in an empty folder.
set -eu
. "$(dirname "$0")/expect.sh"

expect_exit 0 "$PROGRAM" list
expect_text out 'slots-early-confirm'

expect_exit 1 "$PROGRAM" replay slots-early-confirm 5 lost:4
expect_text out 'The game loads save 1, though save 2 was confirmed.'

expect_exit 2 "$PROGRAM" replay slots 5 lost:4
expect_text err 'it would undo a completed flush'

# A report that was lost isn't taken for a verdict.
expect_exit 74 sh -c '"$PROGRAM" check slots > /dev/full'
expect_text err 'the output is incomplete'

expect_exit 0 "$PROGRAM" --help
expect_text out usage
expect_text out 'twice its lists and one more'

# Whatever a file is called, its replay command runs in a real shell as it's shown.
mkdir bin
ln -s "$PROGRAM" bin/crash-explorer
for name in 'my game' "it's" '$HOME `id` "*" \' '~' '#' '-x' 'café' "$(printf 'caf\351')" "$(printf 'a\nb')"; do
  printf 'copy a\nsave\nconfirm\nload whole a\n' > "./$name.routine"
  expect_exit 1 "$PROGRAM" check -- "$name.routine"
  LC_ALL=C sed -n '/Replay: /,$p' out | LC_ALL=C sed '1s/^ *Replay: //' > replay.sh
  expect_exit 1 env PATH="$PWD/bin:$PATH" sh replay.sh
  expect_text out 'The game finds no save, though save 1 was confirmed.'
done

# What can't be read is refused by its path as given.
mkdir folder.routine
ln -s /dev/zero endless.routine
for path in folder.routine endless.routine bin/./gone.routine; do
  expect_exit 2 timeout 5 "$PROGRAM" check slots "$path"
  expect_text err "crash-explorer: $path: "
  [ ! -s out ] || { echo "$path: a refusal printed a report"; exit 1; }
done
