# Write a spare copy, and then switch to it, as a rename does.
copy a
copy b
pointer current

save
  write a as spare copy
  flush
  write current -> a as pointer
  flush
  confirm
save
  write b as spare copy
  flush
  write current -> b as pointer
  flush
  confirm

load unchecked current
