# Write the main copy and a backup. This has a bug.
copy main
copy backup

save
  write main
  write backup
  flush
  confirm

load whole main
load whole backup
