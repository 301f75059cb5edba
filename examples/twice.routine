# Write the main copy and then a backup, with one flush too many.
copy main
copy backup

save
  write main
  flush
  flush
  write backup
  flush
  confirm

load whole main
load whole backup
