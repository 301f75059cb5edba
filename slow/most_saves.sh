#!/bin/sh
# Runs the built program, $PROGRAM, with over 500 writes pending at once. It takes about 15 seconds,
# and minutes with a development build.
set -eu
. "$(dirname "$0")/../test/unflushed.sh"

folder=$(mktemp -d)
trap 'rm -r "$folder"' EXIT
unflushed 2 whole > "$folder/long.routine"
code=0
timeout 90 "$PROGRAM" check "$folder/long.routine" --sectors 2 --saves 32 --limit 1000 \
  > "$folder/out" || code=$?
[ "$code" = 1 ] || { echo "exit code $code, not 1"; exit 1; }
grep -F 'Disks: 477,142 tried' "$folder/out"
