#!/bin/sh
# Runs the built program, $PROGRAM, at full size. The longest runs take a few seconds each, and
# the others well under one, so the time limits leave room for a slow machine.
set -eu
. "$(dirname "$0")/expect.sh"
. "$(dirname "$0")/unflushed.sh"

# Runs `check` with a time limit in seconds, and compares its exit code.
check() {
  seconds=$1
  expected_code=$2
  shift 2
  expect_exit "$expected_code" timeout "$seconds" "$PROGRAM" check "$@"
}

# Each save is a write of 17 sectors, with 2^17 states. One of those is the disk from before, which
# is tried again once that save's predecessor is confirmed. So there are 3 * 2^17 + 1 in all.
check 10 0 slots --sectors 16
expect_text out 'Disks: 393,217 tried, 0 failed'

# Hundreds of thousands of failing disks come down to a few timelines.
check 10 1 in-place --sectors 18
expect_text out 'LOSES PROGRESS in 2 ways'

# The default run finishes every routine.
check 10 1
if grep -qi unfinished out; then echo "the default run didn't finish"; exit 1; fi

# The largest game and the most saves, where thousands of pairs of sectors can tear together.
check 30 1 --sectors 64 --saves 32 --limit 10000
expect_text out 'Save 32 has too many states to finish'

# Nearly 200 writes are pending at once, so a failing disk has many faults to shrink.
unflushed 2 whole > long.routine
check 45 1 long.routine --sectors 2 --saves 12 --limit 2000
expect_text out 'Disks: 289,270 tried'

# Every limit at once.
unflushed 8 newest > largest.routine
check 60 1 largest.routine --sectors 64 --saves 32 --limit 100
expect_text out 'Save 32 has too many states to finish'

# Every list is full of flushes, so the most saves are explored again for each of 112 lines.
{
  printf 'copy a\ncopy b\n'
  for copy in a b a b a b a b; do
    printf 'save\nwrite %s\n' "$copy"
    for _ in $(seq 14); do echo flush; done
    echo confirm
  done
  echo 'load whole a b'
} > flushes.routine
check 45 0 flushes.routine --sectors 10 --saves 32 --spare-flushes
expect_text out 'Disks: 65,537 tried'
[ "$(grep -c 'is spare' out)" = 112 ] || { echo "expected 112 spare flushes: $(cat out)"; exit 1; }

# Without any one flush, each save has a cut that's over the limit, and all of those are tried.
printf '%s\n' 'copy a' 'copy b' 'copy c' save 'write a' flush 'write b' flush 'write c' flush confirm \
  'load whole a b c' > three.routine
check 60 0 three.routine --sectors 10 --spare-flushes
expect_text out 'The flush on line 6 has too many states to judge: 4,194,304 without it, and --limit is 1,000,000.'

# The largest game is written over itself, so hundreds of cuts finish with many sectors that can tear.
{
  printf 'copy a\nsave\nwrite a\nflush\n'
  for _ in $(seq 12); do echo 'write a'; done
  printf 'flush\nconfirm\nload whole a\n'
} > rewrite.routine
check 10 1 rewrite.routine --sectors 64 --saves 32 --limit 100
expect_text out 'All progress is gone'
