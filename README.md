# Save Game Crash Explorer
What happens if the power fails halfway through a save? This command runs save routines on a simulated disk, tries every state that a power cut could leave, and runs the routine's loader on each. Each way that progress gets lost is shrunk, and told as a short timeline.

    stet build -o tmp/crash-explorer
    export PATH="$PWD/tmp:$PATH"

    crash-explorer list                       # the routines: 3 are sound and 9 are broken
    crash-explorer check                      # explore them all
    crash-explorer check slots --sectors 16   # 393,217 disks, in under a second
    crash-explorer check mirror-no-barrier

The last of those prints:

    == mirror-no-barrier: LOSES PROGRESS in 1 way
    Like mirror, but writes both copies before it flushes.
    Disks: 21,505 tried, 4,744 failed, 230 skipped as duplicates.

      1. All progress is gone
         ...  save 1 is confirmed and flushed
           5  save 2  write main copy to sectors 0-6  TEARS, losing sector 0
           6  save 2  write backup to sectors 7-13    TEARS, losing sector 7
              POWER CUT
         The game finds no save, though save 1 was confirmed.
         Replay: crash-explorer replay mirror-no-barrier 6 torn:5:0 torn:6:7 --saves 3 --sectors 6

Run that replay to see it again, or take out a fault and watch the save survive:

    crash-explorer replay mirror-no-barrier 6 torn:5:0

| Fault | What happens to the write in that step |
|-|-|
| `lost:STEP` | None of it lands |
| `torn:STEP:SECTOR` | That sector doesn't land |
| `late:STEP:LATER` | It's held back until the write in step LATER has had its turn |

| Option | Default | Meaning |
|-|-|-|
| `--saves` | 3 | How many times the game is saved, from 1 to 32 |
| `--sectors` | 6 | How many sectors of 64 bytes the game fills, from 2 to 64 |
| `--limit` | 1,000,000 | The most states that `check` tries for a cut after any one step |

Each pending sector about doubles a cut's states. Past the limit, `check` tries those with the fewest stale sectors, and names the save as unfinished.

The exit code is 0 if no progress is lost, 1 if some is, 2 for a bad command line or a fault that can't happen, and 3 if no failure was found but a save is unfinished.

## How it works
Pending writes can vanish, tear and land in any order, so each sector independently ends up with its flushed bytes or those of one pending write. src/walk.stet goes through those combinations by changing one entry at a time in a table over shared sector contents. A duplicate is recognized by asking whether an earlier cut could leave the same disk, so no state is stored or hashed, and memory doesn't grow with their number.

To try a routine of your own, write its `save` and `load` in src/routines/, and add it to catalog.stet there.

## What's proved
- A shrunk failure does the harm that it's labeled with when it's replayed, and without any one of its faults it does none.
- A fault is refused if a flush has completed since its write. After a replay, each sector holds what it did at the last flush, or what a pending write put there.
- A load only counts as harmless if it's, byte for byte, a save no older than the confirmed one, or if it finds nothing and nothing was confirmed.
- A routine's verdict is "safe" only if no failing disk and no unfinished cut was counted, and the exit code for a set of verdicts is 0 only if all are safe.

These rest on helpers that are only tested: working out the disk as of a flush, finding the last confirmed save, what each fault does to a write, and passing each result on to the report.

## What's only tested
- The search reaches exactly the states that brute force does, undoes no flush, and lists just the cuts that are over the limit. Brute force tries every order and every tear, on generated traces and on every trace of four steps from a small set.
- Every failing disk is counted, and if there's one, a failure is reported. Only the simplest are shrunk. For the routines here, on small games, shrinking them all finds no other way.
- Each replay command in the report prints the timeline above it, and loses no progress with any one fault taken out.
- The sound routines are safe, and each broken one does the harm that's expected.
- The built program's speed (test/speed.sh).

At run time, every replay checks that its faults can happen.
