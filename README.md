# Save Game Crash Explorer
What happens if the power fails halfway through a save? This command runs save routines on a simulated disk, tries every state that a power cut could leave, and runs the routine's loader on each. Each way that progress gets lost is shrunk, and told as a short timeline.

    stet build -o tmp/crash-explorer
    export PATH="$PWD/tmp:$PATH"

    crash-explorer list                       # the routines: 3 are sound and 9 are broken
    crash-explorer check                      # explore them all
    crash-explorer check slots --sectors 16   # 393,217 disks, in under a second
    crash-explorer check mirror-no-barrier

The last of those prints:

    == mirror-no-barrier: LOSES PROGRESS in 1 way
    Like mirror, but writes both copies before it flushes.
    Disks: 21,505 tried, 4,744 failed, 230 skipped as duplicates.

      1. All progress is gone
         ...  save 1 is confirmed and flushed
           5  save 2  write main copy to sectors 0-6  TEARS, losing sector 0
           6  save 2  write backup to sectors 7-13    TEARS, losing sector 7
              POWER CUT
         The game finds no save, though save 1 was confirmed.
         Replay: crash-explorer replay mirror-no-barrier 6 torn:5:0 torn:6:7 --saves 3 --sectors 6

Run that replay to see it again, or take out a fault and watch the save survive:

    crash-explorer replay mirror-no-barrier 6 torn:5:0

| Fault | What happens to the write in that step |
|-|-|
| `lost:STEP` | None of it lands |
| `torn:STEP:SECTOR` | That sector doesn't land |
| `late:STEP:LATER` | It's held back until the write in step LATER has had its turn |

| Option | Default | Meaning |
|-|-|-|
| `--saves` | 3 | How many times the game is saved, from 1 to 32 |
| `--sectors` | 6 | How many sectors of 64 bytes the game fills, from 2 to 64 |
| `--limit` | 1,000,000 | The most states that `check` tries for a cut after any one step |

Each pending sector about doubles a cut's states. Past the limit, `check` tries those with the fewest stale sectors, and names the save as unfinished.

The exit code is 0 if no progress is lost, 1 if some is, 2 for a bad command line or a fault that can't happen, and 3 if no failure was found but a save is unfinished. It's 74 if the output couldn't be written, and 141 if its pipe was closed.

## How it works
Pending writes can vanish, tear and land in any order, so each sector independently ends up with its flushed bytes or those of one pending write. src/walk.stet goes through those combinations by changing one entry at a time in a table over shared sector contents. A duplicate is recognized by asking whether an earlier cut could leave the same disk, so no state is stored or hashed, and memory doesn't grow with their number.

To try a routine of your own, write its `save` and `load` in src/routines/, and add it to catalog.stet there.

## What's proved
These hold for runs that end without a panic. A disk is one that a cut *could leave* if each sector holds what it did at the last completed flush, or what a pending write puts there.

- **Safe means safe.** If a routine's verdict is "safe", no crash loses progress, whatever its cut and its faults. `check` only exits with 0 if that's so of every routine that it ran, on a game with the given `--saves` and `--sectors`. That the routine is handed each of those saves is only tested.
- **Failures are real and minimal.** Each failure that's handed to the report can happen, and does the harm that it's labeled with when it's replayed with the routine's loader. Without any one of its faults, it does none. The verdict is "loses progress" exactly if there's such a failure.
- **No disk is missed.** The search only tries disks that a cut could leave, and tries them all unless it lists that cut as unfinished. It only skips a disk that it has already tried with the same save confirmed. If one of a finished cut's disks loses progress, there's at least one failure to show.
- **No flush is undone,** on a disk that's tried or one that's replayed. Once a flush has followed a write, its sectors hold that write or a later one, and a fault on it is refused.
- **Faults do what the table says.** After a replay, each sector holds a pending write that wasn't lost or torn there, or what was flushed if there's none. That write is the last to land: none of the others waits for it, and unless it's late, none is newer. Every disk that a cut could leave is the replay of some crash.
- **Harm is judged by the trace.** A load is harmless exactly if it's, byte for byte, a save no older than any that was confirmed before the cut, or if it finds nothing and nothing was confirmed. A real save is never called corrupt. The trace records each write's own bytes, and each flush and confirmation as it's made.
- **A timeline's first step** is early enough: the steps before it have no pending write, and belong to no save after the last that they confirm.
- **The exit code** for a set of verdicts is 0 if all are safe, 1 if any loses progress, and otherwise 3.

The proofs start at the recorded trace and the loader's answer, and stop at the findings that the report is written from. They don't cover the routines, reading a disk's bytes, the command line or the wording of any printed text.

## What's only tested
- The disks that a cut could leave are those that brute force reaches, by trying every order and every tear. That's compared on generated traces of three and six sectors, on every trace of four steps from a small set, and on each routine's own trace for small games.
- The search ends, tries no disk twice between confirmations unless a cut was unfinished, and lists just the cuts that are over the limit. The proofs would let it give up on any cut, as long as it said so.
- The counts of disks that were tried, failed and skipped.
- Whatever the routine, each way that takes one lost write or one torn sector is reported, if its cut is finished and its disk isn't a duplicate. The proofs only promise one failure.
- Only the simplest failing disks are shrunk, so a way that takes several faults can be hidden by another with the same harm. For the routines here, on small games, shrinking them all finds no other way.
- A replay agrees with a plain model of a disk, with many faults at once, and accepts just the faults that the model does. That settles the order of several late writes, which the proof leaves partly open.
- Following a timeline by hand leaves the disk that was replayed, and its last lines say what the game loads from that.
- The report gives each routine's verdict, tells each failure, and names just the saves that are too large.
- Each replay command in the report prints the timeline above it and exits with 1, and loses no progress with any one fault taken out.
- The sound routines are safe, and each broken one does the harm that's expected. Large games can't be finished, so there `slots` and `mirror` rest on a checksum of 96 bits.
- The built program's speed (test/speed.sh).

At run time, every replay checks that its faults can happen, and the shrinker checks that the crash it's given loses progress.
