# Save Game Crash Explorer
What happens if the power fails halfway through saving your game? You describe your save routine in a short text file. This command runs it on a simulated disk, tries every state that a power cut could leave, and runs your loader on each. If progress can be lost, it shows you how, as a short timeline.

## Checking your own routine
Build the command, from the top of this project:

    stet build -o tmp/crash-explorer
    export PATH="$PWD/tmp:$PATH"

Then describe your routine in a file whose name ends in `.routine`. This is examples/backup.routine:

    # Write the main copy and a backup. This has a bug.
    copy main
    copy backup

    save
      write main
      write backup
      flush
      confirm

    load whole main
    load whole backup

It keeps two copies of the game on the disk. Each save writes both, waits with `flush` until they're really on the disk, and then uses `confirm` to tell the player that the game is saved. The loader takes the main copy if its checksum fits, and otherwise tries the backup. You don't supply any game data, as the program makes up a small game with a hero, some rooms and gold.

Check the routine:

    crash-explorer check examples/backup.routine

That prints:

    == examples/backup.routine: LOSES PROGRESS in 1 way
    From a file, over 3 saves.
    Disks: 21,505 tried, 4,744 failed, 230 skipped as duplicates.

      1. All progress is gone
         ...  save 1 is confirmed and flushed
           5  save 2  write main to sectors 0-6     TEARS, losing sector 0
           6  save 2  write backup to sectors 7-13  TEARS, losing sector 7
              POWER CUT
         The game finds no save, though save 1 was confirmed.
         Replay: crash-explorer replay examples/backup.routine 6 torn:5:0 torn:6:7 --saves 3 --sectors 6

### Reading a failure
The first line is the verdict. The counts are of the disks that a power cut could leave, and a *duplicate* is one that was already tried for an earlier power cut. Many disks fail for the same reason, so the report groups them into *ways*, and shows one example of each.

A way's title is its *harm*. There are three: the game loads corrupt progress, a confirmed save is rolled back to an older one, or all progress is gone.

The timeline numbers the routine's steps, counting on from one save to the next. A write is *pending* until a flush after it has finished, and the words in capitals say what the power cut did to a pending write. Those are the failure's *faults*. Here the power fails after step 6, while both writes are pending. Each of them loses a sector, so neither checksum fits, and the game finds no save.

The last line is a command that replays the failure. It gives the step that the power fails after, and then the faults:

| Fault | In a timeline | What happens to the write in that step |
|-|-|-|
| `lost:STEP` | VANISHES | None of it lands on the disk. |
| `torn:STEP:SECTOR` | TEARS | That sector doesn't land. |
| `late:STEP:LATER` | LANDS LATE | It's held back until the write in step LATER has had its turn. |

A failure needs every one of its faults. Take one out of the replay, and the game survives:

    crash-explorer replay examples/backup.routine 6 torn:5:0

That prints:

    ...  save 1 is confirmed and flushed
      5  save 2  write main to sectors 0-6     TEARS, losing sector 0
      6  save 2  write backup to sectors 7-13  lands
         POWER CUT
    The game loads save 2, and no confirmed save is lost.

### Fixing it
The bug is that both copies are pending at once. Add a `flush` line after `write main`, and check the file again:

    == examples/backup.routine: safe
    From a file, over 3 saves.
    Disks: 446 tried, 0 failed, 12 skipped as duplicates.

"Safe" covers one power cut. It doesn't cover a second one, while the game recovers from the first or in a later save.

## Commands and options
The program also has twelve built-in routines, of which three are sound and nine are broken. You can name one wherever you can name a file, and `check` takes any mix of the two.

    crash-explorer list                       # Describes the built-in routines.
    crash-explorer check                      # Checks them all.
    crash-explorer check slots --sectors 16   # Tries 393,217 disks, in under a second.

| Option | Default | Meaning |
|-|-|-|
| `--saves` | 3, or for a file, twice its lists of steps and one more | How many times the game is saved, from 1 to 32 |
| `--sectors` | 6 | How many sectors of 64 bytes the game fills, from 2 to 64 |
| `--limit` | 1,000,000 | The most states that `check` tries for a power cut after any one step |
| `--spare-flushes` | Off | Has `check` name the flushes that a safe file could do without |

The exit code is 0 if no progress is lost, and 1 if some is. It's 2 for a bad command line, a refused file or a fault that can't happen. It's 3 if no failure was found but a save had too many states to finish. It's 74 if the output couldn't be written, and 141 if its pipe was closed.

## What a report can miss
**A save can have too many states to finish.** A *cut* is a power cut after one particular step, and each sector of a pending write about doubles the states that it could leave. A cut is *finished* if all of those were tried. If there are more than `--limit`, `check` tries the ones with the fewest *stale* sectors, which are those that missed the last write to them. The report then names the save as unfinished, and never calls the routine safe.

**One bug can hide another, so check again after each fix.** A failure is *simple* if it has no fault, or just one lost write or torn sector, without which the game loads properly. A report names every harm that a simple failure does at a finished cut. A harm that no simple failure does can be missing altogether, such as one that takes two faults.

**A higher limit can show fewer ways.** "At least 2 ways" can become "1 way" under a higher `--limit`. More cuts are then finished, so a later cut's disk may be skipped as a duplicate, and its way with it. The way that drops out is still real, and its replay still fails.

**A small game can hide a bug.** `--limit` is for each step, so a long file that seldom flushes can take many minutes. Start with `--sectors 2 --limit 1000`, but don't stop at that run's "safe". In a game of two sectors, a save may change just one of them, so its data can't tear into a mix of two saves.

## Writing a routine file
A file has places, then lists of steps, then load lines, with each item on its own line. Blank lines, extra white space and anything from `#` on are ignored. This is examples/rename.routine, which has three places, two lists and one load line:

    # Write a spare copy, and then switch to it, as a rename does.
    copy a
    copy b
    pointer current

    save
      write a as spare copy
      flush
      write current -> a as pointer
      flush
      confirm
    save
      write b as spare copy
      flush
      write current -> b as pointer
      flush
      confirm

    load unchecked current

`crash-explorer check examples/rename.routine` prints:

    == examples/rename.routine: safe
    From a file, over 5 saves.
    Disks: 646 tried, 0 failed, 20 skipped as duplicates.

Take out the first `flush` of each list, and it loses progress in 3 ways.

**Places** lie on the disk in the order given, from sector 0. Each has its own one-word name.

| Place | What it is |
|-|-|
| `copy NAME` | A header sector, with a save's number and that save's checksum, and then the game's sectors |
| `pointer NAME` | One sector, which says only which copy it points at |

**Steps** come in lists, each of which begins with the line `save`. Saves take the lists in turn, going round. Without `--saves`, a file gets twice as many saves as it has lists, and one more, in both `check` and `replay`. So every list is also tried on what its own last turn left. Built-in routines get 3, so give `--saves` to compare a file's counts with theirs.

| Step | What it does |
|-|-|
| `write COPY` | Writes this save's header and data |
| `write COPY header`, `write COPY data` | Writes just that part |
| `write POINTER -> COPY` | Points it there |
| `write PLACE blank` | Blanks the header or the pointer |
| `flush` | Waits until every write so far is on the disk |
| `confirm` | Tells the player that this save is safe |

A timeline calls a write by its words after `write`, unless the line ends with `as` and other words to call it by. Writes that are called the same are one kind when ways are told apart, so the example's `as spare copy` keeps one bug from being told for both `a` and `b`.

**Load lines** are written `load HOW PLACE...`. Each ranks the named copies that have a header by save number, highest first, with ties in the order named. A pointer stands for its copy, or for none while it's blank. The first line to take a copy decides. If none does, the game finds no save.

| HOW | What it takes |
|-|-|
| `whole` | The first whose checksum fits |
| `newest` | The very first, only if its checksum fits |
| `unchecked` | The very first, as it is |

A file may have up to 8 places, 8 lists of 1 to 16 steps, and 8 load lines. It needs a `confirm` somewhere, and a load line. Any other file, or one that can't be read, is refused, and no routine is run. The message says why, and gives the path, as `PATH:LINE` if a line is at fault.

## Which flushes can go
Every flush stalls the game. With `--spare-flushes`, `check` names those that a safe file could do without. This is examples/twice.routine:

    # Write the main copy and then a backup, with one flush too many.
    copy main
    copy backup

    save
      write main
      flush
      flush
      write backup
      flush
      confirm

    load whole main
    load whole backup

`crash-explorer check examples/twice.routine --spare-flushes` prints:

    == examples/twice.routine: safe
    From a file, over 3 saves.
    Disks: 446 tried, 0 failed, 15 skipped as duplicates.
    The flush on line 7 is spare.
    The flush on line 8 is spare.

A `flush` line is spare if no power cut would lose progress were it skipped in every save that takes its list. One in a list that no save takes isn't spare. The counts are those of the file as written, and built-in routines and files that aren't safe are reported as usual.

**Two spare flushes can't always both go.** Each is judged alone, with all the others kept. Take out both of those above, and the routine loses progress. So take out one, and check again.

The answer is for the run's own `--saves`, `--sectors` and `--limit`. With too few saves, a flush that a later save needs can be spare. Skipping a flush can also leave a cut with more states than the limit. If any disk that's tried then loses progress, the flush is needed, and gets no line. Otherwise it's named among the spare ones, in the file's order:

    The flush on line 6 has too many states to judge: 4,194,304 without it, and --limit is 1,000,000.

That number is the largest cut's in any save, so a limit that high settles it. The report says "No spare flush was found." only if no flush gets either kind of line. Each flush can take as long to judge as the file would take to check without it, which can be far longer than with it.

## What's proved
Stet's compiler proves the promises below for every routine, whether it's built in or read from a file. A *crash* here is one power cut, with its faults.

The proofs have three limits in common. They hold for runs that end without a panic. They don't cover the command line or any printed text, so they're about the findings that the report is written from. And they hold only for the run's own `--saves` and `--sectors`: a file that's safe, or a flush that's spare, may not be with more saves or a larger game. The default `--saves` takes each list twice, but isn't proved to be enough.

**Safe means safe.** If the verdict is "safe", no crash loses progress, and `check` only chooses exit code 0 if that's so of every routine that it ran. Given the verdicts, the code is 0 if all are safe, 1 if any loses progress, and otherwise 3. A load counts as harmless in just two cases. Either it's a real save, byte for byte, and no older than the last that was confirmed, or it finds nothing and nothing was confirmed. A real save is never called corrupt.

**Failures are real and minimal.** Each failure can happen, and does the harm that it's labeled with when it's replayed. Without any one of its faults, the game loads properly. The verdict is "loses progress" exactly if there's such a failure to show. Its timeline starts early enough: the steps that it leaves out have no pending write, and belong to no save after the last that they confirm.

**Nothing is missed silently.** The search only tries disks that a cut could leave, and tries them all unless it lists that cut as unfinished. It only skips a disk that it has already tried with the same save confirmed. If a disk at a finished cut loses progress, there's at least one failure to show, and there's one for each harm that a simple failure does at such a cut, even on a duplicate disk. It isn't proved that the report has *each* way. The proofs would also let the search give up on any cut, as long as it said so.

**The simulated disk keeps its rules.** It records each write's own bytes, and each flush and confirmation as it's made. A cut could leave a disk if each sector holds what it did at the last completed flush, or what a pending write puts there, and every such disk is the replay of some crash. So no flush is undone, on a disk that's tried or one that's replayed, and a fault on a flushed write is refused. After a replay, each sector holds the last pending write to reach it, or what was flushed if none does. Writes that aren't late land in order, and a late one lands after the write that it waits for. The proof leaves the order of several late writes partly open, and doesn't cover reading a disk's bytes.

**Spare means spare.** A flush is only called spare if one of the saves takes it, and no crash loses progress when the file is run without it. Each flush that the saves take and that isn't named is needed, and the crash that shows this is replayed and checked on every call. Each line that's named holds a `flush`. Flushes are judged just when you ask and the file is safe, and that changes no other finding. That skipping a flush keeps the other steps as they were is only tested.

**A file's steps and load lines are followed.** Reading a file's text never panics, whatever its bytes. A file that's accepted is within the limits, has a `confirm` and a load line, and only writes to places of the right kind. Each save takes just its list's steps, in order, with the lists taken in turn, and each write has its name and covers just the sectors that it names. Given a load line's copies, their numbers and which checksums fit, the loader picks the copy that the table says, and the first line to take a copy decides. The jobs around these are only tested, as the next section says.

## What's only tested
**The report.** Tests check its verdicts, its counts of disks, the saves that it names as unfinished, and which example it shows for a way. Following a timeline by hand leaves the disk that was replayed, and its last lines say what the game loads from that. Each replay command prints the timeline above it, exits with 1, and loses no progress with any one fault taken out. It runs in a real shell, whatever the path.

**Which ways are found.** Each way that takes one lost write or one torn sector is reported, if its cut is finished, its disk isn't a duplicate, and it doesn't shrink to something else. (To *shrink* a failure is to simplify it until it needs each of its faults.) Only the simplest failing disks are shrunk, so a way that takes several faults can be hidden by another, and its harm with it. For the built-in routines, on small games, shrinking them all finds no other way. The shrinker's shortcuts don't change what a crash shrinks to, and it checks on every call that the crash it's given loses progress.

**Reading and running a file.** It's only tested that every good file is accepted, that each line is read as it's meant, and that each kind of bad file is refused at the right line. So are the bytes that a write puts down, and how the loader gathers its facts from a line and the disk, follows a pointer and reads the chosen copy. Generated files save and load as a plain model of the format does, and one with a stray word is run or refused without a panic. A file that's safe at the default `--saves` is safe with 32, but that's only tried on rings of 2 to 5 copies behind a pointer, with one step taken out.

**The search, against brute force.** The disks that a cut could leave are those that brute force reaches, by trying every order and every tear. That's compared on generated runs on disks of three and six sectors, on every run of four steps from a small set, and on each built-in routine with a small game. The search ends, lists just the cuts that are over the limit, and tries no disk twice between confirmations unless a cut was unfinished. A replay agrees with a plain model of a disk, even with many faults and several late writes, and accepts just the faults that the model does. Every replay also checks that its faults can happen.

**Judging flushes.** On generated variants of four sound routines, the flushes that are called spare are just those that brute force can do without, within the limit, and they come in the file's order. A flush is only left unjudged when `--limit` is the reason, and then gets the size of brute force's largest cut. The option adds nothing to a report but its own lines.

**The built-in routines.** The sound ones are safe, and each broken one does the harm that's expected. It isn't proved that they do what `list` says, or that any routine is handed each of the game's saves under the right number. Large games can't be finished, so there `slots` and `mirror` rest on a checksum of 96 bits. Written as a file and given as many saves, each gets the same verdict. It gets the same counts and failures too, apart from the journals, whose markers hold no save number as a file's headers do.

**Speed.** test/speed.sh times the built program, and slow/most_saves.sh does so for the longest file.

## Working on the program
Pending writes can vanish, tear and land in any order, so each sector independently ends up with its flushed bytes or those of one pending write. src/walk.stet goes through those combinations by changing one entry at a time in a table over shared sector contents. A duplicate is recognized by asking whether an earlier cut could leave the same disk, so no disk is stored or hashed, and memory doesn't grow with their number.

Start reading at src/explore.stet, which takes each failing disk from src/losses.stet, has src/shortcuts.stet shrink it if it looks new, and keeps the example that src/ways.stet ranks best. The tests in src/end_to_end/ run the whole command, with a file for each subject. To check a change, run `stet prove --thorough` and then `stet test --thorough --scripts`. NOTES.md has the rules that a change has to keep.

For a routine that a file can't describe, write its `save` and `load` in src/routines/, and add it to catalog.stet there.
