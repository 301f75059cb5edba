# Reviews

## 2027-01-06, at 3028421
One bug was found: a report can leave out a way to lose progress. No wrong verdict, count or spare flush was found. Below, `;` in a file stands for a line break, and options are the defaults unless they're given.

### What was tried
- About 11,900 generated files, a third of them safe, against a separate model written from the README, with 1 to 5 saves and 2 to 4 sectors. The verdicts, exit codes, counts and spare flushes all matched, even with `--limit` at the largest cut's size. Each reported failure replayed and needed each fault, and `--spare-flushes` added only its own lines.
- 170,000 more small files, for harms that a report leaves out, and for answers that change with `--saves` or `--sectors`.
- Speed, on 2,000 files with up to 8 lists, 32 saves and 64 sectors, limited to about 300,000 disks each. None panicked, and the slowest took 15 s.
- Files that are empty, cut short, doubled, named twice, in CR LF, CR or UTF-16, or behind a link to a pipe, and a report piped back in. Odd paths, options and faults, and the README's examples.

### Bug: a report leaves out a way that takes just one lost write
Save this as early.routine, and run `crash-explorer check early.routine`:

    copy a
    save
      write a header
      confirm
      write a data
      flush
    load unchecked a

**The right answer** has a way titled "All progress is gone". `replay early.routine 3 lost:1` says "The game finds no save, though save 1 was confirmed", and `replay early.routine 3` loads properly, so that failure is real and minimal. Its cut is finished, and its disk isn't a duplicate, as no earlier cut has the data. SPEC.md asks for "each way progress gets lost", and README.md says that each way that takes one lost write is reported. The exceptions in NOTES.md don't apply: there's only one fault, and no cut alone does this harm.

**The program** says "LOSES PROGRESS in 3 ways": two of corrupt progress and a rollback. It never says that all progress can go. The verdict and the exit code are right.

A rollback can be left out too. With `copy a; copy b; save; write a header; confirm; write a data; flush; write b; load newest b a`, the replay `8 lost:6` loads save 1 after save 2 was confirmed, and `8` alone loads properly. The report's 3 ways are all "All progress is gone".

### Gaps for the owner to decide
These follow the README and the notes, but could hurt a user. The worst is first.

1. **At the default `--saves`, a needed flush can be called spare, and a broken file safe.** The last list is only taken once. These slots confirm every second save: `copy a; copy b; save; write a; flush; save; write b; flush; confirm; load whole a b`. The report says "The flush on line 5 is spare." Without that line the file is still "safe", but with `--saves 4` all progress can go. Should the default take each list twice? Every such file that I found has a list with no `confirm`.
2. **`--sectors 2`, which the README suggests to start with, can call a broken file safe.** `copy a; copy b; pointer p; save; write a; write b; flush; write p -> a; flush; confirm; save; write b; flush; write p -> b; flush; confirm; load unchecked p` overwrites the live copy in save 3. It's "safe" with `--sectors 2`, and loads corrupt progress at the default. In a game of two sectors, save 3 changes only one, so its data can't tear.
3. **"No spare flush was found." doesn't say when the limit was the reason.** This is the open question in NOTES.md. `copy a; copy b; copy c; save; write a; flush; write b; flush; write c; flush; confirm; load whole a b c` has three spare flushes. With `--sectors 10`, only 8,443 disks are counted and none is named, with no hint of a limit. `--limit 5000000` names all three in 2 s.
4. **A harm that takes two faults can be missing from a report altogether,** and not just hidden by another way with the same harm. With `copy a; save; write a; save; write a; confirm; load unchecked a`, the replay `3 torn:1:0 torn:2:0` finds no save, and needs both faults. The report has only a rollback and corrupt progress.
5. **A long file that never flushes runs for minutes, and prints nothing until it ends.** `unflushed 2 whole` from test/unflushed.sh took 3.5 minutes, for 127 million disks.

A second power cut can't be tried with this program, and the owner has ruled it out.

## 2027-01-06, a second review, at 1a9d3ba
One bug was found, which is akin to the one above: a report can leave out a harm that takes no fault at all. No wrong verdict or replay was found. As above, `;` stands for a line break, and options are the defaults unless they're given.

### What was tried
This review looked where the first didn't, with a new model of the disk and the game.

- About 96,000 random replays on 16,000 files, with up to 32 saves, 64 sectors and 10 mixed faults, including chains of late writes. The exit codes, the refusals, each pending write's fate, the save that loads, and a corrupt game's rooms and gold all matched.
- About 87,000 checks of 20,000 files, with `--limit` at a cut's size, just under it, and far below. Each named just the unfinished saves, with the right sizes, and none was wrongly called safe.
- 40,000 variants of sound routines, of which the safe ones were run again with 20 saves and with 9 sectors. And 180,000 small files, for harms that a report leaves out.
- The built-in routines, at sizes from 2 to 64 sectors and limits from 1 up. The slowest run took 19 s and under 15 MB, for 58 million disks. The report is the same on one core as on four.
- Paths with `..` after a link, a loop of links, a slow pipe, one file named 5,000 times, a file of 5 million lines, and writes with huge names or terminal escapes in them.

### Bug: a finished report leaves out a harm that the power cut alone does
Save this as hide.routine, and run `crash-explorer check hide.routine`:

    copy a
    pointer p
    save
      write p blank
      confirm
      write p -> a
      write a
      flush
    load whole p

**The right answer** has a way titled "A confirmed save is rolled back". `replay hide.routine 8`, with no faults, says "The game loads save 1, though save 2 was confirmed", and SPEC.md asks for "each way progress gets lost". That disk is a duplicate, since `7 lost:6` leaves it too, so README.md's rule about one-fault ways doesn't cover it. But NOTES.md says that such a disk "is told by the first cut that leaves it", and here neither cut tells its harm.

**The program** says "LOSES PROGRESS in 2 ways", and both are "All progress is gone", even with `--saves 32`. Yet with `--limit 1` it says "at least 3 ways", and shows the rollback. The verdict and the exit code are right.

Losing everything can be left out too. With `copy a; save; write a header; confirm; flush; write a blank; load unchecked a`, the replay `4` finds no save, but the report has only corrupt progress.

Try any fix for the first review's bug on these files as well, as the disk that's missed there isn't a duplicate.

### Gaps for the owner to decide
1. **The default `--saves` can call a needed flush spare even when every list confirms.** So the first review's gap 1 reaches ordinary routines. This is a rename with a fallback: `copy a; copy b; pointer p; save; write a; flush; write p -> a; flush; confirm; save; write b; flush; write p -> b; flush; confirm; load whole p; load whole a b`. The report says "The flush on line 12 is spare." Take that out and check again, as the README advises, and the file is still "safe". But with `--saves 4`, one lost write rolls back a confirmed save. Of about 15,400 variants that were safe at the default, 161 lost progress with 20 saves, and each of those showed it by the time every list had been taken twice. The tickets set the default, so this isn't a bug, but I'd have it take each list twice.
2. **"At least 2 ways" can become "1 way" once the run is finished.** `copy a; save; write a; write a header; flush; confirm; load whole a` gets the first with `--limit 10`, and the second by default. The way that drops out, `6 lost:5`, is real. This follows from the notes' rules on duplicates, but a user who raises the limit expects to see more. It happened in about 3,000 of the 87,000 checks.
