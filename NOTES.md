# Notes

## Rules that must always hold
These hold for every routine, whether it's built in or read from a file. README.md explains the terms.

1. The disks that are tried are exactly those that a power cut could leave: the same ones that brute force reaches.
2. No disk that's tried or replayed undoes a flush that had completed.
3. Every failure that's reported replays, and then the game loads corrupt progress or has lost a confirmed save. Without any one of its faults, the game loads properly, and doesn't just fail in another way.
4. A report names every harm that a simple failure does at a finished cut, even if that disk is a duplicate.
5. A routine is never called safe unless every disk was tried and none lost progress. If a save has too many states to finish, the report says so.
6. A few hundred thousand small disks are checked in seconds.
7. A routine file is run exactly as written, or refused whole, and never crashes the program. Each save does just its list's steps, and the loader follows just the load lines, seeing only the disk.
8. A file with the same writes, flushes, confirmations and loader as a built-in routine gets the same counts and verdict, at the same number of saves.
9. With `--spare-flushes`, each flush that a safe file's saves take is named as spare, is named as having too many states to judge, or is really needed: some crash loses progress without it. It's only called spare if every disk was tried with just that line skipped, and none lost progress. No other line of the file is named.
10. `--spare-flushes` only adds its own lines to a report, and never changes the exit code.

## Other rules that a user would notice

### Power cuts and loading
- The disk starts blank, so the very first save is explored too.
- Any of a torn write's sectors can land, and not just the first few. A single sector is written whole or not at all.
- The power cut itself isn't one of a failure's faults, so a failure can have none.
- A late write lands right after the last write that it waits for, even if that one is late too, or vanishes. Writes that wait for the same one keep their order. The order in which a replay's faults are listed makes no difference.
- Loaders only read. One that panics is a bug in the routine, and not a way to lose progress. It ends the run with no report.
- If a loader returns more or fewer bytes than a save has, that's corrupt progress, and the timeline just gives the size.
- A `--saves` or a `--sectors` that's out of its range is refused. The ranges are our choice, as the spec only says that disks are small.

### Duplicates
- A disk is skipped as a duplicate only if it has been tried since the last confirmation, at a cut that was finished. After a confirmation it's tried again, as more is then expected of it.
- Duplicates count toward a cut's `--limit`.

### Ways and their examples
- Two failures are the same way if they do the same harm, with the same kinds of fault on the same kinds of write, and the cut follows the same kind of step.
- A failing disk is only shrunk at the first cut that leaves it, even if a later cut could leave it by other faults. It isn't shrunk if its cut has tried one with a stale sector fewer that does the same harm. Nor is one with several tears, if another with the same harm, cut and number of tears in each write has been. Rule 4 then adds just one way for each harm that's still missing.
- While the harm stays the same, shrinking prefers a vanished write to a torn one, an earlier cut to a later one, and a reordering to a vanished write. So a tear isn't listed as a way of its own where the cut alone does the same harm.
- A way's example has the fewest faults, and then a confirmed save at stake. Among shrunk failures, a tie goes to the first that was found. For a way that rule 4 adds, it goes to the earliest cut, then to a vanished write before a tear, and then to the earliest write and the lowest sector. So a tear at an earlier cut beats a vanished write at a later one. The vanished write that's chosen is still told as a reordering, if that does the same harm.

### Routine files
- Any word can name a place, even `as`, `blank` or `save`, and case matters. The word after `write` is always the place. What a write is called begins after the first `as` that follows the write itself.
- A file is UTF-8, but a comment can hold any bytes. A byte-order mark and CR LF are fine, and Unicode's spaces count as white space. Only a line feed ends a line, both for a refusal's line number and for a flush's.
- A place can be left unused, and a load line can name one twice.
- A list with no steps is the fault of its `save` line. A line that's out of order is the one that comes too late, such as a `save` after a load line. No line is at fault for a missing `confirm` or load line.
- A path can lead to a pipe, but not to a device, which may have no end.
- If several files would be refused, the message is about the first that's named.
- A replay command puts `./` before a path that begins with a dash, which would otherwise be taken for an option.
