# Notes

## Open questions about the spec
- **Which of the "usual rules" come before the earliest cut, when an example is chosen for a missing harm?** We take them to be the fewest faults and a confirmed save at stake. A timeline's preferences then apply at the chosen cut. So a tear at an earlier cut beats a vanished write at a later one, and a vanished write is still told as a reordering if that does the same harm.

## Rules that must always hold
1. The disks that are tried are exactly those that a power cut could leave: the same ones that brute force reaches.
2. No disk that's tried or replayed undoes a flush that had completed.
3. Every failure that's reported replays, and then the game loads corrupt progress or has lost a confirmed save.
4. Take away any one of a reported failure's faults, and the game loads properly.
5. A routine is never called safe unless every disk was tried and none lost progress. If a save has too many states to finish, the report says so.
6. A few hundred thousand small disks are checked in seconds.
7. A routine file is run exactly as written, or refused whole: each save does just its list's steps, and the loader follows just the load lines, seeing only the disk.
8. Rules 1 to 6 hold for every file that's accepted, and no file crashes the program.
9. A file with the same writes, flushes, confirmations and loader as a built-in routine gets the same counts and verdict, at the same number of saves. By default a file gets twice as many saves as it has lists, and one more, and a built-in routine gets 3.
10. A flush is only called spare if a save takes its list, and every disk was tried with just that line skipped, and none lost progress.
11. `--spare-flushes` changes no routine's headline, counts or ways, nor the summary or the exit code. Without it, no flush is judged, so it costs nothing.
12. Each line that `--spare-flushes` names holds a `flush` in the file as it was written.
13. With `--spare-flushes`, each flush that a safe file's saves take is either named, as spare or as having too many states to judge, or really needed: some crash loses progress without it.
14. A report names every harm that a simple failure does at a finished cut, even if that disk is a duplicate. A failure is *simple* if it has no fault, or just one lost write or torn sector, without which the game loads properly.

The owner has settled how these are to be read:
- The power cut itself isn't one of a failure's faults. A fault is something that happens to a pending write, so a failure can have none, if the cut alone does the harm.
- A failure only "disappears" without a fault if the game then loads properly, and doesn't just fail in another way.
- Any of a torn write's sectors can land, and not just the first few. A single sector is written whole or not at all.
- The power is cut once. Loaders only read, so there's no crash during recovery, and no save after it.
- A loader that panics is a bug in the routine, and not a way to lose progress. It ends the run with no report.
- "Each way" doesn't cover every combination of faults. A failing disk isn't shrunk if its cut has tried one with a stale sector fewer that does the same harm. Nor is one with several tears, if another with the same harm, cut and number of tears in each write has been. So a way that takes several faults may only show once a similar one is mended.
- A harm that no simple failure does can be missing from a report altogether.
- A late write lands right after the last write that it waits for, even if that one is late too, or vanishes. Writes that wait for the same one keep their order. The order in which a replay's faults are listed makes no difference.
- A file that journals doesn't have "the same writes" as `journal` or the three broken journals. Its headers hold a save's number and checksum, while they write the same marker every time. So it gets the same verdict, but has more disks to try.

## Other rules that a user would notice
- The disk starts blank, so the very first save is explored too. Finding no save is fine until one has been confirmed.
- Loading a save that was written but not yet confirmed is fine.
- If a loader returns more or fewer bytes than a save has, that's corrupt progress, and the timeline just gives the size.
- A disk is skipped as a duplicate only if it has been tried since the last confirmation, at a cut that was finished. After a confirmation it's tried again, as more is then expected of it.
- A disk is told by the first cut that leaves it, even if a later cut could leave it by other faults, unless rule 14 needs the later one.
- Duplicates count toward a cut's `--limit`.
- Two failures are the same "way" if they do the same harm, with the same kinds of fault on the same kinds of write, and the cut follows the same kind of step. The example that's shown has the fewest faults, and then a confirmed save at stake.
- While the harm stays the same, a timeline prefers a vanished write to a torn one, an earlier cut to a later one, and a reordering to a vanished write. So a tear isn't listed as a way of its own where the cut alone does the same harm.
- Rule 14 adds just one way for each harm that shrinking left out. Its example has the fewest faults, and then the earliest cut. At that cut a vanished write comes before a tear, and then the earliest write and the lowest sector.
- The spec only says that disks are small. The ranges of `--saves` and `--sectors` are our choice, and anything outside them is refused.

### Routine files
- Any word can name a place, even `as`, `blank` or `save`, and case matters. The word after `write` is always the place. What a write is called begins after the first `as` that follows the write itself.
- A file is UTF-8, but a comment can hold any bytes. A byte-order mark and CR LF are fine, and Unicode's spaces count as white space.
- A place can be left unused, and a load line can name one twice.
- A list with no steps is the fault of its `save` line. A line that's out of order is the one that comes too late, such as a `save` after a load line. No line is at fault for a missing `confirm` or load line.
- A path can lead to a pipe, but not to a device, which may have no end.
- If several files would be refused, the message is about the first that's named.
- A replay command puts `./` before a path that begins with a dash, which would otherwise be taken for an option.
- Only a line feed ends a line, both for a refusal's line number and for a spare flush's.
