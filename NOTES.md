# Notes

## Open questions about the spec
- **Is the power cut itself one of a failure's faults?** We take it that it isn't. A fault is something that happens to a pending write, so a failure can have none, if the cut alone does the harm.
- **What does it take for a failure to "disappear"?** We take the strict reading. Without the fault, the game has to load properly, and not just fail in another way.
- **Which sectors of a torn write land?** We allow any of them, and not just the first few. A single sector is written whole or not at all.
- **Can the power fail a second time?** We take it that it's cut once. Loaders only read, so there's no crash during recovery, and no save after it. That matters to what "safe" means: `mirror` and `journal` repair nothing when they load, so a second cut, in the next save, could damage the only good copy. The alternative is to let loaders write, and explore another save from each disk.
- **Is a loader that panics a way to lose progress?** We take it to be a bug in the routine, and it ends the run with no report. No loader in the catalog does. The alternative is a fourth harm, "the game crashes as it loads".
- **Does "each way" cover every combination of faults?** We take it that it doesn't. A failing disk isn't shrunk if its cut has tried one with a stale sector fewer that does the same harm. Nor is one with several tears, if another with the same harm, cut and number of tears in each write has been. So a way that takes several faults may only show once a similar one is mended. The alternative is to shrink every failing disk, which is far too slow for rule 6.

## Rules that must always hold
1. The disks that are tried are exactly those that a power cut could leave: the same ones that brute force reaches.
2. No disk that's tried or replayed undoes a flush that had completed.
3. Every failure that's reported replays, and then the game loads corrupt progress or has lost a confirmed save.
4. Take away any one of a reported failure's faults, and the game loads properly.
5. A routine is never called safe unless every disk was tried and none lost progress. If a save has too many states to finish, the report says so.
6. A few hundred thousand small disks are checked in seconds.

## Other rules that a user would notice
- The disk starts blank, so the very first save is explored too. Finding no save is fine until one has been confirmed.
- Loading a save that was written but not yet confirmed is fine.
- If a loader returns more or fewer bytes than a save has, that's corrupt progress, and the timeline just gives the size.
- A late write lands right after the last write that it waits for, even if that one is late too, or vanishes. Writes that wait for the same one keep their order. The order in which a replay's faults are listed makes no difference.
- A disk is skipped as a duplicate only if it has been tried since the last confirmation, at a cut that was finished. After a confirmation it's tried again, as more is then expected of it.
- A disk is told by the first cut that leaves it, even if a later cut could leave it by other faults.
- Duplicates count toward a cut's `--limit`.
- Two failures are the same "way" if they do the same harm, with the same kinds of fault on the same kinds of write, and the cut follows the same kind of step. The example that's shown has the fewest faults, and then a confirmed save at stake.
- While the harm stays the same, a timeline prefers a vanished write to a torn one, an earlier cut to a later one, and a reordering to a vanished write. So a tear isn't listed as a way of its own where the cut alone does the same harm.
- The spec only says that disks are small. The ranges of `--saves` and `--sectors` are our choice, and anything outside them is refused.
