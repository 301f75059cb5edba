# Notes

## Open questions about the spec
- **Is the power cut itself one of a failure's faults?** We take it that it isn't. A fault is something that happens to a pending write, so a failure can have none, if the cut alone does the harm.
- **What does it take for a failure to "disappear"?** We take the strict reading. Without the fault, the game has to load properly, and not just fail in another way.
- **Which sectors of a torn write land?** We allow any of them, and not just the first few. A single sector is written whole or not at all.

## Rules that must always hold
1. The disks that are tried are exactly those that a power cut could leave: the same ones that brute force reaches.
2. No disk that's tried or replayed undoes a flush that had completed.
3. Every failure that's reported replays, and then the game loads corrupt progress or has lost a confirmed save.
4. Take away any one of a reported failure's faults, and the game loads properly.
5. A routine is never called safe unless every disk was tried and none lost progress. If a save has too many states to finish, the report says so.
6. A few hundred thousand small disks are checked in seconds.
