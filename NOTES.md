# Notes

## Open questions
- **Is a course walk a place where a handler is due?** The spec speaks of separating runs, so only runs clash. A walk takes time in its ring, but a run in another ring during it isn't reported.
- **What about late entries and withdrawals?** The spec has neither, so the entry list is read once, when the trial is made. A dog that doesn't turn up stays on the list, and the next mark corrects the times.

## Rules that always hold
1. Every entry appears exactly once, whatever I move.
2. A dog stays with its own class and height, so the jumps are set once for each height in a class.
3. Finished runs never move, and nor does the dog that's in the ring.
4. A proposed fix separates the two runs, and never gives anyone a new clash or a tighter one.
5. Every gap that's shorter than the club's minimum is shown, until both runs are finished.
6. If the program or the laptop stops, I get my order back.
