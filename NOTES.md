# Notes

## Open questions
- **May an overrun take a later stage's time above its minimum?** We say yes, since a minimum would otherwise mean nothing. The later stage is then granted less than its budget, and may borrow in turn.
- **Does a stage that was passed over keep its minimum?** We say yes, until its parent ends, since it may only be out of order. So a run that skips a stage can be stopped that much before the deadline. Give an optional stage no minimum.
- **Should bad markers fail a run whose command succeeded?** We say no. They're reported, and the exit code stays 0, so that a scheduler doesn't repeat a close that worked.
- **What if a stage prints its end marker as it fails,** say from a `finally` block? That can't be told from a stage that finished just before a crash, so the marker is believed. A command should print it only on success.

## Rules that must always hold
1. A unit of spare time is lent at most once, and no time is made up or lost.
2. Each stage's own time plus its children's time equals its total.
3. No overrun takes the minimum that was promised to a later stage.
4. The run is stopped when nothing can be borrowed, and no sooner.
5. A stage cut short by a crash is never shown as complete.
6. Every missing or misplaced marker is reported.
7. When the run is stopped, none of its processes is left running.
