# Notes

## Open questions
- **What should give way if a record's disk stalls while markers flood in?** The record has to keep every marker, the disk mustn't delay one, and memory mustn't grow with them. We keep the first two, so the lines wait in memory until the disk takes them.
- **Is a line that names no stage a marker if it fits only by a space at its start or end?** We say no, since the wider reading is only given for the plan's stages. Under `Skipping {stage}: *`, a misspelled `Skipping txa: ` with nothing after the space is neither reported nor recorded.

## Rules that must always hold
1. A unit of spare time is lent at most once, and no time is made up or lost.
2. Each stage's own time plus its children's time equals its total.
3. No overrun takes the minimum that was promised to a later stage.
4. The run is stopped when nothing can be borrowed, and no sooner.
5. A stage cut short by a crash is never shown as complete, on whichever attempt.
6. Every missing or misplaced marker is reported, if only in the count of those that name no stage.
7. When the run is stopped, none of its processes is left running.
8. Nothing is called over budget unless it took longer than its budget.
9. No marker printed while phases is stopping processes makes a stage complete.
10. A command that ended in time is never reported as out of time.
11. Every run that's stopped for time has exactly one "Used up the deadline" line.
12. Replaying a record with the plan that it was made under gives the very same report, byte for byte, however the run ended.
13. A record that's cut off at any byte never shows a success, or shows a stage as complete without its whole end line.
14. A replay keeps every rule of a live run's accounts.
15. No run is stopped to keep time for a stage that it has skipped.
16. The rules for skips change nothing in a live run under a plan with no skip marker.
17. A stage whose last start marker has no end after it is never `complete`, `skipped` or `ran anyway`.
18. A live run's memory doesn't grow with the markers that name no stage, apart from a record's lines that wait for a slow or stalled disk.

## Other rules
- An overrun may take a later stage's time above its minimum. The later stage is then granted less than its budget, and may borrow in turn.
- Bad markers don't change the exit code, so that a scheduler doesn't repeat a close that worked.
- Stages with different parents may share a name, and a marker then means the nearest. If none is a child of a running stage, and the marker starts none, it means the one that ended last. If none has ended, a start or end marker means the plan's first skipped stage of that name, counting those inside skipped ones. A stage can't share one with a sibling or an ancestor, and a name can't contain a colon. A top-level stage can't be named after a setting, such as `skip marker`.
- A plan whose minimums take the whole deadline is refused, since its command would have no time to start.
- A stage with no end marker is closed when a stage outside it starts, or one around it ends. One with no start marker starts with its first child, or else takes no time, and its work counts as its parent's.
- A stage that's out of order is timed and reported. A stage is timed once, so a repeated marker is reported and doesn't change the accounts, like one that the plan doesn't know.
- Markers that name no stage are told apart by their whole names, so two rows can look alike once they're cut. A character is a Unicode code point, there and for a backspace.
- A repeat of a stage lasts until its end marker, until a stage outside it starts, restarts or ends, or until a start marker means a stage that's still running. That marker is still reported as ignored. During a repeat, the stages inside it are the nearest. So while emea is repeated, `load` means emea/load, and doesn't start, skip or restart apac/load. A skip marker never ends a repeat, or clears a restart.
- A stage that was skipped is over, and so are those inside it, so a further skip marker for one is ignored as "already over". It never ended, so it isn't "the one that ended last". If it runs after all, that's a repeat, and its work counts toward whichever stage is running. An end marker with no start leaves it `skipped`.
- A stage can be RESTARTED even if its first attempt lacked a marker. One that had neither run nor been skipped when its parent ended can't be, and stays "no markers".
- Color codes, window titles, links, bells and surrounding spaces don't hide a marker. A line of over 64 KiB is passed on, but is never a marker. Its codes count toward that, except those before a backspace, so a spinner can run for any time.
- In a pattern, `{stage}` takes the longest name from the plan that fits. Otherwise it takes as little text as it can, as each `*` does. If a line fits several patterns, one that names a stage wins, or if none does, the one that gives the shortest name. In a tie, a start beats an end, and both beat a skip.
- If that names no stage, each `*` may take any text or none. Of the plan's names that then fit any pattern, the earliest in the line wins, and then the longest, with ties as above. A pattern's own spaces have to be there, so `Skipping tax:` with no space after it doesn't fit `Skipping {stage}: *`.
- Once the run or its leftover processes are being stopped, a start marker can still make a stage RESTARTED or STARTED LATE, but no other marker counts or is reported. The same goes for a last line with no line break, unless the command succeeds and none of the line came during a stop.
- Late markers are read in order, as if they had all come in time. So a stage isn't STARTED LATE if a late marker had already ended it, or a stage around it. But a late skip marker is left out, so its stage can still be STARTED LATE. In a record, it does make the markers after it late.
- Time is counted in milliseconds, from when a marker is read, and not while the machine sleeps. A marker exactly at the cutoff is in time. The grace period comes on top of the deadline.
- Processes that outlive the command are stopped after a second or at the cutoff, whichever comes first, and are reported. The time until they're gone counts as part of the run, but never past the cutoff.
- A signal in the leftovers' second is passed on to them, and the report and the exit code are the command's own.
- If phases is paused past the cutoff, and then finds that the command has ended, the command was in time.
- Ctrl-Z is ignored. The command gets our standard input unless that's a terminal, and if it reads from /dev/tty, as for a password, the run is stopped with exit code 125.
- Up to 16,384 reads of output, 64 MiB at most, wait for a slow reader. After that the command waits too, with its clock running, and the report says so if that came to a second or more.
- A signal that comes while processes are being stopped is ignored. After one that comes in the wait for a reader, the write still gets 200 ms, and if that's enough, nothing is lost.
- If output can't be written, the command still runs to its end, and a success becomes exit code 125.
- A record has the accounts' times, which stand still during a stop. So a late marker may have come after its time in the record, and no time is past the cutoff.
- After a write to the record fails, nothing more is written, so that it has no gaps.
- A stalled disk holds up the report for at most 5 seconds, and then the write has failed. A signal in that wait acts as one in the wait for a reader does.
- A record may have a byte-order mark, CR LF and extra spaces around a time or a name. A blank line, a comment and a line that isn't UTF-8 are malformed.
- If a replay's cutoff comes when only leftovers remained, the report says that they were stopped, whatever became of them in the record. A failed command's last line with no line break still counts, as late, since it may start the attempt that crashed.
- If the command had ended by a replay's cutoff, and the record goes past the cutoff but has no `exit` or `killed`, the run is UNKNOWN, with the accounts closed at the cutoff.
- Lost output and a signal in the wait for a reader aren't part of the report, so they aren't recorded, and don't change a replay's exit code. A replay that can't print its report exits with 125.
