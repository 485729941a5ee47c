# Notes

## Rules that must always hold
These go by the markers that phases has read, and by the times at which it read them. README.md's Limits say when those can differ from what the command did.

1. A unit of spare time is lent at most once, and no time is made up or lost.
2. Each stage's own time plus its children's time equals its total.
3. No overrun takes the minimum that was promised to a later stage.
4. The run is stopped when nothing can be borrowed, and no sooner. No time is kept for a stage once its skip marker has been read and has applied.
5. A stage cut short by a crash is never shown as complete, on whichever attempt. A stage whose last start marker has no end after it is never `complete`, `skipped` or `ran anyway`.
6. A late marker, such as one that's printed while phases is stopping processes, never makes a stage complete. A late start marker can make a stage RESTARTED or STARTED LATE, and no other late marker counts or is reported.
7. Every other missing or misplaced marker is reported, if only in the count of those that name no stage.
8. When phases stops a run, none of its processes is left running, unless the report says that some couldn't be killed.
9. Nothing is called over budget unless it took longer than its budget.
10. A command that ended in time is never reported as out of time.
11. Every run that's stopped for time has exactly one "Used up the deadline" line.
12. A replay keeps every rule of a live run's accounts. Replaying a whole record with the plan that it was made under gives the very same report, byte for byte, however the run ended.
13. A record that's cut off at any byte never shows a success, or shows a stage as complete without its whole end line.
14. A live run's memory doesn't grow with the markers that name no stage, apart from a record's lines. A slow or stalled disk mustn't delay a marker or cost the record one, so those lines wait in memory until it takes them.

## Other rules

### Plans
- A stage can't share a name with a sibling or an ancestor, and a name can't contain a colon. A top-level stage can't be named after a setting, such as `skip marker`.
- A plan whose minimums take the whole deadline is refused, since its command would have no time to start.

### Recognizing a marker
- Color codes, window titles, links, bells and surrounding spaces don't hide a marker. A line of over 64 KiB is passed on, but is never a marker. Its codes count toward that, except those before a backspace, so a spinner can run for any time.
- A line is first read with each `*` taking as little text as it can. `{stage}` takes the longest name from the plan that fits, or else as little as it can too. If the line fits several patterns, one that names a stage wins, or if none does, the one that gives the shortest name. In a tie, a start beats an end, and both beat a skip.
- If that names no stage, the line is read again, and each `*` may take any text or none. Of the plan's names that then fit any pattern, the leftmost in the line wins, and then the longest, with ties as above. A pattern's own spaces have to be there, so `Skipping tax:` with no space after it doesn't fit `Skipping {stage}: *`.
- That second reading is only for the plan's names. So under the same pattern, a misspelled `Skipping txa: ` with nothing after the space isn't a marker, and is neither reported nor recorded.
- Markers that name no stage are told apart by their whole names, so two rows can look alike once they're cut. A character is a Unicode code point, there and for a backspace.

### Missing, misplaced and repeated markers
- Bad markers don't change the exit code, so that a scheduler doesn't repeat a close that worked.
- A stage with no end marker is closed when a stage outside it starts, or one around it ends. One with no start marker starts with its first child, or else takes no time, and its work counts as its parent's.
- A stage that's out of order is timed and reported. A repeated marker is reported and doesn't change the accounts, like one that the plan doesn't know.
- Stages with different parents may share a name, and a marker then means the nearest. If none is a child of a running stage, and the marker starts none, it means the one that ended last. If none has ended, a start or end marker means the plan's first skipped stage of that name, counting those inside skipped ones.
- A repeat of a stage lasts until its end marker, until a stage outside it starts, restarts or ends, or until a start marker means a stage that's still running. That marker is still reported as ignored. During a repeat, the stages inside it are the nearest. So while emea is repeated, `load` means emea/load, and doesn't start, skip or restart apac/load. A skip marker never ends a repeat, or clears a restart.
- A stage that was skipped is over, and so are those inside it. So a further skip marker for one is ignored as "already over", unless it means another stage of that name, which it then skips if it can. A skipped stage never ended, so it isn't "the one that ended last". If it runs after all, that's a repeat. An end marker with no start leaves it `skipped`.
- A stage can be RESTARTED even if its first attempt lacked a marker. One that had neither run nor been skipped when its parent ended can't be, and stays "no markers".
- A last line with no line break is late unless the command succeeds and none of the line came during a stop. Late markers are read in order, as if they had all come in time. So a stage isn't STARTED LATE if a late marker had already ended it, or a stage around it. But a late skip marker is left out, so its stage can still be STARTED LATE. In a record, it does make the markers after it late.

### Time, processes and signals
- Time is counted in milliseconds, from when a marker is read, and not while the machine sleeps. A marker exactly at the cutoff is in time. The grace period comes on top of the deadline.
- Processes that outlive the command are stopped after a second or at the cutoff, whichever comes first, and are reported. The time until they're gone counts as part of the run, but never past the cutoff. A signal in that second is passed on to them, and the report and the exit code are the command's own.
- If phases is paused past the cutoff, and then finds that the command has ended, the command was in time.
- Ctrl-Z is ignored, and so is a signal that comes while processes are being stopped.
- The command gets our standard input unless that's a terminal. If it reads from /dev/tty, as for a password, the run is stopped with exit code 125, except under `timeout`, where the read hangs.

### Output
- Up to 16,384 reads of output, 64 MiB at most, wait for a slow reader. After that the command waits too, with its clock running. The report warns of a slow reader if queuing the output took a second or more in all, which millions of lines can do by themselves.
- After a signal that comes in the wait for a reader, the write still gets 200 ms, and if that's enough, nothing is lost.
- If the command's output can't be written, it still runs to its end, and a success becomes exit code 125.

### Records and replays
- A record has the accounts' times, which stand still during a stop. So a late marker may have come after its time in the record, and no time is past the cutoff.
- A stalled disk holds up the report for at most 5 seconds, and then the write has failed. A signal in that wait acts as one in the wait for a reader does.
- A record may have a byte-order mark, CR LF and extra spaces around a time or a name. A blank line, a comment and a line that isn't UTF-8 are malformed.
- If a replay's cutoff comes when only leftovers remained, the report says that they were stopped, whatever became of them in the record. If that record has no `exit` or `killed`, the run is UNKNOWN, with the accounts closed at the cutoff.
- Lost output and a signal in the wait for a reader aren't part of the report, so they aren't recorded, and don't change a replay's exit code. A replay that can't print its report exits with 125.
