# phases

phases runs a long command on Linux under a deadline, and shows which part of it used up the time. It's meant for a job such as a quarterly close, which runs as one command but has many stages inside it.

You write a plan that gives each stage a time budget. phases tells which stage is running from the start and end messages that the command prints, which are called markers. A stage that overruns may borrow time that others didn't need, but never the minimum that the plan promises to a later stage. When there's nothing left to borrow, phases stops the command. However the run ends, it prints a report.

The accounts are proved: no spare time is lent twice, the times add up, and no overrun takes a promised minimum. It's also proved that a stage is called complete only if a start and an end marker with its name both came. Reading the plan, recognizing markers, laying out the report, and all that involves real processes and the clock are only tested. [The full list](#whats-proved-and-whats-only-tested) says exactly what each proof covers.

## A first run

Build the program, and run the pretend close in demo/. Run these commands, and all those below, from the top of the project.

```sh
stet build -o tmp/phases
tmp/phases demo/close.plan demo/close.sh        # borrows a little, and finishes
tmp/phases demo/close.plan demo/close.sh 4.8    # runs out of time
```

In the second run, the bank feeds take 4.8 seconds. The run is stopped later, in `currency`, but the report blames `bank feeds`. Your times will differ by a few milliseconds.

```text
Timeline
0.002s  extract               starts with 4s
0.003s  extract/ledgers       starts with 2s
1.005s  extract/ledgers       ends after 1.002s, and returns 0.998s
1.007s  extract/bank feeds    starts with 1.500s
2.507s  extract/bank feeds    borrows 1.495s from extract
4.002s  extract/bank feeds    borrows 1.808s from the run
5.810s  extract/bank feeds    ends after 4.803s
5.810s  extract               borrows 0.001s from the run
5.811s  extract               ends after 5.809s
5.812s  consolidate           starts with 2.188s of its 3.500s budget
5.813s  consolidate/currency  starts with 1.187s of its 2s budget
    7s  consolidate/currency  is cut short after 1.187s
    7s  consolidate           is cut short after 1.188s
    7s  the run               ends with 3s unspent

Stage             Result       Budget     Own  Children   Total  Borrowed    Lent  = running, + borrowing
the run           STOPPED         10s  0.003s    6.997s      7s         -  1.809s  ========================
  extract         complete         4s  0.004s    5.805s  5.809s    1.809s  1.495s  ===================+....
    ledgers       complete         2s  1.002s         -  1.002s         -       -  ====....................
    bank feeds    complete     1.500s  4.803s         -  4.803s    3.303s       -  ...=====++++++++++++....
  consolidate     CUT SHORT    3.500s  0.001s    1.187s  1.188s         -       -  ...................=====
    currency      CUT SHORT        2s  1.187s         -  1.187s         -       -  ...................=====
    eliminations  not reached      1s
  publish         not reached      2s

With nothing left to borrow, the run was stopped in consolidate/currency after 7s of 10s.
The other 3s was promised to consolidate/eliminations (1s), publish (2s).
Used up the deadline: extract/bank feeds, whose own work took 4.803s, 3.303s more than planned.
```

The timeline shows each start, end and loan, the table adds them up for each stage, and the last lines give the verdict. In the table, Own is the time that a stage spent outside its children. Borrowed is what came from outside a stage, for itself or its children, and Lent is what overruns took from its own spare time. If a marker is missing or misplaced, the report also has a list of marker problems.

## A first plan

A plan has a deadline, and a line for each stage with its name and its budget. A stage may also have a minimum, which is kept for it however slow the earlier stages are. By default, the command marks a stage by printing `BEGIN` or `END` and the stage's name on a line of their own.

```sh
cat > tmp/first.plan <<'END'
deadline: 5s
fetch: 1s
publish: 3s minimum 2s
END
tmp/phases tmp/first.plan sh -c '
  echo BEGIN fetch; sleep 2; echo END fetch
  echo BEGIN publish; sleep 1; echo END publish'
```

Here `fetch` borrows a second, and the run succeeds. If you change `sleep 2` to `sleep 4`, the run is stopped after 3 seconds, because the other 2 are promised to `publish`.

To put stages inside another, indent them. If your command already logs its stages in its own words, give the plan a pattern for each marker, in which `{stage}` stands for the name and `*` for any text. The demo's plan, demo/close.plan, does both:

```text
# A quarterly close, with seconds in place of hours.
deadline: 10s
start marker: [*] Starting {stage}
end marker: [*] Finished {stage}

extract: 4s
  ledgers: 2s
  bank feeds: 1.5s
consolidate: 3.5s
  currency: 2s minimum 1s
  eliminations: 1s minimum 1s
publish: 2s minimum 2s
```

## Trying other plans

You can record a run under a generous plan, and then see at once what a tighter one would have done. This replay is stopped in `currency` after 4.5 seconds.

```sh
rm -f tmp/close.rec    # phases never overwrites a record
tmp/phases --record tmp/close.rec demo/close.plan demo/close.sh
tmp/phases --replay tmp/close.rec demo/tighter.plan
```

You can also write a record by hand, from an old log:

```sh
cat > tmp/first.rec <<'END'
0.1s start fetch
2.5s end fetch
2.5s start publish
4s end publish
4s exit 0
END
tmp/phases --replay tmp/first.rec tmp/first.plan
```

## The rules in full

NOTES.md has a few finer ones, such as what a marker means when stages share a name.

### The command line

    phases [--record FILE] [--grace TIME] [--pipe] PLAN PROGRAM [ARGUMENT...]
    phases --replay FILE PLAN

Both of the command's output streams go to standard output, and the report goes to standard error. The command writes to a pseudo-terminal, so that buffering doesn't make its markers late. If that makes it start a pager or print colors that you don't want, pass `--pipe`.

To stop the command, phases sends SIGTERM, and kills all its processes after `--grace` (10s). SIGINT, SIGTERM, SIGHUP and SIGQUIT are passed on in the same way.

The report comes after all the output, so it waits for a stalled reader. If one of those signals comes during that wait, phases gives up the unwritten output, prints the report, says that output was lost, and ends by that signal. If standard error is stalled too, a further signal ends it.

The exit code is the command's own, or 128 plus the signal that ended the run. Otherwise it's 124 if time ran out, 125 if phases itself failed, 126 if the command can't be run, and 127 if it doesn't exist. Failing to print a live run's report doesn't change it. A command that ends in time keeps its own code, whatever it leaves running. One that's still running at the cutoff gets 124, even if it then exits with 0.

### Plans and markers

A time is written as in `250ms`, `1.5s` or `1h30m`. A line that begins with `#` is a comment. The budgets inside a stage have to fit in its own. A stage's minimum is by default the sum of its children's.

A marker matches a whole line, in which `*` stands for any text or none. The default markers are `BEGIN {stage}` and `END {stage}`.

In looking for markers, a carriage return ends a line, and so does erasing the whole line (ESC[2K) or moving to its first column (ESC[G, ESC[0G, ESC[1G). A backspace takes back the line's last character, if it has one. The output is still passed on unchanged.

The report lists the first 100 different markers, by kind and name, that name no stage, with their repeats. If there are more, its marker problems end with `Other markers that name no stage: N`, which counts each one that came. Such a name is cut to its first 80 characters and `...` if it's longer. Other problems are all listed, and a record keeps every marker whole.

### How time is lent

- A stage that starts is granted its budget, or as much of it as its parent can spare, but never less than its minimum.
- It sets aside its children's minimums. The rest is its reserve, which pays for its own work and for its children's grants above their minimums.
- When its reserve is empty, it borrows from its parent's, then its grandparent's, and so on.
- When it ends, its unused time goes to its parent's reserve.

So an overrun may take a later stage's time above its minimum. The later stage is then granted less than its budget, and may borrow in turn.

### Which stage is blamed

When time runs out, the stage that "Used up the deadline" is the one whose Own is furthest over its plan, which is its budget less its children's. If there's none, or it's over by less than a hundredth of the stopped stage's Own, the stopped stage is blamed: the innermost that was running, or the run if none was.

Any other stage gets an "Over budget" line if its Total is more than its Budget, and its own work also took more than its children's budgets leave for it. So a parent isn't listed just because a child was slow. The stage that "Used up the deadline" may be within its Budget.

### Skipped stages

If the command says when it skips a stage, give the plan a third pattern. It has no default, and can't be the same as either of the others:

```text
skip marker: [*] Skipping {stage}
```

A skip marker applies to a stage that hasn't started, and whose parent is running. The stage needn't be next, and whatever is running goes on. Its minimum goes at once to its parent's reserve. It and all the stages inside it have the Result `skipped`, no times and no missing markers. Any other skip marker is reported as ignored, and restarts nothing.

If a start marker comes for a skipped stage after all, even a late one, its Result is RESTARTED. If its end marker follows in time, it's `ran anyway`, until it starts again. Each stage inside a skipped one goes by its own markers, and stays `skipped` if no start comes for it. Those markers are reported as ignored.

### Restarts and late markers

If a stage's start marker comes again after the stage is over, and no end marker for it follows, its Result is RESTARTED, however the run ends. No other stage's Result changes, not even its parent's. Only the first attempt is timed as that stage, and a later one counts toward whichever stage is running.

A marker is late if it comes once the run or its leftover processes are being stopped, or is a failed command's last line with no line break. A late marker never ends or skips a stage. If it would have started one, that stage is STARTED LATE and has no times, and so is any stage around it that would have started with it. It may have done some or all of its work.

### Records and replays

`--record` writes each marker to FILE once its line has ended, even an ignored one. If FILE exists or can't be created, phases exits with 125 before the command starts. If the command can't be started, no FILE is left. If a write fails, the run goes on, but nothing more is written, so that the record has no gaps. Then phases says so after the report, and a success becomes 125.

Each line of a record begins with a time. Times are as in a plan, count from the run's start, and never go back. After the time comes one of these:

| Line | Meaning |
|-|-|
| `start NAME`, `end NAME`, `skip NAME` | A marker. The name is the rest of the line. |
| `late start NAME`, `late end NAME`, `late skip NAME` | A marker that came during a stop. Every marker after a late one is late too. |
| `partial start NAME`, `partial end NAME`, `partial skip NAME` | A marker that's late only because it was a failed or stopped command's last line, with no line break. |
| `command ended` | From here on, only leftover processes remained. It may also come just before the ending of a run that had none. |
| `warning leftovers` | Leftover processes were stopped. |
| `warning grace expired` | The command didn't stop when asked, and was killed. |
| `warning still running` | Some processes couldn't be killed. Of these three warnings, only the last to come counts. |
| `warning slow reader TIME` | A slow reader may have held the run up for as much as that. |
| `exit N` | An ending: the command's exit code, from 0 to 255. |
| `killed N` | An ending: the number of the signal that killed the command, from 1 to 64. |
| `stopped` | An ending: time ran out. |
| `interrupted N` | An ending: phases got signal N, and stopped the run. |
| `needed terminal` | An ending: the command tried to use your terminal, and was stopped. |

An empty record is valid. A last line with no line break may be torn, and is ignored. A malformed line, a time that goes back or a line after the ending is refused with FILE:LINE and 125.

`--replay` runs nothing, and prints on standard output the report that PLAN gives for those markers at those times. It goes by their names, so PLAN's patterns play no part, and PLAN may add, drop or move stages. The exit code goes with the report, but a replay never ends by the recorded signal.

- If PLAN's time runs out before the record does, the run is stopped there, with 124, and all that follows is dropped. But after a `command ended` that's in time, the command keeps its own result, and a `partial` marker still counts.
- If the record has no ending, or ends with `stopped` while PLAN still has time to lend, the accounts close at its last line. The run is UNKNOWN, its running stages are CUT SHORT, those that would be not reached are `unknown`, and the exit code is 125.

## Limits

**Markers**
- An end marker that a stage prints as it fails, say from a `finally` block, is believed, so the stage is shown as complete. That includes one from a worker that outlives a crashed command, until phases begins to stop that worker. Have the command print it only on success.
- If a pattern has a `*` after `{stage}`, a stage that the plan leaves out can be taken for one that it has. With `Finished {stage} in *`, the end of `cash in hand` ends `cash`, unless the plan lists both. So it can with a `*` before `{stage}`. With `* {stage} started`, a `sales tax` that the plan leaves out is taken for `tax`.
- A progress message has to be ended or erased in one of the ways above. Any other text before a marker on its line hides it, unless the pattern allows for that text.
- A comment after a pattern becomes part of the pattern, so give a comment a line of its own.

**Skips**
- A stage that's left out with no skip marker keeps its minimum until its parent ends, since it may only be out of order. So the run can be stopped that much early. Have the command print a skip marker once the stage's parent is running, or else give an optional stage no minimum.
- A skip can't be taken back. If the stage runs after all, it has no minimum and no times.
- After `tax` is skipped, a skip marker that's meant for tax/publish skips a top-level `publish`. Have the command announce only the outer skip.
- A stalled reader of the output can hold back a skip marker until the run is stopped.

**The report**
- The blame is a guess, since phases can't know how much longer the stopped stage needed.
- Millions of lines of output can bring the warning of a slow reader when there's none.
- A live run that can't print its report keeps its exit code.

**Processes**
- If the command reads from the terminal under `timeout`, as for a password, it hangs until time runs out, and that's blamed as slow work.
- If phases gets SIGKILL, processes that ignore SIGTERM live on. If it's paused, the report's times can be wrong.
- If /proc hides the command, as `hidepid` does one that runs as another user, phases can't see it end before its leftover processes do, and counts them as part of it.

**Records**
- A record that's emptied during the run loses its earlier lines, and there's no warning.
- If a successful command's last line has no line break, its marker is recorded only once the command's leftover processes are gone. So a replay under a tighter plan can miss it.
- A replay that's stopped early drops the warning of a slow reader.
- A replay holds the whole record in memory, at about 80 bytes for a short line. While a record's disk stalls or falls behind, the lines that wait for it are in memory too, even those for markers that name no stage.

## What's proved and what's only tested

The compiler proves the rules below, apart from the parts that are marked as only tested. The rules hold with any plan, markers and timing. They start from the markers that were recognized and the times at which they were read, so a marker that's misread, or held back by a slow reader, is outside them. Late markers are left out too, except where a rule names them.

Where stages share a name, the rules about markers go by the name alone: they hold for some stage of that name. Choosing the one that a marker means is only tested.

**Time**
- Every millisecond of the deadline is in exactly one place: spent, in a reserve, or promised. What's lent leaves the lender's reserve, and no two loans pay for the same moment.
- Each stage's own time plus its children's time equals its total, and those are the times in its row. What it was granted and borrowed equals what it spent and returned.
- A stage that starts is granted its budget, or all that its parent can spare, and never less than its minimum. An overrun never touches the minimums of the stages that are waiting, and none of them is dropped before its parent ends, unless it's skipped.
- Only a skip marker with its name skips a stage. The stage then stops waiting, so no time is kept for it. Its minimum goes to its parent's reserve, and no other reserve or promise changes.
- A skip marker does skip a stage if the nearest stage of that name is still waiting, and its parent is running. The proof leaves out repeats, in which the command runs a stage that was already over or skipped. Telling when a repeat begins and ends, and showing a skip in the report, are only tested.
- The nearest reserve lends first. Each stage has borrowed just what left the reserves outside it, and the loans name each lender for what it gave. Which borrower a loan names, and the Borrowed and Lent columns, are only tested.
- Time runs out exactly when the time spent, plus the waiting stages' minimums, would pass the deadline, and the run is never stopped for time while a reserve has any left. Stopping it promptly is only tested.

**Results**
- When the command fails or crashes, or the run is stopped, every stage that's still running is recorded as cut short. When it succeeds, they're recorded as having no end marker. Neither changes a stage that was over.
- A stage is labeled "complete" only if a start marker and an end marker with its name both came, and it has no restart recorded.
- A restart is recorded only by a start marker with the name of a stage that's over or skipped, and stays until an end marker with that name comes. A skip marker neither records nor clears one. That the end marker does clear it is only tested.
- If the last start or end marker with a stage's name is a start, on whichever attempt, the stage isn't labeled "complete", "skipped" or "ran anyway". This supposes that no two stages have the same path, and refusing such a plan is only tested. So is choosing between "skipped" and "ran anyway".
- Once phases has begun to stop processes, every marker that it reads on a whole line is late. Two things are only tested: reading all the earlier output before leftovers are stopped, and treating a last line with no line break as late, whether it's a failed command's or a stopped leftover's.
- A late marker never changes a stage's times, ends or skips a stage, or clears a restart or a late start. A late skip marker changes nothing that's reported. Which stages it makes RESTARTED or STARTED LATE is only tested.

**The report and the exit**
- Every marker starts, ends or skips a stage of its name, or is counted as ignored. The list of marker problems has each ignored marker that's kept (see the next rule), each stage that's out of order, and each marker that's missing from a first attempt, unless the run was cut short before it was due, the stage was skipped or started late, or its parent never ran. The problems' times and reasons, and that there are no false ones, are only tested.
- At most 100 different markers that name no stage are kept. Once there are 100, each new one that comes adds one to the count of the others, and every other ignored marker is kept. Printing that count and cutting long names are only tested, and a live run's memory is only measured by hand.
- An "Over budget" line names a stage whose total is more than its budget. phases finds every stage whose own work ran over, and which ran over most. That no line is left out, and their order, are only tested.
- A run that's stopped for time has exactly one "Used up the deadline" line in its verdict, and no other run has any. Which stage it names is only tested.
- Once the command has run, the exit code is 0 only if its own was, no lost output or failed write to the record was noticed, and no signal came in the wait for a reader or the disk. Noticing those, and printing the report after such a signal, are only tested.
- A command that's seen to end by the cutoff is never reported as out of time. Seeing it end is only tested.
- Whenever the run is stopped, or leftover processes are reported, the call that signals and then kills them is made. That they really end is only tested.

**Records**
- A replay keeps its accounts with the same code as a live run, so the rules above hold for the markers that it counts, apart from those about processes and the exit.
- A replay shows a success, or exits with 0, only if the record has the ending `exit 0`. It counts a marker as in time only if the record has it as one, no later than the accounts close. That it counts every such marker, at its own time, is only tested.
- A replay is out of time only if no reserve has anything left, and the record has no `command ended` by then.
- If a record is accepted, each whole line gives one event, and a torn last line gives none. The events are in order of time, and none follows an ending. What each line is read as is only tested.
- Nothing is written to a record after a write has failed.
- That a record gives the very same report under its own plan is only tested, on generated runs and real ones. So is cutting a record at each byte.

The rest is only tested: reading the plan, cutting output into lines, recognizing markers, finding the stage for each row, laying out and printing the report, the warning of a slow reader, and all that involves real processes, signals, terminals and the clock. On generated plans, commands and records, the report's text is compared with that of a plain model, apart from the chart.

Arithmetic and indexes that the compiler can't show to be safe are checked at run time, and so is that the clock never goes back. A failed check ends phases with exit code 101.

## Working on the code

The project's checks are `stet prove --thorough` and then `stet test --thorough --scripts`.

A live run begins in src/main.stet, and running.stet supervises the command. Its output is cut into lines by lines.stet, markers.stet recognizes the markers, and tracking.stet turns them into stages, whose accounts are in ledgers.stet. For a replay, replaying.stet feeds the same tracker from a record. Then statuses.stet chooses each Result, findings.stet finds the marker problems and the overruns, and reports.stet lays them out.

Most tests are beside the module that they test. Those in src/scenes/ run the whole program on a simulated machine, and the scripts in test/ run it on a real one. src/whole_runs.tests compares its reports with those of the slow model in src/model.tests.
