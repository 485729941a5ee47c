# Reviews

## 2027-01-08, at d8bc7ca

Two bugs were found. Neither is in the accounts.

### What was tried
All of the code was read, and these were tried on the built program, with nothing wrong beyond what's listed below:
- 2,000 generated live runs with skips, shared and odd names, lost and repeated markers, crashes, leftovers and torn last lines. Each replayed to the same report and exit code, and none kept time for a stage that it showed as skipped.
- Daemons, paused children, a command that forks while it's stopped, phases inside phases, `nohup`, and SIGKILL to phases. No process was left.
- Ctrl-C, Ctrl-Z and Ctrl-S at a terminal, closed streams, a full disk, a stalled reader, and arguments that look like options or aren't UTF-8.
- The longest deadline, a plan of 10,000 stages (replayed in 0.3s), 12 GiB of output, and a plan and a record read from pipes.

### Bugs

**1. A marker that fits its pattern is missed if the text for a `*` before `{stage}` contains the separator, and a healthy run is stopped.** With this plan, and a line in Python's default log format:

    deadline: 7s
    skip marker: *:{stage} skipped
    tax: 5s minimum 5s
    publish: 2s

    phases PLAN sh -c 'echo INFO:root:tax skipped; echo BEGIN publish; sleep 3; echo END publish'

- Right answer: tax is skipped, and the run succeeds, as it does with `INFO:tax skipped`. README.md says that "`*` stands for any text", and NOTES.md that "`{stage}` takes the longest name from the plan that fits". `tax` fits, with `INFO:root` for the `*`. NOTES.md also says that a `*` takes as little as it can, but here that gives a name that no plan could have.
- What it did: it reported "root:tax  skip marker ignored: the plan has no such stage", stopped the run at 2s with 124, and said "The other 5s was promised to tax (5s)."

Start markers are missed in the same way, and one `*` for each field isn't always a way around it. With syslog's dates, a plan that worked when it was tried stops the run on the 1st to the 9th of a month:

    deadline: 7s
    start marker: * * * {stage} started
    end marker: * * * {stage} finished
    tax: 5s minimum 5s

    phases PLAN sh -c 'echo "Jan  8 02:00:00 tax started"; sleep 3; echo "Jan  8 02:00:03 tax finished"'

This took the stage to be `02:00:00 tax`, stopped the run at 2s, and showed tax as `not reached`. With `Jan 18`, tax is complete.

**2. The report blames a slow reader when there's none.** With the plan `deadline: 1h` and `a: 1h`, run `phases PLAN python3 rows.py >/dev/null`, where rows.py logs steadily for about four minutes:

    import time
    print('BEGIN a')
    for i in range(8_000_000):
        print('posted row', i)
        t = time.perf_counter() + 0.00002
        while time.perf_counter() < t: pass
    print('END a')

- Right answer: no warning. NOTES.md gives it for a command that waited a second or more behind 16,384 unwritten reads, and /dev/null takes everything at once.
- What it did: the report ended with "A slow reader of the output held the run up for as much as 2.268s.", and with `--record`, the record had `warning slow reader 2.268s`. A C program that printed 6 million such lines got 1.592s. Two million lines got no warning.

### For the owner to decide
README.md or NOTES.md names each of these gaps. Each was seen, and could hurt a user.
1. **A stage that crashed can be shown as complete,** which SPEC.md rules out. `trap "echo END a" EXIT; echo BEGIN a; exit 3` shows `a` as complete. So does `cash`, under `Finished {stage} in *`, when the command prints `Finished cash in hand in 2s` and is then killed. Neither report has a marker problem for that stage.
2. **A stalled reader can stop a run to keep time for a skipped stage,** against NOTES.md's rule 15. The plan had a deadline of 30s, and `tax: 15s minimum 15s`. The reader slept, and the command printed 2 MB, then 17,000 short lines, then `SKIP tax` at 7s. It never had to wait, and needed 19s in all. It was stopped at 15s with "The other 15s was promised to tax", and tax was `not reached`. The report warned of the slow reader, but didn't mention the skip.
3. **If phases is paused, the report's times are wrong, with no warning.** phases got SIGSTOP for 6s, while a stage took 5s under a deadline of 3s. The report said that the stage "ends after 1.997s", and "The command succeeded after 2s of 3s."
4. **A skip that's announced before its parent starts frees nothing,** as the ticket asks. With a deadline of 5h, `filings/tax` had a minimum of 3h and was skipped at 1m. The skip was reported as ignored, and the run was stopped at 2h. A close that lists its skips at the outset would meet this.
5. **A skipped stage that runs after all, and crashes, stays `skipped`** (NOTES.md's open question). For `1m skip tax`, `2m start tax`, `3m killed 9`, the verdict names no stage. The only sign that tax may be half done is "start marker ignored: it, or the stage around it, was already over".

## 2027-01-08, a second review, at eecb810

Four more bugs were found. None is in the accounts. The code is unchanged since the review above, so its two bugs are still open.

### What was tried
The program's code was read again, and these were tried on the built program, with nothing wrong beyond what's listed below:
- 8,000 generated records of a command that retries stages, retries the whole close and crashes, each checked against what it had really finished. With distinct names, no unfinished stage was shown as complete. With shared names, 7 of 4,000 showed one (bug 1).
- 3,000 generated plans up to four deep, with skips. Each replay stopped when a separate calculation said it should, and its Borrowed and Lent columns matched the loans in its timeline.
- What the command inherits: variables, limits, signal settings, descriptors and relative folders in PATH. It loses only the variables named `STET_…`.
- A main thread that exits first, odd process names, an ignored SIGCHLD, `kill 0`, children that phases had before it started, workers in other groups and sessions, and a cleanup of 65s under `--grace 75s`.
- A record at a dangling link, over the file size limit, and removed or replaced during the run. Each was reported. Also a report to a slow non-blocking pipe, and 20 ways to write a time.

### Bugs

**1. After a retry, a stage that crashed is shown as complete, and a healthy run can be stopped.** No marker is lost here, except by the failures themselves.

    deadline: 10s
    emea: 1s
      load: 1s
    apac: 8s
      load: 8s minimum 8s

Run `phases PLAN sh retry.sh 1`, where retry.sh is:

    echo BEGIN emea; echo BEGIN load; echo END load; echo END emea
    echo BEGIN apac                      # fails, so the close is tried again
    echo BEGIN emea; echo BEGIN load     # crashes, and the close goes on
    echo BEGIN apac; echo BEGIN load; sleep $1; echo END load; echo END apac

- Right answer: emea/load is RESTARTED and apac/load is complete, as they are without the script's second line. SPEC.md and NOTES.md's rule 5 say that a crashed stage is never shown as complete, "on whichever attempt". NOTES.md also says that a repeat lasts only until a stage outside it starts or restarts, and `BEGIN apac` has come.
- What it did: emea/load was `complete`, though emea was RESTARTED. apac/load, which ran to its end, had "both markers missing, so it may not have run". With `retry.sh 3`, the run was stopped at 2s, in the middle of apac/load, with "The other 8s was promised to apac/load (8s)."

**2. A marker is missed if it follows a progress message that was erased without a carriage return, and a healthy run is stopped.** With the plan `deadline: 7s` and `tax: 5s minimum 5s`, run `phases PLAN node close.js`, which uses Node's standard calls to erase a line:

    if (process.stderr.isTTY) process.stderr.write('connecting...')
    setTimeout(() => {
      if (process.stderr.isTTY) { process.stderr.clearLine(0); process.stderr.cursorTo(0) }
      console.log('BEGIN tax')
      setTimeout(() => console.log('END tax'), 3000)
    }, 100)

- Right answer: the run succeeds after about 3s, as it does with `--pipe`. `BEGIN tax` is a whole line of the command's standard output, and is all that a terminal shows on that line (seen in tmux). The progress message is printed only because phases gives the command a terminal.
- What it did: it stopped the run at 2s, showed tax as `not reached`, and listed no marker problem. The bytes were `connecting...ESC[2KESC[1GBEGIN tax`. A spinner that uses backspaces (`|\b/\b`) does the same. A line that's erased with `\rESC[K` works.

**3. A marker is missed if the `*` at the end of its pattern is empty and follows a space, and a healthy run is stopped.**

    deadline: 7s
    skip marker: Skipping {stage}: *
    tax: 5s minimum 5s
    publish: 2s

    why= phases PLAN sh -c 'echo "Skipping tax: $why"; echo BEGIN publish; sleep 3; echo END publish'

- Right answer: tax is skipped and the run succeeds, as with `why=none`. The line fits the pattern exactly, space included. README.md says that "`*` stands for any text", and NOTES.md that surrounding spaces don't hide a marker.
- What it did: it stopped the run at 2s with "The other 5s was promised to tax (5s).", and didn't mention the skip marker.

**4. A password prompt under `timeout` hangs until the time runs out, and is reported as slow work.** At a terminal, with the plan `deadline: 4s` and `a: 4s`:

    phases PLAN sh -c 'timeout 60 python3 -c "import getpass; getpass.getpass()"; :'
    phases PLAN timeout 60 sh -c 'read x </dev/tty'

- Right answer: "The command tried to use your terminal, and was stopped", at once, as the second gets without `timeout 60`. NOTES.md says that if the command "reads from /dev/tty, as for a password, the run is stopped with exit code 125".
- What it did: both waited for the whole deadline, and ended with "Used up the deadline: the run, whose own work took 4s". The report didn't mention the terminal.

### For the owner to decide
Each was seen, and could hurt a user, but breaks no stated rule.
1. **A live run that can't print its report exits with 0,** as with `2>/dev/full`. Lost output, a lost record and a replay's lost report all give 125.
2. **The list of marker problems has no limit.** Under `Starting {stage}` and `Finished {stage}`, a command that logged both for a million invoices got a report of 2 million lines, and phases took 0.9 GB. Every row is also padded to the longest name: 7,000 invoices and one `Starting batch […]` line of 56 KB gave a report of 785 MB, and took 2.3 GB.
3. **A command that announces a skip for each stage inside a skipped one can skip another stage.** With `tax/publish` and a top-level `publish`, `skip tax` and then `skip publish` skipped both, and gave up the top-level one's minimum. It then ran, and stayed `skipped`.
4. **A comment after a pattern becomes part of it.** `skip marker: SKIP {stage}  # if there is no tax` is accepted, `SKIP tax` then isn't a marker, and the run was stopped to keep tax's minimum.
5. **Other text before a marker on its line hides it, with no marker problem:** a progress bar on standard error that hasn't ended its line, or a byte-order mark at the start of the output. Both runs were stopped as in bug 2.
6. **A replay that's stopped early drops the record's slow-reader warning.** A stage of 5s with `warning slow reader 4s` was blamed for its own work under a tighter plan, with no word of the reader.
7. **A record that's emptied during the run, as by logrotate's `copytruncate`, loses its earlier lines with no warning.**
