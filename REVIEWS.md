# Reviews

## 2027-01-08, at d8bc7ca

Two bugs were found. Neither is in the accounts.

### What was tried
All of the code was read, and these were tried on the built program, with nothing wrong beyond what's listed below:
- 2,000 generated live runs with skips, shared and odd names, lost and repeated markers, crashes, leftovers and torn last lines. Each replayed to the same report and exit code, and none kept time for a stage that it showed as skipped.
- Daemons, paused children, a command that forks while it's stopped, phases inside phases, `nohup`, and SIGKILL to phases. No process was left.
- Ctrl-C, Ctrl-Z and Ctrl-S at a terminal, closed streams, a full disk, a stalled reader, and arguments that look like options or aren't UTF-8.
- The longest deadline, a plan of 10,000 stages (replayed in 0.3s), 12 GiB of output, and a plan and a record read from pipes.

### Bugs

**1. A marker that fits its pattern is missed if the text for a `*` before `{stage}` contains the separator, and a healthy run is stopped.** With this plan, and a line in Python's default log format:

    deadline: 7s
    skip marker: *:{stage} skipped
    tax: 5s minimum 5s
    publish: 2s

    phases PLAN sh -c 'echo INFO:root:tax skipped; echo BEGIN publish; sleep 3; echo END publish'

- Right answer: tax is skipped, and the run succeeds, as it does with `INFO:tax skipped`. README.md says that "`*` stands for any text", and NOTES.md that "`{stage}` takes the longest name from the plan that fits". `tax` fits, with `INFO:root` for the `*`. NOTES.md also says that a `*` takes as little as it can, but here that gives a name that no plan could have.
- What it did: it reported "root:tax  skip marker ignored: the plan has no such stage", stopped the run at 2s with 124, and said "The other 5s was promised to tax (5s)."

Start markers are missed in the same way, and one `*` for each field isn't always a way around it. With syslog's dates, a plan that worked when it was tried stops the run on the 1st to the 9th of a month:

    deadline: 7s
    start marker: * * * {stage} started
    end marker: * * * {stage} finished
    tax: 5s minimum 5s

    phases PLAN sh -c 'echo "Jan  8 02:00:00 tax started"; sleep 3; echo "Jan  8 02:00:03 tax finished"'

This took the stage to be `02:00:00 tax`, stopped the run at 2s, and showed tax as `not reached`. With `Jan 18`, tax is complete.

**2. The report blames a slow reader when there's none.** With the plan `deadline: 1h` and `a: 1h`, run `phases PLAN python3 rows.py >/dev/null`, where rows.py logs steadily for about four minutes:

    import time
    print('BEGIN a')
    for i in range(8_000_000):
        print('posted row', i)
        t = time.perf_counter() + 0.00002
        while time.perf_counter() < t: pass
    print('END a')

- Right answer: no warning. NOTES.md gives it for a command that waited a second or more behind 16,384 unwritten reads, and /dev/null takes everything at once.
- What it did: the report ended with "A slow reader of the output held the run up for as much as 2.268s.", and with `--record`, the record had `warning slow reader 2.268s`. A C program that printed 6 million such lines got 1.592s. Two million lines got no warning.

### For the owner to decide
README.md or NOTES.md names each of these gaps. Each was seen, and could hurt a user.
1. **A stage that crashed can be shown as complete,** which SPEC.md rules out. `trap "echo END a" EXIT; echo BEGIN a; exit 3` shows `a` as complete. So does `cash`, under `Finished {stage} in *`, when the command prints `Finished cash in hand in 2s` and is then killed. Neither report has a marker problem for that stage.
2. **A stalled reader can stop a run to keep time for a skipped stage,** against NOTES.md's rule 15. The plan had a deadline of 30s, and `tax: 15s minimum 15s`. The reader slept, and the command printed 2 MB, then 17,000 short lines, then `SKIP tax` at 7s. It never had to wait, and needed 19s in all. It was stopped at 15s with "The other 15s was promised to tax", and tax was `not reached`. The report warned of the slow reader, but didn't mention the skip.
3. **If phases is paused, the report's times are wrong, with no warning.** phases got SIGSTOP for 6s, while a stage took 5s under a deadline of 3s. The report said that the stage "ends after 1.997s", and "The command succeeded after 2s of 3s."
4. **A skip that's announced before its parent starts frees nothing,** as the ticket asks. With a deadline of 5h, `filings/tax` had a minimum of 3h and was skipped at 1m. The skip was reported as ignored, and the run was stopped at 2h. A close that lists its skips at the outset would meet this.
5. **A skipped stage that runs after all, and crashes, stays `skipped`** (NOTES.md's open question). For `1m skip tax`, `2m start tax`, `3m killed 9`, the verdict names no stage. The only sign that tax may be half done is "start marker ignored: it, or the stage around it, was already over".
