// What --replay prints, and what it refuses.
import server/scenarios { CommandResult, run_command }
import ./tool { expect_replay, replay, with_tool }

const close_plan = """
  deadline: 10h
  extract: 4h
    ledgers: 2h
    bank feeds: 90m
  consolidate: 3h minimum 2h
  publish: 2h minimum 2h
  """

const close_start = """
  1m start extract
  1m start ledgers
  1h1m end ledgers
  1h1m start bank feeds
  5h end bank feeds
  5h end extract
  5h start consolidate
  """

const whole_close =
  "{close_start}\n8h end consolidate\n8h start publish\n9h30.250s end publish\n9h30.250s exit 0\n"

test "a replay prints the report on standard output" with scenarios {
  report = """
    Timeline
           1m  extract             starts with 4h
           1m  extract/ledgers     starts with 2h
         1h1m  extract/ledgers     ends after 1h, and returns 1h
         1h1m  extract/bank feeds  starts with 1h30m
        2h31m  extract/bank feeds  borrows 1h30m from extract
         4h1m  extract/bank feeds  borrows 59m from the run
           5h  extract/bank feeds  ends after 3h59m
           5h  extract             ends after 4h59m
           5h  consolidate         starts with 3h
           8h  consolidate         ends after 3h
           8h  publish             starts with 2h
    9h30.250s  publish             ends after 1h30.250s, and returns 59m29.750s
    9h30.250s  the run             ends with 59m29.750s unspent

    Stage           Result    Budget        Own      Children      Total  Borrowed   Lent  = running, + borrowing
    the run         exit 0       10h         1m  8h59m30.250s  9h30.250s         -    59m  ========================
      extract       complete      4h         0s         4h59m      4h59m       59m  1h30m  ==============..........
        ledgers     complete      2h         1h             -         1h         -      -  ===.....................
        bank feeds  complete   1h30m      3h59m             -      3h59m     2h29m      -  ..====++++++++..........
      consolidate   complete      3h         3h             -         3h         -      -  .............=========..
      publish       complete      2h  1h30.250s             -  1h30.250s         -      -  .....................===

    The command succeeded after 9h30.250s of 10h.
    Over budget: extract/bank feeds, whose own work took 3h59m, 2h29m more than planned.
    """
  expect_replay(close_plan, whole_close, 0, report)
}

test "a tighter plan stops a replay sooner" with scenarios {
  report = """
    Timeline
       1m  extract             starts with 4h
       1m  extract/ledgers     starts with 2h
     1h1m  extract/ledgers     ends after 1h, and returns 1h
     1h1m  extract/bank feeds  starts with 1h30m
    2h31m  extract/bank feeds  borrows 1h30m from extract
     4h1m  extract/bank feeds  borrows 29m from the run
    4h30m  extract/bank feeds  is cut short after 3h29m
    4h30m  extract             is cut short after 4h29m
    4h30m  the run             ends with 5h unspent

    Stage           Result       Budget    Own  Children  Total  Borrowed   Lent  = running, + borrowing
    the run         STOPPED       9h30m     1m     4h29m  4h30m         -    29m  ========================
      extract       CUT SHORT        4h     0s     4h29m  4h29m       29m  1h30m  ========================
        ledgers     complete         2h     1h         -     1h         -      -  ======..................
        bank feeds  CUT SHORT     1h30m  3h29m         -  3h29m     1h59m      -  .....========+++++++++++
      consolidate   not reached      3h
      publish       not reached      2h

    With nothing left to borrow, the run was stopped in extract/bank feeds after 4h30m of 9h30m.
    The other 5h was promised to consolidate (3h), publish (2h).
    Used up the deadline: extract/bank feeds, whose own work took 3h29m, 1h59m more than planned.
    """
  expect_replay(
    close_plan.replace("10h", "9h30m").replace("3h minimum 2h", "3h minimum 3h"),
    whole_close,
    124,
    report,
  )
}

test "a record of a stop replays as one under its own plan" with scenarios {
  report = """
    Timeline
       1m  extract             starts with 4h
       1m  extract/ledgers     starts with 2h
     1h1m  extract/ledgers     ends after 1h, and returns 1h
     1h1m  extract/bank feeds  starts with 1h30m
    2h31m  extract/bank feeds  borrows 1h30m from extract
     4h1m  extract/bank feeds  borrows 59m from the run
       5h  extract/bank feeds  ends after 3h59m
       5h  extract             ends after 4h59m
       5h  consolidate         starts with 3h
       8h  consolidate         is cut short after 3h
       8h  the run             ends with 2h unspent

    Stage           Result       Budget    Own  Children  Total  Borrowed   Lent  = running, + borrowing
    the run         STOPPED         10h     1m     7h59m     8h         -    59m  ========================
      extract       complete         4h     0s     4h59m  4h59m       59m  1h30m  ===============.........
        ledgers     complete         2h     1h         -     1h         -      -  ====....................
        bank feeds  complete      1h30m  3h59m         -  3h59m     2h29m      -  ...====++++++++.........
      consolidate   CUT SHORT        3h     3h         -     3h         -      -  ...............=========
      publish       not reached      2h

    With nothing left to borrow, the run was stopped in consolidate after 8h of 10h.
    The other 2h was promised to publish (2h).
    Used up the deadline: extract/bank feeds, whose own work took 3h59m, 2h29m more than planned.
    """
  expect_replay(close_plan, "{close_start}\n8h stopped\n", 124, report)
}

test "under a looser plan, what follows a recorded stop is unknown" with scenarios {
  report = """
    Timeline
       1m  extract             starts with 4h
       1m  extract/ledgers     starts with 2h
     1h1m  extract/ledgers     ends after 1h, and returns 1h
     1h1m  extract/bank feeds  starts with 1h30m
    2h31m  extract/bank feeds  borrows 1h30m from extract
     4h1m  extract/bank feeds  borrows 59m from the run
       5h  extract/bank feeds  ends after 3h59m
       5h  extract             ends after 4h59m
       5h  consolidate         starts with 3h
       8h  consolidate         is cut short after 3h
       8h  the run             ends with 4h unspent

    Stage           Result     Budget    Own  Children  Total  Borrowed   Lent  = running, + borrowing
    the run         UNKNOWN       12h     1m     7h59m     8h         -    59m  ========================
      extract       complete       4h     0s     4h59m  4h59m       59m  1h30m  ===============.........
        ledgers     complete       2h     1h         -     1h         -      -  ====....................
        bank feeds  complete    1h30m  3h59m         -  3h59m     2h29m      -  ...====++++++++.........
      consolidate   CUT SHORT      3h     3h         -     3h         -      -  ...............=========
      publish       unknown        2h

    The record ends in consolidate after 8h of 12h, so the rest is unknown.
    Over budget: extract/bank feeds, whose own work took 3h59m, 2h29m more than planned.
    """
  expect_replay(close_plan.replace("10h", "12h"), "{close_start}\n8h stopped\n", 125, report)
}

test "the stage that was stopped is blamed if an earlier overrun was tiny, and that's still listed"
    with scenarios {
  plan = """
    deadline: 5h
    fetch: 1h
    load: 4h
    """
  record = """
    2m start fetch
    1h3m end fetch
    1h3m start load
    6h end load
    6h exit 0
    """
  report = """
    Timeline
      2m  fetch    starts with 1h
    1h2m  fetch    borrows 1m from the run
    1h3m  fetch    ends after 1h1m
    1h3m  load     starts with 3h57m of its 4h budget
      5h  load     is cut short after 3h57m
      5h  the run  ends with 0s unspent

    Stage    Result     Budget    Own  Children  Total  Borrowed  Lent  = running, + borrowing
    the run  STOPPED        5h     2m     4h58m     5h         -    1m  ========================
      fetch  complete       1h   1h1m         -   1h1m        1m     -  ====++..................
      load   CUT SHORT      4h  3h57m         -  3h57m         -     -  .....===================

    With nothing left to borrow, the run was stopped in load after 5h of 5h.
    Used up the deadline: load, whose own work took 3h57m, and wasn't finished.
    Over budget: fetch, whose own work took 1h1m, 1m more than planned.
    """
  expect_replay(plan, "{record}\n", 124, report)
}

test "a replay of an interruption shows its late starts and its warnings" with scenarios {
  plan = """
    deadline: 6h
    load: 2h
    publish: 3h minimum 2h
      post: 1h
      mail: 1h
    """
  record = """
    1m start load
    1h late end load
    1h late start post
    1h warning grace expired
    1h warning slow reader 4s
    1h interrupted 15
    """
  report = """
    Timeline
    1m  load     starts with 2h
    1h  load     is cut short after 59m
    1h  the run  ends with 5h unspent

    Stage      Result        Budget  Own  Children  Total  Borrowed  Lent  = running, + borrowing
    the run    STOPPED           6h   1m       59m     1h         -     -  ========================
      load     CUT SHORT         2h  59m         -    59m         -     -  ========================
      publish  STARTED LATE      3h
        post   STARTED LATE      1h
        mail   not reached       1h

    The run was interrupted by SIGTERM in load after 1h of 6h.
    The command didn't stop when asked, and was killed.
    A slow reader of the output held the run up for as much as 4s.
    """
  expect_replay(plan, "{record}\n", 143, report)
}

test "past the cutoff, a command that had ended keeps its code, and its torn last line counts"
    with scenarios {
  plan = """
    deadline: 10s
    load: 6s
    publish: 4s minimum 4s
    """
  record = """
    1s start load
    3s end load
    5.5s command ended
    6.2s start publish
    6.5s partial start load
    6.5s exit 3
    """
  report = """
    Timeline
    1s  load     starts with 5s of its 6s budget
    3s  load     ends after 2s, and returns 3s
    6s  the run  ends with 4s unspent

    Stage      Result       Budget  Own  Children  Total  Borrowed  Lent  = running, + borrowing
    the run    exit 3          10s   4s        2s     6s         -     -  ========================
      load     RESTARTED        6s   2s         -     2s         -     -  ....========............
      publish  not reached      4s

    Marker problems
    6s  load  start marker ignored: it, or the stage around it, was already over

    The command failed with exit code 3 after 6s of 10s.
    The command left processes running, which were stopped.
    """
  expect_replay(plan, "{record}\n", 3, report)
}

test "a replay ignores the plan's patterns and a torn last line" with scenarios {
  report = """
    Timeline
     1m  load     starts with 15m
    16m  load     borrows 4m from the run
    20m  load     is cut short after 19m
    20m  the run  ends with 1h40m unspent

    Stage      Result     Budget  Own  Children  Total  Borrowed  Lent  = running, + borrowing
    the run    UNKNOWN        2h   1m       19m    20m         -    4m  ========================
      load     CUT SHORT     15m  19m         -    19m        4m     -  .==================+++++
      publish  unknown        1h

    Marker problems
    20m  audit  start marker ignored: the plan has no such stage

    The record ends in load after 20m of 2h, so the rest is unknown.
    Over budget: load, whose own work took 19m, 4m more than planned.
    """
  expect_replay(
    "deadline: 2h\nstart marker: Starting \{stage}\nload: 15m\npublish: 1h\n",
    "1m start load\n20m start audit\n30m end load",
    125,
    report,
  )
}

test "an empty record replays as a run of which nothing is known" with scenarios {
  plan = """
    deadline: 10s
    load: 6s
    publish: 4s minimum 4s
    """
  report = """
    Timeline
    0s  the run  ends with 10s unspent

    Stage      Result   Budget  Own  Children  Total  Borrowed  Lent  = running, + borrowing
    the run    UNKNOWN     10s   0s         -     0s         -     -  ========================
      load     unknown      6s
      publish  unknown      4s

    The record ends after 0s of 10s, so the rest is unknown.
    """
  expect_replay(plan, "", 125, report)
}

test "a bad record is refused, even past the cutoff" with scenarios {
  with_tool(() => {
    expect replay("deadline: 1h\nload: 30m\n", "1m start load\n3h end load\n2h exit 0\n")
      == CommandResult { exit_code: 125, stderr: "phases: run.rec:3: the time goes back from 3h\n" }
  })
}

test "a replay needs a record and a plan, and takes nothing else" with scenarios {
  with_tool(() => {
    expect replay(close_plan, "1m exit 0\n").exit_code == 0
    for arguments in [
      "--replay run.rec",
      "--replay run.rec bad",
      "--replay missing plan",
      "--replay run.rec plan close",
      "--replay run.rec --pipe plan",
      "--replay run.rec plan --pipe",
      "--grace 10s --replay run.rec plan",
    ] {
      ran = run_command(arguments)
      expect ran.exit_code == 125 and ran.stdout == ""
    }
  })
}
