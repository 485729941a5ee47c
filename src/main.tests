// These run main on a simulated machine. The scripts in test/ cover real processes and terminals.
import exec { Script }
import sim
import tasks
import server/scenarios { CommandResult, run_command }
import ./samples

fn with_tool(scene: fn()) {
  sim.set_max_delay(0ms)  // These tests expect exact times.
  scenarios.run(
    main,
    autostart: false,
    files: [("plan", samples.plan), ("bad", "deadline: 1s\noops")],
    scene,
  )
}

const overrun_report = """
  Timeline
     0s  extract          starts with 50s
     1s  extract/ledgers  starts with 20s
    21s  extract/ledgers  borrows 19s from extract
    40s  extract/ledgers  borrows 18s from the run
    58s  extract/ledgers  ends after 57s
    58s  extract/check    starts with 10s of its 25s budget
   1m8s  extract/check    borrows 2s from the run
  1m10s  extract/check    is cut short after 12s
  1m10s  extract          is cut short after 1m10s
  1m10s  the run          ends with 30s unspent

  Stage        Result       Budget  Own  Children  Total  Borrowed  Lent  = running, + borrowing
  the run      STOPPED       1m40s   0s     1m10s  1m10s         -   20s  ========================
    extract    CUT SHORT       50s   1s      1m9s  1m10s       20s   19s  ========================
      ledgers  complete        20s  57s         -    57s       37s     -  =======+++++++++++++....
      check    CUT SHORT       25s  12s         -    12s        2s     -  ...................====+
    publish    not reached     40s
      check    not reached     10s

  Marker problems
  58s  audit  start marker ignored: the plan has no such stage

  With nothing left to borrow, the run was stopped in extract/check after 1m10s of 1m40s.
  The other 30s was promised to publish (30s).
  Used up the deadline: extract/ledgers, whose own work took 57s, 37s more than planned.
  """

test "a run that's out of time is stopped, and the report shows why" with scenarios {
  with_tool(() => {
    Exec.register("close", Script {
      steps: [
        :stdout("BEGIN extract\n"),
        :sleep(1s),
        :stdout("BEGIN ledgers\n"),
        :sleep(57s),
        :stdout("END ledgers\nBEGIN audit\nBEGIN check\n"),
        :sleep(1h),
      ],
    })

    ran = run_command("--pipe plan close")
    expect ran.exit_code == 124
    expect ran.stdout == "BEGIN extract\nBEGIN ledgers\nEND ledgers\nBEGIN audit\nBEGIN check\n"
    expect ran.stderr == "\n{overrun_report}\n"
  })
}

test "a failure keeps its exit code, and its stage isn't complete" with scenarios {
  with_tool(() => {
    Exec.register("close", Script { code: 3, steps: [:stdout("BEGIN extract\n"), :sleep(2s)] })
    ran = run_command("--pipe plan -- close --pipe -x")
    expect Exec.calls.last() == ["close", "--pipe", "-x"]
    expect ran.exit_code == 3 and not ran.stderr.contains("complete")
    expect ran.stderr.ends_with(
      "The command failed with exit code 3 in extract after 2s of 1m40s.\n"
    )
  })
}

test "marker problems don't change the exit code" with scenarios {
  with_tool(() => {
    Exec.register("close", Script {})
    ran = run_command("--pipe plan close")
    expect ran.exit_code == 0 and ran.stderr.contains("publish  both markers missing")
  })
}

test "a run that can't begin says why" with scenarios {
  with_tool(() => {
    Exec.register("notes", Script { runnable: false })
    expect run_command("--pipe plan notes")
      == CommandResult { exit_code: 126, stderr: "phases: can't run notes: it isn't a program\n" }
    expect run_command("bad close") == CommandResult {
      exit_code: 125,
      stderr: "phases: bad:2: expected a name and a colon, as in \"tax: 10m\"\n",
    }

    for arguments in ["", "plan", "missing close", "--grace 0s plan close"] {
      expect run_command(arguments).exit_code == 125
    }

    expect run_command("--help").exit_code == 0
  })
}

test "a child's end marker doesn't complete a parent whose name begins its own" with scenarios {
  with_tool(() => {
    scenarios.write_file(
      "cash",
      """
        deadline: 10s
        end marker: Finished \{stage} in *
        cash: 8s
          cash in transit: 2s
        """,
    )
    output = "BEGIN cash\nBEGIN cash in transit\nFinished cash in transit in 2s\n"
    Exec.register("close", Script { code: 3, steps: [:stdout(output)] })
    report = run_command("--pipe cash close").stderr
    expect report.contains("cash               CUT SHORT")
    expect report.contains("cash in transit  complete")
  })
}

fn replay(plan: Str, record: Str) -> CommandResult {
  scenarios.write_file("trial", plan)
  scenarios.write_file("run.rec", record)
  run_command("--replay run.rec trial")
}

fn expect_replay(plan: Str, record: Str, exit_code: Int, report: Str) {
  with_tool(() => {
    expect replay(plan, record) == CommandResult { exit_code, stdout: "{report}\n" }
  })
}

const close_plan = """
  deadline: 10h
  extract: 4h
    ledgers: 2h
    bank feeds: 90m
  consolidate: 3h minimum 2h
  publish: 2h minimum 2h
  """

const close_start = """
  1m start extract
  1m start ledgers
  1h1m end ledgers
  1h1m start bank feeds
  5h end bank feeds
  5h end extract
  5h start consolidate
  """

const whole_close =
  "{close_start}\n8h end consolidate\n8h start publish\n9h30.250s end publish\n9h30.250s exit 0\n"

test "a replay prints the report on standard output" with scenarios {
  report = """
    Timeline
           1m  extract             starts with 4h
           1m  extract/ledgers     starts with 2h
         1h1m  extract/ledgers     ends after 1h, and returns 1h
         1h1m  extract/bank feeds  starts with 1h30m
        2h31m  extract/bank feeds  borrows 1h30m from extract
         4h1m  extract/bank feeds  borrows 59m from the run
           5h  extract/bank feeds  ends after 3h59m
           5h  extract             ends after 4h59m
           5h  consolidate         starts with 3h
           8h  consolidate         ends after 3h
           8h  publish             starts with 2h
    9h30.250s  publish             ends after 1h30.250s, and returns 59m29.750s
    9h30.250s  the run             ends with 59m29.750s unspent

    Stage           Result    Budget        Own      Children      Total  Borrowed   Lent  = running, + borrowing
    the run         exit 0       10h         1m  8h59m30.250s  9h30.250s         -    59m  ========================
      extract       complete      4h         0s         4h59m      4h59m       59m  1h30m  ==============..........
        ledgers     complete      2h         1h             -         1h         -      -  ===.....................
        bank feeds  complete   1h30m      3h59m             -      3h59m     2h29m      -  ..====++++++++..........
      consolidate   complete      3h         3h             -         3h         -      -  .............=========..
      publish       complete      2h  1h30.250s             -  1h30.250s         -      -  .....................===

    The command succeeded after 9h30.250s of 10h.
    Over budget: extract/bank feeds, whose own work took 3h59m, 2h29m more than planned.
    """
  expect_replay(close_plan, whole_close, 0, report)
}

test "a tighter plan stops a replay sooner" with scenarios {
  report = """
    Timeline
       1m  extract             starts with 4h
       1m  extract/ledgers     starts with 2h
     1h1m  extract/ledgers     ends after 1h, and returns 1h
     1h1m  extract/bank feeds  starts with 1h30m
    2h31m  extract/bank feeds  borrows 1h30m from extract
     4h1m  extract/bank feeds  borrows 29m from the run
    4h30m  extract/bank feeds  is cut short after 3h29m
    4h30m  extract             is cut short after 4h29m
    4h30m  the run             ends with 5h unspent

    Stage           Result       Budget    Own  Children  Total  Borrowed   Lent  = running, + borrowing
    the run         STOPPED       9h30m     1m     4h29m  4h30m         -    29m  ========================
      extract       CUT SHORT        4h     0s     4h29m  4h29m       29m  1h30m  ========================
        ledgers     complete         2h     1h         -     1h         -      -  ======..................
        bank feeds  CUT SHORT     1h30m  3h29m         -  3h29m     1h59m      -  .....========+++++++++++
      consolidate   not reached      3h
      publish       not reached      2h

    With nothing left to borrow, the run was stopped in extract/bank feeds after 4h30m of 9h30m.
    The other 5h was promised to consolidate (3h), publish (2h).
    Used up the deadline: extract/bank feeds, whose own work took 3h29m, 1h59m more than planned.
    """
  expect_replay(
    close_plan.replace("10h", "9h30m").replace("3h minimum 2h", "3h minimum 3h"),
    whole_close,
    124,
    report,
  )
}

test "a record of a stop replays as one under its own plan" with scenarios {
  report = """
    Timeline
       1m  extract             starts with 4h
       1m  extract/ledgers     starts with 2h
     1h1m  extract/ledgers     ends after 1h, and returns 1h
     1h1m  extract/bank feeds  starts with 1h30m
    2h31m  extract/bank feeds  borrows 1h30m from extract
     4h1m  extract/bank feeds  borrows 59m from the run
       5h  extract/bank feeds  ends after 3h59m
       5h  extract             ends after 4h59m
       5h  consolidate         starts with 3h
       8h  consolidate         is cut short after 3h
       8h  the run             ends with 2h unspent

    Stage           Result       Budget    Own  Children  Total  Borrowed   Lent  = running, + borrowing
    the run         STOPPED         10h     1m     7h59m     8h         -    59m  ========================
      extract       complete         4h     0s     4h59m  4h59m       59m  1h30m  ===============.........
        ledgers     complete         2h     1h         -     1h         -      -  ====....................
        bank feeds  complete      1h30m  3h59m         -  3h59m     2h29m      -  ...====++++++++.........
      consolidate   CUT SHORT        3h     3h         -     3h         -      -  ...............=========
      publish       not reached      2h

    With nothing left to borrow, the run was stopped in consolidate after 8h of 10h.
    The other 2h was promised to publish (2h).
    Used up the deadline: extract/bank feeds, whose own work took 3h59m, 2h29m more than planned.
    """
  expect_replay(close_plan, "{close_start}\n8h stopped\n", 124, report)
}

test "under a looser plan, what follows a recorded stop is unknown" with scenarios {
  report = """
    Timeline
       1m  extract             starts with 4h
       1m  extract/ledgers     starts with 2h
     1h1m  extract/ledgers     ends after 1h, and returns 1h
     1h1m  extract/bank feeds  starts with 1h30m
    2h31m  extract/bank feeds  borrows 1h30m from extract
     4h1m  extract/bank feeds  borrows 59m from the run
       5h  extract/bank feeds  ends after 3h59m
       5h  extract             ends after 4h59m
       5h  consolidate         starts with 3h
       8h  consolidate         is cut short after 3h
       8h  the run             ends with 4h unspent

    Stage           Result     Budget    Own  Children  Total  Borrowed   Lent  = running, + borrowing
    the run         UNKNOWN       12h     1m     7h59m     8h         -    59m  ========================
      extract       complete       4h     0s     4h59m  4h59m       59m  1h30m  ===============.........
        ledgers     complete       2h     1h         -     1h         -      -  ====....................
        bank feeds  complete    1h30m  3h59m         -  3h59m     2h29m      -  ...====++++++++.........
      consolidate   CUT SHORT      3h     3h         -     3h         -      -  ...............=========
      publish       unknown        2h

    The record ends in consolidate after 8h of 12h, so the rest is unknown.
    Over budget: extract/bank feeds, whose own work took 3h59m, 2h29m more than planned.
    """
  expect_replay(close_plan.replace("10h", "12h"), "{close_start}\n8h stopped\n", 125, report)
}

test "a replay ignores the plan's patterns and a torn last line" with scenarios {
  report = """
    Timeline
     1m  load     starts with 15m
    16m  load     borrows 4m from the run
    20m  load     is cut short after 19m
    20m  the run  ends with 1h40m unspent

    Stage      Result     Budget  Own  Children  Total  Borrowed  Lent  = running, + borrowing
    the run    UNKNOWN        2h   1m       19m    20m         -    4m  ========================
      load     CUT SHORT     15m  19m         -    19m        4m     -  .==================+++++
      publish  unknown        1h

    Marker problems
    20m  audit  start marker ignored: the plan has no such stage

    The record ends in load after 20m of 2h, so the rest is unknown.
    Over budget: load, whose own work took 19m, 4m more than planned.
    """
  expect_replay(
    "deadline: 2h\nstart marker: Starting \{stage}\nload: 15m\npublish: 1h\n",
    "1m start load\n20m start audit\n30m end load",
    125,
    report,
  )
}

test "a bad record is refused, even past the cutoff" with scenarios {
  with_tool(() => {
    expect replay("deadline: 1h\nload: 30m\n", "1m start load\n3h end load\n2h exit 0\n")
      == CommandResult { exit_code: 125, stderr: "phases: run.rec:3: the time goes back from 3h\n" }
  })
}

test "a replay needs a record and a plan, and takes nothing else" with scenarios {
  with_tool(() => {
    expect replay(close_plan, "1m exit 0\n").exit_code == 0
    for arguments in [
      "--replay run.rec",
      "--replay run.rec bad",
      "--replay missing plan",
      "--replay run.rec plan close",
      "--replay run.rec --pipe plan",
      "--replay run.rec plan --pipe",
      "--grace 10s --replay run.rec plan",
    ] {
      ran = run_command(arguments)
      expect ran.exit_code == 125 and ran.stdout == ""
    }
  })
}

test "a record has every marker and the ending, and isn't overwritten" with scenarios {
  with_tool(() => {
    output = "BEGIN extract\nBEGIN audit\nEND extract\nBEGIN extract\n"
    Exec.register("close", Script { code: 3, steps: [:sleep(1s), :stdout(output), :sleep(250ms)] })
    ran = run_command("--record run.rec --pipe plan close")
    expect ran == run_command("--pipe plan close")
    expect run_command("--replay run.rec plan")
      == CommandResult { exit_code: 3, stdout: ran.stderr[1..] }

    expect run_command("--record run.rec --pipe plan close") == CommandResult {
      exit_code: 125,
      stderr: "phases: can't create run.rec: it already exists\n",
    }

    expect Exec.calls.size == 2
    expect scenarios.read_file("run.rec")
      == "1s start extract\n1s start audit\n1s end extract\n1s start extract\n1.250s exit 3\n"
  })
}

test "a run that can't begin leaves no record" with scenarios {
  with_tool(() => {
    Exec.register("notes", Script { runnable: false })
    scenarios.write_file("empty", "")
    for (arguments, code) in [
      ("--pipe plan notes", 126),
      ("bad notes", 125),
      ("plan", 125),
      ("--replay empty plan", 125),
    ] {
      expect run_command("--record run.rec {arguments}").exit_code == code
      expect scenarios.read_file("run.rec") is none
    }
  })
}

test "after a failed write the run goes on, the record doesn't, and a success becomes 125"
    with scenarios {
  code = each(0, 3)
  with_tool(() => {
    Exec.register("close", Script {
      code,
      steps: [
        :stdout("BEGIN extract\n"),
        :sleep(2s),
        :stdout("BEGIN check\n"),
        :sleep(2s),
        :stdout("END extract\n"),
      ],
    })

    unrecorded = run_command("--pipe plan close")
    phases = scenarios.start_command("--record run.rec --pipe plan close")
    for room in [0, 1_000_000] {
      _ = tasks.sleep(1500ms)
      scenarios.main_host().edit_disk(disk => { disk.free_bytes = room })
    }

    expect phases.wait_for_exit(10s) == if code == 0 { 125 } else { code }
    expect phases.stdout() == unrecorded.stdout
    expect phases.stderr().ends_with(
      "{unrecorded.stderr}phases: some of the record couldn't be written: \"run.rec\": the disk is full\n"
    )
    expect scenarios.read_file("run.rec") == "0s start extract\n"
  })
}

test "a failure that the disk reports only at a sync is noticed" with scenarios {
  with_tool(() => {
    Exec.register("close", Script {})
    scenarios.main_host().edit_disk(disk => { disk.failing_syncs = 1 })
    ran = run_command("--record run.rec --pipe plan close")
    expect ran.exit_code == 125 and ran.stderr.contains("record couldn't be written")
  })
}

test "a stalled disk delays no marker and no stop, and a signal ends the wait for it"
    with scenarios {
  is_signaled = each(false, true)
  with_tool(() => {
    Exec.register("close", Script {
      steps: [
        :sleep(2s),
        :stdout("BEGIN extract\n"),
        :sleep(2s),
        :stdout("BEGIN ledgers\n"),
        :sleep(1h),
      ],
    })

    phases = scenarios.start_command("--record run.rec --pipe plan close")
    _ = tasks.sleep(1s)
    scenarios.main_host().edit_disk(disk => { _ = disk.stall("run.rec") })
    _ = tasks.sleep(59_002ms)
    expect Exec.signals[0] == :term and phases.stderr() == ""

    if is_signaled { phases.signal(:int) }
    expect phases.wait_for_exit(if is_signaled { 1s } else { 5s })
      == if is_signaled { 130 } else { 124 }
    scenarios.main_host().edit_disk(disk => { _ = disk.stall(none) })
    report = run_command("--pipe plan close").stderr
    expect phases.stderr().starts_with("{report}phases: some of the record couldn't be written: ")
  })
}

test "a skipped stage's minimum is there for a later overrun" with scenarios {
  plan = """
    deadline: 12h
    extract: 4h
    tax: 4h minimum 3h
      federal: 2h minimum 1h
      state: 1h
    publish: 3h
    """
  record = """
    1m start extract
    5h end extract
    5h1m skip tax
    5h2m start publish
    9h30m end publish
    9h31m exit 0
    """
  report = """
    Timeline
       1m  extract  starts with 4h
     4h1m  extract  borrows 59m from the run
       5h  extract  ends after 4h59m
     5h1m  tax      is skipped, and returns 3h
     5h2m  publish  starts with 3h
     8h2m  publish  borrows 1h28m from the run
    9h30m  publish  ends after 4h28m
    9h31m  the run  ends with 2h29m unspent

    Stage        Result    Budget    Own  Children  Total  Borrowed   Lent  = running, + borrowing
    the run      exit 0       12h     4m     9h27m  9h31m         -  2h27m  ========================
      extract    complete      4h  4h59m         -  4h59m       59m      -  ==========+++...........
      tax        skipped       4h
        federal  skipped       2h
        state    skipped       1h
      publish    complete      3h  4h28m         -  4h28m     1h28m      -  ............========++++

    The command succeeded after 9h31m of 12h.
    Over budget: publish, whose own work took 4h28m, 1h28m more than planned.
    Over budget: extract, whose own work took 4h59m, 59m more than planned.
    """
  expect_replay(plan, "{record}\n", 0, report)
}

test "a run that's stopped keeps no time for the stages that it skipped" with scenarios {
  plan = """
    deadline: 10h
    consolidate: 6h
      currency: 2h
      eliminations: 1h minimum 1h
      minorities: 2h minimum 2h
    publish: 3h minimum 3h
    archive: 30m
    """
  record = """
    1m start consolidate
    2m start currency
    1h skip minorities
    1h30m skip archive
    9h end currency
    9h exit 0
    """
  report = """
    Timeline
       1m  consolidate             starts with 6h
       2m  consolidate/currency    starts with 2h
       1h  consolidate/minorities  is skipped, and returns 2h
    1h30m  archive                 is skipped
     2h2m  consolidate/currency    borrows 2h59m from consolidate
     5h1m  consolidate/currency    borrows 59m from the run
       6h  consolidate/currency    is cut short after 5h58m
       6h  consolidate             is cut short after 5h59m
       6h  the run                 ends with 4h unspent

    Stage             Result       Budget    Own  Children  Total  Borrowed   Lent  = running, + borrowing
    the run           STOPPED         10h     1m     5h59m     6h         -    59m  ========================
      consolidate     CUT SHORT        6h     1m     5h58m  5h59m       59m  2h59m  ========================
        currency      CUT SHORT        2h  5h58m         -  5h58m     3h58m      -  ========++++++++++++++++
        eliminations  not reached      1h
        minorities    skipped          2h
      publish         not reached      3h
      archive         skipped         30m

    With nothing left to borrow, the run was stopped in consolidate/currency after 6h of 10h.
    The other 4h was promised to consolidate/eliminations (1h), publish (3h).
    Used up the deadline: consolidate/currency, whose own work took 5h58m, 3h58m more than planned.
    """
  expect_replay(plan, "{record}\n", 124, report)
}

test "a skip marker that doesn't apply is reported" with scenarios {
  plan = """
    deadline: 10h
    emea: 3h
      load: 1h minimum 1h
    apac: 3h
      load: 2h minimum 2h
    publish: 2h
      mail: 1h minimum 1h
    """
  record = """
    1m start emea
    2m start load
    3m skip load
    4m skip audit
    5m skip mail
    30m end load
    31m end emea
    32m skip emea
    33m start apac
    34m skip load
    35m end apac
    36m start publish
    37m start mail
    40m exit 3
    """
  report = """
    Timeline
     1m  emea          starts with 3h
     2m  emea/load     starts with 1h
    30m  emea/load     ends after 28m, and returns 32m
    31m  emea          ends after 30m, and returns 2h30m
    33m  apac          starts with 3h
    34m  apac/load     is skipped, and returns 2h
    35m  apac          ends after 2m, and returns 2h58m
    36m  publish       starts with 2h
    37m  publish/mail  starts with 1h
    40m  publish/mail  is cut short after 3m
    40m  publish       is cut short after 4m
    40m  the run       ends with 9h20m unspent

    Stage      Result     Budget  Own  Children  Total  Borrowed  Lent  = running, + borrowing
    the run    exit 3        10h   4m       36m    40m         -     -  ========================
      emea     complete       3h   2m       28m    30m         -     -  ===================.....
        load   complete       1h  28m         -    28m         -     -  .=================......
      apac     complete       3h   2m         -     2m         -     -  ...................==...
        load   skipped        2h
      publish  CUT SHORT      2h   1m        3m     4m         -     -  .....................===
        mail   CUT SHORT      1h   3m         -     3m         -     -  ......................==

    Marker problems
     3m  load   skip marker ignored: it was already running
     4m  audit  skip marker ignored: the plan has no such stage
     5m  mail   skip marker ignored: the stage around it hadn't started
    32m  emea   skip marker ignored: it, or the stage around it, was already over

    The command failed with exit code 3 in publish/mail after 40m of 10h.
    """
  expect_replay(plan, "{record}\n", 3, report)
}

fn run_with_patterns(patterns: Str) -> CommandResult {
  scenarios.write_file(
    "quarter",
    "deadline: 7s\n{patterns}\nextract: 1s\ntax: 5s minimum 5s\npublish: 1s\n",
  )
  run_command("--pipe quarter close")
}

test "a live run skips a stage only if its plan has a skip marker" with scenarios {
  with_tool(() => {
    output = "BEGIN extract\nEND extract\n[02:00] Skipping tax\nBEGIN publish\n"
    Exec.register("close", Script {
      steps: [:stdout(output), :sleep(3s), :stdout("END publish\n")],
    })

    ran = run_with_patterns(`skip marker: [*] Skipping {stage}`)
    expect ran.exit_code == 0 and ran.stdout == "{output}END publish\n"
    expect ran.stderr.contains("is skipped, and returns 5s")

    Exec.register("close", Script { steps: [:stdout("{output}SKIP tax\n"), :sleep(8s)] })
    stopped = run_with_patterns("")
    expect stopped.exit_code == 124
    expect stopped.stderr.contains("The other 5s was promised to tax (5s).")
  })
}

test "a skip marker may fit the start marker's pattern too, but can't be the same" with scenarios {
  with_tool(() => {
    patterns = """
      start marker: == \{stage}
      end marker: == \{stage} done
      skip marker: == \{stage} skipped
      """
    output = "== extract\n== extract done\n== tax skipped\n== publish\n== publish done\n"
    Exec.register("close", Script { steps: [:stdout(output)] })
    ran = run_with_patterns(patterns)
    expect ran.exit_code == 0 and ran.stderr.contains("is skipped, and returns 5s")

    expect run_with_patterns(`skip marker: END {stage}`) == CommandResult {
      exit_code: 125,
      stderr: "phases: quarter:2: the skip marker is the same as the end marker\n",
    }
  })
}

test "a retry that reaches the running stage doesn't hide the crash before it" with scenarios {
  plan = """
    deadline: 10h
    emea: 1h
      load: 1h
    apac: 8h
      load: 8h minimum 8h
    """
  record = """
    1m start emea
    2m start load
    20m end load
    21m end emea
    22m start apac
    30m start emea
    31m start load
    40m start apac
    41m start load
    4h end load
    4h1m end apac
    4h2m exit 0
    """
  report = """
    Timeline
      1m  emea       starts with 1h
      2m  emea/load  starts with 59m of its 1h budget
     20m  emea/load  ends after 18m, and returns 41m
     21m  emea       ends after 20m, and returns 40m
     22m  apac       starts with 8h
     22m  apac       borrows 19m from the run
     41m  apac/load  starts with 8h
      4h  apac/load  ends after 3h19m, and returns 4h41m
    4h1m  apac       ends after 3h39m, and returns 4h40m
    4h2m  the run    ends with 5h58m unspent

    Stage     Result     Budget    Own  Children  Total  Borrowed  Lent  = running, + borrowing
    the run   exit 0        10h     3m     3h59m   4h2m         -   19m  ========================
      emea    RESTARTED      1h     2m       18m    20m         -     -  ===.....................
        load  RESTARTED      1h    18m         -    18m         -     -  ==......................
      apac    complete       8h    20m     3h19m  3h39m       19m     -  ..+++===================
        load  complete       8h  3h19m         -  3h19m         -     -  ....====================

    Marker problems
    30m  emea  start marker ignored: it, or the stage around it, was already over
    31m  load  start marker ignored: it, or the stage around it, was already over
    40m  apac  start marker ignored: it was already running

    The command succeeded after 4h2m of 10h.
    """
  expect_replay(plan, "{record}\n", 0, report)
}

test "a skipped stage that runs after all, and each inside it, goes by its own markers"
    with scenarios {
  plan = """
    deadline: 8h
    extract: 1h
    tax: 4h minimum 3h
      federal: 2h
      state: 1h
      city: 1h
    audit: 1h
    publish: 1h
    """
  record = """
    1m start extract
    2m skip tax
    3m skip audit
    4m end audit
    50m end extract
    1h start tax
    1h1m start federal
    2h end federal
    2h1m start state
    2h30m killed 9
    """
  report = """
    Timeline
       1m  extract  starts with 1h
       2m  tax      is skipped, and returns 3h
       3m  audit    is skipped
      50m  extract  ends after 49m, and returns 11m
    2h30m  the run  ends with 5h30m unspent

    Stage        Result       Budget    Own  Children  Total  Borrowed  Lent  = running, + borrowing
    the run      CRASHED          8h  1h41m       49m  2h30m         -     -  ========================
      extract    complete         1h    49m         -    49m         -     -  ========................
      tax        RESTARTED        4h
        federal  ran anyway       2h
        state    RESTARTED        1h
        city     skipped          1h
      audit      skipped          1h
      publish    not reached      1h

    Marker problems
      4m  audit    end marker ignored: it wasn't running
      1h  tax      start marker ignored: it, or the stage around it, was already over
    1h1m  federal  start marker ignored: it, or the stage around it, was already over
      2h  federal  end marker ignored: it wasn't running
    2h1m  state    start marker ignored: it, or the stage around it, was already over

    The command was killed by SIGKILL after 2h30m of 8h.
    """
  expect_replay(plan, "{record}\n", 137, report)
}

test "a skipped stage can start after its parent has ended, or late" with scenarios {
  plan = """
    deadline: 5h
    filings: 2h
      tax: 1h minimum 1h
    consolidate: 2h
    publish: 1h minimum 1h
    """
  record = """
    1m start filings
    2m skip tax
    3m skip publish
    10m end filings
    11m start tax
    40m end tax
    41m start consolidate
    5h late start publish
    5h late end publish
    5h stopped
    """
  report = """
    Timeline
       1m  filings      starts with 2h
       2m  filings/tax  is skipped, and returns 1h
       3m  publish      is skipped, and returns 1h
      10m  filings      ends after 9m, and returns 1h51m
      41m  consolidate  starts with 2h
    2h41m  consolidate  borrows 2h19m from the run
       5h  consolidate  is cut short after 4h19m
       5h  the run      ends with 0s unspent

    Stage          Result      Budget    Own  Children  Total  Borrowed   Lent  = running, + borrowing
    the run        STOPPED         5h    32m     4h28m     5h         -  2h19m  ========================
      filings      complete        2h     9m         -     9m         -      -  =.......................
        tax        ran anyway      1h
      consolidate  CUT SHORT       2h  4h19m         -  4h19m     2h19m      -  ...=========++++++++++++
      publish      RESTARTED       1h

    Marker problems
    11m  tax      start marker ignored: it, or the stage around it, was already over
    40m  tax      end marker ignored: it wasn't running
     5h  publish  start marker ignored: it, or the stage around it, was already over

    With nothing left to borrow, the run was stopped in consolidate after 5h of 5h.
    Used up the deadline: consolidate, whose own work took 4h19m, 2h19m more than planned.
    """
  expect_replay(plan, "{record}\n", 124, report)
}

// Returns the report.
fn expect_clean_run(plan: Str) -> Text {
  scenarios.write_file("quarter", plan)
  ran = run_command("--pipe quarter close")
  expect ran.exit_code == 0
  expect not ran.stderr.contains("Marker problems")
  ran.stderr
}

test "a star's text may contain the text that follows it" with scenarios {
  with_tool(() => {
    plan = """
      deadline: 7s
      start marker: * * * \{stage} started
      end marker: * * * \{stage} finished
      skip marker: *:\{stage} skipped
      audit: 1s
      tax: 5s minimum 5s
      """
    Exec.register("close", Script {
      steps: [
        :stdout("INFO:root:audit skipped\nJan  8 02:00:00 tax started\n"),
        :sleep(3s),
        :stdout("Jan  8 02:00:03 tax finished\n"),
      ],
    })

    report = expect_clean_run(plan)
    expect report.contains("audit  skipped") and report.contains("tax    complete")
  })
}

test "a star's text may be empty at the end of a line" with scenarios {
  with_tool(() => {
    plan = """
      deadline: 7s
      start marker: * \{stage}
      end marker: * Finished \{stage}
      skip marker: Skipping \{stage}: *
      tax: 5s minimum 5s
      publish: 2s
      """
    Exec.register("close", Script {
      steps: [
        :stdout("Skipping tax: \n02:00 publish\n"),
        :sleep(3s),
        :stdout("02:03 Finished publish\n"),
      ],
    })

    report = expect_clean_run(plan)
    expect report.contains("tax      skipped") and report.contains("publish  complete")
  })
}

test "a marker is found after an erased progress message or a spinner" with scenarios {
  with_tool(() => {
    start = "connecting...\u{1b}[2K\u{1b}[1GBEGIN tax\n"
    end = "|\u{8}/\u{8}END tax\n"
    Exec.register("close", Script { steps: [:stdout(start), :sleep(3s), :stdout(end)] })
    scenarios.write_file("quarter", "deadline: 7s\ntax: 5s minimum 5s\n")
    ran = run_command("--pipe quarter close")
    expect ran.exit_code == 0 and ran.stdout == "{start}{end}"
    expect ran.stderr.contains("tax    complete")
  })
}

const posting_plan = "deadline: 2h\npost: 1h\n"
const posting_report = """
  Timeline
   1m  post     starts with 1h
  30m  post     ends after 29m, and returns 31m
  31m  the run  ends with 1h29m unspent

  Stage    Result    Budget  Own  Children  Total  Borrowed  Lent  = running, + borrowing
  the run  exit 0        2h   2m       29m    31m         -     -  ========================
    post   complete      1h  29m         -    29m         -     -  ========================

  Marker problems
  """

test "just the first 100 markers that name no stage are listed, and the rest are counted"
    with scenarios {
  var record = "1m start post\n", report = "{posting_report}\n"
  for number in 1..=103 { record.add("2m start invoice {number}\n") }
  record.add("3m start invoice 1\n3m start invoice 103\n3m end invoice 1\n")
  record.add("4m start post\n30m end post\n31m exit 0\n")

  for number in 1..=100 {
    name = "invoice {number}".pad_end(11)
    repeats = if number == 1 { " 2 times" } else { "" }
    report.add("2m  {name}  start marker ignored{repeats}: the plan has no such stage\n")
  }

  report.add("4m  post         start marker ignored: it was already running\n")
  report.add("Other markers that name no stage: 5\n\nThe command succeeded after 31m of 2h.")
  expect_replay(posting_plan, record, 0, report)
}

test "a long name that's no stage's is cut to 80 characters" with scenarios {
  name = "batch {"0123456789".repeat(7)}0123"
  record = """
    1m start post
    2m start {name}
    3m start {name}4
    4m start {name}456789
    30m end post
    31m exit 0
    """
  problems = """
    2m  {name}     start marker ignored: the plan has no such stage
    3m  {name}...  start marker ignored: the plan has no such stage
    4m  {name}...  start marker ignored: the plan has no such stage
    """
  report = "{posting_report}\n{problems}\n\nThe command succeeded after 31m of 2h."
  expect_replay(posting_plan, "{record}\n", 0, report)
}

test "each missing or misplaced marker is reported, and the stages are still timed" with scenarios {
  plan = """
    deadline: 10h
    extract: 4h
      ledgers: 2h
      bank feeds: 1h
    consolidate: 3h
      currency: 1h
    publish: 2h minimum 1h
    """
  record = """
    1m start consolidate
    1h end consolidate
    1h5m start ledgers
    2h start bank feeds
    2h30m end bank feeds
    2h31m end extract
    3h end publish
    3h1m exit 0
    """
  report = """
    Timeline
       1m  consolidate         starts with 3h
       1h  consolidate         ends after 59m, and returns 2h1m
     1h5m  extract             starts with 4h
     1h5m  extract/ledgers     starts with 2h
       2h  extract/ledgers     is closed with no end marker after 55m, and returns 1h5m
       2h  extract/bank feeds  starts with 1h
    2h30m  extract/bank feeds  ends after 30m, and returns 30m
    2h31m  extract             ends after 1h26m, and returns 2h34m
       3h  publish             starts with 2h
       3h  publish             ends after 0s, and returns 2h
     3h1m  the run             ends with 6h59m unspent

    Stage           Result           Budget  Own  Children  Total  Borrowed  Lent  = running, + borrowing
    the run         exit 0              10h  36m     2h25m   3h1m         -     -  ========================
      extract       no start marker      4h   1m     1h25m  1h26m         -     -  ........=============...
        ledgers     no end marker        2h  55m         -    55m         -     -  ........========........
        bank feeds  complete             1h  30m         -    30m         -     -  ...............=====....
      consolidate   complete             3h  59m         -    59m         -     -  ========................
        currency    no markers           1h
      publish       no start marker      2h   0s         -     0s         -     -  .......................=

    Marker problems
      1h  consolidate/currency  both markers missing, so it may not have run
    1h5m  extract               out of order: it came after consolidate
    1h5m  extract               start marker missing, so it may have started sooner
      2h  extract/ledgers       end marker missing, so it may not have finished
      3h  publish               start marker missing, so it may have started sooner

    The command succeeded after 3h1m of 10h.
    """
  expect_replay(plan, "{record}\n", 0, report)
}

test "the stage that was stopped is blamed if an earlier overrun was tiny, and that's still listed"
    with scenarios {
  plan = """
    deadline: 5h
    fetch: 1h
    load: 4h
    """
  record = """
    2m start fetch
    1h3m end fetch
    1h3m start load
    6h end load
    6h exit 0
    """
  report = """
    Timeline
      2m  fetch    starts with 1h
    1h2m  fetch    borrows 1m from the run
    1h3m  fetch    ends after 1h1m
    1h3m  load     starts with 3h57m of its 4h budget
      5h  load     is cut short after 3h57m
      5h  the run  ends with 0s unspent

    Stage    Result     Budget    Own  Children  Total  Borrowed  Lent  = running, + borrowing
    the run  STOPPED        5h     2m     4h58m     5h         -    1m  ========================
      fetch  complete       1h   1h1m         -   1h1m        1m     -  ====++..................
      load   CUT SHORT      4h  3h57m         -  3h57m         -     -  .....===================

    With nothing left to borrow, the run was stopped in load after 5h of 5h.
    Used up the deadline: load, whose own work took 3h57m, and wasn't finished.
    Over budget: fetch, whose own work took 1h1m, 1m more than planned.
    """
  expect_replay(plan, "{record}\n", 124, report)
}

test "a replay of an interruption shows its late starts and its warnings" with scenarios {
  plan = """
    deadline: 6h
    load: 2h
    publish: 3h minimum 2h
      post: 1h
      mail: 1h
    """
  record = """
    1m start load
    1h late end load
    1h late start post
    1h warning grace expired
    1h warning slow reader 4s
    1h interrupted 15
    """
  report = """
    Timeline
    1m  load     starts with 2h
    1h  load     is cut short after 59m
    1h  the run  ends with 5h unspent

    Stage      Result        Budget  Own  Children  Total  Borrowed  Lent  = running, + borrowing
    the run    STOPPED           6h   1m       59m     1h         -     -  ========================
      load     CUT SHORT         2h  59m         -    59m         -     -  ========================
      publish  STARTED LATE      3h
        post   STARTED LATE      1h
        mail   not reached       1h

    The run was interrupted by SIGTERM in load after 1h of 6h.
    The command didn't stop when asked, and was killed.
    A slow reader of the output held the run up for as much as 4s.
    """
  expect_replay(plan, "{record}\n", 143, report)
}

test "past the cutoff, a command that had ended keeps its code, and its torn last line counts"
    with scenarios {
  plan = """
    deadline: 10s
    load: 6s
    publish: 4s minimum 4s
    """
  record = """
    1s start load
    3s end load
    5.5s command ended
    6.2s start publish
    6.5s partial start load
    6.5s exit 3
    """
  report = """
    Timeline
    1s  load     starts with 5s of its 6s budget
    3s  load     ends after 2s, and returns 3s
    6s  the run  ends with 4s unspent

    Stage      Result       Budget  Own  Children  Total  Borrowed  Lent  = running, + borrowing
    the run    exit 3          10s   4s        2s     6s         -     -  ========================
      load     RESTARTED        6s   2s         -     2s         -     -  ....========............
      publish  not reached      4s

    Marker problems
    6s  load  start marker ignored: it, or the stage around it, was already over

    The command failed with exit code 3 after 6s of 10s.
    The command left processes running, which were stopped.
    """
  expect_replay(plan, "{record}\n", 3, report)
}

test "an empty record replays as a run of which nothing is known" with scenarios {
  plan = """
    deadline: 10s
    load: 6s
    publish: 4s minimum 4s
    """
  report = """
    Timeline
    0s  the run  ends with 10s unspent

    Stage      Result   Budget  Own  Children  Total  Borrowed  Lent  = running, + borrowing
    the run    UNKNOWN     10s   0s         -     0s         -     -  ========================
      load     unknown      6s
      publish  unknown      4s

    The record ends after 0s of 10s, so the rest is unknown.
    """
  expect_replay(plan, "", 125, report)
}

test "a colored marker is recognized, and is passed on with its colors" with scenarios {
  with_tool(() => {
    plan = """
      deadline: 9s
      end marker: Finished \{stage} in *
      cash: 8s
        cash in transit: 2s
      """
    scenarios.write_file("cash", plan)
    output =
      "\u{1b}[1;32mBEGIN cash\u{1b}[m\nBEGIN cash in transit\nFinished cash in transit in 2s\n"
    Exec.register("close", Script { code: 3, steps: [:stdout(output)] })
    ran = run_command("--pipe cash close")
    expect ran.exit_code == 3 and ran.stdout == output
    expect ran.stderr.contains("cash in transit  complete")
    expect not ran.stderr.contains("Marker problems")
  })
}

test "a plan whose budgets don't fit is refused before the command starts" with scenarios {
  with_tool(() => {
    scenarios.write_file("plan", "deadline: 2h\nextract: 1h\n  ledgers: 40m\n  bank feeds: 30m\n")
    expect run_command("plan echo ran") == CommandResult {
      exit_code: 125,
      stderr: "phases: plan:2: the stages inside it have more time between them than it has\n",
    }

    expect Exec.calls.is_empty()
  })
}
