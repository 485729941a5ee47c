// Runs in which the command skips a stage.
import exec { Script }
import server/scenarios { CommandResult, run_command }
import ./tool { expect_replay, with_tool }

test "a skipped stage's minimum is there for a later overrun" with scenarios {
  plan = """
    deadline: 12h
    extract: 4h
    tax: 4h minimum 3h
      federal: 2h minimum 1h
      state: 1h
    publish: 3h
    """
  record = """
    1m start extract
    5h end extract
    5h1m skip tax
    5h2m start publish
    9h30m end publish
    9h31m exit 0
    """
  report = """
    Timeline
       1m  extract  starts with 4h
     4h1m  extract  borrows 59m from the run
       5h  extract  ends after 4h59m
     5h1m  tax      is skipped, and returns 3h
     5h2m  publish  starts with 3h
     8h2m  publish  borrows 1h28m from the run
    9h30m  publish  ends after 4h28m
    9h31m  the run  ends with 2h29m unspent

    Stage        Result    Budget    Own  Children  Total  Borrowed   Lent  = running, + borrowing
    the run      exit 0       12h     4m     9h27m  9h31m         -  2h27m  ========================
      extract    complete      4h  4h59m         -  4h59m       59m      -  ==========+++...........
      tax        skipped       4h
        federal  skipped       2h
        state    skipped       1h
      publish    complete      3h  4h28m         -  4h28m     1h28m      -  ............========++++

    The command succeeded after 9h31m of 12h.
    Over budget: publish, whose own work took 4h28m, 1h28m more than planned.
    Over budget: extract, whose own work took 4h59m, 59m more than planned.
    """
  expect_replay(plan, "{record}\n", 0, report)
}

test "a run that's stopped keeps no time for the stages that it skipped" with scenarios {
  plan = """
    deadline: 10h
    consolidate: 6h
      currency: 2h
      eliminations: 1h minimum 1h
      minorities: 2h minimum 2h
    publish: 3h minimum 3h
    archive: 30m
    """
  record = """
    1m start consolidate
    2m start currency
    1h skip minorities
    1h30m skip archive
    9h end currency
    9h exit 0
    """
  report = """
    Timeline
       1m  consolidate             starts with 6h
       2m  consolidate/currency    starts with 2h
       1h  consolidate/minorities  is skipped, and returns 2h
    1h30m  archive                 is skipped
     2h2m  consolidate/currency    borrows 2h59m from consolidate
     5h1m  consolidate/currency    borrows 59m from the run
       6h  consolidate/currency    is cut short after 5h58m
       6h  consolidate             is cut short after 5h59m
       6h  the run                 ends with 4h unspent

    Stage             Result       Budget    Own  Children  Total  Borrowed   Lent  = running, + borrowing
    the run           STOPPED         10h     1m     5h59m     6h         -    59m  ========================
      consolidate     CUT SHORT        6h     1m     5h58m  5h59m       59m  2h59m  ========================
        currency      CUT SHORT        2h  5h58m         -  5h58m     3h58m      -  ========++++++++++++++++
        eliminations  not reached      1h
        minorities    skipped          2h
      publish         not reached      3h
      archive         skipped         30m

    With nothing left to borrow, the run was stopped in consolidate/currency after 6h of 10h.
    The other 4h was promised to consolidate/eliminations (1h), publish (3h).
    Used up the deadline: consolidate/currency, whose own work took 5h58m, 3h58m more than planned.
    """
  expect_replay(plan, "{record}\n", 124, report)
}

test "a skip marker that doesn't apply is reported" with scenarios {
  plan = """
    deadline: 10h
    emea: 3h
      load: 1h minimum 1h
    apac: 3h
      load: 2h minimum 2h
    publish: 2h
      mail: 1h minimum 1h
    """
  record = """
    1m start emea
    2m start load
    3m skip load
    4m skip audit
    5m skip mail
    30m end load
    31m end emea
    32m skip emea
    33m start apac
    34m skip load
    35m end apac
    36m start publish
    37m start mail
    40m exit 3
    """
  report = """
    Timeline
     1m  emea          starts with 3h
     2m  emea/load     starts with 1h
    30m  emea/load     ends after 28m, and returns 32m
    31m  emea          ends after 30m, and returns 2h30m
    33m  apac          starts with 3h
    34m  apac/load     is skipped, and returns 2h
    35m  apac          ends after 2m, and returns 2h58m
    36m  publish       starts with 2h
    37m  publish/mail  starts with 1h
    40m  publish/mail  is cut short after 3m
    40m  publish       is cut short after 4m
    40m  the run       ends with 9h20m unspent

    Stage      Result     Budget  Own  Children  Total  Borrowed  Lent  = running, + borrowing
    the run    exit 3        10h   4m       36m    40m         -     -  ========================
      emea     complete       3h   2m       28m    30m         -     -  ===================.....
        load   complete       1h  28m         -    28m         -     -  .=================......
      apac     complete       3h   2m         -     2m         -     -  ...................==...
        load   skipped        2h
      publish  CUT SHORT      2h   1m        3m     4m         -     -  .....................===
        mail   CUT SHORT      1h   3m         -     3m         -     -  ......................==

    Marker problems
     3m  load   skip marker ignored: it was already running
     4m  audit  skip marker ignored: the plan has no such stage
     5m  mail   skip marker ignored: the stage around it hadn't started
    32m  emea   skip marker ignored: it, or the stage around it, was already over

    The command failed with exit code 3 in publish/mail after 40m of 10h.
    """
  expect_replay(plan, "{record}\n", 3, report)
}

test "a skipped stage that runs after all, and each inside it, goes by its own markers"
    with scenarios {
  plan = """
    deadline: 8h
    extract: 1h
    tax: 4h minimum 3h
      federal: 2h
      state: 1h
      city: 1h
    audit: 1h
    publish: 1h
    """
  record = """
    1m start extract
    2m skip tax
    3m skip audit
    4m end audit
    50m end extract
    1h start tax
    1h1m start federal
    2h end federal
    2h1m start state
    2h30m killed 9
    """
  report = """
    Timeline
       1m  extract  starts with 1h
       2m  tax      is skipped, and returns 3h
       3m  audit    is skipped
      50m  extract  ends after 49m, and returns 11m
    2h30m  the run  ends with 5h30m unspent

    Stage        Result       Budget    Own  Children  Total  Borrowed  Lent  = running, + borrowing
    the run      CRASHED          8h  1h41m       49m  2h30m         -     -  ========================
      extract    complete         1h    49m         -    49m         -     -  ========................
      tax        RESTARTED        4h
        federal  ran anyway       2h
        state    RESTARTED        1h
        city     skipped          1h
      audit      skipped          1h
      publish    not reached      1h

    Marker problems
      4m  audit    end marker ignored: it wasn't running
      1h  tax      start marker ignored: it, or the stage around it, was already over
    1h1m  federal  start marker ignored: it, or the stage around it, was already over
      2h  federal  end marker ignored: it wasn't running
    2h1m  state    start marker ignored: it, or the stage around it, was already over

    The command was killed by SIGKILL after 2h30m of 8h.
    """
  expect_replay(plan, "{record}\n", 137, report)
}

test "a skipped stage can start after its parent has ended, or late" with scenarios {
  plan = """
    deadline: 5h
    filings: 2h
      tax: 1h minimum 1h
    consolidate: 2h
    publish: 1h minimum 1h
    """
  record = """
    1m start filings
    2m skip tax
    3m skip publish
    10m end filings
    11m start tax
    40m end tax
    41m start consolidate
    5h late start publish
    5h late end publish
    5h stopped
    """
  report = """
    Timeline
       1m  filings      starts with 2h
       2m  filings/tax  is skipped, and returns 1h
       3m  publish      is skipped, and returns 1h
      10m  filings      ends after 9m, and returns 1h51m
      41m  consolidate  starts with 2h
    2h41m  consolidate  borrows 2h19m from the run
       5h  consolidate  is cut short after 4h19m
       5h  the run      ends with 0s unspent

    Stage          Result      Budget    Own  Children  Total  Borrowed   Lent  = running, + borrowing
    the run        STOPPED         5h    32m     4h28m     5h         -  2h19m  ========================
      filings      complete        2h     9m         -     9m         -      -  =.......................
        tax        ran anyway      1h
      consolidate  CUT SHORT       2h  4h19m         -  4h19m     2h19m      -  ...=========++++++++++++
      publish      RESTARTED       1h

    Marker problems
    11m  tax      start marker ignored: it, or the stage around it, was already over
    40m  tax      end marker ignored: it wasn't running
     5h  publish  start marker ignored: it, or the stage around it, was already over

    With nothing left to borrow, the run was stopped in consolidate after 5h of 5h.
    Used up the deadline: consolidate, whose own work took 4h19m, 2h19m more than planned.
    """
  expect_replay(plan, "{record}\n", 124, report)
}

fn run_with_patterns(patterns: Str) -> CommandResult {
  scenarios.write_file(
    "quarter",
    "deadline: 7s\n{patterns}\nextract: 1s\ntax: 5s minimum 5s\npublish: 1s\n",
  )
  run_command("--pipe quarter close")
}

test "a live run skips a stage only if its plan has a skip marker" with scenarios {
  with_tool(() => {
    output = "BEGIN extract\nEND extract\n[02:00] Skipping tax\nBEGIN publish\n"
    Exec.register("close", Script {
      steps: [:stdout(output), :sleep(3s), :stdout("END publish\n")],
    })

    ran = run_with_patterns(`skip marker: [*] Skipping {stage}`)
    expect ran.exit_code == 0 and ran.stdout == "{output}END publish\n"
    expect ran.stderr.contains("is skipped, and returns 5s")

    Exec.register("close", Script { steps: [:stdout("{output}SKIP tax\n"), :sleep(8s)] })
    stopped = run_with_patterns("")
    expect stopped.exit_code == 124
    expect stopped.stderr.contains("The other 5s was promised to tax (5s).")
  })
}

test "a skip marker may fit the start marker's pattern too, but can't be the same" with scenarios {
  with_tool(() => {
    patterns = """
      start marker: == \{stage}
      end marker: == \{stage} done
      skip marker: == \{stage} skipped
      """
    output = "== extract\n== extract done\n== tax skipped\n== publish\n== publish done\n"
    Exec.register("close", Script { steps: [:stdout(output)] })
    ran = run_with_patterns(patterns)
    expect ran.exit_code == 0 and ran.stderr.contains("is skipped, and returns 5s")

    expect run_with_patterns(`skip marker: END {stage}`) == CommandResult {
      exit_code: 125,
      stderr: "phases: quarter:2: the skip marker is the same as the end marker\n",
    }
  })
}
