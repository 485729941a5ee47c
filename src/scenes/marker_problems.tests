// How markers that are missing, misplaced, repeated or unknown are reported.
import server/scenarios
import ./tool { expect_replay }

test "each missing or misplaced marker is reported, and the stages are still timed" with scenarios {
  plan = """
    deadline: 10h
    extract: 4h
      ledgers: 2h
      bank feeds: 1h
    consolidate: 3h
      currency: 1h
    publish: 2h minimum 1h
    """
  record = """
    1m start consolidate
    1h end consolidate
    1h5m start ledgers
    2h start bank feeds
    2h30m end bank feeds
    2h31m end extract
    3h end publish
    3h1m exit 0
    """
  report = """
    Timeline
       1m  consolidate         starts with 3h
       1h  consolidate         ends after 59m, and returns 2h1m
     1h5m  extract             starts with 4h
     1h5m  extract/ledgers     starts with 2h
       2h  extract/ledgers     is closed with no end marker after 55m, and returns 1h5m
       2h  extract/bank feeds  starts with 1h
    2h30m  extract/bank feeds  ends after 30m, and returns 30m
    2h31m  extract             ends after 1h26m, and returns 2h34m
       3h  publish             starts with 2h
       3h  publish             ends after 0s, and returns 2h
     3h1m  the run             ends with 6h59m unspent

    Stage           Result           Budget  Own  Children  Total  Borrowed  Lent  = running, + borrowing
    the run         exit 0              10h  36m     2h25m   3h1m         -     -  ========================
      extract       no start marker      4h   1m     1h25m  1h26m         -     -  ........=============...
        ledgers     no end marker        2h  55m         -    55m         -     -  ........========........
        bank feeds  complete             1h  30m         -    30m         -     -  ...............=====....
      consolidate   complete             3h  59m         -    59m         -     -  ========................
        currency    no markers           1h
      publish       no start marker      2h   0s         -     0s         -     -  .......................=

    Marker problems
      1h  consolidate/currency  both markers missing, so it may not have run
    1h5m  extract               out of order: it came after consolidate
    1h5m  extract               start marker missing, so it may have started sooner
      2h  extract/ledgers       end marker missing, so it may not have finished
      3h  publish               start marker missing, so it may have started sooner

    The command succeeded after 3h1m of 10h.
    """
  expect_replay(plan, "{record}\n", 0, report)
}

test "a retry that reaches the running stage doesn't hide the crash before it" with scenarios {
  plan = """
    deadline: 10h
    emea: 1h
      load: 1h
    apac: 8h
      load: 8h minimum 8h
    """
  record = """
    1m start emea
    2m start load
    20m end load
    21m end emea
    22m start apac
    30m start emea
    31m start load
    40m start apac
    41m start load
    4h end load
    4h1m end apac
    4h2m exit 0
    """
  report = """
    Timeline
      1m  emea       starts with 1h
      2m  emea/load  starts with 59m of its 1h budget
     20m  emea/load  ends after 18m, and returns 41m
     21m  emea       ends after 20m, and returns 40m
     22m  apac       starts with 8h
     22m  apac       borrows 19m from the run
     41m  apac/load  starts with 8h
      4h  apac/load  ends after 3h19m, and returns 4h41m
    4h1m  apac       ends after 3h39m, and returns 4h40m
    4h2m  the run    ends with 5h58m unspent

    Stage     Result     Budget    Own  Children  Total  Borrowed  Lent  = running, + borrowing
    the run   exit 0        10h     3m     3h59m   4h2m         -   19m  ========================
      emea    RESTARTED      1h     2m       18m    20m         -     -  ===.....................
        load  RESTARTED      1h    18m         -    18m         -     -  ==......................
      apac    complete       8h    20m     3h19m  3h39m       19m     -  ..+++===================
        load  complete       8h  3h19m         -  3h19m         -     -  ....====================

    Marker problems
    30m  emea  start marker ignored: it, or the stage around it, was already over
    31m  load  start marker ignored: it, or the stage around it, was already over
    40m  apac  start marker ignored: it was already running

    The command succeeded after 4h2m of 10h.
    """
  expect_replay(plan, "{record}\n", 0, report)
}

const posting_plan = "deadline: 2h\npost: 1h\n"
const posting_report = """
  Timeline
   1m  post     starts with 1h
  30m  post     ends after 29m, and returns 31m
  31m  the run  ends with 1h29m unspent

  Stage    Result    Budget  Own  Children  Total  Borrowed  Lent  = running, + borrowing
  the run  exit 0        2h   2m       29m    31m         -     -  ========================
    post   complete      1h  29m         -    29m         -     -  ========================

  Marker problems
  """

test "just the first 100 markers that name no stage are listed, and the rest are counted"
    with scenarios {
  var record = "1m start post\n", report = "{posting_report}\n"
  for number in 1..=103 { record.add("2m start invoice {number}\n") }
  record.add("3m start invoice 1\n3m start invoice 103\n3m end invoice 1\n")
  record.add("4m start post\n30m end post\n31m exit 0\n")

  for number in 1..=100 {
    name = "invoice {number}".pad_end(11)
    repeats = if number == 1 { " 2 times" } else { "" }
    report.add("2m  {name}  start marker ignored{repeats}: the plan has no such stage\n")
  }

  report.add("4m  post         start marker ignored: it was already running\n")
  report.add("Other markers that name no stage: 5\n\nThe command succeeded after 31m of 2h.")
  expect_replay(posting_plan, record, 0, report)
}

test "a long name that's no stage's is cut to 80 characters" with scenarios {
  name = "batch {"0123456789".repeat(7)}0123"
  record = """
    1m start post
    2m start {name}
    3m start {name}4
    4m start {name}456789
    30m end post
    31m exit 0
    """
  problems = """
    2m  {name}     start marker ignored: the plan has no such stage
    3m  {name}...  start marker ignored: the plan has no such stage
    4m  {name}...  start marker ignored: the plan has no such stage
    """
  report = "{posting_report}\n{problems}\n\nThe command succeeded after 31m of 2h."
  expect_replay(posting_plan, "{record}\n", 0, report)
}
