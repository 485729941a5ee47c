// These run main on a simulated machine, and are about its command line and its exit code. Those in
// scenes/ go by feature, and the scripts in test/ cover real processes and terminals.
import exec { Script }
import server/scenarios { CommandResult, run_command }
import ./scenes/tool { with_tool }

const overrun_report = """
  Timeline
     0s  extract          starts with 50s
     1s  extract/ledgers  starts with 20s
    21s  extract/ledgers  borrows 19s from extract
    40s  extract/ledgers  borrows 18s from the run
    58s  extract/ledgers  ends after 57s
    58s  extract/check    starts with 10s of its 25s budget
   1m8s  extract/check    borrows 2s from the run
  1m10s  extract/check    is cut short after 12s
  1m10s  extract          is cut short after 1m10s
  1m10s  the run          ends with 30s unspent

  Stage        Result       Budget  Own  Children  Total  Borrowed  Lent  = running, + borrowing
  the run      STOPPED       1m40s   0s     1m10s  1m10s         -   20s  ========================
    extract    CUT SHORT       50s   1s      1m9s  1m10s       20s   19s  ========================
      ledgers  complete        20s  57s         -    57s       37s     -  =======+++++++++++++....
      check    CUT SHORT       25s  12s         -    12s        2s     -  ...................====+
    publish    not reached     40s
      check    not reached     10s

  Marker problems
  58s  audit  start marker ignored: the plan has no such stage

  With nothing left to borrow, the run was stopped in extract/check after 1m10s of 1m40s.
  The other 30s was promised to publish (30s).
  Used up the deadline: extract/ledgers, whose own work took 57s, 37s more than planned.
  """

test "a run that's out of time is stopped, and the report shows why" with scenarios {
  with_tool(() => {
    Exec.register("close", Script {
      steps: [
        :stdout("BEGIN extract\n"),
        :sleep(1s),
        :stdout("BEGIN ledgers\n"),
        :sleep(57s),
        :stdout("END ledgers\nBEGIN audit\nBEGIN check\n"),
        :sleep(1h),
      ],
    })

    ran = run_command("--pipe plan close")
    expect ran.exit_code == 124
    expect ran.stdout == "BEGIN extract\nBEGIN ledgers\nEND ledgers\nBEGIN audit\nBEGIN check\n"
    expect ran.stderr == "\n{overrun_report}\n"
  })
}

test "a failure keeps its exit code, and its stage isn't complete" with scenarios {
  with_tool(() => {
    Exec.register("close", Script { code: 3, steps: [:stdout("BEGIN extract\n"), :sleep(2s)] })
    ran = run_command("--pipe plan -- close --pipe -x")
    expect Exec.calls.last() == ["close", "--pipe", "-x"]
    expect ran.exit_code == 3 and not ran.stderr.contains("complete")
    expect ran.stderr.ends_with(
      "The command failed with exit code 3 in extract after 2s of 1m40s.\n"
    )
  })
}

test "marker problems don't change the exit code" with scenarios {
  with_tool(() => {
    Exec.register("close", Script {})
    ran = run_command("--pipe plan close")
    expect ran.exit_code == 0 and ran.stderr.contains("publish  both markers missing")
  })
}

test "a run that can't begin says why" with scenarios {
  with_tool(() => {
    Exec.register("notes", Script { runnable: false })
    expect run_command("--pipe plan notes")
      == CommandResult { exit_code: 126, stderr: "phases: can't run notes: it isn't a program\n" }
    expect run_command("bad close") == CommandResult {
      exit_code: 125,
      stderr: "phases: bad:2: expected a name and a colon, as in \"tax: 10m\"\n",
    }

    for arguments in ["", "plan", "missing close", "--grace 0s plan close"] {
      expect run_command(arguments).exit_code == 125
    }

    expect run_command("--help").exit_code == 0
  })
}

test "a plan whose budgets don't fit is refused before the command starts" with scenarios {
  with_tool(() => {
    scenarios.write_file("plan", "deadline: 2h\nextract: 1h\n  ledgers: 40m\n  bank feeds: 30m\n")
    expect run_command("plan echo ran") == CommandResult {
      exit_code: 125,
      stderr: "phases: plan:2: the stages inside it have more time between them than it has\n",
    }

    expect Exec.calls.is_empty()
  })
}
