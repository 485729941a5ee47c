// Which lines of a live run's output are markers.
import exec { Script }
import server/scenarios { run_command }
import ./tool { with_tool }

test "a child's end marker doesn't complete a parent whose name begins its own" with scenarios {
  with_tool(() => {
    scenarios.write_file(
      "cash",
      """
        deadline: 10s
        end marker: Finished \{stage} in *
        cash: 8s
          cash in transit: 2s
        """,
    )
    output = "BEGIN cash\nBEGIN cash in transit\nFinished cash in transit in 2s\n"
    Exec.register("close", Script { code: 3, steps: [:stdout(output)] })
    report = run_command("--pipe cash close").stderr
    expect report.contains("cash               CUT SHORT")
    expect report.contains("cash in transit  complete")
  })
}

test "a colored marker is recognized, and is passed on with its colors" with scenarios {
  with_tool(() => {
    plan = """
      deadline: 9s
      end marker: Finished \{stage} in *
      cash: 8s
        cash in transit: 2s
      """
    scenarios.write_file("cash", plan)
    output =
      "\u{1b}[1;32mBEGIN cash\u{1b}[m\nBEGIN cash in transit\nFinished cash in transit in 2s\n"
    Exec.register("close", Script { code: 3, steps: [:stdout(output)] })
    ran = run_command("--pipe cash close")
    expect ran.exit_code == 3 and ran.stdout == output
    expect ran.stderr.contains("cash in transit  complete")
    expect not ran.stderr.contains("Marker problems")
  })
}

test "a marker is found after an erased progress message or a spinner" with scenarios {
  with_tool(() => {
    start = "connecting...\u{1b}[2K\u{1b}[1GBEGIN tax\n"
    end = "|\u{8}/\u{8}END tax\n"
    Exec.register("close", Script { steps: [:stdout(start), :sleep(3s), :stdout(end)] })
    scenarios.write_file("quarter", "deadline: 7s\ntax: 5s minimum 5s\n")
    ran = run_command("--pipe quarter close")
    expect ran.exit_code == 0 and ran.stdout == "{start}{end}"
    expect ran.stderr.contains("tax    complete")
  })
}

// Returns the report.
fn expect_clean_run(plan: Str) -> Text {
  scenarios.write_file("quarter", plan)
  ran = run_command("--pipe quarter close")
  expect ran.exit_code == 0
  expect not ran.stderr.contains("Marker problems")
  ran.stderr
}

test "a star's text may contain the text that follows it" with scenarios {
  with_tool(() => {
    plan = """
      deadline: 7s
      start marker: * * * \{stage} started
      end marker: * * * \{stage} finished
      skip marker: *:\{stage} skipped
      audit: 1s
      tax: 5s minimum 5s
      """
    Exec.register("close", Script {
      steps: [
        :stdout("INFO:root:audit skipped\nJan  8 02:00:00 tax started\n"),
        :sleep(3s),
        :stdout("Jan  8 02:00:03 tax finished\n"),
      ],
    })

    report = expect_clean_run(plan)
    expect report.contains("audit  skipped") and report.contains("tax    complete")
  })
}

test "a star's text may be empty at the end of a line" with scenarios {
  with_tool(() => {
    plan = """
      deadline: 7s
      start marker: * \{stage}
      end marker: * Finished \{stage}
      skip marker: Skipping \{stage}: *
      tax: 5s minimum 5s
      publish: 2s
      """
    Exec.register("close", Script {
      steps: [
        :stdout("Skipping tax: \n02:00 publish\n"),
        :sleep(3s),
        :stdout("02:03 Finished publish\n"),
      ],
    })

    report = expect_clean_run(plan)
    expect report.contains("tax      skipped") and report.contains("publish  complete")
  })
}
