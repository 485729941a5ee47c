// What --record writes, and what happens when it can't.
import exec { Script }
import tasks
import server/scenarios { CommandResult, run_command }
import ./tool { with_tool }

test "a record has every marker and the ending, and isn't overwritten" with scenarios {
  with_tool(() => {
    output = "BEGIN extract\nBEGIN audit\nEND extract\nBEGIN extract\n"
    Exec.register("close", Script { code: 3, steps: [:sleep(1s), :stdout(output), :sleep(250ms)] })
    ran = run_command("--record run.rec --pipe plan close")
    expect ran == run_command("--pipe plan close")
    expect run_command("--replay run.rec plan")
      == CommandResult { exit_code: 3, stdout: ran.stderr[1..] }

    expect run_command("--record run.rec --pipe plan close") == CommandResult {
      exit_code: 125,
      stderr: "phases: can't create run.rec: it already exists\n",
    }

    expect Exec.calls.size == 2
    expect scenarios.read_file("run.rec")
      == "1s start extract\n1s start audit\n1s end extract\n1s start extract\n1.250s exit 3\n"
  })
}

test "a run that can't begin leaves no record" with scenarios {
  with_tool(() => {
    Exec.register("notes", Script { runnable: false })
    scenarios.write_file("empty", "")
    for (arguments, code) in [
      ("--pipe plan notes", 126),
      ("bad notes", 125),
      ("plan", 125),
      ("--replay empty plan", 125),
    ] {
      expect run_command("--record run.rec {arguments}").exit_code == code
      expect scenarios.read_file("run.rec") is none
    }
  })
}

test "after a failed write the run goes on, the record doesn't, and a success becomes 125"
    with scenarios {
  code = each(0, 3)
  with_tool(() => {
    Exec.register("close", Script {
      code,
      steps: [
        :stdout("BEGIN extract\n"),
        :sleep(2s),
        :stdout("BEGIN check\n"),
        :sleep(2s),
        :stdout("END extract\n"),
      ],
    })

    unrecorded = run_command("--pipe plan close")
    phases = scenarios.start_command("--record run.rec --pipe plan close")
    for room in [0, 1_000_000] {
      _ = tasks.sleep(1500ms)
      scenarios.main_host().edit_disk(disk => { disk.free_bytes = room })
    }

    expect phases.wait_for_exit(10s) == if code == 0 { 125 } else { code }
    expect phases.stdout() == unrecorded.stdout
    expect phases.stderr().ends_with(
      "{unrecorded.stderr}phases: some of the record couldn't be written: \"run.rec\": the disk is full\n"
    )
    expect scenarios.read_file("run.rec") == "0s start extract\n"
  })
}

test "a failure that the disk reports only at a sync is noticed" with scenarios {
  with_tool(() => {
    Exec.register("close", Script {})
    scenarios.main_host().edit_disk(disk => { disk.failing_syncs = 1 })
    ran = run_command("--record run.rec --pipe plan close")
    expect ran.exit_code == 125 and ran.stderr.contains("record couldn't be written")
  })
}

test "a stalled disk delays no marker and no stop, and a signal ends the wait for it"
    with scenarios {
  is_signaled = each(false, true)
  with_tool(() => {
    Exec.register("close", Script {
      steps: [
        :sleep(2s),
        :stdout("BEGIN extract\n"),
        :sleep(2s),
        :stdout("BEGIN ledgers\n"),
        :sleep(1h),
      ],
    })

    phases = scenarios.start_command("--record run.rec --pipe plan close")
    _ = tasks.sleep(1s)
    scenarios.main_host().edit_disk(disk => { _ = disk.stall("run.rec") })
    _ = tasks.sleep(59_002ms)
    expect Exec.signals[0] == :term and phases.stderr() == ""

    if is_signaled { phases.signal(:int) }
    expect phases.wait_for_exit(if is_signaled { 1s } else { 5s })
      == if is_signaled { 130 } else { 124 }
    scenarios.main_host().edit_disk(disk => { _ = disk.stall(none) })
    report = run_command("--pipe plan close").stderr
    expect phases.stderr().starts_with("{report}phases: some of the record couldn't be written: ")
  })
}
