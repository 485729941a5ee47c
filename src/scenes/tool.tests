// Runs main on a simulated machine, for main.tests and for the tests in this folder.
import sim
import server/scenarios { CommandResult, run_command }
import ../main
import ../samples

pub fn with_tool(scene: fn()) {
  sim.set_max_delay(0ms)  // These tests expect exact times.
  scenarios.run(
    main.main,
    autostart: false,
    files: [("plan", samples.plan), ("bad", "deadline: 1s\noops")],
    scene,
  )
}

pub fn replay(plan: Str, record: Str) -> CommandResult {
  scenarios.write_file("trial", plan)
  scenarios.write_file("run.rec", record)
  run_command("--replay run.rec trial")
}

pub fn expect_replay(plan: Str, record: Str, exit_code: Int, report: Str) {
  with_tool(() => {
    expect replay(plan, record) == CommandResult { exit_code, stdout: "{report}\n" }
  })
}
