// The Results of stages that the command skips, and of those around them.
import ./samples { flat_plan, regions_plan, report_lines, results, shared_plan, whole_emea }

test "a skip makes nothing out of order, and doesn't change which others are not reached" {
  expect results(flat_plan, "~publish") == ["not reached", "skipped"]
  expect results(flat_plan, "+publish ~load") == ["skipped", "CUT SHORT"]
  script = each("~publish +load -load", "+publish -publish ~load")
  expect not report_lines(flat_plan, script, :exited(0)).has("Marker problems")
}

test "a skip marker doesn't restart a stage, clear a restart or end a repeat" {
  expect results(flat_plan, "+load -load ~load")[0] == "complete"
  expect results(flat_plan, "+load -load +load ~load")[0] == "RESTARTED"
  expect results("{regions_plan}\ntax: 1s", "{whole_emea} +emea ~tax +load")
    == ["RESTARTED", "RESTARTED", "not reached", "not reached", "skipped"]
  expect results("{regions_plan}\nload: 1s", "{whole_emea} +emea ~load")[4] == "not reached"
}

test "a skipped stage that runs after all is reported, and isn't taken for another" {
  script = "~emea +emea +load -load -emea"
  expect results(regions_plan, script) == ["ran anyway", "ran anyway", "not reached", "not reached"]
  expect report_lines(regions_plan, script, :exited(1)).filter(line => line.contains("ignored"))
    == [
      "0s  emea  start marker ignored: it, or the stage around it, was already over",
      "0s  load  start marker ignored: it, or the stage around it, was already over",
      "0s  load  end marker ignored: it wasn't running",
      "0s  emea  end marker ignored: it wasn't running",
    ]
  expect results(regions_plan, "{script} +apac +load")[2..] == ["CUT SHORT", "CUT SHORT"]
  expect results(regions_plan, "{whole_emea} +apac ~load +load")
    == ["complete", "complete", "CUT SHORT", "RESTARTED"]
}

test "a marker with no other stage means the plan's first skipped one of its name" {
  skips = each("~emea ~apac", "~apac ~emea")
  expect results(shared_plan, "{skips} +load")
    == ["skipped", "skipped", "RESTARTED", "skipped", "skipped", "skipped"]
  expect results(shared_plan, "{skips} +load +apac -load")[2..]
    == ["RESTARTED", "skipped", "RESTARTED", "skipped"]
  expect results(regions_plan, "{skips} +load -load")[..2] == ["skipped", "ran anyway"]
  expect results(regions_plan, "{skips} +load -load +load")[..2] == ["skipped", "RESTARTED"]
  expect results(regions_plan, "~emea +apac +load -load -apac +load")
    == ["skipped", "skipped", "complete", "RESTARTED"]
}
