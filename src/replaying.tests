import ./plans
import ./printouts
import ./records
import ./reports

// The cutoff is at 6s until publish starts.
const outline = "deadline: 10s\nload: 6s\npublish: 4s minimum 4s"

fn report_of(record: Str) -> Text {
  reports.report(replay(plans.parse(outline).root, records.parse(record)))
}

// The Result of the run, of load and of publish.
fn results(record: Str) -> List<Text> { printouts.results(report_of(record)) }

fn verdict(record: Str) -> List<Text> { printouts.verdict(report_of(record)) }

test "an empty record leaves everything unknown" {
  expect results("") == ["UNKNOWN", "unknown", "unknown"]
  expect verdict("") == ["The record ends after 0s of 10s, so the rest is unknown."]
}

test "a line at the cutoff is in time, and a later one isn't" {
  expect results("0s start load\n6s end load\n6s exit 0\n") == ["exit 0", "complete", "no markers"]
  expect results("0s start load\n6s end load\n6.001s exit 0\n")
    == ["STOPPED", "complete", "not reached"]
  expect results("0s start load\n6s end load\n") == ["UNKNOWN", "complete", "unknown"]
  expect results("0s start load\n6.001s end load\n") == ["STOPPED", "CUT SHORT", "not reached"]
}

test "a recorded stop stands only if the plan has nothing left to lend" {
  expect results("5.999s stopped\n")[0] == "UNKNOWN"
  expect results("6s start publish\n6s stopped\n")[0] == "UNKNOWN"
  expect results("{each("6s", "1h")} stopped\n")[0] == "STOPPED"
}

test "all that follows the cutoff is dropped" {
  line = each(
    "start publish",
    "late start publish",
    "partial start load",
    "command ended",
    "warning still running",
    "warning slow reader 2s",
  )
  ending = each("", "7s exit 0\n", "7s killed 9\n", "7s stopped\n", "7s interrupted 2\n")
  in_time = "0s start load\n1s end load\n"
  expect report_of("{in_time}7s {line}\n{ending}") == report_of("{in_time}6s stopped\n")
}

test "late markers and warnings count as they did, even if the rest is unknown" {
  record = "0s start load\n5s late end load\n5s late start publish\n5s warning grace expired\n5s warning slow reader 2s\n5s stopped\n"
  expect results(record) == ["UNKNOWN", "CUT SHORT", "STARTED LATE"]
  expect verdict(record) == [
    "The record ends in load after 5s of 10s, so the rest is unknown.",
    "The command didn't stop when asked, and was killed.",
    "A slow reader of the output held the run up for as much as 2s.",
  ]
}

test "every marker after a late one is late" {
  expect results("0s start load\n1s late start publish\n2s end load\n2s exit 1\n")
    == ["exit 1", "CUT SHORT", "STARTED LATE"]
  expect results("0s start load\n1s late skip publish\n2s end load\n2s exit 1\n")
    == ["exit 1", "CUT SHORT", "not reached"]
}

test "a command that ended in time keeps its result, and its leftovers are stopped at the cutoff" {
  record = "0s start load\n6s command ended\n6.5s end load\n6.5s start publish\n6.5s exit 3\n"
  expect results(record) == ["exit 3", "CUT SHORT", "not reached"]
  expect verdict(record) == [
    "The command failed with exit code 3 in load after 6s of 10s.",
    "The command left processes running, which were stopped.",
  ]
}

test "a command that ended in time isn't out of time if the record lacks its result" {
  ending = each("", "7s stopped\n", "7s needed terminal\n")
  expect results("6s command ended\n7s start load\n{ending}") == ["UNKNOWN", "unknown", "unknown"]
}

test "leftovers that pass the cutoff don't hide a crash at the start of a second attempt" {
  expect results(
    "0s start load\n1s end load\n6s command ended\n7s partial start load\n7s killed 9\n"
  ) == ["CRASHED", "RESTARTED", "not reached"]
}

test "a record that's cut at any byte shows no success, and just its ended stages as complete" {
  record = "1s start load\n2s end loading\n3s end load\n4s start publish\n5s command ended\n6s end publish\n6s warning leftovers\n6s exit 0\n"
  torn = record[..each(0..record.size)]
  shown = results(torn)
  expect shown[0] == "UNKNOWN"
  expect (shown[1] == "complete") == torn.contains("end load\n")
  expect (shown[2] == "complete") == torn.contains("end publish\n")
}

test "a skip at the cutoff frees its minimum, and a later one doesn't" {
  expect results("6s skip publish\n10s exit 0\n") == ["exit 0", "no markers", "skipped"]
  expect results("6s skip publish\n6s stopped\n") == ["UNKNOWN", "unknown", "skipped"]
  expect results("6.001s skip publish\n10s exit 0\n") == ["STOPPED", "not reached", "not reached"]
}

test "a late skip changes nothing, even for a late start that follows it" {
  skip = "6s {each("late", "partial")} skip {each("publish", "load", "audit")}\n"
  rest = "{each("", "6s late start publish\n")}6s stopped\n"
  expect report_of("0s start load\n{skip}{rest}") == report_of("0s start load\n{rest}")
}
