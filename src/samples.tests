// Plans that several modules' tests share, and a short way to write a run of one.
import ./markers { Kind, Marker }
import ./millis
import ./outcomes { Outcome }
import ./plans
import ./printouts
import ./reports
import ./runs { Run }
import ./tracking { History, Tracker }

pub const plan = """
  deadline: 100s
  skip marker: SKIP \{stage}
  extract: 50s
    ledgers: 20s minimum 5s
    check: 25s minimum 10s
  publish: 40s minimum 30s
    check: 10s
  """

pub const flat_plan = "deadline: 10s\nload: 4s\npublish: 4s"
pub const regions_plan = "deadline: 10s\nemea: 4s\n  load: 2s\napac: 4s\n  load: 2s"
pub const whole_emea = "+emea +load -load -emea"

// One name is shared both between branches and between depths.
pub const shared_plan = """
  deadline: 100s
  emea: 40s
    banks: 20s
      load: 10s
    load: 10s
  apac: 40s
    load: 40s
  """

// A marker as a command prints it under `plan`.
pub fn marker_line(kind: Kind, name: Str) -> Text {
  match kind {
    :start => "BEGIN {name}\n"
    :end => "END {name}\n"
    :skip => "SKIP {name}\n"
  }
}

// "+a" starts a stage, "-a" ends one, "~a" skips one, and any other word is a time to let pass.
pub fn history_of(script: Str, has_succeeded: Bool = true, outline: Str = plan) -> History {
  var tracker = Tracker(plans.parse(outline).root), now = 0
  for word in script.words() {
    if word.strip_prefix("+") is some(name) {
      tracker.apply(Marker { kind: :start, name })
    } else if word.strip_prefix("-") is some(name) {
      tracker.apply(Marker { kind: :end, name })
    } else if word.strip_prefix("~") is some(name) {
      tracker.apply(Marker { kind: :skip, name })
    } else {
      now += millis.parse(word) else panic("a script's word is a marker or a time")
      if not tracker.advance(now) { return tracker.finish(false) }
    }
  }

  tracker.finish(has_succeeded)
}

fn report_of(outline: Str, script: Str, outcome: Outcome) -> Text {
  history = history_of(script, outcome.is_success(), outline)
  reports.report(Run { outcome, history, cleanup: :clean, held_up: 0s })
}

pub fn report_lines(outline: Str, script: Str, outcome: Outcome) -> List<Text> {
  report_of(outline, script, outcome).lines().map(line => copy line)
}

// The Result of each stage, in the plan's order.
pub fn results(outline: Str, script: Str, outcome: Outcome = :exited(1)) -> List<Text> {
  copy printouts.results(report_of(outline, script, outcome))[1..]
}
