// A plan that several modules' tests share, and a short way to write a run of it.
import ./markers { Kind, Marker }
import ./millis
import ./plans
import ./tracking { History, Tracker }

pub const plan = """
  deadline: 100s
  skip marker: SKIP \{stage}
  extract: 50s
    ledgers: 20s minimum 5s
    check: 25s minimum 10s
  publish: 40s minimum 30s
    check: 10s
  """

// A marker as a command prints it under that plan.
pub fn marker_line(kind: Kind, name: Str) -> Text {
  match kind {
    :start => "BEGIN {name}\n"
    :end => "END {name}\n"
    :skip => "SKIP {name}\n"
  }
}

// "+a" starts a stage, "-a" ends one, "~a" skips one, and any other word is a time to let pass.
pub fn history_of(script: Str, has_succeeded: Bool = true, outline: Str = plan) -> History {
  var tracker = Tracker(plans.parse(outline).root), now = 0
  for word in script.words() {
    if word.strip_prefix("+") is some(name) {
      tracker.apply(Marker { kind: :start, name })
    } else if word.strip_prefix("-") is some(name) {
      tracker.apply(Marker { kind: :end, name })
    } else if word.strip_prefix("~") is some(name) {
      tracker.apply(Marker { kind: :skip, name })
    } else {
      now += millis.parse(word) else panic("a script's word is a marker or a time")
      if not tracker.advance(now) { return tracker.finish(false) }
    }
  }

  tracker.finish(has_succeeded)
}
