import ./findings { flatten }
import ./samples { history_of }

// Writes each stage as name[start..end children]. A ? stands for a missing marker, and a ! for a
// stage that was cut short.
fn sketch(statements: [Statement]) -> Text {
  statements
    .map(stage => {
      start = if stage.beginning == :announced { "" } else { "?" }
      end = match stage.ending {
        :announced => ""
        :unannounced => "?"
        :cut_short => "!"
      }

      inside = if stage.children.is_empty() { "" } else { " {sketch(stage.children)}" }
      "{stage.stage.name}[{stage.started_at / 1000}{start}..{stage.ended_at / 1000}{end}{inside}]"
    })
    .join(" ")
}

fn shape(script: Str, has_succeeded: Bool = true) -> Text {
  sketch(history_of(script, has_succeeded).run.children)
}

fn strays(script: Str) -> List<Text> {
  history_of(script).strays.listed
    .map((stray, seen) => "{stray.marker.name} {stray.reason.name} {seen.count}")
}

test "markers nest, and a shared name means the nearest stage" {
  expect shape("+extract 1s +check 2s -check -extract +publish +check 1s -check -publish")
    == "extract[0..3 check[1..3]] publish[3..4 check[3..4]]"
}

test "a stage with no end marker lasts until its sibling starts or its parent ends" {
  expect shape("+extract +ledgers 2s +check 1s -extract +publish 1s")
    == "extract[0..3 ledgers[0..2?] check[2..3?]] publish[3..4?]"
}

test "a stage with no start marker starts with its child, or at its own end" {
  expect shape("1s +ledgers 2s -ledgers 1s -check -extract")
    == "extract[1?..4 ledgers[1..3] check[4?..4]]"
}

test "a crash cuts short just the stages that were running" {
  expect shape("+extract +ledgers 1s -ledgers +check 1s", has_succeeded: false)
    == "extract[0..2! ledgers[0..1] check[1..2!]]"
}

test "a marker that fits nowhere is counted, and changes nothing" {
  script = "+extract +extract +x +x -publish +check -check +check 1s -extract +ledgers"
  expect shape(script) == "extract[0..1 check[0..0]]"
  expect strays(script) == [
    "extract already_running 1",
    "x unknown 2",
    "publish not_running 1",
    "check already_over 1",
    "ledgers already_over 1",
  ]
}

test "a skip applies to the nearest stage of its name, and whatever is running goes on" {
  script = "+extract +ledgers 1s ~check ~publish 1s -ledgers -extract"
  expect shape(script) == "extract[0..2 ledgers[0..2]]" and strays(script).is_empty()
  expect history_of(script).skips.map(skip => skip.stage.path) == ["extract/check", "publish"]
}

test "a skip that's ignored gets a start's reason, unless the stage around it is yet to start" {
  expect strays("~x ~ledgers +extract ~extract")
    == ["x unknown 1", "ledgers too_early 1", "extract already_running 1"]
  expect strays("~extract ~extract ~ledgers")
    == ["extract already_over 1", "ledgers already_over 1"]
  expect strays("+extract -extract ~ledgers") == ["ledgers already_over 1"]

  // publish/check is meant only once extract/check is no longer the nearest.
  expect strays("+extract +check -check ~check") == ["check already_over 1"]
  expect strays("+extract +check -check -extract ~check") == ["check too_early 1"]
  expect strays("+extract -extract +extract ~check")[1] == "check already_over 1"
}

type Name = extract | ledgers | check | publish | other
type Step = start(Name) | end(Name) | skip(Name) | wait(Seconds)
type Seconds = Int where 0 <= it <= 40

test "whatever the markers, each is accounted for and the books balance" (
  steps: List<Step>,
  has_succeeded: Bool,
) {
  var tracker = Tracker(history_of("").run.stage), now = 0, marker_count = 0
  for step in steps {
    match step {
      :start(name) => tracker.apply(Marker { kind: :start, name: name.name })
      :end(name) => tracker.apply(Marker { kind: :end, name: name.name })
      :skip(name) => tracker.apply(Marker { kind: :skip, name: name.name })
      :wait(seconds) => now += seconds * 1000
    }

    if step is not :wait(_) { marker_count += 1 }
    if not tracker.advance(now) { break }
  }

  history = tracker.finish(has_succeeded)
  all = flatten(history.run)
  used = all[1..].count(stage => stage.beginning == :announced)
    + all[1..].count(stage => stage.ending == :announced)
    + history.skips.size
  expect used + history.strays.listed.values().sum(seen => seen.count) == marker_count

  for statement in all {
    inside = flatten(statement).map(inner => inner.stage.path)
    from_outside =
      history.loans.filter(loan => inside.has(loan.borrower) and not inside.has(loan.lender))
    expect statement.borrowed == from_outside.sum(loan => loan.amount())
    expect statement.granted >= statement.stage.minimum
    expect statement.children.size + statement.skipped.size + statement.unstarted.size
      == statement.stage.children.size
  }

  expect all.sum(stage => stage.own) == history.run.total()
}
