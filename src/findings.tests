import ./samples { history_of }
import ./statuses

const flawless = "+extract +ledgers -ledgers +check -check -extract +publish +check -check -publish"

fn problems(script: Str, has_succeeded: Bool = true) -> List<Text> {
  marker_problems(history_of(script, has_succeeded)).map(found => "{found.stage}: {found.message}")
}

expect problems(flawless).is_empty()

test "any one marker that's lost, repeated or moved is reported" {
  original: List<Text> = flawless.words().map(word => copy word)
  var words = copy original
  from = each(0..words.size)
  match each("lost", "repeated", "moved") {
    "lost" => _ = words.remove(from)
    "repeated" => words.insert(each(0..=original.size), original[from])
    else => {
      moved = words.remove(from)
      words.insert(each(0..original.size), moved)
    }
  }

  expect problems(words.join(" ")).is_empty() == (words == original)
}

test "after a crash at any point, just the stages that ended are complete, and no marker is missed" {
  seen = copy flawless.words().list()[..each(0..=10)]
  history = history_of(seen.join(" "), has_succeeded: false)
  expect flatten(history.run).count(ran => statuses.status_of(ran, history) == :complete)
    == seen.count(word => word.starts_with("-"))
  expect marker_problems(history).is_empty()
}

test "each kind of problem is explained, in order of time" {
  expect problems("+publish 1s -publish 1s +ledgers 1s +x +x 1s +check -check -extract") == [
    "publish/check: both markers missing, so it may not have run",
    "extract: out of order: it came after publish",
    "extract: start marker missing, so it may have started sooner",
    "x: start marker ignored 2 times: the plan has no such stage",
    "extract/ledgers: end marker missing, so it may not have finished",
  ]
}

test "a stage that was passed over before a crash is reported" {
  expect problems("+publish", has_succeeded: false)
    == ["extract: both markers missing, so it may not have run"]
}

test "the stage that used up the time is blamed, and not the one that it squeezed" {
  run = history_of("+extract +ledgers 58s -ledgers +check 1h").run
  expect run.children[0].children[1].ending == :cut_short
  expect overruns(run)
    == [Overrun { stage: "extract/ledgers", own: 58_000, own_budget: 20_000, is_over_budget: true }]
}

test "the worst overrun comes first, and time between stages counts too" {
  run = history_of("+extract +ledgers 21s -ledgers 9s").run
  expect overruns(run).map(overrun => "{overrun.stage} {overrun.excess()}")
    == ["extract 4000", "extract/ledgers 1000"]
}
