import ./samples { replay }

test "the run's bar is full, however short the run" {
  run = replay(each("", "1ms", "5ms", "7s")).run
  expect chart(run, [], run.total()) == "=".repeat(chart_width)
}

test "a stage that takes no time at the very end is still drawn" {
  run = replay("1s +extract").run
  expect chart(run.children[0], [], run.total()) == ".".repeat(chart_width - 1) + "="
}

test "the timeline shows returned time, and a missing end marker" {
  expect timeline(replay("+extract 4s -extract +publish 1s")).lines() == [
    "0s  extract  starts with 50s",
    "4s  extract  ends after 4s, and returns 46s",
    "4s  publish  starts with 40s",
    "5s  publish  is closed with no end marker after 1s, and returns 39s",
    "5s  the run  ends with 1m35s unspent",
  ]
}
