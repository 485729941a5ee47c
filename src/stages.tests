fn leaf(name: Str, budget: Millis, minimum: Millis) -> Stage {
  Stage(name, name, budget, minimum, [])
}

test "a parent is promised what its children are, and keeps the rest of its budget" {
  parent = Stage("p", "p", 10, none, [leaf("a", 4, 1), leaf("b", 3, 2)])
  expect parent.minimum == 3 and parent.own_budget() == 3
  expect parent.includes("p") and parent.includes("b") and not parent.includes("c")
}

test "times that don't fit are refused" {
  expect Stage("p", "p", 6, none, [leaf("a", 4, 0), leaf("b", 3, 0)]) fails :budgets_too_large
  expect Stage("p", "p", 6, 1, [leaf("a", 4, 2)]) fails :minimum_too_small
  expect leaf("a", 4, 5) fails :minimum_too_large

  huge = leaf("a", Int.max_value(), 0)
  expect Stage("p", "p", Int.max_value(), none, [huge, huge]) fails :budgets_too_large
}
