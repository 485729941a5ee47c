import ./plans

// The run's own reserve is 10s, and extract's is 5s.
fn sample() -> Ledger {
  plan = plans.parse("""
    deadline: 100s
    extract: 50s
      ledgers: 20s minimum 5s
      banks: 25s minimum 10s
    publish: 40s minimum 30s
    """)
  Ledger(plan.root)
}

fn sample_in_first_stage() -> Ledger {
  var ledger = sample()
  ledger.open(0, :announced)
  ledger.open(0, :announced)
  ledger
}

test "a stage borrows what the one before it saved" {
  var ledger = sample_in_first_stage()
  ledger.advance(8000)
  ledger.close(:announced)
  ledger.open(0, :announced)
  ledger.advance(40_000)
  ledger.advance(49_000)
  expect ledger.loans
    == [Loan { lender: "extract", borrower: "extract/banks", from: 33_000, until: 49_000 }]

  ledger.close(:announced)
  ledger.advance(49_400)
  extract = ledger.finish(true).children[0]
  expect (extract.own, extract.total(), extract.borrowed, extract.returned) == (400, 49_400, 0, 600)
  expect extract.children.map(child => (child.borrowed, child.returned))
    == [(0, 12_000), (16_000, 0)]
}

test "an overrun empties the nearest reserve first, and stops short of the minimums" {
  var ledger = sample_in_first_stage()
  ledger.advance(Int.max_value())
  expect ledger.now == 60_000
  expect ledger.loans.map(loan => "{loan.lender} {loan.amount()}")
    == ["extract 20000", "the run 20000"]
  expect ledger.running.map(account => account.borrowed) == [0, 20_000, 40_000]

  ledger.close(:announced)
  ledger.open(0, :announced)
  expect ledger.running[2].granted == 10_000 and ledger.cutoff() == 70_000
}

test "the minimum of a stage that never starts is released when its parent ends" {
  var ledger = sample_in_first_stage()
  ledger.close(:announced)
  expect ledger.cutoff() == 60_000
  ledger.close(:announced)
  expect ledger.cutoff() == 70_000
}

test "a skipped stage's minimum goes to its parent's reserve, and can be borrowed at once" {
  var ledger = sample_in_first_stage()
  ledger.advance(60_000)
  ledger.skip(0, 0)
  ledger.skip(1, 0)
  expect ledger.running.map(account => account.reserve) == [30_000, 10_000, 0]
  expect ledger.skips.map(skip => "{skip.stage.path} {skip.at} {skip.turn}")
    == ["publish 60000 2", "extract/banks 60000 3"]

  ledger.advance(Int.max_value())
  expect ledger.now == 100_000
  expect ledger.loans[2..].map(loan => "{loan.lender} {loan.amount()}")
    == ["extract 10000", "the run 30000"]

  run = ledger.finish(false)
  expect run.skipped.map(stage => stage.path) == ["publish"] and run.unstarted.is_empty()
}
