// What's left of a tracker once the run is over.
part of tracking

// Only `Tracker.finish` makes one.
pub type History {
  pub readonly run: Statement,
  pub readonly loans: List<Loan>,
  pub readonly skips: List<Skip>,
  pub readonly strays: Strays,
  pub readonly attempts: Attempts,
  pub readonly seen: ProofOnly<List<Marker>>,         // all the markers that were applied
  pub readonly unanswered: ProofOnly<SpecSet<Text>>,  // the names with a start, and no end since
}
  claim every ran in @stages() { is_backed_by(ran, @seen) }
  claim if has_distinct_paths(@stages(), @skips) {
    every name: Text {
      if @unanswered.has(name) {
        shows_unfinished(@stages(), @skips, @attempts.restarted, name)
      }
    }
  }

// All the stages that ran, without the run itself.
pub spec fn History.stages(self) -> [Statement] {
  @run.children.flat_map(child => ledgers.whole_tree(child))
}

pub fn Tracker.finish(take self, has_succeeded: Bool) -> History {
  claim ledgers.winds_up(result.run, old @ledger.running, has_succeeded)

  // Nothing that was recorded is lost, however the run ends.
  claim result.run.ended_at == old @ledger.now and result.loans == old @ledger.loans
  claim result.skips == old @ledger.skips
  claim identical(result.strays, old @strays) and identical(result.attempts, old @attempts)
  claim result.seen == old @seen and identical(result.unanswered, old @unanswered)

  Tracker { ledger, strays, attempts, seen, unanswered, .. } = take self

  loans = copy ledger.loans
  skips = copy ledger.skips
  History { run: ledger.finish(has_succeeded), loans, skips, strays, attempts, seen, unanswered }
}
