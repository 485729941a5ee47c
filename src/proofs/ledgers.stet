// Facts about the accounts that the tracker's proofs need.
part of ledgers

pub proof fn finished_have_ended(accounts: [Account], depth: Size) {
  require depth < accounts.size
  claim every child in accounts[depth].finished { ended(accounts).has(child) }

  prove every child in accounts[depth].finished { whole_tree(child).has(child) }
}

// A child that isn't waiting is skipped, finished or running.
pub proof fn children_have_places(ledger: Ledger, depth: Size) {
  require depth < ledger.running.size
  claim every stage in ledger.running[depth].stage.children {
    ledger.running[depth].waiting.has(stage)
      or ledger.running[depth].skipped.has(stage)
      or (depth < ledger.depth() and ledger.running[depth + 1].stage == stage)
      or any child in ledger.running[depth].finished { child.stage == stage }
  }
}

pub proof fn waiting_are_children(ledger: Ledger) {
  claim every account in ledger.running {
    every stage in account.waiting { account.stage.children.has(stage) }
  }

  prove every depth, account in ledger.running {
    if depth < ledger.depth() {
      follows_plan(account, ledger.running[depth + 1].stage)
    } else {
      follows_plan(account, none)
    }
  }
}

pub proof fn ended_are_planned(ledger: Ledger) {
  claim every ran in ended(ledger.running) { has_name(ledger.running[0].stage, ran.stage.name) }

  prove every depth, account in ledger.running {
    every child in account.finished {
      every ran in whole_tree(child) { has_name(ledger.running[0].stage, ran.stage.name) }
    }
  } by {
    tree_is_planned(child)
    finished_is_a_child(ledger, depth, child)
    running_is_planned(ledger, depth)
  }
}

// A name that isn't in the plan isn't among the waiting or the skipped stages.
pub proof fn others_are_planned(ledger: Ledger, name: Text) {
  claim if has_waiting(ledger.running, name) { has_name(ledger.running[0].stage, name) }
  claim every skip in ledger.skips {
    if has_name(skip.stage, name) { has_name(ledger.running[0].stage, name) }
  } by {
    stages.enclosed_names_are_included(ledger.running[0].stage, skip.stage)
  }

  waiting_are_children(ledger)
  prove every depth, account in ledger.running {
    if has_name(account.stage, name) { has_name(ledger.running[0].stage, name) }
  } by {
    running_is_planned(ledger, depth)
  }
}

proof fn finished_is_a_child(ledger: Ledger, depth: Size, child: Statement) {
  require depth < ledger.running.size and ledger.running[depth].finished.has(child)
  claim ledger.running[depth].stage.children.has(child.stage)

  account = ledger.running[depth]
  prove if depth < ledger.depth() {
    follows_plan(account, ledger.running[depth + 1].stage)
  } else {
    follows_plan(account, none)
  }
}

proof fn tree_is_planned(statement: Statement) {
  claim every ran in whole_tree(statement) { has_name(statement.stage, ran.stage.name) }

  prove every child in statement.children {
    every ran in whole_tree(child) { has_name(statement.stage, ran.stage.name) }
  } by {
    tree_is_planned(child)
    prove statement.stage.children.has(child.stage)
  }
}

proof fn running_is_planned(ledger: Ledger, depth: Size) {
  require depth < ledger.running.size
  claim every name: Text {
    if has_name(ledger.running[depth].stage, name) { has_name(ledger.running[0].stage, name) }
  }

  if depth > 0 {
    running_is_planned(ledger, depth - 1)
    prove ledger.running[depth - 1].stage.children.has(ledger.running[depth].stage)
  }
}

proof fn running_is_enclosed(ledger: Ledger, depth: Size) {
  require depth < ledger.running.size
  claim stages.encloses(ledger.running[0].stage, ledger.running[depth].stage)

  if depth > 0 {
    running_is_enclosed(ledger, depth - 1)
    prove ledger.running[depth - 1].stage.children.has(ledger.running[depth].stage)
    stages.enclosing_is_transitive(
      ledger.running[0].stage,
      ledger.running[depth - 1].stage,
      ledger.running[depth].stage,
    )
  }
}
