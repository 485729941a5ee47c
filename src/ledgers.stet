// The accounts of a run: which stage holds each millisecond of the deadline, or has spent it.
//
// A stage that starts is granted time by its parent. It sets aside its children's minimums, and the
// rest is its reserve. The innermost stage spends its own reserve, and then borrows from those
// around it, nearest first. When a stage ends, all that it still holds goes to its parent's
// reserve, and so does the minimum of one that's skipped.
import ./millis { Millis }
import ./stages { Stage, has_name }

part proofs/ledgers

// Whether a marker announced a stage's start, or it was inferred from a later one.
pub type Beginning = announced | inferred

// An `unannounced` stage had no end marker, though the command carried on or succeeded. One that's
// `cut_short` was running when the command failed or was stopped.
pub type Ending = announced | unannounced | cut_short

// A stage that's running.
pub data Account {
  stage: Stage,
  beginning: Beginning,
  started_at: Millis,
  granted: Millis,
  borrowed: Millis = 0,  // from outside this stage, whether for itself or for one inside it
  own: Millis = 0,
  reserve: Millis,
  waiting: List<Stage>,  // the children that may yet start, in the plan's order
  finished: List<Statement> = [],
  skipped: List<Stage> = [],
}

// A stage that's over.
pub type Statement {
  pub readonly stage: Stage,
  pub readonly beginning: Beginning,
  pub readonly ending: Ending,
  pub readonly started_at: Millis,
  pub readonly ended_at: Millis,
  pub readonly granted: Millis,
  pub readonly borrowed: Millis,
  pub readonly returned: Millis,
  pub readonly own: Millis,
  pub readonly children: List<Statement>,
  pub readonly skipped: List<Stage>,
  pub readonly unstarted: List<Stage>,
}
  // Its own time plus its children's time is its total, as the clock measured it.
  claim @own + @children.sum(child => child.total()) == @ended_at - @started_at

  // All the time that it received was either spent or given back.
  claim @granted + @borrowed == @ended_at - @started_at + @returned

  // Whatever came before it, it had its minimum.
  claim @stage.minimum <= @granted <= @stage.budget

  // Each of its planned children either ran, once, or is listed as skipped or as unstarted.
  claim every stage: Stage {
    @children.count(child => child.stage == stage)
        + @skipped.count_of(stage)
        + @unstarted.count_of(stage)
      == @stage.children.count_of(stage)
  }

pub fn Statement.total(self) -> Int { @ended_at - @started_at }

// Time is lent only as it's spent, so a loan pays for one stretch of the clock.
pub data Loan { lender: Text, borrower: Text, from: Millis, until: Millis }

pub fn Loan.amount(self) -> Int { @until - @from }

// Its `turn` is how many starts, ends and skips came before it, since their times may tie.
pub data Skip { stage: Stage, at: Millis, turn: Size }

pub type Ledger {
  pub readonly now: Millis,             // the time since the run started
  pub readonly running: List<Account>,  // the whole run first, and the innermost stage last
  pub readonly loans: List<Loan>,
  pub readonly skips: List<Skip> = [],
  turn: Size = 0,
}
  claim @running.size > 0

  // Each millisecond of the deadline is in one place: spent, in a reserve, or promised.
  claim @now + spare(@running) + promised(@running) == @running[0].stage.budget

  claim every depth in 1..@running.size { is_balanced_around(@running[depth - 1], @running[depth]) }
  claim is_balanced(@running[@running.size - 1], @now, 0)

  claim every account in @running {
    account.stage.minimum <= account.granted <= account.stage.budget
  }

  // No planned stage is dropped, and its promise with it. Each is finished, running, skipped
  // or waiting, and only one of those.
  claim every depth in 1..@running.size { follows_plan(@running[depth - 1], @running[depth].stage) }
  claim follows_plan(@running[@running.size - 1], none)

  claim every account in @running {
    every stage in account.skipped {
      any skip in @skips { skip.stage == stage }
    }
  }

  claim every skip in @skips { stages.encloses(@running[0].stage, skip.stage) }

  // No stretch of the clock is paid for by two loans.
  claim every loan in @loans { loan.from < loan.until <= @now }
  claim every at in 1..@loans.size { @loans[at - 1].until <= @loans[at].from }

pub spec fn spare(accounts: [Account]) -> Int { accounts.sum(account => account.reserve) }

pub spec fn promised(accounts: [Account]) -> Int {
  accounts.sum(account => minimums(account.waiting))
}

// Whether a stage of this name is waiting, or is inside one that is.
pub spec fn has_waiting(accounts: [Account], name: Str) -> Bool {
  any account in accounts {
    any stage in account.waiting { has_name(stage, name) }
  }
}

// All the stages that are over, at any depth, in the order that they ended.
pub spec fn ended(accounts: [Account]) -> [Statement] {
  accounts.flat_map(account => account.finished.flat_map(child => whole_tree(child)))
}

// The stage and all those that ran inside it, in the order that they ended.
pub spec fn whole_tree(statement: Statement) -> [Statement] {
  statement.children.flat_map(child => whole_tree(child)) + [statement]
}

// The statement is the one for this account, and has this ending.
pub spec fn settles(statement: Statement, account: Account, ending: Ending) -> Bool {
  statement.ending == ending
    and statement.beginning == account.beginning
    and statement.stage == account.stage
    and statement.started_at == account.started_at
    and statement.granted == account.granted
    and statement.borrowed == account.borrowed
    and statement.own == account.own
    and statement.skipped == account.skipped
    and statement.unstarted == account.waiting
}

// The run has the stages that were already over, just as they were, and then those that were still
// running, innermost first. None of those is given an end marker. Only the run itself, which has no
// markers, ends as `announced`, and only if it succeeded.
pub spec fn winds_up(run: Statement, running: [Account], has_succeeded: Bool) -> Bool {
  all = whole_tree(run)
  all.size == ended(running).size + running.size
    and ended(running).is_prefix_of(all)
    and settles(run, running[0], if has_succeeded { :announced } else { :cut_short })
    and every depth in 1..running.size {
      settles(
        all[all.size - 1 - depth],
        running[depth],
        if has_succeeded { :unannounced } else { :cut_short },
      )
    }
}

spec fn minimums(waiting: [Stage]) -> Int { waiting.sum(stage => stage.minimum) }

spec fn lent_by(loans: [Loan], lender: Str) -> Int {
  loans.sum(loan => if loan.lender == lender { loan.until - loan.from } else { 0 })
}

spec fn held_by(accounts: [Account], path: Str) -> Int {
  accounts.sum(account => if account.stage.path == path { account.reserve } else { 0 })
}

// The account explains the clock up to `until`, and all the time that it has received, of which a
// running child has `passed_on`.
spec fn is_balanced(account: Account, until: Int, passed_on: Int) -> Bool {
  spent = until - account.started_at
  account.own + account.finished.sum(child => child.total()) == spent
    and account.granted + account.borrowed
      == spent + passed_on + account.reserve + minimums(account.waiting)
}

spec fn is_balanced_around(parent: Account, child: Account) -> Bool {
  is_balanced(parent, child.started_at, child.granted + child.borrowed)
}

spec fn follows_plan(account: Account, running_child: Stage?) -> Bool {
  every stage: Stage {
    account.finished.count(child => child.stage == stage)
        + (if running_child == stage { 1 } else { 0 })
        + account.skipped.count_of(stage)
        + account.waiting.count_of(stage)
      == account.stage.children.count_of(stage)
  }
}

fn Account.new(take stage: Stage, beginning: Beginning, now: Millis, granted: Millis) -> Account {
  proved require granted >= stage.minimum

  waiting = copy stage.children
  reserve = granted - waiting.sum(child => child.minimum)
  Account { stage, beginning, started_at: now, granted, reserve, waiting }
}

fn Account.statement(take self, now: Millis, ending: Ending) -> Statement {
  proved require is_balanced(self, now, 0) and follows_plan(self, none)
  proved require @stage.minimum <= @granted <= @stage.budget

  returned = @reserve + @waiting.sum(stage => stage.minimum)
  Statement {
    stage: @stage,
    beginning: @beginning,
    ending,
    started_at: @started_at,
    ended_at: now,
    granted: @granted,
    borrowed: @borrowed,
    returned,
    own: @own,
    children: @finished,
    skipped: @skipped,
    unstarted: @waiting,
  }
}

pub fn Ledger.new(root: Stage) -> Ledger {
  Ledger { now: 0, running: [Account(root, :announced, 0, root.budget)], loans: [] }
}

// The innermost stage's position in `running`.
pub fn Ledger.depth(self) -> Size { @running.size - 1 }

// The time at which there will be nothing left to borrow, unless a stage starts, ends or is skipped
// first.
pub fn Ledger.cutoff(self) -> Millis {
  claim result == @running[0].stage.budget - promised(@running)

  @now + @running.sum(account => account.reserve)
}

// Starts one of the innermost stage's waiting children.
pub fn Ledger.open(edit self, position: Size, beginning: Beginning) {
  require position < @running[@depth()].waiting.size
  claim @running.size == old @running.size + 1 and @now == old @now
  claim @running[@depth()].stage == (old @running[@depth()].waiting)[position]

  // Its children's minimums are set aside in place of its own, and no other promise changes.
  claim @running[@depth()].waiting == @running[@depth()].stage.children
  claim promised(@running)
    == promised(old @running)
      - @running[@depth()].stage.minimum
      + minimums(@running[@depth()].waiting)

  // Whatever has happened before, a stage gets its minimum.
  claim @running[@depth()].stage.minimum
    <= @running[@depth()].granted
    <= @running[@depth()].stage.budget

  // It gets less than its budget only if its parent has nothing more to spare, and the parent's
  // reserve pays for just what it gets above its minimum.
  claim @running[@depth()].granted == @running[@depth()].stage.budget
    or @running[@depth() - 1].reserve == 0
  claim @running[@depth() - 1].reserve
    == old @running[@depth()].reserve
      - (@running[@depth()].granted - @running[@depth()].stage.minimum)

  // Nothing is taken from further out, and nothing is lent.
  claim @running[..@depth() - 1] == old @running[..@depth()]
  claim @running[@depth()].borrowed == 0 and @loans == old @loans
  claim @running[@depth() - 1].borrowed == old @running[@depth()].borrowed

  claim @running[@depth()].beginning == beginning and @running[@depth()].started_at == @now
  claim ended(@running) == ended(old @running)
  claim every name: Text {
    if has_waiting(@running, name) or @running[@depth()].stage.name == name {
      has_waiting(old @running, name)
    }
  }

  depth = @depth()
  edit parent = @running[depth]
  stage = parent.waiting.remove(position)
  available = parent.reserve + stage.minimum
  granted = min(stage.budget, available)
  parent.reserve = available - granted
  @running.push(Account(stage, beginning, @now, granted))
  @turn += 1
}

// Gives up one of the waiting children of `running[depth]`.
pub fn Ledger.skip(edit self, depth: Size, position: Size) {
  require depth < @running.size and position < @running[depth].waiting.size
  spec given_up = (old @running)[depth].waiting[position]
  claim @skips == old @skips + [Skip { stage: given_up, at: @now, turn: old @turn }]

  // No time is kept for it any more. Its minimum is spare time in its parent's reserve.
  claim promised(@running) == promised(old @running) - given_up.minimum
  claim @running[depth].reserve == (old @running)[depth].reserve + given_up.minimum

  // Whatever is running goes on, and no other reserve or promise changes.
  claim @running.size == old @running.size and @now == old @now and @loans == old @loans
  claim every at, account in @running {
    was = (old @running)[at]
    account
      == if at == depth {
        Account {
          ..was,
          reserve: account.reserve,
          waiting: was.waiting[..position] + was.waiting[position + 1..],
          skipped: was.skipped + [given_up],
        }
      } else {
        was
      }
  }

  claim ended(@running) == ended(old @running)

  proof waiting_are_children(self)
  proof running_is_enclosed(self, depth)
  proof stages.enclosing_is_transitive(@running[0].stage, @running[depth].stage, given_up)
  edit parent = @running[depth]
  stage = parent.waiting.remove(position)
  parent.reserve += stage.minimum
  parent.skipped.push(stage)
  @skips.push(Skip { stage, at: @now, turn: @turn })
  @turn += 1
}

// Ends the innermost stage.
pub fn Ledger.close(edit self, ending: Ending) {
  require @depth() > 0
  claim @running.size == old @running.size - 1 and @now == old @now

  // Only the promises to its own children are released.
  claim every depth, account in @running { account.waiting == (old @running)[depth].waiting }
  claim promised(@running) == promised(old @running) - minimums(old @running[@depth()].waiting)

  // Its unused time flows into its parent's reserve.
  claim @running[@depth()].finished.last() is some(closed)
    and closed.ending == ending
    and @running[@depth()].reserve == (old @running)[@depth()].reserve + closed.returned
  claim @running[..@depth()] == old @running[..@depth() - 1] and @loans == old @loans
  claim @running[@depth()].borrowed == (old @running)[@depth()].borrowed

  // It joins the stages that are over, and no other stage does.
  claim @running[@depth()].finished.last() is some(closed)
    and settles(closed, old @running[@depth()], ending)
    and ended(@running) == ended(old @running) + [closed]

  depth = @depth()
  statement = @running.remove(depth).statement(@now, ending)
  edit parent = @running[depth - 1]
  parent.reserve += statement.returned
  parent.finished.push(statement)
  @turn += 1
}

// Charges the innermost stage for the time up to `until`, or up to the cutoff if that's sooner.
pub fn Ledger.advance(edit self, until: Millis) {
  require until >= @now
  claim @running.size == old @running.size

  // An overrun can take everything but the minimums of the stages that haven't started.
  claim promised(@running) == promised(old @running)
  claim @now == min(until, old @running[0].stage.budget - promised(old @running))

  // The nearest reserve lends first: one is touched only when all those inside it are empty.
  claim every depth, account in @running { account.reserve <= (old @running)[depth].reserve }
  claim every outer in 0..@running.size {
    if @running[outer].reserve < (old @running)[outer].reserve {
      every inner in outer + 1..@running.size { @running[inner].reserve == 0 }
    }
  }

  // Passing time doesn't start or end a stage, or change one that's over.
  claim ended(@running) == ended(old @running)
  claim every depth, account in @running {
    account.stage == (old @running)[depth].stage
      and account.beginning == (old @running)[depth].beginning
  }

  // The time counts as the innermost stage's own.
  claim @running[@depth()].own == old @running[@depth()].own + (@now - old @now)

  // Each stage has borrowed just what left the reserves outside it.
  claim every depth, account in @running {
    account.borrowed - (old @running)[depth].borrowed
      == spare((old @running)[..depth]) - spare(@running[..depth])
  }

  // The loans name each lender for just what left its reserve.
  claim every lender: Text {
    lent_by(@loans, lender) + held_by(@running[..@depth()], lender)
      == lent_by(old @loans, lender) + held_by(old @running[..@depth()], lender)
  }

  for payer in reverse 0..@running.size {
    // The reserves further out are untouched until their turn comes.
    invariant every depth in 0..payer { @running[depth].reserve == (old @running)[depth].reserve }
    invariant @running.size == old @running.size and @now <= until
    invariant @running[0].stage.budget == old @running[0].stage.budget
    invariant @now == until or every depth in payer..@running.size { @running[depth].reserve == 0 }

    amount = min(until - @now, @running[payer].reserve)
    if amount > 0 { @spend(payer, amount) }
  }
}

// Pays for the innermost stage's next `amount` of time from the reserve of `running[payer]`.
fn Ledger.spend(edit self, payer: Size, amount: Millis) {
  proved require payer < @running.size and 0 < amount <= @running[payer].reserve
  claim @running.size == old @running.size and @now == old @now + amount
  claim @running[0].stage.budget == old @running[0].stage.budget
  claim promised(@running) == promised(old @running)

  // What's lent leaves the lender's reserve, so it can't be lent again.
  claim every depth, account in @running {
    account.reserve == (old @running)[depth].reserve - if depth == payer { amount } else { 0 }
  }

  claim every lender: Text {
    is_lender = payer < @depth() and lender == (old @running)[payer].stage.path
    lent_by(@loans, lender) == lent_by(old @loans, lender) + if is_lender { amount } else { 0 }
  }

  claim every depth, account in @running {
    was = (old @running)[depth]
    account.stage == was.stage
      and account.beginning == was.beginning
      and account.finished == was.finished
      and account.borrowed == was.borrowed + if depth > payer { amount } else { 0 }
  }

  claim every depth in 0..@running.size {
    spare(@running[..depth])
      == spare((old @running)[..depth]) - if depth > payer { amount } else { 0 }
  }

  claim every lender: Text {
    is_lender = payer < @depth() and lender == (old @running)[payer].stage.path
    held_by(@running[..@depth()], lender)
      == held_by(old @running[..@depth()], lender) - if is_lender { amount } else { 0 }
  }

  innermost = @depth()
  if payer < innermost {
    record_loan(edit @loans, Loan {
      lender: @running[payer].stage.path,
      borrower: @running[innermost].stage.path,
      from: @now,
      until: @now + amount,
    })
  }

  // A loan is handed down through each stage between the lender and the borrower.
  for depth in payer..innermost {
    invariant every at, account in @running {
      account.reserve + (if at == payer { amount } else { 0 })
        == (old @running)[at].reserve + if at == depth { amount } else { 0 }
    }

    @running[depth].reserve -= amount
    @running[depth + 1].reserve += amount
    @running[depth + 1].borrowed += amount
  }

  @running[innermost].reserve -= amount
  @running[innermost].own += amount
  @now += amount
}

// Extends the latest loan if this one continues it, so that the list doesn't grow with the output.
fn record_loan(edit loans: List<Loan>, take loan: Loan) {
  if edit loans.last() is some(latest)
      and latest.until == loan.from
      and latest.lender == loan.lender
      and latest.borrower == loan.borrower {
    latest.until = loan.until
  } else {
    loans.push(loan)
  }
}

// Ends the run, and with it each stage that's still running.
pub fn Ledger.finish(take self, has_succeeded: Bool) -> Statement {
  claim result.ended_at == old @now
  claim winds_up(result, old @running, has_succeeded)

  while @depth() > 0 {
    invariant @running.size <= old @running.size
    invariant ended(@running).size + @running.size == ended(old @running).size + old @running.size
    invariant ended(old @running).is_prefix_of(ended(@running))
    invariant every depth, account in @running {
      was = (old @running)[depth]
      account == Account { ..was, reserve: account.reserve, finished: account.finished }
    }

    invariant every depth in @running.size..old @running.size {
      settles(
        ended(@running)[ended(old @running).size + old @running.size - 1 - depth],
        (old @running)[depth],
        if has_succeeded { :unannounced } else { :cut_short },
      )
    }

    @close(if has_succeeded { :unannounced } else { :cut_short })
  }

  (copy @running[0]).statement(@now, if has_succeeded { :announced } else { :cut_short })
}
