// What a run's history shows: what was wrong with the markers, and which stages used up the time.
import ./ledgers { Statement }
import ./millis { Millis }
import ./stages { Stage }
import ./strays { Stray }
import ./tracking { History }

const max_unknown_name_chars = 80

// The children whose turn hadn't come when the run was cut short. Any others that didn't start
// should have had markers, unless they were skipped.
pub fn not_reached(parent: Statement) -> Set<Text> {
  claim every name in result { may_be_unreached(parent, name) }

  var names = Set<Text>()
  if parent.ending != :cut_short { return names }

  started = Set.of(parent.children.map(child => child.stage.name))
  for stage in reverse parent.stage.children {
    if started.has(stage.name) { break }
    names.add(stage.name)
  }

  names
}

// The parent was cut short before it started this child, or any that the plan puts after it.
spec fn may_be_unreached(parent: Statement, name: Str) -> Bool {
  planned = parent.stage.children
  parent.ending == :cut_short and any at in 0..planned.size {
    planned[at].name == name
      and every later in at..planned.size { not has_started(parent, planned[later].name) }
  }
}

spec fn has_started(parent: Statement, name: Str) -> Bool {
  any child in parent.children { child.stage.name == name }
}

// The stage and all those that ran inside it, in the order that they started.
pub fn flatten(statement: Statement) -> List<Statement> {
  claim is_permutation(result, ledgers.whole_tree(statement))

  var all: List<Statement> = [statement]
  for at, child in statement.children {
    invariant is_permutation(
      all,
      statement.children[..at].flat_map(each => ledgers.whole_tree(each)) + [statement],
    )

    all.append(flatten(child))
  }

  all
}

// A line of the timeline, or of the marker problems.
pub data Remark { at: Millis, stage: Text, message: Text }

pub fn Remark.new(at: Millis, stage: Stage, message: Str) -> Remark {
  Remark { at, stage: stage.path, message }
}

spec fn mentions(problems: [Remark], stage: Str, words: Str) -> Bool {
  any problem in problems {
    problem.stage == stage and problem.message.starts_with(words)
  }
}

// Each child that lacks a marker is reported, unless the run was cut short before that was due, or
// the child started late.
spec fn has_missing_markers(
  problems: [Remark],
  parent: Statement,
  started_late: Set<Text>,
) -> Bool {
  (every child in parent.children {
    (child.beginning != :inferred or mentions(problems, child.stage.path, "start marker missing"))
      and (child.ending != :unannounced
        or mentions(problems, child.stage.path, "end marker missing"))
  })
    and every stage in parent.unstarted {
      may_be_unreached(parent, stage.name)
        or started_late.has(stage.path)
        or mentions(problems, stage.path, "both markers missing")
    }
}

// Each child that ran after one that the plan puts later is reported.
spec fn has_misplaced_stages(problems: [Remark], parent: Statement) -> Bool {
  every at, child in parent.children {
    every sooner in 0..at {
      place(parent, parent.children[sooner]) <= place(parent, child)
        or mentions(problems, child.stage.path, "out of order")
    }
  }
}

spec fn place(parent: Statement, child: Statement) -> Int {
  parent.stage.children.find_where(stage => stage.name == child.stage.name) else -1
}

pub fn marker_problems(history: History) -> List<Remark> {
  claim every parent in ledgers.whole_tree(history.run) {
    has_missing_markers(result, parent, history.attempts.started_late)
      and has_misplaced_stages(result, parent)
  }

  claim every stray, _ in history.strays.listed {
    mentions(result, listed_name(stray), match stray.marker.kind {
      :start => "start marker ignored"
      :end => "end marker ignored"
      :skip => "skip marker ignored"
    })
  }

  var problems = flatten(history.run)
    .flat_map(parent => problems_of_children(parent, history.attempts.started_late))
  for stray, seen in history.strays.listed {
    invariant every parent in ledgers.whole_tree(history.run) {
      has_missing_markers(problems, parent, history.attempts.started_late)
    }

    invariant every parent in ledgers.whole_tree(history.run) {
      has_misplaced_stages(problems, parent)
    }

    repeats = if seen.count > 1 { " {seen.count} times" } else { "" }
    message = "{stray.marker.kind.name} marker ignored{repeats}: {stray.reason.message}"
    problems.push(Remark { at: seen.first_at, stage: listed_name(stray), message })
  }

  problems.sort_by(problem => problem.at)
  problems
}

// A name that's no stage's can be any text that the command printed, and would widen every row.
fn listed_name(stray: Stray) -> Text {
  claim stray.reason == :unknown or result == stray.marker.name

  name = stray.marker.name
  start = name.first_chars(max_unknown_name_chars)
  if stray.reason == :unknown and start != name { "{start}..." } else { name }
}

fn problems_of_children(parent: Statement, started_late: Set<Text>) -> List<Remark> {
  claim has_missing_markers(result, parent, started_late) and has_misplaced_stages(result, parent)

  planned = parent.stage.children
  var problems = List<Remark>(), furthest = 0
  for done, child in parent.children {
    invariant every sooner in 0..done { place(parent, parent.children[sooner]) <= furthest }

    position = planned.find_where(stage => stage.name == child.stage.name)
      else panic("only a planned stage can run")
    if position < furthest {
      problems.push(
        Remark(
          child.started_at,
          child.stage,
          "out of order: it came after {planned[furthest].path}",
        )
      )
    }

    furthest = max(furthest, position)
    if child.beginning == :inferred {
      problems.push(
        Remark(child.started_at, child.stage, "start marker missing, so it may have started sooner")
      )
    }

    if child.ending == :unannounced {
      problems.push(
        Remark(child.ended_at, child.stage, "end marker missing, so it may not have finished")
      )
    }
  }

  excused = not_reached(parent)
  for stage in parent.unstarted {
    if not excused.has(stage.name) and not started_late.has(stage.path) {
      problems.push(Remark(parent.ended_at, stage, "both markers missing, so it may not have run"))
    }
  }

  problems
}

// How far a stage's own work ran past its plan. Its children may have made up the time, and then it
// isn't over budget.
pub data Overrun { stage: Text, own: Millis, own_budget: Millis, is_over_budget: Bool }

fn Overrun.new(ran: Statement) -> Overrun {
  Overrun {
    stage: ran.stage.path,
    own: ran.own,
    own_budget: ran.stage.own_budget(),
    is_over_budget: ran.total() > ran.stage.budget,
  }
}

pub fn Overrun.excess(self) -> Int { @own - @own_budget }

pub spec fn own_excess(ran: Statement) -> Int {
  ran.own - (ran.stage.budget - ran.stage.children.sum(child => child.budget))
}

pub spec fn is_overrun_of(overrun: Overrun, ran: Statement) -> Bool {
  overrun.stage == ran.stage.path
    and overrun.own == ran.own
    and overrun.own - overrun.own_budget == own_excess(ran)
    and own_excess(ran) > 0
    and overrun.is_over_budget == (ran.ended_at - ran.started_at > ran.stage.budget)
}

// Worst first. Each stage is judged by its own time against the plan, so it isn't blamed for its
// children, nor for borrowing back what an earlier stage took out of its grant.
pub fn overruns(run: Statement) -> List<Overrun> {
  claim every overrun in result {
    any ran in ledgers.whole_tree(run) { is_overrun_of(overrun, ran) }
  }

  claim every ran in ledgers.whole_tree(run) {
    if own_excess(ran) > 0 {
      any overrun in result { is_overrun_of(overrun, ran) }
    }
  }

  claim every overrun in result { overrun.excess() <= result[0].excess() }

  flatten(run)
    .map(ran => Overrun(ran))
    .filter(overrun => overrun.excess() > 0)
    .sorted_by(overrun => -overrun.excess())
}

// The innermost stage that was cut short, if any was.
pub fn stopped_stage(run: Statement) -> Statement? {
  flatten(run)[1..].last_where(ran => ran.ending == :cut_short)
}

// The stage to blame for a run that's out of time. The one that was stopped may have needed any
// amount more, so an overrun that's tiny beside its time isn't the likely cause.
pub fn culprit(worst: Overrun?, stopped: Statement) -> Overrun {
  if worst is some(overrun) and overrun.excess() * 100 >= stopped.own { return overrun }
  Overrun(stopped)
}
