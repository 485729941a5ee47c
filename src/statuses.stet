// Chooses all that the report's Result column says.
import ./findings
import ./ledgers { Beginning, Ending, Skip, Statement }
import ./outcomes { Outcome }
import ./runs { Run }
import ./stages { Stage }
import ./tracking { History }

pub table Status  | label: Str {
  complete        | "complete"
  no_start_marker | "no start marker"
  no_end_marker   | "no end marker"
  no_markers      | "no markers"
  cut_short       | "CUT SHORT"
  restarted       | "RESTARTED"
  started_late    | "STARTED LATE"
  skipped         | "skipped"
  ran_anyway      | "ran anyway"
  not_reached     | "not reached"
  unknown         | "unknown"
}

pub fn label_of_run(outcome: Outcome) -> Text {
  match outcome {
    :exited(code) => "exit {code}"
    :killed(_) => "CRASHED"
    :stopped(_) => "STOPPED"
    :unknown => "UNKNOWN"
  }
}

// How one of the plan's stages fared. The top-level stages have a depth of 1.
pub data Standing { stage: read Stage, depth: Int, status: Status, ran: read Statement? }

// A stage with times has the status that they earn it, and one with none never has such a status.
pub spec fn is_earned(standing: Standing, history: History) -> Bool {
  match standing.ran {
    some(ran) =>
      standing.status == status_of(ran, history) and ran.stage.name == standing.stage.name
    none => standing.status is not :complete | :no_start_marker | :no_end_marker | :cut_short
  }
}

// All the plan's stages in its order, whether or not they ran.
pub fn of_stages(run: Run) -> List<Standing> {
  claim every standing in result { is_earned(standing, run.history) }

  var standings = List<Standing>()
  add_children(edit standings, run.history.run, 1, run)
  standings
}

fn add_children(edit standings: List<Standing>, parent: Statement, depth: Int, run: Run) {
  from parent

  proved require every standing in standings { is_earned(standing, run.history) }
  claim every standing in standings { is_earned(standing, run.history) }

  not_reached = findings.not_reached(parent)
  skipped = Set.of(parent.skipped.map(stage => stage.name))
  for stage in parent.stage.children {
    if parent.children.first_where(child => child.stage.name == stage.name) is some(ran) {
      standings.push(Standing { stage, depth, status: status_of(ran, run.history), ran })
      add_children(edit standings, ran, depth + 1, run)
    } else {
      absence: Absence = if skipped.has(stage.name) {
        :skipped
      } else if not_reached.has(stage.name) {
        :not_due
      } else {
        :unexplained
      }

      add_untimed(edit standings, stage, depth, absence, run)
    }
  }
}

// Why a stage has no times. It goes for the stages inside it too.
type Absence = skipped | not_due | unexplained

fn add_untimed(
  edit standings: List<Standing>,
  stage: Stage,
  depth: Int,
  absence: Absence,
  run: Run,
) {
  from stage

  proved require every standing in standings { is_earned(standing, run.history) }
  claim every standing in standings { is_earned(standing, run.history) }

  standings.push(Standing {
    stage,
    depth,
    status: status_of_untimed(stage, absence, run),
    ran: none,
  })

  for child in stage.children { add_untimed(edit standings, child, depth + 1, absence, run) }
}

fn status_of_untimed(stage: Stage, absence: Absence, run: Run) -> Status {
  match absence {
    :skipped => status_of_skipped(stage, run.history)
    _ if run.history.attempts.started_late.has(stage.path) => :started_late
    :not_due => if run.outcome == :unknown { :unknown } else { :not_reached }
    :unexplained => :no_markers
  }
}

// For a stage that was skipped, or is inside one that was.
pub fn status_of_skipped(stage: Stage, history: History) -> Status {
  if history.attempts.restarted.has(stage.path) { return :restarted }
  if history.attempts.ended_again.has(stage.path) { :ran_anyway } else { :skipped }
}

table status(beginning: Beginning, ending: Ending, is_restarted: Bool) -> Status {
  _          | _            | true  => :restarted
  _          | :cut_short   | false => :cut_short
  :announced | :announced   | false => :complete
  :inferred  | :announced   | false => :no_start_marker
  :announced | :unannounced | false => :no_end_marker
  :inferred  | :unannounced | false => :no_markers
}

// A stage is called complete only if both of its markers came, and no later attempt is unfinished.
claim every beginning: Beginning, ending: Ending, is_restarted: Bool {
  (status(beginning, ending, is_restarted).label == "complete")
    == (beginning == :announced and ending == :announced and not is_restarted)
}

pub fn status_of(ran: Statement, history: History) -> Status {
  claim (result.label == "complete")
    == (ran.beginning == :announced
      and ran.ending == :announced
      and not history.attempts.restarted.has(ran.stage.path))
  claim (result.label == "RESTARTED") == history.attempts.restarted.has(ran.stage.path)
  claim if ran.ending == :cut_short { result.label is "CUT SHORT" | "RESTARTED" }

  // However the run ended, no stage is complete unless both of its markers really came.
  claim if history.stages().has(ran) and result.label == "complete" {
    tracking.has_marker(history.seen, :start, ran.stage.name)
      and tracking.has_marker(history.seen, :end, ran.stage.name)
  }

  status(ran.beginning, ran.ending, history.attempts.restarted.has(ran.stage.path))
}

// If the latest marker with a name is a start, whichever attempt that was, the stage isn't shown as
// complete. Where stages share the name, this holds for one of them, and doesn't say which.
pub proof fn unfinished_work_is_never_complete(history: History, ran: Statement) {
  require tracking.has_distinct_paths(history.stages(), history.skips)
  require history.stages().has(ran) and history.unanswered.has(ran.stage.name)
  claim was_passed_over(history, ran.stage.name) or any namesake in history.stages() {
    namesake.stage.name == ran.stage.name and status_of(namesake, history).label != "complete"
  }

  prove every other in history.stages() {
    tracking.is_over(history.stages(), history.skips, other.stage)
  }
}

// Nor is it shown as "skipped" or "ran anyway". Where stages share the name, it may be another of
// them that's restarted or lacks its end marker.
pub proof fn unfinished_work_is_never_skipped(history: History, skip: Skip, stage: Stage) {
  require tracking.has_distinct_paths(history.stages(), history.skips)
  require history.skips.has(skip) and stages.encloses(skip.stage, stage)
  require history.unanswered.has(stage.name)
  claim (any namesake: Stage {
    namesake.name == stage.name
      and tracking.is_over(history.stages(), history.skips, namesake)
      and status_of_skipped(namesake, history).label == "RESTARTED"
  }) or any ran in history.stages() { ran.stage.name == stage.name and ran.ending != :announced }

  stages.enclosed_names_are_included(skip.stage, stage)
}

// A stage of this name was started only after it was skipped, or after the stage around it was
// over. Its row has no times, and says "RESTARTED" or "no markers".
pub spec fn was_passed_over(history: History, name: Str) -> Bool {
  any path in history.attempts.restarted {
    tracking.has_stage(history.stages(), history.skips, name, path)
      and every ran in history.stages() { ran.stage.path != path }
  }
}
