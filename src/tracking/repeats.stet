// Follows a command that runs a stage again, once that stage has ended or been skipped.
part of tracking

type Effect = no_effect | ends_them | marks_attempt

// A skip says nothing of any attempt. Repeats end when the command is back among the stages that
// the accounts follow, as it is when it starts or ends one, or starts one that's still running.
table effect_on_repeats(kind: Kind, why_ignored: Reason?, is_in_repeat: Bool) -> Effect {
  :skip | _                      | _     => :no_effect
  _     | some(:unknown)         | _     => :no_effect
  _     | none                   | _     => :ends_them
  _     | some(:already_running) | false => :ends_them
  _     | _                      | _     => :marks_attempt
}

// The ledger times only a stage's first attempt, but the last decides whether it finished.
fn Tracker.note_attempt(edit self, marker: Marker) {
  proved require marker.kind != :skip and not @unanswered.has(marker.name)
  claim identical(self, Tracker { ..old self, attempts: @attempts, repeating: @repeating })
  claim identical(@attempts.started_late, old @attempts.started_late)
  claim every path: Text {
    @attempts.restarted.has(path) == (old @attempts.restarted).has(path)
      or (@attempts.restarted.has(path) == (marker.kind == :start)
        and has_stage(@ended(), @ledger.skips, marker.name, path))
  }

  claim if marker.kind == :start
      and ((old self).repeated_parent(marker) is not none
        or not (old self).can_start(marker.name)) {
    @has_trace(marker.name)
  }

  // `chain` ends with the stage that's meant, and belongs at `depth` among those being repeated.
  (depth, chain): (Int, List<Stage>) = if @repeated_parent(marker) is some(parent) {
    proof inner_stages_are_over(@ended(), @ledger.skips, @repeating[parent])
    (parent + 1, @repeating[parent].chain_to(marker.name))
  } else {
    (0, [@finished_stage(marker.name) else return])
  }

  meant = chain[chain.size - 1]
  @set_restarted(meant, marker.kind == :start)
  if marker.kind == :start {
    @repeating.truncate(depth)
    @repeating.append(chain)
  } else if @repeating.find_where(stage => stage.path == meant.path) is some(position) {
    @repeating.truncate(position)
  }
}

fn Tracker.set_restarted(edit self, stage: Stage, is_restarted: Bool) {
  proved require is_over(@ended(), @ledger.skips, stage)
    and (is_restarted or not @unanswered.has(stage.name))
  claim identical(self, Tracker { ..old self, attempts: @attempts })
  claim identical(@attempts.started_late, old @attempts.started_late)
  claim every path: Text {
    @attempts.restarted.has(path)
      == if path == stage.path { is_restarted } else { (old @attempts.restarted).has(path) }
  }

  if is_restarted { @attempts.note_restart(stage.path) } else { @attempts.note_end(stage.path) }
}

// While a stage is being run again, the stages inside it are the nearest. Returns the position in
// `repeating` of the one that this marker is inside, if any.
fn Tracker.repeated_parent(self, marker: Marker) -> Size? {
  name = marker.name
  if marker.kind == :end and @is_running(name) and not @repeating.any(stage => stage.name == name) {
    return none
  }

  if @repeating.find_last_where(stage => stage.has_child(name)) is some(depth) { return depth }

  // It may lie deeper, if its parent's start marker is missing.
  depth = try @repeating.find_last_where(stage => stage.children.any(child => child.includes(name)))
  if @nearest_parent(name) is none { depth } else { none }
}

// A repeated marker means the nearest stage of its name, or else the one that ended last, or else
// the plan's first that was skipped. Returns none if the nearest is still running or waiting.
fn Tracker.finished_stage(self, name: Str) -> Stage? {
  claim if result is some(stage) {
    stage.name == name and is_over(@ended(), @ledger.skips, stage)
  }

  claim result is not none or @has_trace(name) or @can_start(name)

  depth = @nearest_parent(name) else {
    proof skipped_names_are_in_the_plan(@ledger, name)
    return @last_ended.get(name) else first_skipped(@ledger.running[0].stage, name, @ledger.skips)
  }

  proof ledgers.finished_have_ended(@ledger.running, depth)
  proof ledgers.children_have_places(@ledger, depth)
  parent = @ledger.running[depth]
  parent.finished.first_where(ran => ran.stage.name == name)?.stage
    else parent.skipped.first_where(stage => stage.name == name)
}

// Whether the stage was skipped, or one around it was.
fn is_skipped(skips: [Skip], stage: Stage) -> Bool {
  skips.any(skip => stages.encloses(skip.stage, stage))
}

// The first skipped stage of this name in the plan, from `stage` down.
fn first_skipped(stage: Stage, name: Str, skips: [Skip]) -> Stage? {
  claim if result is some(found) { found.name == name and is_skipped(skips, found) }
  claim result is not none or every inner: Stage {
    if stages.encloses(stage, inner) and inner.name == name { not is_skipped(skips, inner) }
  }

  if stage.name == name and is_skipped(skips, stage) { return stage }
  for child in stage.children {
    if first_skipped(child, name, skips) is some(found) { return found }
  }

  none
}
