// Turns markers into nested stages, and makes the best of those that are missing or misplaced.
import ./attempts { Attempts }
import ./ledgers { Ending, Ledger, Loan, Skip, Statement }
import ./markers { Kind, Marker }
import ./millis { Millis }
import ./stages { Stage }
import ./strays { Reason, Stray, Strays }

part tracking/history, tracking/terms, proofs/tracking

pub type Tracker {
  pub readonly ledger: Ledger,
  strays: Strays = Strays(),
  attempts: Attempts = Attempts(),
  last_ended: Map<Text, Stage> = Map(),  // for each name, the latest stage to end
  repeating: List<Stage> = [],           // the stages that are being run again, outermost first
  // From the first late marker on, what this tracker would be if those had come in time.
  ahead: Box<Tracker>? = none,
  pub readonly seen: ProofOnly<List<Marker>> = proof_only([]),
  unanswered: ProofOnly<SpecSet<Text>> = proof_only(SpecSet<Text>()),
}
  claim every ran in @ended() { is_backed_by(ran, @seen) and ran.ending != :cut_short }
  claim every depth in 1..@ledger.running.size {
    account = @ledger.running[depth]
    account.beginning != :announced or has_marker(@seen, :start, account.stage.name)
  }

  claim every name, stage in @last_ended {
    stage.name == name and is_over(@ended(), @ledger.skips, stage)
  }
  claim every stage in @repeating { is_over(@ended(), @ledger.skips, stage) }
  claim every ran in @ended() { @last_ended.has(ran.stage.name) }

  // A start marker with no end marker after it always leaves a trace.
  claim if has_distinct_paths(@ended(), @ledger.skips) {
    every name: Text {
      if @unanswered.has(name) { @has_trace(name) }
    }
  }

// Whether the stage was skipped, or one around it was.
fn is_skipped(skips: [Skip], stage: Stage) -> Bool {
  skips.any(skip => stages.encloses(skip.stage, stage))
}

// The first skipped stage of this name in the plan, from `stage` down.
fn first_skipped(stage: Stage, name: Str, skips: [Skip]) -> Stage? {
  claim if result is some(found) { found.name == name and is_skipped(skips, found) }
  claim result is not none or every inner: Stage {
    if stages.encloses(stage, inner) and inner.name == name { not is_skipped(skips, inner) }
  }

  if stage.name == name and is_skipped(skips, stage) { return stage }
  for child in stage.children {
    if first_skipped(child, name, skips) is some(found) { return found }
  }

  none
}

pub fn Tracker.new(root: Stage) -> Tracker { Tracker { ledger: Ledger(root) } }

pub fn Tracker.cutoff(self) -> Millis {
  claim result == @ledger.running[0].stage.budget - ledgers.promised(@ledger.running)

  @ledger.cutoff()
}

// Returns false if the run was out of time before `now`.
pub fn Tracker.advance(edit self, now: Millis) -> Bool {
  claim result
    == (now + ledgers.promised(old @ledger.running) <= old @ledger.running[0].stage.budget)
  claim if result { @ledger.now == now } else { ledgers.spare(@ledger.running) == 0 }
  claim old @ledger.now <= @ledger.now
  claim @ledger.now == min(now, old @ledger.now + ledgers.spare(old @ledger.running))
  claim @has_same_notes(old self)

  @ledger.advance(now)
  @ledger.now == now
}

pub fn Tracker.apply(edit self, marker: Marker) {
  // Only a stage's own end marker can make it complete.
  claim before Ledger.close(ledger, ending) {
    if ending == :announced {
      marker.kind == :end and ledger.running[ledger.depth()].stage.name == marker.name
    }
  }

  claim @seen == old @seen + [marker] and @ledger.now == old @ledger.now
  claim every name: Text {
    @unanswered.has(name)
      == if name == marker.name and marker.kind != :skip {
        marker.kind == :start
      } else {
        (old @unanswered).has(name)
      }
  }

  // No marker is dropped. It starts, ends or skips a stage of its name, or else it's counted as a
  // stray and leaves the accounts alone.
  claim (@has_placed(marker, old self) and identical(@strays, old @strays))
    or (@has_counted(marker, old self) and identical(@ledger, old @ledger))

  // Only a skip marker skips a stage. Outside a repeat, it does so whenever it can.
  claim marker.kind == :skip or @ledger.skips == old @ledger.skips
  claim if marker.kind == :skip
      and (old @repeating).is_empty()
      and (old self).can_skip(marker.name) {
    @has_just_skipped(marker.name, old self)
  }

  // It never starts or ends a stage, or touches a repeat.
  claim if marker.kind == :skip {
    @ledger.running.size == old @ledger.running.size
      and @ended() == old @ended()
      and @repeating == old @repeating
  }

  // A restart stays recorded until an end marker with that stage's name comes.
  claim every path in old @attempts.restarted {
    @attempts.restarted.has(path)
      or (marker.kind == :end and has_stage(old @ended(), old @ledger.skips, marker.name, path))
  }

  // One is recorded only for a stage that's over, and by a start marker with its name.
  claim every path in @attempts.restarted {
    (old @attempts.restarted).has(path)
      or (marker.kind == :start and has_stage(old @ended(), old @ledger.skips, marker.name, path))
  }

  @seen = proof_only(@seen + [marker])

  // The helpers have to keep the type's claims, so a start counts as unanswered only after them.
  if marker.kind != :skip { @unanswered = proof_only(@unanswered.without(marker.name)) }

  // A marker in a repeat is for a stage that's over, so it has no place in the accounts.
  is_in_repeat = @repeated_parent(marker) is not none
  is_placed = not is_in_repeat and @place(marker)
  why_ignored = if is_placed { none } else { some(@why_stray(marker)) }
  if why_ignored is some(reason) { @strays.count(Stray { marker, reason }, @ledger.now) }

  match effect_on_repeats(marker.kind, why_ignored, is_in_repeat) {
    :no_effect => {}
    :ends_them => @repeating.clear()
    :marks_attempt => @note_attempt(marker)
  }

  prove marker.kind != :start or @has_trace(marker.name)
  if marker.kind == :start { @unanswered = proof_only(@unanswered.with_key(marker.name)) }
}

pub fn Tracker.has_had_late_marker(self) -> Bool { @ahead is not none }

// A late marker can't change the accounts, but a start or a restart is noted.
pub fn Tracker.apply_late(edit self, marker: Marker) {
  claim identical(@ledger, old @ledger) and @seen == old @seen
  claim if marker.kind == :skip {
    identical(self, Tracker { ..old self, ahead: @ahead })
      and @ahead is some(copied)
      and identical(copied, old @ahead else Box.of(old self))
  }

  var ahead = @ahead.take() else Box.of(self)

  // A late skip is kept even from the copy, or it would hide a late start of its stage.
  if marker.kind != :skip { @follow_ahead(marker, edit ahead.value) }
  @ahead = ahead
}

// Applies the marker to `ahead`, and notes what it started or restarted there.
fn Tracker.follow_ahead(edit self, marker: Marker, edit ahead: Tracker) {
  proved require marker.kind != :skip
  claim identical(@ledger, old @ledger)
  claim every path in old @attempts.restarted { @attempts.restarted.has(path) }
  claim every path in @attempts.restarted {
    (old @attempts.restarted).has(path)
      or (marker.kind == :start and has_stage(@ended(), @ledger.skips, marker.name, path))
  }

  // A stage is noted as started late just if it would now be running and isn't, and it stays noted.
  claim every path: Text {
    @attempts.started_late.has(path)
      == ((old @attempts.started_late).has(path)
        or (ahead.is_inside(path) and not @is_inside(path)))
  }

  ahead.apply(marker)
  for account in ahead.ledger.running {
    if not @is_inside(account.stage.path) { @attempts.note_late_start(account.stage.path) }
  }

  stage = ahead.repeating.last() else return
  if marker.kind == :start and stage.name == marker.name and @is_done_with(stage) {
    @strays.count(Stray { marker, reason: :already_over }, @ledger.now)
    @set_restarted(stage, true)
  }
}

fn Tracker.is_inside(self, path: Str) -> Bool {
  @ledger.running.any(account => account.stage.path == path)
}

fn Tracker.is_done_with(self, stage: Stage) -> Bool {
  claim if result { is_over(@ended(), @ledger.skips, stage) }

  if is_skipped(@ledger.skips, stage) { return true }
  depth = @ledger.running.find_where(
    account => account.finished.any(ran => stages.encloses(ran.stage, stage))
  ) else return false
  proof ledgers.finished_have_ended(@ledger.running, depth)
  true
}

type Effect = no_effect | ends_them | marks_attempt

// A skip says nothing of any attempt. Repeats end when the command is back among the stages that
// the accounts follow, as it is when it starts or ends one, or starts one that's still running.
table effect_on_repeats(kind: Kind, why_ignored: Reason?, is_in_repeat: Bool) -> Effect {
  :skip | _                      | _     => :no_effect
  _     | some(:unknown)         | _     => :no_effect
  _     | none                   | _     => :ends_them
  _     | some(:already_running) | false => :ends_them
  _     | _                      | _     => :marks_attempt
}

// The ledger times only a stage's first attempt, but the last decides whether it finished.
fn Tracker.note_attempt(edit self, marker: Marker) {
  proved require marker.kind != :skip and not @unanswered.has(marker.name)
  claim identical(self, Tracker { ..old self, attempts: @attempts, repeating: @repeating })
  claim identical(@attempts.started_late, old @attempts.started_late)
  claim every path: Text {
    @attempts.restarted.has(path) == (old @attempts.restarted).has(path)
      or (@attempts.restarted.has(path) == (marker.kind == :start)
        and has_stage(@ended(), @ledger.skips, marker.name, path))
  }

  claim if marker.kind == :start
      and ((old self).repeated_parent(marker) is not none
        or not (old self).can_start(marker.name)) {
    @has_trace(marker.name)
  }

  // `line` ends with the stage that's meant, and belongs at `depth` among those being repeated.
  (depth, line): (Int, List<Stage>) = if @repeated_parent(marker) is some(parent) {
    proof inner_stages_are_over(@ended(), @ledger.skips, @repeating[parent])
    (parent + 1, @repeating[parent].line_to(marker.name))
  } else {
    (0, [@finished_stage(marker.name) else return])
  }

  meant = line[line.size - 1]
  @set_restarted(meant, marker.kind == :start)
  if marker.kind == :start {
    @repeating.truncate(depth)
    @repeating.append(line)
  } else if @repeating.find_where(stage => stage.path == meant.path) is some(position) {
    @repeating.truncate(position)
  }
}

fn Tracker.set_restarted(edit self, stage: Stage, is_restarted: Bool) {
  proved require is_over(@ended(), @ledger.skips, stage)
    and (is_restarted or not @unanswered.has(stage.name))
  claim identical(self, Tracker { ..old self, attempts: @attempts })
  claim identical(@attempts.started_late, old @attempts.started_late)
  claim every path: Text {
    @attempts.restarted.has(path)
      == if path == stage.path { is_restarted } else { (old @attempts.restarted).has(path) }
  }

  if is_restarted { @attempts.note_restart(stage.path) } else { @attempts.note_end(stage.path) }
}

// While a stage is being run again, the stages inside it are the nearest. Returns the position in
// `repeating` of the one that this marker is inside, if any.
fn Tracker.repeated_parent(self, marker: Marker) -> Size? {
  name = marker.name
  if marker.kind == :end and @is_running(name) and not @repeating.any(stage => stage.name == name) {
    return none
  }

  if @repeating.find_last_where(stage => stage.has_child(name)) is some(depth) { return depth }

  // It may lie deeper, if its parent's start marker is missing.
  depth = try @repeating.find_last_where(stage => stage.children.any(child => child.includes(name)))
  if @nearest_parent(name) is none { depth } else { none }
}

// A repeated marker means the nearest stage of its name, or else the one that ended last, or else
// the plan's first that was skipped. Returns none if the nearest is still running or waiting.
fn Tracker.finished_stage(self, name: Str) -> Stage? {
  claim if result is some(stage) {
    stage.name == name and is_over(@ended(), @ledger.skips, stage)
  }

  claim result is not none or @has_trace(name) or @can_start(name)

  depth = @nearest_parent(name) else {
    proof skipped_names_are_in_the_plan(@ledger, name)
    return @last_ended.get(name) else first_skipped(@ledger.running[0].stage, name, @ledger.skips)
  }

  proof ledgers.finished_have_ended(@ledger.running, depth)
  proof ledgers.children_have_places(@ledger, depth)
  parent = @ledger.running[depth]
  parent.finished.first_where(ran => ran.stage.name == name)?.stage
    else parent.skipped.first_where(stage => stage.name == name)
}

// Stages with different parents may share a name, which then means the nearest of them. Returns
// the depth of the innermost running stage that has a child of this name.
fn Tracker.nearest_parent(self, name: Str) -> Size? {
  @ledger.running.find_last_where(account => account.stage.has_child(name))
}

// The depth of the innermost running stage that has this name in, or inside, a waiting child.
fn Tracker.nearest_waiting(self, name: Str) -> Size? {
  @ledger.running.find_last_where(account => account.waiting.any(stage => stage.includes(name)))
}

// Returns false, and changes nothing, if the marker has no place in the accounts.
fn Tracker.place(edit self, marker: Marker) -> Bool {
  proved require has_marker(@seen, marker.kind, marker.name)
  proved require marker.kind != :end or not @unanswered.has(marker.name)

  match marker.kind {
    :start => @start(marker.name)
    :end => @end(marker.name)
    :skip => @skip(marker.name)
  }
}

fn Tracker.start(edit self, name: Str) -> Bool {
  proved require has_marker(@seen, :start, name)
  claim before Ledger.close(_, ending) { ending == :unannounced }
  claim if result { @has_running(name) } else { not @can_start(name) }
  claim if result { @has_just_started(name) }
  claim @has_same_notes(old self)
  claim result or identical(self, old self)

  depth = @nearest_parent(name) else return @start_with_ancestors(name)
  position =
    @ledger.running[depth].waiting.find_where(stage => stage.name == name) else return false
  @close_inside(depth)
  @ledger.open(position, :announced)
  true
}

// Starts a stage whose parent hasn't announced its own start.
fn Tracker.start_with_ancestors(edit self, name: Str) -> Bool {
  proved require has_marker(@seen, :start, name)
  claim if result { @has_running(name) and @has_just_started(name) } else { not @has_waiting(name) }
  claim @has_same_notes(old self)
  claim result or identical(self, old self)

  depth = @nearest_waiting(name) else return false
  @close_inside(depth)
  while @waiting().find_where(stage => stage.includes(name)) is some(position) {
    invariant (@has_running(name) and @has_just_started(name))
      or any stage in @waiting() { stages.has_name(stage, name) }

    @ledger.open(position, if @waiting()[position].name == name { :announced } else { :inferred })
  }

  true
}

fn Tracker.end(edit self, name: Str) -> Bool {
  proved require has_marker(@seen, :end, name) and not @unanswered.has(name)
  claim before Ledger.close(ledger, ending) {
    if ending == :announced { ledger.running[ledger.depth()].stage.name == name }
  }

  claim if result { @has_just_ended(name, old self) }
  claim @has_same_notes(old self)
  claim result or identical(self, old self)

  if not @is_running(name) {
    // An end with no start is believed only where it contradicts no stage that's running.
    position = @waiting().find_where(stage => stage.name == name) else return false
    @ledger.open(position, :inferred)
  }

  while @ledger.running[@ledger.depth()].stage.name != name {
    invariant @ended().size >= (old @ended()).size

    @close(:unannounced)
  }

  @close(:announced)
  true
}

fn Tracker.skip(edit self, name: Str) -> Bool {
  claim if result { @has_just_skipped(name, old self) } else { identical(self, old self) }
  claim result or not @can_skip(name)
  claim @ledger.running.size == old @ledger.running.size and @ended() == old @ended()

  proof ledgers.waiting_are_children(@ledger)
  depth = @nearest_parent(name) else return false
  position =
    @ledger.running[depth].waiting.find_where(stage => stage.name == name) else return false
  @ledger.skip(depth, position)
  true
}

fn Tracker.close(edit self, ending: Ending) {
  proved require ending != :announced
    or not @unanswered.has(@ledger.running[@ledger.depth()].stage.name)
  proved require ending == :unannounced
    or (ending == :announced
      and has_marker(@seen, :end, @ledger.running[@ledger.depth()].stage.name))

  stage = @ledger.running[@ledger.depth()].stage
  @last_ended[stage.name] = stage
  @ledger.close(ending)
  prove every depth, account in @ledger.running {
    account.stage == (old @ledger.running)[depth].stage
      and account.beginning == (old @ledger.running)[depth].beginning
  }
}

fn Tracker.close_inside(edit self, depth: Size) {
  proved require depth <= @ledger.depth()
  claim @ledger.depth() == depth and @waiting() == (old @ledger.running)[depth].waiting
  claim @has_same_notes(old self)

  while @ledger.depth() > depth {
    invariant @ledger.depth() >= depth
      and @ledger.running[depth].waiting == (old @ledger.running)[depth].waiting

    @close(:unannounced)
  }
}

// The innermost stage's children that may yet start.
fn Tracker.waiting(self) -> [Stage] { @ledger.running[@ledger.depth()].waiting }

fn Tracker.is_running(self, name: Str) -> Bool {
  @ledger.running[1..].any(account => account.stage.name == name)
}

fn Tracker.why_stray(self, marker: Marker) -> Reason {
  claim if result == :unknown {
    (every ran in @ended() { ran.stage.name != marker.name })
      and (every skip in @ledger.skips { not stages.has_name(skip.stage, marker.name) })
      and not @has_waiting(marker.name)
  }

  proof ledgers.ended_are_planned(@ledger)
  proof ledgers.others_are_planned(@ledger, marker.name)
  if not @ledger.running[0].stage.includes(marker.name) { return :unknown }
  if marker.kind == :end { return :not_running }
  if @is_running(marker.name) { return :already_running }

  // Here a start marker would have started the stages around this one.
  is_too_early = marker.kind == :skip
    and @repeated_parent(marker) is none
    and @nearest_parent(marker.name) is none
    and @nearest_waiting(marker.name) is not none
  if is_too_early { :too_early } else { :already_over }
}
