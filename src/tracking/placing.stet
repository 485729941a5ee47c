// Starts, ends or skips the stage that a marker means, or says why that can't be done.
part of tracking

// Returns false, and changes nothing, if the marker has no place in the accounts.
fn Tracker.place(edit self, marker: Marker) -> Bool {
  proved require has_marker(@seen, marker.kind, marker.name)
  proved require marker.kind != :end or not @unanswered.has(marker.name)

  match marker.kind {
    :start => @start(marker.name)
    :end => @end(marker.name)
    :skip => @skip(marker.name)
  }
}

fn Tracker.start(edit self, name: Str) -> Bool {
  proved require has_marker(@seen, :start, name)
  claim before Ledger.close(_, ending) { ending == :unannounced }
  claim if result { @has_running(name) } else { not @can_start(name) }
  claim if result { @has_just_started(name) }
  claim @has_same_notes(old self)
  claim result or identical(self, old self)

  depth = @nearest_parent(name) else return @start_with_ancestors(name)
  position =
    @ledger.running[depth].waiting.find_where(stage => stage.name == name) else return false
  @close_inside(depth)
  @ledger.open(position, :announced)
  true
}

// Starts a stage whose parent hasn't announced its own start.
fn Tracker.start_with_ancestors(edit self, name: Str) -> Bool {
  proved require has_marker(@seen, :start, name)
  claim if result { @has_running(name) and @has_just_started(name) } else { not @has_waiting(name) }
  claim @has_same_notes(old self)
  claim result or identical(self, old self)

  depth = @nearest_waiting(name) else return false
  @close_inside(depth)
  while @waiting().find_where(stage => stage.includes(name)) is some(position) {
    invariant (@has_running(name) and @has_just_started(name))
      or any stage in @waiting() { stages.has_name(stage, name) }

    @ledger.open(position, if @waiting()[position].name == name { :announced } else { :inferred })
  }

  true
}

fn Tracker.end(edit self, name: Str) -> Bool {
  proved require has_marker(@seen, :end, name) and not @unanswered.has(name)
  claim before Ledger.close(ledger, ending) {
    if ending == :announced { ledger.running[ledger.depth()].stage.name == name }
  }

  claim if result { @has_just_ended(name, old self) }
  claim @has_same_notes(old self)
  claim result or identical(self, old self)

  if not @is_running(name) {
    // An end with no start is believed only where it contradicts no stage that's running.
    position = @waiting().find_where(stage => stage.name == name) else return false
    @ledger.open(position, :inferred)
  }

  while @ledger.running[@ledger.depth()].stage.name != name {
    invariant @ended().size >= (old @ended()).size

    @close(:unannounced)
  }

  @close(:announced)
  true
}

fn Tracker.skip(edit self, name: Str) -> Bool {
  claim if result { @has_just_skipped(name, old self) } else { identical(self, old self) }
  claim result or not @can_skip(name)
  claim @ledger.running.size == old @ledger.running.size and @ended() == old @ended()

  proof ledgers.waiting_are_children(@ledger)
  depth = @nearest_parent(name) else return false
  position =
    @ledger.running[depth].waiting.find_where(stage => stage.name == name) else return false
  @ledger.skip(depth, position)
  true
}

fn Tracker.close(edit self, ending: Ending) {
  proved require ending != :announced
    or not @unanswered.has(@ledger.running[@ledger.depth()].stage.name)
  proved require ending == :unannounced
    or (ending == :announced
      and has_marker(@seen, :end, @ledger.running[@ledger.depth()].stage.name))

  stage = @ledger.running[@ledger.depth()].stage
  @last_ended[stage.name] = stage
  @ledger.close(ending)
  prove every depth, account in @ledger.running {
    account.stage == (old @ledger.running)[depth].stage
      and account.beginning == (old @ledger.running)[depth].beginning
  }
}

fn Tracker.close_inside(edit self, depth: Size) {
  proved require depth <= @ledger.depth()
  claim @ledger.depth() == depth and @waiting() == (old @ledger.running)[depth].waiting
  claim @has_same_notes(old self)

  while @ledger.depth() > depth {
    invariant @ledger.depth() >= depth
      and @ledger.running[depth].waiting == (old @ledger.running)[depth].waiting

    @close(:unannounced)
  }
}

fn Tracker.why_stray(self, marker: Marker) -> Reason {
  claim if result == :unknown {
    (every ran in @ended() { ran.stage.name != marker.name })
      and (every skip in @ledger.skips { not stages.has_name(skip.stage, marker.name) })
      and not @has_waiting(marker.name)
  }

  proof ledgers.ended_are_planned(@ledger)
  proof ledgers.others_are_planned(@ledger, marker.name)
  if not @ledger.running[0].stage.includes(marker.name) { return :unknown }
  if marker.kind == :end { return :not_running }
  if @is_running(marker.name) { return :already_running }

  // Here a start marker would have started the stages around this one.
  is_too_early = marker.kind == :skip
    and @repeated_parent(marker) is none
    and @nearest_parent(marker.name) is none
    and @nearest_waiting(marker.name) is not none
  if is_too_early { :too_early } else { :already_over }
}

// Stages with different parents may share a name, which then means the nearest of them. Returns
// the depth of the innermost running stage that has a child of this name.
fn Tracker.nearest_parent(self, name: Str) -> Size? {
  @ledger.running.find_last_where(account => account.stage.has_child(name))
}

// The depth of the innermost running stage that has this name in, or inside, a waiting child.
fn Tracker.nearest_waiting(self, name: Str) -> Size? {
  @ledger.running.find_last_where(account => account.waiting.any(stage => stage.includes(name)))
}

// The innermost stage's children that may yet start.
fn Tracker.waiting(self) -> [Stage] { @ledger.running[@ledger.depth()].waiting }

fn Tracker.is_running(self, name: Str) -> Bool {
  @ledger.running[1..].any(account => account.stage.name == name)
}
