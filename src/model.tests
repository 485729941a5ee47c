// A slow, plain version of the rules in README.md and NOTES.md. It keeps the stages in one flat
// list, and passes time a millisecond at a time. It shares only the format of a time and the kinds
// of marker with the code.
import ./markers { Kind }
import ./millis { format }

const already_over = "it, or the stage around it, was already over"

pub type Ending = marked | unmarked | cut

// A stage, or the whole run.
pub data Node {
  name: Text,
  path: Text,
  parent: Size?,
  budget: Int,
  own_budget: Int,
  minimum: Int,
  has_start_marker: Bool = false,
  ending: Ending? = none,
  is_restarted: Bool = false,
  has_started_again: Bool = false,
  is_started_late: Bool = false,
  reserve: Int = 0,
  own: Int = 0,
  total: Int = 0,
  borrowed: Int = 0,
  lent: Int = 0,
}

// A line of the report. Its `count` is a loan's length, or how often a stray marker came.
type Note { at: Int, stage: Text, text: Text, count: Int = 0 }

// A Size here is a position in `nodes`, which is in the plan's order with the whole run first.
pub type Model {
  nodes: List<Node>,
  running: List<Size> = [0],
  started: List<Size> = [0],
  ended: List<Size> = [],
  skipped: List<Size> = [],
  repeating: List<Size> = [],
  pub readonly now: Int = 0,
  pub is_rest_unknown: Bool = false,
  happenings: List<Note> = [],
  problems: List<Note> = [],
  unknown: List<Text> = [],  // the kind and name of each listed marker that names no stage
  other_unknown: Int = 0,
}

pub fn Model.new(take nodes: List<Node>) -> Model {
  var model = Model { nodes }
  model.nodes[0].reserve = model.nodes[0].budget - model.promised_by(0)
  model
}

fn Model.all(self) -> List<Size> { List.filled_by(@nodes.size, at => Size(at)) }

fn Model.children(self, parent: Size) -> List<Size> {
  @all().filter(at => @nodes[at].parent == parent)
}

fn Model.waiting(self, parent: Size) -> List<Size> {
  @children(parent).filter(at => not @started.has(at) and not @skipped.has(at))
}

fn Model.promised_by(self, parent: Size) -> Int { @waiting(parent).sum(at => @nodes[at].minimum) }

fn Model.parent(self, at: Size) -> Size { @nodes[at].parent else panic("only the run has none") }

fn Model.innermost(self) -> Size { @running[@running.size - 1] }

fn Model.note(self, at: Size, text: Str) -> Note { Note { at: @now, stage: @nodes[at].path, text } }

// Lets a millisecond pass. Returns false if there's nothing left to borrow.
pub fn Model.tick(edit self) -> Bool {
  depth = @running.find_last_where(at => @nodes[at].reserve > 0) else return false
  (payer, worker) = (@running[depth], @innermost())
  @nodes[payer].reserve -= 1
  @nodes[worker].own += 1
  for at in @running { @nodes[at].total += 1 }
  for at in @running[depth + 1..] { @nodes[at].borrowed += 1 }
  if payer != worker {
    @nodes[payer].lent += 1
    loan = @note(worker, "from {@nodes[payer].path}")
    count(edit @happenings, loan, earlier => earlier.at + earlier.count == loan.at)
  }

  @now += 1
  true
}

// Adds one to the count of an earlier note that says the same, or else adds this note.
fn count(edit notes: List<Note>, note: Note, continues: fn(Note) -> Bool) {
  found = notes.find_where(
    earlier => earlier.stage == note.stage and earlier.text == note.text and continues(earlier)
  )
  if found is some(at) { notes[at].count += 1 } else { notes.push(Note { ..note, count: 1 }) }
}

fn Model.open(edit self, at: Size, has_start_marker: Bool) {
  parent = @parent(at)
  while @innermost() != parent { @close(:unmarked) }
  if @children(parent).last_where(other => other > at and @started.has(other)) is some(later) {
    @problems.push(@note(at, "out of order: it came after {@nodes[later].path}"))
  }

  if not has_start_marker {
    @problems.push(@note(at, "start marker missing, so it may have started sooner"))
  }

  var granted = @nodes[at].minimum
  while granted < @nodes[at].budget and @nodes[parent].reserve > 0 {
    granted += 1
    @nodes[parent].reserve -= 1
  }

  budget = @nodes[at].budget
  shortfall = if granted == budget { "" } else { " of its {format(budget)} budget" }
  @happenings.push(@note(at, "starts with {format(granted)}{shortfall}"))
  @nodes[at].reserve = granted - @promised_by(at)
  @nodes[at].has_start_marker = has_start_marker
  @running.push(at)
  @started.push(at)
  @repeating.clear()
}

fn Model.close(edit self, ending: Ending) {
  at = @running.pop() else panic("something is running")
  @nodes[at].ending = ending
  @ended.push(at)
  @repeating.clear()
  for child in @waiting(at) {
    if @is_overdue(child) and not @nodes[child].is_started_late {
      @problems.push(@note(child, "both markers missing, so it may not have run"))
    }
  }

  unused = @nodes[at].reserve + @promised_by(at)
  if at == 0 {
    @happenings.push(@note(at, "ends with {format(unused)} unspent"))
    return
  }

  @nodes[@parent(at)].reserve += unused
  after = "after {format(@nodes[at].total)}"
  refund = if unused == 0 { "" } else { ", and returns {format(unused)}" }
  @happenings.push(@note(at, match ending {
    :marked => "ends {after}{refund}"
    :unmarked => "is closed with no end marker {after}{refund}"
    :cut => "is cut short {after}"
  }))

  if ending == :unmarked {
    @problems.push(@note(at, "end marker missing, so it may not have finished"))
  }
}

// Whether a stage that never started should have.
fn Model.is_overdue(self, at: Size) -> Bool {
  parent = @parent(at)
  if not @started.has(parent) { return @is_overdue(parent) }
  @nodes[parent].ending != :cut
    or @children(parent).any(other => other > at and @started.has(other))
}

// The stage of this name whose parent is running and is furthest in.
fn Model.nearest(self, name: Str) -> Size? {
  @running.flat_map(at => @children(at)).last_where(at => @nodes[at].name == name)
}

// The stage and those around it that haven't started, outermost first.
fn Model.unstarted_chain(self, at: Size) -> List<Size> {
  if @started.has(at) { [] } else { @unstarted_chain(@parent(at)) + [at] }
}

// A child of this name, or else the first that's found inside a child.
fn Model.descendant(self, parent: Size, name: Str) -> Size? {
  children = @children(parent)
  (
    children.filter(at => @nodes[at].name == name)
      + children.filter_map(at => @descendant(at, name))
  ).first()
}

// The stage of this name inside those that are being run again.
fn Model.in_repeat(self, name: Str) -> Size? {
  child = @repeating.flat_map(at => @children(at)).last_where(at => @nodes[at].name == name)
  if child is not none or @nearest(name) is not none { return child }
  @repeating.filter_map(at => @descendant(at, name)).last()
}

// The stages from `outer` down to `inner`.
fn Model.chain(self, outer: Size, inner: Size) -> List<Size> {
  if inner == outer { [outer] } else { @chain(outer, @parent(inner)) + [inner] }
}

pub fn Model.apply(edit self, kind: Kind, name: Str) {
  match kind {
    :start => @start(name)
    :end => @end(name)
    :skip => @skip(name)
  }
}

// Whether it was skipped, or a stage around it was.
fn Model.is_skipped(self, at: Size) -> Bool { @chain(0, at).any(outer => @skipped.has(outer)) }

// The stages that a start marker would start, outermost first.
fn Model.chain_to_start(self, name: Str) -> List<Size>? {
  repeated = @in_repeat(name)
  candidates: List<Size> = if (repeated else @nearest(name)) is some(at) {
    [at]
  } else {
    @all().filter(at => @nodes[at].name == name)
  }

  chains = candidates.filter(at => not @is_skipped(at)).map(at => @unstarted_chain(at))
  for parent in reverse @running {
    chain =
      chains.first_where(each => each.first() is some(top) and @parent(top) == parent) else continue
    return chain
  }

  none
}

fn Model.why_not_start(self, name: Str) -> Text {
  if @running.any(at => @nodes[at].name == name) { "it was already running" } else { already_over }
}

fn Model.start(edit self, name: Str) {
  chain = @chain_to_start(name) else return @ignore("start", name, @why_not_start(name))
  for at in chain { @open(at, at == chain.last()) }
}

fn Model.skip(edit self, name: Str) {
  chain = @chain_to_start(name) else return @count_stray("skip", name, @why_not_start(name))
  [at] = chain else return @count_stray("skip", name, "the stage around it hadn't started")
  minimum = @nodes[at].minimum
  @nodes[@parent(at)].reserve += minimum
  @skipped.push(at)
  @happenings.push(
    @note(at, if minimum == 0 { "is skipped" } else { "is skipped, and returns {format(minimum)}" })
  )
}

fn Model.end(edit self, name: Str) {
  is_running = @running.any(at => @nodes[at].name == name)
  if @repeating.any(at => @nodes[at].name == name)
      or (not is_running and @in_repeat(name) is not none) {
    return @ignore("end", name, "it wasn't running")
  }

  if not is_running {
    child = @waiting(@innermost()).first_where(at => @nodes[at].name == name)
      else return @ignore("end", name, "it wasn't running")
    @open(child, false)
  }

  while @nodes[@innermost()].name != name { @close(:unmarked) }
  @close(:marked)
}

fn Model.has_stage(self, name: Str) -> Bool { @nodes.any(node => node.name == name) }

fn Model.count_stray(edit self, kind: Str, name: Str, reason: Str) {
  why = if @has_stage(name) { reason } else { "the plan has no such stage" }
  if not @has_stage(name) and not @unknown.has("{kind} {name}") {
    if @unknown.size == 100 {
      @other_unknown += 1
      return
    }

    @unknown.push("{kind} {name}")
  }

  count(
    edit @problems,
    Note { at: @now, stage: name, text: "{kind} marker ignored: {why}" },
    _ => true,
  )
}

fn Model.ignore(edit self, kind: Str, name: Str, reason: Str) {
  @count_stray(kind, name, reason)
  repeated = @in_repeat(name)
  meant = repeated
    else @nearest(name)
    else @ended.last_where(at => @nodes[at].name == name)
    else @all().first_where(at => @nodes[at].name == name and @is_skipped(at))
    else return
  if kind == "start" and @running.has(meant) { @repeating.clear() }
  if repeated is none and not @ended.has(meant) and not @is_skipped(meant) { return }

  @nodes[meant].is_restarted = kind == "start" and (@ended.has(meant) or @is_skipped(meant))
  if kind == "start" {
    @nodes[meant].has_started_again = true
    @repeating = @chain(if repeated is none { meant } else { @repeating[0] }, meant)
  } else if @repeating.has(meant) {
    @repeating.retain(at => at < meant)
  }
}

// Of the markers that come during a stop, only one that starts or restarts a stage leaves any
// trace.
pub fn Model.note_late(edit self, markers: [(Kind, Text)]) {
  var ahead = copy self
  for (kind, name) in markers {
    if kind == :skip { continue }
    is_start = kind == :start
    earlier = ahead.started.size
    ahead.apply(kind, name)
    for opened in ahead.started[earlier..] { @nodes[opened].is_started_late = is_start }

    at = ahead.repeating.last() else continue
    is_over = @is_skipped(at) or @chain(0, at).any(outer => @ended.has(outer))
    if is_start and @nodes[at].name == name and is_over {
      @count_stray("start", name, already_over)
      @nodes[at].is_restarted = @ended.has(at) or @is_skipped(at)
    }
  }
}

pub fn Model.finish(edit self, has_succeeded: Bool) {
  while not @running.is_empty() {
    @close(if has_succeeded { :unmarked } else { :cut })
  }
}

// In the lines that follow, a | stands for the gap between two columns.
pub fn Model.timeline(self) -> List<Text> {
  @happenings.map(note => {
    loan = if note.count == 0 { "" } else { "borrows {format(note.count)} " }
    "{format(note.at)}|{note.stage}|{loan}{note.text}"
  })
}

pub fn Model.marker_problems(self) -> List<Text> {
  var lines = @problems.map(problem => {
    repeats = if problem.count > 1 { " {problem.count} times" } else { "" }
    letters = problem.stage.char_list().map(char => "{char}")
    is_cut = problem.text.ends_with("no such stage") and letters.size > 80
    name = (if is_cut { letters[..80] + ["..."] } else { letters }).join("")
    "{format(problem.at)}|{name}|{problem.text.replace("ignored", "ignored{repeats}")}"
  })

  if @other_unknown > 0 {
    lines.push("Other markers that name no stage: {@other_unknown}")
  }

  lines
}

// The rows of the table, without the chart.
pub fn Model.rows(self, run_result: Str) -> List<Text> {
  @all().map(at => {
    node = @nodes[at]
    start = if at == 0 { "the run|{run_result}" } else { "{node.name}|{@result(at)}" }
    times: List<Text> = [
      format(node.own),
      dash_if_zero(@children(at).sum(child => @nodes[child].total)),
      format(node.total),
      dash_if_zero(node.borrowed),
      dash_if_zero(node.lent),
    ]
    "{start}|{format(node.budget)}{if @started.has(at) { "|{times.join("|")}" } else { "" }}"
  })
}

fn dash_if_zero(length: Int) -> Text {
  if length == 0 { "-" } else { format(length) }
}

fn Model.result(self, at: Size) -> Text {
  node = @nodes[at]
  if node.is_restarted { return "RESTARTED" }
  if @is_skipped(at) {
    return if node.has_started_again { "ran anyway" } else { "skipped" }
  }

  if node.is_started_late { return "STARTED LATE" }
  match node.ending {
    none => if @is_overdue(at) {
      "no markers"
    } else if @is_rest_unknown {
      "unknown"
    } else {
      "not reached"
    }
    some(:cut) => "CUT SHORT"
    some(:marked) => if node.has_start_marker { "complete" } else { "no start marker" }
    some(:unmarked) => if node.has_start_marker { "no end marker" } else { "no markers" }
  }
}

pub fn Model.verdict(self, headline: Str, is_out_of_time: Bool) -> List<Text> {
  cut = @ended.filter(at => @nodes[at].ending == :cut)
  place = if cut.size > 1 { " in {@nodes[cut[0]].path}" } else { "" }
  end = if @is_rest_unknown { ", so the rest is unknown." } else { "." }
  var lines: List<Text> = [
    "{headline}{place} after {format(@now)} of {format(@nodes[0].budget)}{end}",
  ]
  owed = cut.flat_map(at => @waiting(at)).map(at => @nodes[at]).filter(node => node.minimum > 0)
  if is_out_of_time and not owed.is_empty() {
    promises = owed.map(node => "{node.path} ({format(node.minimum)})").join(", ")
    lines.push("The other {format(owed.sum(node => node.minimum))} was promised to {promises}.")
  }

  slow = @started
    .map(at => @nodes[at])
    .filter(node => node.own > node.own_budget)
    .sorted_by(node => node.own_budget - node.own)
  var blamed: Node? = none
  if is_out_of_time {
    stopped = @nodes[cut[0]]
    suspects = slow.filter(node => node.own - node.own_budget >= stopped.own.ceil_div(100))
    blamed = (suspects + [stopped])[0]
  }

  if blamed is some(node) { lines.push("Used up the deadline: {own_work(node)}") }
  for node in slow {
    if node.total > node.budget and blamed?.path != node.path {
      lines.push("Over budget: {own_work(node)}")
    }
  }

  lines
}

fn own_work(node: Node) -> Text {
  ending: Text = if node.own > node.own_budget {
    "{format(node.own - node.own_budget)} more than planned"
  } else {
    "and wasn't finished"
  }

  "{node.path}, whose own work took {format(node.own)}, {ending}."
}
