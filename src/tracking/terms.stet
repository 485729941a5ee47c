// The terms that the claims on a Tracker and a History are written in. None of this runs.
part of tracking

// Each marker that the stage is recorded to have had really came.
pub spec fn is_backed_by(ran: Statement, seen: [Marker]) -> Bool {
  (ran.beginning != :announced or has_marker(seen, :start, ran.stage.name))
    and (ran.ending != :announced or has_marker(seen, :end, ran.stage.name))
}

pub spec fn has_marker(seen: [Marker], kind: Kind, name: Str) -> Bool {
  seen.count(marker => marker.kind == kind and marker.name == name) > 0
}

// If any stage of this name has ended or been skipped, one of them lacks its end marker or has a
// restart recorded.
pub spec fn shows_unfinished(
  all: [Statement],
  skips: [Skip],
  restarted: Set<Text>,
  name: Str,
) -> Bool {
  ((every ran in all { ran.stage.name != name })
      and every skip in skips { not stages.has_name(skip.stage, name) })
    or is_marked_unfinished(all, skips, restarted, name)
}

pub spec fn is_marked_unfinished(
  all: [Statement],
  skips: [Skip],
  restarted: Set<Text>,
  name: Str,
) -> Bool {
  (any ran in all { ran.stage.name == name and ran.ending != :announced })
    or any path in restarted { has_stage(all, skips, name, path) }
}

// Restarts are recorded by path. `plans.parse` refuses a plan in which this could be false.
pub spec fn has_distinct_paths(all: [Statement], skips: [Skip]) -> Bool {
  every one: Stage, other: Stage {
    if is_over(all, skips, one) and is_over(all, skips, other) and one.path == other.path {
      one.name == other.name
    }
  }
}

pub spec fn has_stage(all: [Statement], skips: [Skip], name: Str, path: Str) -> Bool {
  any stage: Stage {
    is_over(all, skips, stage) and stage.name == name and stage.path == path
  }
}

// A stage is over once it, or a stage around it, has ended or been skipped.
pub spec fn is_over(all: [Statement], skips: [Skip], stage: Stage) -> Bool {
  (any ran in all { stages.encloses(ran.stage, stage) })
    or any skip in skips { stages.encloses(skip.stage, stage) }
}

spec fn Tracker.ended(self) -> [Statement] { ledgers.ended(@ledger.running) }

// A stage that's still waiting could yet be skipped.
spec fn Tracker.has_trace(self, name: Str) -> Bool {
  @has_running(name)
    or is_marked_unfinished(@ended(), @ledger.skips, @attempts.restarted, name)
    or (shows_unfinished(@ended(), @ledger.skips, @attempts.restarted, name)
      and not @has_waiting(name))
}

spec fn Tracker.has_waiting(self, name: Str) -> Bool { ledgers.has_waiting(@ledger.running, name) }

spec fn Tracker.has_running(self, name: Str) -> Bool {
  any depth in 1..@ledger.running.size { @ledger.running[depth].stage.name == name }
}

spec fn Tracker.has_placed(self, marker: Marker, earlier: Tracker) -> Bool {
  match marker.kind {
    :start => @has_just_started(marker.name)
    :end => @has_just_ended(marker.name, earlier)
    :skip => @has_just_skipped(marker.name, earlier)
  }
}

spec fn Tracker.has_just_started(self, name: Str) -> Bool {
  any account in @ledger.running {
    account.stage.name == name
      and account.beginning == :announced
      and account.started_at == @ledger.now
  }
}

spec fn Tracker.has_just_ended(self, name: Str, earlier: Tracker) -> Bool {
  @ended().size > earlier.ended().size
    and @ended().last() is some(ran)
    and ran.stage.name == name
    and ran.ending == :announced
}

spec fn Tracker.has_just_skipped(self, name: Str, earlier: Tracker) -> Bool {
  @ledger.skips.last() is some(skip)
    and @ledger.skips == earlier.ledger.skips + [skip]
    and skip.stage.name == name
    and skip.at == @ledger.now
    and ledgers.promised(@ledger.running)
      == ledgers.promised(earlier.ledger.running) - skip.stage.minimum
}

// A running stage has a waiting child of this name, and none further in has a child of that name.
spec fn Tracker.can_skip(self, name: Str) -> Bool {
  any depth, account in @ledger.running {
    (any stage in account.waiting { stage.name == name })
      and every inner in depth + 1..@ledger.running.size {
        every child in @ledger.running[inner].stage.children { child.name != name }
      }
  }
}

// One of the marker's counts has gone up by one, and no other count has changed. It's unlisted just
// if it names no stage, and isn't among the first 100 that don't.
spec fn Tracker.has_counted(self, marker: Marker, earlier: Tracker) -> Bool {
  counted = Stray { marker, reason: earlier.why_stray(marker) }
  is_unlisted = not stages.has_name(earlier.ledger.running[0].stage, marker.name)
    and not earlier.strays.listed.has(counted)
    and earlier.strays.listed_unknown_count == 100
  @strays.unlisted_count == earlier.strays.unlisted_count + (if is_unlisted { 1 } else { 0 })
    and every stray: Stray {
      (@strays.listed.get(stray)?.count else 0)
        == (earlier.strays.listed.get(stray)?.count else 0)
          + if stray == counted and not is_unlisted { 1 } else { 0 }
    }
}
