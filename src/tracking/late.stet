// Follows the markers that come too late to change the accounts.
part of tracking

pub fn Tracker.has_had_late_marker(self) -> Bool { @ahead is not none }

// A late marker can't change the accounts, but a start or a restart is noted.
pub fn Tracker.apply_late(edit self, marker: Marker) {
  claim identical(@ledger, old @ledger) and @seen == old @seen
  claim if marker.kind == :skip {
    identical(self, Tracker { ..old self, ahead: @ahead })
      and @ahead is some(copied)
      and identical(copied, old @ahead else Box.of(old self))
  }

  var ahead = @ahead.take() else Box.of(self)

  // A late skip is kept even from the copy, or it would hide a late start of its stage.
  if marker.kind != :skip { @follow_ahead(marker, edit ahead.value) }
  @ahead = ahead
}

// Applies the marker to `ahead`, and notes what it started or restarted there.
fn Tracker.follow_ahead(edit self, marker: Marker, edit ahead: Tracker) {
  proved require marker.kind != :skip
  claim identical(@ledger, old @ledger)
  claim every path in old @attempts.restarted { @attempts.restarted.has(path) }
  claim every path in @attempts.restarted {
    (old @attempts.restarted).has(path)
      or (marker.kind == :start and has_stage(@ended(), @ledger.skips, marker.name, path))
  }

  // A stage is noted as started late just if it would now be running and isn't, and it stays noted.
  claim every path: Text {
    @attempts.started_late.has(path)
      == ((old @attempts.started_late).has(path)
        or (ahead.is_inside(path) and not @is_inside(path)))
  }

  ahead.apply(marker)
  for done, account in ahead.ledger.running {
    invariant every path: Text {
      @attempts.started_late.has(path)
        == ((old @attempts.started_late).has(path)
          or (ahead.ledger.running[..done].any(each => each.stage.path == path)
            and not @is_inside(path)))
    }

    if not @is_inside(account.stage.path) { @attempts.note_late_start(account.stage.path) }
  }

  stage = ahead.repeating.last() else return
  if marker.kind == :start and stage.name == marker.name and @is_done_with(stage) {
    @strays.count(Stray { marker, reason: :already_over }, @ledger.now)
    @set_restarted(stage, true)
  }
}

fn Tracker.is_inside(self, path: Str) -> Bool {
  @ledger.running.any(account => account.stage.path == path)
}

fn Tracker.is_done_with(self, stage: Stage) -> Bool {
  claim if result { is_over(@ended(), @ledger.skips, stage) }

  if is_skipped(@ledger.skips, stage) { return true }
  depth = @ledger.running.find_where(
    account => account.finished.any(ran => stages.encloses(ran.stage, stage))
  ) else return false
  proof ledgers.finished_have_ended(@ledger.running, depth)
  true
}
