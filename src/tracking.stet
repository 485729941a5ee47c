// Turns markers into nested stages, and makes the best of those that are missing or misplaced.
//
// `apply` places a marker in the accounts (tracking/placing), or else counts it as a stray. Either
// way, it may begin or end a repeat of a stage that's over (tracking/repeats). A marker that's too
// late for the accounts goes to `apply_late` (tracking/late), and `finish` ends the run
// (tracking/history).
import ./attempts { Attempts }
import ./ledgers { Ending, Ledger, Loan, Skip, Statement }
import ./markers { Kind, Marker }
import ./millis { Millis }
import ./stages { Stage }
import ./strays { Reason, Stray, Strays }

part tracking/placing, tracking/repeats, tracking/late, tracking/history
part tracking/terms, proofs/tracking

pub type Tracker {
  pub readonly ledger: Ledger,
  strays: Strays = Strays(),
  attempts: Attempts = Attempts(),
  last_ended: Map<Text, Stage> = Map(),  // for each name, the latest stage to end
  repeating: List<Stage> = [],           // the stages that are being run again, outermost first
  // From the first late marker on, what this tracker would be if those had come in time.
  ahead: Box<Tracker>? = none,
  pub readonly seen: ProofOnly<List<Marker>> = proof_only([]),
  unanswered: ProofOnly<SpecSet<Text>> = proof_only(SpecSet<Text>()),
}
  claim every ran in @ended() { is_backed_by(ran, @seen) and ran.ending != :cut_short }
  claim every depth in 1..@ledger.running.size {
    account = @ledger.running[depth]
    account.beginning != :announced or has_marker(@seen, :start, account.stage.name)
  }

  claim every name, stage in @last_ended {
    stage.name == name and is_over(@ended(), @ledger.skips, stage)
  }
  claim every stage in @repeating { is_over(@ended(), @ledger.skips, stage) }
  claim every ran in @ended() { @last_ended.has(ran.stage.name) }

  // A start marker with no end marker after it always leaves a trace.
  claim if has_distinct_paths(@ended(), @ledger.skips) {
    every name: Text {
      if @unanswered.has(name) { @has_trace(name) }
    }
  }

pub fn Tracker.new(root: Stage) -> Tracker { Tracker { ledger: Ledger(root) } }

pub fn Tracker.cutoff(self) -> Millis {
  claim result == @ledger.running[0].stage.budget - ledgers.promised(@ledger.running)

  @ledger.cutoff()
}

// Returns false if the run was out of time before `now`.
pub fn Tracker.advance(edit self, now: Millis) -> Bool {
  claim result
    == (now + ledgers.promised(old @ledger.running) <= old @ledger.running[0].stage.budget)
  claim if result { @ledger.now == now } else { ledgers.spare(@ledger.running) == 0 }
  claim old @ledger.now <= @ledger.now
  claim @ledger.now == min(now, old @ledger.now + ledgers.spare(old @ledger.running))
  claim @has_same_notes(old self)

  @ledger.advance(now)
  @ledger.now == now
}

pub fn Tracker.apply(edit self, marker: Marker) {
  // Only a stage's own end marker can make it complete.
  claim before Ledger.close(ledger, ending) {
    if ending == :announced {
      marker.kind == :end and ledger.running[ledger.depth()].stage.name == marker.name
    }
  }

  claim @seen == old @seen + [marker] and @ledger.now == old @ledger.now
  claim every name: Text {
    @unanswered.has(name)
      == if name == marker.name and marker.kind != :skip {
        marker.kind == :start
      } else {
        (old @unanswered).has(name)
      }
  }

  // No marker is dropped. It starts, ends or skips a stage of its name, or else it's counted as a
  // stray and leaves the accounts alone.
  claim (@has_placed(marker, old self) and identical(@strays, old @strays))
    or (@has_counted(marker, old self) and identical(@ledger, old @ledger))

  // Only a skip marker skips a stage. Outside a repeat, it does so whenever it can.
  claim marker.kind == :skip or @ledger.skips == old @ledger.skips
  claim if marker.kind == :skip
      and (old @repeating).is_empty()
      and (old self).can_skip(marker.name) {
    @has_just_skipped(marker.name, old self)
  }

  // It never starts or ends a stage, or touches a repeat.
  claim if marker.kind == :skip {
    @ledger.running.size == old @ledger.running.size
      and @ended() == old @ended()
      and @repeating == old @repeating
  }

  // A restart stays recorded until an end marker with that stage's name comes.
  claim every path in old @attempts.restarted {
    @attempts.restarted.has(path)
      or (marker.kind == :end and has_stage(old @ended(), old @ledger.skips, marker.name, path))
  }

  // One is recorded only for a stage that's over, and by a start marker with its name.
  claim every path in @attempts.restarted {
    (old @attempts.restarted).has(path)
      or (marker.kind == :start and has_stage(old @ended(), old @ledger.skips, marker.name, path))
  }

  @seen = proof_only(@seen + [marker])

  // The helpers have to keep the type's claims, so a start counts as unanswered only after them.
  if marker.kind != :skip { @unanswered = proof_only(@unanswered.without(marker.name)) }

  // A marker in a repeat is for a stage that's over, so it has no place in the accounts.
  is_in_repeat = @repeated_parent(marker) is not none
  is_placed = not is_in_repeat and @place(marker)
  why_ignored = if is_placed { none } else { some(@why_stray(marker)) }
  if why_ignored is some(reason) { @strays.count(Stray { marker, reason }, @ledger.now) }

  match effect_on_repeats(marker.kind, why_ignored, is_in_repeat) {
    :no_effect => {}
    :ends_them => @repeating.clear()
    :marks_attempt => @note_attempt(marker)
  }

  prove marker.kind != :start or @has_trace(marker.name)
  if marker.kind == :start { @unanswered = proof_only(@unanswered.with_key(marker.name)) }
}
