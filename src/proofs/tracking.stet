// Terms and facts that only the proofs of the tracker's helpers use.
part of tracking

spec fn Tracker.has_same_notes(self, other: Tracker) -> Bool {
  @seen == other.seen
    and identical(@unanswered, other.unanswered)
    and identical(@restarted, other.restarted)
    and identical(@strays, other.strays)
    and @unlisted_count == other.unlisted_count
}

spec fn Tracker.is_waiting_nearby(self, name: Str) -> Bool {
  @nearest_parent(name) is some(depth)
    and any stage in @ledger.running[depth].waiting { stage.name == name }
}

proof fn inner_stages_are_over(all: [Statement], skips: [Skip], outer: Stage) {
  require is_over(all, skips, outer)
  claim every inner: Stage {
    if stages.encloses(outer, inner) { is_over(all, skips, inner) }
  }

  prove every ran in all {
    every inner: Stage {
      if stages.encloses(ran.stage, outer) and stages.encloses(outer, inner) {
        stages.encloses(ran.stage, inner)
      }
    }
  } by {
    enclosing_is_transitive(ran.stage, outer, inner)
  }
}

proof fn enclosing_is_transitive(outer: Stage, middle: Stage, inner: Stage) {
  require stages.encloses(outer, middle) and stages.encloses(middle, inner)
  claim stages.encloses(outer, inner)

  prove every child in outer.children {
    if stages.encloses(child, middle) { stages.encloses(child, inner) }
  } by {
    enclosing_is_transitive(child, middle, inner)
  }
}
