// Terms and facts that only the proofs of the tracker's helpers use.
part of tracking

spec fn Tracker.has_same_notes(self, other: Tracker) -> Bool {
  @seen == other.seen
    and identical(@unanswered, other.unanswered)
    and identical(@attempts, other.attempts)
    and identical(@strays, other.strays)
}

spec fn Tracker.can_start(self, name: Str) -> Bool {
  depth = @nearest_parent(name) else return @has_waiting(name)
  any stage in @ledger.running[depth].waiting { stage.name == name }
}

proof fn skipped_names_are_in_the_plan(ledger: Ledger, name: Text) {
  claim every skip in ledger.skips {
    if stages.has_name(skip.stage, name) {
      any inner: Stage {
        inner.name == name
          and stages.encloses(skip.stage, inner)
          and stages.encloses(ledger.running[0].stage, inner)
      }
    }
  } by {
    name_is_enclosed(ledger.running[0].stage, skip.stage, name)
  }
}

proof fn name_is_enclosed(root: Stage, outer: Stage, name: Text) {
  require stages.encloses(root, outer) and stages.has_name(outer, name)
  claim any inner: Stage {
    inner.name == name and stages.encloses(outer, inner) and stages.encloses(root, inner)
  }

  if outer.name != name and outer.children.first_where(each => each.includes(name)) is some(child) {
    stages.enclosing_is_transitive(root, outer, child)
    name_is_enclosed(root, child, name)
  }
}

proof fn inner_stages_are_over(all: [Statement], skips: [Skip], outer: Stage) {
  require is_over(all, skips, outer)
  claim every inner: Stage {
    if stages.encloses(outer, inner) { is_over(all, skips, inner) }
  }

  prove every ran in all {
    every inner: Stage {
      if stages.encloses(ran.stage, outer) and stages.encloses(outer, inner) {
        stages.encloses(ran.stage, inner)
      }
    }
  } by {
    stages.enclosing_is_transitive(ran.stage, outer, inner)
  }
}
