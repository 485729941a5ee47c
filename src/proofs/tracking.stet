// Terms that only the claims of the tracker's helpers use.
part of tracking

spec fn Tracker.has_same_notes(self, other: Tracker) -> Bool {
  @seen == other.seen
    and identical(@unanswered, other.unanswered)
    and identical(@restarted, other.restarted)
    and identical(@strays, other.strays)
}

spec fn Tracker.is_waiting_nearby(self, name: Str) -> Bool {
  @nearest_parent(name) is some(depth)
    and any stage in @ledger.running[depth].waiting { stage.name == name }
}
