// Counts the markers that fit nowhere, and so didn't change the accounts.
import ./markers { Marker }
import ./millis { Millis }

// How many different markers that name no stage are listed. Any others are only counted.
const max_listed_unknown = 100

pub data Stray { marker: Marker, reason: Reason }
pub data Sightings { first_at: Millis, count: Size }

pub table Reason  | message: Str {
  unknown         | "the plan has no such stage"
  already_running | "it was already running"
  already_over    | "it, or the stage around it, was already over"
  not_running     | "it wasn't running"
  too_early       | "the stage around it hadn't started"
}

pub type Strays {
  pub readonly listed: Map<Stray, Sightings> = Map(),
  pub readonly listed_unknown_count: Size = 0,
  pub readonly unlisted_count: Size = 0,  // of the markers that name no stage, and aren't listed
}
  // However many markers name no stage, only so many are kept.
  claim @listed.count((stray, _) => stray.reason == :unknown) == @listed_unknown_count <= 100

pub fn Strays.new() -> Strays { Strays {} }

pub fn Strays.count(edit self, stray: Stray, now: Millis) {
  if stray.reason == :unknown and not @listed.has(stray) {
    if @listed_unknown_count == max_listed_unknown {
      @unlisted_count += 1
      return
    }

    @listed_unknown_count += 1
  }

  @listed.get_or_insert(stray, Sightings { first_at: now, count: 0 }).count += 1
}
