// Where a race has got to. It's `starting` from its start time until the server has saved that it
// has started, which normally takes a moment. Its predictions are then locked, but not yet shown.
pub table Phase | label: Str {
  entering      | "Entries open"
  starting      | "Under way"
  running       | "Under way"
  final         | "Final results"
  called_off    | "Called off"
}

pub fn Phase.has_started(self) -> Bool { self is :running | :final }

pub fn Phase.is_under_way(self) -> Bool { self is :starting | :running }

// Where a race that was last heard of in this phase has got to, unless someone has changed it
// since.
pub fn Phase.as_of(self, now: Moment, starts_at: Moment) -> Phase {
  if self is :entering and now >= starts_at { :starting } else { self }
}
