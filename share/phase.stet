// Where a race has got to.
pub table Phase | label: Str {
  entering      | "Entries open"
  running       | "Under way"
  final         | "Final results"
  called_off    | "Called off"
}

pub fn Phase.has_started(self) -> Bool { self is :running | :final }

// Where a race that was last heard of in this phase has got to, unless someone has changed it
// since.
pub fn Phase.as_of(self, now: Moment, starts_at: Moment) -> Phase {
  if self is :entering and now >= starts_at { :running } else { self }
}
