// Where a race has got to.
pub table Phase | label: Str {
  entering      | "Entries open"
  running       | "Under way"
  final         | "Final results"
  called_off    | "Called off"
}

pub fn Phase.has_started(self) -> Bool { self is :running | :final }
