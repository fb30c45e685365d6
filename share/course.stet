// A course is a list of checkpoints, and the last one is the finish. Section i is the stretch that
// ends at checkpoint i.
import ./clock { Seconds }

pub type Km = Decimal(3)

// A form shows the message that follows each `where`.
pub type Distance = Km where 0 < it <= 250, "Enter a distance of up to 250 km."

pub type CheckpointName = Text
  where not it.is_blank() and it.char_count() <= 30, "Name it, in up to 30 characters."

// `km` is how far it is from the start.
pub data Checkpoint { name: CheckpointName, km: Distance }

// This leaves room for a checkpoint at every kilometer of a marathon.
pub const max_checkpoints = 50

pub type Course = List<Checkpoint> where 1 <= it.size <= max_checkpoints and runs_forward(it)

pub fn runs_forward(checkpoints: [Checkpoint]) -> Bool {
  for i in 1..checkpoints.size {
    if checkpoints[i - 1].km >= checkpoints[i].km { return false }
  }

  true
}

pub fn same_distances(one: [Checkpoint], other: [Checkpoint]) -> Bool {
  claim result == (one.size == other.size and every i in 0..one.size { one[i].km == other[i].km })

  one.map(checkpoint => checkpoint.km) == other.map(checkpoint => checkpoint.km)
}

pub fn total_meters(checkpoints: [Checkpoint]) -> Int { checkpoints.last()?.km.units else 0 }

pub fn meters_before(checkpoints: [Checkpoint], section: Int) -> Int {
  if section == 0 { 0 } else { checkpoints[section - 1].km.units }
}

// The meters at which a section begins and ends. It's the same section in any course that has
// these.
pub fn section_span(checkpoints: [Checkpoint], section: Int) -> (Int, Int) {
  (meters_before(checkpoints, section), checkpoints[section].km.units)
}

pub fn section_meters(checkpoints: [Checkpoint], section: Int) -> Int {
  stretch_meters(checkpoints, section, section)
}

// The length of the sections from `first` through `last`.
pub fn stretch_meters(checkpoints: [Checkpoint], first: Int, last: Int) -> Int {
  checkpoints[last].km.units - meters_before(checkpoints, first)
}

// Names the sections from `first` through `last` by where they begin and end.
pub fn stretch_name(checkpoints: [Checkpoint], first: Int, last: Int) -> Text {
  from: Text = if first == 0 { "Start" } else { checkpoints[first - 1].name }
  "{from} → {checkpoints[last].name}"
}

// Shares a finish time among the sections by their lengths. Rounding each checkpoint's time, and
// not each section's, makes them add up exactly.
pub fn split_evenly(checkpoints: [Checkpoint], finish: Seconds) -> List<Int> {
  claim result.size == checkpoints.size
  claim if checkpoints.size > 0 { result.sum() == finish }

  // Each section is less than a second from its exact share, so none takes the others' time.
  claim every i in 0..checkpoints.size {
    length = checkpoints[i].km.units - if i == 0 { 0 } else { checkpoints[i - 1].km.units }
    distance = checkpoints[checkpoints.size - 1].km.units
    (result[i] * distance - finish * length).abs() < distance
  }

  whole = total_meters(checkpoints)
  var sections = List<Int>(), previous = 0
  for done, checkpoint in checkpoints {
    invariant sections.sum() == previous and sections.size == done
    invariant previous
      == if done == 0 {
        0
      } else {
        (finish * checkpoints[done - 1].km.units + whole / 2) / whole
      }

    due = (finish * checkpoint.km.units + whole / 2) / whole
    sections.push(due - previous)
    previous = due
  }

  sections
}

pub fn km_text(meters: Int) -> Text {
  var text = "{Km.units(meters)}"
  while text.ends_with("0") { text.truncate(text.size - 1) }
  "{text.strip_suffix(".") else text} km"
}

expect km_text(42_195) == "42.195 km"
expect km_text(21_100) == "21.1 km"
expect km_text(10_000) == "10 km"
expect km_text(50) == "0.05 km"
