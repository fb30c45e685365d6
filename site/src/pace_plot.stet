// Works out where things go on a pace chart. Positions are percentages, from the left and from the
// top. Distance runs across, and a faster pace is higher up.
import ../../share/clock { Seconds }
import ../../share/course { Checkpoint, stretch_meters, total_meters }
import ../../share/scoring { Stretch }

// A stretch that has been run, or a section that so far has only a prediction.
pub data Step {
  key last: Int,
  left: F64,
  right: F64,
  predicted_y: F64,
  actual_y: F64?,
  difference: Int,
}

pub data Gridline { key pace: Int, y: F64 }

pub data Marker { key meters: Int, x: F64, is_missed: Bool, has_label: Bool }

pub data Plot { steps: List<Step> = [], gridlines: List<Gridline> = [], markers: List<Marker> = [] }

// A step before it's placed. Its paces are in seconds for each kilometer.
data Paces { first: Int, last: Int, predicted: F64, actual: F64?, difference: Int }

// The paces at the top and the bottom of the chart, and how far apart its gridlines are.
data Scale { fastest: Int, slowest: Int, gap: Int }

// Labels that are closer than this, in percent, would overlap on a phone.
pub const label_width = 9.0

// Sections that have no prediction yet are left out.
pub fn plot(course: [Checkpoint], predicted: [Seconds?], run: [Stretch]) -> Plot {
  paces = paces_of(course, predicted, run)
  scale = scale_for(paces) else return Plot {}
  steps = paces.map(it => Step {
    last: it.last,
    left: if it.first == 0 { 0.0 } else { x_of(course, it.first - 1) },
    right: x_of(course, it.last),
    predicted_y: scale.y_of(it.predicted),
    actual_y: it.actual.map(pace => scale.y_of(pace)),
    difference: it.difference,
  })

  Plot { steps, gridlines: scale.gridlines(), markers: markers(course, run) }
}

fn paces_of(course: [Checkpoint], predicted: [Seconds?], run: [Stretch]) -> List<Paces> {
  var paces = run.map(stretch => {
    Stretch { first, last, .. } = stretch
    km = F64(stretch_meters(course, first, last)) / 1000.0
    (planned, actual) = (F64(stretch.predicted) / km, F64(stretch.actual) / km)
    Paces { first, last, predicted: planned, actual, difference: stretch.difference() }
  })

  first_unrun = run.last().map(stretch => stretch.last + 1) else 0
  for i in first_unrun..min(course.size, predicted.size) {
    seconds = predicted[i] else continue
    km = F64(stretch_meters(course, i, i)) / 1000.0
    paces.push(Paces {
      first: i,
      last: i,
      predicted: F64(seconds) / km,
      actual: none,
      difference: 0,
    })
  }

  paces
}

const round_gaps: [Int] = [5, 10, 15, 30, 60, 120, 300, 600, 1800]

fn scale_for(paces: [Paces]) -> Scale? {
  all = paces.flat_map(it => [it.predicted, it.actual else it.predicted].list())
  whole = all.map(pace => pace.round().to_int() else panic("a pace is finite"))
  (low, high) = (try whole.min(), try whole.max())
  gap = round_gaps.first_where(it => high - low <= 4 * it)
    else (high - low).ceil_div(4 * 3600) * 3600

  // Half a gap is left clear at each end, for the labels.
  fastest = max(0, (low - gap / 2).floor_div(gap) * gap)
  Scale { fastest, slowest: (high + gap / 2).ceil_div(gap) * gap, gap }
}

fn Scale.y_of(self, pace: F64) -> F64 { 100.0 * (pace - F64(@fastest)) / F64(@slowest - @fastest) }

fn Scale.gridlines(self) -> List<Gridline> {
  List.filled_by((@slowest - @fastest) / @gap + 1, i => {
    pace = @fastest + i * @gap
    Gridline { pace, y: @y_of(F64(pace)) }
  })
}

fn x_of(course: [Checkpoint], checkpoint: Int) -> F64 {
  100.0 * F64(course[checkpoint].km.units) / F64(total_meters(course))
}

// This goes back from the finish, so that the finish always has a label.
fn markers(course: [Checkpoint], run: [Stretch]) -> List<Marker> {
  var found = List<Marker>(), labeled_x = 100.0 + 2.0 * label_width
  for i in reverse 0..course.size {
    x = x_of(course, i)
    has_label = labeled_x - x >= label_width
    if has_label { labeled_x = x }
    is_missed = run.any(stretch => stretch.first <= i < stretch.last)
    found.push(Marker { meters: course[i].km.units, x, is_missed, has_label })
  }

  found.reversed()
}
