// A runner's errors at a glance: a bar for each stretch, which goes up if they were faster than
// they predicted, and down if they were slower.
import ../../share/course { Checkpoint, meters_before, total_meters }
import ../../share/scoring { Stretch }

// Every runner's strip has this scale, so that they can be compared.
const full_bar_seconds = 120

pub view ErrorStrip(course: [Checkpoint], run: [Stretch]) {
  live whole = F64(total_meters(course))

  <svg class="strip" viewBox="0 0 200 30" aria-hidden="true">
    <line x1="0" x2="200" y1="15" y2="15"/>
    for stretch in run key stretch.last {
      left = 200.0 * F64(meters_before(course, stretch.first)) / @whole
      right = 200.0 * F64(course[stretch.last].km.units) / @whole
      height = 15.0 * F64(min(stretch.difference().abs(), full_bar_seconds)) / F64(full_bar_seconds)
      is_fast = stretch.difference() < 0
      <rect
        class={if is_fast { "fast" } else { "slow" }}
        x={left.to_fixed(1)}
        y={(if is_fast { 15.0 - height } else { 15.0 }).to_fixed(1)}
        width={max(right - left - 1.5, 0.5).to_fixed(1)}
        height={height.to_fixed(1)}
      />
    }
  </svg>
}
