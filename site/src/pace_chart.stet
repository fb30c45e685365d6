// Charts a runner's predicted pace against their real one. Pace times distance is time, so the area
// between the two lines is their total error.
import ../../share/clock { Seconds, clock_text }
import ../../share/course { Checkpoint }
import ../../share/scoring { Stretch }
import ./pace_plot { Marker, Step, label_width }
import ./wording { signed_text }

pub view PaceChart(course: [Checkpoint], predicted: [Seconds?], run: [Stretch]) {
  live plot = pace_plot.plot(course, predicted, run)

  <figure class="chart">
    <div class="axis-name muted">"Minutes a kilometer, with faster at the top"</div>
    <svg role="img" aria-label="Pace along the course">
      for gridline in @plot.gridlines {
        y = percent(gridline.y)
        <line class="grid" x1="0" x2="100%" y1={y} y2={y}/>
        <text class="pace-label" x="-8" y={y} dy="0.35em">{clock_text(gridline.pace)}</text>
      }
      for marker in @plot.markers { <MarkerLine marker={marker}/> }
      for step in @plot.steps { <Gap step={step}/> }
      for i, step in @plot.steps {
        <StepLines step={step} next={@plot.steps.get(i + 1)}/>
      }
    </svg>
    <div class="axis-name across muted">"Kilometers"</div>
    if not run.is_empty() {
      <figcaption class="legend muted">
        <span class="key line-key dashed">"Predicted"</span>
        <span class="key line-key">"Real pace"</span>
        <span class="key fast">"Too fast"</span>
        <span class="key slow">"Too slow"</span>
        <span>"The shaded area is the total error."</span>
      </figcaption>
    }
  </figure>
}

fn percent(position: F64) -> Text { "{position.to_fixed(1)}%" }

view MarkerLine(marker: Marker) {
  live x = percent(marker.x)
  live km = (F64(marker.meters) / 1000.0).to_fixed(1)

  <line class="grid" class.missed={marker.is_missed} x1={@x} x2={@x} y1="0" y2="100%"/>
  if marker.is_missed and marker.has_label {
    <text class="missed-label" x={@x} y="-5">"missed"</text>
  }
  if marker.has_label {
    <text class="km-label" x={@x} y="100%" dy="1.4em">{@km.strip_suffix(".0") else @km}</text>
  }
}

// Shades a stretch's error, and writes it on the far side of the real pace.
view Gap(step: Step) {
  actual_y = step.actual_y else return
  is_fast = step.difference < 0

  <g class.fast={is_fast} class.slow={step.difference > 0}>
    <rect
      x={percent(step.left)}
      y={percent(min(actual_y, step.predicted_y))}
      width={percent(step.right - step.left)}
      height={percent((actual_y - step.predicted_y).abs())}
    />
    if step.right - step.left >= label_width {
      <text
        class="error-label"
        x={percent((step.left + step.right) / 2.0)}
        y={percent(actual_y)}
        dy={if is_fast { "-0.5em" } else { "1.25em" }}
      >
        {signed_text(step.difference)}
      </text>
    }
  </g>
}

// Draws both paces across a step, and joins each to the next step's.
view StepLines(step: Step, next: Step?) {
  live left = percent(step.left)
  live right = percent(step.right)
  live predicted_y = percent(step.predicted_y)

  <line class="predicted level" x1={@left} x2={@right} y1={@predicted_y} y2={@predicted_y}/>
  if next is some(after) and after.left == step.right {
    <line
      class="predicted"
      x1={@right}
      x2={@right}
      y1={@predicted_y}
      y2={percent(after.predicted_y)}
    />
  }
  if step.actual_y is some(y) {
    <line class="actual level" x1={@left} x2={@right} y1={percent(y)} y2={percent(y)}/>
    if next?.actual_y is some(next_y) {
      <line class="actual" x1={@right} x2={@right} y1={percent(y)} y2={percent(next_y)}/>
    }
  }
}
