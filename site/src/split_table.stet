// A runner's times, section by section, so that anyone can check the score by hand.
import fields
import extra/data_table
import ../../share/clock { Seconds, clock_text, pace_text }
import ../../share/course { Checkpoint, stretch_meters, stretch_name, total_meters }
import ../../share/scoring { Stretch }
import ../../src/results { Standing }
import ./wording { signed_text }

data Split {
  id: Int,
  name: Text,
  note: Text = "",
  predicted: Text,
  actual: Text = "–",
  error: Text = "–",
  pace: Text = "–",
  passed_at: Text = "–",
  is_total: Bool = false,
}

Split is fields.Fields

pub view SplitTable(course: [Checkpoint], predicted: [Seconds], standing: Standing) {
  live rows = splits(course, predicted, standing)
  live one_page = data_table.Query { page_size: @rows.size }
  live table = data_table.table(@rows, split => "{split.id}", columns(), @one_page)

  <data_table.Table table={@table} label="Sections" cards={false} class="splits pin-first">
    view cell(split, field) {
      <span class.total={split.is_total}>{@table.cell_text(split, field)}</span>
      if field == "name" and not split.note.is_empty() {
        <small class="note warning">{split.note}</small>
      }
    }
  </data_table.Table>
}

fn columns() -> List<data_table.Column> {
  [
    data_table.column("name", "Section", sortable: false, cell_class: "wrap"),
    number_column("predicted", "Predicted"),
    number_column("actual", "Ran"),
    number_column("error", "Error"),
    number_column("pace", "Real pace"),
    number_column("passed_at", "Race clock"),
  ]
}

fn number_column(field: Str, label: Str) -> data_table.Column {
  data_table.column(field, label, sortable: false, numeric: true)
}

// Lists what has been run, and then either what's still ahead or the totals.
fn splits(course: [Checkpoint], predicted: [Seconds], standing: Standing) -> List<Split> {
  var rows = List<Split>(), passed_at = standing.start, next = 0
  for stretch in standing.stretches {
    passed_at += stretch.actual
    next = stretch.last + 1
    rows.push(run_split(course, stretch, passed_at))
  }

  for i in next..course.size {
    rows.push(Split {
      id: i,
      name: stretch_name(course, i, i),
      predicted: clock_text(predicted[i]),
    })
  }

  if standing.finish is some(finish) {
    rows.push(Split {
      id: course.size,
      name: "Total",
      predicted: clock_text(standing.predicted_finish),
      actual: clock_text(finish),
      error: clock_text(scoring.total_error(standing.stretches)),
      pace: pace_text(finish, total_meters(course)),
      passed_at: "",
      is_total: true,
    })
  }

  rows
}

fn run_split(course: [Checkpoint], stretch: Stretch, passed_at: Int) -> Split {
  Stretch { first, last, predicted, actual } = stretch
  missed = course[first..last].map(checkpoint => Text(checkpoint.name))
  Split {
    id: last,
    name: stretch_name(course, first, last),
    note: if missed.is_empty() { "" } else { "Merged: not timed at {missed.join(", ")}" },
    predicted: clock_text(predicted),
    actual: clock_text(actual),
    error: signed_text(stretch.difference()),
    pace: pace_text(actual, stretch_meters(course, first, last)),
    passed_at: clock_text(passed_at),
  }
}
