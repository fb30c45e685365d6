// The fields for a race's details and its checkpoints.
import editing { Draft }
import icons { Icon }
import ../../share/course { max_checkpoints }
import ../../src/organizing { CheckpointRow, Details }
import ./layout { Field }

pub view DetailFields(edit details: Draft<Details>) {
  <Field label="Name of the race" value={edit @details.name} required/>
  <Field label="Place" value={edit @details.place} required/>
  <div>
    <label>
      "Start"
      <input type="datetime-local" aria-label="Start" value={edit @details.starts_at} required/>
      <small>"In your own time zone. Predictions lock and are revealed at this moment."</small>
    </label>
  </div>
  <label>"Notes for runners" <textarea rows="3" value={edit @details.about}></textarea></label>
}

pub view CheckpointFields(edit details: Draft<Details>, is_fixed: Bool = false) {
  <div class="checkpoint muted" aria-hidden="true">
    <span>"Checkpoint"</span>
    <span>"Km from the start"</span>
  </div>
  for i, _row in @details.checkpoints {
    <div class="checkpoint">
      <div>
        <input
          aria-label="Name of checkpoint {i + 1}"
          value={edit @details.checkpoints[i].name}
          required
        />
      </div>
      <div>
        <input
          aria-label="Km to checkpoint {i + 1}"
          inputmode="decimal"
          value={edit @details.checkpoints[i].km}
          readonly={is_fixed}
          required
        />
      </div>
      <button
        type="button"
        class="ghost icon"
        aria-label="Remove checkpoint {i + 1}"
        disabled={is_fixed}
        on.click={_ = @details.checkpoints.remove(i)}
      >
        <Icon name={icons.x}/>
      </button>
    </div>
  }
  <div class="row">
    <button
      type="button"
      disabled={is_fixed or @details.checkpoints.size >= max_checkpoints}
      on.click={@details.checkpoints.add().id.set(Random.below(1 << 50))}
    >
      <Icon name={icons.plus}/>
      "Add a checkpoint"
    </button>
    <small class="muted">"They're put in order of distance, and the farthest is the finish."</small>
  </div>
}

pub table UsualCourse | label: Str {
  marathon            | "Marathon"
  half                | "Half marathon"
  ten_km              | "10 km"
}

pub fn UsualCourse.rows(self) -> List<CheckpointRow> {
  meters: List<Int> = match self {
    :marathon => [5_000, 10_000, 15_000, 21_098, 25_000, 30_000, 35_000, 42_195]
    :half => [5_000, 10_000, 15_000, 21_098]
    :ten_km => [2_500, 5_000, 7_500, 10_000]
  }

  meters.map(at => {
    name: Text = if at == meters.last() {
      "Finish"
    } else if at == 21_098 {
      "Halfway"
    } else {
      course.km_text(at)
    }

    CheckpointRow { id: at, name, km: course.Km.units(at) }
  })
}
