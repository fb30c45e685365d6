// Where an organizer plans their race's waves.
import editing { Draft }
import icons { Icon }
import widgets/toasts
import ../../share/waves { max_waves }
import ../../src/organizing
import ../../src/races { Overview }

pub view WaveEditor(race: Overview) {
  var draft = Draft.of(race.waves)

  <form
    class="card full"
    edits={edit @draft}
    key={race.id}
    on.submit={
      await Server.organizing.set_waves(race.id, form)
      toasts.show("The waves are saved.", kind: :success)
    }
  >
    <h2>"Waves"</h2>
    <p class="muted">
      "One leaves at the gun. If there are more, each runner chooses theirs, and is timed from it."
    </p>
    <div class="stack tight">
      <div class="wave muted" aria-hidden="true">
        <span>"Wave"</span>
        <span>"Minutes after the gun"</span>
      </div>
      for i, _row in @draft {
        <div class="wave">
          <div><input aria-label="Name of wave {i + 1}" value={edit @draft[i].name} required/></div>
          <div>
            <input
              aria-label="Minutes to wave {i + 1}"
              inputmode="numeric"
              value={edit @draft[i].minutes}
              required
            />
          </div>
          <button
            type="button"
            class="ghost icon"
            aria-label="Remove wave {i + 1}"
            disabled={@draft.size == 1}
            on.click={_ = @draft.remove(i)}
          >
            <Icon name={icons.x}/>
          </button>
        </div>
      }
    </div>
    <div class="row">
      <button
        type="button"
        disabled={@draft.size >= max_waves}
        on.click={@draft.add().id.set(Random.below(1 << 50))}
      >
        <Icon name={icons.plus}/>
        "Add a wave"
      </button>
      if @draft.value() != race.waves {
        <button type="button" class="ghost" on.click={@draft.set(race.waves)}>"Undo"</button>
      }
      <button class="end">"Save the waves"</button>
    </div>
  </form>
}
