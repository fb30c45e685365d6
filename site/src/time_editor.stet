// Where a timekeeper corrects one runner's time, fills in one that was missed, or removes one.
import editing { Draft }
import widgets/dialog
import ../../src/desk { Expected }
import ../../src/races { Overview }
import ../../src/timing { Passing }
import ./time_history { TimeHistory }

pub view TimeEditor(race: Overview, checkpoint: Int, runner: Expected, on.close) {
  var draft = Draft.of(runner.time)
  live passing = Passing { race_id: race.id, checkpoint, bib: runner.bib }
  live label = "Time at {race.course[checkpoint].name}"

  <dialog.Dialog aria-label="Correct a time" on.close={on.close()}>
    <form
      edits={edit @draft}
      key={runner.bib}
      on.submit={
        await Server.timing.correct(@passing, form)
        on.close()
      }
    >
      <h2>"Bib {runner.bib}, {runner.name}"</h2>
      <label>
        {@label}
        <input
          aria-label={@label}
          inputmode="decimal"
          autocomplete="off"
          value={edit @draft}
          autofocus
        />
        <small>
          if checkpoint == race.course.size - 1 {
            "Leave it blank if they didn't finish. They then get no place."
          } else {
            "Leave it blank if they weren't timed here. Their two sections then count as one."
          }
        </small>
      </label>
      <footer>
        <button type="button" on.click={on.close()}>"Cancel"</button>
        <button class="primary">"Save"</button>
      </footer>
    </form>
    <h3>"Changes to this time"</h3>
    <TimeHistory passing={@passing}/>
  </dialog.Dialog>
}
