// Where an organizer runs their race.
import editing { Draft }
import widgets/toasts
import ../../src/organizing { Details }
import ../../src/race_day
import ../../src/races { Overview }
import ../../src/timekeepers
import ./race_day_controls { GunControls, StartControls }
import ./race_fields { CheckpointFields, DetailFields }
import ./race_layout { RaceLayout }
import ./result_controls { ResultControls }
import ./timekeeper_list { TimekeeperList }
import ./wave_editor { WaveEditor }

view ManageScreen(id: Text) at "/races/{id}/manage" in RaceLayout {
  live race = await Server.races.overview(id)
  live details = await Server.organizing.details_of(id)
  live appointed = await Server.timekeepers.list(id)
  live outcome = await Server.race_day.outcome(id)

  <title>"Manage {@race.name}"</title>
  if @race.phase is :called_off {
    <p class="empty">"This race has been called off."</p>
  } else {
    <div class="columns">
      if @race.phase is :entering {
        <StartControls race={@race}/>
        <WaveEditor race={@race}/>
      }
      if @race.phase.has_started() { <ResultControls race={@race} outcome={@outcome}/> }
      if @race.phase is :running and not @race.has_times { <GunControls race={@race}/> }
      <TimekeeperList race_id={id} appointed={@appointed}/>
    </div>
    if @race.phase is :entering { <RaceEditor race={@race} details={@details}/> }
  }
}

view RaceEditor(race: Overview, details: Details) {
  var draft = Draft.of(details)

  <form
    class="full"
    edits={edit @draft}
    key={race.id}
    on.submit={
      await Server.organizing.update(race.id, form)
      toasts.show("Your changes are saved.", kind: :success)
    }
  >
    <div class="columns">
      <div class="card stack">
        <h2>"Details"</h2>
        <DetailFields details={edit @draft}/>
      </div>
      <div class="card stack tight">
        <h2>"Course"</h2>
        if race.entrants > 0 {
          <p class="muted">
            "Runners have sealed predictions, so checkpoints can only be renamed."
          </p>
        }
        <CheckpointFields details={edit @draft} is_fixed={race.entrants > 0}/>
      </div>
    </div>
    <footer><button class="primary">"Save changes"</button></footer>
  </form>
}
