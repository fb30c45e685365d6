// Where an organizer runs their race.
import editing { Draft }
import widgets/dialog
import widgets/toasts
import ../../src/organizing { Details }
import ../../src/races { Overview }
import ../../src/timekeepers
import ./race_fields { CheckpointFields, DetailFields }
import ./race_layout { RaceLayout }
import ./timekeeper_list { TimekeeperList }

view ManageScreen(id: Text) at "/races/{id}/manage" in RaceLayout {
  live race = await Server.races.overview(id)
  live details = await Server.organizing.details_of(id)
  live appointed = await Server.timekeepers.list(id)

  <title>"Manage {@race.name}"</title>
  if @race.phase is not :called_off {
    <TimekeeperList race_id={id} appointed={@appointed}/>
  }
  match @race.phase {
    :entering => {
      <RaceEditor race={@race} details={@details}/>
      <CallOff race={@race}/>
    }
    :called_off => <p class="empty">"This race has been called off."</p>
    else => <p class="muted">"The race has started, so its details and its course are fixed."</p>
  }
}

view RaceEditor(race: Overview, details: Details) {
  var draft = Draft.of(details)

  <form
    class="full"
    edits={edit @draft}
    key={race.id}
    on.submit={
      await Server.organizing.update(race.id, form)
      toasts.show("Your changes are saved.", kind: :success)
    }
  >
    <div class="columns">
      <div class="card stack">
        <h2>"Details"</h2>
        <DetailFields details={edit @draft}/>
      </div>
      <div class="card stack tight">
        <h2>"Course"</h2>
        if race.entrants > 0 {
          <p class="muted">
            "Runners have sealed predictions, so checkpoints can only be renamed."
          </p>
        }
        <CheckpointFields details={edit @draft} is_fixed={race.entrants > 0}/>
      </div>
    </div>
    <footer><button class="primary">"Save changes"</button></footer>
  </form>
}

view CallOff(race: Overview) {
  fn call_off() {
    detail = "This can't be undone. Nobody's prediction will be revealed."
    if await dialog.confirm(
      "Call off {race.name}?",
      detail: detail,
      accept: "Call it off",
      decline: "Keep the race",
      is_destructive: true,
    ) {
      await Server.organizing.call_off(race.id)
    }
  }

  <div><button class="danger" on.click={await call_off()}>"Call off the race"</button></div>
}
