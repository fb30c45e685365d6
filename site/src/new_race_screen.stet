// Where an organizer creates a race.
import editing { Draft }
import router
import ../../src/account
import ../../src/organizing { Details }
import ./layout { Shell }
import ./race_fields { CheckpointFields, DetailFields, UsualCourse }

view NewRaceScreen() at "/new-race" in Shell {
  live is_staff = await Server.account.is_staff()

  <title>"New race"</title>
  <h1>"New race"</h1>
  if @is_staff {
    <NewRaceForm/>
  } else {
    <p class="empty">"Only an organizer can create a race. An admin can make you one."</p>
  }
}

view NewRaceForm() {
  var draft =
    Draft<Details>.blank().preset((edit new) => new.checkpoints.set(UsualCourse.marathon.rows()))

  <form
    class="full"
    edits={edit @draft}
    key={1}
    on.submit={
      id = await Server.organizing.create(form)
      form.reset()
      router.push("/races/{id}")
    }
  >
    <div class="columns">
      <div class="card stack">
        <h2>"Details"</h2>
        <DetailFields details={edit @draft}/>
      </div>
      <div class="card stack tight">
        <h2>"Course"</h2>
        <div class="row">
          <span class="muted">"Start from"</span>
          for usual in UsualCourse.all {
            <button type="button" class="small" on.click={@draft.checkpoints.set(usual.rows())}>
              {usual.label}
            </button>
          }
        </div>
        <CheckpointFields details={edit @draft}/>
      </div>
    </div>
    <footer><button class="primary">"Create the race"</button></footer>
  </form>
}
