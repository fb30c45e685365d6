// Where a runner enters the race, and changes their prediction until it starts.
import editing { Draft }
import icons { Icon }
import locale
import router
import widgets/dialog
import widgets/toasts
import ../../share/clock { ClockTime, Seconds, clock_text, is_superhuman, pace_text }
import ../../share/course {
  Checkpoint, km_text, section_meters, section_span, split_evenly, stretch_name, total_meters,
}
import ../../share/waves
import ../../src/entering { Plan }
import ../../src/races { Overview }
import ./course_follower { CourseFollower, CoursePlan }
import ./pace_chart { PaceChart }
import ./race_layout { RaceLayout }
import ./wording { time_of_day }

view PredictionScreen(id: Text) at "/races/{id}/prediction" in RaceLayout {
  live race = await Server.races.overview(id)
  live plan = await Server.entering.my_plan(id)

  <title>"Your prediction for {@race.name}"</title>
  if @race.is_official {
    <p class="empty">"You can't run in a race that you organize or time."</p>
  } else if @race.phase is :entering {
    // A runner who is removed starts again from a blank form, even if they were typing in it.
    <Planner key={@race.removed_for is none} race={@race} plan={@plan}/>
  } else if @race.phase is :called_off {
    <p class="empty">"This race has been called off."</p>
  } else {
    <p class="empty">"The race has started, so predictions can no longer be made or changed."</p>
  }
}

const form_id = "plan"

view Planner(race: Overview, plan: Plan) {
  // The form goes by this alone, and not by `race.course`, which may be ahead of it or behind.
  var in_force = CoursePlan(plan, race.course)
  var draft = Draft.of(@in_force.plan)
  var has_course_changed = false
  live times = @draft.sections.map(section => section.time.value()?.seconds)

  fn spread_evenly(finish: ClockTime) {
    for i, seconds in split_evenly(@in_force.course, finish.seconds) {
      @draft.sections[i].time.set(Seconds.of(seconds).map(it => ClockTime { seconds: it }))
    }
  }

  <CourseFollower
    course={race.course}
    plan={plan}
    form_id={form_id}
    in_force={edit @in_force}
    draft={edit @draft}
    on.move={@has_course_changed = true}
  />
  <div class="columns">
    <div class="card stack wide">
      <h2>"How long will each section take you?"</h2>
      <form class="full even-pace" on.submit={spread_evenly(form)}>
        <label for="finish">"Start from a finish time"</label>
        <div>
          <input
            id="finish"
            name="finish"
            inputmode="decimal"
            placeholder="h:mm:ss"
            autocomplete="off"
            required
          />
        </div>
        <button>"Spread it evenly"</button>
      </form>
      <form
        class="full"
        edits={edit @draft}
        key={race.id}
        id={form_id}
        on.submit={
          await Server.entering.seal(race.id, form)
          @has_course_changed = false
          toasts.show("Your prediction is sealed.", kind: :success)
        }
      >
        if @has_course_changed {
          <p class="alert warning" role="status">
            "The course has changed. Sections that are the same have kept their times, so fill in the blank ones."
          </p>
        }
        <SectionFields plan={edit @draft} course={@in_force.course} times={@times}/>
        <WaveField plan={edit @draft} race={race}/>
        <footer>
          <button class="primary">
            <Icon name={icons.lock}/>
            if race.my_bib is none { "Seal and enter" } else { "Seal the changes" }
          </button>
        </footer>
      </form>
    </div>
    <div class="stack">
      <Totals course={@in_force.course} times={@times}/>
      if @times.any(time => time is not none) {
        <div class="card preview">
          <PaceChart course={@in_force.course} predicted={@times} run={[]}/>
        </div>
      }
      <SealNote race={race} is_changed={@draft.value() != plan}/>
    </div>
  </div>
}

// If the chosen wave is removed, this stays until they choose again, even if only one is left.
view WaveField(edit plan: Draft<Plan>, race: Overview) {
  live chosen = @plan.wave_id.value()

  if race.waves.size > 1 or @chosen is not none {
    <div>
      <label>
        "Your wave"
        <select aria-label="Your wave" value={edit @plan.wave_id}>
          <option value="">"Choose a wave"</option>
          if @chosen is some(id) and waves.with_id(race.waves, id) is none {
            <option value="{id}">"A wave that has been removed"</option>
          }
          for wave in race.waves {
            <option value="{wave.id}">
              "{wave.name}, at {time_of_day(race, wave.minutes * 60)}"
            </option>
          }
        </select>
        <small>"You're timed from your wave's start, and all waves are ranked together."</small>
      </label>
    </div>
  }
}

view SectionFields(edit plan: Draft<Plan>, course: [Checkpoint], times: [Seconds?]) {
  <div>
    <div class="section heading muted" aria-hidden="true">
      <span>"Section"</span>
      <span>"Your time"</span>
      <span>"Pace"</span>
      <span class="elapsed">"Elapsed"</span>
    </div>
    // After Back or a reload, typing is put back by the row's key.
    for i, _ in course key section_span(course, i) {
      meters = section_meters(course, i)
      <div class="section">
        <div>{stretch_name(course, i, i)}<small class="muted">{km_text(meters)}</small></div>
        <div>
          <input
            aria-label="Time to {course[i].name}"
            inputmode="decimal"
            placeholder="mm:ss"
            autocomplete="off"
            value={edit @plan.sections[i].time}
            required
          />
        </div>
        <div class="pace">
          if times[i] is some(seconds) {
            {pace_text(seconds, meters)}
            if is_superhuman(seconds, meters) { <small class="warning">"A world record?"</small> }
          }
        </div>
        <div class="elapsed muted">
          if sum_if_whole(times[..i + 1]) is some(sum) { {clock_text(sum)} }
        </div>
      </div>
    }
  </div>
}

// Returns none while any of the times is blank.
fn sum_if_whole(times: [Seconds?]) -> Int? {
  var sum = 0
  for time in times { sum += try time }
  sum
}

view Totals(course: [Checkpoint], times: [Seconds?]) {
  live finish = sum_if_whole(times)

  <dl class="stats">
    <div><dt>"Predicted finish"</dt><dd>{@finish.map(it => clock_text(it)) else "–"}</dd></div>
    <div>
      <dt>"Average pace"</dt>
      <dd>{@finish.map(it => pace_text(it, total_meters(course))) else "–"}</dd>
    </div>
  </dl>
}

view SealNote(race: Overview, is_changed: Bool) {
  fn withdraw() {
    if await dialog.confirm(
      "Withdraw from {race.name}?",
      detail: "Your prediction will be deleted. You can enter again until the start.",
      accept: "Withdraw",
      is_destructive: true,
    ) {
      await Server.entering.withdraw(race.id)
      router.push("/races/{race.id}")
    }
  }

  <div class="card stack">
    if race.my_bib is some(bib) {
      <h2>"You're in, with bib {bib}"</h2>
      if is_changed {
        <p class="alert warning">"Your changes don't count until you seal them."</p>
      }
    } else {
      <h2>"You haven't entered yet"</h2>
    }
    <p class="muted">
      "Nobody else can see your prediction until the start, not even the organizer. You can change it until then: {locale.date_time(race.starts_at)}."
    </p>
    if race.my_bib is not none {
      <div><button on.click={await withdraw()}>"Withdraw from the race"</button></div>
    }
  </div>
}
