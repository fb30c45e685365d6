// A race's first screen.
import ../../src/races
import ./course_line { CourseLine }
import ./race_layout { RaceLayout }

view RaceScreen(id: Text) at "/races/{id}" in RaceLayout {
  live race = await Server.races.overview(id)

  if @race.phase is :called_off {
    <p class="alert danger">"This race has been called off. Its predictions stay private."</p>
  }
  <div class="columns">
    <div class="stack wide">
      <div class="card stack">
        <h2>"From the organizer, {@race.organizer}"</h2>
        <p class="notes">
          if @race.about.is_blank() { "No notes yet." } else { {@race.about} }
        </p>
      </div>
    </div>
    <div class="card stack">
      <h2>"The course"</h2>
      <CourseLine course={@race.course}/>
    </div>
  </div>
}
