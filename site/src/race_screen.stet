// A race's first screen.
import icons { Icon }
import ../../src/races { Overview }
import ../../src/results
import ./bib { Bib }
import ./course_line { CourseLine }
import ./race_layout { RaceLayout }
import ./standings { Standings }
import ./start_list { StartList }

view RaceScreen(id: Text) at "/races/{id}" in RaceLayout {
  live race = await Server.races.overview(id)
  live standings = await Server.results.standings(id)

  if @race.phase.has_started() {
    <Standings race={@race} all={@standings}/>
    <div class="columns"><About race={@race}/></div>
  } else {
    <div class="columns">
      <div class="stack wide">
        if @race.phase is :called_off {
          <p class="alert danger">"This race has been called off. Its predictions stay private."</p>
        } else if not @race.is_official {
          <Invitation race={@race}/>
        }
        <StartList race={@race}/>
      </div>
      <div class="stack"><About race={@race}/></div>
    </div>
  }
}

view About(race: Overview) {
  <div class="card stack">
    <h2>"The course"</h2>
    <CourseLine course={race.course}/>
    if race.about.is_blank() { <p class="muted">"Organized by {race.organizer}"</p> }
  </div>
  if not race.about.is_blank() {
    <div class="card stack tight">
      <h2>"Organized by {race.organizer}"</h2>
      <p class="notes">{race.about}</p>
    </div>
  }
}

view Invitation(race: Overview) {
  <div class="card row invitation">
    if race.my_bib is some(bib) {
      <span class="mark"><Bib number={bib}/></span>
      <div>
        <h2>"Your prediction is sealed"</h2>
        <p class="muted">"Only you can see it until the start. Leave your watch at home!"</p>
      </div>
      <a class="button" href="/races/{race.id}/prediction">"Review it"</a>
    } else {
      <span class="mark"><Icon name={icons.mail}/></span>
      <div>
        <h2>"How well do you know your pace?"</h2>
        <p class="muted">"Seal a time for each section. The closest runner wins, however slow."</p>
      </div>
      <a class="button primary" href="/races/{race.id}/prediction">"Predict and enter"</a>
    }
  </div>
}
