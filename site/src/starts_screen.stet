// Where a timekeeper sets when each wave really left, and gives a runner a separate start.
import locale
import ../../share/clock { clock_text }
import ../../share/waves { Start }
import ../../src/races { Overview }
import ../../src/starts { LoggedStart, RunnerStart }
import ./race_layout { RaceLayout }
import ./runner_search { Findable, RunnerSearch }
import ./start_form { StartForm }
import ./wording { wave_name }

view StartsScreen(id: Text) at "/races/{id}/starts" in RaceLayout {
  live race = await Server.races.overview(id)
  live all = await Server.starts.list(id)
  live changes = await Server.starts.history(id)

  <title>"Starts in {@race.name}"</title>
  match @race.phase {
    :running => <p class="muted">
      "Press Now as they leave, or type the race clock's time. Scores follow at once, and no saved time changes. This needs a signal."
    </p>
    :entering | :starting => <p class="alert">
      "You can set real starts once the race has started."
    </p>
    :final => <p class="alert">"The results are final, so the starts can't be changed."</p>
    :called_off => <p class="alert">"This race has been called off."</p>
  }
  <div class="columns">
    <div class="stack wide">
      <div class="card stack tight" role="group" aria-label="Waves">
        <h2>"When did each wave leave?"</h2>
        for wave in @all.waves {
          <StartForm
            race={@race}
            whose={:wave(wave.id)}
            name={wave.name}
            start={wave.start}
            note={
              if wave.start.is_set {
                "Real start, planned for {clock_text(wave.planned)}"
              } else {
                "As planned"
              }
            }
            undo_label="Back to the plan"
          />
        }
      </div>
      <SeparateStarts race={@race} runners={@all.runners}/>
    </div>
    <StartLog changes={@changes}/>
  </div>
}

view SeparateStarts(race: Overview, runners: [RunnerStart]) {
  var chosen: Int? = none  // a bib

  // The runner who was just found comes first, so that they're in view.
  live shown = runners
    .filter(runner => runner.start.is_set or runner.bib == @chosen)
    .sorted_by(runner => runner.bib != @chosen)

  <div class="card stack tight" role="group" aria-label="Separate starts">
    <h2>"Separate starts"</h2>
    <p class="muted">"For a latecomer, or someone who left with the wrong wave."</p>
    <RunnerSearch
      label="Runner to start separately"
      runners={runners.map(it => Findable(it.bib, it.name))}
      is_shown={race.phase is :running}
      on.pick={@chosen = value.bib}
    />
    for runner in @shown {
      wave = wave_name(race, runner.wave_id)
      <StartForm
        race={race}
        whose={:runner(runner.bib)}
        name="{runner.name} (bib {runner.bib})"
        start={runner.start}
        note={if runner.start.is_set { "Separate from {wave}" } else { "With {wave}" }}
        undo_label="Take it away"
      />
    }
  </div>
}

view StartLog(changes: [LoggedStart]) {
  <div class="card stack tight">
    <h2>"Changes"</h2>
    if changes.is_empty() { <p class="muted">"No start has been changed."</p> }
    <ul class="list" aria-label="Changes to starts">
      for change in changes {
        <li>
          <div>
            <b>
              "{change.name}: {describe(change, change.was)} to {describe(change, change.start)}"
            </b>
            <small>"{change.made_by}, {locale.date_time(change.made_at)}"</small>
          </div>
        </li>
      }
    </ul>
  </div>
}

fn describe(change: LoggedStart, start: Start) -> Text {
  time = clock_text(start.seconds)
  if start.is_set {
    time
  } else if change.is_wave {
    "{time} (planned)"
  } else {
    "{time} (their wave's)"
  }
}
