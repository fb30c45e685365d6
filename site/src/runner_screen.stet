// One runner's race: their score, their chart, and the sums behind both.
import ../../share/clock { clock_text }
import ../../share/scoring
import ../../src/races { Overview }
import ../../src/results { Standing }
import ./bib { Bib }
import ./pace_chart { PaceChart }
import ./race_layout { RaceLayout }
import ./result_controls { Disqualification }
import ./split_table { SplitTable }
import ./wording { ordinal, signed_text, time_of_day, wave_name, whereabouts }

view RunnerScreen(id: Text, bib: Int) at "/races/{id}/runners/{bib}" in RaceLayout {
  live race = await Server.races.overview(id)
  live runner = await Server.results.runner(id, bib)
  live standing = @runner.standing

  <title>"{@standing.name} in {@race.name}"</title>
  <div class="row">
    <h2 class="runner-name"><Bib number={bib}/>{@standing.name}</h2>
    if @race.may_manage and @race.phase is :running {
      <Disqualification race={@race} standing={@standing}/>
    }
  </div>
  <StartFacts race={@race} standing={@standing}/>
  if @standing.disqualified_for is some(reason) {
    <p class="alert danger">"Disqualified: {reason}"</p>
  }
  <Figures race={@race} standing={@standing} ranked={@runner.ranked}/>
  <div class="card stack">
    <h3>"Prediction against real pace"</h3>
    <PaceChart
      course={@race.course}
      predicted={@runner.predicted.map(seconds => some(seconds))}
      run={@standing.stretches}
    />
  </div>
  <SplitTable course={@race.course} predicted={@runner.predicted} standing={@standing}/>
}

view StartFacts(race: Overview, standing: Standing) {
  <p class="row start-facts">
    <span class="badge">{wave_name(race, standing.wave_id)}</span>
    if standing.has_separate_start { <span class="badge warning">"Separate start"</span> }
    <span class="muted">
      "Timed from {clock_text(standing.start)} on the race clock ({time_of_day(race, standing.start)})"
    </span>
  </p>
}

view Figures(race: Overview, standing: Standing, ranked: Int) {
  live too_fast = standing.stretches.sum(stretch => max(0, -stretch.difference()))
  live too_slow = standing.stretches.sum(stretch => max(0, stretch.difference()))

  <dl class="stats">
    <div>
      <dt>
        if race.phase is :final { "Place" } else { "Place so far" }
      </dt>
      <dd>{standing.place.map(place => ordinal(place)) else "–"}</dd>
      <dd>
        if standing.place is none {
          "Not ranked"
        } else {
          "of {ranked.with_noun("finisher", "finishers")}"
        }
      </dd>
    </div>
    <div>
      <dt>
        if standing.finish is none { "Error so far" } else { "Total error" }
      </dt>
      <dd>{clock_text(scoring.total_error(standing.stretches))}</dd>
      <dd>"{clock_text(@too_fast)} fast + {clock_text(@too_slow)} slow"</dd>
    </div>
    <div><dt>"Predicted finish"</dt><dd>{clock_text(standing.predicted_finish)}</dd></div>
    <div>
      <dt>"Finish"</dt>
      if standing.finish is some(finish) {
        <dd>{clock_text(finish)}</dd>
        <dd>"{signed_text(finish - standing.predicted_finish)} on the prediction"</dd>
      } else {
        <dd>"–"</dd>
        <dd>{whereabouts(race, standing)}</dd>
      }
    </div>
  </dl>
}
