// The standings: the podium, and then every runner.
import icons { Icon }
import extra/data_table { DataTable }
import ../../share/clock { clock_text }
import ../../src/races { Overview }
import ../../src/results { Standing }
import ./bib { Bib }
import ./error_strip { ErrorStrip }
import ./results_sheet
import ./wording { missed_text, ordinal, whereabouts }

pub view Standings(race: Overview, all: List<Standing>) {
  live finished = all.count(standing => standing.finish is not none)

  <hgroup>
    <h2>
      if race.phase is :final { "Final results" } else { "Standings so far" }
    </h2>
    <p class="progress">
      "{@finished} of {all.size} finished. "
      if race.phase is :final {
        "The smallest total error wins."
      } else {
        "The smallest total error wins, so the last one home still can."
      }
    </p>
  </hgroup>
  <Podium race={race} leaders={all.filter(it => it.place is some(place) and place <= 3)}/>
  <StandingsTable race={race} all={all}/>
}

view Podium(race: Overview, leaders: [Standing]) {
  if not leaders.is_empty() {
    <ol class="podium" aria-label="Podium">
      for leader in leaders {
        place = leader.place else continue
        <li class="card place-{place}">
          <span class="medal">{ordinal(place)}</span>
          <div>
            <a href="/races/{race.id}/runners/{leader.bib}">{leader.name}</a>
            <small class="muted">"Ran {clock_text(leader.finish else 0)}"</small>
            if leader.missed > 0 {
              <small class="warning missed">{missed_text(leader)}</small>
            }
          </div>
          <div class="score">
            <b>{clock_text(leader.score else 0)}</b>
            <small class="muted">"total error"</small>
          </div>
          if place == 1 and race.phase is :final { <Icon name={icons.trophy} class="trophy"/> }
        </li>
      }
    </ol>
  }
}

fn columns() -> List<data_table.Column> {
  [
    data_table.column("place", "Place", cell_class: "card-top", searchable: false),
    data_table.column("name", "Runner", cell_class: "card-top", also_shows: ["bib"]),
    data_table.column("score", "Total error", searchable: false),
    data_table.column("strip", "Section by section", cell_class: "wide-only", has_data: false),
    data_table.column("predicted_finish", "Predicted", searchable: false),
    data_table.column("finish", "Finish", searchable: false),
    data_table.column("missed", "Missed checkpoints", cell_class: "wide-only", searchable: false),
  ]
}

view StandingsTable(race: Overview, all: List<Standing>) {
  live table = data_table.table(all, standing => "{standing.bib}", columns())

  <DataTable table={@table} label="Standings" empty="Nobody entered this race.">
    view cell(standing, field) { <Cell race={race} standing={standing} field={field}/> }
    view buttons() {
      <button on.click={results_sheet.download(race, all)}>
        <Icon name={icons.download}/>
        "Download"
      </button>
    }
  </DataTable>
  <p class="legend muted">
    <span class="key fast">"Faster than predicted"</span>
    <span class="key slow">"Slower than predicted"</span>
    <span>"A full bar is two minutes or more."</span>
  </p>
}

view Cell(race: Overview, standing: Standing, field: Str) {
  match field {
    "place" => <b>{standing.place.map(place => ordinal(place)) else "–"}</b>
    "name" => {
      <Bib number={standing.bib}/>
      <a class="row-link runner" href="/races/{race.id}/runners/{standing.bib}">{standing.name}</a>
      if standing.bib == race.my_bib { <span class="badge primary you">"You"</span> }

      // A phone has no room for the column of missed checkpoints.
      if standing.missed > 0 {
        <small class="warning missed narrow-only">{missed_text(standing)}</small>
      }
    }
    "score" => if standing.score is some(score) {
      <b>{clock_text(score)}</b>
    } else if standing.disqualified_for is not none {
      <span class="badge danger">"Disqualified"</span>
    } else {
      <span class="muted">{wording.error_so_far(standing)}</span>
    }
    "strip" => <ErrorStrip course={race.course} run={standing.stretches}/>
    "predicted_finish" => "{clock_text(standing.predicted_finish)}"
    "finish" => if standing.finish is some(finish) {
      "{clock_text(finish)}"
    } else {
      <span class="muted">{whereabouts(race, standing)}</span>
    }
    else => if standing.missed > 0 { "{standing.missed}" }
  }
}
