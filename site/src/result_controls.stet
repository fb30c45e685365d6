// The organizer's say over the results.
import calls
import icons { Icon }
import locale
import widgets/dialog
import ../../src/race_day { Outcome }
import ../../src/races { Overview }
import ../../src/results { Standing }
import ./reason_dialog { ReasonDialog }

pub view ResultControls(race: Overview, outcome: Outcome) {
  live decision = calls.deciding_on(outcome)

  fn make_final() {
    if await dialog.confirm(
      "Make the results final?",
      detail: "{summary(outcome)} No time can be added or changed unless you reopen them.",
      accept: "Make them final",
    ) {
      await Server.race_day.make_final(race.id, @decision.seen)
    }
  }

  <div class="card stack">
    <h2>"The results"</h2>
    <p class="outcome">{summary(outcome)}</p>
    <div>
      if race.phase is :final {
        <button on.click={await Server.race_day.reopen(race.id)}>"Reopen the results"</button>
      } else {
        <button class="primary" on.click={await make_final()}>
          <Icon name={icons.trophy}/>
          "Make the results final"
        </button>
      }
    </div>
  </div>
}

fn summary(outcome: Outcome) -> Text {
  first: Text = match outcome.winners.size {
    0 => "Nobody has a place."
    1 => "{outcome.winners[0]} is first."
    else => "{locale.list(outcome.winners)} share first place."
  }

  if outcome.unfinished == 0 { return first }
  "{first} {outcome.unfinished.with_noun("runner has", "runners have")} no finish time."
}

pub view Disqualification(race: Overview, standing: Standing) {
  var is_asking = false

  if standing.disqualified_for is none {
    <button class="small end" on.click={@is_asking = true}>"Disqualify…"</button>
  } else {
    <button class="small end" on.click={await Server.race_day.reinstate(race.id, standing.bib)}>
      "Reinstate"
    </button>
  }
  if @is_asking {
    <ReasonDialog
      label="Disqualify {standing.name}"
      question="Disqualify {standing.name}?"
      example="Wore a watch"
      verb="Disqualify"
      on.confirm={await Server.race_day.disqualify(race.id, standing.bib, value)}
      on.close={@is_asking = false}
    >
      "Every member will see this. Their times are kept, but they get no place."
    </ReasonDialog>
  }
}
