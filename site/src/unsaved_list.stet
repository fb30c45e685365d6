// The list of a race's unsaved times, with Send again and Discard.
import ../../src/desk { Expected }
import ../../src/races { Overview }
import ./bib { Bib }
import ./listing
import ./sending
import ./stamps
import ./turn

// A desk gives its checkpoint and its runners, so that a tap isn't listed while it's on its way.
pub view UnsavedStamps(race: Overview, checkpoint: Int? = none, runners: [Expected] = []) {
  live stuck = listing.listed(race, checkpoint, runners)

  if not @stuck.is_empty() {
    <div class="card stack tight unsaved" role="alert">
      <div class="row">
        <h2 class="danger">"{@stuck.size.with_noun("time isn't", "times aren't")} saved"</h2>
        <button class="small end" on.click={sending.send_again(@stuck)}>"Send again"</button>
      </div>
      <ul class="list" tabindex="-1">
        for stamp in @stuck {
          time = stamp.time_text(race)
          problem = stamps.problem_with(stamp.id) else "The server hasn't confirmed this one."
          <li>
            <Bib number={stamp.bib}/>
            <div>
              <b>"{time} at {race.course.get(stamp.checkpoint)?.name else "a checkpoint"}"</b>
              <small>{stamp.refusal else "{problem} It will be sent by itself."}</small>
            </div>
            <button
              class="ghost small"
              aria-label="Discard {time} for bib {stamp.bib}"
              disabled={turn.being_sent == stamp.id}
              on.click={stamps.discard(stamp.id)}
            >
              "Discard"
            </button>
          </li>
        }
      </ul>
    </div>
  }
}
