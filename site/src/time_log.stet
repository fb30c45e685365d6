// The latest changes to a checkpoint's times, and who made each.
import locale
import ../../share/clock { clock_text }
import ../../src/desk { LoggedChange }
import ./bib { Bib }

pub view TimeLog(changes: [LoggedChange]) {
  <div class="card stack tight">
    <h2>"Latest here"</h2>
    if changes.is_empty() { <p class="muted">"No times yet."</p> }
    <ul class="list" aria-label="Latest here">
      for change in changes {
        <li>
          <Bib number={change.bib}/>
          <div>
            <b>{describe(change)}</b>
            <small>"{change.made_by}, {locale.moment_time(change.made_at)}"</small>
          </div>
        </li>
      }
    </ul>
  </div>
}

pub fn describe(change: LoggedChange) -> Text {
  match (change.was, change.time) {
    (some(was), some(time)) => "{clock_text(was)} corrected to {clock_text(time)}"
    (some(was), none) => "{clock_text(was)} removed"
    (none, time) => clock_text(time else 0)
  }
}
