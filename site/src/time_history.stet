// Every change to one runner's time at a checkpoint, for tracing a protest.
import locale
import ../../src/desk { Expected }
import ../../src/timing { Passing }
import ./runner_search { Findable, RunnerSearch }
import ./time_log { describe }

pub view TimeHistory(passing: Passing) {
  live history = Server.desk.history(passing)

  match @history {
    none => <p class="muted">{@history.failure?.message else "Looking it up…"}</p>
    some(changes) if changes.is_empty() => <p class="muted">
      "No time has been recorded for them here."
    </p>
    some(changes) => <ul class="list" aria-label="Changes to this time">
      for change in changes {
        <li>
          <div>
            <b>
              {describe(change)}
              if change.was is none { " recorded" }
            </b>
            <small>"{change.made_by}, {locale.date_time(change.made_at)}"</small>
          </div>
        </li>
      }
    </ul>
  }
}

// This reaches any runner, where their tile would record them, or is off once the results are
// final.
pub view TimeTracer(race_id: Str, checkpoint: Int, runners: [Expected]) {
  var chosen: Findable? = none

  <div class="card stack tight tracer">
    <h2>"Who changed a time?"</h2>
    <RunnerSearch
      label="Runner to trace"
      runners={runners.map(it => Findable(it.bib, it.name))}
      on.pick={@chosen = value}
    />
    if @chosen is some(runner) {
      <h3>{runner.label}</h3>
      <TimeHistory passing={Passing { race_id, checkpoint, bib: runner.bib }}/>
    }
  </div>
}
