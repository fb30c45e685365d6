// Where a timekeeper chooses their checkpoint, and records the runners who pass it.
import calls
import router
import ../../share/clock { ClockTime }
import ../../src/desk { Expected }
import ../../src/races { Overview }
import ./listing
import ./race_layout { RaceLayout }
import ./runner_tiles { RunnerTiles }
import ./sending
import ./server_clock
import ./signal
import ./stamps { Reading, Stamp }
import ./time_editor { TimeEditor }
import ./time_history { TimeTracer }
import ./time_log { TimeLog }
import ./unsaved_list { UnsavedStamps }
import ./wording { to_come_text }

// No checkpoint is chosen for them, since times that are taken at the wrong one are hard to undo.
view CheckpointChooser(id: Text) at "/races/{id}/timing" in RaceLayout {
  live race = await Server.races.overview(id)

  <title>"Timing {@race.name}"</title>
  if @race.may_time {
    <h2>"Which checkpoint are you at?"</h2>
    <CheckpointLinks race={@race}/>
    <UnsavedStamps race={@race}/>
  } else {
    <p class="empty">"Only this race's timekeepers can record its times."</p>
  }
}

// The screen can't await this query, since it's also shown to those who would be refused.
view CheckpointLinks(race: Overview) {
  live to_come = Server.desk.to_come(race.id)

  <nav class="stops" aria-label="Checkpoints">
    for i, checkpoint in race.course key i {
      <a
        class="button"
        href="/races/{race.id}/timing/{i + 1}"
        aria-label={checkpoint.name}
        aria-describedby="to-come-{i}"
      >
        {checkpoint.name}
        <small id="to-come-{i}" class="muted">
          if @to_come?.get(i) is some(here) { {to_come_text(race, here)} }
        </small>
      </a>
    }
  </nav>
}

view DeskScreen(id: Text, number: u8) at "/races/{id}/timing/{number}" in RaceLayout {
  live race = await Server.races.overview(id)
  live desk = await Server.desk.at(id, Int(number) - 1)
  live phase = server_clock.phase_of(@race)
  live checkpoint = Int(number) - 1
  live name = @race.course.get(@checkpoint)?.name else ""
  live passed_count = @desk.runners.count(runner => runner.time is not none)
  var correcting: Int? = none  // a bib

  task watch_signal_while_open { await signal.watch() }

  task guard_desk {
    run while signal.is_lost

    await router.ask_before_leaving(
      "This desk has no signal, and can't be opened again without one. Leave it?"
    )
  }

  fn record(bib: Int, time: ClockTime?) {
    stamp = Stamp(id, @checkpoint, bib, reading_of(time))
    listing.mark_fresh(stamp)
    sending.send_new(stamp)
  }

  fn pick(runner: Expected) {
    if runner.time is none and not runner.is_past {
      record(runner.bib, none)
    } else {
      @correcting = runner.bib
    }
  }

  <title>"Timing {@name}"</title>
  <div class="columns desk">
    <div class="stack wide">
      <div class="card stack">
        <div class="row">
          <h2>{@name}</h2>
          <a href="/races/{id}/timing" aria-label="Change checkpoint">"Change"</a>
          <span class="muted count">"{@passed_count} of {@desk.runners.size} timed"</span>
        </div>
        match @phase {
          :starting | :running => <TimeForm on.record={record(value.bib, value.time)}/>
          :entering => <p class="alert">"You can record times once the race has started."</p>
          :final => <p class="alert">"The results are final, so the times can't be changed."</p>
          :called_off => <p class="alert">"This race has been called off."</p>
        }
      </div>
      <RunnerTiles
        race={@race}
        checkpoint={@checkpoint}
        runners={@desk.runners}
        is_open={@phase.is_under_way()}
        on.pick={pick(value)}
      />
    </div>
    <div class="stack">
      <UnsavedStamps race={@race} checkpoint={@checkpoint} runners={@desk.runners}/>
      <TimeTracer race_id={id} checkpoint={@checkpoint} runners={@desk.runners}/>
      <TimeLog changes={@desk.log}/>
    </div>
  </div>
  if @desk.runners.first_where(it => it.bib == @correcting) is some(runner) {
    <TimeEditor
      race={@race}
      checkpoint={@checkpoint}
      runner={runner}
      on.close={@correcting = none}
    />
  }
}

fn reading_of(typed: ClockTime?) -> Reading {
  if typed is some(time) { return :typed(time.seconds) }
  now = server_clock.now() else fail calls.invalid("The race clock isn't known yet. Type the time.")
  :pressed(now)
}

data Typed { bib: Int, time: ClockTime? }

// This doesn't wait for the server, so it's ready for the next runner at once.
view TimeForm(on.record: Typed) {
  <form
    class="full"
    on.submit={
      await on.record(form)
      form.reset()
      Window.focus("bib")
    }
  >
    <div class="entry">
      <div>
        <label>
          "Bib" <input id="bib" name="bib" inputmode="numeric" autocomplete="off" required/>
        </label>
      </div>
      <div>
        <label>
          "Time" <input name="time" inputmode="decimal" placeholder="Now" autocomplete="off"/>
        </label>
      </div>
      <button class="primary">"Record"</button>
    </div>
    <small class="muted">
      "Type a bib and press Enter as the runner passes, or tap them below. To copy from paper, type the race clock's time too, as in 1:05:30."
    </small>
  </form>
}
