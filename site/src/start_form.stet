// One wave's or runner's start, with the controls that change it.
import calls
import ../../share/clock { StartTime, clock_text }
import ../../share/race_clock
import ../../share/waves { Start }
import ../../src/races { Overview }
import ../../src/starts { NewStart, Whose }
import ./server_clock

pub view StartForm(
  race: Overview,
  whose: Whose,
  name: Str,
  start: Start,
  note: Str,
  undo_label: Str,
) {
  live decision = calls.deciding_on(start)

  fn send(to: NewStart) {
    await Server.starts.set(race.id, whose, @decision.seen, to) catch error {
      if error.kind is not :unreachable { fail error }
      fail calls.unreachable(not_saved(race, name, to))
    }
  }

  fn send_typed(time: StartTime) { await send(:typed(time.seconds)) }

  fn send_now() {
    now = server_clock.now()
      else fail calls.invalid("The race clock isn't known yet. Type the time.")
    await send(:pressed(now))
  }

  <form
    class="full start"
    on.submit={
      await send_typed(form)
      form.reset()
    }
  >
    <div class="summary">
      <div><b>{name}</b><small class="muted">{note}</small></div>
      <strong class.primary={start.is_set}>{clock_text(start.seconds)}</strong>
    </div>
    if race.phase is :running {
      <div class="row">
        <button type="button" aria-label="Now for {name}" on.click={await send_now()}>"Now"</button>
        <div>
          <input
            name="time"
            aria-label="Start of {name}"
            inputmode="decimal"
            placeholder="h:mm:ss"
            autocomplete="off"
            required
          />
        </div>
        <button aria-label="Set the start of {name}">"Set"</button>
        if start.is_set {
          <button type="button" aria-label="{undo_label} for {name}" on.click={await send(:unset)}>
            {undo_label}
          </button>
        }
      </div>
    }
  </form>
}

// The moment of a press has passed by the time that the signal is back, so this gives it.
fn not_saved(race: Overview, name: Str, to: NewStart) -> Text {
  problem = "The start of {name} wasn't saved, since that needs a signal."
  :pressed(moment) = to else return "{problem} Try again when you have one."
  "{problem} You pressed Now at {race_clock.text_at(race.gun_at, moment)}, so type that when you have one."
}
