// The organizer's controls for the day of the race.
import calls
import icons { Icon }
import locale
import widgets/dialog
import widgets/toasts
import ../../share/clock { ClockTime }
import ../../src/organizing
import ../../src/race_day
import ../../src/races { Overview }
import ./server_clock

pub view StartControls(race: Overview) {
  fn start_now() {
    if await dialog.confirm(
      "Start {race.name} now?",
      detail: "Entries close, and every prediction is locked and revealed. This can't be undone.",
      accept: "Start the race",
    ) {
      await Server.race_day.start_now(race.id)
    }
  }

  fn call_off() {
    if await dialog.confirm(
      "Call off {race.name}?",
      detail: "This can't be undone. Nobody's prediction will be revealed.",
      accept: "Call it off",
      decline: "Keep the race",
      is_destructive: true,
    ) {
      await Server.organizing.call_off(race.id)
    }
  }

  <div class="card stack">
    <h2>"The start"</h2>
    <p class="muted">
      "The race starts by itself on {locale.date_time(race.starts_at)}. If the gun is late, you can set the race clock afterward."
    </p>
    <div class="row">
      <button on.click={await start_now()}><Icon name={icons.flag}/>"Start now"</button>
      <button class="ghost" on.click={await call_off()}>"Call off the race"</button>
    </div>
  </div>
}

pub view GunControls(race: Overview) {
  fn set_gun(reading: ClockTime?) {
    now = server_clock.now() else fail calls.invalid("The server's clock hasn't answered yet.")
    await Server.race_day.set_gun(race.id, now - 1s * (reading?.seconds else 0))
    toasts.show("The race clock is set.", kind: :success)
  }

  <div class="card stack">
    <h2>"Was the gun late?"</h2>
    if race.has_real_starts {
      <p class="muted">
        "The race clock can't be set while a real start is. Set each wave's under "
        <a href="/races/{race.id}/starts">"Starts"</a>
        ", or take them all back first."
      </p>
    } else {
      <form
        on.submit={
          await set_gun(form)
          form.reset()
        }
      >
        <label>
          "The starter's watch now reads"
          <input
            name="reading"
            aria-label="The starter's watch now reads"
            inputmode="decimal"
            placeholder="mm:ss"
            autocomplete="off"
          />
          <small>"Or leave it blank, and press the button as the gun goes."</small>
        </label>
        <div><button>"Set the race clock"</button></div>
      </form>
    }
  </div>
}
