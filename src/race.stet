// A race as it's saved.
import calls
import ../share/clock { clock_text }
import ../share/course { Course }
import ../share/phase { Phase }
import ../share/race_clock
import ../share/waves { Wave, Waves }

// A timekeeper's own stopwatch may be a little ahead of the race clock.
const max_seconds_ahead = 60

pub type RaceName = Text
  where not it.is_blank() and it.char_count() <= 80, "Enter a name of up to 80 characters."

pub type Place = Text
  where not it.is_blank() and it.char_count() <= 80, "Enter a place of up to 80 characters."

pub type About = Text where it.char_count() <= 2_000, "Keep this to 2,000 characters."

// The clock is enough to lock the predictions of a race that's `on`, but only a saved start reveals
// them. A clock can be set back, and a query can't see the changes that are still being saved.
pub type Status = on | started | final | called_off

pub data Race {
  organizer_id: Text,
  name: RaceName,
  place: Place,
  about: About,
  starts_at: Moment,
  course: Course,
  status: Status = :on,
  gun_delay: Duration = 0s,  // How long after `starts_at` the gun really went.
  waves: Waves = [Wave { id: 0, name: "Wave 1", minutes: 0 }],
}

// The race clock counts from this.
pub fn Race.gun_at(self) -> Moment { @starts_at + @gun_delay }

pub fn Race.check_not_ahead(self, seconds: Int, now: Moment) {
  if seconds > race_clock.seconds_at(@gun_at(), now) + max_seconds_ahead {
    reading = race_clock.text_at(@gun_at(), now)
    fail calls.invalid("{clock_text(seconds)} hasn't come yet. The race clock reads {reading}.")
  }
}

pub fn Race.phase(self, now: Moment) -> Phase {
  // The rules and the mutations both call this, so only these claims would notice a mistake in it.
  claim (result is :entering) == (@status is :on and now < @starts_at)
  claim (result is :starting) == (@status is :on and now >= @starts_at)
  claim (result is :running) == (@status is :started)
  claim result.has_started() == (@status is :started | :final)
  claim (result is :final) == (@status is :final)

  match @status {
    :on => if now < @starts_at { :entering } else { :starting }
    :started => :running
    :final => :final
    :called_off => :called_off
  }
}

// This needs no clock. A query that takes one is run every two seconds for each page that shows it.
pub fn Race.has_started(self) -> Bool { @status is :started | :final }

// A page that hears no more of a race works out the same phase as the server, until the race
// changes.
pub proof fn page_keeps_up(race: Race, heard_at: Moment, now: Moment) {
  claim if heard_at <= now {
    race.phase(heard_at).as_of(now, race.starts_at) == race.phase(now)
  }
}

// Refuses a call that comes at the wrong point in the race, and says why.
pub fn Race.check_phase(self, needed: Phase, now: Moment) {
  claim succeeds == (@phase(now) == needed)

  current = @phase(now)
  if current != needed { fail calls.invalid(why_not(current, needed)) }
}

pub fn Race.check_checkpoint(self, checkpoint: Int) {
  if not 0 <= checkpoint < @course.size { fail calls.not_found("There's no such checkpoint.") }
}

table why_not(current: Phase, needed: Phase) -> Str {
  :called_off | _         => "This race has been called off."
  :entering   | _         => "The race hasn't started yet."
  _           | :entering => "It's too late for that, since the race has started."
  :starting   | _         => "The race is just starting. Try again in a moment."
  :running    | _         => "The results aren't final yet."
  :final      | _         => "The results are final. The organizer would have to reopen them."
}
