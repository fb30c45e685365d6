// What the server saves, and the rules that it follows. Rows are held in memory, and each change is
// synced to a log on disk before the reply is sent.
import server/members
import server/private_rows { Private }
import server/saved_state
import server/store
import ../share/clock { Seconds, StartSeconds }
import ../share/waves { Start }
import ./race { Race }
import ./roles { Role }
import ./rules
import ./times { Times }

// A form shows the message that follows each `where`.
pub type UserName = Text
  where not it.is_blank() and it.char_count() <= 100, "Enter a name of up to 100 characters."

// A race's id, and then a user's.
pub type InRace = (Text, Text)

pub data RaceIndexes { start: store.Due }

pub RaceIndexes is store.Indexes<Text, Race> {
  fn add_keys(edit self, _id: Text, race: Race) {
    if race.status is :on { @start.add(race.starts_at) }
  }
}

pub type Reason = Text
  where not it.is_blank() and it.char_count() <= 200, "Give a reason of up to 200 characters."

// The default `wave_id` is that of the one wave that a race begins with.
pub data Entry { bib: Int, disqualified_for: Reason? = none, wave_id: Int = 0 }

pub data EntryIndexes { bib: store.Index<(Text, Int)>, wave: store.Index<(Text, Int)> }

pub EntryIndexes is store.Indexes<InRace, Entry> {
  fn add_keys(edit self, key: InRace, entry: Entry) {
    @bib.add_unique((key.0, entry.bib))
    @wave.add((key.0, entry.wave_id))
  }
}

// Why someone's entry was removed. It's kept until they enter again.
pub data Removal { reason: Reason }

pub data Prediction { sections: List<Seconds> }

pub data Timekeeper { appointed_by: Text }

pub data TimekeeperIndexes { member: store.Index<Text> }

pub TimekeeperIndexes is store.Indexes<InRace, Timekeeper> {
  fn add_keys(edit self, key: InRace, _timekeeper: Timekeeper) { @member.add(key.1) }
}

pub type Timekeepers = store.Table<InRace, Timekeeper, store.InMemory, TimekeeperIndexes>

// A time that was recorded, corrected or removed.
pub data TimeChange {
  bib: Int,
  checkpoint: Int,
  was: Seconds?,
  time: Seconds?,
  made_by: Text,
  made_at: Moment,
}

// The ids of the race, the runner and the change. A later change has a higher id.
pub type LogKey = (Text, Text, Text)

pub data LogIndexes { checkpoint: store.Index<(Text, Int, Text)> }

pub LogIndexes is store.Indexes<LogKey, TimeChange> {
  fn add_keys(edit self, key: LogKey, change: TimeChange) {
    @checkpoint.add((key.0, change.checkpoint, key.2))
  }
}

// Whose start it is, by the id of a wave or of a user.
pub type Starter = wave(Int) | runner(Text)

// A real start that was set, replaced or taken back.
pub data StartChange { starter: Starter, was: Start, start: Start, made_by: Text, made_at: Moment }

pub type State {
  // By user id. Show these to others, and not email addresses.
  pub names: store.Table<Text, UserName> = store.Table(),
  pub races: store.Table<Text, Race, store.InMemory, RaceIndexes> = store.Table(),  // by id
  pub entries: store.Table<InRace, Entry, store.InMemory, EntryIndexes> = store.Table(),
  pub predictions: store.Table<InRace, Private<Prediction>> = store.Table(),
  pub removals: store.Table<InRace, Removal> = store.Table(),
  pub timekeepers: Timekeepers = store.Table(),
  pub times: store.Table<InRace, Times> = store.Table(),  // only for runners who have any
  pub time_log: store.Table<LogKey, TimeChange, store.InMemory, LogIndexes> = store.Table(),

  // When each time that a desk sent was accepted, by the ids of its race, its sender and its stamp.
  pub saved_stamps: store.Table<(Text, Text, Int), Moment> = store.Table(),

  // The real starts that have been set, of waves by their race's id and their own, and of runners.
  pub wave_starts: store.Table<(Text, Int), StartSeconds> = store.Table(),
  pub runner_starts: store.Table<InRace, StartSeconds> = store.Table(),

  // By the ids of the race and the change. A later change has a higher id.
  pub start_log: store.Table<(Text, Text), StartChange> = store.Table(),
}

pub State is store.Tables

pub const database = saved_state.Database<State>.new()

// Users sign in with an email address that they've shown is theirs. Their session is in a cookie.
pub const store_options: saved_state.Options = saved_state.Options {
  members: members.Options {
    token_transport: :cookie,
    names: :confirmed_emails,
    // So that an admin who leaves can be removed by another. Any admin can then demote or disable
    // the rest, so say that in your README.
    top_role: Role.admin.rank(),
  },
}

pub State is saved_state.Stored {
  keeps_members = true
  keeps_jobs = true
  staff_role = Role.organizer.rank()  // The lowest rank for an export that takes `Staff`.

  // This runs after every change, whichever mutation or sign-up made it. If a rule is broken,
  // nothing is saved. rules.stet spells each one out.
  fn rules(before: State, after: State, edit tx: saved_state.Tx) {
    // A new table won't compile until it's listed here, as a reminder to give it rules.
    State {
      names: _,
      races: _,
      entries: _,
      predictions: _,
      removals: _,
      timekeepers: _,
      times: _,
      time_log: _,
      saved_stamps: _,
      wave_starts: _,
      runner_starts: _,
      start_log: _,
    } = after

    own_names =
      tx.keeps_rule("only staff can set someone else's name", rules.own_names(before, after, tx))
    proved require own_names

    new_races = tx.keeps_rule(
      "only an organizer creates a race, in their own name and before its start",
      rules.new_races(before, after, tx),
    )
    proved require new_races

    managed_races = tx.keeps_rule(
      "only its organizer or an admin changes a race",
      rules.managed_races(before, after, tx),
    )
    proved require managed_races

    start_is_for_good = tx.keeps_rule(
      "a race that has started stays started, on the same course",
      rules.start_is_for_good(before, after, tx),
    )
    proved require start_is_for_good

    fair_start = tx.keeps_rule(
      "a start is never backdated, or put off in its last minute",
      rules.fair_start(before, after, tx),
    )
    proved require fair_start

    fair_gun = tx.keeps_rule(
      "the gun is between the start and now, and is only set while there are no times or real starts",
      rules.fair_gun(before, after, tx),
    )
    proved require fair_gun

    fixed_distances = tx.keeps_rule(
      "no checkpoint moves once someone has entered",
      rules.fixed_distances(before, after, tx),
    )
    proved require fixed_distances

    fixed_waves = tx.keeps_rule(
      "a race's waves only change before its start",
      rules.fixed_waves(before, after, tx),
    )
    proved require fixed_waves

    sealed_predictions = tx.keeps_rule(
      "only its runner changes a prediction, or a manager removes it, and only before the start",
      rules.sealed_predictions(before, after, tx),
    )
    proved require sealed_predictions

    whole_predictions = tx.keeps_rule(
      "every entrant has a prediction, with a time for each section",
      rules.whole_predictions(before, after, tx),
    )
    proved require whole_predictions

    own_entries = tx.keeps_rule(
      "only a runner enters or withdraws, or a manager removes them, and only before the start",
      rules.own_entries(before, after, tx),
    )
    proved require own_entries

    own_waves = tx.keeps_rule(
      "only a runner changes their wave, and only before the start",
      rules.own_waves(before, after, tx),
    )
    proved require own_waves

    known_waves = tx.keeps_rule(
      "every entrant is in one of their race's waves",
      rules.known_waves(before, after, tx),
    )
    proved require known_waves

    explained_removals = tx.keeps_rule(
      "a runner who is removed has a reason, until they enter again",
      rules.explained_removals(before, after, tx),
    )
    proved require explained_removals

    unique_bibs = tx.keeps_rule(
      "no two runners in a race have the same bib",
      rules.unique_bibs(before, after, tx),
    )
    proved require unique_bibs

    officials_stay_out = tx.keeps_rule(
      "nobody runs in a race that they organize or time",
      rules.officials_stay_out(before, after, tx),
    )
    proved require officials_stay_out

    managed_timekeepers = tx.keeps_rule(
      "only its organizer or an admin chooses a race's timekeepers",
      rules.managed_timekeepers(before, after, tx),
    )
    proved require managed_timekeepers

    named_timekeepers =
      tx.keeps_rule("every timekeeper is a member", rules.named_timekeepers(before, after, tx))
    proved require named_timekeepers

    official_times = tx.keeps_rule(
      "only a race's timekeepers change its times, and only while it's under way",
      rules.official_times(before, after, tx),
    )
    proved require official_times

    whole_times = tx.keeps_rule(
      "times are an entrant's, with a place for each checkpoint",
      rules.whole_times(before, after, tx),
    )
    proved require whole_times

    official_starts = tx.keeps_rule(
      "only a race's timekeepers change its real starts, and only while it's under way",
      rules.official_starts(before, after, tx),
    )
    proved require official_starts

    possible_starts = tx.keeps_rule(
      "a real start is a wave's or an entrant's, and is at most a minute ahead of the race clock",
      rules.possible_starts(before, after, tx),
    )
    proved require possible_starts

    times_after_start = tx.keeps_rule(
      "each of a runner's times is after their start",
      rules.times_after_start(before, after, tx),
    )
    proved require times_after_start

    logged_starts = tx.keeps_rule(
      "every change to a real start is logged",
      rules.logged_starts(before, after, tx),
    )
    proved require logged_starts

    truthful_start_log = tx.keeps_rule(
      "a logged start has the maker, moment, old start and new of a real change, for good",
      rules.truthful_start_log(before, after, tx),
    )
    proved require truthful_start_log

    logged_times = tx.keeps_rule(
      "every change to a time is logged in its maker's name, for good",
      rules.logged_times(before, after, tx),
    )
    proved require logged_times

    truthful_log = tx.keeps_rule(
      "a row of the log has the bib, the old time, the new time and the moment of a real change",
      rules.truthful_log(before, after, tx),
    )
    proved require truthful_log

    complete_log = tx.keeps_rule(
      "each time that changes gets a row of its own in the log",
      rules.complete_log(before, after, tx),
    )
    proved require complete_log

    lasting_stamps = tx.keeps_rule(
      "a stamp is saved in its sender's name, and is never forgotten",
      rules.lasting_stamps(before, after, tx),
    )
    proved require lasting_stamps

    fair_disqualifications = tx.keeps_rule(
      "only its organizer or an admin disqualifies a race's runner, while it's under way",
      rules.fair_disqualifications(before, after, tx),
    )
    proved require fair_disqualifications

    // Whichever table a change edits, it leaves nobody with a time that isn't after their start.
    if not tx.skips_proof {
      proved require if rules.has_no_early_times(before) { rules.has_no_early_times(after) }
    }
  }
}
