// Entering a race. A runner enters by sealing a prediction, so no entrant is without one.
import calls { Edit, Seen }
import fields
import server/backend { Tx, User }
import server/private_rows { Private }
import ../share/clock { ClockTime, Seconds }
import ../share/course { Checkpoint, Distance }
import ../share/phase { Phase }
import ../share/waves { Wave }
import ./access
import ./account
import ./race { Race }
import ./state { Entry, InRace, Prediction, Reason, Removal, State }

// Each section says where it ends, so a plan for another course can't be sealed for this one.
pub data PlannedSection { key ends_at: Distance, time: ClockTime? }

// A prediction as the form has it. It's blank until the runner has entered, and has no wave if
// the race has only one.
pub data Plan { sections: List<PlannedSection>, wave_id: Int? = none }

fn Plan.new(race: Race, entry: Entry?, prediction: Prediction?) -> Plan {
  var sections = List<PlannedSection>()
  for i, checkpoint in race.course {
    time = prediction.map(sealed => ClockTime { seconds: sealed.sections[i] })
    sections.push(PlannedSection { ends_at: checkpoint.km, time })
  }

  Plan { sections, wave_id: if race.waves.size > 1 { entry?.wave_id } else { none } }
}

// Whoever may remove an entry also gets its runner's id, since a bib can pass to someone else, and
// two runners can have the same name.
pub data Entrant { bib: Int, name: Text, wave_id: Int = 0, runner_id: Text? = none }

pub Entrant is fields.Fields

export query start_list(user: User, db: State, id: Text) -> List<Entrant> {
  may_remove = access.may_manage(db, user.id, user.role, id)
  access.entries(db, id).map(((runner_id, entry)) => Entrant {
    bib: entry.bib,
    name: account.name_of(db, runner_id),
    wave_id: entry.wave_id,
    runner_id: if may_remove { runner_id } else { none },
  })
}

export query my_plan(user: User, db: State, id: Text) -> Plan {
  claim succeeds == (db.races.row(id) is not none)
  claim if succeeds and db.races.row(id) is some(race) {
    result.sections.map(it => it.ends_at) == race.course.map(it => it.km)
  }

  claim if succeeds {
    every i in 0..result.sections.size {
      result.sections[i].time?.seconds == access.sealed_by(db, id, user.id)?.sections.get(i)
    }
  }

  Plan(access.race(db, id), access.entry(db, id, user.id), access.own_prediction(db, user, id))
}

// Enters the race, or replaces the prediction and the wave of someone who has already entered.
export mutation seal(
  user: User,
  edit db: State,
  edit tx: Tx,
  id: Text,
  change: Edit<Plan>,
) -> Plan {
  // It's saved as it was typed, and in this race alone.
  claim if succeeds {
    result.sections == change.over(my_plan(user, old db, id)).sections
      and access.sealed_by(db, id, tx.user_id) is some(sealed)
      and spells(result, sealed.sections)
  }

  // They're put in the wave that they chose, and never in another.
  claim if succeeds {
    db.races.row(id) is some(saved)
      and db.entries.row((id, tx.user_id)) is some(entry)
      and chooses(change.over(my_plan(user, old db, id)), saved.waves, entry.wave_id)
  }

  claim db.predictions.differs_only_at((old db).predictions, (id, tx.user_id))
  claim db.entries.differs_only_at((old db).entries, (id, tx.user_id))

  // A new entrant gets a bib that nobody else has.
  claim if (old db).entries.row((id, tx.user_id)) is none
      and db.entries.row((id, tx.user_id)) is some(entry) {
    db.entries.count_by(it => it.bib, (id, entry.bib)) == 1
  }

  // Nobody who may enter is turned away.
  claim if (old db).races.row(id) is some(saved)
      and saved.phase(tx.now) is :entering
      and not access.is_official(old db, tx.user_id, id)
      and change.over(my_plan(user, old db, id)) returns typed
      and is_whole(typed, saved.course)
      and (any wave in saved.waves { chooses(typed, saved.waves, wave.id) }) {
    succeeds
  }

  race = access.race_to_enter(db, tx.user_id, id)
  race.check_phase(:entering, tx.now)
  plan = change.over(my_plan(user, db, id))
  prediction = Prediction { sections: read_times(plan, race.course) }
  wave_id = read_wave(plan, race.waves)

  key = (id, tx.user_id)
  was = db.entries.get(key) else Entry { bib: next_bib(db, id) }
  db.entries.put(key, Entry { ..was, wave_id })
  db.removals.remove(key)
  db.predictions.put(key, Private(tx.user_id, prediction))
  Plan { ..plan, wave_id: if race.waves.size > 1 { wave_id } else { none } }
}

// The race has this wave, and either the plan names it or there's nothing to choose between.
spec fn chooses(plan: Plan, all: [Wave], wave_id: Int) -> Bool {
  all.any(wave => wave.id == wave_id)
    and (plan.wave_id == wave_id or (plan.wave_id is none and all.size == 1))
}

// The plan has just these times, in this order.
spec fn spells(plan: Plan, times: [Seconds]) -> Bool {
  plan.sections.size == times.size
    and every i in 0..times.size { plan.sections[i].time?.seconds == times[i] }
}

// It has a time for each of this course's sections, and they add up to less than 100 hours.
spec fn is_whole(plan: Plan, course: [Checkpoint]) -> Bool {
  plan.sections.size == course.size
    and (every i in 0..course.size {
      plan.sections[i].ends_at == course[i].km and plan.sections[i].time is not none
    })
    and 0 < plan.sections.sum(it => it.time?.seconds else 0) < 100 * 3600
}

fn read_times(plan: Plan, course: [Checkpoint]) -> List<Seconds> {
  claim if succeeds { result.size == course.size and spells(plan, result) }
  claim succeeds == is_whole(plan, course)

  if plan.sections.map(it => it.ends_at) != course.map(it => it.km) {
    fail calls.invalid("That prediction isn't for this course. Reload the page and try again.")
  }

  times = plan.sections.filter_map(section => section.time?.seconds)
  if times.size != course.size { fail calls.invalid("Predict a time for every section.") }
  if Seconds.of(times.sum()) is none {
    fail calls.invalid("Your sections have to add up to less than 100 hours.")
  }

  times
}

fn read_wave(plan: Plan, all: [Wave]) -> Int {
  if plan.wave_id is some(id) {
    if waves.with_id(all, id) is some(wave) { return wave.id }
    fail calls.invalid("That wave has been removed. Choose another.", field: "wave_id")
  }

  [only] = all else fail calls.invalid("Choose a wave.", field: "wave_id")
  only.id
}

fn next_bib(db: State, race_id: Str) -> Int {
  claim every runner_id: Text {
    if db.entries.row((race_id, runner_id)) is some(entry) { entry.bib < result }
  }

  claim db.entries.rows_with(it => it.bib, (race_id, result)).size() == 0

  highest = db.entries.all_by(it => it.bib).under(race_id).reversed().limit(1).values()
  (highest.first()?.bib else 0) + 1
}

export mutation withdraw(edit db: State, edit tx: Tx, id: Text) {
  claim succeeds == ((old db).races.row(id)?.phase(tx.now) == Phase.entering)
  claim if succeeds { db.entries.row((id, tx.user_id)) is none }
  claim db.entries.differs_only_at((old db).entries, (id, tx.user_id))

  access.race(db, id).check_phase(:entering, tx.now)
  db.entries.remove((id, tx.user_id))
  db.predictions.remove((id, tx.user_id))
}

// Takes someone else off the start list, as if they'd withdrawn, and leaves them the reason.
export mutation remove(edit db: State, edit tx: Tx, id: Text, seen: Seen<Entrant>, reason: Reason) {
  // Neither whether it works nor what it saves depends on a prediction.
  claim succeeds
    == (access.may_manage(old db, tx.user_id, tx.role, id)
      and (old db).races.row(id) is some(race)
      and race.status is :on
      and tx.now < race.starts_at
      and seen.value.runner_id is some(shown)
      and (old db).entries.row((id, shown))?.bib == seen.value.bib
      and account.name_of(old db, shown) == seen.value.name)
  claim if succeeds {
    seen.value.runner_id is some(shown) and removes_just(old db, db, (id, shown), reason)
  }

  access.race_to_manage(db, tx.user_id, tx.role, id).check_phase(:entering, tx.now)
  changed = "That entry has changed or gone, so nobody was removed. Check the start list."
  (runner_id, _) = access.runner_with_bib(db, id, seen.value.bib) catch _ {
    fail calls.not_found(changed)
  }

  // Only who wears the bib has to be as it was shown, since it's the same entry in any wave.
  wearer = Seen.of((seen.value.runner_id, seen.value.name))
  wearer.check_unchanged((some(runner_id), account.name_of(db, runner_id)), message: changed)

  key = (id, runner_id)
  db.entries.remove(key)
  db.predictions.remove(key)
  db.removals.put(key, Removal { reason })
}

// This runner's entry and prediction give way to the reason, and everyone else's are as they were.
spec fn removes_just(before: State, after: State, key: InRace, reason: Reason) -> Bool {
  after.entries.row(key) is none
    and after.predictions.row(key) is none
    and after.removals.row(key)?.reason == reason
    and after.entries.differs_only_at(before.entries, key)
    and after.predictions.differs_only_at(before.predictions, key)
    and after.removals.differs_only_at(before.removals, key)
}
