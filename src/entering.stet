// Entering a race. A runner enters by sealing a prediction, so no entrant is without one.
import calls { Edit }
import fields
import server/backend { Tx, User }
import server/private_rows { Private }
import ../share/clock { ClockTime, Seconds }
import ../share/course { Checkpoint, Distance }
import ./access
import ./account
import ./state { Entry, Prediction, State }

// A section goes by the distance at which it ends. So if the course changes while someone is
// filling in their plan, their times can't be taken for those of other sections.
pub data PlannedSection { key ends_at: Distance, time: ClockTime? }

// A prediction as the form has it. It's blank until the runner has entered.
pub data Plan { sections: List<PlannedSection> }

fn Plan.new(course: [Checkpoint], prediction: Prediction?) -> Plan {
  var sections = List<PlannedSection>()
  for i, checkpoint in course {
    time = prediction.map(sealed => ClockTime { seconds: sealed.sections[i] })
    sections.push(PlannedSection { ends_at: checkpoint.km, time })
  }

  Plan { sections }
}

pub data Entrant { bib: Int, name: Text }

pub Entrant is fields.Fields

export query start_list(db: State, id: Text) -> List<Entrant> {
  access.entries(db, id).map(((runner_id, entry)) => {
    Entrant { bib: entry.bib, name: account.name_of(db, runner_id) }
  })
}

export query my_plan(user: User, db: State, id: Text) -> Plan {
  Plan(access.race(db, id).course, access.own_prediction(db, user, id))
}

// Enters the race, or replaces the prediction of someone who has already entered.
export mutation seal(
  user: User,
  edit db: State,
  edit tx: Tx,
  id: Text,
  change: Edit<Plan>,
) -> Plan {
  race = access.race_to_enter(db, tx.user_id, id)
  race.check_phase(:entering, tx.now)
  plan = change.over(Plan(race.course, access.own_prediction(db, user, id)))
  prediction = Prediction { sections: read_times(plan, race.course) }

  key = (id, tx.user_id)
  if not db.entries.has(key) { db.entries.insert(key, Entry { bib: next_bib(db, id) }) }
  db.predictions.put(key, Private(tx.user_id, prediction))
  plan
}

fn read_times(plan: Plan, course: [Checkpoint]) -> List<Seconds> {
  claim if succeeds { result.size == course.size }

  if plan.sections.map(it => it.ends_at) != course.map(it => it.km) {
    fail calls.invalid("That prediction isn't for this course. Reload the page and try again.")
  }

  times = plan.sections.filter_map(section => section.time?.seconds)
  if times.size != course.size { fail calls.invalid("Predict a time for every section.") }
  if Seconds.of(times.sum()) is none {
    fail calls.invalid("Your sections have to add up to less than 100 hours.")
  }

  times
}

fn next_bib(db: State, race_id: Str) -> Int {
  highest = db.entries.all_by(it => it.bib).under(race_id).reversed().limit(1).values()
  (highest.first()?.bib else 0) + 1
}

export mutation withdraw(edit db: State, edit tx: Tx, id: Text) {
  access.race(db, id).check_phase(:entering, tx.now)
  db.entries.remove((id, tx.user_id))
  db.predictions.remove((id, tx.user_id))
}
