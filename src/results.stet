// The standings, which every member may see from the start.
import fields
import server/backend { Now }
import ../share/clock { Seconds }
import ../share/scoring { Run, Stretch }
import ./access
import ./account
import ./state { Entry, State }

pub data Standing {
  key bib: Int,
  name: Text,
  place: Int?,
  score: Int?,  // Only those who are ranked have one.
  predicted_finish: Int,
  finish: Seconds?,
  missed: Int,  // how many checkpoints they passed without being timed
  disqualified_for: Text?,
  stretches: List<Stretch>,
}

pub Standing is fields.Fields { writes_null = true }

// Gives the finishers by place, then the others by how far they've got, and last the disqualified.
// Before the start there are none.
export query standings(db: State, now: Now, id: Text) -> List<Standing> {
  claim if succeeds and not has_started(db, now, id) { result.is_empty() }

  rank(db, now, id)
}

spec fn has_started(db: State, now: Moment, race_id: Str) -> Bool {
  db.races.row(race_id) is some(race) and race.phase(now).has_started()
}

// `ranked` is how many runners have a place.
pub data RunnerResult { standing: Standing, predicted: List<Seconds>, ranked: Int }

export query runner(db: State, now: Now, id: Text, bib: Int) -> RunnerResult {
  claim if succeeds { has_started(db, now, id) }

  (runner_id, _) = access.runner_with_bib(db, id, bib)
  predicted = access.revealed_prediction(db, now, id, runner_id).sections
  all = rank(db, now, id)
  standing = all.first_where(it => it.bib == bib) else panic("every entrant is in the standings")
  RunnerResult { standing, predicted, ranked: all.count(it => it.place is not none) }
}

pub fn rank(db: State, now: Moment, race_id: Str) -> List<Standing> {
  claim if succeeds {
    every standing in result { (standing.place is none) == (standing.score is none) }
  }

  claim if succeeds {
    every one in result {
      every other in result {
        if one.score is some(better) and other.score is some(worse) and better < worse {
          one.place is some(ahead) and other.place is some(behind) and ahead < behind
        }
      }
    }
  }

  race = access.race(db, race_id)
  if not race.phase(now).has_started() { return [] }

  entries = access.entries(db, race_id)
  runs = entries.map(((runner_id, entry)) => Run {
    predicted: access.revealed_prediction(db, now, race_id, runner_id).sections,
    passed: access.passed(db, race_id, race, runner_id),
    is_disqualified: entry.disqualified_for is not none,
  })

  scores = runs.map(run => run.score())
  places = scoring.places(scores)
  var all = List<Standing>()
  for i, (runner_id, entry) in entries {
    invariant all.size == i
    invariant every j in 0..i { all[j].place == places[j] and all[j].score == scores[j] }

    all.push(describe(entry, account.name_of(db, runner_id), runs[i], places[i]))
  }

  all.sorted_by(
    it => (
      it.disqualified_for is not none,
      it.place is none,
      it.place else 0,
      -checkpoints_reached(it),
    )
  )
}

fn describe(entry: Entry, name: Str, run: Run, place: Int?) -> Standing {
  stretches = scoring.stretches(run.predicted, run.passed)
  Standing {
    bib: entry.bib,
    name,
    place,
    score: run.score(),
    predicted_finish: run.predicted.sum(),
    finish: run.finish(),
    missed: stretches.sum(stretch => stretch.missed()),
    disqualified_for: entry.disqualified_for,
    stretches,
  }
}

fn checkpoints_reached(standing: Standing) -> Int { standing.stretches.size + standing.missed }
