import tasks
import server/scenarios { wait }
import ./account { joined, signed_in }
import ./helpers { enter, new_race, organizer, refusal, sealing, times_of }
import ./main { play }
import ./organizing
import ./races

with scenarios

const steady: [Str] = ["1:00:00", "1:00:00", "1:00:00", "1:15:00"]
const brisk: [Str] = ["50:00", "50:00", "50:00", "1:00:00"]

test "a runner keeps their bib when they change their prediction, and can withdraw" {
  play(() => {
    id = new_race(organizer())
    (ann, bo) = (enter("Ann", id, steady), enter("Bo", id, steady))
    _ = ann.send(sealing(ann, id, brisk))
    expect times_of(ann, id) == ["50:00", "50:00", "50:00", "1:00:00"]
    expect ann.send(Server.races.overview(id)).my_bib == 1

    ann.send(Server.entering.withdraw(id))
    expect times_of(ann, id).is_empty() and times_of(bo, id).size == 4
    expect bo.send(Server.races.overview(id)).entrants == 1
    _ = ann.send(sealing(ann, id, brisk))
    expect ann.send(Server.races.overview(id)).my_bib == 3
  })
}

test "from the start, nobody can enter, change their prediction or withdraw" {
  play(() => {
    id = new_race(organizer())
    (ann, bo) = (enter("Ann", id, steady), joined("Bo"))
    wait(1h)
    too_late = "It's too late for that, since the race has started."
    expect refusal(ann, sealing(ann, id, brisk)) == too_late
    expect refusal(ann, Server.entering.withdraw(id)) == too_late
    expect refusal(bo, sealing(bo, id, brisk)) == too_late
    expect times_of(ann, id) == ["1:00:00", "1:00:00", "1:00:00", "1:15:00"]
  })
}

test "a prediction needs a time for each of this course's sections" {
  play(() => {
    (id, ann) = (new_race(organizer()), joined("Ann"))
    expect refusal(ann, sealing(ann, id, steady[..3])) == "Predict a time for every section."
    expect refusal(ann, sealing(ann, id, ["30:00:00", "30:00:00", "30:00:00", "10:00:00"]))
      == "Your sections have to add up to less than 100 hours."

    blank = ann.send(Server.entering.my_plan(id))
    short = Plan { sections: [PlannedSection { ends_at: 10, time: ClockTime { seconds: 60 } }] }
    expect refusal(ann, Server.entering.seal(id, Edit.of(blank, short)))
      == "That prediction isn't for this course. Reload the page and try again."
  })
}

test "a plan for the old course isn't sealed, and the first entry fixes the distances" {
  play(() => {
    (olga, ann) = (organizer(), joined("Ann"))
    id = new_race(olga)
    (for_old_course, first) =
      (sealing(ann, id, steady), olga.send(Server.organizing.details_of(id)))
    var moved = copy first
    moved.checkpoints[0].km = 5
    saved = olga.send(Server.organizing.update(id, Edit.of(first, moved)))
    expect ann.send(for_old_course) fails e and e.code == "changed_elsewhere"

    _ = ann.send(sealing(ann, id, steady))
    expect olga.send(Server.organizing.update(id, Edit.of(saved, first))) fails e
      and e.message.starts_with("Runners have sealed predictions for these sections")
    var renamed = copy saved
    renamed.checkpoints[0].name = "Lock"
    expect refusal(olga, Server.organizing.update(id, Edit.of(saved, renamed))) is none
  })
}

test "an organizer can't enter their own race, and an admin who enters one can't manage it" {
  play(() => {
    (olga, admin) = (organizer(), signed_in("admin"))
    id = new_race(olga)
    expect refusal(olga, sealing(olga, id, steady))
      == "You can't run in a race that you organize or time."
    _ = admin.send(sealing(admin, id, steady))
    expect refusal(admin, Server.organizing.call_off(id))
      == "You can't manage a race that you're running in."
  })
}

test "runners who enter at the same moment get different bibs" {
  play(() => {
    simulate(only: [], () => {
      id = new_race(organizer())
      runners = ["Ann", "Bo", "Cy"].map(name => joined(name))
      call = sealing(runners[0], id, steady)
      replies = tasks.map_index(runners.size, i => runners[i].post_call(call))
      expect replies.all(reply => reply.status() == 200)
      bibs = runners.filter_map(runner => runner.send(Server.races.overview(id)).my_bib)
      expect bibs.sorted() == [1, 2, 3]
    })
  })
}
