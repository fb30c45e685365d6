// Calls that are still being saved as the race starts, or that cross an organizer's decision.
import calls { ExportCall }
import tasks
import server/scenarios { TestClient, kill, move_clock, set_disk_fault, start, wait }
import ./helpers {
  River, at, at_once, enter, finish, making_final, new_race, organizer, pressing, recording,
  refusal, removing, river_at, sealing, steady, wait_until,
}
import ./main { play }
import ./organizing
import ./race_day
import ./results
import ./entering

with scenarios

// Sends a change this long before the start, to a disk that takes two seconds to save it, and has
// `reader` ask for the standings just after the start. Returns whether the change was saved, and
// whether the standings showed anyone.
fn cross_start<T: Owned>(
  writer: TestClient,
  change: ExportCall<T>,
  lead: Duration,
  reader: TestClient,
  race_id: Str,
) -> (Bool, Bool) {
  wait_until("09:59")
  wait(1m - lead)
  set_disk_fault(:slow(2s), optional: true)
  replies = tasks.map_index(2, i => {
    if i == 0 { return writer.post_call(change) }
    _ = tasks.sleep(lead + 500ms)
    reader.post_call(Server.results.standings(race_id))
  })

  set_disk_fault(:ok)
  expect replies[1].status() == 200
  (replies[0].status() == 200, replies[1].contains("predicted_finish"))
}

test "a race is either called off or revealed, and never both" {
  (lead, is_in_time) = each((11s, true), (10s, true), (1s, true), (0s, false))
  play(() => {
    olga = organizer()
    id = new_race(olga)
    ann = enter("Ann", id, steady)
    expect cross_start(olga, Server.organizing.call_off(id), lead, ann, id)
      == (is_in_time, not is_in_time)
    wait(5s)
    expect ann.send(Server.results.standings(id)).is_empty() == is_in_time
  })
}

test "a prediction that arrives before the start counts, even if it's saved after it" {
  play(() => {
    id = new_race(organizer())
    (ann, bo) = (enter("Ann", id, steady), enter("Bo", id, steady))
    change = sealing(ann, id, ["50:00", "50:00", "50:00", "1:00:00"])
    expect cross_start(ann, change, 1s, bo, id) == (true, false)
    wait(5s)
    expect bo.send(Server.results.standings(id)).map(it => it.predicted_finish) == [12_600, 15_300]
  })
}

test "a prediction that has been shown can't be changed by setting the server's clock back" {
  play(() => {
    id = new_race(organizer())
    ann = enter("Ann", id, steady)
    wait_until("10:01")
    shown = ann.send(Server.results.standings(id))
    expect shown.size == 1

    move_clock(-5m)
    too_late = "It's too late for that, since the race has started."
    expect refusal(ann, sealing(ann, id, ["55:00"])) == too_late
    expect refusal(ann, Server.entering.withdraw(id)) == too_late
    expect ann.send(Server.results.standings(id)) == shown
  })
}

test "a prediction isn't shown while a change to it is still being saved" {
  play(() => {
    id = new_race(organizer())
    (ann, bo) = (enter("Ann", id, steady), enter("Bo", id, steady))
    expect cross_start(ann, Server.entering.withdraw(id), 1s, bo, id) == (true, false)
  })
}

test "an entry is either removed or revealed, and never both" {
  (lead, is_in_time) = each((1s, true), (0s, false))
  play(() => {
    olga = organizer()
    id = new_race(olga)
    ann = enter("Ann", id, steady)
    expect cross_start(olga, removing(olga, id, 1, "Entered twice"), lead, ann, id)
      == (is_in_time, not is_in_time)
    wait(5s)
    expect ann.send(Server.results.standings(id)).is_empty() == is_in_time
  })
}

test "a race whose start comes while the server is down starts from its own time" {
  play(() => {
    olga = organizer()
    id = new_race(olga)
    ann = enter("Ann", id, steady)
    kill()
    wait(2h)
    start([])
    expect refusal(ann, sealing(ann, id, ["55:00"]))
      == "It's too late for that, since the race has started."
    olga.send(pressing(id, finish, 1, at("10:50")))
    expect ann.send(Server.results.standings(id))[0].finish == 3000
  })
}

test "a prediction that crosses an early start is in the standings just if it was accepted" {
  set_time_limit(2m)
  play(() => {
    olga = organizer()
    id = new_race(olga)
    ann = enter("Ann", id, steady)
    change = sealing(ann, id, ["50:00", "50:00", "50:00", "1:00:00"])
    calls = [olga.new_call(Server.race_day.start_now(id)), ann.new_call(change)]
    simulate(only: [], () => {
      (has_started, is_changed) = at_once(calls)
      expect has_started
      expect ann.send(Server.results.standings(id))[0].predicted_finish
        == if is_changed { 12_600 } else { 15_300 }
    })
  })
}

test "a press that crosses the setting of the gun counts from whichever gun stands" {
  set_time_limit(2m)
  play(() => {
    River { id, olga, tim, .. } = river_at("14:30")
    calls = [
      olga.new_call(Server.race_day.set_gun(id, at("10:05"))),
      tim.new_call(pressing(id, finish, 1, at("14:00"))),
    ]

    simulate(only: [], () => {
      (is_gun_set, is_timed) = at_once(calls)
      expect is_timed
      expect tim.send(Server.results.standings(id))[0].finish
        == if is_gun_set { 14_100 } else { 14_400 }
    })
  })
}

test "of a winning time and final results that cross, just one is saved" {
  set_time_limit(2m)
  play(() => {
    River { id, olga, tim, .. } = river_at("14:30")
    calls = [
      olga.new_call(making_final(olga, id)),
      tim.new_call(recording(id, finish, 1, "4:15:00")),
    ]
    simulate(only: [], () => {
      (is_final, is_timed) = at_once(calls)
      expect is_final != is_timed
      expect (tim.send(Server.results.standings(id))[0].place == 1) == is_timed
    })
  })
}
