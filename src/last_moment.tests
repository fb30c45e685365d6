// Calls that are still being saved as the race starts.
import calls { ExportCall }
import tasks
import server/scenarios { TestClient, set_disk_fault, wait }
import ./helpers { enter, new_race, organizer, refusal, sealing, steady, wait_until }
import ./main { play }
import ./organizing
import ./results

with scenarios

// Sends a change this long before the start, to a disk that takes two seconds to save it, and has
// `reader` ask for the standings just after the start. Returns whether the change was saved, and
// whether the standings showed anyone.
fn cross_start<T: Owned>(
  writer: TestClient,
  change: ExportCall<T>,
  lead: Duration,
  reader: TestClient,
  race_id: Str,
) -> (Bool, Bool) {
  wait_until("09:59")
  wait(1m - lead)
  set_disk_fault(:slow(2s), optional: true)
  replies = tasks.map_index(2, i => {
    if i == 0 { return writer.post_call(change) }
    _ = tasks.sleep(lead + 500ms)
    reader.post_call(Server.results.standings(race_id))
  })

  set_disk_fault(:ok)
  expect replies[1].status() == 200
  (replies[0].status() == 200, replies[1].contains("predicted_finish"))
}

test "a race is either called off or revealed, and never both" {
  (lead, is_in_time) = each((11s, true), (10s, false), (1s, false))
  play(() => {
    olga = organizer()
    id = new_race(olga)
    ann = enter("Ann", id, steady)
    expect cross_start(olga, Server.organizing.call_off(id), lead, ann, id)
      == (is_in_time, not is_in_time)
  })
}

test "an organizer is told why a race can't be called off at the last moment" {
  play(() => {
    olga = organizer()
    id = new_race(olga)
    wait_until("09:59")
    wait(55s)
    expect refusal(olga, Server.organizing.call_off(id))
      == "The race starts within ten seconds, so it's too late to call it off."
  })
}

test "a prediction that arrives before the start counts, even if it's saved after it" {
  play(() => {
    id = new_race(organizer())
    (ann, bo) = (enter("Ann", id, steady), enter("Bo", id, steady))
    change = sealing(ann, id, ["50:00", "50:00", "50:00", "1:00:00"])
    expect cross_start(ann, change, 1s, bo, id) == (true, true)
    expect bo.send(Server.results.standings(id)).map(it => it.predicted_finish) == [12_600, 15_300]
  })
}
