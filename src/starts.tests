import server/scenarios { TestClient }
import ./account { signed_in }
import ./desk
import ./helpers {
  InWaves, at, at_once, bridge, enter, in_waves, main_wave, making_final, new_race, organizer,
  pressing, recording, refusal, run_in_waves, scores, sealing, starting, steady, timekeeper,
  wait_until,
}
import ./main { play }
import ./race_day
import ./results

with scenarios

const main_start = Whose.wave(main_wave.id)
const as_planned: List<Text> = ["1 Ann 1:00", "1 Bo 1:00", "3 Cy 1:10"]

// Each runner's start, in the order of their bibs.
fn starts_of(member: TestClient, race_id: Str) -> List<Text> {
  member.send(Server.results.standings(race_id))
    .sorted_by(it => it.bib)
    .map(it => clock_text(it.start))
}

test "scores follow a wave's real start, which can't change while the results are final" {
  play(() => {
    InWaves { id, olga, tim, ann, .. } = run_in_waves()
    tim.send(starting(id, main_start, "1:00:00", "1:00:20"))
    expect scores(ann, id) == ["1 Bo 0:40", "2 Cy 0:50", "3 Ann 1:00"]
    expect ann.send(Server.results.standings(id))[0].finish == 15_280
    expect tim.send(Server.desk.at(id, bridge)).runners[1].time?.seconds == 7230

    olga.send(making_final(olga, id))
    frozen = "The results are final. The organizer would have to reopen them."
    expect refusal(tim, starting(id, main_start, "*1:00:20", "")) == frozen
    expect refusal(olga, starting(id, :runner(1), "0:00", "0:30")) == frozen
    olga.send(Server.race_day.reopen(id))
    tim.send(starting(id, main_start, "*1:00:20", ""))
    expect scores(ann, id) == as_planned
  })
}

test "a start can't come after a time, and a runner's separate start overrides their wave's" {
  play(() => {
    InWaves { id, olga, ann, .. } = run_in_waves()
    expect refusal(olga, starting(id, main_start, "1:00:00", "2:00:30"))
      == "Bo (bib 2) passed Bridge at 2:00:30, so they can't have started at 2:00:30."
    expect refusal(olga, starting(id, :runner(3), "1:00:00", "3:01:10"))
      == "Cy (bib 3) passed Mill at 3:01:10, so they can't have started at 3:01:10."
    expect scores(ann, id) == as_planned

    olga.send(starting(id, :runner(3), "1:00:00", "1:01:10"))
    expect scores(ann, id) == ["1 Cy 0:00", "2 Ann 1:00", "2 Bo 1:00"]
    olga.send(starting(id, main_start, "1:00:00", "1:00:20"))
    expect scores(ann, id) == ["1 Cy 0:00", "2 Bo 0:40", "3 Ann 1:00"]
    olga.send(starting(id, :runner(3), "*1:01:10", ""))
    expect scores(ann, id) == ["1 Bo 0:40", "2 Cy 0:50", "3 Ann 1:00"]

    // With a start of his own, Bo no longer holds his wave back.
    olga.send(starting(id, :runner(2), "1:00:20", "2:00:29"))
    olga.send(starting(id, main_start, "*1:00:20", "2:00:30"))
    expect starts_of(ann, id) == ["0:00", "2:00:29", "2:00:30"]
  })
}

test "only a race's crew can read who changed each start, when, and from what" {
  play(() => {
    InWaves { id, olga, tim, ann, .. } = run_in_waves()
    tim.send(starting(id, main_start, "1:00:00", "1:00:20"))
    wait_until("15:40")
    olga.send(starting(id, :runner(3), "1:00:20", "1:01:10"))

    // These change nothing, so they aren't logged.
    olga.send(starting(id, :runner(3), "*1:01:10", "1:01:10"))
    olga.send(starting(id, :wave(0), "0:00", ""))
    expect refusal(olga, starting(id, main_start, "*1:00:20", "2:00:30")) is not none

    changes = olga.send(Server.starts.history(id))
    expect changes.map(it => "{it.made_by}: {it.name} {it.was.seconds} to {it.start.seconds}")
      == ["Olga: Cy (bib 3) 3620 to 3670", "Tim: Main 3600 to 3620"]
    expect changes.map(it => (it.made_at - at("15:00")) / 1m) == [40, 30]
    expect tim.send(Server.starts.history(id)) == changes
    expect ann.send(Server.starts.history(id)) fails e and e.kind is :forbidden
  })
}

test "a wave that left early can't be put back to a plan that's after one of its times" {
  play(() => {
    InWaves { id, tim, .. } = in_waves()
    wait_until("10:58")
    tim.send(starting(id, main_start, "1:00:00", "0:00"))
    tim.send(recording(id, bridge, 3, "58:00"))
    expect refusal(tim, starting(id, main_start, "*0:00", ""))
      == "Cy (bib 3) passed Bridge at 58:00, so they can't have started at 1:00:00."
  })
}

test "a late gun that nobody set is put right by the real start of the only wave" {
  play(() => {
    olga = organizer()
    id = new_race(olga)
    ed = enter("Ed", id, steady)
    wait_until("11:03")
    olga.send(pressing(id, bridge, 1, at("11:03")))
    olga.send(starting(id, :wave(0), "0:00", "3:00"))
    expect olga.send(Server.desk.at(id, bridge)).runners[0].time?.seconds == 3780
    expect ed.send(Server.results.standings(id))[0].stretches[0].actual == 3600
  })
}

test "only a race's crew set a start, while it's under way, and only the one that they saw" {
  play(() => {
    InWaves { id, olga, tim, ann, .. } = in_waves()
    (ada, omar) = (signed_in("admin"), organizer("Omar"))
    _ = ada.send(sealing(ada, id, steady, main_wave))
    outsiders = [ann, ada, timekeeper("Tess", omar, new_race(omar)), copy omar]
    wait_until("09:30")
    expect refusal(olga, starting(id, main_start, "1:00:00", "0:00"))
      == "The race hasn't started yet."

    wait_until("10:30")
    for outsider in outsiders {
      for whose in [main_start, :runner(2)] {
        expect outsider.send(starting(id, whose, "1:00:00", "30:00")) fails e
          and e.kind is :forbidden
      }
    }

    expect refusal(olga, starting(id, :wave(9), "1:00:00", "30:00")) == "There's no such wave."
    expect refusal(olga, starting(id, :runner(9), "1:00:00", "30:00"))
      == "Nobody in this race has bib 9."
    expect refusal(olga, starting(id, main_start, "1:00:00", "31:01"))
      == "31:01 hasn't come yet. The race clock reads 30:00."
    olga.send(starting(id, main_start, "1:00:00", "31:00"))
    changed = "That start has changed since you saw it, and is now 31:00."
    expect refusal(tim, starting(id, main_start, "1:00:00", "30:00")) == changed
    expect refusal(tim, starting(id, :runner(2), "1:00:00", "30:00")) == changed
    expect starts_of(tim, id) == ["0:00", "31:00", "31:00", "31:00"]
  })
}

test "the gun can't be set while any real start is, even one that's as planned" {
  whose = each(Whose.wave(0), Whose.runner(1))
  play(() => {
    InWaves { id, olga, .. } = in_waves()
    wait_until("10:30")
    olga.send(starting(id, whose, "0:00", "0:00"))
    expect refusal(olga, Server.race_day.set_gun(id, at("10:02")))
      == "A real start has been set by this clock, so it can't be set until that's taken back."
    olga.send(starting(id, whose, "*0:00", ""))
    expect refusal(olga, Server.race_day.set_gun(id, at("10:02"))) is none
  })
}

test "a pressed start is the whole seconds from the real gun, and isn't before it" {
  play(() => {
    InWaves { id, olga, .. } = in_waves()
    wait_until("11:30")
    olga.send(Server.race_day.set_gun(id, at("10:02")))
    seen = Seen.of(Start { seconds: 3600, is_set: false })
    expect refusal(olga, Server.starts.set(id, main_start, seen, :pressed(at("10:02") - 1ms)))
      == "Nobody can start before the gun."
    expect refusal(olga, Server.starts.set(id, main_start, seen, :pressed(at("11:32"))))
      == "1:30:00 hasn't come yet. The race clock reads 1:28:00."
    olga.send(Server.starts.set(id, main_start, seen, :pressed(at("11:03") + 999ms)))
    expect starts_of(olga, id) == ["0:00", "1:01:00", "1:01:00"]
  })
}

test "of a start and a time before it, or two starts, that are sent at once, just one is saved" {
  set_time_limit(2m)
  is_time = each(true, false)
  play(() => {
    InWaves { id, olga, tim, .. } = in_waves()
    wait_until("11:30")
    other = if is_time {
      recording(id, bridge, 2, "1:10:00")
    } else {
      starting(id, main_start, "1:00:00", "1:05:00")
    }

    calls = [olga.new_call(starting(id, main_start, "1:00:00", "1:20:00")), tim.new_call(other)]
    simulate(only: [], () => {
      (is_olgas, is_tims) = at_once(calls)
      expect is_olgas != is_tims
      expect starts_of(tim, id)[1]
        == if is_olgas { "1:20:00" } else if is_time { "1:00:00" } else { "1:05:00" }
    })
  })
}
