import tasks
import server/scenarios { kill, start, wait }
import ./account { joined }
import ./desk
import ./helpers {
  River, at, bridge, correcting, enter, mill, new_race, organizer, park, pressing, recording,
  refusal, river, steady, timekeeper,
}
import ./main { play }
import ./race_day
import ./timekeepers

with scenarios

test "only a race's own timekeepers record its times, and not before the start" {
  play(() => {
    (olga, omar) = (organizer(), organizer("Omar"))
    (id, other_id) = (new_race(olga), new_race(omar))
    (ann, tim) = (enter("Ann", id, steady), timekeeper("Tim", olga, id))
    outsiders = [ann, omar, joined("Bo"), timekeeper("Tess", omar, other_id)]
    expect refusal(tim, recording(id, bridge, 1, "0:30")) == "The race hasn't started yet."
    expect refusal(tim, pressing(id, bridge, 1, at("10:00") + 30s))
      == "The race hasn't started yet."

    wait(3h)
    only_timekeepers = "Only this race's timekeepers can do that."
    for outsider in outsiders {
      expect refusal(outsider, recording(id, bridge, 1, "1:00:00")) == only_timekeepers
      expect refusal(outsider, pressing(id, bridge, 1, at("11:00"))) == only_timekeepers
      expect refusal(outsider, correcting(id, bridge, 1, "", "1:00:00")) == only_timekeepers
    }

    expect refusal(tim, recording(id, bridge, 1, "1:00:00")) is none
    olga.send(Server.timekeepers.dismiss(id, olga.send(Server.timekeepers.list(id))[0].user_id))
    expect refusal(tim, recording(id, mill, 1, "1:59:00")) == only_timekeepers
    expect refusal(olga, recording(id, mill, 1, "1:59:00")) is none
  })
}

test "a time that can't be right is refused, with the reason" {
  play(() => {
    olga = organizer()
    id = new_race(olga)
    _ = enter("Ann", id, steady)
    wait(4h)
    olga.send(recording(id, mill, 1, "2:00:00"))

    expect refusal(olga, recording(id, mill, 9, "2:00:00")) == "Nobody in this race has bib 9."
    for checkpoint in [-1, 4] {
      expect refusal(olga, recording(id, checkpoint, 1, "2:00:00")) == "There's no such checkpoint."
    }

    expect refusal(olga, recording(id, mill, 1, "2:00:01")) == "Bib 1 already has 2:00:00 at Mill."
    expect refusal(olga, recording(id, bridge, 1, "2:00:00"))
      == "Bib 1 passed Mill at 2:00:00, so their time at Bridge has to be earlier than that."
    expect refusal(olga, correcting(id, park, 1, "", "2:00:00"))
      == "Bib 1 passed Mill at 2:00:00, so their time at Park has to be later than that."
    expect olga.send(recording(id, park, 1, "3:02:00")) fails e
      and e.message.starts_with("3:02:00 hasn't come yet. The race clock reads 3:00:")
    expect refusal(olga, recording(id, park, 1, "3:00:50")) is none
  })
}

test "a press is held to the same checks as a typed time, and can be sent twice" {
  play(() => {
    olga = organizer()
    id = new_race(olga)
    _ = enter("Ann", id, steady)
    wait(3h)
    gun = at("10:04") + 700ms
    olga.send(Server.race_day.set_gun(id, gun))

    for too_early in [Moment.epoch(), at("10:02"), gun, gun + 999ms] {
      expect refusal(olga, pressing(id, bridge, 1, too_early))
        == "A runner can't pass until at least a second after the gun."
    }

    expect refusal(olga, pressing(id, bridge, 1, gun + 100h)) == "The race clock stops at 99:59:59."
    expect olga.send(pressing(id, bridge, 1, gun + 2h)) fails e
      and e.message.starts_with("2:00:00 hasn't come yet.")

    olga.send(pressing(id, bridge, 1, gun + 1s))
    for _ in 0..2 { olga.send(pressing(id, mill, 1, gun + 1h + 999ms)) }
    expect olga.send(Server.desk.at(id, mill)).log.map(it => it.time else 0) == [3600]
    expect refusal(olga, pressing(id, bridge, 1, gun + 2s)) == "Bib 1 already has 0:01 at Bridge."
    expect olga.send(pressing(id, park, 1, gun + 59m)) fails e and e.message.contains("later than")
  })
}

test "a correction doesn't overwrite one that the timekeeper hasn't seen" {
  play(() => {
    River { id, olga, tim, .. } = river()
    wait(3h)
    tim.send(recording(id, bridge, 1, "1:00:00"))
    _ = olga.send(correcting(id, bridge, 1, "1:00:00", "1:01:00"))
    expect tim.send(correcting(id, bridge, 1, "1:00:00", "")) fails e
      and e.code == "changed_elsewhere"
  })
}

test "of two times that are sent at once and can't both be right, just one is saved" {
  set_time_limit(2m)
  play(() => {
    olga = organizer()
    id = new_race(olga)
    _ = enter("Ann", id, steady)
    crew = [timekeeper("Tim", olga, id), copy olga]
    wait(3h)
    sent = [recording(id, bridge, 1, "1:10:00"), recording(id, each(bridge, mill), 1, "1:05:00")]
    simulate(only: [], () => {
      replies = tasks.map_index(2, i => crew[i].post_call(sent[i]))
      expect replies.count(reply => reply.status() < 300) == 1
    })
  })
}

test "the race clock can't be set while there are times, which outlast a restart" {
  play(() => {
    olga = organizer()
    id = new_race(olga)
    _ = enter("Ann", id, steady)
    wait(3h)
    olga.send(recording(id, bridge, 1, "1:00:00"))
    kill()
    start([])
    expect refusal(olga, Server.race_day.set_gun(id, at("10:05")))
      == "Times have been recorded by this clock, so it can no longer be set."

    _ = olga.send(correcting(id, bridge, 1, "1:00:00", ""))
    olga.send(Server.race_day.set_gun(id, at("10:05")))
    expect olga.send(recording(id, bridge, 1, "1:59:00")) fails e
      and e.message.contains("The race clock reads 1:55:")
  })
}
