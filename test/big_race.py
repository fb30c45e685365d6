#!/usr/bin/env python3
"""Runs a race with the longest course and the most waves through the built server, and checks
every score, place and due time.

RUNNERS sets the size of the field. Several timekeepers' connections record the times at once,
half as typed times and half as presses.
"""
import http.client
import json
import os
import random
import re
import subprocess
import time
from concurrent.futures import ThreadPoolExecutor
from datetime import datetime, timedelta, timezone

RUNNERS = int(os.environ.get("RUNNERS", 60))
CHECKPOINTS = 50
WAVES = 10
PASSWORD = "a-long-password"


class Client:
    def __init__(self):
        self.cookie = ""

    def call(self, export, **arguments):
        connection = http.client.HTTPConnection("127.0.0.1", int(os.environ["PORT"]), timeout=60)
        headers = {"content-type": "application/json", "cookie": self.cookie}
        connection.request("POST", f"/_calls/{export}", json.dumps(arguments), headers)
        reply = connection.getresponse()
        body = reply.read()
        connection.close()
        assert reply.status < 300, f"{export} got {reply.status}: {body}"
        self.cookie = reply.getheader("set-cookie", self.cookie).split(";")[0]
        return json.loads(body) if body else None


def wait_for(what, find):
    for _ in range(1200):
        if found := find():
            return found
        time.sleep(0.05)
    raise AssertionError(f"gave up waiting for {what}")


def signed_in_admin():
    admin = Client()
    try:
        admin.call("account/sign_in", email="admin@example.com", password=PASSWORD)
    except ConnectionError:
        return None
    return admin


def mailed_code(email):
    # The server may be partway through writing the line, so this waits for the closing quote.
    with open("server.log") as log:
        found = re.search(re.escape(email) + r'.*?/reset#([\w-]+)"', log.read(), re.DOTALL)
    return found and found.group(1)


def invited_runner(admin, number):
    runner, email = Client(), f"runner{number}@example.com"
    admin.call("people/invite", name=f"Runner {number}", email=email, role="member")
    code = wait_for("an invitation", lambda: mailed_code(email))
    runner.call("reset/set_password", code=code, password=PASSWORD)
    runner.call("account/sign_in", email=email, password=PASSWORD)
    return runner


def create_race(admin):
    start = datetime.now(timezone.utc) + timedelta(days=1)
    checkpoints = [{"id": km, "name": f"{km} km", "km": km} for km in range(1, CHECKPOINTS + 1)]
    details = {"name": "Big", "place": "Here", "about": "", "checkpoints": checkpoints}
    race = admin.call("organizing/create", details={**details, "starts_at": start.isoformat()})
    first = admin.call("races/overview", id=race)["waves"]
    waves = [{"id": wave, "name": f"Wave {wave + 1}".ljust(30, "é"), "minutes": 40 * wave}
             for wave in range(WAVES)]
    admin.call("organizing/set_waves", id=race, change={"was": first, "now": waves})
    return race


def enter(runner, race, predicted, wave):
    blank = runner.call("entering/my_plan", id=race)
    sections = [{**section, "time": f"0:{seconds:02}"}
                for section, seconds in zip(blank["sections"], predicted)]
    plan = {"sections": sections, "wave_id": wave}
    runner.call("entering/seal", id=race, change={"was": blank, "now": plan})


def start_of(bib):
    """Each wave really leaves a second after the last, and every seventh runner starts separately."""
    return (bib + 3) % WAVES if bib % 7 == 0 else bib % WAVES


def set_waves(admin, race, seconds_of):
    for wave in admin.call("starts/list", id=race)["waves"]:
        admin.call("starts/set", id=race, whose={"wave": wave["id"]}, seen=wave["start"],
                   to={"typed": seconds_of(wave["id"])})


def correct_starts(admin, race):
    """Gives each runner their real start, now that all of their times are saved."""
    separate = [runner for runner in admin.call("starts/list", id=race)["runners"]
                if runner["bib"] % 7 == 0]
    began = time.monotonic()
    for runner in separate:
        admin.call("starts/set", id=race, whose={"runner": runner["bib"]},
                   seen=runner["start"], to={"typed": start_of(runner["bib"])})
    set_waves(admin, race, lambda wave: wave)
    print(f"Setting a start took {(time.monotonic() - began) / (len(separate) + WAVES):.4f} s.")
    assert len(admin.call("starts/history", id=race)) == len(separate) + 2 * WAVES - 1  # One stays at 0.


def random_run(rng, start):
    """Returns a prediction, and the times by checkpoint. All are in the race's first minute."""
    predicted = [rng.randint(1, 3) for _ in range(CHECKPOINTS)]
    passed = sorted(rng.sample(range(start + 1, 61), CHECKPOINTS))
    return predicted, {at: seconds for at, seconds in enumerate(passed) if rng.random() < 0.9}


def score(start, predicted, times):
    if CHECKPOINTS - 1 not in times:
        return None
    behind = [start] + [seconds - sum(predicted[:at + 1]) for at, seconds in sorted(times.items())]
    return sum(abs(later - earlier) for earlier, later in zip(behind, behind[1:]))


def due(start, predicted, times, checkpoint):
    if any(at >= checkpoint for at in times):
        return None
    latest = max(times, default=-1)
    return times.get(latest, start) + sum(predicted[latest + 1:checkpoint + 1])


def check_due(admin, race, runs, start_of, timed):
    """Checks every desk, once the first `timed` checkpoints have their times."""
    began = time.monotonic()
    to_come = admin.call("desk/to_come", id=race)
    counted = time.monotonic()
    desks = [admin.call("desk/at", id=race, checkpoint=at)["runners"] for at in range(CHECKPOINTS)]
    print(f"With {timed} checkpoints timed, saying who's to come took {counted - began:.4f} s, "
          f"and a desk {(time.monotonic() - counted) / CHECKPOINTS:.4f} s.")

    saved = {bib: {at: times[at] for at in times if at < timed} for bib, (_, times) in runs.items()}
    for checkpoint, desk in enumerate(desks):
        dues = {bib: due(start_of(bib), predicted, saved[bib], checkpoint)
                for bib, (predicted, _) in runs.items()}
        assert {runner["bib"]: runner.get("due") for runner in desk} == dues, checkpoint
        coming = [seconds for seconds in dues.values() if seconds is not None]
        here = to_come[checkpoint]
        assert (here["runners"], here.get("earliest"), here.get("latest")) == (
            len(coming), min(coming, default=None), max(coming, default=None)), checkpoint


def enter_and_remove(admin, race):
    """Has one more runner enter, who's an organizer, and then removes them."""
    extra = invited_runner(admin, RUNNERS + 1)
    enter(extra, race, [1] * CHECKPOINTS, 0)
    entrant = admin.call("entering/start_list", id=race)[-1]
    admin.call("people/set_role", id=entrant["runner_id"], role="organizer")

    began = time.monotonic()
    crew = [person["name"] for person in extra.call("people/list") if person.get("crew_of")]
    assert crew == ["Admin"], crew
    reason = "é" * 200
    admin.call("entering/remove", id=race, seen=entrant, reason=reason)
    assert extra.call("races/overview", id=race)["removed_for"] == reason
    print(f"Listing the people and removing an entry took {time.monotonic() - began:.3f} s.")


def run_race():
    admin, rng = wait_for("the server", signed_in_admin), random.Random(1)
    race = create_race(admin)
    runs = {bib: random_run(rng, start_of(bib)) for bib in range(1, RUNNERS + 1)}
    for bib, (predicted, _) in runs.items():
        enter(invited_runner(admin, bib), race, predicted, bib % WAVES)
    enter_and_remove(admin, race)

    def record(checkpoint):
        for bib, (_, times) in runs.items():
            if checkpoint in times:
                passing = {"race_id": race, "checkpoint": checkpoint, "bib": bib}
                if bib % 2:
                    admin.call("timing/record", passing=passing, seconds=times[checkpoint])
                else:
                    pressed_at = gun_at + timedelta(seconds=times[checkpoint] + 0.5)
                    admin.call("timing/record_press", passing=passing,
                               pressed_at=pressed_at.isoformat())

    admin.call("race_day/start_now", id=race)
    gun_at = datetime.fromisoformat(admin.call("races/overview", id=race)["gun_at"])
    check_due(admin, race, runs, lambda bib: 40 * 60 * (bib % WAVES), timed=0)
    set_waves(admin, race, lambda wave: 0)
    half = CHECKPOINTS // 2
    with ThreadPoolExecutor(8) as timekeepers:
        list(timekeepers.map(record, range(half)))
        check_due(admin, race, runs, lambda bib: 0, timed=half)
        list(timekeepers.map(record, range(half, CHECKPOINTS)))
    correct_starts(admin, race)
    check_due(admin, race, runs, start_of, timed=CHECKPOINTS)

    began = time.monotonic()
    standings = admin.call("results/standings", id=race)
    print(f"The standings of {RUNNERS} runners took {time.monotonic() - began:.3f} s.")

    scores = {bib: score(start_of(bib), *run) for bib, run in runs.items()}
    ranked = [total for total in scores.values() if total is not None]
    assert sorted(standing["bib"] for standing in standings) == list(runs)
    for standing in standings:
        total = scores[standing["bib"]]
        place = None if total is None else 1 + sum(other < total for other in ranked)
        assert (standing.get("score"), standing.get("place")) == (total, place), standing

    began = time.monotonic()
    for bib, (_, times) in runs.items():
        checkpoint = bib % CHECKPOINTS
        passing = {"race_id": race, "checkpoint": checkpoint, "bib": bib}
        traced = [change["time"] for change in admin.call("desk/history", passing=passing)]
        assert traced == ([times[checkpoint]] if checkpoint in times else []), passing
    print(f"Tracing a time took {(time.monotonic() - began) / RUNNERS:.4f} s.")


settings = {"ADMIN_EMAIL": "admin@example.com", "ADMIN_PASSWORD": PASSWORD, "SMTP": "log"}
with open("server.log", "w") as output:
    server = subprocess.Popen(
        [os.environ["PROGRAM"]], env={**os.environ, **settings}, stdout=output, stderr=output)
    try:
        run_race()
    finally:
        server.terminate()
        server.wait()
