#!/usr/bin/env python3
"""Runs the built server at its limits, and checks that its data outlasts a kill."""
import datetime
import http.client
import json
import os
import subprocess
import time

WINDOW = "from=2027-01-01&to=2028-12-31"  # 731 days


def date(offset):
    return str(datetime.date(2027, 1, 1) + datetime.timedelta(offset))


def start():
    global server, connection
    settings = dict(os.environ, ADMIN_NAME="admin", ADMIN_PASSWORD="admin password")
    with open("server.log", "a") as log:
        server = subprocess.Popen(os.environ["PROGRAM"], env=settings, stdout=subprocess.PIPE, stderr=log)
    assert server.stdout.readline(), "the server didn't start"
    connection = http.client.HTTPConnection("127.0.0.1", int(os.environ["PORT"]), timeout=60)


def call(token, path, body=None, status=200, method=None):
    headers = {"content-type": "application/json"}
    if token:
        headers["authorization"] = f"Bearer {token}"
    began = time.monotonic()
    connection.request(method or ("POST" if body else "GET"), path, body and json.dumps(body), headers)
    reply = connection.getresponse()
    text = reply.read()
    if (took := time.monotonic() - began) > 0.1:
        print(f"{took:.2f} s and {len(text)} bytes for {path}")
    assert reply.status == status, (path, body, reply.status, text[:300])
    return text and json.loads(text)


class Rotation:
    """Its worker is at sea every other day, so trip n is on day 2n - 2."""

    BODY = {"worker": "ann", "first_day": date(0), "days_at_sea": 1, "days_at_home": 1}

    def __init__(self, admin, job, worker="ann"):
        created = call(admin, f"{job}/rotations", dict(self.BODY, worker=worker), 201)
        self.job, self.id = job, created["id"]
        self.author, self.path = admin, f"/rotations/{self.id}"
        self.first = self.latest = created["revision"]

    def edit(self, base=None, status=200, **action):
        body = {"base": base or self.latest, "action": action, "note": "n" * 1000}
        reply = call(self.author, f"{self.path}/edits", body, status)
        self.latest = reply.get("revision", self.latest)
        return reply

    def fill(self):
        """Gives it 100 parts and 500 exceptions, in 599 edits."""
        for part in range(1, 100):
            self.edit(type="split", **{"from": date(6 * part)})
        for trip in range(1, 501):
            self.edit(type="move", trip=trip, first_day=date(2 * trip - 1), last_day=date(2 * trip - 1))


def check_job_edits(admin, rotations, full):
    """Of these 200, the first has 5,000 revisions and refuses with `full`. The second has no trips."""
    busy, job = rotations[0], rotations[0].job
    others = [rotation.id for rotation in rotations[1:]]

    def edit(chosen, status=200, **action):
        body = {"base": call(admin, f"{job}/rotations")["revision"], "action": action, "rotations": chosen}
        shown = call(admin, f"{job}/preview?{WINDOW}", body, status)
        reply = call(admin, f"{job}/edits", body, status)
        if status == 200:
            assert shown["returned"] == reply["returned"]
            assert shown["report"] == call(admin, f"{job}/report?{WINDOW}")
        else:
            assert shown == reply and call(admin, f"{job}/rotations")["revision"] == body["base"]
        return reply

    def refused_by(rotation):
        return dict(full, message=f"rotation {rotation.id} of ann: {full['message']}")

    assert edit(others + [busy.id], 409, type="shift", days=1) == refused_by(busy)

    # The limit comes before `trip_after_end` here too.
    assert edit(others + [busy.id], 409, type="end", **{"from": date(1)}) == refused_by(busy)

    rotations[-1].fill()
    assert edit(others, 409, type="split", **{"from": date(600)}) == refused_by(rotations[-1])
    assert len(edit(others, type="rhythm", days_at_sea=1, days_at_home=197)["returned"]) == 500
    assert call(admin, f"{job}/report?{WINDOW}")["gaps"] == []

    # An end gives each a revision, even when none has a trip left to drop.
    ended = edit(others, type="end", **{"from": date(700)})["revision"]
    assert edit(others, type="end", **{"from": date(701)})["revision"] == ended + len(others)


def check_relief(admin, full):
    """The outgoing trip's move counts toward its rotation's limits, on top of the shift."""
    job = "/jobs/" + call(admin, "/jobs", {"name": "j", "min_rest_days": 1}, 201)["id"]
    call(None, "/join", {"name": "di", "password": "di's password"})
    rotations = [Rotation(admin, job, worker="di") for _ in range(200)]
    crowded, worn = rotations[-2:]

    def relieve(chosen, day, refused_by=None):
        base = call(admin, f"{job}/rotations")["revision"]
        action = {"type": "shift", "days": 2, "from": date(day)}
        body = {"base": base, "action": action, "rotations": [one.id for one in chosen], "until_relieved": True}
        status = 409 if refused_by else 200
        shown, reply = call(admin, f"{job}/preview?{WINDOW}", body, status), call(admin, f"{job}/edits", body, status)
        if refused_by:
            assert shown == reply == dict(full, message=f"rotation {refused_by.id} of di: {full['message']}")
        assert call(admin, f"{job}/rotations")["revision"] == base + (0 if refused_by else len(chosen) + 1)

    # It may replace one of 500 exceptions, but not add another.
    for trip in range(1, 501):
        crowded.edit(type="move", trip=trip, first_day=date(0), last_day=date(0))
    relieve([crowded], 1001, refused_by=crowded)
    relieve([crowded], 1)

    # Each rotation has 31,500 trips before this date, which is in 2199.
    relieve(rotations, 63001)

    # With 4,998 revisions there's room for both, and with 4,999 there isn't.
    for _ in range(4996):
        worn.edit(type="restore", trip=1)
    action = {"type": "shift", "days": 2, "from": date(1)}
    body = {"base": worn.latest, "action": action, "rotations": [worn.id], "until_relieved": True}
    call(admin, f"{job}/preview?{WINDOW}", body)
    worn.edit(type="restore", trip=1)
    relieve([worn], 1, refused_by=worn)


def check_replacing(admin, job):
    """One restore returns a cancel that was made 500 times."""
    eve = call(None, "/join", {"name": "eve", "password": "eve's password"})["token"]
    call(admin, "/roles", {"name": "eve", "role": "coordinator"}, 204)
    rotation = Rotation(eve, job, worker="cy")
    made = [rotation.edit(type="cancel", trip=1)["revision"] for _ in range(500)]
    rotation.author = admin
    assert [one["id"] for one in rotation.edit(type="restore", trip=1)["returned"]] == made


def check_unseen_ends(admin, job):
    """A late shift is merged past 4,997 ends, and leaves the earliest of them in place."""
    rotation = Rotation(admin, job, worker="cy")
    for later in range(4997):
        rotation.edit(type="end", **{"from": date(10 + later)})
    rotation.edit(base=rotation.first, type="shift", days=-5)
    rotation.edit(type="rhythm", days_at_sea=1, days_at_home=6)
    trips = call(admin, f"{rotation.path}/trips?{WINDOW}")["trips"]
    assert [trip["first_day"] for trip in trips] == [date(2), date(9)]


def check():
    admin = call(None, "/login", {"name": "admin", "password": "admin password"})["token"]
    ann = call(None, "/join", {"name": "ann", "password": "ann password"})["token"]
    job = "/jobs/" + call(admin, "/jobs", {"name": "j" * 200, "min_rest_days": 365}, 201)["id"]
    rotations = [Rotation(admin, job) for _ in range(200)]
    call(admin, f"{job}/rotations", Rotation.BODY, 409)
    assert len(call(admin, f"{job}/rotations")["items"]) == 200
    busy, ended = rotations[:2]
    seen = call(ann, f"/me/trips?{WINDOW}")
    assert [len(item["trips"]) for item in seen["items"]] == [366] * 200

    # One edit returns every exception, to Cora, who is then made a worker.
    cora = call(None, "/join", {"name": "cora", "password": "cora password"})["token"]
    call(admin, "/roles", {"name": "cora", "role": "coordinator"}, 204)
    ended.author = cora
    ended.fill()
    assert len(ended.edit(type="end", **{"from": date(0)})["returned"]) == 500
    returned = call(cora, "/me/returned?limit=200")["items"]
    assert len(returned) == 200
    call(admin, "/roles", {"name": "cora", "role": "worker"}, 204)

    # The last of a rotation's 5,000 revisions is merged from its first, past 4,498 pattern edits.
    busy.fill()
    busy.edit(type="cancel", trip=501, status=409)
    busy.edit(type="split", **{"from": date(600)}, status=409)
    for _ in range(4399):
        busy.edit(type="rhythm", days_at_sea=1, days_at_home=1)
    assert busy.edit(base=busy.first, type="end", **{"from": date(1)}, status=409)["error"] == "trip_after_end"
    busy.edit(base=busy.first, type="restore", trip=600)
    full = busy.edit(type="restore", trip=600, status=409)
    assert busy.edit(type="end", **{"from": date(1)}, status=409) == full, full
    assert len(call(admin, f"{busy.path}/edits?limit=200")["items"]) == 200

    server.kill()
    server.wait()
    start()

    assert call(admin, "/returned?limit=200")["items"] == returned
    call(admin, f"/returned/{returned[0]['id']}", status=204, method="DELETE")
    assert call(admin, busy.path)["revision"] == busy.latest
    assert len(call(admin, f"{busy.path}/exceptions")["items"]) == 500
    assert len(call(admin, f"{busy.path}/trips?{WINDOW}")["trips"]) == 365
    report = call(admin, f"{job}/report?{WINDOW}")
    assert report["gaps"] == [] and len(report["short_rests"]) == 731
    changes = call(ann, f"/me/changes?{WINDOW}&since={seen['revision']}")["items"]
    assert sorted((len(item["added"]), len(item["removed"])) for item in changes) == [(0, 366), (365, 366)]
    assert len(call(ann, f"/me/changes?{WINDOW}")["items"]) == 199

    # Bo is at sea in 200 jobs at once. Ann's 200 rotations are all in one.
    assert report["double_booked"] == []
    call(None, "/join", {"name": "bo", "password": "bo's password"})
    for _ in range(200):
        job = "/jobs/" + call(admin, "/jobs", {"name": "j", "min_rest_days": 1}, 201)["id"]
        Rotation(admin, job, worker="bo")
    assert len(call(admin, f"{job}/report?{WINDOW}")["double_booked"]) == 199 * 366

    # A late move past an end is refused for the limit first, if it would add a 501st exception.
    call(None, "/join", {"name": "cy", "password": "cy's password"})
    crowded = Rotation(admin, job, worker="cy")
    crowded.fill()
    filled = crowded.latest
    crowded.edit(type="end", **{"from": date(1100)})
    late = {"base": filled, "status": 409, "type": "move", "first_day": date(1100), "last_day": date(1100)}
    assert crowded.edit(trip=501, **late) == full
    assert crowded.edit(trip=500, **late)["error"] == "pattern_edited"

    check_job_edits(admin, rotations, full)
    check_relief(admin, full)
    check_replacing(admin, job)
    check_unseen_ends(admin, job)

    server.terminate()
    assert server.wait(30) == 0, "the server didn't stop cleanly"


start()
try:
    check()
except BaseException:
    with open("server.log") as log:
        print(*log.readlines()[-20:], sep="")
    raise
finally:
    server.kill()
