#!/usr/bin/env python3
"""Runs the built server on 20 rooms and 15 people, each with 200 jobs and 20 absences, and checks the plan."""

import collections
import contextlib
import datetime
import http.client
import itertools
import json
import os
import random
import subprocess
import time
import uuid

ROOMS, PEOPLE, JOBS_EACH, ABSENCES_EACH = 20, 15, 200, 20
PORT = int(os.environ["PORT"])
PASSWORD = "a-long-password"
LONGEST_NOTES = "\N{STUDIO MICROPHONE}" * 4_000


class Client:
    def __init__(self):
        self.connection = http.client.HTTPConnection("127.0.0.1", PORT, timeout=60)
        self.cookie = ""

    def call(self, name, /, **arguments):
        headers = {
            "Content-Type": "application/json",
            "Origin": f"http://127.0.0.1:{PORT}",
            "Cookie": self.cookie,
            "Idempotency-Key": str(uuid.uuid4()),
        }
        self.connection.request("POST", f"/_calls/{name}", json.dumps(arguments), headers)
        reply = self.connection.getresponse()
        body = reply.read()
        assert reply.status == 200, (name, reply.status, body)
        for header, value in reply.getheaders():
            if header.lower() == "set-cookie":
                self.cookie += value.split(";")[0] + "; "
        return json.loads(body)


def sign_in(email):
    for _ in range(300):
        try:
            client = Client()
            client.call("account/sign_in", email=email, password=PASSWORD)
            return client
        except ConnectionError:
            time.sleep(0.1)
    raise SystemExit("the server didn't start")


@contextlib.contextmanager
def server_with_admin(number):
    """Starts the server with one more admin, who needs no invitation, and signs them in."""
    email = f"admin{number}@example.com"
    settings = {**os.environ, "ADMIN_EMAIL": email, "ADMIN_PASSWORD": PASSWORD}
    server = subprocess.Popen([os.environ["PROGRAM"]], env=settings, stderr=subprocess.DEVNULL)
    try:
        client = sign_in(email)
        yield client
        client.connection.close()
    finally:
        server.terminate()
        server.wait()


def go_away(client, draw):
    """Enters absences of one to three days, and returns each one's first and last session."""
    person_id, spans = client.call("away/people")[0]["id"], []
    today = int(time.time()) // 86_400
    for week in range(ABSENCES_EACH):
        first = today + 2 + 7 * week + draw.randint(0, 3)
        last = first + draw.randint(0, 2)
        dates = [str(datetime.date(1970, 1, 1) + datetime.timedelta(day)) for day in (first, last)]
        period = {"first_day": dates[0], "first_half": "morning", "last_day": dates[1], "last_half": "afternoon"}
        client.call("away/enter", named=[], leave={"period": {"person_id": person_id, **period}, "reason": ""})
        spans.append({"first": 2 * first, "last": 2 * last + 1})
    return spans


def copy_with_notes(client, original, details):
    client.call("notes/save", id=original, change={"was": "", "now": LONGEST_NOTES})
    assert client.call("copying/start", id=original)["gets_notes"]
    number = client.call("copying/add", original=original, details=details)
    assert client.call("notes/get", id=number) == LONGEST_NOTES
    return number


def fill():
    draw = random.Random(1)
    losses, jobs, absences = {}, {}, {}
    with server_with_admin(0) as client:
        rooms = [client.call("rooms/add", name=f"Room {n}") for n in range(ROOMS)]
        for a, b in itertools.combinations(rooms, 2):
            losses[a, b] = losses[b, a] = draw.randint(10, 60)
            client.call("rooms/set_loss", **{"from": a, "to": b, "change": {"now": losses[a, b]}})
    for person in range(PEOPLE):
        with server_with_admin(person) as client:
            for count in range(JOBS_EACH):
                job = {"room": draw.choice(rooms), "noise": draw.randint(0, 100), "tolerance": draw.randint(0, 100)}
                job["is_attended"] = draw.random() < 0.7
                details = {"title": "A job", **job}
                if count % 2 == 0:
                    number = client.call("jobs/add", details=details)
                else:
                    number = copy_with_notes(client, number, details)
                jobs[number] = {"person": person, **job}
            absences[person] = go_away(client, draw)
    return losses, jobs, absences


def is_open(slot):
    return slot // 2 % 7 not in (2, 3)


def check(client, losses, jobs, absences):
    started = time.monotonic()
    queue = client.call("waits/queue")
    print(f"The queue of {len(queue)} jobs took {time.monotonic() - started:.2f} s.")
    assert [row["card"]["id"] for row in queue] == sorted(jobs)
    sessions = collections.defaultdict(list)
    for row in queue:
        sessions[row["wait"]["slot"]].append(row)
    for rows in sessions.values():
        for one, other in itertools.permutations(rows, 2):
            a, b = jobs[one["card"]["id"]], jobs[other["card"]["id"]]
            assert a["room"] != b["room"], (one, other)
            assert a["noise"] - losses[a["room"], b["room"]] <= b["tolerance"], (one, other)
            assert a["person"] != b["person"] or not (a["is_attended"] and b["is_attended"]), (one, other)
    first = min(sessions)
    for row in queue:
        wait, spans = row["wait"], absences[jobs[row["card"]["id"]]["person"]]
        assert not any(span["first"] <= wait["slot"] <= span["last"] for span in spans), row
        passed = [span for span in spans if span["last"] < wait["slot"]]
        assert wait["absences"] == [it for it in passed if any(map(is_open, range(it["first"], it["last"] + 1)))], row
        assert wait["slot"] == first or wait["conflicts"] or wait["absences"], row


lab = fill()
with server_with_admin(0) as admin:
    check(admin, *lab)
