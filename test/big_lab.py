#!/usr/bin/env python3
"""Runs the built server with 20 rooms and five people's 200 waiting jobs each, and checks the plan."""

import contextlib
import http.client
import itertools
import json
import os
import random
import subprocess
import time
import uuid

ROOMS, PEOPLE, JOBS_EACH = 20, 5, 200
PORT = int(os.environ["PORT"])
PASSWORD = "a-long-password"


class Client:
    def __init__(self):
        self.connection = http.client.HTTPConnection("127.0.0.1", PORT, timeout=60)
        self.cookie = ""

    def call(self, name, /, **arguments):
        headers = {
            "Content-Type": "application/json",
            "Origin": f"http://127.0.0.1:{PORT}",
            "Cookie": self.cookie,
            "Idempotency-Key": str(uuid.uuid4()),
        }
        self.connection.request("POST", f"/_calls/{name}", json.dumps(arguments), headers)
        reply = self.connection.getresponse()
        body = reply.read()
        assert reply.status == 200, (name, reply.status, body)
        for header, value in reply.getheaders():
            if header.lower() == "set-cookie":
                self.cookie += value.split(";")[0] + "; "
        return json.loads(body)


def sign_in(email):
    for _ in range(300):
        try:
            client = Client()
            client.call("account/sign_in", email=email, password=PASSWORD)
            return client
        except ConnectionError:
            time.sleep(0.1)
    raise SystemExit("the server didn't start")


@contextlib.contextmanager
def server_with_admin(number):
    """Starts the server with one more admin, who needs no invitation, and signs them in."""
    email = f"admin{number}@example.com"
    settings = {**os.environ, "ADMIN_EMAIL": email, "ADMIN_PASSWORD": PASSWORD}
    server = subprocess.Popen([os.environ["PROGRAM"]], env=settings, stderr=subprocess.DEVNULL)
    try:
        client = sign_in(email)
        yield client
        client.connection.close()
    finally:
        server.terminate()
        server.wait()


def fill():
    draw = random.Random(1)
    losses, jobs = {}, {}
    with server_with_admin(0) as client:
        rooms = [client.call("rooms/add", name=f"Room {n}") for n in range(ROOMS)]
        for a, b in itertools.combinations(rooms, 2):
            losses[a, b] = losses[b, a] = draw.randint(10, 60)
            client.call("rooms/set_loss", **{"from": a, "to": b, "change": {"now": losses[a, b]}})
    for person in range(PEOPLE):
        with server_with_admin(person) as client:
            for _ in range(JOBS_EACH):
                job = {"room": draw.choice(rooms), "noise": draw.randint(0, 100), "tolerance": draw.randint(0, 100)}
                jobs[client.call("jobs/add", details={"title": "A job", **job})] = job
    return losses, jobs


def check(client, losses, jobs):
    started = time.monotonic()
    queue = client.call("waits/queue")
    print(f"The queue of {len(queue)} jobs took {time.monotonic() - started:.2f} s.")
    assert [row["card"]["id"] for row in queue] == sorted(jobs)
    for one, other in itertools.permutations(queue, 2):
        if one["wait"]["slot"] == other["wait"]["slot"]:
            a, b = jobs[one["card"]["id"]], jobs[other["card"]["id"]]
            assert a["room"] != b["room"], (one, other)
            assert a["noise"] - losses[a["room"], b["room"]] <= b["tolerance"], (one, other)
    first = queue[0]["wait"]["slot"]
    assert all(row["wait"]["slot"] == first or row["wait"]["conflicts"] for row in queue)


lab = fill()
with server_with_admin(0) as admin:
    check(admin, *lab)
