#!/usr/bin/env python3
"""Runs the built server with 20 rooms and 1,000 waiting jobs, and checks the plan that it gives."""

import http.client
import itertools
import json
import os
import random
import subprocess
import time
import uuid

ROOMS, JOBS = 20, 1000
PORT = int(os.environ["PORT"])
ADMIN = {"email": "admin@example.com", "password": "a-long-password"}


class Client:
    def __init__(self):
        self.connection = http.client.HTTPConnection("127.0.0.1", PORT, timeout=60)
        self.cookie = ""

    def call(self, name, /, **arguments):
        headers = {
            "Content-Type": "application/json",
            "Origin": f"http://127.0.0.1:{PORT}",
            "Cookie": self.cookie,
            "Idempotency-Key": str(uuid.uuid4()),
        }
        self.connection.request("POST", f"/_calls/{name}", json.dumps(arguments), headers)
        reply = self.connection.getresponse()
        body = reply.read()
        assert reply.status == 200, (name, reply.status, body)
        for header, value in reply.getheaders():
            if header.lower() == "set-cookie":
                self.cookie += value.split(";")[0] + "; "
        return json.loads(body)


def sign_in():
    for _ in range(300):
        try:
            client = Client()
            client.call("account/sign_in", **ADMIN)
            return client
        except ConnectionError:
            time.sleep(0.1)
    raise SystemExit("the server didn't start")


def fill(client):
    draw = random.Random(1)
    rooms = [client.call("rooms/add", name=f"Room {n}") for n in range(ROOMS)]
    losses, jobs = {}, {}
    for a, b in itertools.combinations(rooms, 2):
        losses[a, b] = losses[b, a] = draw.randint(10, 60)
        client.call("rooms/set_loss", **{"from": a, "to": b, "change": {"now": losses[a, b]}})
    for _ in range(JOBS):
        job = {"room": draw.choice(rooms), "noise": draw.randint(0, 100), "tolerance": draw.randint(0, 100)}
        jobs[client.call("jobs/add", details={"title": "A job", **job})] = job
    return losses, jobs


def check(client, losses, jobs):
    started = time.monotonic()
    queue = client.call("waits/queue")
    print(f"The queue of {len(queue)} jobs took {time.monotonic() - started:.2f} s.")
    assert [row["card"]["id"] for row in queue] == sorted(jobs)
    for one, other in itertools.permutations(queue, 2):
        if one["wait"]["slot"] == other["wait"]["slot"]:
            a, b = jobs[one["card"]["id"]], jobs[other["card"]["id"]]
            assert a["room"] != b["room"], (one, other)
            assert a["noise"] - losses[a["room"], b["room"]] <= b["tolerance"], (one, other)
    first = queue[0]["wait"]["slot"]
    assert all(row["wait"]["slot"] == first or row["wait"]["conflicts"] for row in queue)


settings = {"ADMIN_EMAIL": ADMIN["email"], "ADMIN_PASSWORD": ADMIN["password"]}
server = subprocess.Popen([os.environ["PROGRAM"]], env={**os.environ, **settings}, stderr=subprocess.DEVNULL)
try:
    admin = sign_in()
    check(admin, *fill(admin))
finally:
    server.terminate()
    server.wait()
