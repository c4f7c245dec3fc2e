#!/usr/bin/env python3
"""Fills the built server with far more than a desk would list by hand, and checks that its queue is
still right, and quick enough for screens that ask for it every two seconds."""
import datetime
import http.client
import json
import os
import random
import subprocess
import time
import uuid

AREAS, BACKUPS, REQUESTS = 5, 1500, 300
TODAY = datetime.datetime.now(datetime.timezone.utc).date()
cookie = ""


def call(name, **arguments):
    global cookie
    connection = http.client.HTTPConnection("127.0.0.1", int(os.environ["PORT"]), timeout=30)
    headers = {"content-type": "application/json", "cookie": cookie, "idempotency-key": str(uuid.uuid4())}
    connection.request("POST", f"/_calls/{name}", json.dumps(arguments), headers)
    reply = connection.getresponse()
    body = reply.read()
    assert reply.status < 300, (name, reply.status, body)
    cookie = reply.getheader("set-cookie", cookie).split(";")[0]
    return json.loads(body or "null")


def sign_in():
    for _ in range(300):
        try:
            return call("account/sign_in", email="admin@example.com", password="a-long-password")
        except ConnectionRefusedError:
            time.sleep(0.1)
    raise SystemExit("The server didn't start.")


def day(offset):
    return str(TODAY + datetime.timedelta(offset))


def fill():
    """Returns each request's id with its last chance, in the order that they were asked."""
    areas = [call("areas/add", details={"name": f"Area {n}", "root": ""}) for n in range(AREAS)]
    backups, chances = [], []
    for n in range(BACKUPS):
        # None is erased today, so that midnight can't change the answer.
        area, taken, erases = random.choice(areas), day(-random.randrange(365)), day(random.randrange(2, 400))
        call("backups/add", details={"label": f"T{n}", "area_ids": [area], "taken_on": taken, "erases_on": erases, "location": ""})
        backups.append((area, taken, erases))
    for n in range(REQUESTS):
        area, ago = random.choice(areas), random.randrange(300)
        changed, noticed = day(-ago - random.randrange(30)), day(-ago)
        details = {"folder": f"/data/{n}", "area_id": area, "last_changed": changed, "noticed": noticed, "story": ""}
        fitting = [erases for covered, taken, erases in backups if covered == area and changed <= taken <= noticed]
        chances.append((call("requests/add", details=details), max(fitting, default=None)))
    return chances


def timed(name, **arguments):
    start = time.monotonic()
    result = call(name, **arguments)
    seconds = time.monotonic() - start
    print(f"{name}: {seconds * 1000:.0f} ms")
    assert seconds < 2, name
    return result


random.seed(1)
settings = {"ADMIN_EMAIL": "admin@example.com", "ADMIN_PASSWORD": "a-long-password", "DATA": "data"}
server = subprocess.Popen([os.environ["PROGRAM"]], env=os.environ | settings, stderr=subprocess.DEVNULL)
try:
    sign_in()
    expected = sorted(fill(), key=lambda pair: pair[1] or "never")
    queue = timed("queue/open")["requests"]
    assert [(request["id"], request.get("last_chance")) for request in queue] == expected
    assert len(timed("backups/list", is_erased=False)["backups"]) == BACKUPS
    assert timed("findings/for_request", id=expected[0][0])["candidates"]
finally:
    server.terminate()
    server.wait()
