#!/usr/bin/env python3
"""Fills the built server with far more than a desk would list by hand, and checks that its queue is
still right, and quick enough for screens that ask for it every two seconds. Then one
researcher sends the costliest things that it will take, and the operators' screens have to go on
working."""
import datetime
import http.client
import json
import os
import random
import re
import subprocess
import time
import uuid

AREAS, BACKUPS, REQUESTS = 5, 1500, 300
TODAY = datetime.datetime.now(datetime.timezone.utc).date()
cookies = {}


class Refused(Exception):
    pass


def call(route, who="admin", **arguments):
    cookie = cookies.get(who, "")
    connection = http.client.HTTPConnection("127.0.0.1", int(os.environ["PORT"]), timeout=30)
    headers = {"content-type": "application/json", "cookie": cookie, "idempotency-key": str(uuid.uuid4())}
    connection.request("POST", f"/_calls/{route}", json.dumps(arguments), headers)
    reply = connection.getresponse()
    body = reply.read()
    if reply.status == 400:
        raise Refused(json.loads(body)["message"])
    assert reply.status < 300, (route, reply.status, body)
    cookies[who] = reply.getheader("set-cookie", cookie).split(";")[0]
    return json.loads(body or "null")


def sign_in():
    for _ in range(300):
        try:
            return call("account/sign_in", email="admin@example.com", password="a-long-password")
        except ConnectionRefusedError:
            time.sleep(0.1)
    raise SystemExit("The server didn't start.")


def join(name):
    account = {"name": name, "email": f"{name}@example.com", "password": "a-long-password"}
    call("account/join", name, **account)
    for _ in range(300):
        with open("log") as log:
            if code := re.search(r"mail: +(\w{4}-\w{4}-\w{4})", log.read()):
                return call("account/join", name, **account, code=code[1])
        time.sleep(0.1)
    raise SystemExit("No code was mailed.")


def day(offset):
    return str(TODAY + datetime.timedelta(offset))


def fill():
    """Returns each request's id with its last chance, in the order that they were asked."""
    areas = [call("areas/add", details={"name": f"Area {n}", "root": ""}) for n in range(AREAS)]
    backups, chances = [], []
    for n in range(BACKUPS):
        # None is erased today, so that midnight can't change the answer.
        area, taken, erases = random.choice(areas), day(-random.randrange(365)), day(random.randrange(2, 400))
        call("backups/add", details={"label": f"T{n}", "area_ids": [area], "taken_on": taken, "erases_on": erases, "location": ""})
        backups.append((area, taken, erases))
    for n in range(REQUESTS):
        area, ago = random.choice(areas), random.randrange(300)
        changed, noticed = day(-ago - random.randrange(30)), day(-ago)
        details = {"folder": f"/data/{n}", "area_id": area, "last_changed": changed, "noticed": noticed, "story": ""}
        fitting = [erases for covered, taken, erases in backups if covered == area and changed <= taken <= noticed]
        chances.append((call("requests/add", details=details), max(fitting, default=None)))
    return chances


def send_until_refused(route, **arguments):
    """Returns what the calls that were taken returned, and why the next was refused."""
    results = []
    try:
        while len(results) < 1000:
            results.append(call(route, "mal", **arguments))
    except Refused as refusal:
        return results, str(refusal)
    return results, None


def flood():
    join("mal")
    longest = "\N{CARD INDEX DIVIDERS}"
    details = {"folder": longest * 1000, "story": longest * 2000, "last_changed": day(-400), "noticed": day(-1)}
    ids, asking = send_until_refused("requests/add", details=details | {"area_id": call("areas/list")[0]["id"]})
    _, writing = send_until_refused("history/say", id=ids[0], message=longest * 2000)

    timed("queue/open")
    timed("history/list", id=ids[0])
    timed("backups/list", is_erased=True)
    backups = timed("backups/list", is_erased=False)["backups"]
    timed("backups/mark_erased", seen=max(backups, key=lambda backup: len(backup["needed_by"]))["facts"])
    assert asking and writing, "one researcher can store as much as they like"


def timed(route, **arguments):
    start = time.monotonic()
    result = call(route, **arguments)
    seconds, size = time.monotonic() - start, len(json.dumps(result, ensure_ascii=False).encode())
    print(f"{route}: {seconds * 1000:.0f} ms, {size:,} bytes")
    assert seconds < 2 and size < 3_000_000, route
    return result


random.seed(1)
settings = {"ADMIN_EMAIL": "admin@example.com", "ADMIN_PASSWORD": "a-long-password", "DATA": "data", "SMTP": "log"}
server = subprocess.Popen([os.environ["PROGRAM"]], env=os.environ | settings, stderr=open("log", "w"))
try:
    sign_in()
    expected = sorted(fill(), key=lambda pair: pair[1] or "never")
    queue = timed("queue/open")["requests"]
    assert [(request["id"], request.get("last_chance")) for request in queue] == expected
    assert len(timed("backups/list", is_erased=False)["backups"]) == BACKUPS
    assert timed("findings/for_request", id=expected[0][0])["candidates"]
    flood()
finally:
    server.terminate()
    server.wait()
