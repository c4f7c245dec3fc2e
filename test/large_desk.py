#!/usr/bin/env python3
"""Fills the built server with far more than a desk would list by hand, and checks that its queue is
still right, and quick enough for screens that ask for it every two seconds. Then one
researcher sends the costliest things that it will take, and the operators' screens have to go on
working. Last, as many backups again fall due, and are marked erased in one go."""
import random

from built_server import Refused, call, day, join, running, timed

AREAS, BACKUPS, REQUESTS = 5, 1500, 300


def fill():
    """Returns each request's id with its last chance, in the order that they were asked."""
    areas = [call("areas/add", details={"name": f"Area {n}", "root": ""}) for n in range(AREAS)]
    backups, chances = [], []
    for n in range(BACKUPS):
        # None is erased today, so that midnight can't change the answer.
        area, taken, erases = random.choice(areas), day(-random.randrange(365)), day(random.randrange(2, 400))
        call("backups/add", details={"label": f"T{n}", "area_ids": [area], "taken_on": taken, "erases_on": erases, "location": ""})
        backups.append((area, taken, erases))
    for n in range(REQUESTS):
        area, ago = random.choice(areas), random.randrange(300)
        changed, noticed = day(-ago - random.randrange(30)), day(-ago)
        details = {"folder": f"/data/{n}", "area_id": area, "last_changed": changed, "noticed": noticed, "story": ""}
        fitting = [erases for covered, taken, erases in backups if covered == area and changed <= taken <= noticed]
        chances.append((call("requests/add", details=details), max(fitting, default=None)))
    return chances


def try_some(ids):
    """Returns each request's likely last chance, once the next backup to try has been found missing."""
    chances = {}
    for id in ids:
        found = call("findings/for_request", id=id)
        if not found["candidates"]:
            chances[id] = None
            continue
        details = call("requests/one", id=id)["details"]
        tried = next(backup for backup in found["candidates"] if backup["id"] == found["try_next"])
        call("tries/record", id=id, backup_id=tried["id"], looked_for=details, outcome="missing", note="")
        newest = tried["taken_on"] if tried["taken_on"] > details["last_changed"] else details["noticed"]
        likely = [backup for backup in found["candidates"] if backup != tried and backup["taken_on"] <= newest]
        chances[id] = max((backup["erases_on"] for backup in likely), default=None)
    return chances


def send_until_refused(route, **arguments):
    """Returns what the calls that were taken returned, and why the next was refused."""
    results = []
    try:
        while len(results) < 1000:
            results.append(call(route, "mal", **arguments))
    except Refused as refusal:
        return results, str(refusal)
    return results, None


def flood():
    join("mal")
    longest = "\N{CARD INDEX DIVIDERS}"
    details = {"folder": longest * 1000, "story": longest * 2000, "last_changed": day(-400), "noticed": day(-1)}
    ids, asking = send_until_refused("requests/add", details=details | {"area_id": call("areas/list")[0]["id"]})
    _, writing = send_until_refused("history/say", id=ids[0], message=longest * 2000)
    try_some(ids * 5)

    timed("queue/open")
    timed("history/list", id=ids[0])
    timed("backups/list", is_erased=True)
    backups = timed("backups/list", is_erased=False)["backups"]
    timed("backups/mark_erased", seen=max(backups, key=lambda backup: len(backup["needed_by"]))["facts"])
    assert asking and writing, "one researcher can store as much as they like"


def wipe_a_crate():
    areas = [area["id"] for area in call("areas/list")]
    on_shelf = len(call("backups/list", is_erased=False)["backups"])
    for n in range(BACKUPS):
        label = f"{n:04}" + "\N{CARD INDEX DIVIDERS}" * 56
        dates = {"taken_on": day(-1 - random.randrange(365)), "erases_on": day(-random.randrange(2))}
        call("backups/add", details={"label": label, "area_ids": [random.choice(areas)], "location": ""} | dates)

    due = timed("due/list")
    assert len(due["labels"]) == BACKUPS
    timed("due/mark_erased", seen=due["facts"])
    assert not timed("due/list")["labels"]
    assert len(timed("backups/list", is_erased=False)["backups"]) == on_shelf
    timed("queue/open")


random.seed(1)
with running():
    expected = sorted(fill(), key=lambda pair: pair[1] or "never")
    queue = timed("queue/open")["requests"]
    assert [(request["id"], request.get("last_chance")) for request in queue] == expected
    assert len(timed("backups/list", is_erased=False)["backups"]) == BACKUPS
    assert timed("findings/for_request", id=expected[0][0])["candidates"]
    likely = try_some(id for id, _ in expected)
    queue = timed("queue/open")["requests"]
    assert {request["id"]: request.get("likely_last_chance") for request in queue} == likely
    flood()
    wipe_a_crate()
