#!/usr/bin/env python3
"""Gives a request a history that's larger than the 256 MB which one call may use, and then does
everything that can be done with a request. So this fails if any route, or any of the store's rules,
holds a whole history. The admin writes it all, since they have no quota. A researcher would need
some months.

It can take over a minute, so the gate doesn't run it. Run `stet build && slow/long_history.py`."""
from by_hand import EMOJI, call, day, running, timed


def open_page(id):
    timed("findings/for_request", id=id)
    timed("history/list", id=id)
    return timed("requests/one", id=id)


def decide(route, id, **arguments):
    timed(f"results/{route}", seen=call("requests/one", id=id)["situation"], **arguments)


def correct(id, was, now):
    return call("requests/update", id=id, change={"was": was, "now": now})


def count_entries(id):
    seen, before = set(), None
    while True:
        page = call("history/list", id=id, before=before)
        ids = [event["id"] for event in page["events"]]
        assert seen.isdisjoint(ids)
        seen.update(ids)
        if not (before := page.get("earlier")):
            return len(seen)


def use_every_route(id, details):
    backup = {"area_ids": [details["area_id"]], "taken_on": day(-5), "erases_on": day(9), "location": ""}
    tape, spare = (call("backups/add", details=backup | {"label": label}) for label in ["T1", "T2"])
    timed("queue/open")
    timed("requests/mine", page=1)

    timed("reservations/reserve", id=id, backup_id=tape)
    timed("reservations/release", id=id, backup_id=tape, holder="Admin")
    timed("reservations/reserve", id=id, backup_id=tape)
    decide("close", id, reason="This ends the reservation too.")
    timed("ended/list", query={"search": "home"})
    decide("reopen", id)

    good_try = {"id": id, "backup_id": tape, "looked_for": details, "outcome": "good", "note": "In /tmp"}
    timed("tries/record", **good_try)
    decide("confirm", id)
    decide("reopen", id)
    decide("turn_down", id, complaint="damaged_too", reason="It's empty.")
    timed("tries/undo", id=id, backup_id=tape, outcome="good")

    timed("reservations/reserve", id=id, backup_id=tape)
    for route, backup_id in [("mark_erased", tape), ("remove", spare)]:
        listed = timed("backups/list", is_erased=False)["backups"]
        timed(f"backups/{route}", seen=next(it["facts"] for it in listed if it["facts"]["id"] == backup_id))
    due = call("backups/add", details=backup | {"label": "T3", "erases_on": day(0)})
    timed("reservations/reserve", id=id, backup_id=due)
    timed("due/mark_erased", seen=timed("due/list")["facts"])
    decide("accept_loss", id)
    assert open_page(id)["summary"]["stage"] == "lost"


with running():
    area = call("areas/add", details={"name": "Home", "root": "/home"})
    details = {"folder": EMOJI * 1000, "area_id": area, "last_changed": day(-9), "noticed": day(-1), "story": ""}
    id = call("requests/add", details=details)
    for _ in range(20_000):
        call("history/say", id=id, message=EMOJI * 2000)
    timed("results/close", seen=open_page(id)["situation"], reason="That's enough.")
    assert open_page(id)["summary"]["stage"] == "closed"
    assert count_entries(id) == 20_002

    # These are the largest entries, and the queue has to look past them for the last message.
    decide("reopen", id)
    for n in range(12_000):
        details = correct(id, details, details | {"story": f"{n:5}" + EMOJI * 1995})
    use_every_route(id, details)
