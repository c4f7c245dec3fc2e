#!/usr/bin/env python3
"""Gives a request a history that's larger than the memory which one call may use, and checks that
the desk can still open it and close it. The admin writes it all, since they have no quota. A
researcher would need ten weeks."""
from built_server import call, day, running, timed

ENTRIES = 20_000
EMOJI = "\N{CARD INDEX DIVIDERS}"


def open_page(id):
    timed("findings/for_request", id=id)
    timed("history/list", id=id)
    return timed("requests/one", id=id)


with running():
    area = call("areas/add", details={"name": "Home", "root": "/home"})
    details = {"folder": "/home/ann/thesis", "area_id": area, "last_changed": day(-9), "noticed": day(-1), "story": ""}
    id = call("requests/add", details=details)
    for _ in range(ENTRIES):
        call("history/say", id=id, message=EMOJI * 2000)
    timed("results/close", seen=open_page(id)["situation"], reason="That's enough.")
    assert open_page(id)["summary"]["stage"] == "closed"
