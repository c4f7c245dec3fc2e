#!/usr/bin/env python3
"""Ends 18,000 of the largest requests, which together are more than one call may hold, and then
opens, searches and sorts Ended, and goes through every page of it and of the asker's own list. The
admin asks for them all, since they have no quota. A researcher would need four months.

It can take over a minute, so the gate doesn't run it. Run `stet build && slow/many_ended.py`."""
from by_hand import EMOJI, call, day, join, running, timed

COUNT = 18_000


def close(id):
    call("results/close", seen={"id": id, "stage": "nothing_left"}, reason="It turned up.")
    return id


def ended(send=timed, **query):
    query = {"search": "", "filter": "", "sort": "", "page": 1, "page_size": 25} | query
    return [row["id"] for row in send("ended/list", query=query)["rows"]]


with running():
    area = call("areas/add", details={"name": "Home", "root": "/home"})
    details = {"folder": "/home/ann/thesis", "area_id": area, "last_changed": day(-9), "noticed": day(-1), "story": ""}
    join("ann")
    anns = close(call("requests/add", "ann", details=details))

    # The paths only differ at their ends, where they count down.
    largest = (details | {"folder": EMOJI * 995 + f"{COUNT - n:05}", "story": EMOJI * 2000} for n in range(COUNT))
    newest_first = [close(call("requests/add", details=it)) for it in largest][::-1]
    still_open = call("requests/add", details=details)

    assert ended() == newest_first[:25]
    assert ended(page=COUNT // 25 + 1) == [anns]
    assert ended(search="thesis") == [anns]
    assert ended(filter="area:Home,stage:closed", page=2) == newest_first[25:50]
    assert ended(sort="folder", page=361) == ([anns] + newest_first)[9_000:9_025]
    assert ended(search="admin", sort="area,-stage,-folder") == newest_first[::-1][:25]
    assert [id for page in range(1, 20) for id in ended(call, page=page, page_size=1000)] == newest_first + [anns]

    page_count = timed("requests/mine", page=1)["page_count"]
    timed("requests/mine", page=page_count)
    pages = (call("requests/mine", page=page)["requests"] for page in range(1, page_count + 1))
    assert [request["id"] for page in pages for request in page] == [still_open] + newest_first

    timed("results/reopen", seen=call("requests/one", id=anns)["situation"])
    assert ended(search="thesis") == []
