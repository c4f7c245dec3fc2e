import calls { Seen }
import test_tabs { css }
import server/scenarios { becomes_true, wait }
import ./desk { Desk, column, day, open_desk }
import ./main { play, play_in }
import ./backups
import ./history

with scenarios

// The order that they're asked in differs from that of their first, their newest and their last
// candidates.
fn desk_with_four_requests() -> Desk {
  desk = open_desk()
  desk.add_backup("monthly", -20, 15)
  desk.add_backup("nightly", -19, 0)
  desk.add_backup("weekly", -10, 7)
  desk.ask("/home/ann/hopeless", -3, -1)
  desk.ask("/home/ann/roomy", -20, -18)
  desk.ask("/home/ann/tight", -11, -9)
  desk.ask("/home/ann/also tight", -19, -9)
  desk
}

test "the queue goes by each request's last candidate, and then by who asked first" with test_tabs {
  play(() => {
    tab = desk_with_four_requests().olga.open_tab("/")
    expect tab.texts(css(".row-link")) == ["tight", "also tight", "roomy", "hopeless"]
    expect column(tab, 3) == ["In the queue", "In the queue", "In the queue", "No candidates"]
    expect column(tab, 4) == ["1", "2", "2", "0"]
    expect column(tab, 5) == ["In 7 days Mar 8", "In 7 days Mar 8", "In 15 days Mar 16", ""]
    expect tab.texts(css(".stats dd")) == ["4", "2", "0", "1"]

    roomy = "tbody tr:nth-child(3)"
    expect tab.attribute(css("{roomy} .bar"), "style") == "width: 50%;"
    expect tab.attribute(css("{roomy} .mark:nth-child(2)"), "style") == "left: 0%;"
  })
}

test "requests with the same last chance, or with none, go in the order that they were asked" {
  asked = [(5, some(9)), (1, none), (3, some(9)), (0, none), (4, some(2_000_000)), (2, some(9))]
  requests = asked.map(((minute, last)) => Summary {
    id: "{minute}",
    folder: "/home",
    area: "Home",
    researcher: "ann",
    filed_at: Moment.epoch() + 1m * minute,
    stage: :queued,
    operators: [],
    erase_dates: [],
    last_chance: last.map(offset => day(offset)),
    likely_last_chance: none,
  })

  expect most_urgent_first(requests).map(it => it.id) == ["2", "3", "5", "4", "0", "1"]
  expect most_urgent_first([]).is_empty()
}

test "a candidate stops counting on the day after its erase date" {
  play(() => {
    desk = desk_with_four_requests()
    wait(7 * 24h)
    expect desk.olga.send(Server.queue.open()).requests.map(it => it.last_chance)
      == [day(7), day(7), day(15), none]
    wait(24h)
    expect desk.olga.send(Server.queue.open()).requests.map(it => it.last_chance)
      == [day(15), none, none, none]
  })
}

// A scene starts just after 09:00 UTC on day 0, and Berlin's clocks go forward on day 27.
test "a last chance ends at the desk's midnight, in winter and in summer" {
  (zone, last_day, midnight) = each(
    ("UTC", 1, 39h),
    ("Europe/Berlin", 1, 38h),
    ("Europe/Berlin", 27, 26 * 24h + 37h),
    ("Pacific/Honolulu", 1, 49h),
  )

  play_in(zone, () => {
    desk = open_desk()
    desk.add_backup("T1", -5, last_day)
    id = desk.ask("/home/ann/thesis", -9, -3)
    wait(midnight - 5m)
    expect desk.request(id).summary.last_chance == day(last_day)
    wait(5m)
    expect desk.request(id).summary.stage is :nothing_left
  })
}

test "an open queue shows a new request by itself, and only to operators" with test_tabs {
  play(() => {
    desk = open_desk()
    tab = desk.olga.open_tab("/queue")
    expect tab.is_visible("Nobody is waiting for a folder.")
    desk.ask("/home/ann/thesis", -3, -1)
    expect becomes_true(10s, () => tab.texts(css(".row-link")) == ["thesis"])
    expect desk.bo.send(Server.queue.open()) fails e and e.kind is :forbidden
  })
}

test "the queue shows a researcher's message until the desk has answered it" with test_tabs {
  play(() => {
    desk = open_desk()
    id = desk.ask("/home/ann/thesis", -3, -1)
    desk.ann.send(Server.history.say(id, "Any news?"))
    expect column(desk.olga.open_tab("/queue"), 3) == ["No candidates New message"]
    desk.omar.send(Server.history.say(id, "Not yet."))
    expect column(desk.olga.open_tab("/queue"), 3) == ["No candidates"]
  })
}

test "a message still shows after a backup is erased, or its researcher corrects the request" {
  is_erasing = each(true, false)
  play(() => {
    desk = open_desk()
    (id, tape) = (desk.ask("/home/ann/thesis", -9, -1), desk.add_backup("T1", -5, 0))
    desk.ann.send(Server.history.say(id, "Please try the oldest one first."))
    if is_erasing {
      desk.omar.send(Server.backups.mark_erased(Seen.of(desk.backup(tape).facts)))
    } else {
      desk.correct(id, it => it.story = "rm")
    }

    expect desk.olga.send(Server.queue.open()).unanswered == [id]
  })
}
