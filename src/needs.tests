import calls { Edit, Seen }
import tasks
import test_tabs { BrowserTab, css }
import server/scenarios { becomes_true, checkpoint, move_clock, wait }
import ./backups
import ./desk {
  Hunt, Thesis, column, day, december, february_1, january, lose_thesis, mail_since, november_4,
  open_desk, open_due_dialog, refusal, request_details, start_hunt, whole_history,
}
import ./main { play }
import ./requests
import ./reservations

with scenarios

test "a backup isn't erased from a screen that doesn't show it as someone's last chance" {
  play(() => {
    desk = open_desk()
    tape = desk.add_backup("T1", -5, 0)
    stale = desk.backup(tape).facts
    id = desk.ask("/home/ann/thesis", -9, -3)
    expect refusal(desk.omar, Server.backups.mark_erased(Seen.of(stale))).contains("changed since")
    desk.omar.send(Server.backups.mark_erased(Seen.of(desk.backup(tape).facts)))
    expect desk.happenings(id) == [:asked, :erased("T1")]
  })
}

test "the list of backups says who needs each, and warns before the last is erased" with test_tabs {
  play(() => {
    desk = open_desk()
    for (label, taken, erases) in [("T1", -5, 0), ("T2", -8, 1), ("T3", -1, 2)] {
      desk.add_backup(label, taken, erases)
    }

    desk.ask("/home/ann/thesis", -6, -3)
    desk.ask("/home/ann/data", -9, -3)
    tab = desk.omar.open_tab("/backups")
    expect column(tab, 5) == ["thesis Last chance data", "data", ""]
    tab.click("Actions for T1")
    tab.click("Mark erased")
    expect tab.has_text(css("dialog"), "It's the last chance for 1 open request.")
  })
}

test "an operator reserves a backup, and another sees that they can't erase it" with test_tabs {
  play(() => {
    desk = open_desk()
    desk.add_backup("T1", -5, 0)
    address = "/requests/{desk.ask("/home/ann/thesis", -6, -3)}"
    (olgas, omars) = (desk.olga.open_tab(address), desk.omar.open_tab(address))
    olgas.click("Reserve T1")
    expect becomes_true(10s, () => omars.is_visible("Reserved by olga"))
    expect not omars.is_visible("Reserve T1") and not omars.is_visible("Release T1")
    expect not desk.ann.open_tab(address).is_visible("Release T1")

    omars.click("Queue")
    expect column(omars, 3) == ["Being tried by olga"]
    omars.click("Backups")
    expect column(omars, 5) == ["thesis Last chance Reserved by olga"]
    omars.click("Actions for T1")
    expect omars.is_disabled("Mark erased")

    olgas.click("Release T1")
    expect olgas.texts(css(".deed"))[1..] == ["olga reserved T1", "olga released T1"]
    expect becomes_true(10s, () => omars.is_enabled("Mark erased"))
  })
}

test "a backup that's past its erase date is pointed out to whoever could save it" with test_tabs {
  play(() => {
    desk = open_desk()
    desk.add_backup("T1", -8, -1)
    desk.ask("/home/ann/thesis", -9, -3)
    tab = desk.olga.open_tab("/queue")
    expect column(tab, 3) == ["No candidates Check the shelf"]
    tab.click("thesis")
    expect tab.has_text(css(".overdue"), "not marked erased: T1.")

    tab.click("Backups")
    expect column(tab, 5) == ["thesis Last chance"]
    tab.click("Actions for T1")
    tab.click("Edit")
    tab.type("To be erased on", "2027-03-02")
    tab.click("Save")
    tab.click("Queue")
    expect column(tab, 3) == ["In the queue"] and column(tab, 5) == ["Tomorrow Mar 2"]
  })
}

test "erasing early is pointed out, and so is letting go of an overdue backup" with test_tabs {
  play(() => {
    desk = open_desk()
    (id, tape) = (desk.ask("/home/ann/thesis", -9, -3), desk.add_backup("T1", -5, 0))
    desk.add_backup("T2", -1, 9)
    desk.olga.send(Server.reservations.reserve(id, tape))
    wait(24h)
    tab = desk.olga.open_tab("/backups")
    tab.click("Actions for T2")
    tab.click("Mark erased")
    expect tab.is_visible("It isn't due to be erased until Mar 10. No open request needs it.")
    tab.click("Cancel")

    tab.click("thesis")
    expect tab.texts(css(".lifetime")) == ["Held past its date Mar 1"]
    expect tab.has_text(css(".next-step"), "only a reservation keeps that chance alive")
    tab.click("Release T1")
    expect tab.has_text(css("dialog"), "it will be presumed gone")
    tab.click("Release it")
    expect tab.is_visible("There's nothing left to try")
  })
}

// ## Bringing a last chance forward

table Way  | choice: Str            | accept: Str {
  erasing  | "Mark erased"          | "Mark it erased"
  removing | "Remove from the list" | "Remove it"
}

// Opens the dialog, and returns what it says, apart from any first sentence about the backup
// itself.
fn open_warning(tab: BrowserTab, label: Str, way: Way) -> Text {
  tab.click("Actions for {label}")
  tab.click(way.choice)
  words = copy tab.texts(css("dialog p"))[0]
  is_about_backup = words.starts_with("It isn't due") or words.starts_with("This is for a backup")
  if is_about_backup and words.cut_text(". ").1 is some(rest) { Text(rest) } else { words }
}

fn warning(tab: BrowserTab, label: Str, way: Way) -> Text {
  words = open_warning(tab, label, way)
  tab.click("Cancel")
  words
}

const harmless = "It could help with 1 open request, but it isn't the last chance for any."
const to_today = "This brings the last chance forward for 1 open request, to Jan 8."
const to_february = "This brings the last chance forward for 1 open request, to Feb 1."

test "an operator is warned only of a last chance that would move" with test_tabs {
  way = each(Way.all)
  play(() => {
    desk = lose_thesis().desk
    tab = desk.omar.open_tab("/backups")
    expect warning(tab, "Monthly", way) == to_today
    expect warning(tab, "Nightly", way) == harmless

    desk.add_backup("Twin", january(3), november_4)
    wait(5s)
    expect warning(tab, "Monthly", way) == harmless
  })
}

test "requests that would have no candidate are counted apart from the rest" with test_tabs {
  way = each(Way.all)
  play(() => {
    Thesis { desk, id, .. } = lose_thesis()
    desk.add_backup("Weekly", january(1), february_1)
    others =
      [january(7), january(2)].map(noticed => desk.ask("/home/ann/data", january(2), noticed))
    tab = desk.omar.open_tab("/backups")
    expect open_warning(tab, "Monthly", way)
      == "It's the last chance for 1 open request. This brings the last chance forward for 2 open requests, the earliest to Jan 8."
    tab.click(way.accept)
    expect [id, others[0], others[1]].map(it => desk.request(it).summary.last_chance)
      == [day(february_1), day(january(8)), none]
  })
}

test "an operator whose warning has changed has to look again" with test_tabs {
  // The page may or may not have heard of the change.
  (way, delay) = (each(Way.all), each(0s, 5s))
  play(() => {
    Thesis { desk, monthly, .. } = lose_thesis()
    weekly = desk.add_backup("Weekly", january(1), february_1)
    tab = desk.omar.open_tab("/backups")
    expect open_warning(tab, "Monthly", way) == to_february
    desk.erase(weekly)
    wait(delay)
    tab.click(way.accept)
    wait(5s)
    expect tab.screen().contains("changed") and not desk.backup(monthly).facts.is_erased

    expect open_warning(tab, "Monthly", way) == to_today
    tab.click(way.accept)
    expect column(tab, 1) == ["Nightly"]
  })
}

test "a warning isn't passed once the operator's own slow save has changed it" with test_tabs {
  way = each(Way.all)
  play(() => {
    Thesis { desk, id, .. } = lose_thesis()
    desk.add_backup("Weekly", january(1), february_1)
    tab = desk.omar.open_tab("/backups")
    _ = open_warning(tab, "Weekly", :erasing)
    tab.set_network(:lost_request(9), only: "/_calls/backups/mark_erased")
    tab.click("Mark it erased")
    expect open_warning(tab, "Monthly", way) == to_february
    tab.set_network(:ok)
    wait(1m)
    tab.click(way.accept)
    wait(5s)
    expect column(tab, 1) == ["Nightly", "Monthly"]
    expect desk.request(id).summary.last_chance == day(november_4)
  })
}

test "an operator isn't stopped by a change that their warning already shows" with test_tabs {
  way = each(Way.all)
  play(() => {
    desk = lose_thesis().desk
    desk.add_backup("Weekly", january(1), february_1)
    tab = desk.omar.open_tab("/backups")
    _ = open_warning(tab, "Weekly", way)
    tab.click(way.accept)
    expect open_warning(tab, "Monthly", way) == to_today
    tab.click(way.accept)
    expect column(tab, 1) == ["Nightly"]
  })
}

test "the server refuses a warning that's out of date, and takes one that's still true" {
  play(() => {
    Thesis { desk, nightly, monthly, .. } = lose_thesis()
    weekly = desk.add_backup("Weekly", january(1), february_1)
    seen = Seen.of(desk.backup(monthly).facts)
    desk.erase(weekly)
    for call in [Server.backups.mark_erased(seen), Server.backups.remove(seen)] {
      expect refusal(desk.omar, call).contains("changed since")
    }

    desk.olga.send(Server.backups.put_back(Seen.of(desk.backup(weekly).facts)))
    desk.erase(nightly)
    desk.omar.send(Server.backups.mark_erased(seen))
  })
}

// ## The likely last chance

const of_likely = "The likely last chance of 1 open request would end or come earlier."

test "an operator is warned only of a likely last chance that would move or end" with test_tabs {
  way = each(Way.all)
  play(() => {
    hunt = start_hunt()
    hunt.record("J2", :missing)
    tab = hunt.desk.omar.open_tab("/backups")
    expect ["J1", "D31", "J3", "Monthly"].map(label => warning(tab, label, way)) == [
      of_likely,
      harmless,
      harmless,
      "This brings the last chance forward for 1 open request, to Jan 14.",
    ]

    hunt.record("D31", :spoiled)
    wait(5s)
    expect open_warning(tab, "D30", way) == of_likely
    tab.click(way.accept)
    expect hunt.desk.request(hunt.id).summary.likely_last_chance is none
  })
}

test "a request whose two chances rest on one backup is in both warnings" with test_tabs {
  play(() => {
    hunt = start_hunt()
    hunt.record("J2", :good)
    hunt.turn_down(:lacks_latest_work)
    hunt.desk.ask("/home/ann/data", december(30), january(7))
    expect warning(hunt.desk.omar.open_tab("/backups"), "Monthly", :erasing)
      == "This brings the last chance forward for 2 open requests, the earliest to Jan 14. {of_likely}"
  })
}

test "an operator who wasn't warned of a likely last chance has to look again" with test_tabs {
  (way, delay) = (each(Way.all), each(0s, 5s))
  play(() => {
    hunt = start_hunt()
    hunt.record("J2", :missing)
    tab = hunt.desk.omar.open_tab("/backups")
    expect open_warning(tab, "D31", way) == harmless
    hunt.erase("J1")
    wait(delay)
    tab.click(way.accept)
    wait(5s)
    expect tab.screen().contains("changed")
      and not hunt.desk.backup(hunt.desk.tape("D31")).facts.is_erased
    expect open_warning(tab, "D31", way) == of_likely
  })
}

test "when two operators erase the last two likely candidates at once, the second is refused" {
  play(() => {
    hunt = start_hunt()
    desk = hunt.desk
    hunt.record("D31", :missing)
    twin = desk.add_backup("Twin", december(30), january(9))
    erasures = [
      (copy desk.olga, desk.backup(desk.tape("D30")).facts),
      (copy desk.omar, desk.backup(twin).facts),
    ]
    answers = tasks.map(erasures, ((operator, facts)) => {
      refusal(operator, Server.backups.mark_erased(Seen.of(facts)))
    })

    expect answers.has("") and answers.any(answer => answer.contains("changed since"))
    expect desk.request(hunt.id).summary.likely_last_chance == day(january(9))
  })
}

// ## Overdue backups that would be likely

// J2 is missing, which makes J3, J4 and Monthly unlikely. Then this day of January comes.
fn hunt_until(number: Int) -> Hunt {
  hunt = start_hunt()
  hunt.record("J2", :missing)
  move_clock(24h * (number - 8))
  hunt
}

// Returns the stage in each row of the queue, and the first sentence of any alert on Ann's request.
fn shelf_advice(hunt: Hunt) -> List<Text> {
  tab = hunt.desk.olga.open_tab("/queue")
  stage = column(tab, 3)
  tab.click("thesis")
  stage + tab.texts(css(".overdue")).map(words => Text(words.cut('.').0))
}

const due_tab: Href = "/backups?shelf=due"
const three_to_look_for = "Past the erase date, but not marked erased: J1, D31, and D30"

test "overdue backups that would be likely are pointed out, until one is saved" with test_tabs {
  play(() => {
    hunt = hunt_until(12)
    queue = hunt.desk.olga.open_tab("/queue")
    expect column(queue, 5)[0].ends_with("Nov 4")
    expect column(queue, 6) == ["Only unlikely backups are left"]
    expect shelf_advice(hunt) == ["In the queue Check the shelf", three_to_look_for]
    expect open_due_dialog(hunt.desk.olga.open_tab(due_tab))
      == ["Mark 4 backups erased?", "D30", "D31", "J1", "J2", of_likely]

    tab = hunt.desk.olga.open_tab("/backups")
    for way in Way.all {
      expect ["J1", "D31", "D30", "J2", "J3"].filter(label => warning(tab, label, way) == of_likely)
        == ["J1", "D31", "D30"]
    }

    hunt.desk.edit_backup(hunt.desk.tape("J1"), it => it.erases_on = day(january(20)))
    expect shelf_advice(hunt) == ["In the queue"]
    expect open_due_dialog(hunt.desk.olga.open_tab(due_tab))
      == ["Mark 3 backups erased?", "D30", "D31", "J2"]
  })
}

test "overdue backups aren't pointed out while a likely candidate is left" with test_tabs {
  play(() => {
    hunt = hunt_until(11)
    expect shelf_advice(hunt) == ["In the queue"]
    expect warning(hunt.desk.olga.open_tab("/backups"), "D31", :erasing) == harmless
  })
}

test "each overdue backup that would be likely has a warning, and no other does" with test_tabs {
  play(() => {
    (hunt, since) = (hunt_until(15), checkpoint())
    expect hunt.desk.request(hunt.id).summary.erase_dates == [day(november_4)]
    expect shelf_advice(hunt) == ["In the queue Check the shelf", three_to_look_for]
    tab = hunt.desk.olga.open_tab("/backups")
    for label in ["J1", "D31", "D30"] {
      expect open_warning(tab, label, :erasing) == of_likely
      tab.click("Mark it erased")
    }

    expect shelf_advice(hunt) == ["In the queue"]
    expect open_due_dialog(hunt.desk.olga.open_tab(due_tab))
      == ["Mark 3 backups erased?", "J2", "J3", "J4"]
    wait(1m)
    expect since.outgoing_calls("MAIL").is_empty()
  })
}

test "a waiting copy only takes the advice out of the queue" with test_tabs {
  play(() => {
    hunt = hunt_until(12)
    hunt.record("J4", :good)
    expect shelf_advice(hunt) == ["To confirm", three_to_look_for]
    expect warning(hunt.desk.olga.open_tab("/backups"), "D30", :erasing) == of_likely
  })
}

test "a request with no candidate is still told of every overdue backup" with test_tabs {
  play(() => {
    hunt = hunt_until(15)
    hunt.record("Monthly", :unreadable)
    expect shelf_advice(hunt) == [
      "No candidates Check the shelf",
      "Past the erase date, but not marked erased: J4, J3, J1, D31, and D30",
    ]
    expect warning(hunt.desk.olga.open_tab("/backups"), "J1", :erasing)
      == "It's the last chance for 1 open request."
  })
}

// ## One backup, and all that are due

const last_for_one = "the last chance for 1 open request."

fn Hunt.bo_asks(self, changed: Int, noticed: Int) -> ignorable Text {
  @desk.bo.send(Server.requests.add(request_details("/home/bo/data", @desk.home, changed, noticed)))
}

test "one backup has the same warning whether it's erased, removed or the only one due"
    with test_tabs {
  play(() => {
    hunt = start_hunt()
    hunt.bo_asks(december(30), december(30))
    hunt.record("D31", :missing)
    move_clock(24h)
    (tab, words) = (hunt.desk.olga.open_tab(due_tab), "It's {last_for_one} {of_likely}")
    for way in Way.all { expect warning(tab, "D30", way) == words }
    expect open_due_dialog(tab) == ["Mark 1 backup erased?", "D30", words]
  })
}

test "a request with only overdue backups is in the warning of each, and once in that of all"
    with test_tabs {
  play(() => {
    hunt = start_hunt()
    (id, since) = (hunt.bo_asks(december(30), december(31)), checkpoint())
    move_clock(3 * 24h)
    tab = hunt.desk.olga.open_tab(due_tab)
    expect column(tab, 1) == ["D30", "D31", "J1"]
    expect column(tab, 5) == ["thesis data Last chance", "thesis data Last chance", "thesis"]
    for label in ["D30", "D31"] {
      expect warning(tab, label, :erasing) == "It's {last_for_one}"
    }

    expect open_due_dialog(tab)
      == ["Mark 3 backups erased?", "D30", "D31", "J1", "They're {last_for_one}"]

    tab.click("Mark them erased")
    expect whole_history(hunt.desk.bo, id).map(event => event.what)
      == [:asked, :erased("D30"), :erased("D31")]
    tab.click("Queue")
    expect column(tab, 3) == ["In the queue", "No candidates"]
    expect mail_since(since).is_empty()
  })
}

test "an overdue backup is everyone's candidate while it's reserved, and then worth a look"
    with test_tabs {
  play(() => {
    hunt = start_hunt()
    desk = hunt.desk
    (id, tape) = (hunt.bo_asks(january(1), january(1)), desk.tape("J1"))
    desk.omar.send(Server.reservations.reserve(id, tape))
    hunt.record("J2", :missing)
    move_clock(4 * 24h)
    expect desk.request(hunt.id).summary.likely_last_chance == day(january(11))
    expect shelf_advice(hunt) == ["Being tried by omar", "In the queue"]
    expect open_due_dialog(desk.olga.open_tab(due_tab)) == [
      "Mark 3 backups erased?",
      "D30",
      "D31",
      "J2",
      "Left out, because another operator has reserved it:",
      "J1",
    ]

    desk.omar.send(Server.reservations.release(id, tape, Seen.of(some("omar"))))
    expect shelf_advice(hunt)
      == ["In the queue Check the shelf", "No candidates Check the shelf", three_to_look_for]
    expect open_due_dialog(desk.olga.open_tab(due_tab))
      == ["Mark 4 backups erased?", "D30", "D31", "J1", "J2", "They're {last_for_one} {of_likely}"]
  })
}
