import calls
import test_tabs { BrowserTab, css }
import server/scenarios { TestClient, wait }
import ./backups
import ./desk { Hunt, backup_details, day, december, fill_crate, january, open_desk, start_hunt }
import ./main { play }
import ./results
import ./rows { BackupDetails, Complaint }

with scenarios

test "each backup of the area near a request's dates is a candidate, or says why it isn't" {
  play(() => {
    desk = open_desk()
    for (label, taken, erases) in [
      ("long before", -14, 9),
      ("before", -13, 9),
      ("first day", -10, 9),
      ("overdue", -8, -1),
      ("last day", -4, 0),
      ("after", -1, 9),
      ("long after", 0, 9),
    ] {
      desk.add_backup(label, taken, erases)
    }

    desk.erase(desk.add_backup("erased", -6, 9))
    _ = desk.olga.send(Server.backups.add(backup_details("elsewhere", desk.projects, -5, 9)))

    found = desk.ann.send(Server.findings.for_request(desk.ask("/home/ann/thesis", -10, -4)))
    expect found.candidates.map(it => it.label) == ["last day", "first day"]
    expect found.ruled_out.map(it => "{it.label}: {it.standing.name}")
      == ["after: too_late", "erased: erased", "overdue: overdue", "before: too_early"]
    expect found.older_copy == day(-13)
  })
}

test "the older copy that's suggested is one that's still there" {
  play(() => {
    desk = open_desk()
    desk.add_backup("monthly", -40, 300)
    desk.add_backup("overdue", -12, -1)
    outlook = desk.bo.send(Server.findings.outlook(desk.home, day(-10), day(-4)))
    expect outlook == Outlook { candidate_count: 0, last_chance: none, older_copy: day(-40) }
  })
}

test "another researcher isn't shown a request's candidates" {
  play(() => {
    desk = open_desk()
    asking = Server.findings.for_request(desk.ask("/home/ann/thesis", -10, -4))
    expect desk.bo.send(asking) fails e and e.kind is :not_found
  })
}

test "only operators are told where a backup is kept" {
  play(() => {
    desk = open_desk()
    details = BackupDetails { ..backup_details("T1", desk.home, -5, 9), location: "Safe 2" }
    _ = desk.olga.send(Server.backups.add(details))
    asking = Server.findings.for_request(desk.ask("/home/ann/thesis", -10, -4))
    expect desk.omar.send(asking).candidates[0].location == "Safe 2"
    expect desk.ann.send(asking).candidates[0].location == ""
  })
}

// ## Try next

fn next_for(client: TestClient, hunt: Hunt) -> Text? {
  found = client.send(Server.findings.for_request(hunt.id))
  found.try_next.map(id => found.candidates.filter(it => it.id == id)[0].label)
}

fn next(hunt: Hunt) -> Text? { next_for(hunt.desk.olga, hunt) }

test "each next try halves the likely candidates, until none is left" {
  play(() => {
    hunt = start_hunt()
    for (label, outcome) in [("J2", Outcome.missing), ("D31", :spoiled), ("D30", :unreadable)] {
      expect next(hunt) == label
      hunt.record(label, outcome)
    }

    expect next(hunt) is none
  })
}

test "of two middle candidates, the one that's lower in the list is next" {
  (label, outcome, expected) =
    each(("J2", Outcome.unreadable, "J1"), ("D30", Outcome.missing, "J2"))
  play(() => {
    hunt = start_hunt()
    hunt.record(label, outcome)
    expect next(hunt) == expected
  })
}

test "nothing is next while a copy is waiting for an answer" {
  play(() => {
    hunt = start_hunt()
    hunt.record("J2", :good)
    expect next(hunt) is none
    hunt.turn_down(:lacks_latest_work)
    expect next(hunt) == "J4"
  })
}

test "a reservation for another request doesn't change what's next" {
  play(() => {
    hunt = start_hunt()
    other = hunt.desk.ask("/home/ann/data", december(30), january(7))
    hunt.desk.omar.send(Server.reservations.reserve(other, hunt.desk.tape("J2")))
    expect next(hunt) == "J2"
  })
}

// ## Through the page

test "each operator is shown a next try that's free for them, and a researcher none"
    with test_tabs {
  play(() => {
    hunt = start_hunt()
    Hunt { desk, id } = hunt
    hunt.record("J2", :missing)
    desk.olga.send(Server.reservations.reserve(id, desk.tape("D31")))
    marked = css(".candidates li:has(.try-next) .label")
    expect desk.olga.open_tab("/requests/{id}").texts(marked) == ["D31"]
    omars = desk.omar.open_tab("/requests/{id}")
    expect omars.texts(marked) == ["D30"] and omars.is_visible("Try next")

    anns = desk.ann.open_tab("/requests/{id}")
    expect anns.count(css(".candidates .unlikely")) == 3 and not anns.is_visible("Try next")
    expect next_for(desk.ann, hunt) is none
  })
}

test "a request's screen lists and draws its candidates, and explains the rest" with test_tabs {
  play(() => {
    desk = open_desk()
    for (label, taken, erases) in [
      ("A", -9, 30), ("C", -6, 1), ("B", -7, 0), ("X", -11, 9), ("Y", -7, -1),
    ] {
      desk.add_backup(label, taken, erases)
    }

    tab = desk.ann.open_tab("/requests/{desk.ask("/home/ann/thesis", -9, -6)}")
    expect tab.texts(css(".candidates .label")) == ["C", "B", "A"]
    expect tab.texts(css(".lifetime"))
      == ["1 day left Mar 2", "Last day Mar 1", "30 days left Mar 31"]
    expect tab.texts(css(".candidates small.warning")) == [
      "It may have the damage that was noticed that day.",
      "It may lack the change that was made that day.",
    ]

    tab.click("Why not the 2 other backups?")
    expect tab.texts(css("ul.ruled-out li"))
      == ["Y Taken Feb 22 Past its erase date", "X Taken Feb 18 From before the last change"]

    // The drawing has ten days, from February 17, and the band covers the fourth to the seventh.
    expect style_of(tab, ".band") == "left: 30%; right: 30%;"
    expect style_of(tab, ".candidate[aria-label^=A]") == "left: 35%; --level: 0;"
    expect style_of(tab, ".candidate[aria-label^=B]") == "left: 55%; --level: 0;"
    expect style_of(tab, ".ruled-out[aria-label^=Y]") == "left: 55%; --level: 1;"
    expect style_of(tab, ".ruled-out[aria-label^=X]") == "left: 15%; --level: 0;"
    expect tab.texts(css(".ends strong")) == ["Feb 20", "Feb 23"]
  })
}

test "a request that reaches back to the first day of the calendar can be shown" with test_tabs {
  play(() => {
    desk = open_desk()
    desk.add_backup("A", -1, 2_900_000)
    id = desk.ask(
      "/home/ann/thesis",
      time.days_between(day(0), Date { year: 0, month: 1, day: 1 }),
      0,
    )
    expect desk.ann.open_tab("/requests/{id}").texts(css(".candidates .label")) == ["A"]
  })
}

test "a good copy's pin changes if it's turned down, and not if it's confirmed" with test_tabs {
  complaint = each(Complaint.all)
  play(() => {
    desk = fill_crate()
    id = desk.ask_of_crate()
    desk.olga.send(desk.trying(id, desk.tape("Tape A"), :good))
    tab = desk.ann.open_tab("/requests/{id}")
    expect looks_of_a_and_d(tab) == ("good", "candidate")
    expect tab.texts(css("figcaption span:has(.good)")) == ["Good"]
    expect tab.texts(css("figcaption span:has(.turned-down)")) == ["Turned down"]

    desk.ann.send(Server.results.turn_down(desk.seen(id), complaint, "No."))
    wait(5s)
    expect looks_of_a_and_d(tab)
      == ("turned-down", if complaint is :damaged_too { "unlikely" } else { "candidate" })
    expect tab.attribute(css(".track .turned-down"), "aria-label")
      == "Tape A, taken Jan 2, 2027. Turned down"

    desk.olga.send(desk.trying(id, desk.tape("Tape D"), :good))
    tab.reload()
    expect looks_of_a_and_d(tab) == ("turned-down", "good")
    tab.click("Yes, that's my folder")
    expect tab.is_visible("The folder is back") and looks_of_a_and_d(tab) == ("turned-down", "good")
  })
}

fn looks_of_a_and_d(tab: BrowserTab) -> (Text, Text) {
  (look_of(tab, "Tape A"), look_of(tab, "Tape D"))
}

fn look_of(tab: BrowserTab, label: Str) -> Text {
  classes = tab.attribute(css(".track .pin[aria-label^='{label}']"), "class") else ""
  classes.replace("pin ", "")
}

fn style_of(tab: BrowserTab, selector: Str) -> Text {
  tab.attribute(css(selector), "style") else ""
}
