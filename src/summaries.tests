import calls
import test_tabs { BrowserTab, css }
import server/scenarios { checkpoint, wait }
import ./backups
import ./desk {
  Hunt, backup_details, column, day, february_1, january, november_4, refusal, request_details,
  start_hunt,
}
import ./main { play }
import ./requests
import ./results

with scenarios

fn likely_last_chance(hunt: Hunt) -> Date? { hunt.desk.request(hunt.id).summary.likely_last_chance }

test "the likely last chance comes forward with each try, and the last chance stays" {
  play(() => {
    hunt = start_hunt()
    expect likely_last_chance(hunt) == day(november_4)
    hunt.record("J2", :missing)
    summary = hunt.desk.request(hunt.id).summary
    expect summary.erase_dates.size == 6 and summary.last_chance == day(november_4)
    expect likely_last_chance(hunt) == day(january(11))
    hunt.record("D31", :spoiled)
    expect likely_last_chance(hunt) == day(january(9))

    hunt.undo("D31", :spoiled)
    hunt.erase("J2")
    hunt.desk.add_backup("Twin", january(2), february_1)
    expect likely_last_chance(hunt) == day(february_1)
  })
}

// ## Through the page

// `words` are on the request's page and in Ann's list, and `cell` is beside the queue's last
// chance.
fn expect_shown(hunt: Hunt, words: Str, cell: Str) {
  expect hunt.desk.ann.open_tab("/requests/{hunt.id}").is_visible(words)
  expect hunt.desk.ann.open_tab("/requests").is_visible(words)
  queue = hunt.desk.olga.open_tab("/queue")
  expect column(queue, 5)[0].ends_with("Nov 4") and column(queue, 6) == [Text(cell)]
}

test "both chances are shown just when the likely one is earlier" with test_tabs {
  play(() => {
    hunt = start_hunt()
    hunt.record("J2", :good)
    hunt.turn_down(:lacks_latest_work)
    expect_shown(hunt, "6 backups could hold a good copy. The last chance is Nov 4.", "")

    both = "could hold a good copy. The last chance is Nov 4, but the likely last chance is Jan 13."
    hunt.record("J4", :missing)
    expect_shown(hunt, "5 backups {both}", "In 5 days Jan 13")
    hunt.record("J1", :good)
    expect_shown(hunt, "Besides that one, 4 backups {both}", "In 5 days Jan 13")
  })
}

test "a request with only unlikely backups says so, and can still be recovered" with test_tabs {
  play(() => {
    (hunt, since) = (start_hunt(), checkpoint())
    Hunt { desk, id } = hunt
    hunt.record("D31", :missing)
    hunt.record("D30", :unreadable)
    words = "Only unlikely backups are left"
    expect_shown(
      hunt,
      "5 backups could hold a good copy. The last chance is Nov 4. {words}.",
      words,
    )
    wait(1m)
    expect since.outgoing_calls("MAIL").is_empty()
    expect refusal(desk.ann, Server.results.accept_loss(desk.seen(id)))
      == "There's still hope for that folder."

    tab = desk.olga.open_tab("/requests/{id}")
    tab.click("Reserve Monthly")
    tab.click("Record a try of Monthly")
    tab.click("Good")
    tab.type("Note for the researcher", "It's in /restores/ann.")
    tab.click("Record")
    desk.ann.open_tab("/requests/{id}").click("Yes, that's my folder")
    expect desk.request(id).summary.stage is :recovered
  })
}

// Asks for a folder in Projects, whose one candidate is due on February 1.
fn ask_in_projects(hunt: Hunt) {
  desk = hunt.desk
  _ = desk.olga.send(Server.backups.add(backup_details("P", desk.projects, january(2), february_1)))
  details = request_details("/projects/survey", desk.projects, january(1), january(7))
  _ = desk.bo.send(Server.requests.add(details))
}

fn by_likely_chance(hunt: Hunt) -> BrowserTab {
  tab = hunt.desk.olga.open_tab("/queue")
  tab.click("Likely last chance")
  tab
}

test "the queue opens in its usual order, and can be sorted by likely last chance" with test_tabs {
  is_reserved = each(false, true)
  play(() => {
    hunt = start_hunt()
    hunt.record("J2", :missing)
    ask_in_projects(hunt)
    expect hunt.desk.olga.open_tab("/queue").texts(css(".row-link")) == ["survey", "thesis"]
    expect by_likely_chance(hunt).texts(css(".row-link")) == ["thesis", "survey"]

    if is_reserved {
      hunt.desk.olga.send(Server.reservations.reserve(hunt.id, hunt.desk.tape("J1")))
    }

    scenarios.move_clock(4 * 24h)
    tab = by_likely_chance(hunt)
    if is_reserved {
      expect tab.texts(css(".row-link")) == ["thesis", "survey"]
      expect column(tab, 6) == ["Yesterday Jan 11", ""]
      tab.click("thesis")
      expect tab.has_text(css(".next-step"), "likely last chance is Jan 11. Only a reservation")
    } else {
      expect tab.texts(css(".row-link")) == ["survey", "thesis"]
      expect column(tab, 6) == ["", "Only unlikely backups are left"]
    }
  })
}

test "requests with the same likely last chance, or none, keep their usual order" with test_tabs {
  play(() => {
    hunt = start_hunt()
    desk = hunt.desk
    hunt.record("J2", :missing)
    desk.ask("/home/ann/empty", january(6), january(7))
    doubtful = desk.ask("/home/ann/unlikely", january(3), january(7))
    desk.olga.send(desk.trying(doubtful, desk.tape("J4"), :missing))
    desk.ask("/home/ann/tied", january(1), january(1))
    desk.ask("/home/ann/later", january(3), january(3))

    tab = desk.olga.open_tab("/queue")
    expect tab.texts(css(".row-link")) == ["tied", "later", "thesis", "unlikely", "empty"]
    tab.click("Request")
    tab.click("Likely last chance")
    expect tab.texts(css(".row-link")) == ["tied", "thesis", "later", "unlikely", "empty"]
  })
}
