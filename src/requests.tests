import calls
import test_tabs { css }
import server/scenarios { anonymous, becomes_true, wait }
import ./desk { backup_details, day, open_desk, refusal, request_details }
import ./main { play }
import ./backups
import ./reservations
import ./results

with scenarios

test "a request's candidates follow its dates, and the backups that are listed later" {
  play(() => {
    desk = open_desk()
    id = desk.ask("/home/ann/thesis", -9, -3)
    expect desk.request(id).summary.stage is :nothing_left

    desk.add_backup("weekly", -8, 20)
    desk.add_backup("nightly", -4, 3)
    desk.add_backup("too late", -2, 40)
    _ = desk.olga.send(Server.backups.add(backup_details("elsewhere", desk.projects, -5, 50)))
    expect desk.request(id).summary.erase_dates == [day(3), day(20)]
    expect desk.request(id).summary.last_chance == day(20)

    desk.correct(id, it => it.last_changed = day(-7))
    expect desk.request(id).summary.last_chance == day(3)
  })
}

test "a request needs a real storage area, and damage that has been noticed" {
  play(() => {
    desk = open_desk()
    expect refusal(desk.ann, Server.requests.add(request_details("/x", "nowhere", -9, 0)))
      == "Choose one of the storage areas."
    expect refusal(desk.ann, Server.requests.add(request_details("/x", desk.home, -9, 1)))
      == "That day hasn't come yet at the desk."
  })
}

test "operators can read a request but not reword it, and other people can do neither" {
  play(() => {
    desk = open_desk()
    id = desk.ask("/home/ann/thesis", -9, -3)
    rewording = desk.correcting(id, it => it.folder = "/etc")
    expect refusal(desk.admin, rewording) == "Only the researcher who asked can do that."
    expect refusal(desk.bo, rewording) == "There's no such request, or it isn't yours."
    expect refusal(desk.bo, Server.requests.one(id))
      == "There's no such request, or it isn't yours."
    expect desk.bo.send(Server.requests.mine(1)).requests.is_empty()
    expect anonymous().send(Server.requests.one(id)) fails e and e.kind is :signed_out
  })
}

test "a researcher's list starts with what they have to answer, and ends with what's over" {
  play(() => {
    desk = open_desk()
    ids = ["restored", "older", "newer", "closed"].map(folder => desk.ask(folder, -9, -3))
    desk.olga.send(desk.trying(ids[0], desk.add_backup("T1", -5, 9), :good))
    desk.ann.send(Server.results.close(desk.seen(ids[3]), ""))
    expect desk.ann.send(Server.requests.mine(1)).requests.map(it => it.folder)
      == ["restored", "newer", "older", "closed"]
  })
}

test "a researcher's list has another page for each hundred that have ended, and no empty one" {
  set_time_limit(2m)
  play(() => {
    desk = open_desk()
    ids = List.filled_by(
      102,
      n => desk.olga.send(Server.requests.add(request_details("/{n}", desk.home, -9, -3))),
    )
    for ended, id in ids {
      if ended is 0 | 100 | 101 {
        // Anyone can put any number in the address.
        pages = [Int.min_value(), 1, 2, Int.max_value()].map(
          page => desk.olga.send(Server.requests.mine(page))
        )
        expect pages[0] == pages[1] and pages[2] == pages[3]
        expect pages.map(it => (it.page, it.page_count, it.requests.size))[1..3]
          == if ended == 101 { [(1, 2, 101), (2, 2, 1)] } else { [(1, 1, 102), (1, 1, 102)] }
      }

      desk.olga.send(Server.results.close(desk.seen(id), ""))
    }
  })
}

// ## Through the page

test "a researcher sees what a request would find, sends it, and corrects it" with test_tabs {
  play(() => {
    desk = open_desk()
    desk.add_backup("monthly", -28, 60)
    desk.add_backup("weekly", -8, 20)
    desk.add_backup("nightly", -4, 3)
    tab = desk.ann.open_tab("/")
    expect tab.is_visible("Nothing lost so far")

    tab.click("Ask for a folder")
    tab.type("Folder", "/home/ann/thesis")
    tab.type("Last changed on purpose", "2027-02-26")
    expect tab.value("Storage area") == desk.home
    tab.type("Noticed the damage", "2027-02-25")
    tab.click("Send the request")
    expect tab.is_visible("The damage can't have been noticed before the last change.")
    tab.type("Noticed the damage", "2027-02-27")
    expect tab.has_text(css(".alert"), "There's an older one from Feb 25, 2027")
    tab.type("Last changed on purpose", "2027-02-20")
    expect tab.is_visible("2 backups could hold a good copy. The last chance is Mar 21.")
    tab.click("Send the request")
    expect tab.texts(css(".facts dd")) == ["ann", "Home", "Feb 20, 2027", "Feb 27, 2027"]

    tab.click("Correct")
    tab.type("Storage area", "Projects")
    expect tab.is_visible("That path looks like one in Home.")
    tab.type("Storage area", "Home")
    tab.type("Last changed on purpose", "2027-02-22")
    tab.click("Save")
    tab.click("My requests")
    expect tab.texts(css("li p")) == ["1 backup could hold a good copy. The last chance is Mar 4."]
  })
}

test "a request that's being typed isn't promised a last chance that has passed" with test_tabs {
  play(() => {
    desk = open_desk()
    (id, tape) = (desk.ask("/home/ann/thesis", -9, -3), desk.add_backup("T1", -5, 0))
    desk.olga.send(Server.reservations.reserve(id, tape))
    wait(24h)
    tab = desk.bo.open_tab("/requests/new")
    tab.type("Folder", "/home/bo/data")
    tab.type("Last changed on purpose", "2027-02-20")
    tab.type("Noticed the damage", "2027-02-27")
    expect tab.texts(css(".alert"))
      == ["1 backup could hold a good copy, and only a reservation keeps that chance alive."]
  })
}

test "a request whose reply is lost is only filed once" with test_tabs {
  play(() => {
    desk = open_desk()
    tab = desk.ann.open_tab("/requests/new")
    tab.type("Folder", "/home/ann/thesis")
    tab.type("Last changed on purpose", "2027-02-20")
    tab.type("Noticed the damage", "2027-02-27")
    tab.set_network(:lost_reply(1), only: "/_calls/requests/add")
    tab.click("Send the request")
    expect becomes_true(1m, () => tab.is_visible("No candidates"))
    expect desk.ann.send(Server.requests.mine(1)).requests.size == 1
  })
}
