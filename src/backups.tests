import random
import test_tabs { BrowserTab, css, role }
import server/scenarios { kill, move_clock, start, wait }
import ./desk { backup_details, column, day, open_desk, refusal, start_hunt }
import ./main { play, play_in }
import ./reservations

with scenarios

test "a backup needs a free label, real storage areas and a day that has come" {
  play(() => {
    desk = open_desk()
    desk.add_backup("T1", -5, 5)
    refused = [
      backup_details(" t1", desk.projects, -1, 5),
      backup_details("T2", desk.home, 1, 5),
      backup_details("T2", "nowhere", -1, 5),
      BackupDetails { ..backup_details("T2", "", -1, 5), area_ids: [desk.home, desk.home] },
    ]

    expect refused.map(details => refusal(desk.omar, Server.backups.add(details))) == [
      "Another backup that isn't erased has that label.",
      "List a backup once it has been taken.",
      "One of those storage areas has been removed.",
      "Choose each storage area only once.",
    ]
  })
}

test "today is the day in the desk's time zone" {
  play_in("Pacific/Honolulu", () => {
    expect open_desk().olga.send(Server.backups.list(false)).today == day(-1)
  })
}

test "an erased backup frees its label, and can be put back while that's free" {
  play(() => {
    desk = open_desk()
    first = desk.add_backup("T1", -5, 5)
    desk.omar.send(Server.backups.mark_erased(Seen.of(desk.backup(first).facts)))
    expect desk.backup(first).erased_by == "omar" and desk.backup(first).erased_on == day(0)

    second = desk.add_backup("T1", 0, 30)
    putting_back = Server.backups.put_back(Seen.of(desk.backup(first).facts))
    expect refusal(desk.olga, putting_back) == "Another backup that isn't erased has that label."
    desk.remove(second)
    desk.olga.send(putting_back)
    expect not desk.backup(first).facts.is_erased
  })
}

test "a backup isn't marked erased from a screen that missed its new erase date" {
  play(() => {
    desk = open_desk()
    seen = desk.backup(desk.add_backup("T1", -5, 0)).facts
    desk.edit_backup(seen.id, it => it.erases_on = day(30))
    expect refusal(desk.olga, Server.backups.mark_erased(Seen.of(seen))).contains("changed since")
  })
}

test "a storage area stays while a backup covers it" {
  play(() => {
    desk = open_desk()
    desk.add_backup("T1", -5, 5)
    listed = desk.olga.send(Server.areas.list())
    expect listed.map(area => refusal(desk.olga, Server.areas.remove(Seen.of(area))))
      == ["A backup or a request names this storage area, so it has to stay.", ""]
  })
}

test "a backup is listed once, even if it's sent again after the server is killed" {
  play(() => {
    desk = open_desk()
    same_call = desk.olga.with_header("idempotency-key", "k1")
    adding = Server.backups.add(backup_details("T1", desk.home, -5, 5))
    id = same_call.send(adding)
    kill()
    start([])
    expect same_call.send(adding) == id
    expect desk.olga.send(Server.backups.list(false)).backups.size == 1
  })
}

test "a backup that isn't erased can't be put back, whether or not a request needs it" {
  is_needed = each(false, true)
  play(() => {
    desk = open_desk()
    if is_needed { desk.ask("/home/ann/thesis", -9, -3) }
    seen = Seen.of(desk.backup(desk.add_backup("T1", -5, 9)).facts)
    expect refusal(desk.olga, Server.backups.put_back(seen)) == "That backup isn't marked erased."
  })
}

// ## Through the page

test "an operator lists a backup, and then another like it" with test_tabs {
  play(() => {
    tab = open_desk().olga.open_tab("/backups")
    expect tab.is_visible("No backups are listed yet.")
    tab.click("List a backup")
    tab.type("Label", "T1")
    tab.type("Taken on", "2027-02-20")
    tab.type("To be erased on", "2027-02-19")
    tab.click("Save")
    expect tab.is_visible("Choose at least one storage area.")
    tab.click("Home")
    tab.click("Projects")
    tab.click("Save")
    expect tab.is_visible("A backup can't be erased before it was taken.")
    tab.click("14 days")
    tab.click("Save")

    tab.click("Actions for T1")
    tab.click("List another like it")
    tab.type("Label", "T2")
    tab.click("Save")
    expect column(tab, 2) == ["Home, Projects", "Home, Projects"]
    expect column(tab, 3) == ["Feb 20", "Mar 1"]
    expect column(tab, 4) == ["In 5 days Mar 6", "In 14 days Mar 15"]
  })
}

test "an operator postpones one backup that's due, and erases another" with test_tabs {
  play(() => {
    desk = open_desk()
    for (label, erases) in [("T1", 1), ("T2", 0), ("T3", -1)] { desk.add_backup(label, -9, erases) }

    tab = desk.omar.open_tab("/backups")
    tab.click("Due for erasure")
    expect column(tab, 1) == ["T3", "T2"]
    tab.click("Actions for T2")
    tab.click("Edit")
    tab.type("To be erased on", "2027-03-09")
    tab.click("Save")
    tab.click("Actions for T3")
    tab.click("Mark erased")
    tab.click("Mark it erased")
    expect tab.is_visible("No backup has reached its erase date.")

    tab.click("Erased")
    expect column(tab, 4) == ["Mar 1 by omar"]
    tab.click("Actions for T3")
    tab.click("Put back on the shelf")
    tab.click("On the shelf")
    expect column(tab, 1) == ["T3", "T1", "T2"]
  })
}

test "a reserved backup can be edited after an area is unticked and ticked again" with test_tabs {
  play(() => {
    desk = open_desk()
    both = BackupDetails { ..backup_details("T1", "", -5, 1), area_ids: [desk.home, desk.projects] }
    tape = desk.olga.send(Server.backups.add(both))
    desk.olga.send(Server.reservations.reserve(desk.ask("/home/ann/thesis", -9, -3), tape))
    tab = desk.omar.open_tab("/backups")
    tab.click("Actions for T1")
    tab.click("Edit")
    tab.click("Home")
    tab.click("Home")
    tab.type("To be erased on", "2027-03-09")
    tab.click("Save")
    expect desk.backup(tape).facts.details.erases_on == day(8)
  })
}

// ## The tabs on a bad network

const other_six: List<Text> = ["D31", "J1", "J2", "J3", "J4", "Monthly"]

fn labels(tab: BrowserTab) -> List<Text> { tab.texts(css("tbody tr > :first-child strong")) }

test "a tab doesn't list the last one's backups while it waits for its own" with test_tabs {
  play(() => {
    hunt = start_hunt()
    hunt.erase("D30")
    tab = hunt.desk.olga.open_tab("/backups")
    tab.set_network(:late_reply(8s), only: "/_calls/backups/list")
    tab.click("Erased")
    expect labels(tab).is_empty() and not tab.is_visible("No backup has been marked erased.")
    wait(9s)
    expect labels(tab) == ["D30"]

    tab.set_network(:offline)
    tab.click("On the shelf")
    wait(1m)
    expect labels(tab).is_empty() and not tab.is_visible("No backups are listed yet.")
    tab.set_network(:ok)
    wait(10s)
    expect labels(tab) == other_six
  })
}

const waiting = "Waiting for this tab's backups…"

// Each tab has some backups, so none may ever say that it's empty.
fn shows_its_own(tab: BrowserTab) -> Bool {
  title = copy tab.texts(css("[role=tab][aria-selected=true]"))[0]
  own: List<Text> = match title {
    "On the shelf" => other_six
    "Due for erasure" => ["D31"]
    else => ["D30"]
  }

  if tab.is_visible(waiting) {
    tab.texts(css("[role=tabpanel]")) == [waiting]
  } else {
    labels(tab) == own and tab.is_visible("Mark all erased") == (title == "Due for erasure")
  }
}

test "whatever the network does, a tab shows just its own backups, or says that it's waiting"
    with test_tabs {
  set_time_limit(2m)
  var rng = random.new(each(1..=3))
  play(() => {
    hunt = start_hunt()
    move_clock(48h)
    hunt.erase("D30")
    tab = hunt.desk.olga.open_tab("/backups")
    always(
      () => shows_its_own(tab),
      () => for _ in 0..40 {
        match rng.below(5) {
          0 => tab.set_network(:offline)
          1 => tab.set_network(:late_reply(8s), only: "/_calls/backups/list", optional: true)
          2 => tab.set_network(:ok)
          else => {}
        }

        tab.click(role(:tab, ["On the shelf", "Due for erasure", "Erased"][rng.below(3)]))
        wait([100ms, 1s, 10s][rng.below(3)])
      },
    )

    tab.set_network(:ok)
    wait(1m)
    expect shows_its_own(tab) and not tab.is_visible(waiting)
  })
}
