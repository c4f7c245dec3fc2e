import calls { Seen }
import test_tabs { css }
import server/scenarios { becomes_true, wait }
import ./backups
import ./desk { column, open_desk, refusal }
import ./main { play }

with scenarios

test "a backup isn't erased from a screen that doesn't show it as someone's last chance" {
  play(() => {
    desk = open_desk()
    tape = desk.add_backup("T1", -5, 0)
    stale = desk.backup(tape).facts
    id = desk.ask("/home/ann/thesis", -9, -3)
    expect refusal(desk.omar, Server.backups.mark_erased(Seen.of(stale))).contains("changed since")
    desk.omar.send(Server.backups.mark_erased(Seen.of(desk.backup(tape).facts)))
    expect desk.happenings(id) == [:asked, :erased("T1")]
  })
}

test "the list of backups says who needs each, and warns before the last is erased" with test_tabs {
  play(() => {
    desk = open_desk()
    for (label, taken, erases) in [("T1", -5, 0), ("T2", -8, 1), ("T3", -1, 2)] {
      desk.add_backup(label, taken, erases)
    }

    desk.ask("/home/ann/thesis", -6, -3)
    desk.ask("/home/ann/data", -9, -3)
    tab = desk.omar.open_tab("/backups")
    expect column(tab, 5) == ["thesis Last chance data", "data", ""]
    tab.click("Actions for T1")
    tab.click("Mark erased")
    expect tab.has_text(css("dialog"), "It's the last chance for 1 open request.")
  })
}

test "an operator reserves a backup, and another sees that they can't erase it" with test_tabs {
  play(() => {
    desk = open_desk()
    desk.add_backup("T1", -5, 0)
    address = "/requests/{desk.ask("/home/ann/thesis", -6, -3)}"
    (olgas, omars) = (desk.olga.open_tab(address), desk.omar.open_tab(address))
    olgas.click("Reserve T1")
    expect becomes_true(10s, () => omars.is_visible("Reserved by olga"))
    expect not omars.is_visible("Reserve T1") and not omars.is_visible("Release T1")
    expect not desk.ann.open_tab(address).is_visible("Release T1")

    omars.click("Queue")
    expect column(omars, 3) == ["Being tried by olga"]
    omars.click("Backups")
    expect column(omars, 5) == ["thesis Last chance Reserved by olga"]
    omars.click("Actions for T1")
    expect omars.is_disabled("Mark erased")

    olgas.click("Release T1")
    expect olgas.texts(css(".deed"))[1..] == ["olga reserved T1", "olga released T1"]
    expect becomes_true(10s, () => omars.is_enabled("Mark erased"))
  })
}

test "a backup that's past its erase date is pointed out to whoever could save it" with test_tabs {
  play(() => {
    desk = open_desk()
    desk.add_backup("T1", -8, -1)
    desk.ask("/home/ann/thesis", -9, -3)
    tab = desk.olga.open_tab("/queue")
    expect column(tab, 3) == ["No candidates Check the shelf"]
    tab.click("thesis")
    expect tab.has_text(css(".expired"), "not marked erased: T1.")

    tab.click("Backups")
    expect column(tab, 5) == ["thesis Last chance"]
    tab.click("Actions for T1")
    tab.click("Edit")
    tab.type("To be erased on", "2027-03-02")
    tab.click("Save")
    tab.click("Queue")
    expect column(tab, 3) == ["In the queue"] and column(tab, 5) == ["Tomorrow Mar 2"]
  })
}

test "erasing early is pointed out, and so is letting go of an overdue backup" with test_tabs {
  play(() => {
    desk = open_desk()
    (id, tape) = (desk.ask("/home/ann/thesis", -9, -3), desk.add_backup("T1", -5, 0))
    desk.add_backup("T2", -1, 9)
    desk.olga.send(Server.reservations.reserve(id, tape))
    wait(24h)
    tab = desk.olga.open_tab("/backups")
    tab.click("Actions for T2")
    tab.click("Mark erased")
    expect tab.is_visible("It isn't due to be erased until Mar 10. No open request needs it.")
    tab.click("Cancel")

    tab.click("thesis")
    expect tab.texts(css(".lifetime")) == ["Held past its date Mar 1"]
    expect tab.has_text(css(".next-step"), "only a reservation keeps that chance alive")
    tab.click("Release T1")
    expect tab.has_text(css("dialog"), "it will be presumed gone")
    tab.click("Release it")
    expect tab.is_visible("There's nothing left to try")
  })
}
