import calls
import tasks
import test_tabs { css }
import server/scenarios
import ./desk { day, open_desk, refusal }
import ./main { play }

with scenarios

test "a tried backup stops being a candidate for that request alone, until the try is undone" {
  play(() => {
    desk = open_desk()
    (id, other) = (desk.ask("/home/ann/thesis", -9, -3), desk.ask("/home/ann/data", -9, -3))
    tape = desk.add_backup("T1", -5, 20)
    desk.add_backup("T2", -6, 2)
    desk.olga.send(Server.reservations.reserve(id, tape))
    desk.olga.send(desk.trying(id, tape, :spoiled))
    expect desk.request(id).summary.last_chance == day(2)
    expect desk.request(id).summary.operators.is_empty()
    expect desk.request(other).summary.last_chance == day(20)
    expect refusal(desk.omar, Server.reservations.reserve(id, tape))
      == "That backup has already been tried for this request."
    expect refusal(desk.omar, Server.backups.remove(Seen.of(desk.backup(tape).facts)))
      == "That backup has been tried for a request, so it has to stay listed."

    desk.omar.send(Server.tries.undo(id, tape, Seen.of(Outcome.spoiled)))
    expect desk.request(id).summary.last_chance == day(20)
  })
}

test "only a candidate can be tried, and not one that another operator has reserved" {
  play(() => {
    desk = open_desk()
    id = desk.ask("/home/ann/thesis", -9, -3)
    tapes = [("early", -10, 9), ("late", -2, 9), ("overdue", -5, -1), ("held", -5, 9)].map(
      ((label, taken, erases)) => desk.add_backup(label, taken, erases)
    )
    desk.olga.send(Server.reservations.reserve(id, tapes[3]))
    expect tapes.map(tape => refusal(desk.admin, desk.trying(id, tape, :missing))) == [
      "That backup was taken before the folder's last change.",
      "That backup was taken after the damage was noticed.",
      "That backup is past its erase date. If it's still there, move that date first.",
      "olga has reserved that backup for this request, so the try is theirs.",
    ]

    expect desk.ann.send(desk.trying(id, tapes[3], :good)) fails e and e.kind is :forbidden
  })
}

test "a try isn't recorded if the path was corrected while the operator was looking" {
  play(() => {
    desk = open_desk()
    id = desk.ask("/home/ann/tehsis", -9, -3)
    stale = desk.trying(id, desk.add_backup("T1", -5, 9), :missing)
    desk.correct(id, it => it.folder = "/home/ann/thesis")
    expect refusal(desk.olga, stale).contains("changed since")
  })
}

test "a good try waits for the researcher, and undoing it takes the offer back" {
  play(() => {
    desk = open_desk()
    id = desk.ask("/home/ann/thesis", -9, -3)
    (first, second) = (desk.add_backup("T1", -5, 9), desk.add_backup("T2", -6, 9))
    desk.olga.send(desk.trying(id, first, :good))
    expect desk.request(id).summary.stage is :to_confirm
    expect refusal(desk.omar, desk.trying(id, second, :good))
      == "A good copy is already waiting for the researcher's answer."
    desk.olga.send(Server.tries.undo(id, first, Seen.of(Outcome.good)))
    expect desk.request(id).summary.stage is :queued
  })
}

test "when two operators record a try of one backup at once, the second is told" {
  play(() => {
    desk = open_desk()
    call = desk.trying(desk.ask("/home/ann/thesis", -9, -3), desk.add_backup("T1", -5, 9), :spoiled)
    answers = tasks.map([copy desk.olga, copy desk.omar], operator => refusal(operator, call))
    expect answers.sorted() == ["", "That backup has already been tried for this request."]
  })
}

// ## Through the page

test "an operator works down the candidates until one is good, and undoes a slip" with test_tabs {
  play(() => {
    desk = open_desk()
    for (label, taken) in [("Mon", -7), ("Tue", -6), ("Wed", -5)] {
      desk.add_backup(label, taken, 9)
    }

    tab = desk.olga.open_tab("/requests/{desk.ask("/home/ann/thesis", -9, -3)}")
    for (label, outcome) in [("Wed", "Damaged (spoiled)"), ("Mon", "Missing"), ("Tue", "Good")] {
      tab.click("Record a try of {label}")
      tab.click(outcome)
      tab.click("Record")
    }

    expect tab.is_visible("Tell the researcher where to find the copy.")
    tab.type("Note for the researcher", "It's in /restores/ann.")
    tab.click("Record")
    expect tab.texts(css(".tried .label")) == ["Wed", "Tue", "Mon"]
    expect tab.texts(css(".tried .badge")) == ["Damaged (spoiled)", "Good", "Missing"]
    expect tab.count(css(".track .failed")) == 2 and tab.count(css(".track .good")) == 1

    tab.click("Undo the try of Mon")
    tab.click("Undo it")
    expect tab.texts(css(".candidates .label")) == ["Mon"]
    expect tab.is_visible("Reserve Mon") and not tab.is_visible("Record a try of Mon")
    expect tab.texts(css(".deed"))[1..] == [
      "olga tried Wed: damaged (spoiled)",
      "olga tried Mon: missing",
      "olga tried Tue: good",
      "olga undid the try of Mon",
    ]
  })
}

test "a damaged try has to say which kind, and the list and the history show it" with test_tabs {
  play(() => {
    desk = open_desk()
    (id, tape) = (desk.ask("/home/ann/thesis", -9, -3), desk.add_backup("T1", -5, 9))
    expect refusal(desk.olga, desk.trying(id, tape, :damaged))
      == "Say whether the folder was spoiled or the backup was unreadable."

    tab = desk.olga.open_tab("/requests/{id}")
    tab.click("Record a try of T1")
    expect tab.texts(css(".outcomes strong"))
      == ["Good", "Damaged (spoiled)", "Damaged (unreadable)", "Missing"]
    tab.click("Damaged (unreadable)")
    tab.click("Record")
    expect tab.texts(css(".tried .badge")) == ["Damaged (unreadable)"]
    expect tab.texts(css(".deed"))[1..] == ["olga tried T1: damaged (unreadable)"]
  })
}

test "a try stays listed when a correction leaves it outside the drawing" with test_tabs {
  play(() => {
    desk = open_desk()
    id = desk.ask("/home/ann/thesis", -30, -3)
    desk.olga.send(desk.trying(id, desk.add_backup("T1", -25, 9), :missing))
    desk.correct(id, it => it.last_changed = day(-5))
    tab = desk.ann.open_tab("/requests/{id}")
    expect tab.texts(css(".tried .label")) == ["T1"] and tab.count(css(".track .pin")) == 0
  })
}
