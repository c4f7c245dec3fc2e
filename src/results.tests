import calls
import test_tabs { css }
import server/scenarios { becomes_true, wait }
import ./desk { Desk, column, open_desk, refusal }
import ./main { play }
import ./queue
import ./rows { Outcome }
import ./tries

with scenarios

// Returns a request that has been restored from T1, and its other candidate, T2.
fn with_a_good_copy() -> (Desk, Text, Text) {
  desk = open_desk()
  (id, fallback) = (desk.ask("/home/ann/thesis", -9, -3), desk.add_backup("T2", -6, 9))
  desk.olga.send(desk.trying(id, desk.add_backup("T1", -5, 1), :good))
  (desk, id, fallback)
}

test "only the researcher confirms a copy, which ends the request and frees its backups" {
  play(() => {
    (desk, id, fallback) = with_a_good_copy()
    desk.omar.send(Server.reservations.reserve(id, fallback))
    confirming = Server.results.confirm(desk.seen(id))
    expect refusal(desk.admin, confirming) == "Only the researcher who asked can do that."
    expect refusal(desk.bo, confirming) == "There's no such request, or it isn't yours."

    desk.ann.send(confirming)
    expect desk.request(id).summary.stage is :recovered
    expect desk.olga.send(Server.queue.open()).requests.is_empty()
    expect desk.backup(fallback).may_erase and desk.backup(fallback).needed_by.is_empty()
    expect refusal(desk.olga, Server.reservations.reserve(id, fallback))
      == "That request has ended."
    expect refusal(desk.olga, desk.trying(id, fallback, :spoiled)) == "That request has ended."
    expect refusal(desk.olga, Server.results.reopen(desk.seen(id)))
      == "Only the researcher who asked can do that."
  })
}

test "a copy that's turned down stays tried, and an old screen can't confirm the next one" {
  play(() => {
    (desk, id, fallback) = with_a_good_copy()
    stale = Server.results.confirm(desk.seen(id))
    desk.ann.send(Server.results.turn_down(desk.seen(id), :damaged_too, "Chapter 4 is empty."))
    expect desk.request(id).summary.erase_dates.size == 1
    expect refusal(desk.ann, stale) == "No copy is waiting for an answer."
    desk.olga.send(desk.trying(id, fallback, :good))
    expect refusal(desk.ann, stale).contains("changed since")
  })
}

test "a request can't be corrected while a copy is waiting for an answer" {
  play(() => {
    (desk, id, _) = with_a_good_copy()
    correcting = desk.correcting(id, it => it.folder = "/x")
    expect refusal(desk.ann, correcting) == "First say whether the copy is right."
  })
}

test "a loss can only be accepted while there's nothing left to try" {
  play(() => {
    desk = open_desk()
    id = desk.ask("/home/ann/thesis", -9, -3)
    accepting = Server.results.accept_loss(desk.seen(id))
    desk.add_backup("T1", -5, 0)
    expect refusal(desk.ann, accepting) == "There's still hope for that folder."
    wait(24h)
    expect refusal(desk.olga, accepting) == "Only the researcher who asked can do that."
    desk.ann.send(accepting)
    expect desk.request(id).summary.stage is :lost
  })
}

test "an operator can't get around a reservation by closing its request" {
  play(() => {
    desk = open_desk()
    (id, tape) = (desk.ask("/home/ann/thesis", -9, -3), desk.add_backup("T1", -5, 1))
    desk.olga.send(Server.reservations.reserve(id, tape))
    expect refusal(desk.omar, Server.results.close(desk.seen(id), "I need the tape."))
      == "olga has reserved T1, and only they or an admin can release it."
    expect refusal(desk.olga, Server.results.close(desk.seen(id), " "))
      == "Tell the researcher why."
    desk.ann.send(Server.results.close(desk.seen(id), ""))
    expect desk.backup(tape).may_erase
  })
}

test "a request that the desk closed unanswered still has its copy when it's reopened" {
  play(() => {
    (desk, id, _) = with_a_good_copy()
    desk.olga.send(Server.results.close(desk.seen(id), "We haven't heard from you."))
    offer = desk.request(id).situation.offer else panic("the copy is still there")
    expect refusal(desk.olga, Server.tries.undo(id, offer.backup_id, Seen.of(Outcome.good)))
      == "That request has ended."
    desk.ann.send(Server.results.reopen(desk.seen(id)))
    expect desk.request(id).summary.stage is :to_confirm
  })
}

// ## Through the page

test "a researcher turns one copy down, and confirms the next" with test_tabs {
  play(() => {
    (desk, id, fallback) = with_a_good_copy()
    (hers, theirs) = (desk.ann.open_tab("/"), desk.olga.open_tab("/queue"))
    expect theirs.texts(css(".stats dd")) == ["1", "0", "1", "0"]
    theirs.click("thesis")
    expect theirs.is_visible("Waiting for ann to check the copy")
    expect not theirs.is_visible("Yes, that's my folder")

    hers.click("thesis")
    expect hers.texts(css(".next-step p"))
      == ["It was restored from T1, as it was on Feb 24.", "See /restores/ann"]
    hers.click("No, keep looking")
    hers.type("What's wrong with this copy?", "Chapter 4 is empty.")
    hers.click("It's damaged too")
    hers.click("Turn it down")
    expect hers.is_visible("1 backup could hold a good copy. The last chance is Mar 10.")

    desk.olga.send(desk.trying(id, fallback, :good))
    expect becomes_true(10s, () => hers.is_visible("Yes, that's my folder"))
    hers.reload()
    hers.click("Yes, that's my folder")
    expect hers.is_visible("The folder is back")
    expect hers.texts(css(".tried .badge")) == ["Good, but turned down: damaged too", "Good"]
    theirs.click("Ended")
    expect column(theirs, 1) == ["thesis ann"] and column(theirs, 3) == ["Recovered"]
  })
}

test "turning a copy down has to say which way it's wrong, and the page shows that" with test_tabs {
  (choice, words) = each(
    ("It's damaged too", "damaged too"),
    ("It lacks my latest work", "lacks the latest work"),
    ("Something else", "something else"),
  )

  play(() => {
    (desk, id, _) = with_a_good_copy()
    tab = desk.ann.open_tab("/requests/{id}")
    tab.click("No, keep looking")
    tab.type("What's wrong with this copy?", "Look at chapter 4.")
    tab.click("Turn it down")
    expect desk.request(id).summary.stage is :to_confirm

    tab.click(choice)
    tab.click("Turn it down")
    expect tab.texts(css(".tried .badge")) == ["Good, but turned down: {words}"]
    expect tab.texts(css(".deed"))[2..] == ["ann Researcher turned the copy down: {words}"]
    expect tab.is_visible("Look at chapter 4.")
  })
}

test "a researcher accepts a loss and reopens it, and the desk then closes it" with test_tabs {
  play(() => {
    desk = open_desk()
    desk.add_backup("monthly", -28, 60)
    address = "/requests/{desk.ask("/home/ann/thesis", -9, -3)}"
    hers = desk.ann.open_tab(address)
    expect hers.has_text(css("main"), "There's an older one from Feb 1,")
    hers.click("Accept the loss")
    hers.click("Accept")
    expect hers.is_visible("No good copy was found") and not hers.is_visible("Correct")
    hers.click("Reopen")

    theirs = desk.olga.open_tab(address)
    theirs.click("Close request")
    theirs.click("Close it")
    expect theirs.is_visible("Tell the researcher why.")
    theirs.type("Why?", "It turned up in the trash.")
    theirs.click("Close it")
    expect becomes_true(10s, () => hers.is_visible("This request was closed without a result"))
    expect hers.is_visible("It turned up in the trash.")
  })
}
