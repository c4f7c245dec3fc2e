import calls { Seen }
import test_tabs { BrowserTab, css }
import server/scenarios { becomes_true, wait }
import ./account { joined_as }
import ./areas
import ./desk { Desk, Thesis, day, lose_thesis, open_desk, refusal, request_details, whole_history }
import ./main { play, play_with_memory }
import ./requests
import ./reservations
import ./results
import ./rows { Happening, RequestDetails }

with scenarios

test "a researcher and an operator write to each other on the request's screen" with test_tabs {
  play(() => {
    desk = open_desk()
    id = desk.ask("/home/ann/thesis", -9, -3)
    (hers, theirs) = (desk.ann.open_tab("/requests/{id}"), desk.olga.open_tab("/requests/{id}"))
    theirs.type("Message", "Was it really in Home?")
    theirs.click("Send")
    expect becomes_true(10s, () => hers.is_visible("Was it really in Home?"))
    hers.type("Message", " ")
    hers.click("Send")
    expect hers.is_visible("Write a message of up to 2,000 characters.")
    hers.type("Message", "Yes.")
    hers.click("Send")
    expect hers.texts(css(".deed"))
      == ["ann Researcher asked for this folder", "olga wrote", "ann Researcher wrote"]
  })
}

test "a researcher who takes an operator's name is still marked as the researcher" with test_tabs {
  play(() => {
    desk = open_desk()
    impostor = joined_as("olga", "stranger@example.net")
    id = impostor.send(Server.requests.add(request_details("/home/olga", desk.home, -9, -3)))
    impostor.send(Server.history.say(id, "I've checked who this is."))
    desk.olga.send(Server.history.say(id, "No, I haven't."))
    tab = desk.omar.open_tab("/requests/{id}")
    expect tab.texts(css(".deed"))[1..] == ["olga Researcher wrote", "olga wrote"]
    expect tab.count(css(".history .badge")) == 2
  })
}

test "a correction is recorded with what it replaced, unless it changes nothing" {
  play(() => {
    desk = open_desk()
    id = desk.ask("/home/ann/thesis", -9, -3)
    was = desk.request(id).details
    desk.correct(id, _ => {})
    desk.correct(id, it => it.folder = "/home/ann/paper")
    expect desk.happenings(id) == [:asked, :corrected(was)]
  })
}

test "a correction's entry has the old storage area and story, or says that the area has gone"
    with test_tabs {
  play(() => {
    Thesis { desk, id, nightly, monthly } = lose_thesis(story: "I ran rm")
    desk.correct(id, it => {
      it.area_id = desk.projects
      it.story = "It was a sync"
    })

    tab = desk.olga.open_tab("/requests/{id}")
    expect messages(tab)
      == ["It had /home/ann/thesis in Home, from Dec 30, 2026 to Jan 7, 2027. It said: I ran rm"]

    for backup_id in [nightly, monthly] { desk.remove(backup_id) }
    desk.olga.send(Server.areas.remove(Seen.of(desk.olga.send(Server.areas.list())[0])))
    tab.reload()
    expect messages(tab) == [
      "It had /home/ann/thesis in a storage area that has since been removed, from Dec 30, 2026 to Jan 7, 2027. It said: I ran rm",
    ]
  })
}

// Returns each detail as the request's page puts it. A new one won't compile until it's here.
fn in_words(desk: Desk, details: RequestDetails) -> List<Text> {
  RequestDetails { folder, area_id, last_changed, noticed, story } = details
  area = if area_id == desk.home { "Home" } else { "Projects" }
  [folder, area, "Feb {last_changed.day}, 2027", "Feb {noticed.day}, 2027", story]
}

test "whichever details are corrected, the entry gives all that the request had" with test_tabs {
  set_time_limit(2m)
  play(() => {
    desk = open_desk()
    id = desk.ask("/home/ann/thesis", -9, -3)
    tab = desk.ann.open_tab("/requests/{id}")

    // Each bit says whether one detail changes.
    for bits in 1..32 {
      was = desk.request(id).details
      var now = copy was
      if (bits & 1) != 0 { now.folder = "/home/ann/draft {bits}/" }
      if (bits & 2) != 0 {
        now.area_id = if was.area_id == desk.home { desk.projects } else { desk.home }
      }

      if (bits & 4) != 0 {
        now.last_changed = day(if was.last_changed == day(-9) { -8 } else { -9 })
      }

      if (bits & 8) != 0 {
        now.noticed = day(if was.noticed == day(-3) { -2 } else { -3 })
      }

      if (bits & 16) != 0 { now.story = "Story {bits}." }
      desk.correct(id, it => it = copy now)
      expect becomes_true(5s, () => messages(tab).size == bits)
      entry = copy messages(tab)[bits - 1]
      for words in in_words(desk, was) { expect entry.contains(words) }
      expect entry.ends_with("It didn't say what happened.") == was.story.is_empty()
    }
  })
}

test "another researcher can't read a request's history or write in it" {
  play(() => {
    desk = open_desk()
    (id, no_such) =
      (desk.ask("/home/ann/thesis", -9, -3), "There's no such request, or it isn't yours.")
    expect refusal(desk.bo, Server.history.list(id, none)) == no_such
    expect refusal(desk.bo, Server.history.say(id, "Hello")) == no_such
  })
}

test "a request that has ended takes no messages" with test_tabs {
  play(() => {
    desk = open_desk()
    id = desk.ask("/home/ann/thesis", -9, -3)
    desk.ann.send(Server.results.close(desk.seen(id), ""))
    expect not desk.ann.open_tab("/requests/{id}").is_visible("Send")
    expect refusal(desk.ann, Server.history.say(id, "Hello")) == "That request has ended."
  })
}

// ## Long histories

fn numbers(first: Int, last: Int) -> List<Text> {
  List.filled_by(last - first + 1, i => Text("{first + i}"))
}

fn messages(tab: BrowserTab) -> List<Text> { tab.texts(css(".history blockquote")) }

test "a long history shows its newest hundred entries, and goes back by hundreds" with test_tabs {
  set_time_limit(2m)
  play(() => {
    desk = open_desk()
    id = desk.ask("/home/ann/thesis", -9, -3)
    for number in 1..=249 { desk.ann.send(Server.history.say(id, "{number}")) }
    tab = desk.olga.open_tab("/requests/{id}")
    expect messages(tab) == numbers(150, 249) and not tab.is_visible("Back to the newest")
    tab.type("Message", "251")
    tab.click("Earlier entries")
    expect messages(tab) == numbers(50, 149) and not tab.is_visible("Send")

    // This doesn't move the earlier entries.
    desk.ann.send(Server.history.say(id, "250"))
    wait(5s)
    expect messages(tab) == numbers(50, 149)
    tab.click("Earlier entries")
    expect messages(tab) == numbers(1, 49) and not tab.is_visible("Earlier entries")
    expect tab.count(css(".deed")) == 50
    expect tab.texts(css(".deed"))[0].ends_with("asked for this folder")
    tab.back()
    expect messages(tab) == numbers(50, 149)

    tab.click("Back to the newest")
    tab.click("Send")
    expect messages(tab) == numbers(152, 251)
    desk.ann.send(Server.history.say(id, "252"))
    expect becomes_true(1s, () => messages(tab) == numbers(153, 252))
    wait(1s)
    tab.click("Earlier entries")
    expect messages(tab) == numbers(53, 152)
  })
}

test "going back gives each entry once, whatever the length, and nothing of the next request's" {
  set_time_limit(2m)
  play(() => {
    desk = open_desk()
    ids = ["a", "b", "c"].map(folder => desk.ask(folder, -9, -3))
    var expected: List<Happening> = [:asked]
    for size in 1..=301 {
      if size % 100 is 99 | 0 | 1 {
        expect desk.happenings(ids[1]) == expected
        newest = desk.ann.send(Server.history.list(ids[1], none))
        expect newest.events.size == min(size, 100) and (newest.earlier is none) == (size <= 100)
      }

      desk.olga.send(Server.history.say(ids[1], "{size}"))
      expected.push(:said("{size}"))
    }

    // Anyone can put anything in the address.
    for (before, size) in [("", 0), ("z", 1), ("z".repeat(10_000), 1)] {
      expect desk.ann.send(Server.history.list(ids[2], before)).events.size == size
    }
  })
}

// The real limit on a call's memory takes slow/long_history.py a minute to outgrow. This history is
// twice the size of a lower one, so the test fails if a route, or one of the store's rules, holds
// all of it.
test "a history that's larger than a call's memory can be opened, paged and closed" with test_tabs {
  set_time_limit(2m)
  (memory, longest) = (6_000_000, "🗂".repeat(2_000))
  count = 2 * memory / longest.size
  play_with_memory(memory, () => {
    desk = open_desk()
    (id, tape) = (desk.ask("/home/ann/thesis", -9, -3), desk.add_backup("T1", -5, 9))
    for _ in 0..count { desk.olga.send(Server.history.say(id, longest)) }

    // The rules look in the history for a reservation, and for its end when the request is closed.
    desk.olga.send(Server.reservations.reserve(id, tape))
    tab = desk.olga.open_tab("/queue")
    tab.click("thesis")
    expect messages(tab).size == 99
    tab.click("Earlier entries")
    expect messages(tab).size == 100
    tab.click("Close request")
    tab.type("Why?", "That's enough.")
    tab.click("Close it")
    expect desk.request(id).summary.stage is :closed

    expect desk.ann.open_tab("/requests/{id}").texts(css(".deed")).last() == "olga released T1"
    expect Set.of(whole_history(desk.ann, id).map(event => event.id)).size == count + 4
  })
}
