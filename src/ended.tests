import calls { Edit, Seen }
import random
import test_tabs { BrowserTab, css }
import extra/data_table { Query }
import server/scenarios { move_clock, wait }
import ./areas
import ./desk { Desk, Hunt, column, january, open_desk, request_details, start_hunt }
import ./main { play, play_with_memory }
import ./requests
import ./results
import ./rows { AreaDetails, RequestDetails }
import ./summaries { Situation }

with scenarios, test_tabs

// ## A flood of ended requests
// The real limit on a call's memory takes a minute to outgrow, so these scenes lower it. The
// requests' paths alone are then more than a call can hold.

const memory = 6_000_000
const flood_size = 1_650

// Olga closes Ann's request. Then Bo asks for and closes the largest requests that he can, as fast
// as his quotas allow, and leaves one more open. Returns his ids, oldest first.
fn Hunt.flood(self) -> List<Text> {
  desk = copy @desk
  desk.olga.send(Server.results.close(desk.seen(@id), "It's turned up."))
  var ids = List<Text>()
  for n in 0..=flood_size {
    if n % 150 == 0 { move_clock(24h) }
    details = request_details("{"🗂".repeat(996)}{n.zero_pad(4)}", desk.home, january(6), january(7))
    id = desk.bo.send(Server.requests.add(RequestDetails { ..details, story: "🗂".repeat(2_000) }))
    seen = Seen.of(Situation { id, stage: :nothing_left, offer: none })
    if n < flood_size { desk.bo.send(Server.results.close(seen, "")) }
    ids.push(id)
  }

  ids
}

// Returns the number at the end of each of Bo's paths on the screen.
fn numbers(tab: BrowserTab, selector: Str) -> List<Int> {
  tab.texts(css(selector)).map(name => name.replace("🗂", "").to_int() else panic("it isn't Bo's"))
}

fn counting_down(first: Int, count: Int) -> List<Int> { List.filled_by(count, i => first - i) }

test "Ended opens after a flood, and an older request can be found and reopened" {
  set_time_limit(5m)
  play_with_memory(memory, () => {
    hunt = start_hunt()
    _ = hunt.flood()
    tab = hunt.desk.olga.open_tab("/ended")
    expect numbers(tab, ".row-link") == counting_down(flood_size - 1, 25)
    tab.click("Page 67")
    expect column(tab, 1) == ["thesis ann"]
    tab.type("Search", "thesis")
    expect tab.is_visible("1–1 of 1")
    tab.click("thesis")
    tab.click("Reopen")
    expect hunt.desk.request(hunt.id).summary.stage is :queued
  })
}

test "a researcher reaches each of a flood of their own requests once, the open one first" {
  set_time_limit(5m)
  play_with_memory(memory, () => {
    hunt = start_hunt()
    _ = hunt.flood()
    tab = hunt.desk.bo.open_tab("/requests")
    var reached = numbers(tab, ".card h2")
    while tab.is_enabled("Next page") {
      tab.click("Next page")
      reached += numbers(tab, ".card h2")
    }

    expect reached == counting_down(flood_size, flood_size + 1)
  })
}

test "after a flood every screen opens, and Ended can be sorted and searched in every way" {
  set_time_limit(5m)
  play_with_memory(memory, () => {
    hunt = start_hunt()
    ids = hunt.flood()
    hunt.desk.bo.open_tab("/").close()
    tab = hunt.desk.admin.open_tab("/requests/{ids[0]}")
    for screen in tab.texts(css("header nav a")) {
      tab.click(screen)
      expect tab.title().lower_ascii().contains(screen.lower_ascii())
    }

    tab.click("Ended")
    for heading in ["Area", "Result", "Asked", "Request"] {
      for _ in 0..2 {
        tab.click(heading)
        tab.click("Page 67")
        expect tab.is_visible("1,651–1,651 of 1,651") and column(tab, 1).size == 1
      }
    }

    // These paths only differ at their ends.
    tab.paste("Search", "🗂")
    tab.click("Page 2")
    expect numbers(tab, ".row-link") == counting_down(flood_size - 26, 25)
  })
}

// ## Searching, filtering and sorting

// The first five are as the table's row reads. `place` is the order in which they were asked.
data Asked { name: Text, who: Text, area: Text, result: Text, day: Text, path: Text, place: Int }

fn Asked.row(self) -> Text { "{@name} {@who} {@area} {@result} {@day}" }

// Has two researchers end 70 requests, over more than a week, and leave some others open.
fn Desk.end_at_random(self, seed: Int) -> List<Asked> {
  var rng = random.new(seed), ended = List<Asked>(), day = 1
  tape = @add_backup("T1", -5, 99)
  while ended.size < 70 {
    if rng.below(8) == 0 {
      move_clock(24h)
      day += 1
    }

    (who, client) = if rng.below(2) == 0 { ("ann", copy @ann) } else { ("bo", copy @bo) }
    (area, area_id) = if rng.below(2) == 0 { ("Home", @home) } else { ("Projects", @projects) }
    name: Text = "run {rng.below(12)}"
    path: Text = "/{["cafe", "Data", "zoo"][rng.below(3)]}/{name}"
    id = client.send(Server.requests.add(request_details(path, area_id, -9, -3)))
    if rng.below(6) == 0 { continue }

    is_closing = rng.below(2) == 0
    if not is_closing and area == "Home" { @olga.send(@trying(id, tape, :good)) }
    seen = @seen(id)
    (result, ending) = match (is_closing, area) {
      (true, _) => ("Closed", Server.results.close(seen, ""))
      (_, "Home") => ("Recovered", Server.results.confirm(seen))
      else => ("Not recovered", Server.results.accept_loss(seen))
    }

    client.send(ending)
    ended.push(Asked { name, who, area, result, day: "Mar {day}, 2027", path, place: ended.size })
  }

  ended
}

// Goes through all the pages, and back to the first.
fn expect_rows(tab: BrowserTab, expected: [Asked]) {
  wait(1s)
  var rows = tab.texts(css("tbody tr"))
  while tab.is_enabled("Next page") {
    tab.click("Next page")
    rows += tab.texts(css("tbody tr"))
  }

  expect rows == expected.map(it => it.row())
  tab.click("Page 1")
}

fn path_key(asked: Asked) -> (Text, Int, Text) {
  (asked.path[..2].lower_ascii(), asked.name.size, asked.name)
}

test "Ended's sorts cover every ended request, and ties go to whoever asked first" {
  set_time_limit(2m)
  play(() => {
    desk = open_desk()
    ended = desk.end_at_random(each(1, 2))
    tab = desk.olga.open_tab("/ended")
    expect_rows(tab, ended.reversed())
    tab.click("Asked")
    expect_rows(tab, ended)
    tab.click("Request")
    expect_rows(tab, ended.sorted_by(path_key))
    tab.click("Request")
    expect_rows(tab, ended.reversed().sorted_by(path_key).reversed())
    tab.click("Result")
    expect_rows(tab, ended.sorted_by(it => it.result))
    tab.click("Area")
    expect_rows(tab, ended.sorted_by(it => it.area))

    tab.key_down("shift")
    for heading in ["Result", "Result", "Request"] { tab.click(heading) }
    tab.key_up("shift")
    by_result = ended.sorted_by(path_key).reversed().sorted_by(it => it.result).reversed()
    expect_rows(tab, by_result.sorted_by(it => it.area))
  })
}

test "Ended's search and filters cover every ended request, and all that its row has" {
  set_time_limit(2m)
  play(() => {
    desk = open_desk()
    ended = desk.end_at_random(each(1, 2)).reversed()
    tab = desk.olga.open_tab("/ended")
    for (typed, words) in [
      ("CAFÉ", "cafe"),
      ("bo /data/", "bo /data/"),
      ("projects not", "projects not"),
      ("Mar 3, 2027", "mar 3, 2027"),
      ("", ""),
    ] {
      tab.type("Search", typed)
      expect_rows(tab, ended.filter(it => {
        words.words().list().all(word => "{it.path} {it.row()}".lower_ascii().contains(word))
      }))
    }

    tick(tab, "Filter by Area", "Home")
    expect_rows(tab, ended.filter(it => it.area == "Home"))
    tick(tab, "Filter by Result", "Recovered")
    expect_rows(tab, ended.filter(it => it.result == "Recovered"))
    tick(tab, "Filter by Result", "Closed")
    tab.type("Search", "ann")
    expect_rows(tab, ended.filter(it => it.area == "Home" and it.who == "ann"))
  })
}

test "Ended filters by an area whose name has punctuation, and follows it when it's renamed" {
  play(() => {
    Hunt { desk, id } = start_hunt()
    lab = AreaDetails { name: "Lab, group: A", root: "" }
    lab_id = desk.olga.send(Server.areas.add(lab))
    details = request_details("/lab/data", lab_id, january(1), january(7))
    for it in [desk.bo.send(Server.requests.add(details)), id] {
      desk.olga.send(Server.results.close(desk.seen(it), "It's turned up."))
    }

    tab = desk.olga.open_tab("/ended")
    expect column(tab, 1) == ["data bo", "thesis ann"]
    tick(tab, "Filter by Area", lab.name)
    wait(1s)
    expect column(tab, 1) == ["data bo"]

    renaming = Edit.of(lab, AreaDetails { ..lab, name: "Physics" })
    _ = desk.olga.send(Server.areas.update(lab_id, renaming))
    tab.reload()
    expect column(tab, 2) == ["Physics", "Home"]
    tab.type("Search", "physics")
    wait(1s)
    expect column(tab, 1) == ["data bo"]
  })
}

fn tick(tab: BrowserTab, filter: Str, choice: Str) {
  tab.click(css("button[aria-label^='{filter}']"))
  tab.click(test_tabs.role(:checkbox, choice))
  tab.press("escape")
}

test "Ended's search finds the day that the operator's own browser shows" {
  play(() => {
    desk = open_desk()
    id = desk.ask("/home/ann/thesis", -9, -3)
    desk.ann.send(Server.results.close(desk.seen(id), ""))
    desk.olga.open_tab("/").close()
    tab = test_tabs.open_blank_tab(browser: "olga")
    tab.set_time_zone("Pacific/Honolulu")
    tab.visit("/ended")
    tab.type("Search", "Feb 28")
    wait(1s)
    expect column(tab, 4) == ["Feb 28, 2027"]
  })
}

test "Ended shows no other search's rows, and doesn't claim to be empty, until it has an answer" {
  play(() => {
    desk = open_desk()
    id = desk.ask("/home/ann/thesis", -9, -3)
    desk.ann.send(Server.results.close(desk.seen(id), ""))
    tab = desk.olga.open_tab("/ended")
    for (search, names) in [("z", List<Text>()), ("", ["thesis"])] {
      tab.set_network(:late_reply(8s), only: "/_calls/ended/list")
      tab.type("Search", search)
      wait(1s)
      expect tab.count(css(".row-link")) == 0 and not tab.has_text(css("main"), "No re")
      wait(10s)
      expect tab.texts(css(".row-link")) == names
      expect tab.has_text(css("main"), "No re") == names.is_empty()
    }

    tab.set_network(:offline)
    tab.type("Search", "ann")
    wait(10s)
    expect tab.is_visible("The ended requests couldn't be loaded")
    tab.set_network(:ok)
    wait(10s)
    expect tab.texts(css(".row-link")) == ["thesis"]
  })
}

test "Ended gives the last page for any that's past its end, whatever is asked for" {
  play(() => {
    desk = open_desk()
    expect desk.olga.send(Server.ended.list(Query { page: 2 }, none)).total == 0
    ids = ["a", "b", "c"].map(folder => desk.ask(folder, -9, -3))
    for id in ids { desk.ann.send(Server.results.close(desk.seen(id), "")) }

    for sort in ["filed_at", "folder", "no such column"] {
      for search in ["", "ann"] {
        query = Query { search, sort, page: 9, page_size: 2 }
        expect desk.olga.send(Server.ended.list(query, "Nowhere")).rows.map(it => it.folder)
          == ["c"]
      }
    }

    odd = Query { sort: ",", filter: ":,", page: Int.min_value(), page_size: -1 }
    expect desk.olga.send(Server.ended.list(odd, none)).total == 3
  })
}
