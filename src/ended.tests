import calls { Seen }
import test_tabs { BrowserTab, css }
import server/scenarios { move_clock }
import ./desk { Desk, Hunt, column, january, request_details, start_hunt }
import ./main { play, play_with_memory }
import ./requests
import ./results
import ./rows { RequestDetails }
import ./summaries { Situation }

with scenarios, test_tabs

// ## A flood of ended requests
// The real limit on a call's memory takes a minute to outgrow, so these scenes lower it. The
// requests' paths alone are then more than a call can hold.

const memory = 6_000_000
const flood_size = 1_650

// Olga closes Ann's request. Then Bo asks for and closes the largest requests that he can, as fast
// as his quotas allow, and leaves one more open. Returns his ids, oldest first.
fn Hunt.flood(self) -> List<Text> {
  desk = copy @desk
  desk.olga.send(Server.results.close(Seen.of(desk.request(@id).situation), "It's turned up."))
  var ids = List<Text>()
  for n in 0..=flood_size {
    if n % 150 == 0 { move_clock(24h) }
    details = request_details("{"🗂".repeat(996)}{n.zero_pad(4)}", desk.home, january(6), january(7))
    id = desk.bo.send(Server.requests.add(RequestDetails { ..details, story: "🗂".repeat(2_000) }))
    seen = Seen.of(Situation { id, stage: :nothing_left, offer: none })
    if n < flood_size { desk.bo.send(Server.results.close(seen, "")) }
    ids.push(id)
  }

  ids
}

// Returns the number at the end of each of Bo's paths on the screen.
fn numbers(tab: BrowserTab, selector: Str) -> List<Int> {
  tab.texts(css(selector)).map(name => name.replace("🗂", "").to_int() else panic("it isn't Bo's"))
}

fn counting_down(first: Int, count: Int) -> List<Int> { List.filled_by(count, i => first - i) }

test "Ended opens after a flood, and an older request can be found and reopened" {
  set_time_limit(5m)
  play_with_memory(memory, () => {
    hunt = start_hunt()
    _ = hunt.flood()
    tab = hunt.desk.olga.open_tab("/ended")
    expect numbers(tab, ".row-link") == counting_down(flood_size - 1, 25)
    tab.click("Page 67")
    expect column(tab, 1) == ["thesis ann"]
    tab.type("Search", "thesis")
    expect tab.is_visible("1–1 of 1")
    tab.click("thesis")
    tab.click("Reopen")
    expect hunt.desk.request(hunt.id).summary.stage is :queued
  })
}

test "a researcher reaches each of a flood of their own requests once, the open one first" {
  set_time_limit(5m)
  play_with_memory(memory, () => {
    hunt = start_hunt()
    _ = hunt.flood()
    tab = hunt.desk.bo.open_tab("/requests")
    var reached = numbers(tab, ".card h2")
    while tab.is_visible("Older requests") {
      tab.click("Older requests")
      reached += numbers(tab, ".card h2")
    }

    expect reached == counting_down(flood_size, flood_size + 1)
  })
}
