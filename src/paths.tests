// How the page draws a path. The tests that measure or copy one run in Chromium.
import calls
import random
import test_tabs { BrowserTab, css }
import server/scenarios
import ./areas
import ./desk { Hunt, january, start_hunt }
import ./main { play }
import ./requests
import ./results
import ./rows { AreaDetails }

with scenarios, test_tabs

// Drags across a path and copies it, and returns what can then be pasted.
fn Hunt.copy_from(self, tab: BrowserTab, selector: Str) -> Text {
  box = tab.bounding_box(css(selector))
  tab.point_at(css(selector), 1.0, box.height / 2.0)
  tab.pointer_down()
  tab.point_at(css(selector), box.width - 1.0, box.height / 2.0)
  tab.pointer_up()
  tab.press("ctrl+c")

  elsewhere = @desk.omar.open_tab("/requests/{@id}")
  elsewhere.type("Message", "")
  elsewhere.press_in("Message", "ctrl+v")
  pasted = elsewhere.value("Message")
  elsewhere.close()
  pasted
}

const hebrew = "\u{5e2}\u{5d1}\u{5d5}\u{5d3}\u{5d4}"
const unseen = "This path has something that can't be seen"

test "a path with two spaces in a row is copied with both" {
  set_time_limit(2m)
  play(() => {
    (hunt, path) = (start_hunt(), "/home/ann/run  7/final")
    hunt.desk.correct(hunt.id, it => it.folder = path)
    tab = hunt.desk.olga.open_tab("/requests/{hunt.id}")
    expect hunt.copy_from(tab, "header .path") == path
    tab.click("Record a try of J2")
    expect hunt.copy_from(tab, "dialog .path") == path
    expect hunt.copy_from(hunt.desk.ann.open_tab("/requests"), ".path") == path

    hunt.desk.correct(hunt.id, it => it.folder = "/home/ann/final")
    tab.reload()
    expect hunt.copy_from(tab, ".history li:last-child .path") == path
  })
}

test "what can't be seen in a path is copied too" {
  set_time_limit(2m)
  play(() => {
    (hunt, path) = (start_hunt(), "/home/a\tb/c\u{a0}d/e\u{202e}f/g\u{200b}h ")
    hunt.desk.correct(hunt.id, it => it.folder = path)
    expect hunt.copy_from(hunt.desk.olga.open_tab("/requests/{hunt.id}"), "header .path") == path
  })
}

test "a Hebrew folder is drawn between its parent and the numbered folder inside it" {
  set_time_limit(2m)
  play(() => {
    hunt = start_hunt()
    hunt.desk.correct(hunt.id, it => it.folder = "/home/ann/{hebrew}/2026/07")
    tab = hunt.desk.olga.open_tab("/requests/{hunt.id}")
    lefts = ["ann/", "{hebrew}/", "2026/", "07"].map(part => {
      tab.bounding_box(css("header .path *", text: part)).x
    })

    expect lefts == lefts.sorted()
  })
}

test "a path is taken as it's typed, and said to have something unseen just when it has" {
  (path, has_unseen) = each(
    ("/home/ann/thesis", false),
    ("/home/ann/run  7/final", false),
    ("/home/ann/{hebrew}/2026/07", false),
    ("/home/ann/thesis ", true),
    (" /home/ann/thesis", true),
    ("/home/ann/the\tsis", true),
    ("/home/ann/the\u{202e}sis", true),
  )

  play(() => {
    desk = start_hunt().desk
    hers = desk.ann.open_tab("/requests/new")
    hers.paste("Folder", path)
    hers.type("Storage area", "Home")
    hers.type("Last changed on purpose", "2026-12-30")
    hers.type("Noticed the damage", "2027-01-07")
    hers.click("Send the request")
    id = copy desk.ann.send(Server.requests.mine(1)).requests[0].id
    expect desk.request(id).details.folder == path

    tab = desk.olga.open_tab("/requests/{id}")
    expect tab.has_text(css("main"), unseen) == has_unseen
    tab.click("Record a try of J2")
    expect tab.has_text(css("dialog"), unseen) == has_unseen
  })
}

// ## Any path, on every screen

// `parts` each end with their slash, if they have one.
fn Hunt.expect_as_typed(self, tab: BrowserTab, selector: Str, parts: [Text]) {
  expect @copy_from(tab, selector) == parts.join("")
  boxes = tab.bounding_boxes(css("{selector} > *"))
  expect boxes.size == parts.size
  for i in 1..boxes.size {
    expect boxes[i - 1].x + boxes[i - 1].width <= boxes[i].x + 1.0
  }
}

test "wherever a path is shown, its parts run from left to right, and it's copied whole" {
  set_time_limit(5m)
  var rng = random.new(each(1..=4))
  var names: List<Text> = ["\u{5d0}\u{5d1}", "\u{639}\u{645}", "26", " a  b ", "\u{5d2} 7"]
  rng.shuffle(edit names)
  parts = names[..4].map(name => Text("{name}{["/", "\\"][rng.below(2)]}")) + [names[4]]

  play(() => {
    (hunt, path) = (start_hunt(), parts.join(""))
    hunt.desk.correct(hunt.id, it => it.folder = path)
    tab = hunt.desk.olga.open_tab("/requests/{hunt.id}")
    hunt.expect_as_typed(tab, "header .path", parts)
    tab.click("Record a try of J2")
    hunt.expect_as_typed(tab, "dialog .path", parts)
    hunt.expect_as_typed(hunt.desk.ann.open_tab("/requests"), ".path", parts)

    hunt.desk.correct(hunt.id, it => it.folder = "/home/ann/final")
    tab.reload()
    hunt.expect_as_typed(tab, ".history li:last-child .path", parts)

    _ = hunt.desk.olga.send(Server.areas.add(AreaDetails { name: "Archive", root: path }))
    tab.visit("/areas")
    hunt.expect_as_typed(tab, "li:first-child .path", parts)
  })
}

test "wherever a folder goes by its name, each of its spaces takes up room" {
  set_time_limit(2m)
  play(() => {
    hunt = start_hunt()
    (desk, tab) = (copy hunt.desk, hunt.desk.olga.open_tab("/queue"))
    names = ["run 7", "run  7", "run  7 ", " run  7 "]
    ids = names.map(name => desk.ask("/home/ann/{name}", january(5), january(7)))
    widths = ids.map(id => {
      tab.visit("/requests/{id}")
      tab.bounding_box(css("h1")).width
    })

    expect is_rising(widths)
    expect is_rising(link_widths(desk.ann.open_tab("/requests"), ids))
    for address in ["/queue", "/backups"] {
      tab.visit("{address}")
      expect is_rising(link_widths(tab, ids))
    }

    for id in ids { desk.ann.send(Server.results.close(desk.seen(id), "")) }

    tab.visit("/ended")
    expect is_rising(link_widths(tab, ids))
  })
}

fn link_widths(tab: BrowserTab, ids: [Text]) -> List<F64> {
  ids.map(id => tab.bounding_box(css("a[href$='{id}'] > *")).width)
}

fn is_rising(widths: [F64]) -> Bool {
  List.filled_by(widths.size - 1, i => widths[i] < widths[i + 1]).all(it => it)
}
