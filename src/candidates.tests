import ./desk { backup_details, day }
import ./rows { Erasure }

// The folder was last changed ten days ago, and was found damaged three days ago.
const search = Search {
  area_id: "home",
  last_changed: day(-10),
  noticed: day(-3),
  tried: ["tried"],
}

fn entry(id: Str, taken: Int, erases: Int, area_id: Str = "home") -> Entry {
  Entry {
    id,
    backup: Backup { details: backup_details(id, area_id, taken, erases) },
    is_reserved: false,
  }
}

test "the window includes the day of the last change, and the day of the discovery" {
  expect [-11, -10, -3, -2].map(taken => search.standing(entry("a", taken, 9), day(0)))
    == [:too_early, :candidate, :candidate, :too_late]
}

test "a backup counts through its erase date, and after that only while it's reserved" {
  expect search.standing(entry("a", -5, 0), day(0)) is :candidate
  expect search.standing(entry("a", -5, -1), day(0)) is :overdue
  expect search.standing(Entry { ..entry("a", -5, -1), is_reserved: true }, day(0)) is :candidate
}

test "a backup that's erased, tried or of another area is no candidate" {
  var erased = entry("a", -5, 9)
  erased.backup.erasure = Erasure { operator_id: "olga", day: day(0) }
  expect search.standing(erased, day(0)) is :erased
  expect search.standing(entry("tried", -5, 9), day(0)) is :tried
  expect search.standing(entry("a", -5, 9, area_id: "scratch"), day(0)) is :other_area
}

test "candidates come newest first, and the last chance is the one that's kept longest" {
  entries = [entry("b", -7, 2), entry("a", -9, 2_000_000), entry("late", -1, 9), entry("c", -4, 5)]
  found = search.candidates(entries, day(0))
  expect found.map(it => it.id) == ["c", "b", "a"]
  expect last_chance(found) == day(2_000_000)
  expect last_chance(search.candidates([], day(0))) is none
}
