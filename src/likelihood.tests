import calls
import test_tabs { css }
import server/scenarios
import ./desk { Hunt, backup_details, day, february_1, january, request_details, start_hunt }
import ./findings
import ./main { play }
import ./requests
import ./rows { Backup, Request, RequestDetails, Try }

with scenarios

// Returns each candidate that Ann is told is unlikely, with the try that it names.
fn unlikely(hunt: Hunt) -> List<Text> {
  found = hunt.desk.ann.send(Server.findings.for_request(hunt.id))
  found.candidates.flat_map(candidate => {
    named = found.tried.filter(tried => tried.id == candidate.unlikely_by)
    named.map(tried => Text("{candidate.label} by {tried.label}"))
  })
}

const after_j2: List<Text> = ["Monthly by J2", "J4 by J2", "J3 by J2"]
const before_j2: List<Text> = ["J1 by J2", "D31 by J2", "D30 by J2"]

test "a missing or spoiled try makes the later candidates unlikely, until it's undone" {
  play(() => {
    hunt = start_hunt()
    expect unlikely(hunt).is_empty()
    hunt.record("J2", :missing)
    expect unlikely(hunt) == after_j2
    hunt.record("D31", :spoiled)
    expect unlikely(hunt) == after_j2 + ["J1 by D31"]
    hunt.undo("J2", :missing)
    expect unlikely(hunt) == ["Monthly by D31", "J4 by D31", "J3 by D31", "J2 by D31", "J1 by D31"]
    hunt.undo("D31", :spoiled)
    expect unlikely(hunt).is_empty()
  })
}

test "an unreadable backup shows nothing, and nor does damage on the day of the last change" {
  (label, outcome) = each(
    ("J2", Outcome.unreadable),
    ("D30", Outcome.missing),
    ("D30", Outcome.spoiled),
    ("D30", Outcome.good),
  )
  play(() => {
    hunt = start_hunt()
    hunt.record(label, outcome)
    if outcome is :good { hunt.turn_down(:damaged_too) }
    expect unlikely(hunt).is_empty()
  })
}

test "what a copy shows depends on why it's turned down, and undoing its try forgets why" {
  complaint = each(Complaint.all)
  play(() => {
    hunt = start_hunt()
    hunt.record("J2", :good)
    expect unlikely(hunt).is_empty()
    hunt.turn_down(complaint)
    expect unlikely(hunt) == match complaint {
      :damaged_too => after_j2
      :lacks_latest_work => before_j2
      :something_else => []
    }

    hunt.undo("J2", :good)
    hunt.record("J2", :good)
    expect unlikely(hunt).is_empty()
  })
}

test "a try counts once its backup is erased, but not against its own day or another request" {
  is_stale = each(false, true)
  play(() => {
    hunt = start_hunt()
    desk = hunt.desk
    bos = desk.bo.send(Server.requests.add(desk.request(hunt.id).details))
    hunt.record("J2", if is_stale { :good } else { :missing })
    if is_stale { hunt.turn_down(:lacks_latest_work) }
    desk.erase(desk.tape("J2"))
    desk.add_backup("Twin", january(2), february_1)
    expect unlikely(hunt) == (if is_stale { before_j2 } else { after_j2 })
    expect desk.bo.send(Server.findings.for_request(bos)).candidates
        .count(it => it.unlikely_by is none)
      == 7
  })
}

test "a try counts only while its request has the path and the storage area that it had" {
  play(() => {
    hunt = start_hunt()
    (desk, first) = (copy hunt.desk, hunt.desk.request(hunt.id).details)
    desk.edit_backup(desk.tape("J4"), it => it.area_ids = [desk.home, desk.projects])
    hunt.record("J2", :missing)
    for elsewhere in [
      RequestDetails { ..first, folder: "/home/ann/book" },
      RequestDetails { ..first, area_id: desk.projects },
    ] {
      desk.correct(hunt.id, it => it = elsewhere)
      expect unlikely(hunt).is_empty()
      desk.correct(hunt.id, it => it = RequestDetails { ..first, story: "I ran rm" })
      expect unlikely(hunt) == after_j2
    }
  })
}

test "a try goes by the request's and the backups' dates as they now stand" {
  play(() => {
    hunt = start_hunt()
    hunt.record("J2", :missing)
    hunt.desk.correct(hunt.id, it => it.last_changed = day(january(2)))
    expect unlikely(hunt).is_empty()
    hunt.desk.edit_backup(hunt.desk.tape("J2"), it => it.taken_on = day(january(4)))
    expect unlikely(hunt) == ["Monthly by J2"]
  })
}

test "a try that was saved before tries said where they looked shows nothing" {
  row = Request {
    details: request_details("/home/ann/thesis", "home", -9, -1),
    filed_at: Moment.epoch(),
  }

  request = VisibleRequest { id: "thesis", researcher_id: "ann", row }
  var db = State {}
  db.backups.put("J2", Backup { details: backup_details("J2", "home", -5, 9) })
  older = Try { outcome: :missing, operator_id: "olga" }
  db.tries.put(("thesis", "J2"), older)
  expect db.search_for("thesis", row.details).tried == ["J2"]
  expect clues_of(db, request).is_empty()
  db.tries.put(("thesis", "J2"), Try { ..older, looked_in: request.place() })
  expect clues_of(db, request) == [Clue { backup_id: "J2", taken_on: day(-5), against: :later }]
}

// ## Through the page

test "an unlikely candidate keeps its place, looks different and names its try" with test_tabs {
  play(() => {
    hunt = start_hunt()
    hunt.record("D31", :good)
    hunt.turn_down(:lacks_latest_work)
    hunt.record("J3", :missing)
    for client in [copy hunt.desk.ann, copy hunt.desk.omar] {
      tab = client.open_tab("/requests/{hunt.id}")
      expect tab.texts(css(".candidates .label")) == ["Monthly", "J4", "J2", "J1", "D30"]
      expect tab.texts(css(".candidates .unlikely .label")) == ["Monthly", "J4", "D30"]
      expect tab.texts(css(".candidates .clue")) == [
        "Unlikely The folder was already missing in J3.",
        "Unlikely The folder was already missing in J3.",
        "Unlikely The newer copy from D31 lacked the latest work.",
      ]

      expect tab.count(css(".track .unlikely")) == 3 and tab.count(css(".track .candidate")) == 2
      expect tab.attribute(css(".track .unlikely[aria-label^=J4]"), "aria-label")
        == "J4, taken Jan 4, 2027. Unlikely: The folder was already missing in J3."
    }
  })
}

test "an unlikely candidate says which kind of damage its try found" with test_tabs {
  play(() => {
    hunt = start_hunt()
    hunt.record("J4", :spoiled)
    hunt.record("J2", :good)
    hunt.turn_down(:damaged_too)
    expect hunt.desk.ann.open_tab("/requests/{hunt.id}").texts(css(".candidates .clue")) == [
      "Unlikely The folder was already spoiled in J4.",
      "Unlikely The older copy from J2 was damaged too.",
    ]
  })
}
