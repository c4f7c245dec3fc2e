// What a request's tries show about its other candidates. It's a guess, which assumes that the
// folder was damaged once and stayed so.
import time { Date }
import ./access { VisibleRequest }
import ./brief
import ./candidates { Entry }
import ./rows { Complaint, Outcome }
import ./state { State }

pub type Side = earlier | later

// A try that counts against every candidate on one side of the day that its backup was taken.
pub data Clue { backup_id: Text, taken_on: Date, against: Side }

fn Clue.doubts(self, day: Date) -> Bool {
  if @against is :earlier { day < @taken_on } else { day > @taken_on }
}

pub fn clues_of(db: State, request: VisibleRequest) -> List<Clue> {
  claim if request.is_saved_in(db) {
    every day: Date {
      every tried_id: Text {
        result.any(clue => clue.backup_id == tried_id and clue.doubts(day))
          == brief.makes_unlikely(db, request.id, tried_id, day)
      }
    }
  }

  tried = db.search_for(request.id, request.row.details).tried
  tried.filter_map(backup_id => clue_from(db, request, backup_id))
}

fn clue_from(db: State, request: VisibleRequest, backup_id: Text) -> Clue? {
  claim if result is some(clue) { clue.backup_id == backup_id }
  claim if request.is_saved_in(db) {
    every day: Date {
      (result is some(clue) and clue.doubts(day))
        == brief.makes_unlikely(db, request.id, backup_id, day)
    }
  }

  made = try db.tries.get((request.id, backup_id))
  if made.looked_in != request.place() { return none }

  taken_on = (try db.backups.get(backup_id)).details.taken_on
  is_after_change = taken_on > request.row.details.last_changed
  against = try doubted_side(made.outcome, made.complaint, is_after_change)
  Clue { backup_id, taken_on, against }
}

// On the day of its last change, the folder may have been made or mended after the backup.
table doubted_side(outcome: Outcome, complaint: Complaint?, is_after_change: Bool) -> Side? {
  :missing or :spoiled | _                        | true => :later
  :good                | some(:damaged_too)       | true => :later
  :good                | some(:lacks_latest_work) | _    => :earlier
  _                    | _                        | _    => none
}

// Returns the id of a tried backup that makes this candidate unlikely, or none if it's likely.
pub fn unlikely_by(clues: [Clue], candidate: Entry) -> Text? {
  clues.first_where(clue => clue.doubts(candidate.backup.details.taken_on))?.backup_id
}

// Returns those of these backups that no try of this request counts against, in the same order.
pub fn undoubted(db: State, request: VisibleRequest, entries: [Entry]) -> List<Entry> {
  claim if request.is_saved_in(db) {
    every entry: Entry {
      result.has(entry)
        == (entries.has(entry) and every tried_id: Text {
          not brief.makes_unlikely(db, request.id, tried_id, entry.backup.details.taken_on)
        })
    }
  }

  claim if entries.all_distinct(it => it.id) { result.all_distinct(it => it.id) }
  claim result.size < entries.size or every entry in entries { result.has(entry) }

  if entries.is_empty() { return [] }
  clues = clues_of(db, request)
  entries.filter(entry => unlikely_by(clues, entry) is none)
}
