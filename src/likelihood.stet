// What a request's tries show about its other candidates. It's a guess, which assumes that the
// folder was damaged once and stayed so.
import time { Date }
import ./access { Ticket }
import ./brief
import ./candidates { Entry }
import ./rows { Complaint, Outcome }
import ./state { State }

pub type Side = earlier | later

// A try that counts against every candidate on one side of the day that its backup was taken.
pub data Clue { backup_id: Text, taken_on: Date, against: Side }

fn Clue.doubts(self, day: Date) -> Bool {
  if @against is :earlier { day < @taken_on } else { day > @taken_on }
}

pub fn clues_of(db: State, ticket: Ticket) -> List<Clue> {
  claim if ticket.is_saved_in(db) {
    every day: Date {
      every tried_id: Text {
        result.any(clue => clue.backup_id == tried_id and clue.doubts(day))
          == brief.makes_unlikely(db, ticket.id, tried_id, day)
      }
    }
  }

  tried = db.search_for(ticket.id, ticket.request.details).tried
  tried.filter_map(backup_id => clue_from(db, ticket, backup_id))
}

fn clue_from(db: State, ticket: Ticket, backup_id: Text) -> Clue? {
  claim if result is some(clue) { clue.backup_id == backup_id }
  claim if ticket.is_saved_in(db) {
    every day: Date {
      (result is some(clue) and clue.doubts(day))
        == brief.makes_unlikely(db, ticket.id, backup_id, day)
    }
  }

  made = try db.tries.get((ticket.id, backup_id))
  if made.looked_in != ticket.place() { return none }

  taken_on = (try db.backups.get(backup_id)).details.taken_on
  is_after_change = taken_on > ticket.request.details.last_changed
  against = try doubted_side(made.outcome, made.complaint, is_after_change)
  Clue { backup_id, taken_on, against }
}

// On the day of its last change, the folder may have been made or mended after the backup.
table doubted_side(outcome: Outcome, complaint: Complaint?, is_after_change: Bool) -> Side? {
  :missing or :spoiled | _                        | true => :later
  :good                | some(:damaged_too)       | true => :later
  :good                | some(:lacks_latest_work) | _    => :earlier
  _                    | _                        | _    => none
}

// Returns the id of a tried backup that makes this candidate unlikely, or none if it's likely.
pub fn unlikely_by(clues: [Clue], candidate: Entry) -> Text? {
  clues.first_where(clue => clue.doubts(candidate.backup.details.taken_on))?.backup_id
}

// Returns the likely ones among a request's candidates, in the same order.
pub fn likely_among(db: State, ticket: Ticket, found: [Entry]) -> List<Entry> {
  claim every today: Date {
    if ticket.is_saved_in(db) and brief.are_candidates(db, ticket.id, found, today) {
      brief.are_likely(db, ticket.id, result, today)
        and (result.size < found.size or not brief.has_unlikely(db, ticket.id, today))
    }
  }

  if found.is_empty() { return [] }  // so that listing the ended requests reads no tries
  clues = clues_of(db, ticket)
  found.filter(entry => unlikely_by(clues, entry) is none)
}

// Returns the id of the candidate without which the likely last chance would end or come earlier.
// It's none if they're all likely, since the warnings about the last chance then say as much.
pub fn last_likely(db: State, ticket: Ticket, found: [Entry]) -> Text? {
  claim every today: Date {
    if ticket.is_saved_in(db)
        and brief.are_candidates(db, ticket.id, found, today)
        and brief.has_unlikely(db, ticket.id, today) {
      every id: Text { result == id or brief.can_spare(db, ticket.id, id, today) }
    }
  }

  likely = likely_among(db, ticket, found)
  if likely.size == found.size { return none }
  candidates.longest_kept(likely)
}

// If a request has only unlikely candidates, returns those of its overdue backups that would be
// likely. `found` is its candidates.
pub fn overdue_hopes(db: State, ticket: Ticket, found: [Entry], overdue: [Entry]) -> List<Entry> {
  claim every today: Date {
    if ticket.is_saved_in(db)
        and brief.are_candidates(db, ticket.id, found, today)
        and brief.are_just(db, overdue, id => brief.is_overdue(db, ticket.id, id, today)) {
      brief.are_just(db, result, id => brief.is_overdue_hope(db, ticket.id, id, today))
    }
  }

  if found.is_empty() or overdue.is_empty() { return [] }
  if not likely_among(db, ticket, found).is_empty() { return [] }
  undoubted(db, ticket, overdue)
}

// Returns those of these backups that no try of this request counts against.
fn undoubted(db: State, ticket: Ticket, entries: [Entry]) -> List<Entry> {
  claim if ticket.is_saved_in(db) {
    every entry: Entry {
      result.has(entry)
        == (entries.has(entry) and every tried_id: Text {
          not brief.makes_unlikely(db, ticket.id, tried_id, entry.backup.details.taken_on)
        })
    }
  }

  clues = clues_of(db, ticket)
  entries.filter(entry => unlikely_by(clues, entry) is none)
}
