// What a request's tries show about its other candidates. It's a guess, which assumes that the
// folder was damaged once and stayed so.
import time { Date }
import ./access { Ticket }
import ./candidates { Entry }
import ./rows { Complaint, Outcome }
import ./state { State }

pub type Side = earlier | later

// A try that counts against every candidate on one side of the day that its backup was taken.
pub data Clue { backup_id: Text, taken_on: Date, against: Side }

pub fn clues_of(db: State, ticket: Ticket) -> List<Clue> {
  place = ticket.place()
  db.tries.keys_in(:under(ticket.id)).filter_map(((_, backup_id)) => {
    made = try db.tries.get((ticket.id, backup_id))
    if made.looked_in != place { return none }

    taken_on = (try db.backups.get(backup_id)).details.taken_on
    is_after_change = taken_on > ticket.request.details.last_changed
    against = try doubted_side(made.outcome, made.complaint, is_after_change)
    some(Clue { backup_id, taken_on, against })
  })
}

// On the day of its last change, the folder may have been made or mended after the backup.
table doubted_side(outcome: Outcome, complaint: Complaint?, is_after_change: Bool) -> Side? {
  :missing or :spoiled | _                        | true => :later
  :good                | some(:damaged_too)       | true => :later
  :good                | some(:lacks_latest_work) | _    => :earlier
  _                    | _                        | _    => none
}

// Returns the id of a tried backup that makes this candidate unlikely, or none if it's likely.
pub fn unlikely_by(clues: [Clue], candidate: Entry) -> Text? {
  day = candidate.backup.details.taken_on
  clues.first_where(clue => match clue.against {
    :earlier => day < clue.taken_on
    :later => day > clue.taken_on
  })?.backup_id
}

// Returns the likely ones among a request's candidates, in the same order.
pub fn likely_among(db: State, ticket: Ticket, found: [Entry]) -> List<Entry> {
  if found.is_empty() { return [] }  // so that listing the ended requests reads no tries
  clues = clues_of(db, ticket)
  found.filter(entry => unlikely_by(clues, entry) is none)
}

// Returns the id of the candidate without which the likely last chance would end or come earlier.
// It's none if they're all likely, since the warnings about the last chance then say as much.
pub fn last_likely(db: State, ticket: Ticket, found: [Entry]) -> Text? {
  likely = likely_among(db, ticket, found)
  if likely.size == found.size { return none }
  if likely is [only] { only.id } else { candidates.fallback(likely)?.0 }
}
