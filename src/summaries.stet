// How far a request has got, and how long it has left.
import fields
import time { Date }
import ./access { Ticket }
import ./account
import ./areas
import ./brief
import ./candidates { Entry }
import ./likelihood
import ./reservations
import ./rows { BackupDetails, Ending, Request }
import ./state { State }

pub table Stage | label: Str {
  queued        | "In the queue"
  in_progress   | "Being tried"
  to_confirm    | "To confirm"
  nothing_left  | "No candidates"
  recovered     | "Recovered"
  lost          | "Not recovered"
  closed        | "Closed"
}

// `erase_dates` has one date for each candidate, and `last_chance` is the latest of them.
// `operators` names those who have reserved one.
pub data Summary {
  key id: Text,
  folder: Text,
  area: Text,
  researcher: Text,
  filed_at: Moment,
  stage: Stage,
  operators: List<Text>,
  erase_dates: List<Date>,
  last_chance: Date?,
  likely_last_chance: Date?,
}

pub Summary is fields.Fields

pub data RequestList { today: Date, requests: List<Summary> }

pub fn list_of(db: State, tickets: [Ticket], today: Date) -> RequestList {
  proved require every ticket in tickets { ticket.is_saved_in(db) }
  claim result.today == today and result.requests.size == tickets.size
  claim every i in 0..tickets.size { result.requests[i].id == tickets[i].id }
  claim every summary in result.requests { brief.is_true(db, summary, today) }

  shelf = db.shelf()
  requests = tickets.map(ticket => summary_of(db, ticket, candidates_of(db, ticket, shelf, today)))
  RequestList { today, requests }
}

// Returns them newest first. A request that has ended has none.
pub fn candidates_of(db: State, ticket: Ticket, shelf: [Entry], today: Date) -> List<Entry> {
  proved require brief.request(db, ticket.id) == ticket.request and brief.is_shelf(db, shelf)
  claim brief.are_candidates(db, ticket.id, result, today)
  claim every i in 1..result.size {
    result[i - 1].backup.details.taken_on >= result[i].backup.details.taken_on
  }

  if ticket.request.ending is not none { return [] }
  db.search_for(ticket.id, ticket.request.details).candidates(shelf, today)
}

// Returns the backups that would be its candidates if their erase dates were moved.
pub fn overdue_of(db: State, ticket: Ticket, shelf: [Entry], today: Date) -> List<Entry> {
  proved require brief.request(db, ticket.id) == ticket.request and brief.is_shelf(db, shelf)
  claim brief.are_just(db, result, id => brief.is_overdue(db, ticket.id, id, today))

  if ticket.request.ending is not none { return [] }
  db.search_for(ticket.id, ticket.request.details).expired(shelf, today)
}

// Returns the overdue backups that someone should look for on the shelf.
pub fn worth_a_look(db: State, ticket: Ticket, shelf: [Entry], today: Date) -> List<Entry> {
  proved require ticket.is_saved_in(db) and brief.is_shelf(db, shelf)
  claim brief.are_just(db, result, id => brief.is_worth_a_look(db, ticket.id, id, today))

  overdue = overdue_of(db, ticket, shelf, today)
  if overdue.is_empty() { return [] }
  found = candidates_of(db, ticket, shelf, today)
  prove found.is_empty() == brief.is_last_chance(db, ticket.id, none, today)
  if found.is_empty() { overdue } else { likelihood.overdue_hopes(db, ticket, found, overdue) }
}

// `found` is the request's candidates.
pub fn summary_of(db: State, ticket: Ticket, found: [Entry]) -> Summary {
  claim result.id == ticket.id and result.erase_dates.size == found.size
  claim every today: Date {
    if ticket.is_saved_in(db) and brief.are_candidates(db, ticket.id, found, today) {
      brief.is_true(db, result, today)
    }
  }

  Request { details, filed_at, restore, ending } = ticket.request
  holders = db.reserved_for(ticket.id).filter_map(id => reservations.holder_name(db, id, ticket.id))
  Summary {
    id: ticket.id,
    folder: details.folder,
    area: areas.name_of(db, details.area_id),
    researcher: account.name_of(db, ticket.researcher_id),
    filed_at,
    stage: stage_of(
      ending,
      is_restored: restore is not none,
      has_candidates: not found.is_empty(),
      has_reservations: not holders.is_empty(),
    ),
    operators: Set.of(holders).into_list(),
    erase_dates: found.map(entry => entry.backup.details.erases_on),
    last_chance: candidates.last_chance(found),
    likely_last_chance: candidates.last_chance(likelihood.likely_among(db, ticket, found)),
  }
}

table stage_of(
  ending: Ending?,
  is_restored: Bool,
  has_candidates: Bool,
  has_reservations: Bool,
) -> Stage {
  some(:recovered) | _    | _     | _     => :recovered
  some(:lost)      | _    | _     | _     => :lost
  some(:closed)    | _    | _     | _     => :closed
  none             | true | _     | _     => :to_confirm
  none             | _    | false | _     => :nothing_left
  none             | _    | true  | true  => :in_progress
  none             | _    | true  | false => :queued
}

// A good copy, as its researcher is told of it.
pub data Offer { backup_id: Text, label: Text, taken_on: Date, note: Text }

// What someone goes by when they answer, close or reopen a request.
pub data Situation { id: Text, stage: Stage, offer: Offer? }

pub fn situation_of(db: State, ticket: Ticket, today: Date) -> Situation {
  proved require brief.request(db, ticket.id) == ticket.request
  claim (result.stage is :recovered | :lost | :closed) == (ticket.request.ending is not none)
  claim (result.stage is :closed) == (ticket.request.ending == some(:closed))

  // A researcher is never told to give up while there's a backup to try.
  claim (result.stage is :nothing_left)
    == (ticket.request.ending is none
      and ticket.request.restore is none
      and brief.is_last_chance(db, ticket.id, none, today))

  offer = ticket.request.restore.map(restore => {
    backup = db.backups.get(restore.backup_id) else panic("a backup that was tried isn't removed")
    BackupDetails { label, taken_on, .. } = backup.details
    Offer { backup_id: restore.backup_id, label, taken_on, note: restore.note }
  })

  summary = summary_of(db, ticket, candidates_of(db, ticket, db.shelf(), today))
  Situation { id: ticket.id, stage: summary.stage, offer }
}
