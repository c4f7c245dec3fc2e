// How far a request has got, and how long it has left.
import fields
import time { Date }
import ./access { VisibleRequest }
import ./account
import ./areas
import ./brief
import ./candidates { Entry }
import ./likelihood
import ./reservations
import ./rows { BackupDetails, Ending, Request }
import ./state { State }

pub table Stage | label: Str {
  queued        | "In the queue"
  in_progress   | "Being tried"
  to_confirm    | "To confirm"
  nothing_left  | "No candidates"
  recovered     | "Recovered"
  lost          | "Not recovered"
  closed        | "Closed"
}

// `erase_dates` has one date for each candidate, and `last_chance` is the latest of them.
// `operators` names those who have reserved one.
pub data Summary {
  key id: Text,
  folder: Text,
  area: Text,
  researcher: Text,
  filed_at: Moment,
  stage: Stage,
  operators: List<Text>,
  erase_dates: List<Date>,
  last_chance: Date?,
  likely_last_chance: Date?,
}

pub Summary is fields.Fields

pub data RequestList { today: Date, requests: List<Summary> }

pub fn list_of(db: State, visible: [VisibleRequest], today: Date) -> RequestList {
  proved require every request in visible { request.is_saved_in(db) }
  claim result.today == today and result.requests.size == visible.size
  claim every i in 0..visible.size { result.requests[i].id == visible[i].id }
  claim every summary in result.requests { brief.is_true(db, summary, today) }

  shelf = db.shelf()
  requests =
    visible.map(request => summary_of(db, request, candidates_of(db, request, shelf, today)))
  RequestList { today, requests }
}

// Returns them newest first. A request that has ended has none.
pub fn candidates_of(
  db: State,
  request: VisibleRequest,
  shelf: [Entry],
  today: Date,
) -> List<Entry> {
  proved require brief.request(db, request.id) == request.row and brief.is_shelf(db, shelf)
  claim brief.are_candidates(db, request.id, result, today)
  claim every i in 1..result.size {
    result[i - 1].backup.details.taken_on >= result[i].backup.details.taken_on
  }

  if request.row.ending is not none { return [] }
  db.search_for(request.id, request.row.details).candidates(shelf, today)
}

// Returns the backups that would be its candidates if their erase dates were moved.
pub fn overdue_of(db: State, request: VisibleRequest, shelf: [Entry], today: Date) -> List<Entry> {
  proved require brief.request(db, request.id) == request.row and brief.is_shelf(db, shelf)
  claim brief.are_just(db, result, id => brief.is_overdue(db, request.id, id, today))

  if request.row.ending is not none { return [] }
  db.search_for(request.id, request.row.details).overdue(shelf, today)
}

// Returns the overdue backups that someone should look for on the shelf.
pub fn worth_a_look(
  db: State,
  request: VisibleRequest,
  shelf: [Entry],
  today: Date,
) -> List<Entry> {
  proved require request.is_saved_in(db) and brief.is_shelf(db, shelf)
  claim brief.are_just(db, result, id => brief.is_worth_a_look(db, request.id, id, today))

  overdue = overdue_of(db, request, shelf, today)
  if overdue.is_empty() { return [] }
  found = candidates_of(db, request, shelf, today)
  prove found.is_empty() == brief.is_last_chance(db, request.id, none, today)
  if found.is_empty() { overdue } else { likelihood.overdue_hopes(db, request, found, overdue) }
}

// `found` is the request's candidates.
pub fn summary_of(db: State, request: VisibleRequest, found: [Entry]) -> Summary {
  claim result.id == request.id and result.erase_dates.size == found.size
  claim every today: Date {
    if request.is_saved_in(db) and brief.are_candidates(db, request.id, found, today) {
      brief.is_true(db, result, today)
    }
  }

  Request { details, filed_at, restore, ending } = request.row
  holders =
    db.reserved_for(request.id).filter_map(id => reservations.holder_name(db, id, request.id))
  Summary {
    id: request.id,
    folder: details.folder,
    area: areas.name_of(db, details.area_id),
    researcher: account.name_of(db, request.researcher_id),
    filed_at,
    stage: stage_of(
      ending,
      is_restored: restore is not none,
      has_candidates: not found.is_empty(),
      has_reservations: not holders.is_empty(),
    ),
    operators: Set.of(holders).into_list(),
    erase_dates: found.map(entry => entry.backup.details.erases_on),
    last_chance: candidates.last_chance(found),
    likely_last_chance: candidates.last_chance(likelihood.likely_among(db, request, found)),
  }
}

table stage_of(
  ending: Ending?,
  is_restored: Bool,
  has_candidates: Bool,
  has_reservations: Bool,
) -> Stage {
  some(:recovered) | _    | _     | _     => :recovered
  some(:lost)      | _    | _     | _     => :lost
  some(:closed)    | _    | _     | _     => :closed
  none             | true | _     | _     => :to_confirm
  none             | _    | false | _     => :nothing_left
  none             | _    | true  | true  => :in_progress
  none             | _    | true  | false => :queued
}

// A good copy, as its researcher is told of it.
pub data Offer { backup_id: Text, label: Text, taken_on: Date, note: Text }

// What someone goes by when they answer, close or reopen a request.
pub data Situation { id: Text, stage: Stage, offer: Offer? }

pub fn situation_of(db: State, request: VisibleRequest, today: Date) -> Situation {
  proved require brief.request(db, request.id) == request.row
  claim (result.stage is :recovered | :lost | :closed) == (request.row.ending is not none)
  claim (result.stage is :closed) == (request.row.ending == some(:closed))

  // A researcher is never told to give up while there's a backup to try.
  claim (result.stage is :nothing_left)
    == (request.row.ending is none
      and request.row.restore is none
      and brief.is_last_chance(db, request.id, none, today))

  offer = request.row.restore.map(restore => {
    backup = db.backups.get(restore.backup_id) else panic("a backup that was tried isn't removed")
    BackupDetails { label, taken_on, .. } = backup.details
    Offer { backup_id: restore.backup_id, label, taken_on, note: restore.note }
  })

  summary = summary_of(db, request, candidates_of(db, request, db.shelf(), today))
  Situation { id: request.id, stage: summary.stage, offer }
}
