// How far a request has got, and how long it has left.
import fields
import time { Date }
import ./access { VisibleRequest }
import ./account
import ./areas
import ./brief
import ./candidates
import ./prospects { Candidates }
import ./reservations
import ./rows { BackupDetails, Ending, Request }
import ./state { State }

pub table Stage | label: Str {
  queued        | "In the queue"
  in_progress   | "Being tried"
  to_confirm    | "To confirm"
  nothing_left  | "No candidates"
  recovered     | "Recovered"
  lost          | "Not recovered"
  closed        | "Closed"
}

// `erase_dates` has one date for each candidate, and `last_chance` is the latest of them.
// `operators` names those who have reserved one.
pub data Summary {
  key id: Text,
  folder: Text,
  area: Text,
  researcher: Text,
  filed_at: Moment,
  stage: Stage,
  operators: List<Text>,
  erase_dates: List<Date>,
  last_chance: Date?,
  likely_last_chance: Date?,
}

pub Summary is fields.Fields

pub fn list_of(db: State, requests: [VisibleRequest], today: Date) -> List<Summary> {
  proved require every request in requests { request.is_saved_in(db) }
  claim result.size == requests.size
  claim every i in 0..requests.size { result[i].id == requests[i].id }
  claim every id: Text {
    result.any(it => it.id == id) == requests.any(it => it.id == id)
  }

  claim every summary in result { brief.is_true(db, summary, today) }

  shelf = db.shelf()
  requests.map(it => summary_of(db, it, prospects.candidates_of(db, it, shelf, today)))
}

pub fn one(db: State, request: VisibleRequest, today: Date) -> Summary {
  proved require request.is_saved_in(db)
  claim result.id == request.id and brief.is_true(db, result, today)

  summary_of(db, request, prospects.candidates_of(db, request, db.shelf(), today))
}

pub fn summary_of(db: State, request: VisibleRequest, found: Candidates) -> Summary {
  claim result.id == request.id and result.erase_dates.size == found.all.size
  claim every today: Date {
    if request.is_saved_in(db) and found.belong_to(db, request.id, today) {
      brief.is_true(db, result, today)
    }
  }

  Request { details, filed_at, restore, ending } = request.row
  holders =
    db.reserved_for(request.id).filter_map(id => reservations.holder_name(db, id, request.id))
  Summary {
    id: request.id,
    folder: details.folder,
    area: areas.name_of(db, details.area_id),
    researcher: account.name_of(db, request.researcher_id),
    filed_at,
    stage: stage_of(
      ending,
      is_restored: restore is not none,
      has_candidates: not found.all.is_empty(),
      has_reservations: not holders.is_empty(),
    ),
    operators: Set.of(holders).into_list(),
    erase_dates: found.all.map(entry => entry.backup.details.erases_on),
    last_chance: candidates.last_chance(found.all),
    likely_last_chance: candidates.last_chance(found.likely),
  }
}

table stage_of(
  ending: Ending?,
  is_restored: Bool,
  has_candidates: Bool,
  has_reservations: Bool,
) -> Stage {
  some(:recovered) | _    | _     | _     => :recovered
  some(:lost)      | _    | _     | _     => :lost
  some(:closed)    | _    | _     | _     => :closed
  none             | true | _     | _     => :to_confirm
  none             | _    | false | _     => :nothing_left
  none             | _    | true  | true  => :in_progress
  none             | _    | true  | false => :queued
}

// A good copy, as its researcher is told of it.
pub data Offer { backup_id: Text, label: Text, taken_on: Date, note: Text }

// What someone goes by when they answer, close or reopen a request.
pub data Situation { id: Text, stage: Stage, offer: Offer? }

pub fn situation_of(db: State, request: VisibleRequest, today: Date) -> Situation {
  proved require request.is_saved_in(db)
  claim (result.stage is :recovered | :lost | :closed) == (request.row.ending is not none)
  claim (result.stage is :closed) == (request.row.ending == some(:closed))

  // A researcher is never told to give up while there's a backup to try.
  claim (result.stage is :nothing_left)
    == (request.row.ending is none
      and request.row.restore is none
      and brief.is_last_chance(db, request.id, none, today))

  situation_at(db, request, one(db, request, today).stage)
}

// This is for a caller that already has the request's summary.
pub fn situation_at(db: State, request: VisibleRequest, stage: Stage) -> Situation {
  offer = request.row.restore.map(restore => {
    backup = db.backups.get(restore.backup_id) else panic("a backup that was tried isn't removed")
    BackupDetails { label, taken_on, .. } = backup.details
    Offer { backup_id: restore.backup_id, label, taken_on, note: restore.note }
  })

  Situation { id: request.id, stage, offer }
}
