// A request as a list shows it.
import time { Date }
import ./access { Ticket }
import ./account
import ./areas
import ./candidates { Entry }
import ./reservations
import ./state { State }

pub type Stage = queued | in_progress | to_confirm | nothing_left

// `erase_dates` has one date for each candidate, and `last_chance` is the latest of them.
// `operators` names those who have reserved one.
pub data Summary {
  key id: Text,
  folder: Text,
  area: Text,
  researcher: Text,
  filed_at: Moment,
  stage: Stage,
  operators: List<Text>,
  erase_dates: List<Date>,
  last_chance: Date?,
}

pub data RequestList { today: Date, requests: List<Summary> }

pub fn list_of(db: State, tickets: [Ticket], today: Date) -> RequestList {
  shelf = db.shelf()
  RequestList { today, requests: tickets.map(ticket => summary_of(db, ticket, shelf, today)) }
}

pub fn summary_of(db: State, ticket: Ticket, shelf: [Entry], today: Date) -> Summary {
  details = ticket.request.details
  found = db.search_for(ticket.id, details).candidates(shelf, today)
  holders = db.reserved_for(ticket.id).filter_map(id => reservations.holder_name(db, id, ticket.id))
  Summary {
    id: ticket.id,
    folder: details.folder,
    area: areas.name_of(db, details.area_id),
    researcher: account.name_of(db, ticket.researcher_id),
    filed_at: ticket.request.filed_at,
    stage: stage_of(
      is_restored: ticket.request.restore is not none,
      has_candidates: not found.is_empty(),
      has_reservations: not holders.is_empty(),
    ),
    operators: Set.of(holders).into_list(),
    erase_dates: found.map(entry => entry.backup.details.erases_on),
    last_chance: candidates.last_chance(found),
  }
}

table stage_of(is_restored: Bool, has_candidates: Bool, has_reservations: Bool) -> Stage {
  true | _     | _     => :to_confirm
  _    | false | _     => :nothing_left
  _    | true  | true  => :in_progress
  _    | true  | false => :queued
}
