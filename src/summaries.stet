// A request as a list shows it.
import time { Date }
import ./access { Ticket }
import ./account
import ./areas
import ./candidates { Entry }
import ./state { State }

pub type Stage = queued | nothing_left

// `erase_dates` has one date for each candidate, and `last_chance` is the latest of them.
pub data Summary {
  key id: Text,
  folder: Text,
  area: Text,
  researcher: Text,
  filed_at: Moment,
  stage: Stage,
  erase_dates: List<Date>,
  last_chance: Date?,
}

pub data RequestList { today: Date, requests: List<Summary> }

pub fn list_of(db: State, tickets: [Ticket], today: Date) -> RequestList {
  shelf = db.shelf()
  RequestList { today, requests: tickets.map(ticket => summary_of(db, ticket, shelf, today)) }
}

pub fn summary_of(db: State, ticket: Ticket, shelf: [Entry], today: Date) -> Summary {
  details = ticket.request.details
  found = db.search_for(ticket.id, details).candidates(shelf, today)
  Summary {
    id: ticket.id,
    folder: details.folder,
    area: areas.name_of(db, details.area_id),
    researcher: account.name_of(db, ticket.researcher_id),
    filed_at: ticket.request.filed_at,
    stage: if found.is_empty() { :nothing_left } else { :queued },
    erase_dates: found.map(entry => entry.backup.details.erases_on),
    last_chance: candidates.last_chance(found),
  }
}
