// Which requests are counting on each backup, so that nobody erases one unawares.
import time { Date }
import server/backend { User }
import ./access
import ./reservations
import ./state { State }

// `is_last` says that the request has no other candidate.
pub data Need { key request_id: Text, folder: Text, is_last: Bool, reserved_by: Text? }

// The map's keys are the backups' ids. One that has expired counts here as well as a candidate
// does, since whoever is about to erase it has just found that it's still there.
pub fn by_backup(db: State, operator: User, today: Date) -> Map<Text, List<Need>> {
  shelf = db.shelf()
  var needs = Map<Text, List<Need>>()
  for ticket in access.all_tickets(db, operator) {
    search = db.search_for(ticket.id, ticket.request.details)
    found = search.candidates(shelf, today)
    for entry in found + search.expired(shelf, today) {
      needs.get_or_insert(entry.id, []).push(Need {
        request_id: ticket.id,
        folder: ticket.request.details.folder,
        is_last: found.all(other => other.id == entry.id),
        reserved_by: reservations.holder_name(db, entry.id, ticket.id),
      })
    }
  }

  needs
}
