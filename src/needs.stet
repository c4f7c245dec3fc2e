// Which requests are counting on each backup, so that nobody erases one unawares.
import time { Date }
import server/backend { User }
import ./access
import ./reservations
import ./state { State }

// `is_last` says that the request has no other candidate.
pub data Need { key request_id: Text, folder: Text, is_last: Bool, reserved_by: Text? }

// The map's keys are the ids of the backups that are a candidate for any request.
pub fn by_backup(db: State, operator: User, today: Date) -> Map<Text, List<Need>> {
  shelf = db.shelf()
  var needs = Map<Text, List<Need>>()
  for ticket in access.all_tickets(db, operator) {
    found = db.search_for(ticket.id, ticket.request.details).candidates(shelf, today)
    for entry in found {
      needs.get_or_insert(entry.id, []).push(Need {
        request_id: ticket.id,
        folder: ticket.request.details.folder,
        is_last: found.size == 1,
        reserved_by: reservations.holder_name(db, entry.id, ticket.id),
      })
    }
  }

  needs
}
