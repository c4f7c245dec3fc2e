// Which requests are counting on each backup, so that nobody erases one unawares.
import time { Date }
import server/backend { User }
import ./access { Ticket }
import ./brief
import ./candidates { Entry }
import ./reservations
import ./state { State }

// `is_last` says that the request has no other candidate. If it has others, but they're all erased
// sooner, `falls_back_to` is its last chance without this one. There's one of these for each backup
// that fits each request, so it holds nothing that a researcher has typed.
pub data Need { key request_id: Text, is_last: Bool, falls_back_to: Date?, reserved_by: Text? }

// The map's keys are the backups' ids. One that has expired counts here as well as a candidate
// does, since whoever is about to erase it has just found that it's still there.
pub fn by_backup(db: State, operator: User, today: Date) -> Map<Text, List<Need>> {
  // No request that could use a backup is left out.
  claim if succeeds {
    every id: Text {
      every backup_id: Text {
        if brief.would_fit(db, id, backup_id) { lists(result, backup_id, id) }
      }
    }
  }

  shelf = db.shelf()
  var needs = Map<Text, List<Need>>()
  tickets = access.all_tickets(db, operator)
  for done, ticket in tickets {
    invariant every i in 0..done {
      every backup_id: Text {
        if brief.would_fit(db, tickets[i].id, backup_id) { lists(needs, backup_id, tickets[i].id) }
      }
    }

    add_needs_of(edit needs, db, ticket, shelf, today)
  }

  needs
}

fn add_needs_of(
  edit needs: Map<Text, List<Need>>,
  db: State,
  ticket: Ticket,
  shelf: [Entry],
  today: Date,
) {
  proved require brief.request(db, ticket.id) == ticket.request and brief.is_shelf(db, shelf)
  claim keeps_all(needs, old needs)
  claim every backup_id: Text {
    if brief.would_fit(db, ticket.id, backup_id) { lists(needs, backup_id, ticket.id) }
  }

  search = db.search_for(ticket.id, ticket.request.details)
  found = search.candidates(shelf, today)
  fallback = candidates.fallback(found)
  wanted = found + search.expired(shelf, today)
  prove every entry in shelf {
    if brief.would_fit(db, ticket.id, entry.id) { wanted.has(entry) }
  }

  for done, entry in wanted {
    invariant keeps_all(needs, old needs)
    invariant every i in 0..done { lists(needs, wanted[i].id, ticket.id) }

    needs.get_or_insert(entry.id, []).push(Need {
      request_id: ticket.id,
      is_last: found.all(other => other.id == entry.id),
      falls_back_to: if fallback is some((id, day)) and id == entry.id { day } else { none },
      reserved_by: reservations.holder_name(db, entry.id, ticket.id),
    })
  }
}

spec fn keeps_all(needs: Map<Text, List<Need>>, earlier: Map<Text, List<Need>>) -> Bool {
  every backup_id: Text {
    every id: Text {
      if lists(earlier, backup_id, id) { lists(needs, backup_id, id) }
    }
  }
}

spec fn lists(needs: Map<Text, List<Need>>, backup_id: Text, request_id: Text) -> Bool {
  needs.get(backup_id) is some(listed) and any need in listed { need.request_id == request_id }
}
