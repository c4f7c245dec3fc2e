// The operators' queue, in which the request that will lose its last chance first comes first.
import server/backend { Now, Staff, User }
import ./access
import ./state { State }
import ./summaries { RequestList, Summary }

export query open(staff: Staff, db: State, now: Now) -> RequestList {
  list = summaries.list_of(db, access.all_tickets(db, User.of_staff(staff)), db.date_at(now))
  RequestList { ..list, requests: most_urgent_first(list.requests) }
}

// This doesn't take the time, so that an open screen only asks again when something has changed.
export query ended(staff: Staff, db: State) -> List<Summary> {
  tickets = access.all_tickets(db, User.of_staff(staff), is_open: false)
  tickets.map(ticket => summaries.summary_of(db, ticket, []))
}

// Requests that have no candidate come last, since there's nothing to hurry for. Ties go to whoever
// asked first.
pub fn most_urgent_first(requests: [Summary]) -> List<Summary> {
  claim is_permutation(result, requests)

  // Nobody waits behind a request that has longer than theirs, or that nothing can be done for.
  claim every behind in 0..result.size {
    every ahead in 0..behind {
      if result[behind].last_chance is some(deadline) {
        result[ahead].last_chance is some(earlier) and earlier <= deadline
      }
    }
  }

  requests.sorted_by(request => {
    (request.last_chance?.day_number() else Int.max_value(), request.filed_at)
  })
}
