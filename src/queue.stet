// The operators' queue, in which the request that will lose its last chance first comes first.
import time { Date }
import server/backend { Now, Staff, User }
import ./access { Ticket }
import ./brief
import ./rows { Event }
import ./state { State }
import ./summaries { Summary }

// The last two have the ids of requests that call for something other than a try. `worth_a_look`
// has those that an expired backup would fit, and `unanswered` those whose researcher is waiting
// for an answer.
pub data Queue {
  today: Date,
  requests: List<Summary>,
  worth_a_look: List<Text>,
  unanswered: List<Text>,
}

export query open(staff: Staff, db: State, now: Now) -> Queue {
  claim if staff.role >= 1 { succeeds }
  claim if succeeds { result.today == db.date_at(now) }

  // It has each open request once, with the last chance that the saved rows give it.
  claim if succeeds {
    result.requests.all_distinct(it => it.id) and every id: Text {
      result.requests.any(it => it.id == id) == brief.is_open(db, id)
    }
  }

  claim if succeeds {
    every it in result.requests { brief.is_true(db, it, result.today) }
  }

  claim if succeeds { brief.is_in_queue_order(result.requests) }

  (operator, shelf, today) = (User.of_staff(staff), db.shelf(), db.date_at(now))
  tickets = access.all_tickets(db, operator)
  with_expired = tickets.filter(ticket => {
    not db.search_for(ticket.id, ticket.request.details).expired(shelf, today).is_empty()
  })

  Queue {
    today,
    requests: most_urgent_first(summaries.list_of(db, tickets, today).requests),
    worth_a_look: with_expired.map(ticket => ticket.id),
    unanswered: tickets
      .filter(ticket => is_unanswered(db, operator, ticket))
      .map(ticket => ticket.id),
  }
}

fn is_unanswered(db: State, operator: User, ticket: Ticket) -> Bool {
  latest = access.latest_event(db, operator, ticket.id, event => takes_a_turn(ticket, event))
  latest?.actor_id == ticket.researcher_id
}

// Says whether an event is the researcher's words, or shows that the desk has been to look. A
// backup is marked erased from another screen, so that shows nothing.
fn takes_a_turn(ticket: Ticket, event: Event) -> Bool {
  if event.actor_id == ticket.researcher_id {
    event.what is :said(_) | :turned_down(_) | :turned_down_as(_, _)
  } else {
    event.what is not :erased(_)
  }
}

// This doesn't take the time, so that an open screen only asks again when something has changed.
export query ended(staff: Staff, db: State) -> List<Summary> {
  tickets = access.all_tickets(db, User.of_staff(staff), is_open: false)
  tickets.map(ticket => summaries.summary_of(db, ticket, []))
}

// Requests that have no candidate come last, since there's nothing to hurry for. Ties go to whoever
// asked first.
pub fn most_urgent_first(requests: [Summary]) -> List<Summary> {
  claim is_permutation(result, requests)
  claim brief.is_in_queue_order(result)

  requests.sorted_by(request => {
    (request.last_chance?.day_number() else Int.max_value(), request.filed_at)
  })
}
