// The operators' queue, in which the request that will lose its last chance first comes first.
import time { Date }
import server/backend { Now, Staff, User }
import ./access { VisibleRequest }
import ./brief
import ./candidates { Entry }
import ./history
import ./request_lists
import ./rows { Event }
import ./state { State }
import ./summaries { Summary }

// The last two have the ids of requests that call for something other than a try.
// `calling_for_a_look` has those for which someone should check the shelf, and `unanswered` those
// whose researcher is waiting for an answer.
pub data Queue {
  today: Date,
  requests: List<Summary>,
  calling_for_a_look: List<Text>,
  unanswered: List<Text>,
}

export query open(staff: Staff, db: State, now: Now) -> Queue {
  claim if staff.role >= 1 { succeeds }
  claim if succeeds { result.today == db.date_at(now) }

  // It has each open request once, with the last chance that the saved rows give it.
  claim if succeeds {
    result.requests.all_distinct(it => it.id) and every id: Text {
      result.requests.any(it => it.id == id) == brief.is_open(db, id)
    }
  }

  claim if succeeds {
    every it in result.requests { brief.is_true(db, it, result.today) }
  }

  claim if succeeds { brief.is_in_queue_order(result.requests) }

  claim if succeeds {
    every id: Text {
      result.calling_for_a_look.has(id) == brief.calls_for_a_look(db, id, result.today)
    }
  }

  (operator, shelf, today) = (User.of_staff(staff), db.shelf(), db.date_at(now))
  requests = request_lists.all_open(db, operator)
  Queue {
    today,
    requests: most_urgent_first(summaries.list_of(db, requests, today).requests),
    calling_for_a_look: calling_for_a_look(db, requests, shelf, today),
    unanswered: requests
      .filter(request => is_unanswered(db, operator, request))
      .map(request => request.id),
  }
}

fn calling_for_a_look(
  db: State,
  requests: [VisibleRequest],
  shelf: [Entry],
  today: Date,
) -> List<Text> {
  proved require brief.is_shelf(db, shelf) and every it in requests { it.is_saved_in(db) }
  claim every id in result { brief.calls_for_a_look(db, id, today) }
  claim every it in requests {
    if brief.calls_for_a_look(db, it.id, today) { result.has(it.id) }
  }

  var ids = List<Text>()
  for done, request in requests {
    invariant every id in ids { brief.calls_for_a_look(db, id, today) }
    invariant every i in 0..done {
      if brief.calls_for_a_look(db, requests[i].id, today) { ids.has(requests[i].id) }
    }

    if request.row.restore is not none { continue }
    if not summaries.worth_a_look(db, request, shelf, today).is_empty() { ids.push(request.id) }
  }

  ids
}

fn is_unanswered(db: State, operator: User, request: VisibleRequest) -> Bool {
  latest = history.latest_event(db, operator, request.id, event => takes_a_turn(request, event))
  latest?.actor_id == request.researcher_id
}

// Says whether an event is the researcher's words, or shows that the desk has been to look. A
// backup is marked erased from another screen, so that shows nothing.
fn takes_a_turn(request: VisibleRequest, event: Event) -> Bool {
  if event.actor_id == request.researcher_id {
    event.what is :said(_) | :turned_down(_) | :turned_down_as(_, _)
  } else {
    event.what is not :erased(_)
  }
}

// Requests that have no candidate come last, since there's nothing to hurry for. Ties go to whoever
// asked first.
pub fn most_urgent_first(requests: [Summary]) -> List<Summary> {
  claim is_permutation(result, requests)
  claim brief.is_in_queue_order(result)

  requests.sorted_by(request => {
    (request.last_chance?.day_number() else Int.max_value(), request.filed_at)
  })
}
