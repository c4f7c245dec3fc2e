// The operators' queue, in which the request that will lose its last chance first comes first.
import time { Date }
import server/backend { Now, Staff, User }
import ./access { VisibleRequest }
import ./brief
import ./candidates { Entry }
import ./history
import ./prospects
import ./request_lists
import ./rows { Event }
import ./state { State }
import ./summaries { Summary }

// The last two have the ids of requests that call for something other than a try.
// `calling_for_a_look` has those for which someone should check the shelf, and `unanswered` those
// whose researcher is waiting for an answer.
pub data Queue {
  today: Date,
  requests: List<Summary>,
  calling_for_a_look: List<Text>,
  unanswered: List<Text>,
}

export query open(staff: Staff, db: State, now: Now) -> Queue {
  claim if staff.role >= 1 { succeeds }
  claim if succeeds { result.today == db.date_at(now) }

  // It has each open request once, with the last chance that the saved rows give it.
  claim if succeeds {
    result.requests.all_distinct(it => it.id) and every id: Text {
      result.requests.any(it => it.id == id) == brief.is_open(db, id)
    }
  }

  claim if succeeds {
    every it in result.requests { brief.is_true(db, it, result.today) }
  }

  claim if succeeds { brief.is_in_queue_order(result.requests) }

  claim if succeeds {
    every id: Text {
      result.calling_for_a_look.has(id) == brief.calls_for_a_look(db, id, result.today)
    }
  }

  (operator, shelf, today) = (User.of_staff(staff), db.shelf(), db.date_at(now))
  requests = request_lists.all_open(db, operator)
  lines = requests.map(request => line_of(db, request, shelf, today))

  // `line_of` speaks of one request, and the claims above of every id.
  prove every line in lines {
    line.calls_for_a_look == brief.calls_for_a_look(db, line.summary.id, today)
  }

  prove every id: Text {
    lines.any(line => line.summary.id == id) == brief.is_open(db, id)
  }

  Queue {
    today,
    requests: most_urgent_first(lines.map(line => line.summary)),
    calling_for_a_look: lines.filter(line => line.calls_for_a_look).map(line => line.summary.id),
    unanswered: requests
      .filter(request => is_unanswered(db, operator, request))
      .map(request => request.id),
  }
}

data Line { summary: Summary, calls_for_a_look: Bool }

fn line_of(db: State, request: VisibleRequest, shelf: [Entry], today: Date) -> Line {
  proved require request.is_saved_in(db) and brief.is_shelf(db, shelf)
  claim result.summary.id == request.id and brief.is_true(db, result.summary, today)
  claim result.calls_for_a_look == brief.calls_for_a_look(db, request.id, today)

  found = prospects.of(db, request, shelf, today)
  Line {
    summary: summaries.summary_of(db, request, found.candidates),
    calls_for_a_look: request.row.restore is none and not found.worth_a_look().is_empty(),
  }
}

fn is_unanswered(db: State, operator: User, request: VisibleRequest) -> Bool {
  latest = history.latest_event(db, operator, request.id, event => takes_a_turn(request, event))
  latest?.actor_id == request.researcher_id
}

// Says whether an event is the researcher's words, or shows that the desk has been to look. A
// backup is marked erased from another screen, so that shows nothing.
fn takes_a_turn(request: VisibleRequest, event: Event) -> Bool {
  if event.actor_id == request.researcher_id {
    event.what is :said(_) | :turned_down(_) | :turned_down_as(_, _)
  } else {
    event.what is not :erased(_)
  }
}

// Requests that have no candidate come last, since there's nothing to hurry for. Ties go to whoever
// asked first.
pub fn most_urgent_first(requests: [Summary]) -> List<Summary> {
  claim is_permutation(result, requests)
  claim brief.is_in_queue_order(result)

  requests.sorted_by(request => {
    (request.last_chance?.day_number() else Int.max_value(), request.filed_at)
  })
}
