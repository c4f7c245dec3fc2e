// Proves that what a researcher is sent doesn't depend on other people's requests. Nothing calls
// this code. A proof can't tell that a walk finds the same rows once its table has changed, so the
// replies that aren't here are only tested, in privacy.tests.
import time { Date }
import server/backend { Now, User }
import server/private_rows { Private }
import ./brief
import ./findings
import ./history
import ./requests
import ./rows { Event, Request }
import ./state { State }

type Outcome<T, E> = replied(T) | refused(E)

// A refusal can give a secret away too, so it's compared like any other reply.
fn outcome_of<T, E>(f: fn() -> T fails E) -> Outcome<T, E> {
  :replied(f() catch refusal { return :refused(refusal) })
}

// This doesn't ask access.stet, or a mistake there would change the rule along with the code.
fn is_outsider(db: State, user: User, id: Str) -> Bool {
  user.role < 1 and db.requests.get(id)?.owner != user.id
}

// Adding or changing someone else's request makes no difference to a request's screen or its
// history, whichever id is asked for.
pub fn hides_requests(
  edit db: State,
  user: User,
  now: Now,
  asked: Text,
  before: Text?,
  id: Text,
  row: Private<Request>,
) -> ProofOnly<Bool> fails nothing {
  claim result

  if not is_outsider(db, user, id) or row.owner == user.id { return proof_only(true) }
  shown = outcome_of(() => requests.one(user, db, now, asked))
  events = outcome_of(() => history.list(user, db, asked, before))
  db.requests.put(id, row)
  shown_after = outcome_of(() => requests.one(user, db, now, asked))
  events_after = outcome_of(() => history.list(user, db, asked, before))
  proof_only(identical(shown, shown_after) and identical(events, events_after))
}

// An event or a message makes no difference to a request's screen, its findings or the list of
// one's own requests.
pub fn hides_events(
  edit db: State,
  user: User,
  now: Now,
  asked: Text,
  page: Int,
  key: (Text, Text),
  row: Private<Event>,
) -> ProofOnly<Bool> fails nothing {
  claim result

  if not is_outsider(db, user, key.0) { return proof_only(true) }
  shown = outcome_of(() => requests.one(user, db, now, asked))
  found = outcome_of(() => findings.for_request(user, db, now, asked))
  listed = outcome_of(() => requests.mine(user, db, now, page))
  db.history.put(key, row)
  shown_after = outcome_of(() => requests.one(user, db, now, asked))
  found_after = outcome_of(() => findings.for_request(user, db, now, asked))
  listed_after = outcome_of(() => requests.mine(user, db, now, page))
  proof_only(
    identical(shown, shown_after)
      and identical(found, found_after)
      and identical(listed, listed_after)
  )
}

// The routes send just the candidates that brief.stet gives. All that those take from other
// requests is whether a backup that's past its erase date is reserved.
pub proof fn only_an_overdue_reservation_shows(db: State, other: State, id: Text, today: Date) {
  require identical(db.backups, other.backups) and brief.request(db, id) == brief.request(other, id)
  require every backup_id: Text {
    db.tries.row((id, backup_id)) == other.tries.row((id, backup_id))
  }

  require every backup_id: Text {
    if db.backups.row(backup_id) is some(backup) and backup.details.erases_on < today {
      brief.is_reserved(db, backup_id) == brief.is_reserved(other, backup_id)
    }
  }

  claim every backup_id: Text {
    brief.is_candidate(db, id, backup_id, today) == brief.is_candidate(other, id, backup_id, today)
  }
}
