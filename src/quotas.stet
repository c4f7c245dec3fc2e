// How much one researcher may store. Anyone can join, nothing that they write is ever deleted, and
// the operators' screens go through every open request. Operators have no quota.
import calls
import time
import server/backend { Tx }
import ./roles
import ./state { State }

pub const max_open_requests = 50
pub const max_events_in_a_day = 300

// Call this before a request is added or reopened.
pub fn check_may_open(db: State, tx: Tx) {
  if roles.is_operator(tx.role) { return }
  if db.requests.count_by(it => it.open_for, tx.user_id) >= max_open_requests {
    fail calls.invalid(
      "You have {max_open_requests} requests open, which is the most. Close one, or correct one to ask for a folder higher up."
    )
  }

  check_may_write(db, tx)
}

// Answering a copy and ending a request don't call this, so a researcher can always do those.
pub fn check_may_write(db: State, tx: Tx) {
  if roles.is_operator(tx.role) { return }
  if db.history.count_by(it => it.made, (tx.user_id, time.date(tx.now))) >= max_events_in_a_day {
    fail calls.invalid(
      "That's more than the desk takes from one person in a day. Try again tomorrow."
    )
  }
}
