// An operator reserves a candidate to say that they'll try it, and to keep it from being erased.
import calls { Seen }
import time { Date }
import server/backend { Staff, Tx, User }
import ./access { VisibleRequest }
import ./account
import ./backups
import ./brief
import ./candidates { Standing }
import ./history
import ./rows { Reservation }
import ./state { State }

export mutation reserve(staff: Staff, edit db: State, edit tx: Tx, id: Text, backup_id: Text) {
  request = access.open_request(db, User.of_staff(staff), id)
  check_is_candidate(db, request, backup_id, db.date_at(tx.now))
  if holder_name(db, backup_id, id) is some(name) {
    fail calls.invalid("{name} has already reserved that backup for this request.")
  }

  db.reservations.insert((backup_id, id), Reservation { operator_id: tx.user_id })
  history.record(edit db, edit tx, request, :reserved(backups.find(db, backup_id).details.label))
}

// `holder` is the name of the operator whose reservation the caller saw.
export mutation release(
  staff: Staff,
  edit db: State,
  edit tx: Tx,
  id: Text,
  backup_id: Text,
  holder: Seen<Text?>,
) {
  request = access.request(db, User.of_staff(staff), id)
  holder_now = holder_name(db, backup_id, id) else return
  holder.check_unchanged(holder_now)
  end(edit db, edit tx, request, backup_id)
}

// Ends those of a request's reservations that aren't for a candidate, now that it has been
// corrected or has ended.
pub fn end_unfit(edit db: State, edit tx: Tx, request: VisibleRequest, today: Date) {
  proved require db.requests.row(request.id)?.owner == request.researcher_id
  proved require brief.request(db, request.id) == request.row
  claim if succeeds { db.has_only_let_go(old db, tx.user_id) }
  claim if succeeds { were_free_to_end(old db, db, tx, request) }
  claim if succeeds { tells_only_of_releases(old db, db, request.id) }
  claim if succeeds {
    every backup_id: Text {
      if db.reservations.row((backup_id, request.id)) is not none {
        brief.would_fit(db, request.id, backup_id)
      }
    }
  }

  backup_ids = db.reserved_for(request.id)
  for done, backup_id in backup_ids {
    invariant every i in 0..done {
      db.reservations.row((backup_ids[i], request.id)) is none
        or brief.would_fit(db, request.id, backup_ids[i])
    }

    invariant db.has_only_let_go(old db, tx.user_id)
    invariant were_free_to_end(old db, db, tx, request)
    invariant tells_only_of_releases(old db, db, request.id)

    standing = db.standing(request.id, request.row.details, backup_id, today)
    if request.row.ending is not none or standing != some(:candidate) {
      end(edit db, edit tx, request, backup_id)
    }
  }
}

// Says whether each reservation that has ended was this request's, and the caller's to end.
spec fn were_free_to_end(before: State, after: State, tx: Tx, request: VisibleRequest) -> Bool {
  every key: (Text, Text) {
    if before.reservations.row(key) is some(held) and after.reservations.row(key) is none {
      key.1 == request.id and access.may_release(tx.user_id, tx.role, request, held)
    }
  }
}

spec fn tells_only_of_releases(before: State, after: State, id: Text) -> Bool {
  every key: (Text, Text) {
    if before.history.row(key) is none and after.event(key) is some(event) {
      key.0 == id and event.what is :released(_)
    }
  }
}

// Ends a reservation, and says so in the request's history. Closing a request comes through here
// too, so that it's no way around another operator's reservation.
fn end(edit db: State, edit tx: Tx, request: VisibleRequest, backup_id: Str) {
  reservation = db.reservations.get((backup_id, request.id)) else return
  label = backups.find(db, backup_id).details.label
  if not access.may_release(tx.user_id, tx.role, request, reservation) {
    name = account.name_of(db, reservation.operator_id)
    fail calls.forbidden("{name} has reserved {label}, and only they or an admin can release it.")
  }

  db.reservations.remove((backup_id, request.id))
  history.record(edit db, edit tx, request, :released(label))
}

pub fn holder_name(db: State, backup_id: Str, request_id: Str) -> Text? {
  db.reservations.get((backup_id, request_id)).map(it => account.name_of(db, it.operator_id))
}

pub fn check_is_candidate(db: State, request: VisibleRequest, backup_id: Str, today: Date) {
  standing = db.standing(request.id, request.row.details, backup_id, today)
    else fail calls.not_found("That backup has been removed from the list.")
  if objection(standing) is some(reason) { fail calls.invalid(reason) }
}

table objection(standing: Standing) -> Str? {
  :candidate  => none
  :tried      => "That backup has already been tried for this request."
  :other_area => "That backup doesn't cover this request's storage area."
  :too_early  => "That backup was taken before the folder's last change."
  :too_late   => "That backup was taken after the damage was noticed."
  :erased     => "That backup has been marked erased."
  :overdue    => "That backup is past its erase date. If it's still there, move that date first."
}
