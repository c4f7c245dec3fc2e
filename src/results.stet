// How a request ends. Its researcher confirms the result, whether that's a copy or a loss.
import calls { Seen }
import server/backend { Tx, User }
import ./access { RequestAction, VisibleRequest }
import ./history
import ./notices
import ./quotas
import ./reservations
import ./rows { Complaint, Ending, Message, Note }
import ./state { State }
import ./summaries { Situation }

export mutation confirm(user: User, edit db: State, edit tx: Tx, seen: Seen<Situation>) {
  request = decide(db, user, tx, seen, :confirm)
  history.record(edit db, edit tx, request, :confirmed)
  finish(edit db, edit tx, request, :recovered)
}

// The request goes back in the queue, and the backup stays tried.
export mutation turn_down(
  user: User,
  edit db: State,
  edit tx: Tx,
  seen: Seen<Situation>,
  complaint: Complaint,
  reason: Message,
) {
  var request = decide(db, user, tx, seen, :turn_down)
  restore = request.row.restore.take() else panic("only a copy that's waiting is turned down")
  _ = db.tries.update((request.id, restore.backup_id), made => made.complaint = complaint)
  request.save(edit db)
  history.record(edit db, edit tx, request, :turned_down_as(complaint, reason))
}

export mutation accept_loss(user: User, edit db: State, edit tx: Tx, seen: Seen<Situation>) {
  request = decide(db, user, tx, seen, :accept_loss)
  history.record(edit db, edit tx, request, :accepted_loss)
  finish(edit db, edit tx, request, :lost)
}

// Ends a request with no result, as when the folder turns up or its researcher never answers.
export mutation close(
  user: User,
  edit db: State,
  edit tx: Tx,
  seen: Seen<Situation>,
  reason: Note,
) {
  request = decide(db, user, tx, seen, :close)
  if reason.is_blank() and not access.is_researcher_of(user, request) {
    fail calls.invalid("Tell the researcher why.", field: "reason")
  }

  history.record(edit db, edit tx, request, :closed(reason))
  notices.tell_researcher(edit tx, request, :closed)
  finish(edit db, edit tx, request, :closed)
}

export mutation reopen(user: User, edit db: State, edit tx: Tx, seen: Seen<Situation>) {
  var request = decide(db, user, tx, seen, :reopen)
  quotas.check_may_open(db, tx)
  request.row.ending = none
  request.save(edit db)
  history.record(edit db, edit tx, request, :reopened)
}

// Returns the request, if the user may do this to it and it's still as they saw it.
fn decide(
  db: State,
  user: User,
  tx: Tx,
  seen: Seen<Situation>,
  action: RequestAction,
) -> VisibleRequest {
  request = access.request(db, user, seen.value.id)
  situation = summaries.situation_of(db, request, db.date_at(tx.now))
  access.permit(user, request, situation.stage, action)
  seen.check_unchanged(situation)
  request
}

fn finish(edit db: State, edit tx: Tx, take request: VisibleRequest, ending: Ending) {
  request.row.ending = ending
  request.save(edit db)
  reservations.end_unfit(edit db, edit tx, request, db.date_at(tx.now))
}
