// How a request ends. Its researcher confirms the result, whether that's a copy or a loss.
import calls { Seen }
import server/backend { Tx, User }
import ./access { RequestAction, Ticket }
import ./history
import ./notices
import ./quotas
import ./reservations
import ./rows { Complaint, Ending, Message, Note }
import ./state { State }
import ./summaries { Situation }

export mutation confirm(user: User, edit db: State, edit tx: Tx, seen: Seen<Situation>) {
  ticket = decide(db, user, tx, seen, :confirm)
  history.record(edit db, edit tx, ticket, :confirmed)
  finish(edit db, edit tx, ticket, :recovered)
}

// The request goes back in the queue, and the backup stays tried.
export mutation turn_down(
  user: User,
  edit db: State,
  edit tx: Tx,
  seen: Seen<Situation>,
  complaint: Complaint,
  reason: Message,
) {
  var ticket = decide(db, user, tx, seen, :turn_down)
  restore = ticket.request.restore.take() else panic("only a copy that's waiting is turned down")
  _ = db.tries.update((ticket.id, restore.backup_id), made => made.complaint = complaint)
  ticket.save(edit db)
  history.record(edit db, edit tx, ticket, :turned_down_as(complaint, reason))
}

export mutation accept_loss(user: User, edit db: State, edit tx: Tx, seen: Seen<Situation>) {
  ticket = decide(db, user, tx, seen, :accept_loss)
  history.record(edit db, edit tx, ticket, :accepted_loss)
  finish(edit db, edit tx, ticket, :lost)
}

// Ends a request with no result, as when the folder turns up or its researcher never answers.
export mutation close(
  user: User,
  edit db: State,
  edit tx: Tx,
  seen: Seen<Situation>,
  reason: Note,
) {
  ticket = decide(db, user, tx, seen, :close)
  if reason.is_blank() and not access.is_researcher_of(user, ticket) {
    fail calls.invalid("Tell the researcher why.", field: "reason")
  }

  history.record(edit db, edit tx, ticket, :closed(reason))
  notices.tell_researcher(edit tx, ticket, :closed)
  finish(edit db, edit tx, ticket, :closed)
}

export mutation reopen(user: User, edit db: State, edit tx: Tx, seen: Seen<Situation>) {
  var ticket = decide(db, user, tx, seen, :reopen)
  quotas.check_may_open(db, tx)
  ticket.request.ending = none
  ticket.save(edit db)
  history.record(edit db, edit tx, ticket, :reopened)
}

// Returns the request, if the user may do this to it and it's still as they saw it.
fn decide(db: State, user: User, tx: Tx, seen: Seen<Situation>, action: RequestAction) -> Ticket {
  ticket = access.ticket(db, user, seen.value.id)
  situation = summaries.situation_of(db, ticket, db.date_at(tx.now))
  access.permit(user, ticket, situation.stage, action)
  seen.check_unchanged(situation)
  ticket
}

fn finish(edit db: State, edit tx: Tx, take ticket: Ticket, ending: Ending) {
  ticket.request.ending = ending
  ticket.save(edit db)
  reservations.end_unfit(edit db, edit tx, ticket, db.date_at(tx.now))
}
