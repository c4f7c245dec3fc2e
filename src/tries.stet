// An operator records what they found in a candidate.
import calls { Seen }
import server/backend { Staff, Tx, User }
import ./access { VisibleRequest }
import ./account
import ./backups
import ./brief
import ./history
import ./notices
import ./reservations
import ./rows { Note, Outcome, RequestDetails, Restore, Try }
import ./state { State }
import ./summaries

// `looked_for` is the request as the operator saw it. If its path has been corrected since, they
// may have looked in the wrong place.
export mutation record(
  staff: Staff,
  edit db: State,
  edit tx: Tx,
  id: Text,
  backup_id: Text,
  looked_for: Seen<RequestDetails>,
  outcome: Outcome,
  note: Note,
) {
  claim if succeeds {
    outcome is not :damaged and brief.try_counts(db, id, backup_id)
  }

  var request = access.open_request(db, User.of_staff(staff), id)
  reservations.check_is_candidate(db, request, backup_id, db.date_at(tx.now))
  check_is_free_to_try(db, request, backup_id, tx.user_id)
  looked_for.check_unchanged(request.row.details)
  if outcome is :damaged {
    fail calls.invalid(
      "Say whether the folder was spoiled or the backup was unreadable.",
      field: "outcome",
    )
  }

  if outcome is :good {
    if note.is_blank() {
      fail calls.invalid("Tell the researcher where to find the copy.", field: "note")
    }

    request.row.restore = Restore { backup_id, note }
    request.save(edit db)
  }

  made = Try { outcome, operator_id: tx.user_id, looked_in: request.place() }
  db.tries.insert((id, backup_id), made)
  db.reservations.remove((backup_id, id))
  label = backups.find(db, backup_id).details.label
  history.record(edit db, edit tx, request, :tried(label, outcome, note))
  match summaries.situation_of(db, request, db.date_at(tx.now)).stage {
    :to_confirm => notices.tell_researcher(edit tx, request, :copy_ready)
    :nothing_left => notices.tell_researcher(edit tx, request, :nothing_left)
    else => {}
  }
}

// Takes back a try that was recorded by mistake, or that looked for the wrong path. Without this,
// one slip would hide a good copy for ever.
export mutation undo(
  staff: Staff,
  edit db: State,
  edit tx: Tx,
  id: Text,
  backup_id: Text,
  outcome: Seen<Outcome>,
) {
  var request = access.open_request(db, User.of_staff(staff), id)
  saved = db.tries.get((id, backup_id)) else return
  outcome.check_unchanged(saved.outcome)
  if request.row.restore?.backup_id == backup_id {
    request.row.restore = none
    request.save(edit db)
  }

  db.tries.remove((id, backup_id))
  history.record(edit db, edit tx, request, :undid_try(backups.find(db, backup_id).details.label))
}

fn check_is_free_to_try(db: State, request: VisibleRequest, backup_id: Str, operator_id: Str) {
  if request.row.restore is not none {
    fail calls.invalid("A good copy is already waiting for the researcher's answer.")
  }

  holder_id = db.reservations.get((backup_id, request.id))?.operator_id else return
  if holder_id != operator_id {
    name = account.name_of(db, holder_id)
    fail calls.forbidden("{name} has reserved that backup for this request, so the try is theirs.")
  }
}
