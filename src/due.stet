// How an operator marks all the backups that are due for erasure in one go.
import calls { Seen }
import time { Date }
import extra/text_order
import server/backend { Now, Staff, Tx, User }
import ./backups
import ./candidates { Entry }
import ./needs { Warning }
import ./rows { Backup, Erasure }
import ./state { State }

// What an operator goes by. `ids` has the backups that they'd mark, and `left_out` those that are
// due but that another operator has reserved. Both are in the order of their ids.
pub data DueFacts { ids: List<Text>, left_out: List<Text>, warning: Warning }

// The labels are in the order that the dialog gives them.
pub data DueList { today: Date, facts: DueFacts, labels: List<Text>, left_out_labels: List<Text> }

export query list(staff: Staff, db: State, now: Now) -> DueList {
  today = db.date_at(now)
  facts = facts_for(db, User.of_staff(staff), today)
  DueList {
    today,
    labels: labels_of(db, facts.ids),
    left_out_labels: labels_of(db, facts.left_out),
    facts,
  }
}

// This does what `backups.mark_erased` would do for each, but only finds who needs them once.
export mutation mark_erased(staff: Staff, edit db: State, edit tx: Tx, seen: Seen<DueFacts>) {
  (operator, today) = (User.of_staff(staff), db.date_at(tx.now))
  facts = facts_for(db, operator, today)
  seen.check_unchanged(facts, message: has_changed)
  backups.tell_of_last_candidates(db, edit tx, operator, facts.warning)
  needed = needs.by_backup(db, operator, today)
  for id in earliest_first(db, facts.ids) {
    backups.take_from_requests(edit db, edit tx, operator, id, needed.get(id) else [])
  }

  erasure = Erasure { operator_id: tx.user_id, day: today }
  for id in facts.ids {
    db.backups.put(id, Backup { ..backups.find(db, id), erasure })
  }
}

const has_changed = "The due backups, or who needs them, have changed since you looked. None was marked, so look again."

fn facts_for(db: State, operator: User, today: Date) -> DueFacts {
  due = db.shelf().filter(entry => entry.backup.details.erases_on <= today).map(entry => entry.id)
  ids = due.filter(id => db.reservation_by_another(id, operator.id) is none)
  DueFacts {
    left_out: due.filter(id => db.reservation_by_another(id, operator.id) is not none),
    warning: needs.warning_for_all(db, operator, Set.of(ids), today),
    ids,
  }
}

fn labels_of(db: State, ids: [Text]) -> List<Text> {
  earliest_first(db, ids).map(id => Text(backups.find(db, id).details.label))
}

// Ties go by label, as the table sorts those.
fn earliest_first(db: State, ids: [Text]) -> List<Text> {
  keyed = ids.map(id => {
    details = backups.find(db, id).details
    (details.erases_on, text_order.sort_key(details.label), id)
  })

  keyed.sorted().map(it => it.2)
}
