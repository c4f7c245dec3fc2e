// How an operator marks all the backups that are due for erasure in one go.
import calls { Seen }
import time { Date }
import extra/text_order
import server/backend { Now, Staff, Tx, User }
import ./backups
import ./brief
import ./needs { Warning }
import ./rows { Backup, Erasure }
import ./state { State }

// What an operator goes by. `ids` has the backups that they'd mark, and `left_out` those that are
// due but that another operator has reserved. Both are in the order of their ids.
pub data DueFacts { ids: List<Text>, left_out: List<Text>, warning: Warning }

// The labels are in the order that the dialog gives them.
pub data DueList { today: Date, facts: DueFacts, labels: List<Text>, left_out_labels: List<Text> }

export query list(staff: Staff, db: State, now: Now) -> DueList {
  claim if succeeds { are_the_tab(db, result.facts, staff.id, db.date_at(now)) }
  claim if succeeds { result.labels.size == result.facts.ids.size }

  today = db.date_at(now)
  facts = facts_for(db, User.of_staff(staff), staff.id, today)
  DueList {
    today,
    labels: labels_of(db, facts.ids),
    left_out_labels: labels_of(db, facts.left_out),
    facts,
  }
}

// This does what `backups.mark_erased` would do for each, but only finds who needs them once.
export mutation mark_erased(staff: Staff, edit db: State, edit tx: Tx, seen: Seen<DueFacts>) {
  spec day = (old db).date_at((old tx).now)
  claim if succeeds { are_the_tab(old db, seen.value, tx.user_id, day) }
  claim if succeeds {
    has_marked(old db, db, seen.value.ids, Erasure { operator_id: tx.user_id, day })
  }

  // Whatever the caller sends, a backup whose erase date is still to come is left as it was.
  claim if succeeds {
    every id: Text {
      if (old db).backups.row(id) is some(was) and day < was.details.erases_on {
        db.backups.row(id) == was
      }
    }
  }

  claim if succeeds { brief.was_warned(old db, db, seen.value.warning, day) }

  (operator, today) = (User.of_staff(staff), db.date_at(tx.now))
  facts = facts_for(db, operator, tx.user_id, today)
  seen.check_unchanged(facts, message: has_changed)
  backups.tell_of_last_candidates(db, edit tx, operator, facts.warning)
  take_all_from_requests(edit db, edit tx, operator, earliest_first(db, facts.ids))
  mark_each(edit db, facts.ids, Erasure { operator_id: tx.user_id, day: today })
  proof needs.warning_is_enough(old db, db, facts.warning, id => facts.ids.has(id), today)
}

// Tells each request of these backups in turn, and ends their reservations.
fn take_all_from_requests(edit db: State, edit tx: Tx, operator: User, ids: [Text]) {
  claim if succeeds { db.has_only_let_go(old db, tx.user_id) }
  claim every key: (Text, Text) {
    if not ids.has(key.0) { db.reservations.row(key) == (old db).reservations.row(key) }
  }

  claim if succeeds {
    every key: (Text, Text) {
      if ids.has(key.0) and brief.would_fit(old db, key.1, key.0) {
        db.reservations.row(key) is none
      }
    }
  }

  needed = needs.by_backup(db, operator, db.date_at(tx.now))
  for done, id in ids {
    invariant db.has_only_let_go(old db, tx.user_id)
    invariant every key: (Text, Text) {
      if not ids.has(key.0) { db.reservations.row(key) == (old db).reservations.row(key) }
    }

    invariant every key: (Text, Text) {
      if ids[..done].has(key.0) and brief.would_fit(old db, key.1, key.0) {
        db.reservations.row(key) is none
      }
    }

    backups.take_from_requests(edit db, edit tx, operator, id, needed.get(id) else [])
  }
}

fn mark_each(edit db: State, ids: [Text], erasure: Erasure) {
  claim if succeeds { has_marked(old db, db, ids, erasure) }
  claim identical(db, State { ..old db, backups: db.backups })

  for done, id in ids {
    invariant has_marked(old db, db, ids[..done], erasure)

    db.backups.put(id, Backup { ..backups.find(db, id), erasure })
  }
}

// Says whether these are the backups that are due, each once, with just those left out that someone
// else has reserved.
spec fn are_the_tab(db: State, facts: DueFacts, operator_id: Text, today: Date) -> Bool {
  facts.ids.all_distinct(id => id) and every id: Text {
    is_anothers = brief.is_reserved_by_another(db, id, operator_id)
    facts.ids.has(id) == (brief.is_due(db, id, today) and not is_anothers)
      and facts.left_out.has(id) == (brief.is_due(db, id, today) and is_anothers)
  }
}

// Says whether these backups have been given this erasure, and nothing else about any has changed.
spec fn has_marked(before: State, after: State, ids: [Text], erasure: Erasure) -> Bool {
  every id: Text {
    if ids.has(id) {
      before.backups.row(id) is some(was) and after.backups.row(id) == Backup { ..was, erasure }
    } else {
      identical(after.backups.row(id), before.backups.row(id))
    }
  }
}

const has_changed = "The due backups, or who needs them, have changed since you looked. None was marked, so look again."

// The proofs can't tell that `operator_id` is the operator's own, so each export passes it.
fn facts_for(db: State, operator: User, operator_id: Text, today: Date) -> DueFacts {
  claim if succeeds { are_the_tab(db, result, operator_id, today) }
  claim if succeeds {
    result.warning.tells_all(db, id => result.ids.has(id), today)
  }

  due = due_ids(db, today)
  ids = due.filter(id => db.reservation_by_another(id, operator_id) is none)
  DueFacts {
    left_out: due.filter(id => db.reservation_by_another(id, operator_id) is not none),
    warning: needs.warning_for_all(db, operator, Set.of(ids), today),
    ids,
  }
}

fn due_ids(db: State, today: Date) -> List<Text> {
  claim result.all_distinct(id => id)
  claim every id: Text { result.has(id) == brief.is_due(db, id, today) }

  db.shelf().filter(entry => entry.backup.details.erases_on <= today).map(entry => entry.id)
}

fn labels_of(db: State, ids: [Text]) -> List<Text> {
  earliest_first(db, ids).map(id => Text(backups.find(db, id).details.label))
}

// Ties go by label, as the table sorts those.
fn earliest_first(db: State, ids: [Text]) -> List<Text> {
  claim if succeeds {
    result.size == ids.size and every id: Text { result.has(id) == ids.has(id) }
  }

  keyed = ids.map(id => {
    details = backups.find(db, id).details
    (details.erases_on, text_order.sort_key(details.label), id)
  })

  keyed.sorted().map(it => it.2)
}
