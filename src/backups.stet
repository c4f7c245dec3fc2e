// How operators add backups, correct them and mark them erased.
import calls { Edit, Seen }
import time { Date }
import unicode
import server/backend { Now, Staff, Tx, User }
import ./access
import ./account
import ./areas
import ./reservations
import ./rows { Backup, BackupDetails, Erasure }
import ./state { State }

// What an operator goes by when they erase or remove a backup.
pub data BackupFacts { id: Text, details: BackupDetails, is_erased: Bool }

pub data ListedBackup {
  facts: BackupFacts,
  area_names: List<Text>,
  erased_by: Text?,
  erased_on: Date?,
}

pub data BackupList { today: Date, backups: List<ListedBackup> }

// Gives either the backups that are marked erased, or the rest.
export query list(_: Staff, db: State, now: Now, is_erased: Bool) -> BackupList {
  found = db.backups.all_with_key(it => it.is_erased, is_erased).to_list()
  BackupList {
    today: db.date_at(now),
    backups: found.map(((id, backup)) => ListedBackup {
      facts: facts_of(id, backup),
      area_names: backup.details.area_ids.map(area_id => areas.name_of(db, area_id)),
      erased_by: backup.erasure.map(erasure => account.name_of(db, erasure.operator_id)),
      erased_on: backup.erasure?.day,
    }),
  }
}

export mutation add(_: Staff, edit db: State, edit tx: Tx, details: BackupDetails) -> Text {
  id = tx.new_id()
  check_details(db, id, details, db.date_at(tx.now))
  db.backups.insert(id, Backup { details })
  id
}

export mutation update(
  _: Staff,
  edit db: State,
  edit tx: Tx,
  id: Text,
  change: Edit<BackupDetails>,
) -> BackupDetails {
  saved = find(db, id)
  if saved.erasure is not none { fail calls.invalid("That backup has been marked erased.") }
  details = change.over(saved.details)
  holds_the_same =
    details.taken_on == saved.details.taken_on and details.area_ids == saved.details.area_ids
  if db.is_reserved(id) and not holds_the_same {
    fail calls.invalid(
      "That backup is reserved, so its storage areas and the day it was taken can't change."
    )
  }

  check_details(db, id, details, db.date_at(tx.now))
  db.backups.put(id, Backup { details })
  details
}

export mutation mark_erased(staff: Staff, edit db: State, edit tx: Tx, seen: Seen<BackupFacts>) {
  id = seen.value.id
  saved = find(db, id)
  if saved.erasure is not none { fail calls.invalid("That backup is already marked erased.") }
  if db.reservation_by_another(id, tx.user_id) is some(reservation) {
    name = account.name_of(db, reservation.operator_id)
    fail calls.forbidden("{name} has reserved that backup, so nobody else can mark it erased.")
  }

  seen.check_unchanged(facts_of(id, saved))
  for (_, request_id) in db.reservations.keys_in(:under(id)) {
    reservations.end(edit db, edit tx, access.ticket(db, User.of_staff(staff), request_id), id)
  }

  erasure = Erasure { operator_id: staff.id, day: db.date_at(tx.now) }
  db.backups.put(id, Backup { ..saved, erasure })
}

// This is for a backup that was marked erased by mistake.
export mutation put_back(_: Staff, edit db: State, seen: Seen<BackupFacts>) {
  id = seen.value.id
  saved = find(db, id)
  seen.check_unchanged(facts_of(id, saved))
  check_label_is_free(db, id, saved.details.label)
  db.backups.put(id, Backup { ..saved, erasure: none })
}

// This is for a backup that was listed by mistake.
export mutation remove(_: Staff, edit db: State, seen: Seen<BackupFacts>) {
  id = seen.value.id
  if db.is_reserved(id) {
    fail calls.invalid("That backup is reserved, so it can't be removed.")
  }

  seen.check_unchanged(facts_of(id, find(db, id)))
  db.backups.remove(id)
}

pub fn find(db: State, id: Str) -> Backup {
  db.backups.get(id) else fail calls.not_found("That backup has been removed from the list.")
}

fn facts_of(id: Str, backup: Backup) -> BackupFacts {
  BackupFacts { id, details: backup.details, is_erased: backup.erasure is not none }
}

fn check_details(db: State, id: Str, details: BackupDetails, today: Date) {
  check_label_is_free(db, id, details.label)
  if details.taken_on > today {
    fail calls.invalid("List a backup once it has been taken.", field: "taken_on")
  }

  if not details.area_ids.all(area_id => db.areas.has(area_id)) {
    fail calls.invalid("One of those storage areas has been removed.")
  }

  if Set.of(details.area_ids).size < details.area_ids.size {
    fail calls.invalid("Choose each storage area only once.")
  }
}

fn check_label_is_free(db: State, id: Str, label: Str) {
  (holder, _) = db.backups.find(it => it.label, unicode.name_key(label)) else return
  if holder != id {
    fail calls.invalid("Another backup that isn't erased has that label.", field: "label")
  }
}
