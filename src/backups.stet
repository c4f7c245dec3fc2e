// How operators add backups, correct them and mark them erased.
import calls { Edit, Seen }
import time { Date }
import unicode
import server/backend { Now, Staff, Tx, User }
import ./access
import ./account
import ./areas
import ./brief
import ./costs { Cost }
import ./history
import ./needs { Warning }
import ./notices
import ./prospects
import ./request_lists
import ./reservations
import ./rows { Backup, BackupDetails, Erasure }
import ./state { State }

// What an operator goes by when they erase or remove a backup.
pub data BackupFacts { id: Text, details: BackupDetails, is_erased: Bool, warning: Warning }

// A request that could use a backup, with what losing that would do to its last chance. There's one
// of these for each backup that fits each request, so it holds nothing that a researcher has typed.
pub data Need { key request_id: Text, is_last: Bool, falls_back_to: Date?, reserved_by: Text? }

pub data ListedBackup {
  facts: BackupFacts,
  area_names: List<Text>,
  erased_by: Text?,
  erased_on: Date?,
  needed_by: List<Need>,
  may_erase: Bool,
}

// `is_erased` says which list this is. `folders` has each open request's path, by its id.
pub data BackupList {
  is_erased: Bool,
  today: Date,
  backups: List<ListedBackup>,
  folders: Map<Text, Text>,
}

// Gives either the backups that are marked erased, or the rest.
export query list(staff: Staff, db: State, now: Now, is_erased: Bool) -> BackupList {
  (operator, today) = (User.of_staff(staff), db.date_at(now))
  needed = needs.by_backup(db, operator, today)
  backups = db.backups.all_with_key(it => it.is_erased, is_erased).map(row => {
    (id, backup) = (row.key(), row.value())
    needed_by = needed.get(id) else []
    ListedBackup {
      facts: facts_of(id, backup, needed_by),
      area_names: backup.details.area_ids.map(area_id => areas.name_of(db, area_id)),
      erased_by: backup.erasure.map(erasure => account.name_of(db, erasure.operator_id)),
      erased_on: backup.erasure?.day,
      needed_by: needs_of(db, id, needed_by),
      may_erase: db.reservation_by_another(id, staff.id) is none,
    }
  })

  folders = Map.of(request_lists.all_open(db, operator), it => (it.id, Text(it.row.details.folder)))
  BackupList { is_erased, today, backups, folders }
}

fn needs_of(db: State, id: Str, costs: [Cost]) -> List<Need> {
  is_reserved = db.is_reserved(id)  // Few are, so this saves a lookup for each request.
  costs.map(cost => Need {
    request_id: cost.request_id,
    is_last: cost.is_last,
    falls_back_to: cost.falls_back_to,
    reserved_by: if is_reserved { reservations.holder_name(db, id, cost.request_id) } else { none },
  })
}

export mutation add(_: Staff, edit db: State, edit tx: Tx, details: BackupDetails) -> Text {
  id = tx.new_id()
  check_details(db, id, details, db.date_at(tx.now))
  db.backups.insert(id, Backup { details })
  id
}

export mutation update(
  _: Staff,
  edit db: State,
  edit tx: Tx,
  id: Text,
  change: Edit<BackupDetails>,
) -> BackupDetails {
  saved = find(db, id)
  if saved.erasure is not none { fail calls.invalid("That backup has been marked erased.") }
  details = change.over(saved.details)
  holds_the_same = details.taken_on == saved.details.taken_on
    and rows.are_same_areas(details.area_ids, saved.details.area_ids)
  if db.is_reserved(id) and not holds_the_same {
    fail calls.invalid(
      "That backup is reserved, so its storage areas and the day it was taken can't change."
    )
  }

  // Otherwise they could list its label again, and mark that erased.
  if details.label != saved.details.label
      and db.reservation_by_another(id, tx.user_id) is some(held) {
    name = account.name_of(db, held.operator_id)
    fail calls.forbidden("{name} has reserved that backup, so nobody else can change its label.")
  }

  check_details(db, id, details, db.date_at(tx.now))
  db.backups.put(id, Backup { details })
  details
}

export mutation mark_erased(staff: Staff, edit db: State, edit tx: Tx, seen: Seen<BackupFacts>) {
  claim if succeeds {
    brief.was_warned(old db, db, seen.value.warning, (old db).date_at(tx.now))
  }

  id = seen.value.id
  saved = find(db, id)
  if saved.erasure is not none { fail calls.invalid("That backup is already marked erased.") }
  if db.reservation_by_another(id, tx.user_id) is some(reservation) {
    name = account.name_of(db, reservation.operator_id)
    fail calls.forbidden("{name} has reserved that backup, so nobody else can mark it erased.")
  }

  (operator, today) = (User.of_staff(staff), db.date_at(tx.now))
  needed_by = needs.of_backup(db, operator, id, today)
  seen.check_unchanged(facts_of(id, saved, needed_by))
  tell_of_last_candidates(db, edit tx, operator, seen.value.warning)
  take_from_requests(edit db, edit tx, operator, id, needed_by)
  erasure = Erasure { operator_id: tx.user_id, day: today }
  db.backups.put(id, Backup { ..saved, erasure })
  proof needs.warning_is_enough(old db, db, seen.value.warning, it => it == id, today)
}

// Mails each researcher whose last candidate is about to go, unless they have a copy to check. Call
// it before any reservation ends, since that may be all that keeps a backup a candidate.
pub fn tell_of_last_candidates(db: State, edit tx: Tx, operator: User, warning: Warning) {
  (shelf, today) = (db.shelf(), db.date_at(tx.now))
  for request_id in warning.last_for {
    request = access.request(db, operator, request_id)
    has_candidate = not prospects.candidates_of(db, request, shelf, today).all.is_empty()
    if has_candidate and request.row.restore is none {
      notices.tell_researcher(edit tx, request, :last_gone)
    }
  }
}

// Tells each request that was counting on a backup that it's erased, and ends its reservation.
pub fn take_from_requests(
  edit db: State,
  edit tx: Tx,
  operator: User,
  id: Text,
  needed_by: [Cost],
) {
  claim if succeeds { db.has_only_let_go(old db, tx.user_id) }
  claim every key: (Text, Text) {
    if key.0 != id { db.reservations.row(key) == (old db).reservations.row(key) }
  }

  claim if succeeds {
    every need in needed_by { db.reservations.row((id, need.request_id)) is none }
  }

  label = find(db, id).details.label
  for done, need in needed_by {
    invariant every i in 0..done { db.reservations.row((id, needed_by[i].request_id)) is none }
    invariant db.has_only_let_go(old db, tx.user_id)

    request = access.request(db, operator, need.request_id)
    db.reservations.remove((id, need.request_id))
    history.record(edit db, edit tx, request, :erased(label))
  }
}

// This is for a backup that was marked erased by mistake.
export mutation put_back(_: Staff, edit db: State, seen: Seen<BackupFacts>) {
  id = seen.value.id
  saved = find(db, id)
  if not seen.value.is_erased { fail calls.invalid("That backup isn't marked erased.") }
  seen.check_unchanged(facts_of(id, saved, []))
  check_label_is_free(db, id, saved.details.label)
  db.backups.put(id, Backup { ..saved, erasure: none })
}

// This is for a backup that was listed by mistake.
export mutation remove(staff: Staff, edit db: State, edit tx: Tx, seen: Seen<BackupFacts>) {
  claim if succeeds {
    brief.was_warned(old db, db, seen.value.warning, (old db).date_at(tx.now))
  }

  id = seen.value.id
  if db.is_reserved(id) {
    fail calls.invalid("That backup is reserved, so it can't be removed.")
  }

  if db.tries.count_by(it => it.backup, id) > 0 {
    fail calls.invalid("That backup has been tried for a request, so it has to stay listed.")
  }

  (operator, today) = (User.of_staff(staff), db.date_at(tx.now))
  needed_by = needs.of_backup(db, operator, id, today)
  seen.check_unchanged(facts_of(id, find(db, id), needed_by))
  tell_of_last_candidates(db, edit tx, operator, seen.value.warning)
  db.backups.remove(id)

  // It wasn't tried, so it made no other backup unlikely.
  prove every request_id: Text { db.tries.row((request_id, id)) is none }
  proof needs.warning_is_enough(old db, db, seen.value.warning, it => it == id, today)
}

pub fn find(db: State, id: Str) -> Backup {
  db.backups.get(id) else fail calls.not_found("That backup has been removed from the list.")
}

fn facts_of(id: Str, backup: Backup, needed_by: [Cost]) -> BackupFacts {
  BackupFacts {
    id,
    details: backup.details,
    is_erased: backup.erasure is not none,
    warning: needs.warning_of(needed_by),
  }
}

fn check_details(db: State, id: Str, details: BackupDetails, today: Date) {
  check_label_is_free(db, id, details.label)
  if details.taken_on > today {
    fail calls.invalid("List a backup once it has been taken.", field: "taken_on")
  }

  if not details.area_ids.all(area_id => db.areas.has(area_id)) {
    fail calls.invalid("One of those storage areas has been removed.")
  }

  if Set.of(details.area_ids).size < details.area_ids.size {
    fail calls.invalid("Choose each storage area only once.")
  }
}

fn check_label_is_free(db: State, id: Str, label: Str) {
  (holder, _) = db.backups.find(it => it.label, unicode.name_key(label)) else return
  if holder != id {
    fail calls.invalid("Another backup that isn't erased has that label.", field: "label")
  }
}
