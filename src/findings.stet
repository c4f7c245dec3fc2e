// What the backups hold for one request: its candidates, and why the others around them aren't.
import time { Date }
import server/backend { Now, User }
import ./access { BackupAction, VisibleRequest }
import ./backups
import ./brief
import ./candidates { Entry, Search, Standing }
import ./likelihood
import ./prospects
import ./reservations
import ./rows { BackupDetails, Complaint, Outcome }
import ./state { State }

pub data ShownBackup {
  key id: Text,
  label: Text,
  taken_on: Date,
  erases_on: Date,
  location: Text,
  standing: Standing,
  reserved_by: Text?,
  outcome: Outcome?,
  complaint: Complaint?,
  unlikely_by: Text? = none,  // the id of a tried backup that makes this candidate unlikely
  may: List<BackupAction>,
}

pub data Overdue { id: Text, label: Text }

// Each list is newest first. `ruled_out` has the area's other backups from `first_day` through
// `last_day`, which reach a little past the request's own dates. `worth_a_look` has the overdue
// ones among those that someone should look for on the shelf. `try_next` is a candidate's id.
pub data Findings {
  first_day: Date,
  last_day: Date,
  candidates: List<ShownBackup>,
  tried: List<ShownBackup>,
  ruled_out: List<ShownBackup>,
  worth_a_look: List<Overdue>,
  older_copy: Date?,
  try_next: Text?,
}

export query for_request(user: User, db: State, now: Now, id: Text) -> Findings {
  claim if succeeds { brief.may_see(db, user, id) }
  claim if brief.may_see(db, user, id) and brief.lists_tried_backups(db, id) { succeeds }

  // It lists each of the request's candidates once, as it's saved, and nothing else.
  claim if succeeds {
    every backup_id: Text {
      result.candidates.any(it => it.id == backup_id)
        == brief.is_candidate(db, id, backup_id, db.date_at(now))
    }
  }

  claim if succeeds { result.candidates.all_distinct(it => it.id) }
  claim if succeeds {
    every it in result.candidates { is_as_saved(db, it) }
  }

  // The newest comes first.
  claim if succeeds {
    every i in 1..result.candidates.size {
      result.candidates[i - 1].taken_on >= result.candidates[i].taken_on
    }
  }

  // Each is likely, or else names a try that makes it unlikely.
  claim if succeeds {
    every it in result.candidates {
      if it.unlikely_by is some(tried_id) {
        brief.makes_unlikely(db, id, tried_id, it.taken_on)
      } else {
        brief.is_likely(db, id, it.id, db.date_at(now))
      }
    }
  }

  claim if succeeds {
    every backup_id: Text {
      result.worth_a_look.any(it => it.id == backup_id)
        == brief.is_worth_a_look(db, id, backup_id, db.date_at(now))
    }
  }

  // Only an operator is told what to try next, and never a backup that they shouldn't try.
  claim if succeeds and result.try_next is some(next) {
    user.role >= 1
      and brief.is_likely(db, id, next, db.date_at(now))
      and brief.request(db, id)?.restore is none
      and (db.reservations.row((next, id))?.operator_id else user.id) == user.id
  }

  request = access.request(db, user, id)
  (search, shelf, today) = (db.search_for(id, request.row.details), db.shelf(), db.date_at(now))
  (first_day, last_day) = days_around(search)
  found = prospects.of(db, request, shelf, today)
  clues = likelihood.clues_of(db, request)
  listed = found.candidates.all.map(entry => ShownBackup {
    ..shown(db, user, request, entry, :candidate),
    unlikely_by: likelihood.unlikely_by(clues, entry),
  })

  tried = search.tried
    .map(backup_id => db.entry(backup_id, backups.find(db, backup_id)))
    .sorted_by(entry => -entry.backup.details.taken_on.day_number())
  nearby = db.backups.all_by(it => it.taken_on).from(first_day).through(last_day).reversed()
  ruled_out = nearby
    .map(row => db.entry(row.key(), row.value()))
    .filter(entry => search.standing(entry, today) is :too_early | :too_late | :erased | :overdue)

  Findings {
    first_day,
    last_day,
    try_next: try_next(listed),
    candidates: listed,
    tried: tried.map(entry => shown(db, user, request, entry, :tried)),
    ruled_out: ruled_out.map(
      entry => shown(db, user, request, entry, search.standing(entry, today))
    ),
    worth_a_look: newest_first(found.worth_a_look()),
    older_copy: older_copy(search, shelf, today),
  }
}

spec fn is_as_saved(db: State, backup: ShownBackup) -> Bool {
  saved = db.backups.row(backup.id)?.details else return false
  (backup.label, backup.taken_on, backup.erases_on)
    == (saved.label, saved.taken_on, saved.erases_on)
}

fn newest_first(overdue: [Entry]) -> List<Overdue> {
  claim every id: Text {
    result.any(it => it.id == id) == overdue.any(it => it.id == id)
  }

  keyed = overdue.map(it => (it.backup.details.taken_on, it.id[..], it.backup.details.label[..]))
  keyed.sorted().reversed().map(((_, id, label)) => Overdue { id, label })
}

pub data Outlook { candidate_count: Int, last_chance: Date?, older_copy: Date? }

// Tells a researcher what a new request would find, while they're still filling it in.
export query outlook(
  _: User,
  db: State,
  now: Now,
  area_id: Text,
  last_changed: Date,
  noticed: Date,
) -> Outlook {
  claim succeeds
    and brief.is_last_erase_date(
      db,
      result.last_chance,
      id => brief.fits(db, id, area_id, last_changed, noticed, db.date_at(now)),
    )

  (search, shelf, today) = (Search { area_id, last_changed, noticed }, db.shelf(), db.date_at(now))
  found = search.candidates(shelf, today)
  Outlook {
    candidate_count: found.size,
    last_chance: candidates.last_chance(found),
    older_copy: older_copy(search, shelf, today),
  }
}

fn shown(
  db: State,
  user: User,
  request: VisibleRequest,
  entry: Entry,
  standing: Standing,
) -> ShownBackup {
  BackupDetails { label, taken_on, erases_on, .. } = entry.backup.details
  made = db.tries.get((request.id, entry.id))
  ShownBackup {
    id: entry.id,
    label,
    taken_on,
    erases_on,
    location: access.location_of(user, entry.backup),
    standing,
    reserved_by: reservations.holder_name(db, entry.id, request.id),
    outcome: made?.outcome,
    complaint: made?.complaint,
    may: access.backup_actions(db, user, request, entry.id, standing),
  }
}

// Halves the search. The user can't try a backup that another operator has reserved, and can try
// none if they're a researcher or a copy is waiting.
fn try_next(listed: [ShownBackup]) -> Text? {
  claim if result is some(id) {
    any it in listed {
      it.id == id and it.unlikely_by is none and it.may.has(:record_try)
    }
  }

  choices = listed.filter_map(it => {
    if it.unlikely_by is none and it.may.has(:record_try) { it.id } else { none }
  })

  choices.get(choices.size / 2)
}

fn days_around(search: Search) -> (Date, Date) {
  (first, last) = (search.last_changed, search.noticed)
  margin = max(3, time.days_between(first, last) / 4)
  (first.plus_days(-margin) else first, last.plus_days(margin) else last)
}

// Returns the day of the newest backup that would be a candidate but for being too early. It lacks
// the last change, but it may be better than nothing.
fn older_copy(search: Search, shelf: [Entry], today: Date) -> Date? {
  day_before = try search.last_changed.plus_days(-1)
  earlier = Search {
    ..search,
    last_changed: Date { year: 0, month: 1, day: 1 },
    noticed: day_before,
  }

  earlier.candidates(shelf, today).first()?.backup.details.taken_on
}
