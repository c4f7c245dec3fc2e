// What the brief says of the saved rows, for the claims on the routes to go by. None of this is
// built. It reads the tables by itself, so that a slip in the code's lookups can't change it too.
import time { Date }
import server/backend { User }
import server/private_rows { Private }
import ./candidates { Entry }
import ./needs { Warning }
import ./rows { Place, Request }
import ./state { State }
import ./summaries { Summary }

pub spec fn request(db: State, id: Str) -> Request? {
  row = try db.requests.row(id)
  row.read(private_rows.read_as(row.owner))
}

pub spec fn may_see(db: State, user: User, id: Str) -> Bool {
  db.requests.row(id) is some(row) and (row.owner == user.id or user.role >= 1)
}

pub spec fn is_open(db: State, id: Str) -> Bool {
  request(db, id) is some(it) and it.ending is none
}

pub spec fn is_own_ended(db: State, user: User, id: Str) -> Bool {
  db.requests.row(id)?.owner == user.id and not is_open(db, id)
}

pub spec fn is_reserved(db: State, backup_id: Str) -> Bool {
  any id: Text { db.reservations.row((backup_id, id)) is not none }
}

// Says whether a backup covers the area, was taken between these days, and is still there. A
// reservation for any request keeps it past its erase date.
pub spec fn fits(
  db: State,
  backup_id: Str,
  area_id: Text,
  last_changed: Date,
  noticed: Date,
  today: Date,
) -> Bool {
  backup = db.backups.row(backup_id) else return false
  backup.details.area_ids.has(area_id)
    and last_changed <= backup.details.taken_on <= noticed
    and backup.erasure is none
    and (today <= backup.details.erases_on or is_reserved(db, backup_id))
}

pub spec fn is_candidate(db: State, id: Str, backup_id: Str, today: Date) -> Bool {
  Request { details, ending, .. } = request(db, id) else return false
  ending is none
    and fits(db, backup_id, details.area_id, details.last_changed, details.noticed, today)
    and db.tries.row((id, backup_id)) is none
}

// Says whether a backup is a candidate, or would be if its erase date hadn't passed.
pub spec fn would_fit(db: State, id: Str, backup_id: Str) -> Bool {
  Request { details, ending, .. } = request(db, id) else return false
  backup = db.backups.row(backup_id) else return false
  ending is none
    and backup.details.area_ids.has(details.area_id)
    and details.last_changed <= backup.details.taken_on <= details.noticed
    and backup.erasure is none
    and db.tries.row((id, backup_id)) is none
}

pub spec fn lists_tried_backups(db: State, id: Str) -> Bool {
  every backup_id: Text {
    if db.tries.row((id, backup_id)) is not none { db.backups.row(backup_id) is not none }
  }
}

pub spec fn erases_on(db: State, backup_id: Str) -> Date? {
  db.backups.row(backup_id)?.details.erases_on
}

// Says whether `day` is when a request's last candidate disappears, or is none if it has none.
pub spec fn is_last_chance(db: State, id: Str, day: Date?, today: Date) -> Bool {
  is_last_erase_date(db, day, backup_id => is_candidate(db, id, backup_id, today))
}

pub spec fn is_last_erase_date(db: State, day: Date?, counts: fn(Text) -> Bool) -> Bool {
  last = day else return every id: Text { not counts(id) }
  (any id: Text { counts(id) and erases_on(db, id) == day }) and every id: Text {
    if counts(id) { erases_on(db, id) is some(erased) and erased <= last }
  }
}

// Says whether a backup is in the "Due for erasure" tab.
pub spec fn is_due(db: State, backup_id: Str, today: Date) -> Bool {
  db.backups.row(backup_id) is some(it) and it.erasure is none and it.details.erases_on <= today
}

pub spec fn is_reserved_by_another(db: State, backup_id: Str, operator_id: Str) -> Bool {
  any id: Text {
    db.reservations.row((backup_id, id)) is some(held) and held.operator_id != operator_id
  }
}

// Says whether a try is of the path and the storage area that its request has now.
pub spec fn try_counts(db: State, id: Str, tried_id: Str) -> Bool {
  row = db.requests.row(id) else return false
  asked = request(db, id)?.details else return false
  made = db.tries.row((id, tried_id)) else return false
  made.looked_in == Private(row.owner, Place { folder: asked.folder, area_id: asked.area_id })
}

// Says whether a request's try of one backup makes those that were taken on `day` unlikely.
pub spec fn makes_unlikely(db: State, id: Str, tried_id: Str, day: Date) -> Bool {
  last_changed = request(db, id)?.details.last_changed else return false
  made = db.tries.row((id, tried_id)) else return false
  tried_day = db.backups.row(tried_id)?.details.taken_on else return false
  is_bad = made.outcome is :missing | :spoiled
    or (made.outcome is :good and made.complaint == some(:damaged_too))
  is_stale = made.outcome is :good and made.complaint == some(:lacks_latest_work)
  try_counts(db, id, tried_id)
    and ((is_bad and last_changed < tried_day < day) or (is_stale and day < tried_day))
}

pub spec fn is_likely(db: State, id: Str, backup_id: Str, today: Date) -> Bool {
  day = db.backups.row(backup_id)?.details.taken_on else return false
  is_candidate(db, id, backup_id, today)
    and every tried_id: Text { not makes_unlikely(db, id, tried_id, day) }
}

pub spec fn is_likely_last_chance(db: State, id: Str, day: Date?, today: Date) -> Bool {
  is_last_erase_date(db, day, backup_id => is_likely(db, id, backup_id, today))
}

pub spec fn has_unlikely(db: State, id: Str, today: Date) -> Bool {
  any backup_id: Text {
    is_candidate(db, id, backup_id, today) and not is_likely(db, id, backup_id, today)
  }
}

// Says whether a backup would be a request's candidate if its erase date were moved.
pub spec fn is_overdue(db: State, id: Str, backup_id: Str, today: Date) -> Bool {
  would_fit(db, id, backup_id) and not is_candidate(db, id, backup_id, today)
}

// Says whether a request has only unlikely candidates, and this overdue backup would be likely.
pub spec fn is_overdue_hope(db: State, id: Str, backup_id: Str, today: Date) -> Bool {
  day = db.backups.row(backup_id)?.details.taken_on else return false
  is_overdue(db, id, backup_id, today)
    and (every tried_id: Text { not makes_unlikely(db, id, tried_id, day) })
    and (any other: Text { is_candidate(db, id, other, today) })
    and (every other: Text { not is_likely(db, id, other, today) })
}

// Says whether someone should look on the shelf for a backup, for a request's sake.
pub spec fn is_worth_a_look(db: State, id: Str, backup_id: Str, today: Date) -> Bool {
  is_overdue_hope(db, id, backup_id, today)
    or (is_overdue(db, id, backup_id, today) and is_last_chance(db, id, none, today))
}

// Says whether the queue should say "Check the shelf", which it doesn't while a copy is waiting.
pub spec fn calls_for_a_look(db: State, id: Str, today: Date) -> Bool {
  is_open(db, id)
    and request(db, id)?.restore is none
    and any backup_id: Text { is_worth_a_look(db, id, backup_id, today) }
}

// Says whether a summary has its request's own last chances and time of asking, and whether it
// says that nothing is left, or that the folder is back, just when that's so.
pub spec fn is_true(db: State, summary: Summary, today: Date) -> Bool {
  Request { filed_at, restore, ending, .. } = request(db, summary.id) else return false
  summary.filed_at == filed_at
    and is_last_chance(db, summary.id, summary.last_chance, today)
    and is_likely_last_chance(db, summary.id, summary.likely_last_chance, today)
    and (summary.stage is :nothing_left)
      == (ending is none and restore is none and summary.last_chance is none)
    and (summary.stage is :recovered) == (ending == some(:recovered))
}

// Nobody waits behind a request that has longer than theirs, or that nothing can be done for, or
// that has just as long and was asked later.
pub spec fn is_in_queue_order(queue: [Summary]) -> Bool {
  every behind in 0..queue.size {
    every ahead in 0..behind { may_go_before(queue[ahead], queue[behind]) }
  }
}

spec fn may_go_before(ahead: Summary, behind: Summary) -> Bool {
  if ahead.last_chance == behind.last_chance { return ahead.filed_at <= behind.filed_at }
  deadline = behind.last_chance else return true
  ahead.last_chance is some(earlier) and earlier < deadline
}

// ## The warnings

// Says whether an operator who saw this warning was told of all that the change has cost.
pub spec fn was_warned(before: State, after: State, seen: Warning, today: Date) -> Bool {
  was_warned_of_last(before, after, seen, today)
    and was_warned_of_likely(before, after, seen, today)
    and was_warned_of_overdue(before, after, seen, today)
}

// Says whether each request that isn't in `last_for` has as long as it had, or at least until the
// date that the operator was told.
spec fn was_warned_of_last(before: State, after: State, seen: Warning, today: Date) -> Bool {
  every id: Text {
    every had: Text {
      if is_candidate(before, id, had, today) and not seen.last_for.has(id) {
        any kept: Text {
          is_candidate(after, id, kept, today)
            and erases_on(before, had) is some(was)
            and erases_on(after, kept) is some(now)
            and (was <= now or (seen.brings_forward is some(told) and told.earliest <= now))
        }
      }
    }
  }
}

// Says whether each request with an unlikely candidate keeps its likely last chance, unless it's in
// `last_likely_for`. For any other request the two chances are one, so the last function covers it.
spec fn was_warned_of_likely(before: State, after: State, seen: Warning, today: Date) -> Bool {
  every id: Text {
    if not has_unlikely(before, id, today) {
      not has_unlikely(after, id, today)
    } else if not seen.last_likely_for.has(id) {
      every had: Text {
        if is_likely(before, id, had, today) {
          any kept: Text {
            is_likely(after, id, kept, today)
              and erases_on(before, had) is some(was)
              and erases_on(after, kept) is some(now)
              and was <= now
          }
        }
      }
    }
  }
}

// Says whether each overdue hope is just as it was, unless its request is in `last_likely_for`.
spec fn was_warned_of_overdue(before: State, after: State, seen: Warning, today: Date) -> Bool {
  every id: Text {
    every backup_id: Text {
      if is_overdue_hope(before, id, backup_id, today) and not seen.last_likely_for.has(id) {
        after.backups.row(backup_id) == before.backups.row(backup_id)
      }
    }
  }
}

// ## The lists that the code passes along

// Says whether these are the backups that aren't marked erased, each once and as it's saved.
pub spec fn is_shelf(db: State, entries: [Entry]) -> Bool {
  are_saved = every entry in entries {
    db.backups.row(entry.id) == entry.backup
      and entry.backup.erasure is none
      and entry.is_reserved == is_reserved(db, entry.id)
  }

  are_saved and entries.all_distinct(entry => entry.id) and every id: Text {
    if db.backups.row(id) is some(backup) and backup.erasure is none {
      any entry in entries { entry.id == id }
    }
  }
}

// Says whether these are a request's candidates, each once and as it's saved.
pub spec fn are_candidates(db: State, id: Str, entries: [Entry], today: Date) -> Bool {
  are_saved = every entry in entries {
    db.backups.row(entry.id) == entry.backup and is_candidate(db, id, entry.id, today)
  }

  are_saved and entries.all_distinct(entry => entry.id) and every backup_id: Text {
    if is_candidate(db, id, backup_id, today) {
      any entry in entries { entry.id == backup_id }
    }
  }
}

// Says the same of its likely candidates.
pub spec fn are_likely(db: State, id: Str, entries: [Entry], today: Date) -> Bool {
  are_saved = every entry in entries {
    db.backups.row(entry.id) == entry.backup and is_likely(db, id, entry.id, today)
  }

  are_saved and entries.all_distinct(entry => entry.id) and every backup_id: Text {
    if is_likely(db, id, backup_id, today) {
      any entry in entries { entry.id == backup_id }
    }
  }
}

// Says whether these are just the backups that `counts`, as they're saved.
pub spec fn are_just(db: State, entries: [Entry], counts: fn(Text) -> Bool) -> Bool {
  are_saved = every entry in entries {
    db.backups.row(entry.id) == entry.backup and counts(entry.id)
  }

  are_saved and every backup_id: Text {
    if counts(backup_id) {
      any entry in entries { entry.id == backup_id }
    }
  }
}
