// Which requests are counting on each backup, so that nobody erases one unawares.
import json { Json }
import time { Date }
import server/backend { User }
import ./access { VisibleRequest }
import ./brief
import ./candidates { Entry }
import ./prospects
import ./request_lists
import ./reservations
import ./state { State }

// `is_last` says that the request has no other candidate. If it has others, but they're all erased
// sooner, `falls_back_to` is its last chance without this one. `is_last_likely` says that it has an
// unlikely candidate, and that its likely last chance rests on this one, or that it has no likely
// one and this is overdue but would be. There's one of these for each backup that fits each
// request, so it holds nothing that a researcher has typed.
pub data Need {
  key request_id: Text,
  is_last: Bool,
  falls_back_to: Date?,
  is_last_likely: Bool = false,
  reserved_by: Text?,
}

// The page has this in a backup's facts, and it would add a fifth to the largest reply.
pub Need is Json { skip is_last_likely }

// What an operator is told that a loss would cost. `last_for` has the ids of the requests that
// would have no candidate. `last_likely_for` has those with an unlikely candidate whose likely last
// chance would end or come earlier, or that would lose an overdue hope of one.
pub data Warning {
  last_for: List<Text>,
  brings_forward: EarlierChances?,
  last_likely_for: List<Text>,
}

// How many requests would keep a candidate but get an earlier last chance, and the earliest one.
pub data EarlierChances { request_count: Int, earliest: Date }

pub fn warning_of(needed_by: [Need]) -> Warning {
  claim every need in needed_by {
    if need.is_last { result.last_for.has(need.request_id) }
  }

  claim every need in needed_by {
    if need.falls_back_to is some(day) { result.brings_forward is some(it) and it.earliest <= day }
  }

  claim every need in needed_by {
    if need.is_last_likely { result.last_likely_for.has(need.request_id) }
  }

  days = needed_by.filter_map(need => need.falls_back_to)
  Warning {
    last_for: needed_by.filter(need => need.is_last).map(need => need.request_id),
    brings_forward: days.min()
      .map(earliest => EarlierChances { request_count: days.size, earliest }),
    last_likely_for: needed_by.filter(need => need.is_last_likely).map(need => need.request_id),
  }
}

// Two backups may be a request's last chance together, though neither is alone.
pub fn warning_for_all(db: State, operator: User, lost: Set<Text>, today: Date) -> Warning {
  claim if succeeds {
    every id: Text { covers(db, result, id, lost, today) }
  }

  shelf = db.shelf()
  requests = request_lists.all_open(db, operator)
  var needs = List<Need>()
  for done, request in requests {
    invariant every i in 0..done {
      any need in needs {
        need.request_id == requests[i].id and is_true_of_all(db, need, lost, today)
      }
    }

    needs.push(need_of_all(db, request, shelf, lost, today))
  }

  warning_of(needs)
}

// Treats these backups as one. A request that could use none of them has nothing at stake.
fn need_of_all(
  db: State,
  request: VisibleRequest,
  shelf: [Entry],
  lost: Set<Text>,
  today: Date,
) -> Need {
  proved require request.is_saved_in(db) and brief.is_shelf(db, shelf)
  claim result.request_id == request.id and is_true_of_all(db, result, lost, today)

  all = prospects.of(db, request, shelf, today)
  (found, likely) = (all.candidates.all, all.candidates.likely)
  (overdue, hopes) = (all.overdue, all.overdue_hopes)
  left = candidates.last_chance_without(found, lost)
  likely_left = candidates.last_chance_without(likely, lost)
  prove if left is not none { keeps_time(db, request.id, lost, left, today) }
  prove if left == candidates.last_chance(found) { keeps_time(db, request.id, lost, none, today) }
  prove if likely_left == candidates.last_chance(likely) {
    keeps_likely_time(db, request.id, lost, today)
  }

  Need {
    request_id: request.id,
    is_last: left is none and (not found.is_empty() or overdue.any(entry => lost.has(entry.id))),
    falls_back_to: if left == candidates.last_chance(found) { none } else { left },
    is_last_likely: (likely.size != found.size and likely_left != candidates.last_chance(likely))
      or hopes.any(entry => lost.has(entry.id)),
    reserved_by: none,
  }
}

// The map's keys are the backups' ids. An overdue one counts here as well as a candidate
// does, since whoever is about to erase it has just found that it's still there.
pub fn by_backup(db: State, operator: User, today: Date) -> Map<Text, List<Need>> {
  // No request that could use a backup is left out, and none has more at stake than it says.
  claim if succeeds {
    every id: Text {
      every backup_id: Text {
        if brief.would_fit(db, id, backup_id) { lists(result, backup_id, id) }
      }
    }
  }

  claim if succeeds { are_true(db, result, today) }

  shelf = db.shelf()
  var needs = Map<Text, List<Need>>()
  requests = request_lists.all_open(db, operator)
  for done, request in requests {
    invariant every i in 0..done {
      every backup_id: Text {
        if brief.would_fit(db, requests[i].id, backup_id) {
          lists(needs, backup_id, requests[i].id)
        }
      }
    }

    invariant are_true(db, needs, today)

    add_needs_of(edit needs, db, request, shelf, today)
  }

  needs
}

fn add_needs_of(
  edit needs: Map<Text, List<Need>>,
  db: State,
  request: VisibleRequest,
  shelf: [Entry],
  today: Date,
) {
  proved require request.is_saved_in(db) and brief.is_shelf(db, shelf)
  claim keeps_all(needs, old needs)
  claim if are_true(db, old needs, today) { are_true(db, needs, today) }
  claim every backup_id: Text {
    if brief.would_fit(db, request.id, backup_id) { lists(needs, backup_id, request.id) }
  }

  all = prospects.of(db, request, shelf, today)
  (found, likely) = (all.candidates.all, all.candidates.likely)
  fallback = candidates.fallback(found)
  last_likely = if likely.size == found.size { none } else { candidates.longest_kept(likely) }
  hopes = Set.of(all.overdue_hopes.map(entry => entry.id))
  wanted = found + all.overdue
  prove every entry in shelf {
    if brief.would_fit(db, request.id, entry.id) { wanted.has(entry) }
  }

  for done, entry in wanted {
    invariant keeps_all(needs, old needs)
    invariant if are_true(db, old needs, today) { are_true(db, needs, today) }
    invariant every i in 0..done { lists(needs, wanted[i].id, request.id) }

    is_last_likely = last_likely == entry.id or hopes.has(entry.id)
    need = need_of(db, request.id, entry.id, found, fallback, is_last_likely)
    prove is_true(db, need, entry.id, today) and is_true_of_likely(db, need, entry.id, today)
    needs.get_or_insert(entry.id, []).push(need)
  }
}

// `found` is the request's candidates. `fallback` is passed in so that it's only found once.
fn need_of(
  db: State,
  id: Text,
  backup_id: Text,
  found: [Entry],
  fallback: (Text, Date)?,
  is_last_likely: Bool,
) -> Need {
  proved require fallback == candidates.fallback(found)
  claim result.request_id == id and result.is_last_likely == is_last_likely
  claim every today: Date {
    if brief.are_candidates(db, id, found, today) { is_true(db, result, backup_id, today) }
  }

  Need {
    request_id: id,
    is_last: found.all(other => other.id == backup_id),
    falls_back_to: if fallback is some((longest, day)) and longest == backup_id {
      day
    } else {
      none
    },
    is_last_likely,
    reserved_by: reservations.holder_name(db, backup_id, id),
  }
}

// Says whether a warning tells of all that losing these backups would cost one request.
pub spec fn covers(db: State, warning: Warning, id: Text, lost: Set<Text>, today: Date) -> Bool {
  (warning.last_for.has(id) or keeps_time(db, id, lost, warning.brings_forward?.earliest, today))
    and (warning.last_likely_for.has(id)
      or not brief.has_unlikely(db, id, today)
      or keeps_likely_time(db, id, lost, today))
    and (warning.last_likely_for.has(id) or keeps_overdue_hopes(db, id, lost, today))
}

spec fn is_true_of_all(db: State, need: Need, lost: Set<Text>, today: Date) -> Bool {
  id = need.request_id
  (need.is_last or keeps_time(db, id, lost, need.falls_back_to, today))
    and (need.is_last_likely
      or not brief.has_unlikely(db, id, today)
      or keeps_likely_time(db, id, lost, today))
    and (need.is_last_likely or keeps_overdue_hopes(db, id, lost, today))
}

// Says whether the request would keep a candidate for as long as it has one now, or until `told`.
spec fn keeps_time(db: State, id: Text, lost: Set<Text>, told: Date?, today: Date) -> Bool {
  every had: Text {
    if brief.is_candidate(db, id, had, today) {
      any kept: Text {
        not lost.has(kept)
          and brief.is_candidate(db, id, kept, today)
          and brief.erases_on(db, had) is some(was)
          and brief.erases_on(db, kept) is some(now)
          and (was <= now or (told is some(day) and day <= now))
      }
    }
  }
}

spec fn keeps_likely_time(db: State, id: Text, lost: Set<Text>, today: Date) -> Bool {
  every had: Text {
    if brief.is_likely(db, id, had, today) {
      any kept: Text {
        not lost.has(kept)
          and brief.is_likely(db, id, kept, today)
          and brief.erases_on(db, had) is some(was)
          and brief.erases_on(db, kept) is some(now)
          and was <= now
      }
    }
  }
}

spec fn keeps_overdue_hopes(db: State, id: Text, lost: Set<Text>, today: Date) -> Bool {
  every backup_id: Text {
    if brief.is_overdue_hope(db, id, backup_id, today) { not lost.has(backup_id) }
  }
}

spec fn are_true(db: State, needs: Map<Text, List<Need>>, today: Date) -> Bool {
  every backup_id: Text {
    if needs.get(backup_id) is some(listed) {
      every need in listed {
        is_true(db, need, backup_id, today) and is_true_of_likely(db, need, backup_id, today)
      }
    }
  }
}

// Says whether the request would be left with at least as long as the need says.
spec fn is_true(db: State, need: Need, backup_id: Text, today: Date) -> Bool {
  backup = db.backups.row(backup_id) else return true
  day = need.falls_back_to else backup.details.erases_on
  need.is_last
    or not brief.is_candidate(db, need.request_id, backup_id, today)
    or brief.lasts_without(db, need.request_id, backup_id, day, today)
}

spec fn is_true_of_likely(db: State, need: Need, backup_id: Text, today: Date) -> Bool {
  id = need.request_id
  need.is_last_likely
    or (not brief.is_overdue_hope(db, id, backup_id, today)
      and (not brief.has_unlikely(db, id, today) or brief.can_spare(db, id, backup_id, today)))
}

spec fn keeps_all(needs: Map<Text, List<Need>>, earlier: Map<Text, List<Need>>) -> Bool {
  every backup_id: Text {
    every id: Text {
      if lists(earlier, backup_id, id) { lists(needs, backup_id, id) }
    }
  }
}

spec fn lists(needs: Map<Text, List<Need>>, backup_id: Text, request_id: Text) -> Bool {
  needs.get(backup_id) is some(listed) and any need in listed { need.request_id == request_id }
}
