// What losing some backups would cost one request. It's worked out in the same way for one backup
// as for several, which may be a request's last chance together, though none is alone.
import time { Date }
import ./access { VisibleRequest }
import ./brief
import ./candidates { Entry }
import ./prospects
import ./state { State }

pub data Cost {
  request_id: Text,

  // It would be left with no candidate.
  is_last: Bool,

  // It would keep a candidate, but its last chance would come forward to this day.
  falls_back_to: Date?,

  // It has an unlikely candidate, and its likely last chance would end or come earlier.
  shortens_likely_chance: Bool,

  // It has only unlikely candidates, and would lose an overdue backup that would be likely.
  loses_overdue_hope: Bool,
}

// A request's prospects, arranged so that a cost takes no longer to find than there are backups to
// lose. The Backups screen asks for the cost of every backup to every request that could use it.
pub type Stakes {
  pub readonly request_id: Text,
  candidates: List<Entry>,  // longest kept first
  likely: List<Entry>,      // longest kept first
  overdue: List<Entry>,
  overdue_hopes: Set<Text>,
}

pub fn stakes_of(db: State, request: VisibleRequest, shelf: [Entry], today: Date) -> Stakes {
  proved require request.is_saved_in(db) and brief.is_shelf(db, shelf)
  claim every id: Text {
    if brief.would_fit(db, request.id, id) { result.usable_ids().has(id) }
  }

  claim result.request_id == request.id and result.are_as_saved(db, today)

  found = prospects.of(db, request, shelf, today)
  Stakes {
    request_id: request.id,
    candidates: longest_kept_first(take found.candidates.all),
    likely: longest_kept_first(take found.candidates.likely),
    overdue: take found.overdue,
    overdue_hopes: Set.of(found.overdue_hopes.map(entry => entry.id)),
  }
}

// Returns the ids of the backups that the request could use. An overdue one counts as well as a
// candidate does, since whoever is about to erase it has just found that it's still there.
pub fn Stakes.usable_ids(self) -> List<Str> {
  claim every entry in @candidates { result.has(entry.id) }
  claim every entry in @overdue { result.has(entry.id) }

  @candidates.map(entry => entry.id[..]) + @overdue.map(entry => entry.id[..])
}

// This is only for backups of which the request could use at least one.
pub fn Stakes.cost_of(self, lost: Set<Text>) -> Cost {
  claim result.request_id == @request_id
  claim every db: State {
    every today: Date {
      if @are_as_saved(db, today) { result.tells_all(db, id => lost.has(id), today) }
    }
  }

  left = last_chance_without(@candidates, lost)
  has_unlikely = @likely.size != @candidates.size
  Cost {
    request_id: @request_id,
    is_last: left is none,
    falls_back_to: if left == last_chance(@candidates) { none } else { left },
    shortens_likely_chance: has_unlikely
      and last_chance_without(@likely, lost) != last_chance(@likely),
    loses_overdue_hope: @overdue_hopes.has_any(lost),
  }
}

fn longest_kept_first(take entries: List<Entry>) -> List<Entry> {
  claim is_longest_kept_first(result) and result.size == (old entries).size
  claim every entry in result { (old entries).has(entry) }
  claim every entry in old entries { result.has(entry) }

  entries.sort_by(entry => -entry.backup.details.erases_on.day_number())
  entries
}

fn last_chance(longest_kept: [Entry]) -> Date? {
  claim if is_longest_kept_first(longest_kept) {
    every entry in longest_kept {
      result is some(day) and entry.backup.details.erases_on <= day
    }
  }

  longest_kept.first()?.backup.details.erases_on
}

fn last_chance_without(longest_kept: [Entry], lost: Set<Text>) -> Date? {
  claim (result is none) == every entry in longest_kept { lost.has(entry.id) }
  claim if result is some(day) {
    any entry in longest_kept {
      not lost.has(entry.id) and entry.backup.details.erases_on == day
    }
  }

  longest_kept.first_where(entry => not lost.has(entry.id))?.backup.details.erases_on
}

// ## For the proofs

pub spec fn Stakes.are_as_saved(self, db: State, today: Date) -> Bool {
  brief.are_just(db, @candidates, id => brief.is_candidate(db, @request_id, id, today))
    and brief.are_just(db, @likely, id => brief.is_likely(db, @request_id, id, today))
    and is_longest_kept_first(@candidates)
    and is_longest_kept_first(@likely)
    and (@likely.size < @candidates.size or not brief.has_unlikely(db, @request_id, today))
    and every id: Text {
      @overdue_hopes.has(id) == brief.is_overdue_hope(db, @request_id, id, today)
    }
}

spec fn is_longest_kept_first(entries: [Entry]) -> Bool {
  every later in 0..entries.size {
    every earlier in 0..later {
      entries[later].backup.details.erases_on <= entries[earlier].backup.details.erases_on
    }
  }
}

// Says whether losing these backups would cost the request nothing that this leaves out.
pub spec fn Cost.tells_all(self, db: State, is_lost: fn(Text) -> Bool, today: Date) -> Bool {
  id = @request_id
  (@is_last or keeps_time(db, id, is_lost, @falls_back_to, today))
    and (@shortens_likely_chance
      or not brief.has_unlikely(db, id, today)
      or keeps_likely_time(db, id, is_lost, today))
    and (@loses_overdue_hope or keeps_overdue_hopes(db, id, is_lost, today))
}

// Says whether the request would keep a candidate for as long as it has one now, or until `told`.
spec fn keeps_time(
  db: State,
  id: Text,
  is_lost: fn(Text) -> Bool,
  told: Date?,
  today: Date,
) -> Bool {
  every had: Text {
    if brief.is_candidate(db, id, had, today) {
      any kept: Text {
        not is_lost(kept)
          and brief.is_candidate(db, id, kept, today)
          and brief.erases_on(db, had) is some(was)
          and brief.erases_on(db, kept) is some(now)
          and (was <= now or (told is some(day) and day <= now))
      }
    }
  }
}

spec fn keeps_likely_time(db: State, id: Text, is_lost: fn(Text) -> Bool, today: Date) -> Bool {
  every had: Text {
    if brief.is_likely(db, id, had, today) {
      any kept: Text {
        not is_lost(kept)
          and brief.is_likely(db, id, kept, today)
          and brief.erases_on(db, had) is some(was)
          and brief.erases_on(db, kept) is some(now)
          and was <= now
      }
    }
  }
}

spec fn keeps_overdue_hopes(db: State, id: Text, is_lost: fn(Text) -> Bool, today: Date) -> Bool {
  every backup_id: Text {
    if brief.is_overdue_hope(db, id, backup_id, today) { not is_lost(backup_id) }
  }
}
