// Which backups on the shelf could help a request. Whatever shows or counts those gets them from
// here. A request that has ended has none.
import time { Date }
import ./access { VisibleRequest }
import ./brief
import ./candidates { Entry }
import ./likelihood
import ./state { State }

// Both lists are newest first.
pub data Candidates { all: List<Entry> = [], likely: List<Entry> = [] }

pub spec fn Candidates.belong_to(self, db: State, id: Text, today: Date) -> Bool {
  brief.are_candidates(db, id, @all, today)
    and brief.are_likely(db, id, @likely, today)
    and (@likely.size < @all.size or not brief.has_unlikely(db, id, today))
}

pub spec fn Candidates.are_newest_first(self) -> Bool {
  every i in 1..@all.size {
    @all[i - 1].backup.details.taken_on >= @all[i].backup.details.taken_on
  }
}

// This is all that a summary needs, and it saves the second pass over the shelf that `of` makes.
pub fn candidates_of(
  db: State,
  request: VisibleRequest,
  shelf: [Entry],
  today: Date,
) -> Candidates {
  proved require request.is_saved_in(db) and brief.is_shelf(db, shelf)
  claim result.belong_to(db, request.id, today)
  claim result.are_newest_first()

  if request.row.ending is not none { return Candidates {} }
  all = db.search_for(request.id, request.row.details).candidates(shelf, today)
  likely = likelihood.undoubted(db, request, all)

  // The brief speaks of the saved rows and not of these lists, so these steps connect the two.
  prove brief.are_candidates(db, request.id, all, today)
  prove every entry in likely { all.has(entry) }
  prove every entry in all {
    likely.has(entry) == brief.is_likely(db, request.id, entry.id, today)
  }

  Candidates { all, likely }
}

// `overdue` has the backups that would be candidates if their erase dates were moved. If there are
// candidates but none is likely, `overdue_hopes` has those of them that would be likely.
pub data Prospects {
  candidates: Candidates = Candidates {},
  overdue: List<Entry> = [],
  overdue_hopes: List<Entry> = [],
}

pub fn of(db: State, request: VisibleRequest, shelf: [Entry], today: Date) -> Prospects {
  proved require request.is_saved_in(db) and brief.is_shelf(db, shelf)
  claim result.candidates.belong_to(db, request.id, today) and result.candidates.are_newest_first()
  claim brief.are_just(db, result.overdue, it => brief.is_overdue(db, request.id, it, today))
  claim brief.are_just(
    db,
    result.overdue_hopes,
    it => brief.is_overdue_hope(db, request.id, it, today),
  )
  claim brief.are_just(
    db,
    result.worth_a_look(),
    it => brief.is_worth_a_look(db, request.id, it, today),
  )

  if request.row.ending is not none { return Prospects {} }
  found = candidates_of(db, request, shelf, today)
  overdue = db.search_for(request.id, request.row.details).overdue(shelf, today)
  has_only_unlikely = found.likely.is_empty() and not found.all.is_empty()
  overdue_hopes: List<Entry> = if has_only_unlikely {
    likelihood.undoubted(db, request, overdue)
  } else {
    []
  }

  // These connect the lists with the saved rows, as in `candidates_of`.
  prove found.all.is_empty() == brief.is_last_chance(db, request.id, none, today)
  prove found.likely.is_empty() == brief.is_likely_last_chance(db, request.id, none, today)
  prove every entry in overdue_hopes { overdue.has(entry) }
  prove every entry in overdue {
    overdue_hopes.has(entry) == brief.is_overdue_hope(db, request.id, entry.id, today)
  }

  Prospects { candidates: found, overdue, overdue_hopes }
}

// Returns the overdue backups that someone should look for on the shelf.
pub fn Prospects.worth_a_look(self) -> [Entry] {
  if @candidates.all.is_empty() { @overdue } else { @overdue_hopes }
}
