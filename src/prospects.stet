// Which backups on the shelf could help a request. Whatever shows or counts those gets them from
// here. A request that has ended has none.
import time { Date }
import ./access { VisibleRequest }
import ./brief
import ./candidates { Entry }
import ./likelihood
import ./state { State }

// Both lists are newest first.
pub data Candidates { all: List<Entry> = [], likely: List<Entry> = [] }

pub spec fn Candidates.belong_to(self, db: State, id: Text, today: Date) -> Bool {
  brief.are_candidates(db, id, @all, today)
    and brief.are_likely(db, id, @likely, today)
    and (@likely.size < @all.size or not brief.has_unlikely(db, id, today))
}

// This is all that a summary needs, and it saves the second pass over the shelf that `of` makes.
pub fn candidates_of(
  db: State,
  request: VisibleRequest,
  shelf: [Entry],
  today: Date,
) -> Candidates {
  proved require request.is_saved_in(db) and brief.is_shelf(db, shelf)
  claim result.belong_to(db, request.id, today)
  claim every i in 1..result.all.size {
    result.all[i - 1].backup.details.taken_on >= result.all[i].backup.details.taken_on
  }

  if request.row.ending is not none { return Candidates {} }
  all = db.search_for(request.id, request.row.details).candidates(shelf, today)
  Candidates { likely: likelihood.undoubted(db, request, all), all }
}

// `overdue` has the backups that would be candidates if their erase dates were moved. If there are
// candidates but none is likely, `overdue_hopes` has those of them that would be likely.
pub data Prospects {
  candidates: Candidates = Candidates {},
  overdue: List<Entry> = [],
  overdue_hopes: List<Entry> = [],
}

pub spec fn Prospects.belong_to(self, db: State, id: Text, today: Date) -> Bool {
  @candidates.belong_to(db, id, today)
    and brief.are_just(db, @overdue, it => brief.is_overdue(db, id, it, today))
    and brief.are_just(db, @overdue_hopes, it => brief.is_overdue_hope(db, id, it, today))
}

pub fn of(db: State, request: VisibleRequest, shelf: [Entry], today: Date) -> Prospects {
  proved require request.is_saved_in(db) and brief.is_shelf(db, shelf)
  claim result.belong_to(db, request.id, today)
  claim identical(result.candidates, candidates_of(db, request, shelf, today))
  claim brief.are_just(
    db,
    result.worth_a_look(),
    it => brief.is_worth_a_look(db, request.id, it, today),
  )

  if request.row.ending is not none { return Prospects {} }
  found = candidates_of(db, request, shelf, today)
  overdue = db.search_for(request.id, request.row.details).overdue(shelf, today)
  has_only_unlikely = found.likely.is_empty() and not found.all.is_empty()
  Prospects {
    candidates: found,
    overdue_hopes: if has_only_unlikely { likelihood.undoubted(db, request, overdue) } else { [] },
    overdue,
  }
}

// Returns the overdue backups that someone should look for on the shelf.
pub fn Prospects.worth_a_look(self) -> [Entry] {
  if @candidates.all.is_empty() { @overdue } else { @overdue_hopes }
}
