// Which requests are in each list. Every one is opened through access.stet.
import server/backend { User }
import ./access { VisibleRequest }
import ./brief
import ./state { State }

// Returns everyone's open requests.
pub fn all_open(db: State, operator: User) -> List<VisibleRequest> {
  claim if operator.role >= 1 { succeeds }
  claim if succeeds { are_saved(db, result) }
  claim if succeeds {
    every id: Text { result.any(it => it.id == id) == brief.is_open(db, id) }
  }

  db.requests
    .all_with_key(it => it.is_open, true)
    .keys()
    .map(id => access.request(db, operator, id))
}

pub data OwnPage { requests: List<VisibleRequest>, number: Size, count: Size }

const ended_per_page = 100

// The first page starts with the user's open requests. Any number may have ended, so each page has
// only some of those, and only its own are read.
pub fn own_page(db: State, user: User, wanted: Int) -> OwnPage {
  claim succeeds and if 1 <= wanted <= result.count { result.number == wanted }
  claim succeeds
    and every it in result.requests { it.is_saved_in(db) and it.researcher_id == user.id }
  claim succeeds and every id: Text {
    result.requests.any(it => it.id == id) == is_on_own_page(db, user, result.number, id)
  }

  count = max(1, db.requests.count_by(it => it.ended_for, user.id).ceil_div(ended_per_page))
  number = wanted.clamp(1, count)
  open: List<VisibleRequest> = if number == 1 { waiting_first(own_open(db, user)) } else { [] }
  ended = with_ids(db, user, ended_ids_on(db, user, number))
  OwnPage { requests: open + ended, number, count }
}

// The first page has all the open ones, and each has the next hundred that have ended.
pub spec fn is_on_own_page(db: State, user: User, page: Size, id: Text) -> Bool {
  newest = own_ended_ids(db, user, u32(100 * page))
  (page == 1 and db.requests.row(id)?.owner == user.id and brief.is_open(db, id))
    or newest[min(100 * (page - 1), newest.size)..].has(id)
}

// Those with a copy to check go before the rest, and otherwise the newest comes first.
fn waiting_first(oldest_first: [VisibleRequest]) -> List<VisibleRequest> {
  claim every id: Text {
    result.any(it => it.id == id) == oldest_first.any(it => it.id == id)
  }

  claim every it in result { oldest_first.has(it) }

  oldest_first.reversed().sorted_by(request => request.row.restore is none)
}

// Returns the ids of the ended requests that are on this page, newest first.
fn ended_ids_on(db: State, user: User, page: Size) -> List<Text> {
  newest = own_ended_ids(db, user, u32(page * ended_per_page))
  newest[(page - 1) * ended_per_page..].list()
}

// Returns the user's own open requests, oldest first.
fn own_open(db: State, user: User) -> List<VisibleRequest> {
  claim succeeds and are_saved(db, result)
  claim succeeds and every id: Text {
    result.any(it => it.id == id)
      == (db.requests.row(id)?.owner == user.id and brief.is_open(db, id))
  }

  db.requests
    .all_with_key(it => it.open_for, user.id)
    .keys()
    .map(id => access.request(db, user, id))
}

// Returns the ids of the newest `count` of the user's own ended requests, newest first.
fn own_ended_ids(db: State, user: User, count: u32) -> List<Text> {
  claim result.size <= count
  claim every id in result { brief.is_own_ended(db, user, id) }
  claim every i in 0..result.size {
    every j in 0..i { result[i] < result[j] }
  }

  claim every id: Text {
    if brief.is_own_ended(db, user, id) {
      result.has(id) or (result.size == count and every listed in result { id < listed })
    }
  }

  db.requests.all_with_key(it => it.ended_for, user.id).reversed().limit(count).keys()
}

fn with_ids(db: State, user: User, ids: [Text]) -> List<VisibleRequest> {
  claim succeeds == every id in ids { brief.may_see(db, user, id) }
  claim if succeeds {
    every it in result { it.is_saved_in(db) }
  }

  claim if succeeds {
    every id: Text { result.any(it => it.id == id) == ids.has(id) }
  }

  ids.map(id => access.request(db, user, id))
}

spec fn are_saved(db: State, requests: [VisibleRequest]) -> Bool {
  requests.all_distinct(it => it.id) and every it in requests { it.is_saved_in(db) }
}
