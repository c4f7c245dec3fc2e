// How a researcher asks for a folder, and corrects what they asked for.
import calls { Edit }
import time { Date }
import server/backend { Now, Tx, User }
import server/private_rows { Private }
import ./access { RequestAction, VisibleRequest }
import ./addresses
import ./brief
import ./history
import ./quotas
import ./request_lists
import ./reservations
import ./rows { Request, RequestDetails }
import ./state { database, State }
import ./summaries { Situation, Summary }

export query today(_: User, db: State, now: Now) -> Date { db.date_at(now) }

pub data OwnRequests { today: Date, requests: List<Summary>, page: Size, page_count: Size }

// Gives a page of the user's own requests. If there's no such page, it gives the nearest.
export query mine(user: User, db: State, now: Now, page: Int) -> OwnRequests {
  claim succeeds and result.today == db.date_at(now)
  claim succeeds and every it in result.requests { db.requests.row(it.id)?.owner == user.id }
  claim succeeds and if 1 <= page <= result.page_count { result.page == page }
  claim succeeds and every id: Text {
    result.requests.any(it => it.id == id)
      == request_lists.is_on_own_page(db, user, result.page, id)
  }

  claim succeeds and every it in result.requests { brief.is_true(db, it, result.today) }

  (shown, today) = (request_lists.own_page(db, user, page), db.date_at(now))
  requests = summaries.list_of(db, shown.requests, today)
  OwnRequests { today, requests, page: shown.number, page_count: shown.count }
}

pub data ShownRequest {
  today: Date,
  summary: Summary,
  situation: Situation,
  details: RequestDetails,
  is_mine: Bool,
  may: List<RequestAction>,
}

export query one(user: User, db: State, now: Now, id: Text) -> ShownRequest {
  claim succeeds == brief.may_see(db, user, id)
  claim if succeeds {
    result.today == db.date_at(now)
      and result.summary.id == id
      and brief.request(db, id)?.details == result.details
      and brief.is_true(db, result.summary, result.today)
      and (result.situation.stage is :nothing_left) == (result.summary.stage is :nothing_left)
  }

  (request, today) = (access.request(db, user, id), db.date_at(now))
  summary = summaries.one(db, request, today)
  ShownRequest {
    today,
    situation: summaries.situation_at(db, request, summary.stage),
    may: access.request_actions(user, request, summary.stage),
    summary,
    details: request.row.details,
    is_mine: access.is_researcher_of(user, request),
  }
}

// Tells an operator who is asking, since a name proves nothing. It isn't part of `one`, because a
// query that takes `db` can't read the accounts.
export query researcher_email(user: User, id: Text) -> Text? {
  claim if succeeds and user.role < 1 { result is none }
  claim if succeeds and result is some(address) { address.bytes.is_ascii() }

  request = access.request(database.state(), user, id)
  if not access.may_see_emails(user) { return none }
  database.members().get(request.researcher_id).map(member => addresses.in_ascii(member.name))
}

export mutation add(user: User, edit db: State, edit tx: Tx, details: RequestDetails) -> Text {
  check_details(db, details, db.date_at(tx.now))
  quotas.check_may_open(db, tx)
  id = tx.new_id()
  db.requests.insert(id, Private(user.id, Request { details, filed_at: tx.now }))

  // The proofs of the store's rules need to be told what's inside the new row.
  prove brief.request(db, id) == Request { details, filed_at: tx.now }
  history.record(edit db, edit tx, access.request(db, user, id), :asked)
  id
}

export mutation update(
  user: User,
  edit db: State,
  edit tx: Tx,
  id: Text,
  change: Edit<RequestDetails>,
) -> RequestDetails {
  (request, day) = (access.request(db, user, id), db.date_at(tx.now))
  access.permit(user, request, summaries.situation_of(db, request, day).stage, :correct)
  details = change.over(request.row.details)
  if details == request.row.details { return details }

  check_details(db, details, day)
  quotas.check_may_write(db, tx)
  corrected = VisibleRequest { ..request, row: Request { ..request.row, details } }
  corrected.save(edit db)
  history.record(edit db, edit tx, request, :corrected(request.row.details))
  reservations.end_unfit(edit db, edit tx, corrected, day)
  details
}

fn check_details(db: State, details: RequestDetails, today: Date) {
  if not db.areas.has(details.area_id) {
    fail calls.invalid("Choose one of the storage areas.", field: "area_id")
  }

  if details.noticed > today {
    fail calls.invalid("That day hasn't come yet at the desk.", field: "noticed")
  }
}
