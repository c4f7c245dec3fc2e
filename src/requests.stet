// How a researcher asks for a folder, and corrects what they asked for.
import calls { Edit }
import time { Date }
import server/backend { Now, Tx, User }
import server/private_rows { Private }
import ./access { RequestAction, Ticket }
import ./addresses
import ./brief
import ./history
import ./quotas
import ./reservations
import ./rows { Request, RequestDetails }
import ./state { database, State }
import ./summaries { RequestList, Situation, Summary }

export query today(_: User, db: State, now: Now) -> Date { db.date_at(now) }

// Gives the user's own requests, newest first. Those that wait for their answer go before the rest,
// and those that have ended after.
export query mine(user: User, db: State, now: Now) -> RequestList {
  claim succeeds and result.today == db.date_at(now)
  claim succeeds and every id: Text {
    result.requests.any(it => it.id == id) == (db.requests.row(id)?.owner == user.id)
  }

  claim succeeds and every it in result.requests { brief.is_true(db, it, result.today) }

  tickets = access.own_tickets(db, user).reversed().sorted_by(ticket => group_of(ticket.request))
  summaries.list_of(db, tickets, db.date_at(now))
}

fn group_of(request: Request) -> Int {
  if request.ending is not none { 2 } else if request.restore is none { 1 } else { 0 }
}

pub data ShownRequest {
  today: Date,
  summary: Summary,
  situation: Situation,
  details: RequestDetails,
  is_mine: Bool,
  may: List<RequestAction>,
}

export query one(user: User, db: State, now: Now, id: Text) -> ShownRequest {
  claim succeeds == brief.may_see(db, user, id)
  claim if succeeds {
    result.today == db.date_at(now)
      and result.summary.id == id
      and brief.request(db, id)?.details == result.details
      and brief.is_true(db, result.summary, result.today)
      and (result.situation.stage is :nothing_left) == (result.summary.stage is :nothing_left)
  }

  (ticket, today) = (access.ticket(db, user, id), db.date_at(now))
  situation = summaries.situation_of(db, ticket, today)
  ShownRequest {
    today,
    summary: summaries.summary_of(
      db,
      ticket,
      summaries.candidates_of(db, ticket, db.shelf(), today),
    ),
    may: access.request_actions(user, ticket, situation.stage),
    situation,
    details: ticket.request.details,
    is_mine: access.is_researcher_of(user, ticket),
  }
}

// Tells an operator who is asking, since a name proves nothing. It isn't part of `one`, because a
// query that takes `db` can't read the accounts.
export query researcher_email(user: User, id: Text) -> Text? {
  claim if succeeds and user.role < 1 { result is none }
  claim if succeeds and result is some(address) { address.bytes.is_ascii() }

  ticket = access.ticket(database.state(), user, id)
  if not access.may_see_emails(user) { return none }
  database.members().get(ticket.researcher_id).map(member => addresses.in_ascii(member.name))
}

export mutation add(user: User, edit db: State, edit tx: Tx, details: RequestDetails) -> Text {
  check_details(db, details, db.date_at(tx.now))
  quotas.check_may_open(db, tx)
  id = tx.new_id()
  db.requests.insert(id, Private(user.id, Request { details, filed_at: tx.now }))

  // The proofs of the store's rules need to be told what's inside the new row.
  prove brief.request(db, id) == Request { details, filed_at: tx.now }
  history.record(edit db, edit tx, access.ticket(db, user, id), :asked)
  id
}

export mutation update(
  user: User,
  edit db: State,
  edit tx: Tx,
  id: Text,
  change: Edit<RequestDetails>,
) -> RequestDetails {
  (ticket, day) = (access.ticket(db, user, id), db.date_at(tx.now))
  access.permit(user, ticket, summaries.situation_of(db, ticket, day).stage, :correct)
  details = change.over(ticket.request.details)
  if details == ticket.request.details { return details }

  check_details(db, details, day)
  quotas.check_may_write(db, tx)
  corrected = Ticket { ..ticket, request: Request { ..ticket.request, details } }
  corrected.save(edit db)
  history.record(edit db, edit tx, ticket, :corrected(ticket.request.details))
  reservations.end_unfit(edit db, edit tx, corrected, day)
  details
}

fn check_details(db: State, details: RequestDetails, today: Date) {
  if not db.areas.has(details.area_id) {
    fail calls.invalid("Choose one of the storage areas.", field: "area_id")
  }

  if details.noticed > today {
    fail calls.invalid("That day hasn't come yet at the desk.", field: "noticed")
  }
}
