// What has happened to a request, and the messages between its researcher and the desk.
import server/backend { Tx, User }
import server/private_rows { Private }
import server/store
import ./access { VisibleRequest }
import ./account
import ./brief
import ./notices
import ./quotas
import ./rows { Event, Happening, Message }
import ./state { EventIndexes, State }

// Anyone can take any name, so `is_researchers` says whether the request's researcher did this. For
// a correction, `old_area` names the storage area that the request had, unless that's removed.
pub data ShownEvent {
  key id: Text,
  who: Text,
  is_researchers: Bool,
  at: Moment,
  what: Happening,
  old_area: Text?,
}

// The events are oldest first. If there are any before them, `earlier` is what to pass as `before`.
pub data HistoryPage { events: List<ShownEvent>, earlier: Text? }

const page_size = 100

// Gives a request's newest events, or the newest that came before the one with this id. A history
// has no limit, so nothing may hold all of one.
export query list(user: User, db: State, id: Text, before: Text?) -> HistoryPage {
  claim if succeeds { result.events.size <= 100 }
  claim if succeeds {
    every shown in result.events { is_as_saved(db, id, shown) }
  }

  researcher_id = access.request(db, user, id).researcher_id
  var newest = newest_events(db, user, id, before, page_size + 1)
  has_earlier = newest.size > page_size
  newest.truncate(page_size)
  events = newest.reversed().map(((event_id, event)) => ShownEvent {
    id: event_id,
    who: account.name_of(db, event.actor_id),
    is_researchers: event.actor_id == researcher_id,
    at: event.at,
    what: event.what,
    old_area: old_area_of(db, event.what),
  })

  HistoryPage { earlier: if has_earlier { events[0].id } else { none }, events }
}

// Returns up to `count` of a request's events with their ids, newest first. They start from the
// one that precedes the id `before`, or else from the newest.
fn newest_events(
  db: State,
  user: User,
  id: Str,
  before: Text?,
  count: Size,
) -> List<(Text, Event)> {
  claim if succeeds {
    every (event_id, event) in result { db.event((id, event_id)) == event }
  }

  request = access.request(db, user, id)
  events_before(db.history, user, request.id, before, count)
}

// This takes only its own table, so that privacy.stet can prove that the others make no difference.
fn events_before(
  events: store.Table<(Text, Text), Private<Event>, store.InMemory, EventIndexes>,
  user: User,
  id: Text,
  before: Text?,
  count: Size,
) -> List<(Text, Event)> {
  claim every (event_id, event) in result {
    events.row((id, event_id)) is some(stored) and access.read(user, stored) == event
  }

  end = before.map(event_id => (id, event_id))
  events.all().under(id).before(end).reversed().limit(count).to_list().map(((key, stored)) => {
    (key.1, access.read(user, stored) else panic("an event has its request's owner"))
  })
}

spec fn is_as_saved(db: State, id: Text, shown: ShownEvent) -> Bool {
  event = db.event((id, shown.id)) else return false
  (shown.at, shown.what) == (event.at, event.what)
    and shown.is_researchers == (db.requests.row(id)?.owner == event.actor_id)
}

fn old_area_of(db: State, what: Happening) -> Text? {
  :corrected(was) = what else return none
  db.areas.get(was.area_id)?.details.name
}

// Returns the newest of a request's events that `counts`, without reading those before it.
pub fn latest_event(db: State, user: User, id: Str, counts: fn(Event) -> Bool) -> Event? {
  claim succeeds == brief.may_see(db, user, id)

  request = access.request(db, user, id)
  for row in db.history.all().under(request.id).reversed() {
    stored = row.value()
    event = access.read(user, stored) else panic("an event has its request's owner")
    if counts(event) { return event }
  }

  none
}

// A request that has ended takes no messages, since nobody at the desk would notice them.
export mutation say(user: User, edit db: State, edit tx: Tx, id: Text, message: Message) {
  request = access.open_request(db, user, id)
  quotas.check_may_write(db, tx)
  record(edit db, edit tx, request, :said(message))
  notices.tell_researcher(edit tx, request, :message)
}

// Adds something that the caller has just done to a request's history.
pub fn record(edit db: State, edit tx: Tx, request: VisibleRequest, what: Happening) {
  claim any id: Text {
    (old db).history.row((request.id, id)) is none
      and db.history.differs_only_at(old db.history, (request.id, id))
      and db.history.row((request.id, id))?.owner == request.researcher_id
      and db.event((request.id, id)) == Event { actor_id: tx.user_id, at: tx.now, what }
  }

  event = Event { actor_id: tx.user_id, at: tx.now, what }
  db.history.insert((request.id, tx.new_id()), Private(request.researcher_id, event))
}
