// The operators' list of the requests that have ended. There can be any number of those, so it's
// searched, filtered and sorted here, by reading one at a time.
import locale
import messages
import text_search
import time { Date }
import tzdata
import extra/data_table { Query, ServerPage, Sort }
import extra/text_order
import server/backend { Staff, User }
import ./access
import ./prospects { Candidates }
import ./sorted_part
import ./state { State }
import ./summaries { Summary }

// Gives the page that a table asks for, or the last one if there's no such page. The search reads
// the day of asking as it's shown in `time_zone`, which is the browser's. This doesn't take the
// time, so that an open screen only asks again when something has changed.
export query list(staff: Staff, db: State, query: Query, time_zone: Text?) -> ServerPage<Summary> {
  (operator, orders) = (User.of_staff(staff), query.orders("-filed_at"))
  first_order = orders.first() else Sort { field: "filed_at", is_descending: true }

  // It's none if they all match, and the usual order then reads only the page's requests.
  matching = if query.is_filtered() {
    some(search(db, operator, query, time_zone else db.time_zone))
  } else {
    none
  }

  total = matching?.size else db.requests.count_by(it => it.is_open, false)
  start = min(query.offset(), max(total - 1, 0) / query.limit() * query.limit())
  end = min(start + query.limit(), total)
  ids = match (first_order, matching) {
    (Sort { field: "filed_at", is_descending }, none) =>
      by_time(db, is_descending, end)[start..].list()
    (Sort { field: "filed_at", is_descending }, some(found)) =>
      (if is_descending { found.reversed() } else { found })[start..end].list()
    (_, none) => sorted(db, operator, by_time(db, false, total), orders, start, end)
    (_, some(found)) => sorted(db, operator, found, orders, start, end)
  }

  ServerPage { rows: ids.map(id => row_of(db, operator, id)), total, query }
}

fn row_of(db: State, operator: User, id: Str) -> Summary {
  summaries.summary_of(db, access.request(db, operator, id), Candidates {})
}

// Returns the ids of the first `count` to be asked, or of the last.
fn by_time(db: State, is_newest_first: Bool, count: Int) -> List<Text> {
  oldest_first = db.requests.all_by(it => it.ended_by_time)
  (if is_newest_first { oldest_first.reversed() } else { oldest_first }).limit(count).keys()
}

// Returns the ids of those that pass the filters and have every word, oldest first.
fn search(db: State, operator: User, query: Query, time_zone: Str) -> List<Text> {
  zone = tzdata.load(time_zone)
    else tzdata.load(db.time_zone)
    else panic("main only saves a zone that exists")
  (words, areas, results) =
    (query.search_words(), query.filter_values("area"), query.filter_values("stage"))
  var found = List<Text>()
  for entry in db.requests.all_by(it => it.ended_by_time) {
    row = row_of(db, operator, entry.key())
    if (areas.is_empty() or areas.has(row.area))
        and (results.is_empty() or results.has(row.stage.name))
        and (words.is_empty() or has_words(row, zone.to_local(row.filed_at).date, words)) {
      found.push(row.id)
    }
  }

  found
}

fn has_words(row: Summary, day: Date, words: [Text]) -> Bool {
  asked = with Intl = messages.English {} { locale.date(day) }
  text = text_search.fold("{row.folder} {row.researcher} {row.area} {row.stage.label} {asked}")
  words.all(word => text.contains(word))
}

// Returns those of the ids that these orders put from `start` up to `end`. Ties stay as they are.
fn sorted(
  db: State,
  operator: User,
  ids: [Text],
  orders: [Sort],
  start: Size,
  end: Size,
) -> List<Text> {
  positions = sorted_part.positions(
    ids.size,
    start,
    end,
    i => sort_keys(row_of(db, operator, ids[i]), orders),
    (keys, others) => is_before(keys, others, orders),
  )
  positions.map(i => ids[i])
}

fn sort_keys(row: Summary, orders: [Sort]) -> List<Text> {
  orders.map(order => text_order.sort_key(match order.field {
    "folder" => row.folder
    "area" => row.area
    "stage" => row.stage.label
    else => "{row.filed_at.ms()}"
  }))
}

fn is_before(keys: [Text], others: [Text], orders: [Sort]) -> Bool {
  for i, order in orders {
    if keys[i] != others[i] { return (keys[i] < others[i]) != order.is_descending }
  }

  false
}
