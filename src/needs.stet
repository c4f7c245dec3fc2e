// Which requests are counting on each backup, so that nobody erases one unawares.
import time { Date }
import server/backend { User }
import ./access { VisibleRequest }
import ./brief
import ./candidates { Entry }
import ./costs { Cost }
import ./request_lists
import ./state { State }

// What an operator is told that a loss would cost. `last_for` has the ids of the requests that
// would have no candidate. `last_likely_for` has those that would have a shorter likely chance or
// lose an overdue hope, since the dialogs count those together.
pub data Warning {
  last_for: List<Text>,
  brings_forward: EarlierChances?,
  last_likely_for: List<Text>,
}

// How many requests would keep a candidate but get an earlier last chance, and the earliest one.
pub data EarlierChances { request_count: Int, earliest: Date }

pub fn warning_of(costs: [Cost]) -> Warning {
  claim every cost in costs {
    if cost.is_last { result.last_for.has(cost.request_id) }
  }

  claim every cost in costs {
    if cost.falls_back_to is some(day) { result.brings_forward is some(it) and it.earliest <= day }
  }

  claim every cost in costs {
    if cost.shortens_likely_chance or cost.loses_overdue_hope {
      result.last_likely_for.has(cost.request_id)
    }
  }

  days = costs.filter_map(cost => cost.falls_back_to)
  Warning {
    last_for: costs.filter(cost => cost.is_last).map(cost => cost.request_id),
    brings_forward: days.min()
      .map(earliest => EarlierChances { request_count: days.size, earliest }),
    last_likely_for: costs
      .filter(cost => cost.shortens_likely_chance or cost.loses_overdue_hope)
      .map(cost => cost.request_id),
  }
}

// Returns the warning for losing these backups together.
pub fn warning_for_all(db: State, operator: User, lost: Set<Text>, today: Date) -> Warning {
  claim if succeeds { result.tells_all(db, id => lost.has(id), today) }

  shelf = db.shelf()
  requests = request_lists.all_open(db, operator)
  at_stake = requests.filter_map(request => cost_if_any(db, request, shelf, lost, today))
  proof warning_tells_all(db, at_stake, id => lost.has(id), today)
  warning_of(at_stake)
}

// Returns none if the request could use none of these backups.
fn cost_if_any(
  db: State,
  request: VisibleRequest,
  shelf: [Entry],
  lost: Set<Text>,
  today: Date,
) -> Cost? {
  proved require request.is_saved_in(db) and brief.is_shelf(db, shelf)
  claim if result is some(cost) {
    cost.request_id == request.id and cost.tells_all(db, id => lost.has(id), today)
  } else {
    not could_use_any(db, request.id, id => lost.has(id))
  }

  stakes = costs.stakes_of(db, request, shelf, today)
  if stakes.usable_ids().any(id => lost.has(id)) { stakes.cost_of(lost) } else { none }
}

// Returns what losing this backup would cost each request that could use it.
pub fn of_backup(db: State, operator: User, id: Text, today: Date) -> List<Cost> {
  claim if succeeds { warning_of(result).tells_all(db, it => it == id, today) }
  claim if succeeds {
    every request_id: Text {
      if brief.would_fit(db, request_id, id) { result.any(cost => cost.request_id == request_id) }
    }
  }

  at_stake: List<Cost> = by_backup(db, operator, today).get(id) else []
  proof warning_tells_all(db, at_stake, it => it == id, today)
  at_stake
}

// Returns what losing each backup alone would cost each request that could use it. The map's keys
// are the backups' ids.
pub fn by_backup(db: State, operator: User, today: Date) -> Map<Text, List<Cost>> {
  // No request that could use a backup is left out, and none has more at stake than it says.
  claim if succeeds {
    every id: Text {
      every backup_id: Text {
        if brief.would_fit(db, id, backup_id) { lists(result, backup_id, id) }
      }
    }
  }

  claim if succeeds { each_tells_all(db, result, today) }

  shelf = db.shelf()
  var needs = Map<Text, List<Cost>>()
  requests = request_lists.all_open(db, operator)
  for done, request in requests {
    invariant every i in 0..done {
      every backup_id: Text {
        if brief.would_fit(db, requests[i].id, backup_id) {
          lists(needs, backup_id, requests[i].id)
        }
      }
    }

    invariant each_tells_all(db, needs, today)

    add_costs_to(edit needs, db, request, shelf, today)
  }

  needs
}

fn add_costs_to(
  edit needs: Map<Text, List<Cost>>,
  db: State,
  request: VisibleRequest,
  shelf: [Entry],
  today: Date,
) {
  proved require request.is_saved_in(db) and brief.is_shelf(db, shelf)
  claim keeps_all(needs, old needs)
  claim if each_tells_all(db, old needs, today) { each_tells_all(db, needs, today) }
  claim every backup_id: Text {
    if brief.would_fit(db, request.id, backup_id) { lists(needs, backup_id, request.id) }
  }

  stakes = costs.stakes_of(db, request, shelf, today)
  backup_ids = stakes.usable_ids()
  for done, backup_id in backup_ids {
    invariant keeps_all(needs, old needs)
    invariant if each_tells_all(db, old needs, today) { each_tells_all(db, needs, today) }
    invariant every i in 0..done { lists(needs, backup_ids[i], request.id) }

    needs.get_or_insert(backup_id, []).push(stakes.cost_of(Set.of([Text(backup_id)])))
  }
}

// ## For the proofs

// Says whether losing these backups would cost no request anything that this leaves out.
pub spec fn Warning.tells_all(self, db: State, is_lost: fn(Text) -> Bool, today: Date) -> Bool {
  every id: Text {
    Cost {
      request_id: id,
      is_last: @last_for.has(id),
      falls_back_to: @brings_forward?.earliest,
      shortens_likely_chance: @last_likely_for.has(id),
      loses_overdue_hope: @last_likely_for.has(id),
    }.tells_all(db, is_lost, today)
  }
}

spec fn each_tells_all(db: State, needs: Map<Text, List<Cost>>, today: Date) -> Bool {
  every backup_id: Text {
    if needs.get(backup_id) is some(listed) {
      every cost in listed { cost.tells_all(db, id => id == backup_id, today) }
    }
  }
}

spec fn keeps_all(needs: Map<Text, List<Cost>>, earlier: Map<Text, List<Cost>>) -> Bool {
  every backup_id: Text {
    every id: Text {
      if lists(earlier, backup_id, id) { lists(needs, backup_id, id) }
    }
  }
}

spec fn lists(needs: Map<Text, List<Cost>>, backup_id: Text, request_id: Text) -> Bool {
  needs.get(backup_id) is some(listed) and any cost in listed { cost.request_id == request_id }
}

spec fn could_use_any(db: State, id: Text, is_lost: fn(Text) -> Bool) -> Bool {
  any backup_id: Text { is_lost(backup_id) and brief.would_fit(db, id, backup_id) }
}

// A warning only needs the costs to the requests that could use one of the backups.
proof fn warning_tells_all(db: State, at_stake: [Cost], is_lost: fn(Text) -> Bool, today: Date) {
  require every cost in at_stake { cost.tells_all(db, is_lost, today) }
  require every id: Text {
    if could_use_any(db, id, is_lost) {
      any cost in at_stake { cost.request_id == id }
    }
  }

  claim warning_of(at_stake).tells_all(db, is_lost, today)
}

// A warning is about the rows before a change. This carries it over to those after, so long as each
// request keeps every other candidate, and each of those is as likely as it was.
pub proof fn warning_is_enough(
  before: State,
  after: State,
  seen: Warning,
  is_lost: fn(Text) -> Bool,
  today: Date,
) {
  require seen.tells_all(before, is_lost, today)
  require every id: Text {
    is_lost(id) or after.backups.row(id) == before.backups.row(id)
  }

  require every id: Text {
    every other: Text {
      brief.is_candidate(after, id, other, today)
        == (not is_lost(other) and brief.is_candidate(before, id, other, today))
    }
  }

  require every id: Text {
    every other: Text {
      brief.is_likely(after, id, other, today)
        == (not is_lost(other) and brief.is_likely(before, id, other, today))
    }
  }

  claim brief.was_warned(before, after, seen, today)
}
