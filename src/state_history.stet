// What a change has to add to the requests' histories, for the rules and for the proofs of loops.
part of state

// What has been done with a backup for a request.
pub type Deed = reserved | let_go | tried(Outcome) | undid_try

fn is_told_by(deed: Deed, label: Str, what: Happening) -> Bool {
  match (deed, what) {
    (:reserved, :reserved(named)) | (:undid_try, :undid_try(named)) => named == label
    (:let_go, :released(named) | :erased(named) | :tried(named, _, _)) => named == label
    (:tried(outcome), :tried(named, told, _)) => named == label and told == outcome
    else => false
  }
}

// Says whether a request's history has gained an event that tells of this deed. What it has gained
// is at its end, so this starts there, and doesn't read the older events.
fn State.tells_of(self, before: State, request_id: Str, backup_id: Str, deed: Deed) -> Bool {
  claim result == @has_gained(before, request_id, backup_id, deed)

  backup = before.backups.get(backup_id) else return false
  for row in @history.all().under(request_id).reversed() {
    invariant every id: Text {
      if before.history.row((request_id, id)) is none
          and @event((request_id, id)) is some(event)
          and is_told_by(deed, backup.details.label, event.what) {
        _rest.rows_left().has((request_id, id))
      }
    }

    if before.history.has(row.key()) { continue }
    if is_told_by(deed, backup.details.label, inside(row.value()).what) { return true }
  }

  false
}

pub spec fn State.has_gained(
  self,
  before: State,
  request_id: Text,
  backup_id: Text,
  deed: Deed,
) -> Bool {
  backup = before.backups.row(backup_id) else return false
  any id: Text {
    before.history.row((request_id, id)) is none
      and @event((request_id, id)) is some(event)
      and is_told_by(deed, backup.details.label, event.what)
  }
}

pub spec fn State.event(self, key: (Text, Text)) -> Event? {
  row = try @history.row(key)
  row.read(private_rows.read_as(row.owner))
}

// Says whether the histories have only been added to, in the caller's name.
pub spec fn State.has_only_added_events(self, before: State, caller: Text) -> Bool {
  every key: (Text, Text) {
    if before.history.row(key) is not none {
      identical(@history.row(key), before.history.row(key))
    } else if @history.row(key) is some(row) {
      @event(key)?.actor_id == caller and @requests.row(key.0)?.owner == row.owner
    }
  }
}

// Says whether the only change is that reservations have ended, and the histories tell of it.
pub spec fn State.has_only_let_go(self, before: State, caller: Text) -> Bool {
  identical(self, State { ..before, reservations: @reservations, history: @history })
    and @has_only_added_events(before, caller)
    and every backup_id: Text {
      every id: Text {
        identical(@reservations.row((backup_id, id)), before.reservations.row((backup_id, id)))
          or (@reservations.row((backup_id, id)) is none
            and @has_gained(before, id, backup_id, :let_go))
      }
    }
}
