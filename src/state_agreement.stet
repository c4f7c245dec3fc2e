// How the saved rows agree with one another. The spec functions say it for the proofs, and the rest
// test it for `State.invariants`.
part of state

// A folder only counts as recovered after a good try, and a copy is only offered after one.
spec fn State.has_good_restores(self) -> Bool {
  every id: Text { @has_good_restore(id) }
}

spec fn State.has_good_restore(self, id: Text) -> Bool {
  request = brief.request(self, id) else return true
  restore = request.restore else return request.ending != some(:recovered)
  @tries.row((id, restore.backup_id))?.outcome == some(:good)
}

// A reserved backup is a candidate of its request, whatever the day.
pub spec fn State.has_fitting_reservations(self) -> Bool {
  every key: (Text, Text) {
    if @reservations.row(key) is not none { brief.would_fit(self, key.1, key.0) }
  }
}

pub proof fn new_state_agrees_with_itself() {
  claim State {}.has_good_restores() and State {}.has_fitting_reservations()
}

// The harm to avoid is that an operator reserves a backup, and it drops off the request's list.
pub proof fn reserved_backup_is_always_a_candidate(
  db: State,
  id: Text,
  backup_id: Text,
  day: Date,
) {
  require db.has_fitting_reservations() and db.reservations.row((backup_id, id)) is not none
  claim brief.is_candidate(db, id, backup_id, day)
}

// There are only ever a few reservations, so this looks at all of them. The day makes no
// difference, since a reserved backup stays a candidate past its erase date.
fn State.reservations_still_fit(self) -> Bool {
  claim result == @has_fitting_reservations()

  any_day = time.date(Moment.epoch())
  @reservations.all().keys().all(((backup_id, id)) => @is_candidate(id, backup_id, any_day))
}

fn State.has_only_sound_restores(self) -> Bool {
  claim result == @has_good_restores()

  @requests.all().keys().all(id => @has_sound_restore(id))
}

fn State.has_sound_restore(self, request_id: Str) -> Bool {
  claim result == @has_good_restore(request_id)

  restore = @request(request_id)?.restore else return true
  @tries.get((request_id, restore.backup_id))?.outcome == some(:good)
}
