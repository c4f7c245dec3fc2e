// The rules that every change has to follow, whichever mutation, job or sign-up makes it. If one is
// broken, nothing is saved. Mutations check first, so that they can say what's wrong.
part of state

pub State is saved_state.Stored {
  keeps_members = true
  keeps_jobs = true
  staff_role = Role.operator.rank()  // This is the lowest rank for an export that takes `Staff`.

  fn rules(before: State, after: State, edit tx: saved_state.Tx) {
    State { names, areas, backups, requests, reservations, tries, history, time_zone } = after
    (user_id, is_operator) = (copy tx.user_id, roles.is_operator(tx.role))

    only_own_name = names.all_changes(before.names, (id, _, _) => id == user_id)
    tx.guard_rule("only operators can set someone else's name", is_operator or only_own_name)

    same_zone = time_zone == before.time_zone
    tx.guard_rule("no user changes the time zone", same_zone or user_id == "")

    same_areas = areas.all_changes(before.areas, (_, _, _) => false)
    tx.guard_rule("only operators change the storage areas", is_operator or same_areas)

    same_backups = backups.all_changes(before.backups, (_, _, _) => false)
    tx.guard_rule("only operators change the backups", is_operator or same_backups)

    requests_stay = requests.all_changes(before.requests, (_, old_row, new_row) => {
      old_row is none or new_row?.owner == old_row?.owner
    })

    tx.guard_rule("a request is never deleted or handed to someone else", requests_stay)

    in_own_words = requests.all_new_values(
      before.requests,
      row => (row.owner, inside(row).details),
      ((owner, _)) => owner == user_id,
    )
    tx.guard_rule("only its researcher says what a request asks for", in_own_words)

    own_results = requests.all_changes(before.requests, (_, old_row, new_row) => {
      result_in(old_row) == result_in(new_row) or new_row?.owner == user_id
    })

    tx.guard_rule(
      "only its researcher confirms a request's result, or takes that back",
      own_results,
    )

    spares_reserved = backups.all_changes(before.backups, (id, _, backup) => {
      is_kept = backup is some(kept) and kept.erasure is none
      is_kept or before.reservation_by_another(id, user_id) is none
    })

    tx.guard_rule("a reserved backup isn't erased or removed by another operator", spares_reserved)

    today = before.date_at(tx.now)
    reserves_properly = reservations.all_changes(
      before.reservations,
      ((backup_id, id), _, made) => {
        reservation = made else return true
        is_operator
          and reservation.operator_id == user_id
          and before.is_candidate(id, backup_id, today)
      },
    )
    tx.guard_rule("an operator reserves only a candidate, in their own name", reserves_properly)

    releases_properly = reservations.all_changes(before.reservations, ((_, id), ended, _) => {
      reservation = ended else return true
      reservation.operator_id == user_id
        or roles.is_admin(tx.role)
        or before.requests.get(id)?.owner == user_id
    })

    tx.guard_rule(
      "only its operator, an admin or the researcher ends a reservation",
      releases_properly,
    )

    tries_properly = tries.all_changes(before.tries, ((id, backup_id), _, made) => {
      recorded = made else return is_operator
      is_operator and recorded.operator_id == user_id and before.is_candidate(id, backup_id, today)
    })

    tx.guard_rule(
      "only operators record tries, of candidates and in their own name",
      tries_properly,
    )

    history_stays = history.all_old_rows(before.history, _ => false)
    tx.guard_rule("a request's history is never rewritten", history_stays)

    is_signed =
      history.all_new_values(before.history, row => inside(row).actor_id, id => id == user_id)
    tx.guard_rule("nobody adds to a history in someone else's name", is_signed)
  }

  // These are also tested on all the saved rows when a new build starts.
  fn invariants(before: State, after: State, edit checks: saved_state.Checks) {
    State { areas, backups, requests, reservations, tries, .. } = after

    covers_real_areas = backups.all_new_values(
      before.backups,
      backup => backup.details.area_ids,
      ids => ids.all(id => areas.has(id)),
    )
    checks.guard_rule("a backup's storage areas exist", covers_real_areas)

    names_real_area = requests.all_new_values(
      before.requests,
      row => inside(row).details.area_id,
      id => areas.has(id),
    )
    checks.guard_rule("a request's storage area exists", names_real_area)

    areas_stay =
      areas.all_changes(before.areas, (id, _, _) => areas.has(id) or not after.is_area_in_use(id))
    checks.guard_rule("a storage area that's in use isn't removed", areas_stay)

    // There are only ever a few reservations, so this looks at all of them. The day makes no
    // difference, since a reserved backup doesn't expire.
    any_day = time.date(Moment.epoch())
    still_fit =
      reservations.all().keys().all(((backup_id, id)) => after.is_candidate(id, backup_id, any_day))
    checks.guard_rule("a reserved backup is still a candidate", still_fit)

    tried_backups_stay = backups.all_changes(before.backups, (id, _, _) => {
      backups.has(id) or tries.count_by(it => it.backup, id) == 0
    })

    checks.guard_rule("a backup that was tried isn't removed", tried_backups_stay)

    rests_on_good_try = requests.all_changes(
      before.requests,
      (id, _, _) => after.has_sound_restore(id),
    ) and tries.all_changes(before.tries, ((id, _), _, _) => after.has_sound_restore(id))
    checks.guard_rule("a restored copy comes from a good try", rests_on_good_try)
  }
}

// A request that has ended has no candidates.
fn State.is_candidate(self, request_id: Str, backup_id: Str, today: Date) -> Bool {
  row = @requests.get(request_id) else return false
  request = inside(row)
  request.ending is none
    and @standing(request_id, request.details, backup_id, today) == some(:candidate)
}

fn State.has_sound_restore(self, request_id: Str) -> Bool {
  row = @requests.get(request_id) else return true
  restore = inside(row).restore else return true
  @tries.get((request_id, restore.backup_id))?.outcome == some(:good)
}

// Returns what a researcher has confirmed, if anything.
fn result_in(row: Private<Request>?) -> (Ending, Restore?)? {
  request = inside(try row)
  ending = try request.ending
  if ending is :closed { none } else { (ending, request.restore) }
}

// The rules have to see into everyone's requests. main.stet claims that nothing else does this way.
fn inside<T: Copy + Owned>(row: Private<T>) -> T {
  row.read(private_rows.read_as(row.owner)) else panic("a row's owner can read it")
}
