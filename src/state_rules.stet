// The rules that every change has to follow, whichever mutation, job or sign-up makes it. If one is
// broken, nothing is saved. Mutations check first, so that they can say what's wrong.
part of state

pub State is saved_state.Stored {
  keeps_members = true
  keeps_jobs = true
  staff_role = Role.operator.rank()  // This is the lowest rank for an export that takes `Staff`.

  // `stet prove` shows that no mutation can break a `keeps_rule`. It only follows a mutation's
  // loops if the rule compares the tables right here, so this is one long function. In
  // `all_changes`, a row is none before it's added, and after it's removed.
  fn rules(before: State, after: State, edit tx: saved_state.Tx) {
    State { names, areas, backups, requests, reservations, tries, history, time_zone } = after
    (caller, today) = (copy tx.user_id, before.date_at(tx.now))
    (is_operator, is_admin) = (roles.is_operator(tx.role), roles.is_admin(tx.role))

    // ## The desk's own lists

    own_name = names.all_changes(before.names, (id, _, _) => id == caller)
    naming = tx.keeps_rule("only operators can set someone else's name", is_operator or own_name)
    proved require naming

    same_zone = time_zone == before.time_zone
    zoning = tx.keeps_rule("no user changes the time zone", same_zone or caller == "")
    proved require zoning

    same_areas = areas.all_changes(before.areas, (_, _, _) => false)
    mapping = tx.keeps_rule("only operators change the storage areas", is_operator or same_areas)
    proved require mapping

    same_backups = backups.all_changes(before.backups, (_, _, _) => false)
    listing = tx.keeps_rule("only operators change the backups", is_operator or same_backups)
    proved require listing

    own_erasures = backups.all_new_values(
      before.backups,
      backup => backup.erasure,
      erasure => erasure is none or erasure?.operator_id == caller,
    )
    marking = tx.keeps_rule("an operator marks a backup erased in their own name", own_erasures)
    proved require marking

    // ## Requests

    same_owners = requests.all_changes(before.requests, (_, old_row, new_row) => {
      old_row is none or new_row?.owner == old_row?.owner
    })

    owning = tx.keeps_rule("a request is never deleted or handed to someone else", same_owners)
    proved require owning

    own_requests = requests.all_changes(before.requests, (_, _, row) => row?.owner == caller)
      and history.all_changes(before.history, (_, _, row) => row is none or row?.owner == caller)
    meddling = tx.keeps_rule(
      "a researcher leaves other people's requests alone",
      is_operator or own_requests,
    )
    proved require meddling

    own_words = requests.all_new_values(
      before.requests,
      row => (row.owner, inside(row).details),
      ((owner, _)) => owner == caller,
    )
    asking = tx.keeps_rule("only its researcher says what a request asks for", own_words)
    proved require asking

    own_result = requests.all_changes(before.requests, (_, old_row, new_row) => {
      result_in(old_row) == result_in(new_row) or new_row?.owner == caller
    })

    confirming = tx.keeps_rule("only its researcher confirms a result or takes it back", own_result)
    proved require confirming

    true_losses = requests.all_changes(before.requests, (id, old_row, new_row) => {
      is_new_loss =
        opened(new_row)?.ending == some(:lost) and opened(old_row)?.ending != some(:lost)
      not is_new_loss or not before.has_candidate(id, today)
    })

    losing = tx.keeps_rule("a folder isn't given up for lost while it has a candidate", true_losses)
    proved require losing

    // The queue's ties go by this.
    true_times = requests.all_changes(before.requests, (_, old_row, new_row) => {
      opened(new_row)?.filed_at == (opened(old_row)?.filed_at else tx.now)
    })

    timing = tx.keeps_rule("a request keeps the time at which it was asked", true_times)
    proved require timing

    // Otherwise the desk could offer a copy that was turned down, or turn one down itself.
    fair_offers = requests.all_changes(before.requests, (id, old_row, new_row) => {
      (was, offer) = (opened(old_row)?.restore, opened(new_row)?.restore)
      if offer == was { return true }
      if offer is some(made) {
        return was is none and not before.tries.has((id, made.backup_id))
      }

      new_row?.owner == caller or (was is some(gone) and not tries.has((id, gone.backup_id)))
    })

    offering =
      tx.keeps_rule("a copy is offered once, and only its researcher turns it down", fair_offers)
    proved require offering

    // ## Reservations and tries

    spared = backups.all_changes(before.backups, (id, _, backup) => {
      is_kept = backup is some(kept) and kept.erasure is none
      is_kept or before.reservation_by_another(id, caller) is none
    })

    erasing = tx.keeps_rule("a reserved backup isn't erased or removed by another operator", spared)
    proved require erasing

    same_copies = backups.all_changes(before.backups, (id, old_row, new_row) => {
      (was, now) = (old_row else return true, new_row else return true)
      is_same_copy(was.details, now.details) or before.reservation_by_another(id, caller) is none
    })

    swapping =
      tx.keeps_rule("another operator can't make a reserved backup a different one", same_copies)
    proved require swapping

    fair_holds = reservations.all_changes(before.reservations, ((backup_id, id), _, new_row) => {
      made = new_row else return true
      is_operator and made.operator_id == caller and before.is_candidate(id, backup_id, today)
    })

    holding = tx.keeps_rule("an operator reserves only a candidate, in their own name", fair_holds)
    proved require holding

    fair_ends = reservations.all_changes(before.reservations, ((_, id), old_row, _) => {
      ended = old_row else return true
      ended.operator_id == caller or is_admin or before.requests.get(id)?.owner == caller
    })

    ending =
      tx.keeps_rule("only its operator, its researcher or an admin ends a reservation", fair_ends)
    proved require ending

    fair_tries = tries.all_changes(before.tries, ((id, backup_id), old_row, new_row) => {
      made = recorded(old_row, new_row) else return true
      is_operator and made.operator_id == caller and before.is_candidate(id, backup_id, today)
    })

    trying = tx.keeps_rule("an operator tries only a candidate, in their own name", fair_tries)
    proved require trying

    free_to_try = tries.all_changes(before.tries, ((id, backup_id), old_row, new_row) => {
      holder_id = before.reservations.get((backup_id, id))?.operator_id
      recorded(old_row, new_row) is none or holder_id is none or holder_id == caller
    })

    yielding = tx.keeps_rule("nobody records a try over another's reservation", free_to_try)
    proved require yielding

    none_waiting = tries.all_changes(before.tries, ((id, _), old_row, new_row) => {
      recorded(old_row, new_row) is none or before.request(id)?.restore is none
    })

    waiting = tx.keeps_rule("no try is recorded while a copy waits for an answer", none_waiting)
    proved require waiting

    fair_undoing = tries.all_changes(before.tries, ((id, _), _, new_row) => {
      new_row is not none or (is_operator and before.request(id) is some(it) and it.ending is none)
    })

    undoing =
      tx.keeps_rule("only an operator undoes a try, and only on an open request", fair_undoing)
    proved require undoing

    fair_complaints = tries.all_changes(before.tries, ((id, backup_id), old_row, new_row) => {
      if new_row is none or new_row?.complaint == old_row?.complaint { return true }
      before.requests.get(id)?.owner == caller
        and before.request(id)?.restore?.backup_id == backup_id
        and after.request(id)?.restore is none
    })

    complaining = tx.keeps_rule(
      "only its researcher says what's wrong with a copy, as they turn it down",
      fair_complaints,
    )
    proved require complaining

    // ## History

    same_past = history.all_old_rows(before.history, _ => false)
    keeping = tx.keeps_rule("a request's history is never rewritten", same_past)
    proved require keeping

    own_deeds = history.all_changes(before.history, ((id, _), _, new_row) => {
      row = new_row else return true
      inside(row).actor_id == caller and requests.get(id)?.owner == row.owner
    })

    signing = tx.keeps_rule(
      "an event names whoever made it, and belongs to its request's researcher",
      own_deeds,
    )
    proved require signing

    told_tries = tries.all_changes(before.tries, ((id, backup_id), old_row, new_row) => {
      if new_row is none { return after.tells_of(before, id, backup_id, :undid_try) }
      made = recorded(old_row, new_row) else return true
      after.tells_of(before, id, backup_id, :tried(made.outcome))
    })

    telling_tries = tx.keeps_rule("a try, or its undoing, is added to the history", told_tries)
    proved require telling_tries

    told_holds = reservations.all_changes(before.reservations, ((backup_id, id), _, new_row) => {
      after.tells_of(before, id, backup_id, if new_row is none { :let_go } else { :reserved })
    })

    telling_holds = tx.keeps_rule("a reservation, or its end, is added to the history", told_holds)
    proved require telling_holds

    // ## Quotas

    few_open = requests.all_changes(before.requests, (_, old_row, new_row) => {
      is_opening = is_open(new_row) and not is_open(old_row)
      not is_opening or requests.count_by(it => it.open_for, caller) <= quotas.max_open_requests
    })

    crowding = tx.keeps_rule("a researcher has only so many requests open", is_operator or few_open)
    proved require crowding

    made_today = before.history.count_by(it => it.made, (caller, time.date(tx.now)))
    few_events = made_today < quotas.max_events_in_a_day
      or history.all_changes(before.history, (_, _, new_row) => {
        row = new_row else return true
        winds_up(inside(row).what)
      })

    flooding = tx.keeps_rule("a researcher writes only so much in a day", is_operator or few_events)
    proved require flooding

    // ## How the rows agree with one another

    // No mutation breaks these. `invariants` sees that they're true of the rows that a build starts
    // with.
    if not tx.skips_proof {
      proved require if before.has_good_restores() { after.has_good_restores() }
      proved require if before.has_fitting_reservations() { after.has_fitting_reservations() }
    }
  }

  // These are checked after each change, and on all the saved rows when a new build starts.
  fn invariants(before: State, after: State, edit checks: saved_state.Checks) {
    State { areas, backups, requests, tries, .. } = after

    covers_real_areas = backups.all_new_values(
      before.backups,
      backup => backup.details.area_ids,
      ids => ids.all(id => areas.has(id)),
    )
    covering = checks.keeps_rule("a backup's storage areas exist", covers_real_areas)
    proved require covering

    names_real_area = requests.all_new_values(
      before.requests,
      row => inside(row).details.area_id,
      id => areas.has(id),
    )
    naming = checks.keeps_rule("a request's storage area exists", names_real_area)
    proved require naming

    areas_stay =
      areas.all_changes(before.areas, (id, _, _) => areas.has(id) or not after.is_area_in_use(id))
    using = checks.keeps_rule("a storage area that's in use isn't removed", areas_stay)
    proved require using

    checks.guard_rule("a reserved backup is still a candidate", after.reservations_still_fit())

    tried_backups_stay = backups.all_changes(before.backups, (id, _, _) => {
      backups.has(id) or tries.count_by(it => it.backup, id) == 0
    })

    trying = checks.keeps_rule("a backup that was tried isn't removed", tried_backups_stay)
    proved require trying

    rests_on_good_try = requests.all_changes(
      before.requests,
      (id, _, _) => after.has_sound_restore(id),
    ) and tries.all_changes(before.tries, ((id, _), _, _) => after.has_sound_restore(id))

    // A start has no rows before it, and the proof needs this walk to see that it covers them all.
    started_well = before.requests.size() > 0 or after.has_only_sound_restores()
    checks.guard_rule("a restored copy comes from a good try", rests_on_good_try and started_well)

    // Those guards are enough to show that the rows are as the proofs in `rules` suppose.
    proved require if before.has_good_restores() and checks.have_passed() {
      after.has_good_restores()
    }

    proved require if before.has_fitting_reservations() and checks.have_passed() {
      after.has_fitting_reservations()
    }
  }
}

fn State.request(self, id: Str) -> Request? { opened(@requests.get(id)) }

// A request that has ended has no candidates.
fn State.is_candidate(self, request_id: Str, backup_id: Str, today: Date) -> Bool {
  claim result == brief.is_candidate(self, request_id, backup_id, today)

  request = @request(request_id) else return false
  request.ending is none
    and @standing(request_id, request.details, backup_id, today) == some(:candidate)
}

fn State.has_candidate(self, request_id: Str, today: Date) -> Bool {
  claim result == any id: Text { brief.is_candidate(self, request_id, id, today) }

  @backups.all().keys().any(id => @is_candidate(request_id, id, today))
}

// People know a backup by its label and by what it holds, and not by its id. Every field is named
// here, so that a new one has to be thought about.
fn is_same_copy(was: BackupDetails, now: BackupDetails) -> Bool {
  BackupDetails { label, area_ids, taken_on, erases_on: _, location: _ } = was
  label == now.label and taken_on == now.taken_on and rows.are_same_areas(area_ids, now.area_ids)
}

// Returns the try that a change to a row records. Turning its copy down doesn't record it again.
fn recorded(old_row: Try?, new_row: Try?) -> Try? {
  made = try new_row
  if old_row is some(was) and made == Try { ..was, complaint: made.complaint } { return none }
  made
}

// Returns what a researcher has confirmed, if anything.
fn result_in(row: Private<Request>?) -> (Ending, Restore?)? {
  request = try opened(row)
  ending = try request.ending
  if ending is :closed { none } else { (ending, request.restore) }
}

fn is_open(row: Private<Request>?) -> Bool { opened(row) is some(it) and it.ending is none }

// Each of these uses up an open request, a copy or a reservation, so they need no quota.
fn winds_up(what: Happening) -> Bool {
  what is :confirmed
    | :turned_down(_)
    | :turned_down_as(_, _)
    | :accepted_loss
    | :closed(_)
    | :released(_)
}

fn opened(row: Private<Request>?) -> Request? { inside(try row) }

// The rules have to see into everyone's requests. main.stet claims that nothing else does this way.
fn inside<T: Copy + Owned>(row: Private<T>) -> T {
  row.read(private_rows.read_as(row.owner)) else panic("a row's owner can read it")
}
