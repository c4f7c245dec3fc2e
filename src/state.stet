// What the server saves. Rows are held in memory, and each change is synced to a log on disk before
// the reply is sent.
import time { Date }
import tzdata
import unicode
import server/members
import server/saved_state
import server/store
import ./roles
import ./roles { Role }
import ./rows { Area, Backup, UserName }

pub type State {
  // By user id. Show these to others, and not email addresses.
  pub names: store.Table<Text, UserName> = store.Table(),
  pub areas: store.Table<Text, Area> = store.Table(),                                     // by id
  pub backups: store.Table<Text, Backup, store.InMemory, BackupIndexes> = store.Table(),  // by id

  // The desk's days begin and end in this zone. It's saved so that the rules can read it.
  pub time_zone: Text = "UTC",
}

pub State is store.Tables

// Tapes are used again, so a label is only taken until its backup is erased.
pub data BackupIndexes { label: store.Index<Text>, is_erased: store.Index<Bool> }

pub BackupIndexes is store.Indexes<Text, Backup> {
  fn add_keys(edit self, _id: Text, backup: Backup) {
    @is_erased.add(backup.erasure is not none)
    if backup.erasure is none { @label.add_unique(unicode.name_key(backup.details.label)) }
  }
}

// Returns the date at the desk.
pub fn State.date_at(self, moment: Moment) -> Date {
  zone = tzdata.load(@time_zone) else panic("main only saves a zone that exists")
  zone.to_local(moment).date
}

pub fn State.is_area_in_use(self, area_id: Str) -> Bool {
  @backups.all().values().any(backup => backup.details.area_ids.has(area_id))
}

pub const database = saved_state.Database<State>.new()

// Users sign in with an email address that they've shown is theirs. Their session is in a cookie.
pub const store_options: saved_state.Options = saved_state.Options {
  members: members.Options {
    token_transport: :cookie,
    names: :confirmed_emails,
    // This lets an admin who leaves be removed by another.
    top_role: Role.admin.rank(),
  },
}

pub State is saved_state.Stored {
  keeps_members = true
  keeps_jobs = true
  staff_role = Role.operator.rank()  // This is the lowest rank for an export that takes `Staff`.

  // This runs after every change, whichever mutation, job or sign-up made it. If a rule is broken,
  // nothing is saved.
  fn rules(before: State, after: State, edit tx: saved_state.Tx) {
    State { names, areas, backups, time_zone } = after
    is_operator = roles.is_operator(tx.role)

    only_own_name = names.all_changes(before.names, (id, _, _) => id == tx.user_id)
    tx.guard_rule("only operators can set someone else's name", is_operator or only_own_name)

    same_areas = areas.all_changes(before.areas, (_, _, _) => false)
    tx.guard_rule("only operators change the storage areas", is_operator or same_areas)

    same_backups = backups.all_changes(before.backups, (_, _, _) => false)
    tx.guard_rule("only operators change the backups", is_operator or same_backups)

    same_zone = time_zone == before.time_zone
    tx.guard_rule("no user changes the time zone", same_zone or tx.user_id == "")
  }

  // These are also tested on all the saved rows when a new build starts.
  fn invariants(before: State, after: State, edit checks: saved_state.Checks) {
    State { areas, backups, .. } = after

    covers_real_areas = backups.all_new_values(
      before.backups,
      backup => backup.details.area_ids,
      ids => ids.all(id => areas.has(id)),
    )
    checks.guard_rule("a backup's storage areas exist", covers_real_areas)

    areas_stay =
      areas.all_changes(before.areas, (id, _, _) => areas.has(id) or not after.is_area_in_use(id))
    checks.guard_rule("a storage area that's in use isn't removed", areas_stay)
  }
}
