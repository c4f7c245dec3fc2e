// What the server saves. Rows are held in memory, and each change is synced to a log on disk before
// the reply is sent.
part state_agreement
part state_history
part state_lookups
part state_rules

import time { Date }
import tzdata
import unicode
import server/members
import server/private_rows { Private }
import server/saved_state
import server/store
import ./brief
import ./candidates { Entry, Search, Standing }
import ./quotas
import ./roles
import ./roles { Role }
import ./rows {
  Area, Backup, BackupDetails, Ending, Event, Happening, Outcome, Request, RequestDetails,
  Reservation, Restore, Try, UserName,
}

pub type State {
  // By user id. Show these to researchers, and not email addresses.
  pub names: store.Table<Text, UserName> = store.Table(),
  pub areas: store.Table<Text, Area> = store.Table(),                                     // by id
  pub backups: store.Table<Text, Backup, store.InMemory, BackupIndexes> = store.Table(),  // by id

  // By id. A folder's path can give away unpublished work, so these are read through access.stet.
  pub requests: store.Table<Text, Private<Request>, store.InMemory, RequestIndexes> = store.Table(),

  // By backup and request.
  pub reservations: store.Table<(Text, Text), Reservation, store.InMemory, ReservationIndexes> =
    store.Table(),

  // By request and backup.
  pub tries: store.Table<(Text, Text), Try, store.InMemory, TryIndexes> = store.Table(),

  // By request and id. A row's owner is the request's researcher.
  pub history: store.Table<(Text, Text), Private<Event>, store.InMemory, EventIndexes> =
    store.Table(),

  // The desk's days begin and end in this zone. It's saved so that the rules can read it.
  pub time_zone: Text = "UTC",
}

pub State is store.Tables

// Tapes are used again, so a label is only taken until its backup is erased.
pub data BackupIndexes {
  label: store.Index<Text>,
  is_erased: store.Index<Bool>,
  taken_on: store.Index<Date>,
}

pub BackupIndexes is store.Indexes<Text, Backup> {
  fn add_keys(edit self, _id: Text, backup: Backup) {
    @taken_on.add(backup.details.taken_on)
    @is_erased.add(backup.erasure is not none)
    if backup.erasure is none { @label.add_unique(unicode.name_key(backup.details.label)) }
  }
}

pub data RequestIndexes {
  area: store.Index<Text>,
  is_open: store.Index<Bool>,
  open_for: store.Index<Text>,         // by researcher
  ended_for: store.Index<Text>,        // by researcher
  ended_by_time: store.Index<Moment>,  // by when it was asked
}

pub RequestIndexes is store.Indexes<Text, Private<Request>> {
  fn add_keys(edit self, _id: Text, row: Private<Request>) {
    @is_open.add(row.read_for_index(@is_open).ending is none)
    @area.add(row.read_for_index(@area).details.area_id)
    if row.read_for_index(@open_for).ending is none { @open_for.add(row.owner) }
    if row.read_for_index(@ended_for).ending is not none { @ended_for.add(row.owner) }
    request = row.read_for_index(@ended_by_time)
    if request.ending is not none { @ended_by_time.add(request.filed_at) }
  }
}

pub data ReservationIndexes { request: store.Index<Text> }

pub ReservationIndexes is store.Indexes<(Text, Text), Reservation> {
  fn add_keys(edit self, key: (Text, Text), _reservation: Reservation) { @request.add(key.1) }
}

pub data TryIndexes { backup: store.Index<Text> }

pub TryIndexes is store.Indexes<(Text, Text), Try> {
  fn add_keys(edit self, key: (Text, Text), _made: Try) { @backup.add(key.1) }
}

// By who made it, and the day in UTC.
pub data EventIndexes { made: store.Index<(Text, Date)> }

pub EventIndexes is store.Indexes<(Text, Text), Private<Event>> {
  fn add_keys(edit self, _key: (Text, Text), row: Private<Event>) {
    event = row.read_for_index(@made)
    @made.add((event.actor_id, time.date(event.at)))
  }
}

pub const database = saved_state.Database<State>.new()

// Users sign in with an email address that they've shown is theirs. Their session is in a cookie.
pub const store_options: saved_state.Options = saved_state.Options {
  members: members.Options {
    token_transport: :cookie,
    names: :confirmed_emails,
    // This lets an admin who leaves be removed by another.
    top_role: Role.admin.rank(),
  },
}
