// These tests break each rule on purpose. The mutations never do, so nothing else would notice if a
// rule were weakened or removed.
import ./desk { backup_details, day, request_details }

data Person { id: Text, role: Role }

const ann = Person { id: "ann", role: :researcher }
const bo = Person { id: "bo", role: :researcher }
const olga = Person { id: "olga", role: :operator }
const omar = Person { id: "omar", role: :operator }
const admin = Person { id: "admin", role: :admin }
const home = Area { details: rows.AreaDetails { name: "Home", root: "/home" } }

const thesis = Request {
  details: request_details("/home/thesis", "home", -9, -1),
  filed_at: day(0).start_of_day(),
}

fn event_by(actor_id: Str, what: Happening = :asked, owner: Str = "ann") -> Private<Event> {
  Private(owner, Event { actor_id, at: Moment.epoch(), what })
}

// Adds to the history of Ann's request.
fn tell(edit db: State, actor_id: Str, what: Happening) {
  db.history.insert(("thesis", "{db.history.size() + 1}"), event_by(actor_id, what))
}

// Each backup's label is its id.
fn backup(id: Str, taken: Int) -> Backup {
  Backup { details: backup_details(id, "home", taken, 5) }
}

// Returns the name of the first rule that the edit breaks, or "" if it's allowed. It starts from
// Ann's request, which has two candidates. Olga has reserved the one that's "held".
fn broken_by(caller: Person, make_edit: fn(edit State)) -> Text {
  broken_after(_ => {}, caller, make_edit)
}

// Does the same from a start that `prepare` has changed.
fn broken_after(prepare: fn(edit State), caller: Person, make_edit: fn(edit State)) -> Text {
  var before = State {}
  before.areas.insert("home", home)
  before.backups.insert("tape", backup("tape", -5))
  before.requests.insert("thesis", Private("ann", thesis))
  before.history.insert(("thesis", "1"), event_by("ann"))
  before.backups.insert("held", backup("held", -6))
  before.backups.insert("tried", backup("tried", -7))
  record(edit before, "tried", "olga", :damaged)
  before.reservations.insert(("held", "thesis"), Reservation { operator_id: "olga" })
  prepare(edit before)
  var after = copy before
  var tx = saved_state.fake_tx(caller.id, day(0).start_of_day(), caller.role.rank())
  make_edit(edit after)
  saved_state.run_rules(before, after, edit tx)
  if tx.broken_rule is some(rule) { "{rule.text()}" } else { "" }
}

test "only operators can set someone else's name" {
  expect broken_by(ann, db => db.names.put("ann", "Ann")) == ""
  expect broken_by(olga, db => db.names.put("ann", "Ann")) == ""
  expect broken_by(ann, db => db.names.put("bo", "Bo"))
    == "only operators can set someone else's name"
}

test "only operators change the storage areas" {
  expect broken_by(olga, db => db.areas.put("new", home)) == ""
  expect broken_by(ann, db => db.areas.put("new", home))
    == "only operators change the storage areas"
}

test "only operators change the backups" {
  expect broken_by(olga, db => db.backups.remove("tape")) == ""
  expect broken_by(ann, db => db.backups.remove("tape")) == "only operators change the backups"
}

test "no user changes the time zone" {
  expect broken_by(olga, db => db.time_zone = "Asia/Tokyo") == "no user changes the time zone"
}

test "a backup's storage areas exist" {
  astray = Backup { details: backup_details("T2", "nowhere", -5, 5) }
  expect broken_by(olga, db => db.backups.put("new", astray)) == "a backup's storage areas exist"
  expect broken_by(olga, db => db.areas.remove("home"))
    == "a storage area that's in use isn't removed"
}

test "a request is never deleted or handed to someone else" {
  rule = "a request is never deleted or handed to someone else"
  expect broken_by(ann, db => db.requests.remove("thesis")) == rule
  expect broken_by(olga, db => db.requests.put("thesis", Private("olga", thesis))) == rule
}

test "only its researcher says what a request asks for" {
  other = Request { ..thesis, details: request_details("/home/other", "home", -9, -1) }
  id = each("thesis", "new")
  expect broken_by(ann, db => db.requests.put(id, Private("ann", other))) == ""
  expect broken_by(olga, db => db.requests.put(id, Private("ann", other)))
    == "only its researcher says what a request asks for"
}

test "a researcher leaves other people's requests alone" {
  rule = "a researcher leaves other people's requests alone"
  expect broken_by(bo, db => tell(edit db, "bo", :said("Hello"))) == rule
  expect broken_after(
    db => release(edit db, "olga"),
    bo,
    db => ask(edit db, "thesis", ending: :closed),
  ) == rule
  expect broken_after(db => end_as(edit db, :closed), bo, withdraw) == rule
}

test "a request keeps the time at which it was asked" {
  (id, backdated) = (each("thesis", "new"), Request { ..thesis, filed_at: Moment.epoch() })
  expect broken_by(ann, db => db.requests.put(id, Private("ann", backdated)))
    == "a request keeps the time at which it was asked"
}

test "a request's storage area exists" {
  astray = Request { ..thesis, details: request_details("/x", "nowhere", -9, -1) }
  expect broken_by(ann, db => db.requests.put("new", Private("ann", astray)))
    == "a request's storage area exists"
  expect broken_after(
    db => {
      db.areas.put("nowhere", home)
      db.requests.put("new", Private("ann", astray))
    },
    olga,
    db => db.areas.remove("nowhere"),
  ) == "a storage area that's in use isn't removed"
}

test "a history can be added to in one's own name, and never rewritten" {
  rule = "an event names whoever made it, and belongs to its request's researcher"
  expect broken_by(olga, db => tell(edit db, "olga", :said("Hello"))) == ""
  expect broken_by(olga, db => tell(edit db, "ann", :said("Hello"))) == rule
  expect broken_by(olga, db => db.history.put(("thesis", "9"), event_by("olga", owner: "bo")))
    == rule
  expect broken_by(ann, db => db.history.put(("no such", "1"), event_by("ann"))) == rule
  expect broken_by(ann, db => db.history.remove(("thesis", "1")))
    == "a request's history is never rewritten"
}

test "a try, or its undoing, is added to the history" {
  rule = "a try, or its undoing, is added to the history"
  wrong: Happening = each(
    :said("Done"),
    :tried("held", :missing, ""),
    :tried("tape", :damaged, ""),
    :undid_try("tape"),
  )
  expect broken_by(olga, db => {
    db.tries.put(("thesis", "tape"), Try { outcome: :missing, operator_id: "olga" })
    tell(edit db, "olga", wrong)
  }) == rule

  expect broken_by(olga, db => {
    db.tries.remove(("thesis", "tried"))
    tell(edit db, "olga", wrong)
  }) == rule
}

test "a reservation, or its end, is added to the history, even if an older event says the same" {
  rule = "a reservation, or its end, is added to the history"
  expect broken_after(
    db => tell(edit db, "olga", :reserved("tape")),
    olga,
    db => db.reservations.put(("tape", "thesis"), Reservation { operator_id: "olga" }),
  ) == rule
  expect broken_after(
    db => tell(edit db, "admin", :released("held")),
    admin,
    db => db.reservations.remove(("held", "thesis")),
  ) == rule
}

fn erase(edit db: State, id: Str, operator_id: Str = "olga") {
  _ = db.backups.update(id, saved => saved.erasure = rows.Erasure { operator_id, day: day(0) })
  db.reservations.remove((id, "thesis"))
  tell(edit db, operator_id, :erased(id))
}

test "a reserved backup isn't erased or removed by another operator" {
  (other, rule) =
    (each(omar, admin), "a reserved backup isn't erased or removed by another operator")
  expect broken_by(olga, db => erase(edit db, "held")) == ""
  expect broken_by(other, db => erase(edit db, "tape", other.id)) == ""
  expect broken_by(other, db => erase(edit db, "held", other.id)) == rule
  expect broken_by(other, db => db.backups.remove("held")) == rule
}

test "an operator marks a backup erased in their own name" {
  forged = Backup {
    ..backup("tape", -5),
    erasure: rows.Erasure { operator_id: "olga", day: day(0) },
  }

  expect broken_by(omar, db => db.backups.put("tape", forged))
    == "an operator marks a backup erased in their own name"
}

fn edit_held(edit db: State, details: BackupDetails) { db.backups.put("held", Backup { details }) }

test "another operator can't make a reserved backup a different one" {
  was = backup("held", -6).details
  different = each(
    BackupDetails { ..was, label: "T7" },
    BackupDetails { ..was, taken_on: day(-5) },
    BackupDetails { ..was, area_ids: ["home", "projects"] },
  )
  expect broken_by(each(omar, admin), db => edit_held(edit db, different))
    == "another operator can't make a reserved backup a different one"
  expect broken_by(olga, db => edit_held(edit db, BackupDetails { ..was, label: "T7" })) == ""

  moved = BackupDetails { ..was, erases_on: day(30), location: "Olga's desk" }
  expect broken_by(omar, db => edit_held(edit db, moved)) == ""
}

fn reserve(edit db: State, backup_id: Str, operator_id: Str) {
  db.reservations.put((backup_id, "thesis"), Reservation { operator_id })
  tell(edit db, operator_id, :reserved(backup_id))
}

fn release(edit db: State, actor_id: Str) {
  db.reservations.remove(("held", "thesis"))
  tell(edit db, actor_id, :released("held"))
}

test "an operator reserves only a candidate, in their own name" {
  rule = "an operator reserves only a candidate, in their own name"
  expect broken_by(omar, db => reserve(edit db, "tape", "omar")) == ""
  expect broken_by(omar, db => reserve(edit db, "tape", "olga")) == rule
  expect broken_by(omar, db => reserve(edit db, "no such", "omar")) == rule
  expect broken_by(ann, db => reserve(edit db, "tape", "ann")) == rule
}

test "only its operator, its researcher or an admin ends a reservation" {
  rule = "only its operator, its researcher or an admin ends a reservation"
  caller = each(olga, admin, ann)
  expect broken_by(caller, db => release(edit db, caller.id)) == ""
  expect broken_by(omar, db => release(edit db, "omar")) == rule
  expect broken_by(omar, db => reserve(edit db, "held", "omar")) == rule
}

test "a reserved backup is still a candidate" {
  too_early = backup("held", -30)
  rule = "a reserved backup is still a candidate"
  expect broken_by(olga, db => db.backups.put("held", too_early)) == rule
  expect broken_by(olga, db => record(edit db, "held", "olga", :damaged)) == rule

  later = Request { ..thesis, details: request_details("/home/thesis", "home", -5, -1) }
  changed = each(later, Request { ..thesis, ending: :closed })
  expect broken_by(ann, db => db.requests.put("thesis", Private("ann", changed))) == rule
}

fn record(edit db: State, backup_id: Str, operator_id: Str, outcome: rows.Outcome = :good) {
  db.tries.put(("thesis", backup_id), Try { outcome, operator_id })
  tell(edit db, operator_id, :tried(backup_id, outcome, ""))
}

test "an operator tries only a candidate, in their own name" {
  rule = "an operator tries only a candidate, in their own name"
  expect broken_by(omar, db => record(edit db, "tape", "omar")) == ""
  expect broken_by(omar, db => record(edit db, "tape", "olga")) == rule
  expect broken_by(omar, db => record(edit db, "tried", "omar")) == rule
  expect broken_by(ann, db => record(edit db, "tape", "ann")) == rule
}

fn try_held(edit db: State, operator_id: Str) {
  record(edit db, "held", operator_id, :damaged)
  db.reservations.remove(("held", "thesis"))
}

test "not even an admin records a try over another's reservation" {
  expect broken_by(olga, db => try_held(edit db, "olga")) == ""
  expect broken_by(admin, db => try_held(edit db, "admin"))
    == "nobody records a try over another's reservation"
}

test "no try is recorded while a copy waits for an answer" {
  expect broken_after(
    db => restore_from(edit db, "tape", :good),
    olga,
    db => try_held(edit db, "olga"),
  ) == "no try is recorded while a copy waits for an answer"
}

fn undo(edit db: State, backup_id: Str, actor_id: Str) {
  db.tries.remove(("thesis", backup_id))
  tell(edit db, actor_id, :undid_try(backup_id))
}

test "only an operator undoes a try, and only on an open request" {
  (ending, rule) =
    (each(Ending.lost, Ending.closed), "only an operator undoes a try, and only on an open request")
  expect broken_by(omar, db => undo(edit db, "tried", "omar")) == ""
  expect broken_by(ann, db => undo(edit db, "tried", "ann")) == rule
  expect broken_after(db => end_as(edit db, ending), admin, db => undo(edit db, "tried", "admin"))
    == rule
}

test "a backup that was tried isn't removed" {
  expect broken_by(olga, db => db.backups.remove("tried"))
    == "a backup that was tried isn't removed"
}

fn restore_from(edit db: State, backup_id: Str, outcome: rows.Outcome) {
  record(edit db, backup_id, "olga", outcome)
  offer(edit db, backup_id)
}

test "a restored copy comes from a good try" {
  expect broken_by(olga, db => restore_from(edit db, "tape", :good)) == ""
  rule = "a restored copy comes from a good try"
  expect broken_by(olga, db => restore_from(edit db, "tape", :damaged)) == rule
  expect broken_by(olga, db => offer(edit db, "tape")) == rule
  expect broken_after(
    db => restore_from(edit db, "tape", :good),
    olga,
    db => undo(edit db, "tape", "olga"),
  ) == rule
}

fn withdraw(edit db: State) { db.requests.put("thesis", Private("ann", thesis)) }

fn offer(edit db: State, backup_id: Str) {
  restored = Request { ..thesis, restore: rows.Restore { backup_id, note: "" } }
  db.requests.put("thesis", Private("ann", restored))
}

test "a copy is offered once, and only its researcher turns it down" {
  rule = "a copy is offered once, and only its researcher turns it down"
  expect broken_after(db => restore_from(edit db, "tape", :good), ann, withdraw) == ""
  expect broken_after(db => restore_from(edit db, "tape", :good), admin, withdraw) == rule
  expect broken_after(db => record(edit db, "tape", "olga"), olga, db => offer(edit db, "tape"))
    == rule
  expect broken_after(db => restore_from(edit db, "tape", :good), omar, db => {
    undo(edit db, "tape", "omar")
    withdraw(edit db)
  }) == ""
}

fn complain(edit db: State, backup_id: Str) {
  _ = db.tries.update(("thesis", backup_id), made => made.complaint = :damaged_too)
}

fn turn_down(edit db: State, backup_id: Str) {
  complain(edit db, backup_id)
  withdraw(edit db)
}

// Starts with a copy from "tape" waiting for Ann's answer.
fn broken_with_a_copy(caller: Person, make_edit: fn(edit State)) -> Text {
  broken_after(db => restore_from(edit db, "tape", :good), caller, make_edit)
}

test "only its researcher says what's wrong with a copy, as they turn it down" {
  rule = "only its researcher says what's wrong with a copy, as they turn it down"
  expect broken_with_a_copy(ann, db => turn_down(edit db, "tape")) == ""
  expect broken_with_a_copy(ann, db => turn_down(edit db, "tried")) == rule
  expect broken_with_a_copy(each(ann, bo, olga), db => complain(edit db, "tape")) == rule
  expect broken_with_a_copy(ann, db => {
    turn_down(edit db, "tape")
    _ = db.tries.update(("thesis", "tape"), made => made.outcome = :missing)
  }) == "an operator tries only a candidate, in their own name"
}

fn end_as(edit db: State, ending: Ending, actor_id: Str = "ann") {
  db.requests.put("thesis", Private("ann", Request { ..thesis, ending }))
  release(edit db, actor_id)
}

test "only its researcher confirms a request's result, though the desk can close it" {
  expect broken_after(erase_all, ann, db => end_as(edit db, :lost)) == ""
  expect broken_by(olga, db => end_as(edit db, :closed, "olga")) == ""
  other = each(olga, admin)
  rule = "only its researcher confirms a result or takes it back"
  expect broken_after(erase_all, other, db => end_as(edit db, :lost, other.id)) == rule
  expect broken_after(db => end_as(edit db, :lost), other, withdraw) == rule
}

fn erase_all(edit db: State) {
  erase(edit db, "tape")
  erase(edit db, "held")
}

test "a folder isn't given up for lost while it has a candidate" {
  expect broken_after(db => erase(edit db, "held"), ann, db => end_as(edit db, :lost))
    == "a folder isn't given up for lost while it has a candidate"
}

fn ask(edit db: State, id: Str, owner: Str = "ann", ending: Ending? = none) {
  db.requests.put(id, Private(owner, Request { ..thesis, ending }))
}

// Leaves someone with this many more open requests, and one that's closed.
fn crowd(edit db: State, owner: Str, count: Int) {
  for i in 0..count { ask(edit db, "{i}", owner) }
  ask(edit db, "closed", owner, :closed)
}

test "a researcher has only so many requests open" {
  id = each("new", "closed")
  expect broken_after(db => crowd(edit db, "ann", 48), ann, db => ask(edit db, id)) == ""
  expect broken_after(db => crowd(edit db, "ann", 49), ann, db => ask(edit db, id))
    == "a researcher has only so many requests open"
  expect broken_after(db => crowd(edit db, "olga", 50), olga, db => ask(edit db, id, "olga")) == ""
}

fn chatter(edit db: State, actor_id: Str, count: Int, offset: Int = 0) {
  event = Event { actor_id, at: day(offset).start_of_day(), what: :said("Hello") }
  for i in 0..count {
    db.history.insert(("thesis", "said {i}"), Private("ann", event))
  }
}

test "a researcher writes only so much in a day" {
  what: Happening = each(:asked, :said("Hello"), :corrected(thesis.details), :reopened)
  expect broken_after(db => chatter(edit db, "ann", 300), ann, db => tell(edit db, "ann", what))
    == "a researcher writes only so much in a day"
  for (actor_id, count, offset) in [("ann", 299, 0), ("ann", 300, -1), ("olga", 300, 0)] {
    for caller in [ann, olga] {
      expect broken_after(
        db => chatter(edit db, actor_id, count, offset),
        caller,
        db => tell(edit db, caller.id, what),
      ) == ""
    }
  }
}
