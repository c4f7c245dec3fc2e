// What the scenes share: a desk with its people and two storage areas, and short ways to use it.
import calls { Edit, ExportCall, Seen }
import test_tabs { BrowserTab, css }
import time { Date }
import server/scenarios { Checkpoint, TestClient, move_clock, wait }
import ./account { joined, signed_in }
import ./areas
import ./backups { BackupFacts, ListedBackup }
import ./history { ShownEvent }
import ./people { invited }
import ./requests { ShownRequest }
import ./results
import ./rows { AreaDetails, BackupDetails, Complaint, Happening, Note, Outcome, RequestDetails }
import ./summaries { Situation }
import ./tries

// Ann and Bo are researchers, and Olga and Omar are operators. The areas are known by their ids.
pub data Desk {
  ann: TestClient,
  bo: TestClient,
  olga: TestClient,
  omar: TestClient,
  admin: TestClient,
  home: Text,
  projects: Text,
}

pub fn open_desk() -> Desk {
  admin = signed_in("admin")
  Desk {
    ann: joined("ann"),
    bo: joined("bo"),
    olga: invited("olga", :operator).0,
    omar: invited("omar", :operator).0,
    home: admin.send(Server.areas.add(AreaDetails { name: "Home", root: "/home" })),
    projects: admin.send(Server.areas.add(AreaDetails { name: "Projects", root: "/projects" })),
    admin,
  }
}

// Days are counted from March 1, 2027, when every scene starts.
pub fn day(offset: Int) -> Date {
  Date.of(2027, 3, 1)?.plus_days(offset) else panic("no such day")
}

type DayOfMonth = Int where 1 <= it <= 31

// These give the other days that scenes use, as `day` counts them. December is in 2026.
pub fn december(number: DayOfMonth) -> Int { number - 91 }
pub fn january(number: DayOfMonth) -> Int { number - 60 }

pub const february_1 = -28
pub const november_1 = 245
pub const november_4 = 248

expect [december(30), january(8), february_1, november_1, november_4].map(
  offset => Text("{day(offset)}")
) == ["2026-12-30", "2027-01-08", "2027-02-01", "2027-11-01", "2027-11-04"]

pub fn backup_details(label: Str, area_id: Str, taken: Int, erases: Int) -> BackupDetails {
  BackupDetails {
    label,
    area_ids: [area_id],
    taken_on: day(taken),
    erases_on: day(erases),
    location: "",
  }
}

// Lists a backup of Home, and returns its id.
pub fn Desk.add_backup(self, label: Str, taken: Int, erases: Int) -> ignorable Text {
  @olga.send(Server.backups.add(backup_details(label, @home, taken, erases)))
}

// Returns a backup as an operator's list shows it now.
pub fn Desk.backup(self, id: Str) -> ListedBackup { @backup_where(it => it.id == id) }

// Returns the id of the backup that has this label.
pub fn Desk.tape(self, label: Str) -> Text {
  @backup_where(it => it.details.label == label).facts.id
}

fn Desk.backup_where(self, is_wanted: fn(BackupFacts) -> Bool) -> ListedBackup {
  listed = [false, true].flat_map(is_erased => @olga.send(Server.backups.list(is_erased)).backups)
  copy (listed.first_where(backup => is_wanted(backup.facts)) else panic("it isn't listed"))
}

// Returns the call that edits a backup, from a form that opens now.
pub fn Desk.editing(self, id: Str, change: fn(edit BackupDetails)) -> ExportCall<BackupDetails> {
  Server.backups.update(id, edit_of(@backup(id).facts.details, change))
}

// Has Omar edit a backup.
pub fn Desk.edit_backup(self, id: Str, change: fn(edit BackupDetails)) {
  _ = @omar.send(@editing(id, change))
}

// Each of these is Olga's, from a screen that's up to date.
pub fn Desk.erase(self, backup_id: Str) {
  @olga.send(Server.backups.mark_erased(Seen.of(@backup(backup_id).facts)))
}

pub fn Desk.remove(self, backup_id: Str) {
  @olga.send(Server.backups.remove(Seen.of(@backup(backup_id).facts)))
}

pub fn request_details(folder: Str, area_id: Str, changed: Int, noticed: Int) -> RequestDetails {
  RequestDetails { folder, area_id, last_changed: day(changed), noticed: day(noticed), story: "" }
}

// Has Ann ask for a folder in Home, and returns the request's id.
pub fn Desk.ask(self, folder: Str, changed: Int, noticed: Int) -> ignorable Text {
  @ann.send(Server.requests.add(request_details(folder, @home, changed, noticed)))
}

// Returns a request as an operator sees it now.
pub fn Desk.request(self, id: Str) -> ShownRequest { @olga.send(Server.requests.one(id)) }

// Returns what a screen that's up to date sends back, to answer, close or reopen a request.
pub fn seen_by(client: TestClient, id: Str) -> Seen<Situation> {
  Seen.of(client.send(Server.requests.one(id)).situation)
}

pub fn Desk.seen(self, id: Str) -> Seen<Situation> { seen_by(@olga, id) }

// Returns the call that corrects a request, from a form that opens now.
pub fn Desk.correcting(
  self,
  id: Str,
  change: fn(edit RequestDetails),
) -> ExportCall<RequestDetails> {
  Server.requests.update(id, edit_of(@request(id).details, change))
}

// Has Ann correct one of her requests.
pub fn Desk.correct(self, id: Str, change: fn(edit RequestDetails)) {
  _ = @ann.send(@correcting(id, change))
}

fn edit_of<T: Copy + Owned>(was: T, change: fn(edit T)) -> Edit<T> {
  var now = copy was
  change(edit now)
  Edit.of(was, now)
}

// Returns what Ann is told has happened to her request.
pub fn Desk.happenings(self, id: Str) -> List<Happening> {
  whole_history(@ann, id).map(event => event.what)
}

// Goes back through a request's history, and returns it oldest first.
pub fn whole_history(client: TestClient, id: Str, before: Text? = none) -> List<ShownEvent> {
  page = client.send(Server.history.list(id, before))
  if page.earlier is none {
    page.events
  } else {
    whole_history(client, id, page.earlier) + page.events
  }
}

// Returns the call that records a try, from a screen that shows the request as it is now.
pub fn Desk.trying(self, id: Str, backup_id: Str, outcome: Outcome) -> ExportCall<()> {
  Server.tries.record(id, backup_id, Seen.of(@request(id).details), outcome, "See /restores/ann")
}

// Sends a call, and returns the words that it's refused with, or "" if it works.
pub fn refusal<T: Owned>(client: TestClient, call: ExportCall<T>) -> Text {
  _ = client.send(call) catch error { return error.message }
  ""
}

// Returns the text of each cell in one of a table's columns, which count from 1.
pub fn column(tab: BrowserTab, number: Int) -> List<Text> {
  tab.texts(css("tbody tr > :nth-child({number})"))
}

// Opens the dialog of "Mark all erased", and returns its title and then each of its lines.
pub fn open_due_dialog(tab: BrowserTab) -> List<Text> {
  tab.click("Mark all erased")
  tab.texts(css("dialog h2, dialog li, dialog p"))
}

// Waits for the mail to go out, and returns the first line of each that went to anyone, or `to` one
// person.
pub fn mail_since(since: Checkpoint, to: Str? = none) -> List<Text> {
  wait(30s)
  pattern: Text = if to is some(name) { "MAIL {name}@example.com" } else { "MAIL" }
  since.outgoing_calls(pattern).map(call => Text(call.body.lines()[0]))
}

// ## Ann's thesis
// These scenes are on January 8, 2027. Ann has asked for her thesis, which has two candidates.

pub data Thesis { desk: Desk, id: Text, nightly: Text, monthly: Text }

pub fn lose_thesis(story: Note = "") -> Thesis {
  move_clock(24h * january(8))
  desk = open_desk()
  details = request_details("/home/ann/thesis", desk.home, december(30), january(7))
  Thesis {
    id: desk.ann.send(Server.requests.add(RequestDetails { ..details, story })),
    nightly: desk.add_backup("Nightly", january(5), january(8)),
    monthly: desk.add_backup("Monthly", january(2), november_4),
    desk,
  }
}

// ## The hunt for it
// This is the same request on the same day, but with seven candidates.

pub data Hunt { desk: Desk, id: Text }

pub fn start_hunt() -> Hunt {
  move_clock(24h * january(8))
  desk = open_desk()
  for (label, taken, erases) in [
    ("Monthly", january(5), november_4),
    ("J4", january(4), january(14)),
    ("J3", january(3), january(13)),
    ("J2", january(2), january(12)),
    ("J1", january(1), january(11)),
    ("D31", december(31), january(10)),
    ("D30", december(30), january(9)),
  ] {
    desk.add_backup(label, taken, erases)
  }

  Hunt { id: desk.ask("/home/ann/thesis", december(30), january(7)), desk }
}

pub fn Hunt.record(self, label: Str, outcome: Outcome) {
  @desk.olga.send(@desk.trying(@id, @desk.tape(label), outcome))
}

pub fn Hunt.undo(self, label: Str, outcome: Outcome) {
  @desk.olga.send(Server.tries.undo(@id, @desk.tape(label), Seen.of(outcome)))
}

pub fn Hunt.erase(self, label: Str) { @desk.erase(@desk.tape(label)) }

pub fn Hunt.turn_down(self, complaint: Complaint) {
  @desk.ann.send(Server.results.turn_down(@desk.seen(@id), complaint, "No."))
}

// ## The crate
// These scenes are on January 9, 2027, when tapes A, B and C are due. Nobody has asked yet.

pub fn fill_crate() -> Desk {
  move_clock(24h * january(9))
  desk = open_desk()
  for (label, taken, erases) in [
    ("Tape A", january(2), january(9)),
    ("Tape B", january(1), january(8)),
    ("Tape C", december(30), january(6)),
    ("Tape D", january(3), january(10)),
    ("Monthly", january(1), november_1),
  ] {
    desk.add_backup(label, taken, erases)
  }

  desk
}

// Has Ann ask for a folder whose candidates are Tape D, Tape A and Monthly.
pub fn Desk.ask_of_crate(self) -> Text { @ask("/home/ann/thesis", december(31), january(5)) }
