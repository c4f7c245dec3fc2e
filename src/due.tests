import calls { Edit, ExportCall }
import tasks
import server/scenarios { Checkpoint, TestClient, checkpoint, move_clock, wait }
import ./desk { Desk, day, january, november_4, open_desk, refusal, whole_history }
import ./findings
import ./main { play }
import ./requests
import ./reservations
import ./rows { BackupDetails }

with scenarios

// These scenes are on January 9, 2027, when tapes A, B and C are due. `tapes` has their ids.
pub data Crate { desk: Desk, tapes: Map<Text, Text> }

const november_1 = november_4 - 3

pub fn fill_crate() -> Crate {
  move_clock(24h * january(9))
  desk = open_desk()
  var tapes = Map<Text, Text>()
  for (label, taken, erases) in [
    ("Tape A", january(2), january(9)),
    ("Tape B", january(1), january(8)),
    ("Tape C", january(-1), january(6)),
    ("Tape D", january(3), january(10)),
    ("Monthly", january(1), november_1),
  ] {
    tapes[label] = desk.add_backup(label, taken, erases)
  }

  Crate { desk, tapes }
}

pub fn Crate.tape(self, label: Str) -> Text { @tapes.get(label) else panic("no such backup") }

// Has Ann ask for a folder whose candidates are Tape D, Tape A and Monthly.
pub fn Crate.ask(self) -> Text { @desk.ask("/home/ann/thesis", january(0), january(5)) }

fn Crate.erased(self) -> List<Text> {
  listed = @desk.olga.send(Server.backups.list(true)).backups
  listed.map(backup => Text(backup.facts.details.label)).sorted()
}

fn Crate.edit_tape(self, label: Str, change: fn(edit BackupDetails)) {
  was = @desk.backup(@tape(label)).facts.details
  var now = copy was
  change(edit now)
  _ = @desk.omar.send(Server.backups.update(@tape(label), Edit.of(was, now)))
}

// Returns the call that going ahead would send, from a dialog that this operator opens now.
fn marking(operator: TestClient) -> ExportCall<()> {
  Server.due.mark_erased(Seen.of(operator.send(Server.due.list()).facts))
}

fn mail_since(since: Checkpoint) -> List<Text> {
  wait(30s)
  since.outgoing_calls("MAIL").map(call => Text(call.body.lines()[0]))
}

test "backups that are due on one day go by label, as people would sort them" {
  play(() => {
    desk = fill_crate().desk
    for label in ["tape 10", "Tape 9", "TAPE c2"] { desk.add_backup(label, january(1), january(8)) }
    expect desk.olga.send(Server.due.list()).labels
      == ["Tape C", "Tape 9", "tape 10", "Tape B", "TAPE c2", "Tape A"]
  })
}

test "a request is told of each backup that it could have used, and isn't mailed while it has more" {
  play(() => {
    crate = fill_crate()
    (desk, id, since) = (copy crate.desk, crate.ask(), checkpoint())
    finding = Server.findings.for_request(id)
    expect desk.ann.send(finding).candidates.map(it => it.label) == ["Tape D", "Tape A", "Monthly"]
    desk.olga.send(marking(desk.olga))
    expect desk.ann.send(finding).candidates.map(it => it.label) == ["Tape D", "Monthly"]
    expect desk.request(id).summary.last_chance == day(november_1)
    expect mail_since(since).is_empty()
    expect whole_history(desk.ann, id)[1..].map(event => (event.who, event.what))
      == [("olga", :erased("Tape B")), ("olga", :erased("Tape A"))]
  })
}

test "a researcher can't mark them erased, or ask which are due" {
  play(() => {
    crate = fill_crate()
    expect crate.desk.ann.send(marking(crate.desk.olga)) fails e and e.kind is :forbidden
    expect crate.desk.ann.send(Server.due.list()) fails e and e.kind is :forbidden
    expect crate.erased().is_empty()
  })
}

test "a request whose last two candidates go together is warned of, and gets one mail" {
  play(() => {
    crate = fill_crate()
    desk = crate.desk
    twin = desk.add_backup("Twin", january(2), january(9))
    (id, since) = (desk.ask("/home/ann/thesis", january(2), january(2)), checkpoint())
    expect [twin, crate.tape("Tape A")].all(it => desk.backup(it).facts.warning.last_for.is_empty())

    // Tape C was already presumed gone, so its request has no mail. Nor has Olga's own.
    hopeless = desk.ask("/home/ann/data", january(-1), january(-1))
    own = desk.olga.send(Server.requests.add(desk.request(id).details))
    expect desk.olga.send(Server.due.list()).facts.warning.last_for == [id, hopeless, own]
    desk.olga.send(marking(desk.olga))
    expect mail_since(since) == ["No backup is left to try for your folder."]
    expect since.outgoing_calls("MAIL ann@example.com")[0].contains(id)
  })
}

test "a backup that another operator has reserved is left out, even for an admin" {
  is_admin = each(false, true)
  play(() => {
    crate = fill_crate()
    (desk, id) = (copy crate.desk, crate.ask())
    operator = if is_admin { copy desk.admin } else { copy desk.olga }
    desk.omar.send(Server.reservations.reserve(id, crate.tape("Tape A")))
    operator.send(marking(operator))
    expect crate.erased() == ["Tape B", "Tape C"]
    expect desk.request(id).summary.operators == ["omar"]

    // Its own operator can mark it, which ends the reservation.
    desk.omar.send(marking(desk.omar))
    expect crate.erased() == ["Tape A", "Tape B", "Tape C"]
    expect desk.request(id).summary.operators.is_empty()
  })
}

type Surprise = reserved | swapped | last_chance

test "none is marked if the count or the warning would no longer be true" {
  surprise = each(Surprise.all)
  play(() => {
    crate = fill_crate()
    (desk, id) = (copy crate.desk, crate.ask())
    stale = marking(desk.olga)
    match surprise {
      :reserved => desk.omar.send(Server.reservations.reserve(id, crate.tape("Tape A")))
      :swapped => {
        crate.edit_tape("Tape A", it => it.erases_on = day(january(10)))
        crate.edit_tape("Tape D", it => it.erases_on = day(january(9)))
      }
      :last_chance => _ = desk.ask("/home/ann/data", january(2), january(2))
    }

    expect refusal(desk.olga, stale) == has_changed and crate.erased().is_empty()
  })
}

test "a change that leaves the same backups due, with the same warning, doesn't stop it" {
  play(() => {
    crate = fill_crate()
    call = marking(crate.desk.olga)
    _ = crate.ask()
    crate.edit_tape("Tape A", it => it.erases_on = day(january(5)))
    crate.edit_tape("Tape B", it => it.location = "Safe 2")
    crate.desk.add_backup("Tape E", january(9), january(10))
    crate.desk.olga.send(call)
    expect crate.erased() == ["Tape A", "Tape B", "Tape C"]
  })
}

test "a backup that isn't due can't be slipped into the call" {
  play(() => {
    crate = fill_crate()
    var facts = crate.desk.olga.send(Server.due.list()).facts
    facts.ids.push(crate.tape("Tape D"))
    expect refusal(crate.desk.olga, Server.due.mark_erased(Seen.of(facts))) == has_changed
    expect crate.erased().is_empty()
  })
}

test "when two operators go ahead at once, one marks them all and the other is refused" {
  play(() => {
    crate = fill_crate()
    (desk, id) = (copy crate.desk, crate.ask())
    call = marking(desk.olga)
    answers = tasks.map([copy desk.olga, copy desk.omar], operator => refusal(operator, call))
    expect answers.sorted() == ["", has_changed]
    winner = if answers[0] == "" { "olga" } else { "omar" }
    expect desk.olga.send(Server.backups.list(true)).backups.map(it => it.erased_by else "")
      == [winner, winner, winner]
    expect desk.happenings(id) == [:asked, :erased("Tape B"), :erased("Tape A")]
  })
}
