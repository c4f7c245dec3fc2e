import calls { ExportCall }
import tasks
import test_tabs { BrowserTab, css }
import server/scenarios { TestClient, checkpoint, move_clock, wait }
import ./desk {
  Desk, backup_details, column, day, december, fill_crate, january, mail_since, november_1,
  open_due_dialog, refusal, whole_history,
}
import ./findings
import ./main { play }
import ./requests
import ./reservations

with scenarios

fn Desk.erased(self) -> List<Text> {
  listed = @olga.send(Server.backups.list(true)).backups
  listed.map(backup => Text(backup.facts.details.label)).sorted()
}

// Returns the call that going ahead would send, from a dialog that this operator opens now.
fn marking(operator: TestClient) -> ExportCall<()> {
  Server.due.mark_erased(Seen.of(operator.send(Server.due.list()).facts))
}

test "backups that are due on one day go by label, as people would sort them" {
  play(() => {
    desk = fill_crate()
    for label in ["tape 10", "Tape 9", "TAPE c2"] { desk.add_backup(label, january(1), january(8)) }
    expect desk.olga.send(Server.due.list()).labels
      == ["Tape C", "Tape 9", "tape 10", "Tape B", "TAPE c2", "Tape A"]
  })
}

test "a request is told of each backup that it could have used, and isn't mailed while it has more" {
  play(() => {
    desk = fill_crate()
    (id, since) = (desk.ask_of_crate(), checkpoint())
    finding = Server.findings.for_request(id)
    expect desk.ann.send(finding).candidates.map(it => it.label) == ["Tape D", "Tape A", "Monthly"]
    desk.olga.send(marking(desk.olga))
    expect desk.ann.send(finding).candidates.map(it => it.label) == ["Tape D", "Monthly"]
    expect desk.request(id).summary.last_chance == day(november_1)
    expect mail_since(since).is_empty()
    expect whole_history(desk.ann, id)[1..].map(event => (event.who, event.what))
      == [("olga", :erased("Tape B")), ("olga", :erased("Tape A"))]
  })
}

test "a researcher can't mark them erased, or ask which are due" {
  play(() => {
    desk = fill_crate()
    expect desk.ann.send(marking(desk.olga)) fails e and e.kind is :forbidden
    expect desk.ann.send(Server.due.list()) fails e and e.kind is :forbidden
    expect desk.erased().is_empty()
  })
}

test "a request whose last two candidates go together is warned of, and gets one mail" {
  play(() => {
    desk = fill_crate()
    twin = desk.add_backup("Twin", january(2), january(9))
    (id, since) = (desk.ask("/home/ann/thesis", january(2), january(2)), checkpoint())
    expect [twin, desk.tape("Tape A")].all(it => desk.backup(it).facts.warning.last_for.is_empty())

    // Tape C was already presumed gone, so its request has no mail. Nor has Olga's own.
    hopeless = desk.ask("/home/ann/data", december(30), december(30))
    own = desk.olga.send(Server.requests.add(desk.request(id).details))
    expect desk.olga.send(Server.due.list()).facts.warning.last_for == [id, hopeless, own]
    desk.olga.send(marking(desk.olga))
    expect mail_since(since) == ["No backup is left to try for your folder."]
    expect since.outgoing_calls("MAIL ann@example.com")[0].contains(id)
  })
}

test "a backup that another operator has reserved is left out, even for an admin" {
  is_admin = each(false, true)
  play(() => {
    desk = fill_crate()
    id = desk.ask_of_crate()
    operator = if is_admin { copy desk.admin } else { copy desk.olga }
    desk.omar.send(Server.reservations.reserve(id, desk.tape("Tape A")))
    operator.send(marking(operator))
    expect desk.erased() == ["Tape B", "Tape C"]
    expect desk.request(id).summary.operators == ["omar"]

    // Its own operator can mark it, which ends the reservation.
    desk.omar.send(marking(desk.omar))
    expect desk.erased() == ["Tape A", "Tape B", "Tape C"]
    expect desk.request(id).summary.operators.is_empty()
  })
}

type Surprise = reserved | swapped | last_chance

test "none is marked if the count or the warning would no longer be true" {
  surprise = each(Surprise.all)
  play(() => {
    desk = fill_crate()
    id = desk.ask_of_crate()
    stale = marking(desk.olga)
    match surprise {
      :reserved => desk.omar.send(Server.reservations.reserve(id, desk.tape("Tape A")))
      :swapped => {
        desk.edit_backup(desk.tape("Tape A"), it => it.erases_on = day(january(10)))
        desk.edit_backup(desk.tape("Tape D"), it => it.erases_on = day(january(9)))
      }
      :last_chance => _ = desk.ask("/home/ann/data", january(2), january(2))
    }

    expect refusal(desk.olga, stale) == has_changed and desk.erased().is_empty()
  })
}

test "a change that leaves the same backups due, with the same warning, doesn't stop it" {
  play(() => {
    desk = fill_crate()
    call = marking(desk.olga)
    _ = desk.ask_of_crate()
    desk.edit_backup(desk.tape("Tape A"), it => it.erases_on = day(january(5)))
    desk.edit_backup(desk.tape("Tape B"), it => it.location = "Safe 2")
    desk.add_backup("Tape E", january(9), january(10))
    desk.olga.send(call)
    expect desk.erased() == ["Tape A", "Tape B", "Tape C"]
  })
}

test "a backup that isn't due can't be slipped into the call" {
  play(() => {
    desk = fill_crate()
    var facts = desk.olga.send(Server.due.list()).facts
    facts.ids.push(desk.tape("Tape D"))
    expect refusal(desk.olga, Server.due.mark_erased(Seen.of(facts))) == has_changed
    expect desk.erased().is_empty()
  })
}

test "when two operators go ahead at once, one marks them all and the other is refused" {
  play(() => {
    desk = fill_crate()
    id = desk.ask_of_crate()
    call = marking(desk.olga)
    answers = tasks.map([copy desk.olga, copy desk.omar], operator => refusal(operator, call))
    expect answers.sorted() == ["", has_changed]
    winner = if answers[0] == "" { "olga" } else { "omar" }
    expect desk.olga.send(Server.backups.list(true)).backups.map(it => it.erased_by else "")
      == [winner, winner, winner]
    expect desk.happenings(id) == [:asked, :erased("Tape B"), :erased("Tape A")]
  })
}

// ## Through the page

fn open_due_tab(client: TestClient) -> BrowserTab {
  tab = client.open_tab("/backups")
  tab.click("Due for erasure")
  tab
}

const all_three: List<Text> = ["Mark 3 backups erased?", "Tape C", "Tape B", "Tape A"]

test "an operator cancels, then marks the due backups erased, and puts one back" with test_tabs {
  play(() => {
    tab = open_due_tab(fill_crate().olga)
    expect open_due_dialog(tab) == all_three
    tab.click("Cancel")
    tab.click("On the shelf")
    expect column(tab, 1) == ["Tape C", "Tape B", "Tape A", "Tape D", "Monthly"]
    expect not tab.is_visible("Mark all erased")

    tab.click("Due for erasure")
    expect open_due_dialog(tab) == all_three
    tab.click("Mark them erased")
    expect tab.is_visible("No backup has reached its erase date.")
    expect not tab.is_visible("Mark all erased")
    tab.click("On the shelf")
    expect column(tab, 1) == ["Tape D", "Monthly"]
    tab.click("Erased")
    expect column(tab, 1) == ["Tape A", "Tape B", "Tape C"]
    expect column(tab, 4) == ["Jan 9 by olga", "Jan 9 by olga", "Jan 9 by olga"]
    expect not tab.is_visible("Mark all erased")

    tab.click("Actions for Tape B")
    tab.click("Put back on the shelf")
    tab.click("Due for erasure")
    expect open_due_dialog(tab) == ["Mark 1 backup erased?", "Tape B"]
  })
}

test "a search doesn't narrow what's marked" with test_tabs {
  // The table looks for each word by itself, and every "Tape" has an A. So it takes the day that
  // Tape A was taken to leave one row.
  (search, found) = each(("Tape A", "Tape C, Tape B, Tape A"), ("Tape A 2027-01-02", "Tape A"))
  play(() => {
    desk = fill_crate()
    tab = open_due_tab(desk.olga)
    tab.type(css("input[type=search]"), search)
    wait(1s)
    expect column(tab, 1).join(", ") == found
    expect open_due_dialog(tab) == all_three
    tab.click("Mark them erased")
    expect desk.erased() == ["Tape A", "Tape B", "Tape C"]
  })
}

test "the dialog gives ten labels, and says how many more there are" with test_tabs {
  (added, rest) =
    each((7, "Tape B, Tape A"), (8, "X08, Tape B, and 1 more"), (40, "X08, X09, and 33 more"))
  play(() => {
    desk = fill_crate()
    labels = List.filled_by(added, i => Text("X{(i + 1).zero_pad(2)}"))
    for label in reverse labels { desk.add_backup(label, january(1), january(7)) }

    tab = open_due_tab(desk.olga)
    lines = open_due_dialog(tab)
    expect lines[0] == "Mark {added + 3} backups erased?" and lines[1] == "Tape C"
    expect lines[2..].join(", ") == "X01, X02, X03, X04, X05, X06, X07, {rest}"
    tab.click("Mark them erased")
    expect desk.erased().join(", ") == "Tape A, Tape B, Tape C, {labels.join(", ")}"
    tab.click("On the shelf")
    expect column(tab, 1) == ["Tape D", "Monthly"]
  })
}

table Change | next_dialog: Str {
  postponed  | "Mark 2 backups erased?, Tape C, Tape B"
  erased     | "Mark 2 backups erased?, Tape B, Tape A"
  listed     | "Mark 4 backups erased?, Tape C, Late, Tape B, Tape A"
  midnight   | "Mark 4 backups erased?, Tape C, Tape B, Tape A, Tape D"
}

test "an operator has to look again if a backup has joined or left the tab" with test_tabs {
  set_time_limit(2m)

  // The page may or may not have heard of the change.
  (change, delay) = (each(Change.all), each(0s, 5s))
  play(() => {
    desk = fill_crate()
    move_clock(14h + 50m)
    tab = open_due_tab(desk.olga)
    expect open_due_dialog(tab) == all_three
    match change {
      :postponed => desk.edit_backup(desk.tape("Tape A"), it => it.erases_on = day(january(20)))
      :erased =>
        desk.omar.send(Server.backups.mark_erased(Seen.of(desk.backup(desk.tape("Tape C")).facts)))
      :listed => _ = desk.omar.send(
        Server.backups.add(backup_details("Late", desk.home, january(1), january(8)))
      )
      :midnight => wait(10m)
    }

    wait(delay)
    tab.click("Mark them erased")
    expect tab.screen().contains(has_changed)
    expect desk.erased() == (if change is :erased { ["Tape C"] } else { [] })

    expect open_due_dialog(tab).join(", ") == change.next_dialog
    tab.click("Mark them erased")
    expect tab.is_visible("No backup has reached its erase date.")
  })
}

test "an operator is refused in words if the tab has emptied behind the dialog" with test_tabs {
  play(() => {
    desk = fill_crate()
    tab = open_due_tab(desk.olga)
    expect open_due_dialog(tab) == all_three
    desk.omar.send(marking(desk.omar))
    wait(5s)
    tab.click("Mark them erased")
    expect tab.screen().contains(has_changed)
  })
}

const left_out = "Left out, because another operator has reserved it:"

test "the dialog names what's left out, and warns of what the rest would cost" with test_tabs {
  play(() => {
    desk = fill_crate()
    desk.add_backup("Twin", december(30), january(9))
    desk.add_backup("Spare", december(31), january(9))
    id = desk.ask("/home/ann/thesis", december(30), december(31))
    desk.ask("/home/ann/data", january(2), january(2))

    // Omar reserves Tape C while it's still a candidate, and so holds it past its erase date.
    desk.edit_backup(desk.tape("Tape C"), it => it.erases_on = day(january(9)))
    desk.omar.send(Server.reservations.reserve(id, desk.tape("Tape C")))
    desk.edit_backup(desk.tape("Tape C"), it => it.erases_on = day(january(6)))

    tab = open_due_tab(desk.olga)
    expect open_due_dialog(tab) == [
      "Mark 4 backups erased?",
      "Tape B",
      "Spare",
      "Tape A",
      "Twin",
      "They're the last chance for 1 open request. This brings the last chance forward for 1 open request, to Jan 6.",
      left_out,
      "Tape C",
    ]

    tab.click("Mark them erased")
    expect column(tab, 1) == ["Tape C"]
    expect open_due_dialog(tab) == ["There's none that you can mark erased", left_out, "Tape C"]
    expect tab.texts(css("dialog button")) == ["Cancel"]
  })
}

test "the dialog warns of a likely last chance that the due backups hold together" with test_tabs {
  play(() => {
    desk = fill_crate()
    for label in ["Twin 1", "Twin 2"] { desk.add_backup(label, december(31), january(9)) }
    desk.olga.send(desk.trying(desk.ask_of_crate(), desk.tape("Monthly"), :missing))
    expect open_due_dialog(open_due_tab(desk.olga)).last()
      == "The likely last chance of 1 open request would end or come earlier."
  })
}
