import calls
import tasks
import server/scenarios { kill, start, wait }
import ./desk { Desk, day, open_desk, refusal }
import ./main { play }

with scenarios

// Returns the desk, a request's id, and the id of T1, which Olga has reserved for it.
fn with_a_reservation() -> (Desk, Text, Text) {
  desk = open_desk()
  (id, tape) = (desk.ask("/home/ann/thesis", -9, -3), desk.add_backup("T1", -5, 1))
  desk.olga.send(Server.reservations.reserve(id, tape))
  (desk, id, tape)
}

test "nobody else can erase or remove a reserved backup, even an admin after a restart" {
  play(() => {
    (desk, id, tape) = with_a_reservation()
    kill()
    start([])
    seen = Seen.of(desk.backup(tape).facts)
    for other in [copy desk.omar, copy desk.admin] {
      expect refusal(other, Server.backups.mark_erased(seen))
        == "olga has reserved that backup, so nobody else can mark it erased."
      expect refusal(other, Server.backups.remove(seen))
        == "That backup is reserved, so it can't be removed."
    }

    desk.olga.send(Server.backups.mark_erased(seen))
    expect desk.request(id).summary.stage is :nothing_left
  })
}

test "a backup that two operators have reserved can't be erased by either" {
  play(() => {
    (desk, _, tape) = with_a_reservation()
    desk.omar.send(Server.reservations.reserve(desk.ask("/home/ann/data", -9, -3), tape))
    erasing = Server.backups.mark_erased(Seen.of(desk.backup(tape).facts))
    expect refusal(desk.olga, erasing).starts_with("omar has reserved")
    expect refusal(desk.omar, erasing).starts_with("olga has reserved")
  })
}

test "another operator can't take a reservation away, but an admin can" {
  play(() => {
    (desk, id, tape) = with_a_reservation()
    releasing = Server.reservations.release(id, tape, Seen.of(some("olga")))
    expect refusal(desk.omar, releasing)
      == "olga has reserved T1, and only they or an admin can release it."
    expect refusal(desk.omar, Server.reservations.reserve(id, tape))
      == "olga has already reserved that backup for this request."

    redating = desk.editing(tape, it => it.taken_on = day(-20))
    expect refusal(desk.omar, redating).starts_with("That backup is reserved")

    desk.admin.send(releasing)
    desk.omar.send(Server.reservations.reserve(id, tape))
    expect refusal(desk.admin, releasing).contains("changed since")
    expect desk.request(id).summary.operators == ["omar"]
  })
}

test "another operator can't free a reserved backup's label, to list it again and erase that" {
  play(() => {
    (desk, _, tape) = with_a_reservation()
    relabeling = desk.editing(tape, it => it.label = "T7")
    for other in [copy desk.omar, copy desk.admin] {
      expect refusal(other, relabeling)
        == "olga has reserved that backup, so nobody else can change its label."
    }

    expect desk.olga.send(relabeling).label == "T7"
  })
}

test "a reservation keeps a backup past its erase date, and can't be made after that" {
  play(() => {
    (desk, id, tape) = with_a_reservation()
    wait(48h)
    expect desk.request(id).summary.erase_dates == [day(1)]
    desk.olga.send(Server.reservations.release(id, tape, Seen.of(some("olga"))))
    expect desk.request(id).summary.stage is :nothing_left
    expect refusal(desk.olga, Server.reservations.reserve(id, tape)).contains("past its erase date")
  })
}

test "a correction ends just the reservations that no longer fit" {
  play(() => {
    (desk, id, _) = with_a_reservation()
    desk.omar.send(Server.reservations.reserve(id, desk.add_backup("T2", -4, 9)))
    desk.correct(id, it => it.last_changed = day(-4))
    expect desk.request(id).summary.operators == ["omar"]
  })
}

test "when one operator reserves a backup as another erases it, just one of them succeeds" {
  (reserve_delay, erase_delay) = each((0ms, 0ms), (5ms, 0ms), (0ms, 5ms))
  play(() => {
    desk = open_desk()
    (id, tape) = (desk.ask("/home/ann/thesis", -9, -3), desk.add_backup("T1", -5, 1))
    erasing = Server.backups.mark_erased(Seen.of(desk.backup(tape).facts))
    outcome = tasks.map_index(2, who => {
      _ = tasks.sleep(if who == 0 { reserve_delay } else { erase_delay })
      if who == 0 {
        refusal(desk.olga, Server.reservations.reserve(id, tape))
      } else {
        refusal(desk.omar, erasing)
      }
    })

    if desk.backup(tape).facts.is_erased {
      expect outcome == ["That backup has been marked erased.", ""]
    } else {
      expect outcome == ["", "olga has reserved that backup, so nobody else can mark it erased."]
    }
  })
}
