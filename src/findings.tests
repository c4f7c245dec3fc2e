import calls { Seen }
import server/scenarios
import ./backups
import ./desk { backup_details, day, open_desk }
import ./main { play }
import ./rows { BackupDetails }

with scenarios

test "each backup of the area near a request's dates is a candidate, or says why it isn't" {
  play(() => {
    desk = open_desk()
    for (label, taken, erases) in [
      ("long before", -14, 9),
      ("before", -13, 9),
      ("first day", -10, 9),
      ("expired", -8, -1),
      ("last day", -4, 0),
      ("after", -1, 9),
      ("long after", 0, 9),
    ] {
      desk.add_backup(label, taken, erases)
    }

    erased = desk.backup(desk.add_backup("erased", -6, 9))
    desk.olga.send(Server.backups.mark_erased(Seen.of(erased.facts)))
    _ = desk.olga.send(Server.backups.add(backup_details("elsewhere", desk.projects, -5, 9)))

    found = desk.ann.send(Server.findings.for_request(desk.ask("/home/ann/thesis", -10, -4)))
    expect found.candidates.map(it => it.label) == ["last day", "first day"]
    expect found.ruled_out.map(it => "{it.label}: {it.standing.name}")
      == ["after: too_late", "erased: erased", "expired: expired", "before: too_early"]
    expect found.older_copy == day(-13)
  })
}

test "the older copy that's suggested is one that's still there" {
  play(() => {
    desk = open_desk()
    desk.add_backup("monthly", -40, 300)
    desk.add_backup("expired", -12, -1)
    outlook = desk.bo.send(Server.findings.outlook(desk.home, day(-10), day(-4)))
    expect outlook == Outlook { candidate_count: 0, last_chance: none, older_copy: day(-40) }
  })
}

test "only operators are told where a backup is kept" {
  play(() => {
    desk = open_desk()
    details = BackupDetails { ..backup_details("T1", desk.home, -5, 9), location: "Safe 2" }
    _ = desk.olga.send(Server.backups.add(details))
    asking = Server.findings.for_request(desk.ask("/home/ann/thesis", -10, -4))
    expect desk.omar.send(asking).candidates[0].location == "Safe 2"
    expect desk.ann.send(asking).candidates[0].location == ""
  })
}
