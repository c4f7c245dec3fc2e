import calls { Seen }
import server/access_test { Customer }
import server/scenarios { TestClient }
import ./account { joined, signed_in }
import ./areas
import ./backups
import ./desk { backup_details, request_details, seen_by }
import ./main { play }
import ./people { invited }
import ./requests
import ./reservations
import ./results
import ./rows { AreaDetails, Complaint, RequestDetails }
import ./tries

// This fails if a user can see or change what's another's, or use what's only for staff. It finds
// each export by itself, and the list names those that are meant for everyone. Those may
// send anything here, so privacy.tests sees that they give nothing away.
test "each route keeps users apart" with scenarios {
  set_time_limit(5m)
  access_test.run(play_with_a_backup, set_up_users, [
    :shared("/_calls/account/join"),
    :shared("/_calls/reset/*"),
    // The storage areas and the backups' dates are the same for everyone.
    :shared("/_calls/findings/outlook"),
    :shared("/_calls/areas/list"),
    :shared_input("/_calls/requests/*", "area_id"),
  ])
}

// List what a lower role may use after `except`, so that a route that's added later is refused too.
const only_for_admins = """
  /_calls/people/* except /_calls/people/list /_calls/people/invite /_calls/people/withdraw
  /_calls/people/set_disabled
  """

// This is called for each of two users, on one server. If the test can't make an export work, it
// prints a line to add here, and a release waits for that.
fn set_up_users(name: Str) -> Customer {
  (user, signed_out, admin) = (joined(name), joined("old-{name}"), signed_in("admin"))
  expect signed_out.post("/_calls/sign_out", "").status() == 204
  ((clerk, _), (leaver, leaver_id)) =
    (invited("clerk-{name}", :operator), invited("left-{name}", :operator))
  add_requests(user, clerk, name)
  Customer {
    people: [user],
    staff: [copy admin, copy clerk],  // They may see every user's data.
    staff_only: [
      "/_calls/people/*",
      "/_calls/backups/*",
      "/_calls/due/*",
      "/_calls/ended/*",
      "/_calls/queue/*",
      "/_calls/reservations/*",
      "/_calls/tries/*",
      "/_calls/areas/* except /_calls/areas/list",
    ],
    refused: [(signed_out, "/_calls/account/me"), (clerk, only_for_admins)],
    leavers: [(leaver, admin.new_call(Server.people.set_disabled(leaver_id, true)))],
  }
}

// Leaves the user with a request at each stage that a route needs.
fn add_requests(user: TestClient, operator: TestClient, name: Str) {
  backup = copy operator.send(Server.backups.list(false)).backups[0].facts
  details = request_details("/home/{name}", backup.details.area_ids[0], -9, -1)
  ids = List.filled_by(6, _ => user.send(Server.requests.add(details)))
  for id in ids[1..] {
    operator.send(Server.tries.record(id, backup.id, Seen.of(details), :good, "In /tmp/{name}"))
  }

  // The operator's name is all that a request's findings have of its customer.
  operator.send(Server.reservations.reserve(ids[0], backup.id))

  hopeless =
    user.send(Server.requests.add(RequestDetails { ..details, last_changed: details.noticed }))
  user.send(Server.results.accept_loss(seen_by(user, hopeless)))

  situations = ids.map(id => seen_by(user, id))
  for i, complaint in Complaint.all {
    user.send(Server.results.turn_down(situations[3 + i], complaint, "That isn't {name}'s."))
  }

  user.send(Server.results.confirm(situations[2]))
  user.send(Server.results.reopen(seen_by(user, ids[2])))
}

fn play_with_a_backup(scene: fn()) {
  play(() => {
    admin = signed_in("admin")
    area_id = admin.send(Server.areas.add(AreaDetails { name: "Home", root: "/home" }))
    _ = admin.send(Server.backups.add(backup_details("T1", area_id, -5, 30)))
    scene()
  })
}
