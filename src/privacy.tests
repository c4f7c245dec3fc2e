// What a researcher can learn of other people. `two_worlds` plays a scene twice, changing only a
// secret, and fails if any route then sends Bo or a visitor something different.
import calls { Edit, Seen }
import server/scenarios { Reply, TestClient, anonymous, wait }
import server/two_worlds
import ./account { joined_as }
import ./backups
import ./desk { Desk, day, open_desk, request_details }
import ./findings
import ./history
import ./main { play }
import ./people
import ./requests
import ./reservations
import ./results
import ./rows { BackupDetails, RequestDetails }

with scenarios

// Bo has a request of his own, with the same three candidates that Ann's would have.
data Scene { desk: Desk, tapes: List<Text>, bos_id: Text }

fn set_scene() -> Scene {
  desk = open_desk()
  Scene {
    tapes: [-5, -6, -7].map(taken => desk.add_backup("T{-taken}", taken, 1)).list(),
    bos_id: desk.bo.send(Server.requests.add(request_details("/home/bo", desk.home, -9, -1))),
    desk,
  }
}

// Makes the calls that are likeliest to find the secret, which two_worlds might not think of.
fn Scene.pry(self) {
  facts = @desk.backup(@tapes[0]).facts
  redating = Edit.of(facts.details, BackupDetails { ..facts.details, taken_on: day(-20) })
  for outsider in [copy @desk.bo, anonymous()] {
    _ = outsider.post_call(Server.findings.outlook(@desk.home, day(-9), day(-1)))
    _ = outsider.post_call(Server.findings.for_request(@bos_id))
    _ = outsider.post_call(Server.backups.update(facts.id, redating))
    _ = outsider.post_call(Server.backups.mark_erased(Seen.of(facts)))
    _ = outsider.post_call(Server.backups.put_back(Seen.of(facts)))
    _ = outsider.post_call(Server.backups.remove(Seen.of(facts)))
    _ = outsider.post_call(Server.requests.add(secret_details(@desk)))
  }
}

fn secret_details(desk: Desk) -> RequestDetails {
  request_details("/home/ann/secret", desk.home, -9, -1)
}

fn Scene.ask_secretly(self) -> Reply {
  @desk.ann.post_call(Server.requests.add(secret_details(@desk)))
}

// Leaves a request with messages, a correction, two tries, a copy and a reservation.
fn Scene.work_on(self, id: Str) -> Reply {
  Desk { ann, olga, omar, .. } = @desk
  ann.send(Server.history.say(id, "It's unpublished."))
  olga.send(Server.history.say(id, "We'll look."))
  @desk.correct(id, it => it.story = "rm -rf")
  omar.send(Server.reservations.reserve(id, @tapes[0]))
  olga.send(@desk.trying(id, @tapes[1], :spoiled))
  olga.post_call(@desk.trying(id, @tapes[2], :good))
}

test "another researcher can't tell that a request exists" {
  set_time_limit(5m)
  two_worlds.run(play, worlds => {
    scene = set_scene()
    _ = worlds.secretly(
      owner: scene.desk.ann,
      outsiders: [scene.desk.bo, anonymous()],
      () => scene.ask_secretly(),
    )
    scene.pry()
  })
}

test "another researcher can't tell that a request has messages, tries or reservations" {
  set_time_limit(5m)
  two_worlds.run(play, worlds => {
    scene = set_scene()
    id = scene.desk.ask("/home/ann/secret", -9, -1)
    _ = worlds.secretly(
      owner: scene.desk.ann,
      outsiders: [scene.desk.bo, anonymous()],
      () => scene.work_on(id),
    )
    scene.pry()
  })
}

test "another researcher can't tell how a request has ended" {
  set_time_limit(5m)
  two_worlds.run(play, worlds => {
    scene = set_scene()
    (ann, id) = (copy scene.desk.ann, scene.desk.ask("/home/ann/secret", -9, -1))
    _ = scene.work_on(id)
    seen = scene.desk.seen(id)
    _ = worlds.secretly(
      owner: ann,
      outsiders: [scene.desk.bo, anonymous()],
      () => ann.post_call(Server.results.confirm(seen)),
    )
    scene.pry()
  })
}

test "only staff can tell what a member's email address is" {
  set_time_limit(5m)
  two_worlds.run(play, worlds => {
    scene = set_scene()
    admin = copy scene.desk.admin
    _ = worlds.secretly_either(
      owner: admin,
      outsiders: [scene.desk.bo, anonymous()],
      () => admin.post_call(Server.people.invite("Cy", "cyd@example.com", :researcher)),
      () => admin.post_call(Server.people.invite("Cy", "cyr@example.com", :researcher)),
    )

    scene.pry()
  })
}

test "a researcher can't tell which of two people with one name has asked, or has helped" {
  set_time_limit(5m)
  two_worlds.run(play, worlds => {
    scene = set_scene()
    (one, other) = (joined_as("Cy", "cyd@example.com"), joined_as("Cy", "cyr@example.com"))
    _ = worlds.secretly_either(
      owner: scene.desk.admin,
      outsiders: [scene.desk.bo, anonymous()],
      () => scene.ask_and_help(one, "cyd@example.com"),
      () => scene.ask_and_help(other, "cyr@example.com"),
    )

    _ = scene.desk.bo.post_call(Server.history.list(scene.bos_id, none))
    _ = scene.desk.bo.post_call(Server.requests.researcher_email(scene.bos_id))
    scene.pry()
  })
}

// Has someone ask for a folder as a researcher, and then work on Bo's request as an operator.
fn Scene.ask_and_help(self, client: TestClient, email: Str) -> Reply {
  _ = client.send(Server.requests.add(secret_details(@desk)))
  person = @desk.admin.send(Server.people.list()).filter(it => it.email == email)[0]
  @desk.admin.send(Server.people.set_role(person.id, :operator))
  client.send(Server.reservations.reserve(@bos_id, @tapes[0]))
  client.post_call(Server.history.say(@bos_id, "We'll look."))
}

// ## The one thing that shows

test "anyone who is signed in can tell that an overdue backup is reserved" {
  play(() => {
    Scene { desk, tapes, bos_id } = set_scene()
    desk.olga.send(Server.reservations.reserve(desk.ask("/home/ann/secret", -9, -1), tapes[1]))
    wait(48h)
    found = desk.bo.send(Server.findings.for_request(bos_id)).candidates
    expect found.map(it => (it.label, it.reserved_by)) == [("T6", none)]
    expect desk.bo.send(Server.findings.outlook(desk.home, day(-9), day(-1))).candidate_count == 1
  })
}

test "another researcher can't tell who reserved an overdue backup, for whom, or how often" {
  set_time_limit(5m)
  two_worlds.run(play, worlds => {
    scene = set_scene()
    (desk, tape) = (copy scene.desk, copy scene.tapes[0])
    anns = desk.ask("/home/ann/secret", -9, -1)
    olgas = desk.olga.send(Server.requests.add(request_details("/home/olga", desk.home, -8, -2)))
    _ = worlds.secretly_either(
      owner: desk.olga,
      outsiders: [desk.bo, anonymous()],
      () => {
        desk.omar.send(Server.reservations.reserve(olgas, tape))
        desk.olga.post_call(Server.reservations.reserve(anns, tape))
      },
      () => desk.admin.post_call(Server.reservations.reserve(olgas, tape)),
    )

    wait(48h)
    scene.pry()
  })
}
