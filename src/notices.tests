import calls { Seen }
import server/scenarios { Checkpoint, checkpoint, kill, set_peer, start, wait }
import ./desk { open_desk }
import ./history
import ./main { play }
import ./results

with scenarios

// Returns the first line of each mail that Ann has been sent.
fn mail_to_ann(since: Checkpoint) -> List<Text> {
  wait(30s)
  since.outgoing_calls("MAIL ann@example.com").map(call => Text(call.body.lines()[0]))
}

test "a researcher is mailed when there's something for them to do, and not at every step" {
  play(() => {
    (desk, since) = (open_desk(), checkpoint())
    id = desk.ask("/home/ann/secret", -9, -3)
    tapes = ["T1", "T2", "T3"].map(label => desk.add_backup(label, -5, 9))
    desk.ann.send(Server.history.say(id, "Please hurry."))
    desk.olga.send(desk.trying(id, tapes[0], :damaged))
    expect mail_to_ann(since).is_empty()

    desk.olga.send(desk.trying(id, tapes[1], :good))
    expect mail_to_ann(since) == ["A copy of your folder is ready to check."]
    desk.ann.send(Server.results.turn_down(Seen.of(desk.request(id).situation), "It's empty."))
    desk.olga.send(desk.trying(id, tapes[2], :missing))
    expect mail_to_ann(since)[1..] == ["The last backup has been tried, without a good copy."]
    desk.olga.send(Server.history.say(id, "Sorry about the secret folder."))
    expect mail_to_ann(since)[2..] == ["The desk has written to you about your folder."]
    desk.olga.send(Server.results.close(Seen.of(desk.request(id).situation), "It's gone."))
    expect mail_to_ann(since)[3..] == ["The desk has closed your request."]

    for call in since.outgoing_calls("MAIL") {
      expect call.contains("https://app.example/requests/{id}") and not call.contains("secret")
    }
  })
}

test "a notice waits out a mail outage and a restart" {
  play(() => {
    desk = open_desk()
    set_peer("smtp", :down)
    desk.olga.send(Server.history.say(desk.ask("/home/ann/thesis", -9, -3), "Hello."))
    wait(1m)
    kill()
    set_peer("smtp", :ok)
    since = checkpoint()
    start([])
    wait(15m)
    expect mail_to_ann(since) == ["The desk has written to you about your folder."]
  })
}
