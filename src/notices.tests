import calls
import server/scenarios { checkpoint, kill, set_peer, start, wait }
import ./desk { Thesis, january, lose_thesis, mail_since, open_desk, request_details }
import ./history
import ./main { play }
import ./requests
import ./reservations
import ./results

with scenarios

test "a researcher is mailed when there's something for them to do, and not at every step" {
  play(() => {
    (desk, since) = (open_desk(), checkpoint())
    id = desk.ask("/home/ann/secret", -9, -3)
    tapes = ["T1", "T2", "T3"].map(label => desk.add_backup(label, -5, 9))
    desk.ann.send(Server.history.say(id, "Please hurry."))
    desk.olga.send(desk.trying(id, tapes[0], :spoiled))
    expect mail_since(since, to: "ann").is_empty()

    desk.olga.send(desk.trying(id, tapes[1], :good))
    expect mail_since(since, to: "ann") == ["A copy of your folder is ready to check."]
    desk.ann.send(Server.results.turn_down(desk.seen(id), :damaged_too, "It's empty."))
    desk.olga.send(desk.trying(id, tapes[2], :missing))
    expect mail_since(since, to: "ann")[1..]
      == ["The last backup has been tried, without a good copy."]
    desk.olga.send(Server.history.say(id, "Sorry about the secret folder."))
    expect mail_since(since, to: "ann")[2..] == ["The desk has written to you about your folder."]
    desk.olga.send(Server.results.close(desk.seen(id), "It's gone."))
    expect mail_since(since, to: "ann")[3..] == ["The desk has closed your request."]

    for call in since.outgoing_calls("MAIL") {
      expect call.contains("https://app.example/requests/{id}") and not call.contains("secret")
    }
  })
}

test "a notice waits out a mail outage and a restart" {
  play(() => {
    desk = open_desk()
    set_peer("smtp", :down)
    desk.olga.send(Server.history.say(desk.ask("/home/ann/thesis", -9, -3), "Hello."))
    wait(1m)
    kill()
    set_peer("smtp", :ok)
    since = checkpoint()
    start([])
    wait(15m)
    expect mail_since(since, to: "ann") == ["The desk has written to you about your folder."]
  })
}

// ## When the last candidate goes

const none_left = "No backup is left to try for your folder."

test "a researcher gets one mail when their last candidate is erased or removed" {
  is_removed = each(false, true)
  play(() => {
    (Thesis { desk, id, nightly, monthly }, since) = (lose_thesis(), checkpoint())
    desk.erase(nightly)
    expect mail_since(since, to: "ann").is_empty()
    if is_removed { desk.remove(monthly) } else { desk.erase(monthly) }
    expect mail_since(since, to: "ann") == [none_left]

    mail = since.outgoing_calls("MAIL")
    expect mail.size == 1 and mail[0].contains("https://app.example/requests/{id}")
    expect not mail[0].contains("thesis") and not mail[0].contains("tried")
  })
}

test "each open request that loses its last candidate has its own mail, but not the operator's" {
  play(() => {
    (Thesis { desk, id, nightly, monthly }, since) = (lose_thesis(), checkpoint())
    details = request_details("/home/data", desk.home, january(2), january(7))
    (second, closed) =
      (desk.ann.send(Server.requests.add(details)), desk.ann.send(Server.requests.add(details)))
    desk.ann.send(Server.results.close(desk.seen(closed), ""))
    _ = desk.olga.send(Server.requests.add(details))
    desk.erase(nightly)
    desk.erase(monthly)
    expect mail_since(since, to: "ann") == [none_left, none_left]
    mail = since.outgoing_calls("MAIL")
    expect mail.size == 2 and [id, second].all(it => mail.any(call => call.contains(it)))
  })
}

test "nobody is told that nothing is left while a copy waits for their answer" {
  play(() => {
    Thesis { desk, id, nightly, monthly } = lose_thesis()
    since = checkpoint()
    desk.olga.send(desk.trying(id, nightly, :good))
    desk.erase(monthly)
    expect mail_since(since, to: "ann") == ["A copy of your folder is ready to check."]
  })
}

test "a backup that's past its erase date is only mailed about if it was still a candidate" {
  is_reserved = each(false, true)
  play(() => {
    (Thesis { desk, id, nightly, monthly }, since) = (lose_thesis(), checkpoint())
    desk.remove(monthly)
    if is_reserved { desk.olga.send(Server.reservations.reserve(id, nightly)) }
    wait(24h)
    expect (desk.request(id).summary.stage is :nothing_left) != is_reserved
    expect mail_since(since, to: "ann").is_empty()
    desk.erase(nightly)
    expect mail_since(since, to: "ann") == (if is_reserved { [none_left] } else { [] })
  })
}
