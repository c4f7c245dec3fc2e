import calls
import server/scenarios { kill, start, wait }
import ./desk { open_desk, refusal, request_details }
import ./history
import ./main { play }
import ./requests
import ./reservations
import ./results
import ./queue

with scenarios

const too_many = "You have 50 requests open, which is the most."
const too_much = "That's more than the desk takes from one person in a day. Try again tomorrow."

test "someone who has lost a whole lab's folders can see all fifty through in one day" {
  set_time_limit(2m)
  play(() => {
    desk = open_desk()
    tapes = ["T1", "T2"].map(label => desk.add_backup(label, -5, 9))
    for id in List.filled_by(50, i => desk.ask("/home/lab/{i}", -9, -3)) {
      desk.correct(id, it => it.story = "I ran rm")
      desk.ann.send(Server.history.say(id, "It's urgent."))
      desk.olga.send(desk.trying(id, tapes[0], :good))
      desk.ann.send(Server.results.turn_down(desk.seen(id), :lacks_latest_work, "That's too old."))
      desk.olga.send(desk.trying(id, tapes[1], :good))
      desk.ann.send(Server.history.say(id, "Thank you."))
      desk.ann.send(Server.results.confirm(desk.seen(id)))
    }

    expect desk.olga.send(Server.queue.open()).requests.is_empty()
  })
}

test "a researcher with fifty open requests has to end one before they ask or reopen" {
  play(() => {
    desk = open_desk()
    ids = List.filled_by(50, i => desk.ask("/home/lab/{i}", -9, -3))
    asking = Server.requests.add(request_details("/home/more", desk.home, -9, -3))
    expect refusal(desk.ann, asking).starts_with(too_many)
    expect refusal(desk.bo, asking) == ""

    desk.ann.send(Server.results.close(desk.seen(ids[0]), ""))
    expect refusal(desk.ann, asking) == ""
    reopening = Server.results.reopen(desk.seen(ids[0]))
    expect refusal(desk.ann, reopening).starts_with(too_many)
    expect refusal(desk.olga, reopening) == ""
  })
}

test "a researcher who has written too much can still answer and close, and write the next day" {
  set_time_limit(2m)
  play(() => {
    desk = open_desk()
    ids = ["a", "b"].map(folder => desk.ask(folder, -9, -3))
    tapes = ["T1", "T2"].map(label => desk.add_backup(label, -5, 9))
    saying = Server.history.say(ids[0], "Hello?")
    for _ in 0..298 { desk.ann.send(saying) }
    kill()
    start([])
    expect refusal(desk.ann, saying) == too_much
    expect refusal(desk.ann, desk.correcting(ids[0], it => it.story = "I ran rm")) == too_much
    expect refusal(desk.ann, Server.requests.add(desk.request(ids[0]).details)) == too_much

    desk.olga.send(saying)
    desk.olga.send(Server.reservations.reserve(ids[0], tapes[1]))
    for id in ids { desk.olga.send(desk.trying(id, tapes[0], :good)) }
    desk.ann.send(Server.results.confirm(desk.seen(ids[0])))
    desk.ann.send(Server.results.turn_down(desk.seen(ids[1]), :damaged_too, "It's empty."))
    desk.ann.send(Server.results.close(desk.seen(ids[1]), ""))
    reopening = Server.results.reopen(desk.seen(ids[1]))
    expect refusal(desk.ann, reopening) == too_much
    wait(24h)
    expect refusal(desk.ann, reopening) == ""
  })
}
