import calls { Edit, Seen }
import test_tabs { css }
import server/scenarios { becomes_true }
import ./desk { open_desk, refusal }
import ./main { play }
import ./requests
import ./results

with scenarios

test "a researcher and an operator write to each other on the request's screen" with test_tabs {
  play(() => {
    desk = open_desk()
    id = desk.ask("/home/ann/thesis", -9, -3)
    (hers, theirs) = (desk.ann.open_tab("/requests/{id}"), desk.olga.open_tab("/requests/{id}"))
    theirs.type("Message", "Was it really in Home?")
    theirs.click("Send")
    expect becomes_true(10s, () => hers.is_visible("Was it really in Home?"))
    hers.type("Message", " ")
    hers.click("Send")
    expect hers.is_visible("Write a message of up to 2,000 characters.")
    hers.type("Message", "Yes.")
    hers.click("Send")
    expect hers.texts(css(".deed")) == ["ann asked for this folder", "olga wrote", "ann wrote"]
  })
}

test "a correction is recorded with what it replaced, unless it changes nothing" {
  play(() => {
    desk = open_desk()
    id = desk.ask("/home/ann/thesis", -9, -3)
    var details = desk.request(id).details
    was = copy details
    _ = desk.ann.send(Server.requests.update(id, Edit.of(was, details)))
    details.folder = "/home/ann/paper"
    _ = desk.ann.send(Server.requests.update(id, Edit.of(was, details)))
    expect desk.ann.send(Server.history.list(id)).map(it => it.what) == [:asked, :corrected(was)]
  })
}

test "another researcher can't read a request's history or write in it" {
  play(() => {
    desk = open_desk()
    (id, no_such) =
      (desk.ask("/home/ann/thesis", -9, -3), "There's no such request, or it isn't yours.")
    expect refusal(desk.bo, Server.history.list(id)) == no_such
    expect refusal(desk.bo, Server.history.say(id, "Hello")) == no_such
  })
}

test "a request that has ended takes no messages" with test_tabs {
  play(() => {
    desk = open_desk()
    id = desk.ask("/home/ann/thesis", -9, -3)
    desk.ann.send(Server.results.close(Seen.of(desk.request(id).situation), ""))
    expect not desk.ann.open_tab("/requests/{id}").is_visible("Send")
    expect refusal(desk.ann, Server.history.say(id, "Hello")) == "That request has ended."
  })
}
