// How an operator is shown who is asking.
import test_tabs { css }
import server/scenarios { Checkpoint, anonymous, as_user, becomes_true, checkpoint, wait }
import ./account { joined_as }
import ./desk { column, open_desk, refusal, request_details }
import ./history
import ./main { play }
import ./people
import ./requests
import ./results

with scenarios, test_tabs

test "an operator tells two researchers of one name apart by their addresses" {
  play(() => {
    desk = open_desk()
    details = request_details("/home/ann/thesis", desk.home, -9, -3)
    emails: List<Text> = ["ann@example.com", "stranger@example.net"]
    anns = [copy desk.ann, joined_as("ann", emails[1])]
    ids = anns.map(ann => ann.send(Server.requests.add(details)))
    for i, id in ids {
      desk.olga.send(Server.history.say(id, "We'll look."))
      for operator in [copy desk.olga, copy desk.admin] {
        expect operator.open_tab("/requests/{id}").texts(css(".facts dd"))[..2]
          == ["ann", emails[i]]
      }

      expect not anns[i].open_tab("/requests/{id}").screen().contains("@")
      expect anns[i].send(Server.requests.researcher_email(id)) is none
      expect refusal(anns[1 - i], Server.requests.researcher_email(id))
        == "There's no such request, or it isn't yours."
    }
  })
}

test "the address stays when the request has ended and the account is disabled" {
  play(() => {
    desk = open_desk()
    id = desk.ask("/home/ann/thesis", -9, -3)
    desk.olga.send(Server.results.close(desk.seen(id), "That isn't yours."))
    ann = desk.olga.send(Server.people.list()).filter(it => it.name == "ann")[0]
    desk.olga.send(Server.people.set_disabled(ann.id, true))
    tab = desk.olga.open_tab("/requests/{id}")
    expect tab.texts(css(".facts dd"))[..2] == ["ann", "ann@example.com"]
  })
}

// ## Look-alikes

test "an address with a look-alike letter is shown as its mail is sent, or else by its number" {
  (typed, mailbox, shown) = each(
    ("ann@ex\u{430}mple.com", "ann@xn--exmple-4nf.com", "ann@xn--exmple-4nf.com"),
    ("jo@münchen.example", "jo@xn--mnchen-3ya.example", "jo@xn--mnchen-3ya.example"),
    ("zoë@example.com", "zoë@example.com", `zo\x{EB}@example.com`),
  )

  play(() => {
    desk = open_desk()
    details = request_details("/home/ann/thesis", desk.home, -9, -3)
    anns = [copy desk.ann, joined_as("ann", typed, mailbox: mailbox)]
    ids = anns.map(ann => ann.send(Server.requests.add(details)))
    expect ids.map(id => desk.olga.open_tab("/requests/{id}").texts(css(".email dd"))[0])
      == ["ann@example.com", Text(shown)]
    expect column(desk.olga.open_tab("/people"), 2)[1..3] == ["ann@example.com", Text(shown)]
    anonymous().send(Server.account.sign_in(typed, "a-password"))
  })
}

// Returns the address that the newest mail was sent to, and that mail's first line.
fn newest_mail(since: Checkpoint) -> (Text, Text) {
  expect becomes_true(20s, () => not since.outgoing_calls("MAIL").is_empty())
  sent = since.outgoing_calls("MAIL")
  (
    Text(sent[sent.size - 1].text.words().list()[1]),
    copy scenarios.last_as_reply(sent).body.lines()[0],
  )
}

// Each is ann@example.com to the eye. Mail converts some of their domains to ASCII, but not those
// with a full-width letter or a false dot, and nothing before the @.
fn look_alikes() -> List<Text> {
  ["ann", "\u{430}nn", "a\u{578}n"].flat_map(name => {
    [
      "example.com",
      "ex\u{430}mple.com",
      "example.c\u{3bf}m",
      "\u{ff45}xample.com",
      "example\u{2024}com.au",
    ].map(domain => Text("{name}@{domain}"))
  })
}

test "whoever asks, operators see an ASCII address that's nobody else's, and is where mail goes" {
  set_time_limit(2m)
  play(() => {
    desk = open_desk()
    var shown: List<Text> = ["ann@example.com"]
    for typed in look_alikes()[1..] {
      wait(1h)  // Joining is limited by the hour.
      joining = checkpoint()
      _ = anonymous().post_call(Server.account.join("ann", typed, "a-password", none))
      (mailbox, code) = newest_mail(joining)
      stranger = as_user("stranger{shown.size}")
        .with_login(anonymous().post_call(Server.account.join("ann", typed, "a-password", code)))
      id = stranger.send(Server.requests.add(request_details("/home/ann", desk.home, -9, -3)))

      writing = checkpoint()
      desk.olga.send(Server.history.say(id, "We'll look."))
      expect newest_mail(writing).0 == mailbox

      tab = desk.olga.open_tab("/requests/{id}")
      address = copy tab.texts(css(".email dd"))[0]
      tab.close()
      expect address.bytes.is_ascii() and not shown.has(address)
      expect address == mailbox or not mailbox.bytes.is_ascii()
      shown.push(address)
    }

    people = desk.admin.open_tab("/people")
    people.type("Search", "ann")
    expect column(people, 2) == shown
    for address in shown { expect people.is_visible("Actions for {address}") }
  })
}
