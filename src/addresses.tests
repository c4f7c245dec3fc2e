import test_tabs { css }
import server/scenarios { Checkpoint, anonymous, as_user, becomes_true, checkpoint, wait }
import ./account
import ./desk { column, open_desk, request_details }
import ./history
import ./main { play }
import ./requests

with scenarios, test_tabs

// Returns the address that the newest mail was sent to, and that mail's first line.
fn newest_mail(since: Checkpoint) -> (Text, Text) {
  expect becomes_true(20s, () => not since.outgoing_calls("MAIL").is_empty())
  sent = since.outgoing_calls("MAIL")
  (
    Text(sent[sent.size - 1].text.words().list()[1]),
    copy scenarios.last_as_reply(sent).body.lines()[0],
  )
}

// Each is ann@example.com to the eye. Mail converts some of their domains to ASCII, but not those
// with a full-width letter or a false dot, and nothing before the @.
fn look_alikes() -> List<Text> {
  ["ann", "\u{430}nn", "a\u{578}n"].flat_map(name => {
    [
      "example.com",
      "ex\u{430}mple.com",
      "example.c\u{3bf}m",
      "\u{ff45}xample.com",
      "example\u{2024}com.au",
    ].map(domain => Text("{name}@{domain}"))
  })
}

test "whoever asks, operators see an ASCII address that's nobody else's, and is where mail goes" {
  set_time_limit(2m)
  play(() => {
    desk = open_desk()
    var shown: List<Text> = ["ann@example.com"]
    for typed in look_alikes()[1..] {
      wait(1h)  // Joining is limited by the hour.
      joining = checkpoint()
      _ = anonymous().post_call(Server.account.join("ann", typed, "a-password", none))
      (mailbox, code) = newest_mail(joining)
      stranger = as_user("stranger{shown.size}")
        .with_login(anonymous().post_call(Server.account.join("ann", typed, "a-password", code)))
      id = stranger.send(Server.requests.add(request_details("/home/ann", desk.home, -9, -3)))

      writing = checkpoint()
      desk.olga.send(Server.history.say(id, "We'll look."))
      expect newest_mail(writing).0 == mailbox

      tab = desk.olga.open_tab("/requests/{id}")
      address = copy tab.texts(css(".email dd"))[0]
      tab.close()
      expect address.bytes.is_ascii() and not shown.has(address)
      expect address == mailbox or not mailbox.bytes.is_ascii()
      shown.push(address)
    }

    people = desk.admin.open_tab("/people")
    people.type("Search", "ann")
    expect column(people, 2) == shown
    for address in shown { expect people.is_visible("Actions for {address}") }
  })
}
