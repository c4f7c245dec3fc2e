// A request's history, with the box for sending a message.
import locale
import router
import widgets/relative_time { RelativeTime }
import ../../src/history { HistoryPage, ShownEvent }
import ../../src/rows { RequestDetails }
import ./paths { FolderPath }
import ./try_words { complaint_label, outcome_label }

// Earlier entries take the place of the newest, since a browser couldn't hold them all either. The
// children go after the newest only, where whatever is sent will appear.
pub view HistoryPanel(request_id: Text, page: HistoryPage, is_newest: Bool, children: view()) {
  <section>
    <h2>"History"</h2>
    if page.earlier is some(before) {
      <button class="link" on.click={router.step("/requests/{request_id}?before={before}")}>
        "Earlier entries"
      </button>
    }
    <ol class="history">
      for event in page.events { <EventRow happened={event}/> }
    </ol>
    if not is_newest {
      <button class="link" on.click={router.step("/requests/{request_id}")}>
        "Back to the newest"
      </button>
    }
    <div hidden={not is_newest}>children()</div>
  </section>
}

pub view MessageBox(request_id: Text, is_mine: Bool) {
  <form
    key={request_id}
    on.submit={
      await Server.history.say(request_id, form)
      form.reset()
    }
  >
    <div>
      <textarea
        name="message"
        rows="2"
        aria-label="Message"
        placeholder={if is_mine { "Write to the desk" } else { "Write to the researcher" }}
        required
      ></textarea>
    </div>
    <button>"Send"</button>
  </form>
}

view EventRow(happened: ShownEvent) {
  (deed, words) = describe(happened)

  <li>
    <p class="deed">
      // Without the bdi, a name could turn the words that follow it around.
      <strong><bdi>{happened.who}</bdi></strong>
      if happened.is_researchers { " " <span class="badge">"Researcher"</span> }
      " {deed}"
    </p>
    <small class="muted"><RelativeTime at={happened.at} is_past={true}/></small>
    if happened.what is :corrected(was) {
      <WhatItHad was={was} area_name={happened.old_area}/>
    } else if not words.is_blank() {
      <blockquote class="prose">{words}</blockquote>
    }
  </li>
}

// Returns what was done, and any words that went with it.
fn describe(happened: ShownEvent) -> (Text, Text) {
  match happened.what {
    :asked => ("asked for this folder", "")
    :corrected(_) => ("corrected the request", "")
    :said(message) => ("wrote", message)
    :reserved(label) => ("reserved {label}", "")
    :released(label) => ("released {label}", "")
    :erased(label) => ("marked {label} erased", "")
    :tried(label, outcome, note) => ("tried {label}: {outcome_label(outcome).lower_ascii()}", note)
    :undid_try(label) => ("undid the try of {label}", "")
    :confirmed => ("confirmed that the folder is back", "")
    :turned_down_as(it, reason) => ("turned the copy down: {complaint_label(it)}", reason)
    :turned_down(reason) => ("turned the copy down", reason)
    :accepted_loss => ("accepted that the folder is lost", "")
    :closed(reason) => ("closed the request", reason)
    :reopened => ("reopened the request", "")
  }
}

view WhatItHad(was: RequestDetails, area_name: Text?) {
  RequestDetails { folder, area_id: _, last_changed, noticed, story } = was
  area = area_name else "a storage area that has since been removed"
  said: Text = if story.is_blank() { "It didn't say what happened." } else { "It said: {story}" }

  <blockquote class="prose">
    "It had "
    <FolderPath path={folder}/>
    " in {area}, from {locale.date(last_changed)} to {locale.date(noticed)}.\n{said}"
  </blockquote>
}
