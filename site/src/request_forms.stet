// The screens on which a researcher asks for a folder, or corrects their request.
import editing { Draft }
import locale
import router
import time { Date }
import ../../src/areas { ListedArea }
import ../../src/findings
import ../../src/requests
import ../../src/rows { RequestDetails }
import ./layout { Empty, Field, Shell }
import ./paths
import ./stages

view NewRequestScreen() at "/requests/new" in Shell {
  live listed = await Server.areas.list()
  live today = await Server.requests.today()
  var draft = Draft<RequestDetails>.blank()

  <title>"Ask for a folder"</title>
  <header>
    <hgroup>
      <h1>"Ask for a folder"</h1>
      <p>"Only you and the desk's operators will see this."</p>
    </hgroup>
  </header>
  if @listed.is_empty() {
    <Empty title="The desk isn't open yet">"Its operators haven't listed any storage areas."</Empty>
  } else {
    <form
      class="request-form"
      edits={edit @draft}
      key="new request"
      on.submit={
        id = await Server.requests.add(form)
        router.replace("/requests/{id}")
      }
    >
      <RequestFields request={edit @draft} listed={@listed} today={@today}/>
      <Outlook request={@draft} today={@today}/>
      <footer>
        <button type="button" on.click={router.push("/requests")}>"Cancel"</button>
        <button class="primary">"Send the request"</button>
      </footer>
    </form>
  }
}

view EditRequestScreen(id: Text) at "/requests/{id}/edit" in Shell {
  live listed = await Server.areas.list()
  live shown = await Server.requests.one(id)
  var draft = Draft.of(@shown.details)

  <title>"Correct your request"</title>
  <header>
    <hgroup>
      <h1>"Correct your request"</h1>
      <p>"Backups that have been tried stay tried, unless you ask the desk to undo that."</p>
    </hgroup>
  </header>
  <form
    class="request-form"
    edits={edit @draft}
    key={id}
    on.submit={
      await Server.requests.update(id, form)
      router.return_to("/requests/{id}")
    }
  >
    <RequestFields request={edit @draft} listed={@listed} today={@shown.today}/>
    <footer>
      <button type="button" on.click={router.return_to("/requests/{id}")}>"Cancel"</button>
      <button class="primary">"Save"</button>
    </footer>
  </form>
}

view RequestFields(edit request: Draft<RequestDetails>, listed: List<ListedArea>, today: Date) {
  live likely = paths.area_of(@request.folder.text(), listed)

  <Field
    label="Folder"
    hint="Give its whole path, or as much as you remember."
    class="path"
    value={edit @request.folder}
    on.change={
      if @request.area_id.text().is_empty() and @likely is some(area) {
        @request.area_id.set(area.id)
      }
    }
    required
    autofocus
  />
  <div class="field">
    <label>
      "Storage area"
      <select value={edit @request.area_id} required>
        <option value="">"Choose one"</option>
        for area in listed { <option value={area.id}>{area.details.name}</option> }
      </select>
    </label>
    if @likely is some(area) and area.id != @request.area_id.text() {
      <small class="warning">"That path looks like one in {area.details.name}."</small>
    }
  </div>
  <div class="pair">
    <Field
      label="Last changed on purpose"
      hint="An older backup would lack that change. If you aren't sure, pick an earlier day."
      type="date"
      max="{today}"
      value={edit @request.last_changed}
      required
    />
    <Field
      label="Noticed the damage"
      hint="A newer backup would have the damage in it."
      type="date"
      max="{today}"
      value={edit @request.noticed}
      required
    />
  </div>
  <label>
    "What happened? (optional)"
    <textarea rows="3" value={edit @request.story}></textarea>
  </label>
}

// Says what the request would find, as soon as it has an area and both dates.
view Outlook(request: Draft<RequestDetails>, today: Date) {
  <div role="status">
    if not request.area_id.text().is_empty()
        and request.last_changed.value() is some(last_changed)
        and request.noticed.value() is some(noticed)
        and last_changed <= noticed {
      <Prospects
        area_id={request.area_id.text()}
        last_changed={last_changed}
        noticed={noticed}
        today={today}
      />
    }
  </div>
}

view Prospects(area_id: Text, last_changed: Date, noticed: Date, today: Date) {
  live outlook = Server.findings.outlook(area_id, last_changed, noticed)

  found = @outlook else return

  if found.last_chance is some(day) {
    <p class="alert {if day < today { "warning" } else { "success" }}">
      {stages.chances(found.candidate_count, day, today)}
    </p>
  } else {
    <p class="alert warning">
      "No listed backup fits those dates, but you can still ask."
      if found.older_copy is some(day) {
        " There's an older one from {locale.date(day)}, which would lack your last change."
      }
    </p>
  }
}
