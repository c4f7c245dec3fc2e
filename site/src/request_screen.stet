// One request, as its researcher and the operators see it.
import icons { Icon }
import locale
import ../../src/findings
import ../../src/history
import ../../src/requests { ShownRequest }
import ./candidate_list { Candidates, RuledOut }
import ./history_panel { HistoryPanel, MessageBox }
import ./layout { Shell }
import ./next_step { NextStep }
import ./paths { FolderName, FolderPath, UnseenAlert }
import ./reason_dialogs { CloseDialog }
import ./stages { StageBadge }
import ./timeline { Timeline }
import ./tried_list { Tried }

// `before` is in the address while the history shows its earlier entries.
view RequestScreen(id: Text, before: Text?) at "/requests/{id}" in Shell {
  live shown = await Server.requests.one(id)
  live email = await Server.requests.researcher_email(id)
  live found = await Server.findings.for_request(id)
  live page = await Server.history.list(id, before)
  live folder = @shown.details.folder
  live has_ended = @shown.summary.stage is :recovered | :lost | :closed
  var is_closing = false

  <title>{paths.name_of(@folder)}</title>
  <header class="request-header">
    <hgroup>
      <div class="row">
        <h1><FolderName path={@folder}/></h1><StageBadge stage={@shown.summary.stage}/>
      </div>
      <p><FolderPath path={@folder}/></p>
    </hgroup>
    if @shown.may.has(:correct) {
      <a class="button" href="/requests/{id}/edit"><Icon name={icons.pencil}/>"Correct"</a>
    }
    if @shown.may.has(:close) {
      <button on.click={@is_closing = true}>"Close request"</button>
    }
  </header>
  <UnseenAlert path={@folder}/>
  if @is_closing {
    <CloseDialog
      situation={@shown.situation}
      is_mine={@shown.is_mine}
      on.close={@is_closing = false}
    />
  }
  <div class="request">
    <div class="work">
      <NextStep shown={@shown}/>
      if not @has_ended or @shown.summary.stage is :recovered {
        <Timeline
          found={@found}
          details={@shown.details}
          offer={@shown.situation.offer}
          today={@shown.today}
        />
      }
      if @has_ended {
        <Tried shown={@shown} backups={@found.tried}/>
      } else {
        <Candidates shown={@shown} found={@found}/>
        <Tried shown={@shown} backups={@found.tried}/>
        <RuledOut backups={@found.ruled_out} today={@shown.today}/>
      }
    </div>
    <aside>
      <section class="card"><Facts shown={@shown} email={@email}/></section>
      <HistoryPanel request_id={id} page={@page} is_newest={before is none}>
        if not @has_ended { <MessageBox request_id={id} is_mine={@shown.is_mine}/> }
      </HistoryPanel>
    </aside>
  </div>
}

view Facts(shown: ShownRequest, email: Text?) {
  <dl class="facts">
    <div><dt>"Asked by"</dt><dd>{shown.summary.researcher}</dd></div>
    if email is some(address) {
      <div class="email"><dt>"Email address"</dt><dd>{address}</dd></div>
    }
    <div><dt>"Storage area"</dt><dd>{shown.summary.area}</dd></div>
    <div><dt>"Last changed"</dt><dd>{locale.date(shown.details.last_changed)}</dd></div>
    <div><dt>"Damage noticed"</dt><dd>{locale.date(shown.details.noticed)}</dd></div>
  </dl>
  if not shown.details.story.is_blank() { <p class="prose">{shown.details.story}</p> }
}
