// A researcher's own requests.
import icons { Icon }
import locale
import router
import time { Date }
import extra/data_table/pagination { Pagination }
import ../../src/requests
import ../../src/summaries { Summary }
import ./layout { Empty, Shell }
import ./paths { FolderName, FolderPath }
import ./stages { OtherProspects, StageBadge, prospects }

view MyRequestsScreen(page: Int = 1) at "/requests" in Shell {
  live mine = await Server.requests.mine(page)

  <title>"My requests"</title>
  <header>
    <h1>"My requests"</h1>
    <a class="button primary" href="/requests/new"><Icon name={icons.plus}/>"Ask for a folder"</a>
  </header>
  if @mine.requests.is_empty() {
    <Empty title="Nothing lost so far">
      "If a folder goes missing or is damaged, ask for it straight away. Backups are only kept for a while."
    </Empty>
  }
  <ul class="request-cards">
    for request in @mine.requests { <RequestCard request={request} today={@mine.today}/> }
  </ul>
  if @mine.page_count > 1 {
    <Pagination
      page={@mine.page}
      page_count={@mine.page_count}
      on.change={router.push("/requests?page={value}")}
    />
  }
}

view RequestCard(request: Summary, today: Date) {
  <li class="card">
    <Icon name={icons.folder}/>
    <div>
      <h2><a href="/requests/{request.id}"><FolderName path={request.folder}/></a></h2>
      <small class="muted"><FolderPath path={request.folder}/></small>
      <p>{progress(request, today)}</p>
      <OtherProspects request={request} today={today}/>
    </div>
    <StageBadge stage={request.stage}/>
  </li>
}

fn progress(request: Summary, today: Date) -> Text {
  match request.stage {
    :queued | :in_progress | :nothing_left => prospects(request, today)
    :to_confirm => "A copy is ready. Please check it, and tell the desk whether it's right."
    :recovered | :lost | :closed => "You asked on {locale.moment_date(request.filed_at)}."
  }
}
