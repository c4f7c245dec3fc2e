// A researcher's own requests.
import icons { Icon }
import time { Date }
import ../../src/requests
import ../../src/summaries { Summary }
import ./deadlines { short_date }
import ./layout { Empty, Shell }
import ./paths
import ./stages { StageBadge }

view MyRequestsScreen() at "/requests" in Shell {
  live mine = await Server.requests.mine()

  <title>"My requests"</title>
  <header>
    <h1>"My requests"</h1>
    <a class="button primary" href="/requests/new"><Icon name={icons.plus}/>"Ask for a folder"</a>
  </header>
  if @mine.requests.is_empty() {
    <Empty title="Nothing lost so far">
      "If a folder goes missing or is damaged, ask for it straight away. Backups are only kept for a while."
    </Empty>
  }
  <ul class="request-cards">
    for request in @mine.requests { <RequestCard request={request} today={@mine.today}/> }
  </ul>
}

view RequestCard(request: Summary, today: Date) {
  <li class="card">
    <Icon name={icons.folder}/>
    <div>
      <h2><a href="/requests/{request.id}">{paths.name_of(request.folder)}</a></h2>
      <small class="path muted">{request.folder}</small>
      <p>{progress(request, today)}</p>
    </div>
    <StageBadge stage={request.stage}/>
  </li>
}

fn progress(request: Summary, today: Date) -> Text {
  day = request.last_chance else return "No listed backup is left to try."
  count = request.erase_dates.size.with_noun("backup", "backups")
  "{count} could hold a good copy. The last chance is {short_date(day, today)}."
}
