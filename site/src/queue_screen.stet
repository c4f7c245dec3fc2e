// The operators' queue.
import fields
import icons { Icon }
import locale
import time { Date }
import extra/data_table
import ../../src/areas
import ../../src/queue { Queue }
import ../../src/summaries { Summary }
import ./deadlines { Deadline, soon_days }
import ./layout { Empty, Shell }
import ./request_link { RequestLink }
import ./runway { Runway }
import ./stages { StageBadge, only_unlikely }

view QueueScreen() at "/queue" in Shell {
  live list = await Server.queue.open()
  live storage_areas = await Server.areas.list()

  <title>"Queue"</title>
  <header>
    <hgroup>
      <h1>"Queue"</h1>
      <p>"The request whose last candidate disappears soonest is first."</p>
    </hgroup>
  </header>
  if @storage_areas.is_empty() {
    <Empty title="The desk isn't open yet">
      <a href="/areas">"Add your storage areas"</a>
      ", and then list your backups."
    </Empty>
  } else {
    <Totals list={@list}/>
    <QueueTable list={@list}/>
  }
}

view Totals(list: Queue) {
  live days_left = list.requests.filter_map(request => {
    request.last_chance.map(day => time.days_between(list.today, day))
  })

  urgent = @days_left.count(days => days <= soon_days)

  <dl class="stats">
    <div><dt>"Open requests"</dt><dd>"{list.requests.size}"</dd></div>
    <div><dt>"Last chance within a week"</dt><dd class.danger={urgent > 0}>"{urgent}"</dd></div>
    <div>
      <dt>"To confirm"</dt>
      <dd>"{list.requests.count(request => request.stage is :to_confirm)}"</dd>
    </div>
    <div>
      <dt>"No candidates"</dt>
      <dd>"{list.requests.count(request => request.stage is :nothing_left)}"</dd>
    </div>
  </dl>
}

// What the table sorts, searches and filters by. `place` is the request's place in the queue. The
// lines are in that order, which the table keeps for ties, and it puts a blank date last.
data Line {
  id: Text,
  place: Int,
  folder: Text,
  researcher: Text,
  area: Text,
  stage: Text,
  candidate_count: Int,
  likely_last_chance: Date?,
}

Line is fields.Fields

fn Line.new(place: Int, request: Summary) -> Line {
  Summary { id, folder, researcher, area, likely_last_chance, .. } = request
  (stage, candidate_count) = (request.stage.label, request.erase_dates.size)
  Line { id, place, folder, researcher, area, stage, candidate_count, likely_last_chance }
}

view QueueTable(list: Queue) {
  live lines = List.filled_by(list.requests.size, i => Line(i + 1, list.requests[i]))
  live columns = [
    data_table.column("folder", "Request", cell_class: "wrap", also_shows: ["researcher"]),
    data_table.column("area", "Area", filter: true),
    data_table.column("stage", "Stage", filter: true),
    data_table.column("candidate_count", "Candidates"),
    data_table.column("place", "Last chance", searchable: false),
    data_table.column(
      "likely_last_chance",
      "Likely last chance",
      cell_class: "wrap",
      searchable: false,
    ),
  ]
  live table = data_table.table(@lines, line => line.id, @columns, default_sort: "place")

  <data_table.DataTable
    table={@table}
    label="Open requests"
    empty="Nobody is waiting for a folder."
  >
    view cell(line, field) {
      request = list.requests.get(line.place - 1) else return
      match field {
        "folder" => <RequestLink request={request}/>
        "stage" => <StageCell request={request} list={list}/>
        "candidate_count" => <Runway erase_dates={request.erase_dates} today={list.today}/>
        "place" => if request.last_chance is some(day) { <Deadline day={day} today={list.today}/> }
        "likely_last_chance" => <LikelyChance request={request} today={list.today}/>
        else => "{@table.cell_text(line, field)}"
      }
    }
  </data_table.DataTable>
}

view LikelyChance(request: Summary, today: Date) {
  if request.likely_last_chance == request.last_chance { return }
  if request.likely_last_chance is some(day) {
    <Deadline day={day} today={today}/>
  } else {
    <small class="warning">{only_unlikely}</small>
  }
}

view StageCell(request: Summary, list: Queue) {
  <span class="two-lines">
    <span><StageBadge stage={request.stage}/></span>
    if request.stage is :in_progress { <small>"by {locale.list(request.operators)}"</small> }
    if list.calling_for_a_look.has(request.id) {
      <small class="warning">"Check the shelf"</small>
    }
    if list.unanswered.has(request.id) {
      <small class="primary"><Icon name={icons.message_circle}/>" New message"</small>
    }
  </span>
}
