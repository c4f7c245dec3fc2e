// The requests that have ended, for operators to look back on.
import fields
import locale
import extra/data_table
import ../../src/queue
import ../../src/summaries { Summary }
import ./layout { Shell }
import ./queue_screen { RequestLink }
import ./stages { StageBadge, stage_label }

// What the table sorts, searches and filters by.
data Line { id: Text, folder: Text, researcher: Text, area: Text, result: Text, filed_at: Moment }

Line is fields.Fields

view EndedScreen() at "/ended" in Shell {
  live list = await Server.queue.ended()
  live by_id = Map.of(@list, request => (request.id, request))
  live lines = @list.map(request => {
    Summary { id, folder, researcher, area, stage, filed_at, .. } = request
    Line { id, folder, researcher, area, result: stage_label(stage), filed_at }
  })

  live columns = [
    data_table.column("folder", "Request", cell_class: "wrap", also_shows: ["researcher"]),
    data_table.column("area", "Area", filter: true),
    data_table.column("result", "Result", filter: true),
    data_table.column("filed_at", "Asked"),
  ]
  live table = data_table.table(@lines, line => line.id, @columns, default_sort: "-filed_at")

  <title>"Ended requests"</title>
  <h1>"Ended requests"</h1>
  <data_table.DataTable table={@table} label="Ended requests" empty="No request has ended yet.">
    view cell(line, field) {
      request = @by_id.get(line.id) else return
      match field {
        "folder" => <RequestLink request={request}/>
        "result" => <StageBadge stage={request.stage}/>
        "filed_at" => "{locale.moment_date(line.filed_at)}"
        else => "{@table.cell_text(line, field)}"
      }
    }
  </data_table.DataTable>
}
