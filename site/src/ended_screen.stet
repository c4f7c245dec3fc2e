// The requests that have ended, for operators to look back on. The server sends a page at a time.
import calls
import locale
import extra/data_table { FilterOption, Query }
import ../../src/areas
import ../../src/ended
import ../../src/summaries { Stage }
import ./layout { Empty, Shell }
import ./request_link { RequestLink }
import ./stages { StageBadge }

view EndedScreen() at "/ended" in Shell {
  live storage_areas = await Server.areas.list()
  var query = Query {}
  live found = Server.ended.list(@query, locale.zone_name())

  // While another page or order is on its way, the last one stays, dimmed. The rows of another
  // search or filter would mislead, so those go at once.
  live latest = calls.keep_previous(@found)
  live shown = if @latest.value is some(it)
      and (it.query.search, it.query.filter) == (@query.search, @query.filter) {
    some(it)
  } else {
    none
  }

  live columns = [
    data_table.column("folder", "Request", cell_class: "wrap"),
    data_table.column("area", "Area", options: @storage_areas.map(area => {
      FilterOption { value: area.details.name, label: area.details.name }
    })),
    data_table.column("stage", "Result", options: [Stage.closed, :lost, :recovered].map(stage => {
      FilterOption { value: stage.name, label: stage.label }
    })),
    data_table.column("filed_at", "Asked"),
  ]
  live table = data_table.table(
    @shown?.rows,
    request => request.id,
    @columns,
    @query,
    default_sort: "-filed_at",
    server_total: @shown?.total else 0,
    is_loading: @found is none,
    server_sorts: @columns.size,
    on.query: @query = value,
  )

  <title>"Ended requests"</title>
  <h1>"Ended requests"</h1>
  if @found is none and @found.failure is some(failure) {
    <Empty title="The ended requests couldn't be loaded">{failure.message}</Empty>
    return
  }
  <data_table.DataTable table={@table} label="Ended requests" empty="No request has ended yet.">
    view cell(request, field) {
      match field {
        "folder" => <RequestLink request={request}/>
        "stage" => <StageBadge stage={request.stage}/>
        "filed_at" => "{locale.moment_date(request.filed_at)}"
        else => "{request.area}"
      }
    }
  </data_table.DataTable>
}
