// Everything that has been done to the stories and the layout, latest first.
import locale
import extra/data_table { Query }
import ../../src/desk_log { Line }
import ./newsroom { Newsroom }
import ./times

view LogScreen(edit page: Int = 1, edit page_size: Int = 25) at "/desk/log" in Newsroom {
  live found = await Server.desk_log.list(Query { page: @page, page_size: @page_size })
  live query = Query { page: @page, page_size: @page_size }
  live columns = [
    data_table.column("at", "When", sortable: false),
    data_table.column("who", "Who", sortable: false),
    data_table.column("what", "What", sortable: false, cell_class: "wrap"),
    data_table.column("headline", "Story", sortable: false, cell_class: "wrap"),
  ]
  live table = data_table.table(
    @found.rows,
    line => line.id,
    @columns,
    @query,
    server_total: @found.total,
    is_loading: @found.query != @query,
    on.query: (@page, @page_size) = (value.page, value.page_size),
  )

  <title>"Log"</title>
  <hgroup>
    <h1>"Log"</h1><p>"What has been done to the stories and the page, latest first."</p>
  </hgroup>
  <data_table.Table table={@table} label="Log" empty="Nothing has happened yet.">
    view cell(line, field) { <Cell line={line} field={field}/> }
  </data_table.Table>
  <data_table.Footer table={@table}/>
}

view Cell(line: Line, field: Str) {
  match field {
    "at" => "{locale.date_time(line.at)}"
    "who" => "{line.who}"
    "what" => "{times.log_text(line)}"
    else => if line.story_id is some(id) {
      <a class="headline" href="/desk/stories/{id}">{line.headline}</a>
    }
  }
}
