// The plot leader's table of every log.
import icons { Icon }
import locale
import extra/data_table { Column, DataTable, Query }
import ../../src/logs { LogRow }
import ./history_chart { HistoryStrip }
import ./layout { Shell }
import ./log_forms { NewLogDialog }

fn columns() -> List<Column> {
  [
    data_table.column("details.tag", "Log"),
    data_table.column("details.species", "Species", filter: true, cell_class: "card-top"),
    data_table.column("details.section", "Section", filter: true, cell_class: "wide-only"),
    data_table.column("strip", "Latest ratings", cell_class: "wrap", has_data: false),
    data_table.column("stage", "Class", cell_class: "wide-only", searchable: false),
    data_table.column("set_aside", "Set aside", cell_class: "wide-only", searchable: false),
    data_table.column("last_rated", "Last rated", cell_class: "wide-only", searchable: false),
  ]
}

view LogsScreen(
  edit search: Text = "",
  edit filter: Text = "",
  edit sort: Text = "",
  edit page: Int = 1,
  edit page_size: Int = 25,
) at "/logs" in Shell {
  live rows = await Server.logs.list()
  live query = Query {
    search: @search,
    filter: @filter,
    sort: @sort,
    page: @page,
    page_size: @page_size,
  }

  live table = data_table.table(
    @rows,
    row => "{row.id}",
    columns(),
    @query,
    default_sort: "details.tag",
    on.query: (@search, @filter, @sort, @page, @page_size) = value.parts(),
  )
  var is_adding = false

  <title>"Logs"</title>
  <main class="flow">
    <header>
      <hgroup>
        <h1>"Logs"</h1>
        <p>
          "Each history reads from oldest to newest. A dashed ring is a rating that's set aside."
        </p>
      </hgroup>
      <a class="button ghost" href="/records">"Import"</a>
      <button class="primary" on.click={@is_adding = true}>
        <Icon name={icons.plus}/>"Add a log"
      </button>
    </header>
    <DataTable table={@table} label="Logs" empty="No logs have been tagged yet.">
      view cell(row, field) {
        match field {
          "details.tag" => <TagCell row={row}/>
          "last_rated" => if row.last_rated is some(day) { "{locale.date(day)}" }
          "strip" => <HistoryStrip marks={row.marks}/>
          else => "{@table.cell_text(row, field)}"
        }
      }
    </DataTable>
    if @is_adding { <NewLogDialog on.close={@is_adding = false}/> }
  </main>
}

view TagCell(row: LogRow) {
  <a class="row-link tag" href="/logs/{row.id}">{row.details.tag}</a>
  if row.is_retired { <small class="muted">" (retired)"</small> }
}
