// The plot leader's table of every log.
import icons { Icon }
import extra/data_table { DataTable }
import ../../src/logs { LogRow }
import ./layout { Shell }
import ./log_forms { EditLogDialog, NewLogDialog }

view LogsScreen() at "/logs" in Shell {
  live rows = await Server.logs.list()
  live columns = [
    data_table.column("details.tag", "Log"),
    data_table.column("details.species", "Species", filter: true),
    data_table.column("details.section", "Section", filter: true),
  ]
  live table = data_table.table(@rows, row => "{row.id}", @columns, default_sort: "details.tag")
  var is_adding = false
  var edited_id: Int? = none

  <title>"Logs"</title>
  <main class="flow">
    <header>
      <hgroup><h1>"Logs"</h1><p>"Every tagged log in the plot."</p></hgroup>
      <button class="primary" on.click={@is_adding = true}>
        <Icon name={icons.plus}/>"Add a log"
      </button>
    </header>
    <DataTable table={@table} label="Logs" empty="No logs have been tagged yet.">
      view cell(row, field) {
        match field {
          "details.tag" => <button class="link tag" on.click={@edited_id = row.id}>
            {row.details.tag}
          </button>
          else => "{@table.cell_text(row, field)}"
        }
      }
    </DataTable>
    if @is_adding { <NewLogDialog on.close={@is_adding = false}/> }
    if @rows.first_where(row => row.id == @edited_id) is some(row) {
      <EditLogDialog id={row.id} details={row.details} on.close={@edited_id = none}/>
    }
  </main>
}
