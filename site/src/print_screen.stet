// The field sheet on paper, for days with no signal. Paper gets passed around, so it has no rating.
import fields
import icons { Icon }
import extra/data_table { Column }
import ../../share/plot { LogDetails }
import ../../share/stages { all_stages, stage_signs, stage_title }
import ../../src/account
import ../../src/field { FieldLog, Sheet }
import ../../src/overview
import ./layout { Shell }
import ./sections { SectionPicker, section_of }

// This is all that's printed of a log.
data PrintedLog { id: Int, details: LogDetails, is_wanted: Bool }

PrintedLog is fields.Fields

fn position_of(details: LogDetails) -> Text {
  (some(east), some(north)) = (details.east, details.north) else return ""
  "{east}, {north}"
}

fn columns(logs: [PrintedLog]) -> List<Column> {
  // On paper, a column doesn't grow to fit what's in it. A digit is about 8 pixels wide there.
  longest_position = logs.map(log => position_of(log.details).size).max() else 0
  position_width = max(105, 16 + 8 * longest_position)

  [
    data_table.column("details.tag", "Log", sortable: false, width: 110),
    data_table.column("details.species", "Species", sortable: false, cell_class: "wrap"),
    data_table.column("position", "East, north (m)", width: position_width, has_data: false),
    data_table.column("details.directions", "Directions", sortable: false, cell_class: "wrap"),
    data_table.column("class", "Class", width: 56, has_data: false),
    data_table.column("note", "Note", width: 170, has_data: false),
  ]
}

// Leaves off each log whose id is in `rated`, unless it's flagged.
fn to_print(logs: [FieldLog], rated: [Int]) -> List<PrintedLog> {
  spec listed = result.map(log => log.id)
  claim listed == logs.filter(log => log.is_wanted or not rated.has(log.id)).map(log => log.id)

  // No log that needs a visit is missed, and none loses its flag.
  claim if rated.is_empty() { listed == logs.map(log => log.id) }
  claim every log in logs {
    if log.is_wanted or not rated.has(log.id) {
      any printed in result { printed.id == log.id and printed.is_wanted == log.is_wanted }
    }
  }

  rated_ids = Set.of(rated)
  logs
    .filter(log => log.is_wanted or not rated_ids.has(log.id))
    .map(log => PrintedLog { id: log.id, details: log.details, is_wanted: log.is_wanted })
}

fn rated_by_self(logs: [FieldLog]) -> List<Int> {
  claim every id: Int {
    result.has(id) == any log in logs { log.id == id and log.line.rating is not none }
  }

  logs.filter(log => log.line.rating is not none).map(log => log.id)
}

// A field worker may not know what anyone else has rated, so their printout goes by their own.
view PrintScreen() at "/field/print" in Shell {
  live sheet = await Server.field.sheet()
  live is_leader = await Server.account.is_leader()

  if @is_leader {
    <LeadersPrintout sheet={@sheet}/>
  } else {
    <Printout sheet={@sheet} rated={rated_by_self(@sheet.logs)} is_only_own={true}/>
  }
}

view LeadersPrintout(sheet: Sheet) {
  live rated = Server.overview.rated_in(sheet.year)

  <Printout sheet={sheet} rated={@rated} is_only_own={false}/>
}

// `rated` has the ids of the logs that have been rated this year, or is none until they've come.
view Printout(sheet: Sheet, rated: List<Int>?, is_only_own: Bool) {
  var is_only_left = false
  live section = section_of(sheet.logs)
  live is_waiting = @is_only_left and rated is none
  live logs = to_print(@section.logs_in, if @is_only_left { rated else [] } else { [] })
  live total = @section.logs_in.size.with_noun("log", "logs")
  live count = if @is_only_left and not @is_waiting {
    "{@logs.size.with_commas()} of {@total}"
  } else {
    @total
  }

  <title>"Print a sheet"</title>
  <main class="flow printout">
    <a class="back screen-only" href="/field">
      <Icon name={icons.arrow_left}/>"Back to the sheet"
    </a>
    <header>
      <hgroup>
        <h1>"{sheet.year} paper sheet"</h1>
        <p>"{@section.name else "The whole plot"}, {@count}"</p>
      </hgroup>
      <div class="row screen-only">
        <SectionPicker logs={sheet.logs}/>
        <label>
          <input type="checkbox" data-never-store="" checked={edit @is_only_left}/>
          "Only logs left to rate"
        </label>
        <button class="primary" disabled={@is_waiting} on.click={Window.print()}>
          <Icon name={icons.printer}/>"Print"
        </button>
      </div>
    </header>
    if @is_only_left and is_only_own {
      <p class="muted screen-only">
        "This goes by your own ratings. The plot leader can print what's left for the whole crew."
      </p>
    }
    <div class="pair">
      <p class="blank">"Name"</p>
      <p class="blank">"Day of the visit"</p>
    </div>
    <ul class="classes">
      for stage in all_stages {
        <li><strong>"{stage}, {stage_title(stage)}. "</strong>{stage_signs(stage)}</li>
      }
    </ul>
    <p class="muted">
      "Use one sheet for each day, and leave a log blank if you didn't visit it."
      if @logs.any(log => log.is_wanted) {
        " The plot leader would like the flagged logs visited first."
      }
    </p>
    if @is_waiting {
      <p class="empty">"Finding the logs that are left…"</p>
    } else if @is_only_left and @logs.is_empty() {
      <p class="empty">"No logs are left to rate here."</p>
    } else {
      <PrintedTable logs={@logs}/>
    }
  </main>
}

view PrintedTable(logs: List<PrintedLog>) {
  live table = data_table.table(logs, log => "{log.id}", columns(logs), is_paged: false)

  <data_table.Table
    table={@table}
    label="Logs"
    empty="There are no logs to rate yet."
    cards={false}
  >
    // The usual body only draws the rows that are in view, and prints no more than 10,000.
    view body() {
      for index, position in @table.positions key position {
        row = @table.row_at(position) else continue
        <data_table.TableRow table={@table} index={index} row={row} cell={PrintedCell}/>
      }
    }
  </data_table.Table>
}

view PrintedCell(log: PrintedLog, field: Text) {
  details = log.details

  match field {
    "details.tag" => {
      <span class="tag">{details.tag}</span>
      if log.is_wanted {
        <small class="flag"><Icon name={icons.flag}/>"Visit wanted"</small>
      }
    }
    "details.species" => "{details.species}"
    "position" => <span class="position">{position_of(details)}</span>
    "details.directions" => "{details.directions}"
    else => <div class="box"></div>
  }
}
