// Writes the whole plot as CSV, in a form that spreadsheet.stet can read back.
import csv
import server/backend { Staff }
import ../share/histories { Entry, Outcome }
import ../share/plot { Coordinate, LogDetails }
import ./access
import ./history
import ./state { State }

const log_columns: List<Text> = ["tag", "species", "section", "east", "north", "directions"]

const rating_columns: List<Text> = [
  "date", "class", "observer", "note", "origin", "outcome", "finding", "review note", "first note",
  "entered",
]

// There's a row for each saved rating, and then a bare one if none of the log's ratings counts. An
// import leaves out withdrawn rows, so it would otherwise miss a log that has only those.
export query everything(staff: Staff, db: State) -> Text {
  var sheet = csv.Writer.for_people(',', [:words])
  sheet.write_row(log_columns + rating_columns)
  for id in access.log_ids(db, staff) {
    log = history.of_log(db, staff, id)
    for saved in log.all_saved() {
      sheet.write_row(log_cells(log.details) + rating_cells(saved.entry, saved.outcome))
    }

    if log.entries.is_empty() {
      sheet.write_row(log_cells(log.details) + rating_columns.map(_ => Text("")))
    }
  }

  "\u{feff}{sheet.take_text()}"  // Without this mark, Excel misreads accents.
}

fn log_cells(log: LogDetails) -> List<Text> {
  [log.tag, log.species, log.section, meters(log.east), meters(log.north), log.directions]
}

fn meters(coordinate: Coordinate?) -> Text { coordinate.map(it => "{it}") else "" }

fn rating_cells(entry: Entry, outcome: Outcome) -> List<Text> {
  [
    "{entry.judgment.date}",
    "{entry.judgment.stage}",
    entry.judgment.observer,
    entry.note,
    entry.origin.name,
    outcome.title.lower_ascii(),
    entry.verdict?.finding.title else "",
    entry.verdict?.note else "",
    entry.first_note else "",
    day_saved(entry),
  ]
}

fn day_saved(entry: Entry) -> Text {
  if entry.origin is :imported { return "" }
  "{entry.corrected_on else entry.sheet_entered_on else entry.judgment.date}"
}
