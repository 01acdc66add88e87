// Reads a plot's records from CSV. Each row names a log, and may also give one rating of it.
import calls
import csv
import time
import unicode
import ../share/plot { Coordinate, Label, LogDetails, Meters, Note, Tag }
import ../share/stages { Stage }
import ./state { UserName }

// `is_from_field` means that a download marked it as made in the field.
pub data PastRating {
  date: time.Date,
  stage: Stage,
  observer: UserName,
  note: Note = "",
  is_from_field: Bool = false,
}

pub data Record { log: LogDetails, rating: PastRating? = none }

// `unread_columns` names those that have something in them that isn't saved. That includes
// “origin” and “outcome”, which only help to decide which rows are left out.
pub type Contents {
  pub readonly records: List<Record>,
  pub readonly unread_columns: List<Text>,

  // The first line that has each tag, even if that row is left out.
  pub readonly tag_lines: Map<Text, Int>,
}
  claim every record in @records { @tag_lines.has(record.log.tag) }

const saved_columns: List<Text> = [
  "tag", "species", "section", "east", "north", "directions", "date", "class", "observer", "note",
]

type BadRow { reason: Text }

// An earlier date is taken for a typing mistake.
const first_year = 1900

// Fails at the first row that's wrong, with a message that gives its line.
pub fn read_records(file: [u8], today: time.Date) -> Contents {
  claim if succeeds {
    every record in result.records {
      if record.rating is some(past) { past.date <= today }
    }
  }

  text = file.utf8() else fail calls.invalid("Save the spreadsheet as “CSV UTF-8”, and try again.")
  read_rows(text, today) catch csv.ParseError(problem) {
    fail calls.invalid("Line {problem.line} isn't valid CSV: {problem.kind.message()}.")
  }
}

fn read_rows(text: Str, today: time.Date) -> Contents {
  separator = csv.guess_separator(text)
  repaired = csv.repair(text, separator)
  var row = csv.named_reader(repaired, separator), records = List<Record>(), unread = Set<Text>()
  var tag_lines = Map<Text, Int>()
  row.rename_columns(name => name.trim().lower_ascii())
  if not row.names.has("tag") {
    fail calls.invalid("The first line has to name the columns, one of which is “tag”.")
  }

  while row.next() {
    if row.row.all(value => value.is_blank()) { continue }
    _ = tag_lines.get_or_insert(cell(row, "tag"), row.line)
    for i, name in row.names {
      if not row.row[i].is_blank() and not saved_columns.has(name) {
        _ = unread.add(if name.is_empty() { "one with no name" } else { name })
      }
    }

    // The app's own download lists withdrawn ratings, which mustn't come back as ones that count.
    if cell(row, "outcome").lower_ascii() == "withdrawn" { continue }
    record = (Record { log: read_log(row), rating: read_rating(row, today) }) catch bad {
      fail calls.invalid("Line {row.line}: {bad.reason}.")
    }

    records.push(record)
  }

  Contents { records, unread_columns: unread.into_list(), tag_lines }
}

fn cell(row: csv.Reader, column: Str) -> Text {
  unicode.trim(csv.unescape_formula(row.get(column) else ""))
}

fn needs(column: Str, form: Str) -> BadRow { BadRow { reason: "“{column}” has to be {form}" } }

fn read_log(row: csv.Reader) -> LogDetails {
  has_position = not cell(row, "east").is_empty() or not cell(row, "north").is_empty()
  LogDetails {
    tag: Tag.of(cell(row, "tag")) else fail needs("tag", "1 to 20 characters"),
    species: read_label(row, "species"),
    section: read_label(row, "section"),
    east: if has_position { read_coordinate(row, "east") } else { none },
    north: if has_position { read_coordinate(row, "north") } else { none },
    directions: read_note(row, "directions"),
  }
}

fn read_label(row: csv.Reader, column: Str) -> Label {
  Label.of(cell(row, column)) else fail needs(column, "at most 60 characters")
}

fn read_note(row: csv.Reader, column: Str) -> Note {
  Note.of(cell(row, column)) else fail needs(column, "at most 500 characters")
}

fn read_coordinate(row: csv.Reader, column: Str) -> Coordinate {
  meters = Meters.read(cell(row, column))
    else fail needs(column, "in meters, with up to two decimal places")
  Coordinate.of(meters) else fail needs(column, "at most 10,000,000 meters")
}

fn read_rating(row: csv.Reader, today: time.Date) -> PastRating? {
  if ["date", "class", "observer"].all(column => cell(row, column).is_empty()) {
    if cell(row, "note").is_empty() { return none }
    fail needs("note", "blank in a row with no rating")
  }

  date = time.Date.parse(cell(row, "date")) else fail needs("date", "written like 2021-07-14")
  if date.year < first_year or date > today { fail needs("date", "between {first_year} and today") }
  stage = Stage.of(cell(row, "class").to_int() else fail needs("class", "a whole number"))
  PastRating {
    date,
    stage: stage else fail needs("class", "from 1 to 5"),
    observer: UserName.of(cell(row, "observer")) else fail needs("observer", "someone's name"),
    note: read_note(row, "note"),
    is_from_field: cell(row, "origin") is "blind" | "sighted",
  }
}
