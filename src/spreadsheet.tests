fn read_text(text: Str) -> List<Record> {
  read_records(text, time.Date.of(2027, 3, 1) else panic("that's a date")).records
}

test "columns may be in any order and case, with semicolons and blank rows" {
  [record] = read_text(
    "\u{feff}Class; TAG ;observer;date;east;north\r\n2; A1;Ann;2027-03-01;-1.5;2\r\n;;;;;\r\n"
  ) else panic("there should be one")
  expect record.log == LogDetails { tag: "A1", east: -1.50, north: 2.00 }
  expect record.rating?.stage == 2 and record.rating?.observer == "Ann"
}

test "a row that's wrong is named, with the reason" {
  (row, reason) = each(
    (",2020-01-01,1,Ann,", "“tag” has to be 1 to 20 characters"),
    ("A1,7/4/2020,1,Ann,", "“date” has to be written like 2021-07-14"),
    ("A1,,1,Ann,", "“date” has to be written like 2021-07-14"),
    ("A1,2027-03-02,1,Ann,", "“date” has to be between 1900 and today"),
    ("A1,0202-01-01,1,Ann,", "“date” has to be between 1900 and today"),
    ("A1,2020-01-01,2.5,Ann,", "“class” has to be a whole number"),
    ("A1,2020-01-01,6,Ann,", "“class” has to be from 1 to 5"),
    ("A1,2020-01-01,1,,", "“observer” has to be someone's name"),
    ("A1,,,,12", "“north” has to be in meters, with up to two decimal places"),
  )
  expect read_text("tag,date,class,observer,east\nA0,,,,\n{row}\n") fails e
    and e.message == "Line 3: {reason}."
}

test "“withdrawn” in any capitals leaves its row out, and its columns are named" (
  capitals: [Bool; 9],
) {
  outcome = List.filled_by(9, i => {
    letter = "withdrawn"[i..i + 1]
    if capitals[i] { letter.upper_ascii() } else { Text(letter) }
  })

  text = "tag,date,class,observer,outcome,girth\nA1,2020-07-01,3,Tom,{outcome.join("")},77"
  file = read_records(text, time.Date { year: 2027, month: 3, day: 1 })
  expect file.records.is_empty() and file.unread_columns == ["outcome", "girth"]
}

expect read_text("") fails e and e.message.starts_with("The first line")
expect read_text("tag,class\nA1\n") fails e and e.message.starts_with("Line 2 isn't valid CSV")

test "any bytes are either read or refused" (tail: List<u8>) {
  file = concat(["tag,date,class,observer\n", tail])
  _ = read_records(file, time.date(Moment.epoch())) catch e { expect e.kind is :invalid }
}
