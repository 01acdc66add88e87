// Ratings that were written on paper, and typed in later a whole sheet at a time.
part of field

// `tag` is what the log was called when this line was typed.
pub data PaperLine { log_id: Int, tag: Tag, stage: Stage, note: Note }

// Saves a rating for each line, dated `day`, or else saves nothing.
export mutation enter_sheet(
  user: User,
  edit db: State,
  edit tx: Tx,
  now: Now,
  zone: ServerZone,
  day: time.Date,
  lines: List<PaperLine>,
) {
  today = Today(now, zone)
  check_day(day, today.date)
  check_lines(lines)
  check_obstacles(lines, lines.map(line => obstacle_to(db, user, today, line)))

  look: Look = (user.id, today.year())
  paper = Paper { sheet: db.sheets.count_under(look) + 1, entered_on: today.date }
  db.sheets.insert((user.id, today.year(), paper.sheet), PaperSheet {
    day,
    entered_on: today.date,
    log_ids: lines.map(line => line.log_id),
  })

  for line in lines {
    rating = Rating {
      stage: line.stage,
      date: day,
      note: line.note,
      source: source_for(user),
      paper,
    }

    stand_by(edit db, edit tx, user, line.log_id, rating)
    answer_visit(edit db, look, line.log_id)
  }
}

// `counting` is how many of its ratings still count, as they were entered or as corrected.
pub data EnteredSheet { key id: SheetKey, day: time.Date, entered_on: time.Date, counting: Int }

// Gives the caller's own of this year, with the newest entry first.
export query entered_sheets(
  user: User,
  db: State,
  now: Now,
  zone: ServerZone,
) -> List<EnteredSheet> {
  today = Today(now, zone)
  access.own_sheets(db, user, today).reversed().map(((id, entered)) => EnteredSheet {
    id,
    day: entered.day,
    entered_on: entered.entered_on,
    counting: still_counting(db, user, today, id.2, entered).size,
  })
}

// This takes no Seen, since all that can change about a sheet is that fewer of its ratings count.
export mutation withdraw_sheet(
  user: User,
  edit db: State,
  now: Now,
  zone: ServerZone,
  id: SheetKey,
) {
  today = Today(now, zone)
  entered = access.own_sheet(db, user, today, id)
  for log_id in still_counting(db, user, today, id.2, entered) {
    take_back(edit db, (user.id, today.year()), log_id)
  }
}

// The logs for which the user still stands by this sheet's rating, or by a correction of that.
fn still_counting(
  db: State,
  user: User,
  today: Today,
  number: Int,
  entered: PaperSheet,
) -> List<Int> {
  entered.log_ids.filter(
    log_id => access.own_rating(db, user, today, log_id)?.paper?.sheet == number
  )
}

fn check_day(day: time.Date, today: time.Date) {
  if day > today {
    fail calls.invalid("The day of the visit can't be after today.", field: "day")
  }

  if day.year < today.year {
    fail calls.invalid(
      "Only a visit in {today.year} can be entered here. Give an earlier year's paper to the plot leader to import.",
      field: "day",
    )
  }
}

fn check_lines(lines: [PaperLine]) {
  if lines.is_empty() { fail calls.invalid("Enter a class for at least one log.") }
  if lines.size > max_sheet_ratings { fail calls.invalid(too_many_ratings(lines.size)) }
  var log_ids = Set<Int>()
  for line in lines {
    if not log_ids.add(line.log_id) { fail calls.invalid("Log {line.tag} is on the sheet twice.") }
  }
}

table Obstacle | heading: Str {
  rated        | "You've already rated this year"
  retired      | "No longer in the survey"
  retagged     | "Retagged since you typed"
  at_limit     | "You've rated too many times this year"
}

// A retired log comes first, since a field worker may not see what has become of one.
fn obstacle_to(db: State, user: User, today: Today, line: PaperLine) -> Obstacle? {
  log = access.surveyed_log(db, user, line.log_id) catch _ { return :retired }
  if log.tag_key() != tag_key(line.tag) { return :retagged }
  if access.own_rating(db, user, today, line.log_id) is not none { return :rated }
  if access.count_own(db, user, today, line.log_id) >= max_field_ratings_a_year { return :at_limit }
  none
}

// Names every line that has an obstacle, so that one round of changes is enough.
fn check_obstacles(lines: [PaperLine], obstacles: [Obstacle?]) {
  if obstacles.all(obstacle => obstacle is none) { return }
  var message = "Nothing was saved."
  for obstacle in Obstacle.all {
    var tags = List<Text>()
    for i, line in lines {
      if obstacles[i] == obstacle { tags.push(line.tag) }
    }

    if not tags.is_empty() { message.add(" {obstacle.heading}: {tags.join(", ")}.") }
  }

  fail calls.invalid(message)
}
