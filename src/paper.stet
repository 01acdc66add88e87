// Ratings that were written on paper, and typed in later a whole sheet at a time.
part of field

// `tag` is what the log was called when this line was typed.
pub data PaperLine { log_id: Int, tag: Tag, stage: Stage, note: Note }

// Saves a rating for each line, dated `day`, or else saves nothing.
export mutation enter_sheet(
  user: User,
  edit db: State,
  edit tx: Tx,
  now: Now,
  zone: ServerZone,
  day: time.Date,
  lines: List<PaperLine>,
) {
  spec date = zone.to_local(now).date
  spec number = (old db).sheets_of(user.id, date.year).size + 1
  claim succeeds
    == (day.year == date.year
      and day <= date
      and 1 <= lines.size <= 500
      and has_no_log_twice(lines)
      and every line in lines { is_open(old db, user, date.year, line) })

  // It's saved whole or not at all.
  claim if fails { identical(db, old db) }
  claim if succeeds {
    has_saved(old db, db, user, day, Paper { sheet: number, entered_on: date }, lines)
      and db.sheets.differs_only_at(old db.sheets, (user.id, date.year, number))
      and db.sheets.row((user.id, date.year, number))
        == some(PaperSheet { day, entered_on: date, log_ids: lines.map(line => line.log_id) })
      and every log_id: Int {
        is_answered(old db, db, (user.id, date.year), log_id, has_log(lines, log_id))
      }
  }

  claim if succeeds {
    every log_id: Int {
      db.count_saved(user.id, date.year, log_id)
        == (old db).count_saved(user.id, date.year, log_id) + Int(has_log(lines, log_id))
    }
  }

  // It's saved once, since none of its lines can be sent again while that rating counts.
  claim if succeeds {
    every line in lines { not is_open(db, user, date.year, line) }
  }

  today = Today(now, zone)
  check_day(day, today.date)
  check_lines(lines)
  check_obstacles(lines, lines.map(line => obstacle_to(db, user, today, line)))

  paper = Paper { sheet: access.own_sheets(db, user, today).size + 1, entered_on: today.date }
  db.sheets.insert((user.id, today.year(), paper.sheet), PaperSheet {
    day,
    entered_on: today.date,
    log_ids: lines.map(line => line.log_id),
  })

  save_lines(edit db, edit tx, user, day, paper, lines)
}

fn save_lines(
  edit db: State,
  edit tx: Tx,
  user: User,
  day: time.Date,
  paper: Paper,
  lines: [PaperLine],
) {
  proved require has_no_log_twice(lines)
  proved require every line in lines { db.standing.row((user.id, day.year, line.log_id)) is none }
  claim has_saved(old db, db, user, day, paper, lines)
  claim every log_id: Int {
    db.count_saved(user.id, day.year, log_id)
      == (old db).count_saved(user.id, day.year, log_id) + Int(has_log(lines, log_id))
  }

  claim every log_id: Int {
    is_answered(old db, db, (user.id, day.year), log_id, has_log(lines, log_id))
  }

  for done, line in lines {
    invariant every log_id: Int {
      db.count_saved(user.id, day.year, log_id)
        == (old db).count_saved(user.id, day.year, log_id) + Int(has_log(lines[..done], log_id))
    }

    invariant has_saved(old db, db, user, day, paper, lines[..done])
    invariant every log_id: Int {
      is_answered(old db, db, (user.id, day.year), log_id, has_log(lines[..done], log_id))
    }

    source = source_for(user)
    rating = Rating { stage: line.stage, date: day, note: line.note, source, paper }
    stand_by(edit db, edit tx, user, line.log_id, rating)
    answer_visit(edit db, (user.id, day.year), line.log_id)
  }
}

// `counting` is how many of its ratings still count, as they were entered or as corrected.
pub data EnteredSheet { key id: SheetKey, day: time.Date, entered_on: time.Date, counting: Int }

// Gives the caller's own of this year, with the newest entry first.
export query entered_sheets(
  user: User,
  db: State,
  now: Now,
  zone: ServerZone,
) -> List<EnteredSheet> {
  spec year = zone.to_local(now).date.year
  spec theirs = db.sheets_of(user.id, year)
  claim succeeds and result.size == theirs.size
  claim succeeds and every i, shown in result {
    (id, entered) = theirs[theirs.size - 1 - i]
    (shown.id, shown.day, shown.entered_on) == (id, entered.day, entered.entered_on)
      and shown.counting
        == entered.log_ids.count(log_id => is_from_sheet(db, user, year, id.2, log_id))
  }

  today = Today(now, zone)
  access.own_sheets(db, user, today).reversed().map(((id, entered)) => EnteredSheet {
    id,
    day: entered.day,
    entered_on: entered.entered_on,
    counting: still_counting(db, user, today, id.2, entered).size,
  })
}

// This takes no Seen, since all that can change about a sheet is that fewer of its ratings count.
export mutation withdraw_sheet(
  user: User,
  edit db: State,
  now: Now,
  zone: ServerZone,
  id: SheetKey,
) {
  spec year = zone.to_local(now).date.year
  claim succeeds == (id.0 == user.id and id.1 == year and db.sheets.row(id) is not none)
  claim if fails { identical(db, old db) }
  claim identical(db, State { ..old db, standing: db.standing, wanted: db.wanted })
  claim if succeeds {
    every log_id: Int {
      is_taken_back(
        old db,
        db,
        (user.id, year),
        log_id,
        db.sheets.row(id)?.log_ids.has(log_id) == true
          and is_from_sheet(old db, user, year, id.2, log_id),
      )
    }
  }

  today = Today(now, zone)
  entered = access.own_sheet(db, user, today, id)
  log_ids = still_counting(db, user, today, id.2, entered)
  for done, log_id in log_ids {
    invariant every other: Int {
      is_taken_back(old db, db, (user.id, year), other, log_ids[..done].has(other))
    }

    take_back(edit db, (user.id, today.year()), log_id)
  }
}

// The logs for which the user still stands by this sheet's rating, or by a correction of that.
fn still_counting(
  db: State,
  user: User,
  today: Today,
  number: Int,
  entered: PaperSheet,
) -> List<Int> {
  claim result
    == entered.log_ids.filter(log_id => is_from_sheet(db, user, today.date.year, number, log_id))

  entered.log_ids.filter(
    log_id => access.own_rating(db, user, today, log_id)?.paper?.sheet == number
  )
}

fn check_day(day: time.Date, today: time.Date) {
  if day > today {
    fail calls.invalid("The day of the visit can't be after today.", field: "day")
  }

  if day.year < today.year {
    fail calls.invalid(
      "Only a visit in {today.year} can be entered here. Give an earlier year's paper to the plot leader to import.",
      field: "day",
    )
  }
}

fn check_lines(lines: [PaperLine]) {
  claim succeeds == (1 <= lines.size <= 500 and has_no_log_twice(lines))

  if lines.is_empty() { fail calls.invalid("Enter a class for at least one log.") }
  if lines.size > max_sheet_ratings { fail calls.invalid(too_many_ratings(lines.size)) }
  var log_ids = Set<Int>()
  for line in lines {
    if not log_ids.add(line.log_id) { fail calls.invalid("Log {line.tag} is on the sheet twice.") }
  }
}

table Obstacle | heading: Str {
  rated        | "You've already rated this year"
  retired      | "No longer in the survey"
  retagged     | "Retagged since you typed"
  at_limit     | "You've rated too many times this year"
}

// A retired log comes first, since a field worker may not see what has become of one.
fn obstacle_to(db: State, user: User, today: Today, line: PaperLine) -> Obstacle? {
  claim (result is none) == is_open(db, user, today.date.year, line)

  log = access.surveyed_log(db, user, line.log_id) catch _ { return :retired }
  if log.tag_key() != tag_key(line.tag) { return :retagged }
  if db.standing.has((user.id, today.year(), line.log_id)) { return :rated }
  if access.count_own(db, user, today, line.log_id) >= max_field_ratings_a_year { return :at_limit }
  none
}

// Names every line that has an obstacle, so that one round of changes is enough.
fn check_obstacles(lines: [PaperLine], obstacles: [Obstacle?]) {
  claim succeeds == every obstacle in obstacles { obstacle is none }

  if obstacles.all(obstacle => obstacle is none) { return }
  var message = "Nothing was saved."
  for obstacle in Obstacle.all {
    var tags = List<Text>()
    for i, line in lines {
      if obstacles[i] == obstacle { tags.push(line.tag) }
    }

    if not tags.is_empty() { message.add(" {obstacle.heading}: {tags.join(", ")}.") }
  }

  fail calls.invalid(message)
}

// ## What entering and withdrawing have to do

spec fn has_no_log_twice(lines: [PaperLine]) -> Bool {
  every later in 0..lines.size {
    every earlier in 0..later { lines[earlier].log_id != lines[later].log_id }
  }
}

// Whether the line's log is in the survey under that tag, and the user may rate it afresh.
spec fn is_open(db: State, user: User, year: Int, line: PaperLine) -> Bool {
  db.logs.row(line.log_id) is some(log)
    and not log.is_retired
    and tag_key(log.details.tag) == tag_key(line.tag)
    and db.standing.row((user.id, year, line.log_id)) is none
    and db.count_saved(user.id, year, line.log_id) < 20
}

// Whether the user now stands by a new rating for each line, and no other was added or withdrawn.
spec fn has_saved(
  before: State,
  after: State,
  user: User,
  day: time.Date,
  paper: Paper,
  lines: [PaperLine],
) -> Bool {
  (every line in lines {
    after.standing.row((user.id, day.year, line.log_id)) is some(id)
      and before.ratings.row((line.log_id, id)) is none
      and after.ratings.row((line.log_id, id)) is some(stored)
      and after.reworded.row((line.log_id, id)) is none
      and stored.owner == user.id
      and state.inside(stored)
        == Rating { stage: line.stage, date: day, note: line.note, source: source_for(user), paper }
  })
    and (every key: RatingKey {
      identical(after.ratings.row(key), before.ratings.row(key))
        or (after.standing.row((user.id, day.year, key.0)) == key.1 and has_log(lines, key.0))
    })
    and every key: (Text, Int, Int) {
      after.standing.row(key) == before.standing.row(key)
        or (key.0 == user.id and key.1 == day.year and has_log(lines, key.2))
    }
}

pub spec fn has_log(lines: [PaperLine], log_id: Int) -> Bool {
  any line in lines { line.log_id == log_id }
}

// Whether a log's request for a visit is as it was, unless it was waiting for this person's rating.
spec fn is_answered(before: State, after: State, look: Look, log_id: Int, is_rated: Bool) -> Bool {
  request = before.wanted.row(log_id)
  if is_rated and request is some(visit) and visit.answer is none and not visit.earlier.has(look) {
    after.wanted.row(log_id) == some(Visit { ..visit, answer: look })
  } else {
    after.wanted.row(log_id) == request
  }
}

// Whether the user stands by this sheet's rating of the log, or by a correction of that.
pub spec fn is_from_sheet(db: State, user: User, year: Int, number: Int, log_id: Int) -> Bool {
  db.standing.row((user.id, year, log_id)) is some(rating_id)
    and db.ratings.row((log_id, rating_id)) is some(stored)
    and is_theirs(stored, user, year)
    and is_theirs(db.reworded.row((log_id, rating_id)) else stored, user, year)
    and state.inside(stored).paper?.sheet == number
}

// Whether a person's rating of a log is withdrawn, and a request that it answered is back. If
// `is_due` is false, both have to be as they were.
spec fn is_taken_back(before: State, after: State, look: Look, log_id: Int, is_due: Bool) -> Bool {
  key = (look.0, look.1, log_id)
  request = before.wanted.row(log_id)
  after.standing.row(key) == (if is_due { none } else { before.standing.row(key) })
    and if is_due and request is some(visit) and visit.answer == look {
      after.wanted.row(log_id) == some(Visit { ..visit, answer: none })
    } else {
      after.wanted.row(log_id) == request
    }
}
