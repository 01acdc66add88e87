// These tests break each rule on purpose. The mutations never do, so nothing else would notice if
// a rule were weakened or removed. Each names its rule, so that another can't refuse in its place.

// Gives the first rule that an edit breaks. Lee is the plot leader, and the rest are field workers.
fn broken_by(user_id: Str, make_edit: fn(edit State)) -> Text? {
  broken_from(small_plot(), user_id, make_edit)
}

fn broken_from(before: State, user_id: Str, make_edit: fn(edit State)) -> Text? {
  role = if user_id == "lee" { Role.leader } else { Role.worker }
  now = time.parse("2027-06-15T12:00:00Z") else panic("that's a time")
  var after = copy before, tx = saved_state.fake_tx(user_id, now, role.rank())
  make_edit(edit after)
  saved_state.run_rules(before, after, edit tx)
  tx.broken_rule.map(rule => Text(rule.text()))
}

fn small_plot() -> State {
  var db = State {}
  db.logs.insert(1, tagged("A1"))
  db.logs.insert(2, tagged("A2"))
  add(edit db, rating_by("ann", day: "2026-06-15"), id: "older")
  add(edit db, rating_by("ann"), id: "slip")
  add(edit db, rating_by("ann"), id: "first")
  add(edit db, rating_by("lee", source: :sighted), id: "leader's")
  db.wanted.put(1, Visit { asked_by: "lee", answer: ("lee", 2027) })
  db.wanted.put(2, Visit { asked_by: "lee", earlier: [("bo", 2027)] })
  db
}

fn tagged(tag: Str) -> TaggedLog { TaggedLog { details: LogDetails { tag } } }

pub fn rating_by(
  owner: Str,
  stage: Stage = 3,
  day: Str = "2027-06-15",
  source: Source = :blind,
) -> Private<Rating> {
  date = time.Date.parse(day) else panic("that isn't a date")
  Private(owner, Rating { stage, date, note: "", source })
}

fn correcting(first_id: Str, stored: Private<Rating>, day: Str = "2027-06-15") -> Private<Rating> {
  made_on = time.Date.parse(day) else panic("that isn't a date")
  Private(stored.owner, Rating {
    ..look_inside(stored),
    correction: Correction { first_id, made_on },
  })
}

// Saves a rating as a mutation would.
fn add(edit db: State, stored: Private<Rating>, log_id: Int = 1, id: Str = "new") {
  rating = look_inside(stored)
  if rating.is_from_field() {
    db.standing.put((stored.owner, rating.date.year, log_id), id)
  }

  db.ratings.insert((log_id, id), stored)
}

fn broken_by_adding(user_id: Str, rating: Private<Rating>, log_id: Int = 1) -> Text? {
  broken_by(user_id, db => add(edit db, rating, log_id: log_id))
}

test "only a leader names someone else" {
  expect broken_by(each("ann", "lee"), db => db.names.put("ann", "Ann")) is none
  expect broken_by("bo", db => db.names.put("ann", "Ann")) == "only a leader names someone else"
}

test "only a leader adds or edits a log" {
  id = each(1, 3)
  expect broken_by("lee", db => set_tag(edit db, id, "B2")) is none
  expect broken_by("ann", db => set_tag(edit db, id, "B2")) == "only a leader adds or edits a log"
}

fn set_tag(edit db: State, id: Int, tag: Str) {
  if db.logs.get(id) is some(log) { db.former_tags.put(log.tag_key(), id) }
  db.logs.put(id, tagged(tag))
}

test "a former tag leads to the log that had it last" {
  rule = "a former tag leads to the log that had it last"
  expect broken_by("lee", db => db.logs.put(1, tagged("a 1"))) is none
  expect broken_by("lee", db => db.logs.put(1, tagged("B2"))) == rule

  var before = small_plot()
  set_tag(edit before, 1, "B2")
  key = tag_key(each("A1", "A2"))
  expect broken_from(before, each("lee", "ann"), db => db.former_tags.put(key, 2)) == rule
  expect broken_from(before, "lee", db => db.former_tags.remove(tag_key("A1"))) == rule
}

test "no log is ever removed" {
  expect broken_by("lee", db => db.logs.remove(2)) == "no log is ever removed"
}

test "no rating is ever erased or changed" {
  rule = "no rating is ever erased or changed"
  expect broken_by(each("ann", "lee"), db => db.ratings.remove((1, "slip"))) == rule
  expect broken_by("ann", db => db.ratings.put((1, "first"), rating_by("ann", stage: 4))) == rule
}

test "a rating records who entered it" {
  expect broken_by_adding("bo", rating_by("bo")) is none
  expect broken_by_adding("bo", rating_by("ann")) == "a rating records who entered it"
}

test "a worker's rating is blind, and a leader's isn't" {
  rule = "a worker's rating is blind, and a leader's isn't"
  source: Source = each(:sighted, :imported("Old Hand"))
  expect broken_by_adding("lee", rating_by("lee", source: source), log_id: 2) is none
  expect broken_by_adding("bo", rating_by("bo", source: source)) == rule
  expect broken_by_adding("lee", rating_by("lee"), log_id: 2) == rule
  expect broken_by_adding("lee", correcting("leader's", rating_by("lee"))) == rule
}

test "a rating from the field is dated today, give or take a day for time zones" {
  expect broken_by_adding("bo", rating_by("bo", day: each("2027-06-14", "2027-06-16"))) is none
  expect broken_by_adding("bo", rating_by("bo", day: "2027-06-17"))
    == "no rating is dated in the future"
  expect broken_by_adding("bo", rating_by("bo", day: "2027-06-13"))
    == "a rating from the field isn't dated in the past"
}

test "only an imported rating may be from an earlier year, and none from a later one" {
  old_hand: Source = :imported("Old Hand")
  expect broken_by_adding("lee", rating_by("lee", day: "1990-07-01", source: old_hand)) is none
  expect broken_by_adding("lee", rating_by("lee", day: "1990-07-01", source: :sighted))
    == "a rating from the field isn't dated in the past"
  expect broken_by_adding("lee", rating_by("lee", day: "2028-01-01", source: old_hand))
    == "no rating is dated in the future"
}

test "a rating's log exists" {
  expect broken_by_adding("bo", rating_by("bo"), log_id: 3) == "a rating's log exists"
}

test "only its observer withdraws a rating, and only during its year" {
  expect broken_by("ann", db => db.standing.remove(("ann", 2027, 1))) is none
  expect broken_by(each("bo", "lee"), db => db.standing.remove(("ann", 2027, 1)))
    == "only its observer corrects or withdraws a rating"
  expect broken_by("ann", db => db.standing.remove(("ann", 2026, 1)))
    == "an earlier year's ratings can't be corrected or withdrawn"
}

test "a new rating from the field counts, even as a correction" {
  rating = each(correcting("first", rating_by("ann")), rating_by("bo"))
  (user_id, rule) = (rating.owner, "a new rating from the field counts")
  expect broken_by_adding(user_id, rating) is none
  expect broken_by(user_id, db => db.ratings.insert((1, "new"), rating)) == rule
  expect broken_by(user_id, db => {
    for id in ["one", "two"] { add(edit db, rating, id: id) }
  }) == rule
}

// Ann rated the log in May, and has corrected that once.
fn broken_by_correcting(rating: Private<Rating>) -> Text? {
  var before = small_plot()
  add(edit before, rating_by("ann", day: "2027-05-10"), log_id: 2, id: "first")
  add(
    edit before,
    correcting("first", rating_by("ann", day: "2027-05-10")),
    log_id: 2,
    id: "second",
  )
  broken_from(before, rating.owner, db => add(edit db, rating, log_id: 2))
}

test "a correction takes the place of what it corrects" {
  rule = "a correction takes the place of what it corrects"
  in_may = rating_by("ann", day: "2027-05-10")
  expect broken_by_correcting(correcting("first", in_may)) is none
  expect broken_by_correcting(correcting("second", in_may)) == rule
  expect broken_by_correcting(correcting("first", rating_by("ann"))) == rule
  expect broken_by_correcting(each(in_may, rating_by("ann"))) == rule

  // Nothing else may take an earlier place.
  expect broken_by_correcting(correcting("first", rating_by("bo", day: "2027-05-10"))) == rule
  expect broken_by_adding(
    "lee",
    correcting("leader's", rating_by("lee", source: :imported("Old Hand"))),
  ) == rule
}

test "a correction records the day that it's made, and is only made during its year" {
  in_may = rating_by("ann", day: "2027-05-10")
  expect broken_by_correcting(correcting("first", in_may, day: "2027-06-17"))
    == "no rating is dated in the future"
  expect broken_by_correcting(correcting("first", in_may, day: "2027-06-13"))
    == "a rating from the field isn't dated in the past"
  expect broken_by_adding("ann", correcting("older", rating_by("ann", day: "2026-06-15")))
    == "an earlier year's ratings can't be corrected or withdrawn"
}

// Gives the first rule that's broken by adding `rating` to a log that has `count` like `earlier`.
fn broken_after(count: Int, earlier: Private<Rating>, rating: Private<Rating>) -> Text? {
  var before = small_plot()
  for i in 0..count { add(edit before, earlier, log_id: 2, id: "{i}") }
  broken_from(before, rating.owner, db => add(edit db, rating, log_id: 2))
}

test "nobody floods a log from the field" {
  (ann, lee) = (rating_by("ann"), rating_by("lee", source: :sighted))
  expect broken_after(19, ann, correcting("18", ann)) is none
  expect broken_after(20, ann, correcting("19", ann))
      ?.starts_with("You've rated this log too many times")
    == true
  expect broken_after(2000, each(lee, rating_by("ann", day: "2026-06-15")), ann) is none
  expect broken_after(2000, rating_by("lee", source: :imported("Old Hand")), lee) is none
}

test "no import floods a log" {
  imported = rating_by("lee", source: :imported("Old Hand"))
  expect broken_after(1999, imported, imported) is none
  expect broken_after(2000, imported, imported) == "no import floods a log"
}

test "a withdrawn rating stays withdrawn" {
  expect broken_by("ann", db => db.standing.put(("ann", 2027, 1), "slip"))
    == "a withdrawn rating stays withdrawn"
}

test "only its observer rewords a rating, and just its note" {
  rule = "only its observer rewords a rating, and just its note"
  expect broken_by("ann", db => db.reworded.put((1, "first"), rating_by("ann"))) is none
  expect broken_by("bo", db => db.reworded.put((1, "first"), rating_by(each("ann", "bo")))) == rule
  expect broken_by("ann", db => db.reworded.put((1, "first"), rating_by("ann", stage: 4))) == rule
  expect broken_by("ann", db => db.reworded.put((1, "slip"), rating_by("ann"))) == rule
  expect broken_by("ann", db => db.reworded.put((1, "older"), rating_by("ann", day: "2026-06-15")))
    == "an earlier year's ratings can't be corrected or withdrawn"
}

test "a person stands by their own rating of that log and year" {
  rule = "a person stands by their own rating of that log and year"
  expect broken_by("ann", db => db.standing.put(("ann", 2027, 1), "missing")) == rule
  expect broken_by("ann", db => db.standing.put(("ann", 2027, 2), "first")) == rule
  expect broken_by("lee", db => {
    add(edit db, rating_by("lee", source: :imported("Old Hand")))
    db.standing.put(("lee", 2027, 1), "new")
  }) == rule
}

// Other rules stop a change from saving these, but a start may find them in another release's rows.
test "a rating isn't another person's, or another year's" {
  db = small_plot()
  expect db.is_rating_by("ann", 2027, (1, "first"))
  expect not db.is_rating_by("bo", 2027, (1, "first"))
  expect not db.is_rating_by("ann", 2027, (1, "older"))
}

fn add_review(edit db: State, reviewer: Str) {
  review = Review { finding: :unsure, note: "", date: time.date(Moment.epoch()) }
  db.reviews.put((1, "first"), Private(reviewer, review))
}

test "only a leader reviews a rating" {
  expect broken_by("lee", db => add_review(edit db, "lee")) is none
  expect broken_by("ann", db => add_review(edit db, "ann")) == "only a leader reviews a rating"
}

test "a review adds and withdraws no rating" {
  rule = "a review adds and withdraws no rating"
  expect broken_by("lee", db => {
    add_review(edit db, "lee")
    add(edit db, rating_by("lee", source: :imported("Old Hand")))
  }) == rule

  expect broken_by("lee", db => {
    add_review(edit db, "lee")
    db.standing.remove(("lee", 2027, 1))
  }) == rule
}

test "a review renames nobody" {
  expect broken_by("lee", db => {
    add_review(edit db, "lee")
    db.names.put("ann", "Old Hand")
  }) == "a review renames nobody"
}

test "only a leader asks for a visit or cancels one" {
  rule = "only a leader asks for a visit or cancels one"
  expect broken_by("lee", db => db.wanted.put(3, Visit { asked_by: "lee" })) is none
  expect broken_by("lee", db => db.wanted.remove(2)) is none
  expect broken_by("ann", db => db.wanted.put(3, Visit { asked_by: "lee" })) == rule
  expect broken_by("ann", db => db.wanted.remove(2)) == rule
  expect broken_by("bo", db => db.wanted.put(2, Visit { asked_by: "lee" })) == rule
  expect broken_by("bo", db => set_answer(edit db, 1, none)) == rule
  expect broken_by("bo", db => set_answer(edit db, 2, ("ann", 2027))) == rule
}

fn set_answer(edit db: State, log_id: Int, answer: Look?) {
  expect db.wanted.update(log_id, visit => { visit.answer = answer })
}

test "a visit is only answered by someone new, whose rating counts" {
  rule = "a visit is only answered by someone new, whose rating counts"
  for (user_id, broken) in [("cy", none), ("bo", some(rule))] {
    expect broken_by(user_id, db => {
      add(edit db, rating_by(user_id), log_id: 2)
      set_answer(edit db, 2, (user_id, 2027))
    }) == broken
  }

  expect broken_by("cy", db => set_answer(edit db, 2, ("cy", 2027))) == rule
  expect broken_by("lee", db => db.standing.remove(("lee", 2027, 1))) == rule
}

fn on_paper(stored: Private<Rating>, sheet: Int = 1, day: Str = "2027-06-15") -> Private<Rating> {
  entered_on = time.Date.parse(day) else panic("that isn't a date")
  Private(stored.owner, Rating { ..look_inside(stored), paper: Paper { sheet, entered_on } })
}

// Saves a sheet that lists both logs, and gives `stored` to those in `rated`.
fn add_sheet(edit db: State, stored: Private<Rating>, rated: [Int] = [1, 2]) {
  rating = look_inside(stored)
  sheet = PaperSheet { day: rating.date, entered_on: rating.made_on(), log_ids: [1, 2] }
  db.sheets.put((stored.owner, rating.date.year, 1), sheet)
  for log_id in rated { add(edit db, stored, log_id: log_id, id: "paper") }
}

fn cys_paper(day: Str = "2027-05-10") -> Private<Rating> { on_paper(rating_by("cy", day: day)) }

fn plot_with_sheet() -> State {
  var db = small_plot()
  add_sheet(edit db, cys_paper())
  db
}

test "a rating from paper may be dated earlier this year, and records the day that it's entered" {
  expect broken_by("cy", db => add_sheet(edit db, cys_paper(day: "2027-01-01"))) is none
  expect broken_by("cy", db => add_sheet(edit db, cys_paper(day: "2026-12-31")))
    == "an earlier year's ratings can't be corrected or withdrawn"
  expect broken_by("cy", db => add_sheet(edit db, cys_paper(day: "2027-06-17")))
    == "no rating is dated in the future"
  expect broken_by("cy", db => add_sheet(edit db, on_paper(cys_paper(), day: "2027-06-13")))
    == "a rating from the field isn't dated in the past"
}

test "a sheet is entered in one's own name, and stays" {
  (rule, before) = ("a sheet is entered in one's own name, and stays", plot_with_sheet())
  sheet = before.sheets.get(("cy", 2027, 1)) else panic("it was added")
  emptied = PaperSheet { ..sheet, log_ids: [] }
  expect broken_by(each("bo", "lee"), db => db.sheets.put(("cy", 2027, 1), emptied)) == rule
  expect broken_from(before, "cy", db => db.sheets.put(("cy", 2027, 1), emptied)) == rule
  expect broken_from(before, "cy", db => db.sheets.remove(("cy", 2027, 1))) == rule
}

test "a sheet is saved whole, with one day" {
  rule = "a sheet is saved whole, with one day"
  expect broken_by("cy", db => add_sheet(edit db, cys_paper(), rated: [1])) == rule
  expect broken_by_adding("cy", cys_paper()) == rule
  odd = each(
    cys_paper(day: "2027-05-11"),
    on_paper(cys_paper(), day: "2027-06-14"),
    rating_by("cy"),
  )
  expect broken_by("cy", db => {
    add_sheet(edit db, cys_paper(), rated: [1])
    add(edit db, odd, log_id: 2)
  }) == rule

  // No rating joins a sheet that doesn't list its log, or one that's already saved.
  expect broken_by("cy", db => {
    add_sheet(edit db, cys_paper())
    add(edit db, cys_paper(), log_id: 3)
  }) == rule

  var before = plot_with_sheet()
  before.standing.remove(("cy", 2027, 1))
  expect broken_from(before, "cy", db => add(edit db, cys_paper())) == rule
}

test "a correction stays with the sheet of what it corrects" {
  (rule, before) = ("a correction takes the place of what it corrects", plot_with_sheet())
  expect broken_from(before, "cy", db => add(edit db, correcting("paper", cys_paper()))) is none
  other = each(rating_by("cy", day: "2027-05-10"), on_paper(cys_paper(), sheet: 2))
  expect broken_from(before, "cy", db => add(edit db, correcting("paper", other))) == rule
}
