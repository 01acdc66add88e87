// These tests break each rule on purpose. The mutations never do, so nothing else would notice if
// a rule were weakened or removed.

// Lee is the plot leader, and everyone else is a field worker.
fn is_allowed(user_id: Str, make_edit: fn(edit State)) -> Bool {
  role = if user_id == "lee" { Role.leader } else { Role.worker }
  now = time.parse("2027-06-15T12:00:00Z") else panic("that's a time")
  before = small_plot()
  var after = copy before, tx = saved_state.fake_tx(user_id, now, role.rank())
  make_edit(edit after)
  saved_state.run_rules(before, after, edit tx)
  tx.broken_rule is none
}

fn small_plot() -> State {
  var db = State {}
  db.logs.insert(1, tagged("A1"))
  db.ratings.insert((1, "first"), rating_by("ann"))
  db.standing.insert(("ann", 2026, 1), "older")
  db.standing.insert(("ann", 2027, 1), "first")
  db
}

fn tagged(tag: Str) -> TaggedLog { TaggedLog { details: LogDetails { tag } } }

pub fn rating_by(
  owner: Str,
  stage: Stage = 3,
  day: Str = "2027-06-15",
  source: Source = :blind,
) -> Private<Rating> {
  date = time.Date.parse(day) else panic("that isn't a date")
  Private(owner, Rating { stage, date, note: "", source })
}

test "only a leader names someone else" {
  expect is_allowed(each("ann", "lee"), db => db.names.put("ann", "Ann"))
  expect not is_allowed("bo", db => db.names.put("ann", "Ann"))
}

test "only a leader adds or edits a log" {
  id = each(1, 2)
  expect is_allowed("lee", db => db.logs.put(id, tagged("B2")))
  expect not is_allowed("ann", db => db.logs.put(id, tagged("B2")))
}

test "no log is ever removed" { expect not is_allowed("lee", db => db.logs.remove(1)) }

test "no rating is ever erased or changed" {
  expect not is_allowed(each("ann", "lee"), db => db.ratings.remove((1, "first")))
  expect not is_allowed("ann", db => db.ratings.put((1, "first"), rating_by("ann", stage: 4)))
}

fn may_add(user_id: Str, rating: Private<Rating>, log_id: Int = 1) -> Bool {
  is_allowed(user_id, db => db.ratings.insert((log_id, "second"), rating))
}

test "a rating records who entered it" {
  expect may_add("bo", rating_by("bo"))
  expect not may_add("bo", rating_by("ann"))
}

test "a worker's rating is blind, and a leader's isn't" {
  source: Source = each(:sighted, :imported("Old Hand"))
  expect may_add("lee", rating_by("lee", source: source))
  expect not may_add("bo", rating_by("bo", source: source))
  expect not may_add("lee", rating_by("lee"))
}

test "no rating is dated in the future" {
  expect not may_add("bo", rating_by("bo", day: "2027-06-17"))
}

test "a rating's log exists" { expect not may_add("bo", rating_by("bo"), log_id: 2) }

test "only its observer withdraws a rating, and only during its year" {
  expect is_allowed("ann", db => db.standing.remove(("ann", 2027, 1)))
  expect not is_allowed(each("bo", "lee"), db => db.standing.remove(("ann", 2027, 1)))
  expect not is_allowed("ann", db => db.standing.remove(("ann", 2026, 1)))
}

test "only a leader reviews a rating" {
  review = Review { finding: :unsure, note: "", date: time.date(Moment.epoch()) }
  expect is_allowed("lee", db => db.reviews.put((1, "first"), Private("lee", review)))
  expect not is_allowed("ann", db => db.reviews.put((1, "first"), Private("ann", review)))
}

test "only a leader asks for a visit" {
  expect is_allowed("lee", db => db.wanted.put(1, "lee"))
  expect not is_allowed("ann", db => db.wanted.put(1, "lee"))
}
