// Plays generated seasons on the server and on a plain list, which is written from NOTES.md alone.
// The proofs end at a History, so this compares the figures that are made from one, too.
import calls { Seen }
import time
import server/scenarios { TestClient }
import ../share/findings { Finding }
import ../share/stages { Stage }
import ./download
import ./field { PaperLine }
import ./helpers { add_log, import_ratings, joined, rate_log, signed_in, withdraw_rating }
import ./logs
import ./main { play, skip_to }
import ./observers
import ./overview
import ./reviews
import ./visits

type Person = ann | bo | leader
type LogId = Int where 1 <= it <= 2
type DaysAgo = Int where 0 <= it <= 2

type Step =
  | rate(Person, LogId, Stage)
  | withdraw(Person, LogId)
  | import_toms(LogId, Stage, DaysAgo)
  | import_anns(LogId, Stage, DaysAgo)
  | review_newest(blames_rival: Bool)
  | set_wanted(LogId, Bool)
  | enter_sheet(Person, first: Stage?, second: Stage?, days_ago: DaysAgo)
  | withdraw_sheet(Person, is_newest: Bool)
  | next_day

type Steps = List<Step> where it.size <= 14

data Row {
  log_id: Int,
  date: time.Date,
  stage: Stage,
  observer: Text,
  is_imported: Bool = false,
  is_withdrawn: Bool = false,
}

fn Row.is_like(self, other: Row) -> Bool {
  (@log_id, @date, @stage, @observer) == (other.log_id, other.date, other.stage, other.observer)
}

// A person in a year.
type Look = (Person, Int)

// `earlier` had rated the log when the leader asked, and `answer` is who then went.
data Request { earlier: List<Look>, answer: Look? = none }

// `rows` has the positions of its ratings, and of their corrections.
data Typed { by: Person, day: time.Date, entered_on: time.Date, rows: List<Int> }

// The rows are in the order that they were saved. The year turns on the third day.
type Model {
  rows: List<Row> = [],
  today: time.Date = time.Date { year: 2027, month: 12, day: 30 },

  // The rows' positions, as if each corrected class had been entered in the first place.
  as_entered: List<Int> = [],

  corrected_on: Map<Int, time.Date> = Map(),  // by the correction's position

  // Under each reviewed rating's position is that of the rival that the leader blamed, if they did.
  reviews: Map<Int, Int?> = Map(),

  requests: Map<Int, Request> = Map(),  // by log
  sheets: List<Typed> = [],
}

table name_of(person: Person) -> Str {
  :ann    => "ann"
  :bo     => "bo"
  :leader => "Plot leader"
}

// The position of the rating that someone stands by this year.
fn Model.own(self, person: Person, log_id: Int) -> Size? {
  @rows.find_where(row => {
    row.observer == name_of(person)
      and row.log_id == log_id
      and row.date.year == @today.year
      and not row.is_imported
      and not row.is_withdrawn
  })
}

fn Model.is_wanted(self, log_id: Int) -> Bool {
  @requests.get(log_id) is some(request) and request.answer is none
}

fn Model.is_asked(self, person: Person, log_id: Int) -> Bool {
  @is_wanted(log_id)
    and @own(person, log_id) is none
    and not @requests[log_id].earlier.has((person, @today.year))
}

fn Model.positions(self, log_id: Int) -> List<Int> {
  List.filled_by(@rows.size, i => Int(i)).filter(i => @rows[i].log_id == log_id)
}

fn Model.is_repeat(self, row: Row) -> Bool {
  row.is_imported
    and @rows.any(it => not it.is_imported and not it.is_withdrawn and it.is_like(row))
}

fn Model.counts(self, row: Row) -> Bool { not row.is_withdrawn and not @is_repeat(row) }

// The positions of a log's ratings that count, oldest first.
fn Model.counted(self, log_id: Int) -> List<Int> {
  @as_entered
    .filter(i => @rows[i].log_id == log_id and @counts(@rows[i]))
    .sorted_by(i => @rows[i].date)
}

fn Model.add(edit self, row: Row) {
  @as_entered.push(@rows.size)
  @rows.push(row)
}

fn Model.correct(edit self, at: Int, stage: Stage) {
  @as_entered = @as_entered.map(i => if i == at { Int(@rows.size) } else { i })
  @corrected_on[@rows.size] = @today
  for edit sheet in @sheets {
    if sheet.rows.has(at) { sheet.rows.push(@rows.size) }
  }

  @rows.push(Row { ..@rows[at], stage })
  @rows[at].is_withdrawn = true
}

fn Model.withdraw(edit self, person: Person, at: Int) {
  @rows[at].is_withdrawn = true
  if edit @requests.get(@rows[at].log_id) is some(request) {
    if request.answer == (person, @today.year) { request.answer = none }
  }
}

// Returns false if the sheet is refused.
fn Model.enter(edit self, person: Person, day: time.Date, lines: [PaperLine]) -> Bool {
  if lines.is_empty() or day.year != @today.year { return false }
  if lines.any(line => @own(person, line.log_id) is not none) { return false }
  var rows = List<Int>()
  for line in lines {
    if @is_asked(person, line.log_id) { @requests[line.log_id].answer = (person, @today.year) }
    rows.push(@rows.size)
    @add(Row { log_id: line.log_id, date: day, stage: line.stage, observer: name_of(person) })
  }

  @sheets.push(Typed { by: person, day, entered_on: @today, rows })
  true
}

// Newest entry first.
fn Model.sheets_of(self, person: Person) -> List<Typed> {
  @sheets.filter(sheet => sheet.by == person and sheet.entered_on.year == @today.year).reversed()
}

// Tries every choice. A newer rating has a higher bit, so the last of the largest is the one.
fn Model.set_aside(self, log_id: Int) -> List<Int> {
  counted = @counted(log_id)
  var best = List<Int>()
  for bits in 0..(1 << counted.size) {
    var kept = List<Int>()
    for bit, position in counted {
      if ((bits >> bit) & 1) == 1 { kept.push(position) }
    }

    stages = kept.map(i => @rows[i].stage)
    if stages == stages.sorted() and kept.size >= best.size { best = kept }
  }

  counted.filter(i => not best.has(i))
}

fn Model.doubts(self) -> List<Int> { @set_aside(1) + @set_aside(2) }

// The position of the nearest kept rating that contradicts the one at `at`.
fn Model.rival(self, at: Int) -> Int {
  row = @rows[at]
  (counted, set_aside) = (@counted(row.log_id), @set_aside(row.log_id))
  place = counted.find(at) else panic("a doubtful rating counts")
  earlier = counted[..place].last_where(i => not set_aside.has(i) and @rows[i].stage > row.stage)
  later = counted[place..].first_where(i => not set_aside.has(i) and @rows[i].stage < row.stage)
  earlier else later else panic("it would have been kept")
}

// A review that blames one rating says nothing of another's disagreement.
fn Model.needs_review(self, at: Int) -> Bool {
  blamed = @reviews.get(at) else return true
  blamed is some(other) and not @rows[other].is_like(@rows[@rival(at)])
}

fn take_step(edit model: Model, people: [TestClient], step: Step) {
  leader = people[Int(Person.leader)]
  match step {
    :rate(person, log_id, stage) => {
      rate_log(people[Int(person)], log_id, stage)
      if model.is_asked(person, log_id) {
        model.requests[log_id].answer = (person, model.today.year)
      }

      if model.own(person, log_id) is some(at) {
        if model.rows[at].stage != stage { model.correct(at, stage) }
      } else {
        model.add(Row { log_id, date: model.today, stage, observer: name_of(person) })
      }
    }
    :withdraw(person, log_id) => {
      client = people[Int(person)]
      withdraw_rating(client, log_id)
      if model.own(person, log_id) is some(at) { model.withdraw(person, at) }
    }
    :enter_sheet(person, first, second, days_ago) => {
      day = model.today.plus_days(-days_ago) else panic("that's a date")
      lines = [(1, first), (2, second)].filter_map(((log_id, stage)) => PaperLine {
        log_id,
        tag: "A{log_id}",
        stage: try stage,
        note: "",
      })

      reply = people[Int(person)].post_call(Server.field.enter_sheet(day, lines))
      expect reply.status() == if model.enter(person, day, lines) { 200 } else { 400 }
    }
    :withdraw_sheet(person, is_newest) => {
      (client, sheets) = (people[Int(person)], model.sheets_of(person))
      if sheets.is_empty() { return }
      chosen = if is_newest { 0 } else { sheets.size - 1 }
      client.send(
        Server.field.withdraw_sheet(client.send(Server.field.entered_sheets())[chosen].id)
      )
      for at in sheets[chosen].rows {
        if not model.rows[at].is_withdrawn { model.withdraw(person, at) }
      }
    }
    :import_toms(log_id, stage, days_ago) | :import_anns(log_id, stage, days_ago) => {
      observer = if step is :import_toms(..) { "Tom" } else { "ann" }
      date = model.today.plus_days(-days_ago) else panic("that's a date")
      import_ratings(leader, "A{log_id},{date},{stage},{observer}")
      row = Row { log_id, date, stage, observer, is_imported: true }
      if not model.rows.any(it => it.is_like(row)) { model.add(row) }
    }
    :review_newest(blames_rival) => {
      page = leader.send(Server.reviews.list(false, none, 1))
      case = page.cases.first()?.case else return
      finding: Finding = if blames_rival { :rival_misjudged } else { :misjudged }
      leader.send(Server.reviews.decide(Seen.of(case), finding, ""))
      place = case.entries.find_where(it => it.id == case.id)
        else panic("a case is among its log's entries")
      at = model.counted(case.log_id)[place]
      model.reviews[at] = if blames_rival { some(model.rival(at)) } else { none }

      // The page stops a review if its case has changed, so one review mustn't change another case.
      left = leader.send(Server.reviews.list(false, none, 1)).cases
      for other in page.cases[1..] { expect left.has(other) }
    }
    :set_wanted(log_id, is_wanted) => {
      leader.send(Server.visits.set_wanted(log_id, is_wanted))
      _ = model.requests.swap_remove(log_id)
      raters = Person.all.filter(person => model.own(person, log_id) is not none)
      if is_wanted {
        model.requests[log_id] = Request { earlier: raters.map(it => (it, model.today.year)) }
      }
    }
    :next_day => {
      model.today = model.today.plus_days(1) else panic("that's a date")
      skip_to("{model.today}T12:00:00Z")
    }
  }
}

fn compare_log(model: Model, people: [TestClient], log_id: Int) {
  for person in Person.all {
    own = model.own(person, log_id).map(at => (model.rows[at].date, model.rows[at].stage))
    on_sheet = people[Int(person)].send(Server.field.sheet()).logs[log_id - 1]
    expect on_sheet.line.rating.map(it => (it.date, it.stage)) == own
    expect on_sheet.is_wanted == model.is_asked(person, log_id)
  }

  leader = people[Int(Person.leader)]
  log = leader.send(Server.logs.one(log_id))
  expect log.is_wanted == model.is_wanted(log_id)

  (counted, set_aside) = (model.counted(log_id), model.set_aside(log_id))
  entries = log.entries + log.repeats + log.withdrawn
  shown = entries.map(entry => Row {
    log_id,
    date: entry.judgment.date,
    stage: entry.judgment.stage,
    observer: entry.judgment.observer,
    is_imported: entry.origin is :imported,
    is_withdrawn: log.withdrawn.has(entry),
  })

  withdrawn = model.positions(log_id).filter(i => model.rows[i].is_withdrawn)
  repeats = model.positions(log_id).filter(i => model.is_repeat(model.rows[i]))
  listed_rows = counted + repeats + withdrawn
  expect shown == listed_rows.map(i => model.rows[i])
  expect entries.map(entry => entry.verdict is not none)
    == listed_rows.map(i => model.reviews.has(i))
  expect entries.map(entry => entry.corrected_on) == listed_rows.map(i => model.corrected_on.get(i))
  expect entries.map(entry => entry.sheet_entered_on)
    == listed_rows.map(i => model.sheets.first_where(it => it.rows.has(i))?.entered_on)
  expect Set.of(log.entries.map(entry => entry.first_id else entry.id)).size == counted.size
  expect log.entries.map(entry => entry.doubt is not none) == counted.map(i => set_aside.has(i))

  listed = leader.send(Server.logs.list())[log_id - 1]
  newest_kept = counted.last_where(i => not set_aside.has(i))
  expect listed.stage == newest_kept.map(i => model.rows[i].stage)
  expect listed.set_aside == set_aside.size
}

fn compare_totals(model: Model, leader: TestClient) {
  (counted, doubts) = (model.rows.filter(row => model.counts(row)), model.doubts())
  open = doubts.count(i => model.needs_review(i))
  plot = leader.send(Server.overview.of_plot())
  expect plot.ratings == counted.size and plot.set_aside == doubts.size and plot.to_review == open

  for year in [2027, 2028] {
    expect leader.send(Server.overview.rated_in(year))
      == [1, 2].filter(id => counted.any(row => row.log_id == id and row.date.year == year))
  }

  queue = leader.send(Server.reviews.list(false, none, 1))
  expect queue.open == open and queue.reviewed == doubts.size - open

  report = leader.send(Server.observers.report()).observers
  expect report.sum(it => it.ratings) == counted.size
  for observer in report {
    expect observer.ratings == counted.count(row => row.observer == observer.name)
    own = doubts.filter(i => model.rows[i].observer == observer.name)
    expect observer.set_aside == own.size
    expect observer.too_fresh
      == own.count(i => model.rows[i].stage < model.rows[model.rival(i)].stage)
    expect observer.too_rotten == own.size - observer.too_fresh

    involved = doubts.count(i => own.has(i) or model.rows[model.rival(i)].observer == observer.name)
    theirs = leader.send(Server.reviews.list(false, observer.name, 1))
    expect observer.involved == involved and theirs.open + theirs.reviewed == involved
  }

  lines = leader.send(Server.download.everything()).lines().map(line => Text(line))
  expect lines.count(line => line.contains(",kept,")) == counted.size - doubts.size
  expect lines.count(line => line.contains(",set aside,")) == doubts.size
  expect lines.count(line => line.contains(",withdrawn,"))
    == model.rows.count(row => row.is_withdrawn)
  expect lines.count(line => line.contains(",repeat,"))
    == model.rows.count(row => model.is_repeat(row))
}

fn compare_sheets(model: Model, person: Person, client: TestClient) {
  expect client.send(Server.field.entered_sheets()).map(it => (it.day, it.entered_on, it.counting))
    == model.sheets_of(person).map(sheet => {
      (sheet.day, sheet.entered_on, Int(sheet.rows.count(i => not model.rows[i].is_withdrawn)))
    })
}

fn play_both(steps: [Step]) {
  play(() => {
    var model = Model {}
    for name in ["ann", "bo"] { _ = joined(name) }
    skip_to("{model.today}T12:00:00Z")
    people = Person.all.map(person => signed_in(person.name))
    leader = people[Int(Person.leader)]
    for tag in ["A1", "A2"] { _ = add_log(leader, tag) }

    for step in steps {
      take_step(edit model, people, step)
      for log_id in [1, 2] { compare_log(model, people, log_id) }
      compare_totals(model, leader)
      for person in Person.all { compare_sheets(model, person, people[Int(person)]) }
    }
  })
}

test "the server agrees with a plain list of ratings" (steps: Steps) with scenarios {
  set_time_limit(5m)
  play_both(steps)
}

test "they agree as a reviewed rating is kept, set aside again and withdrawn" with scenarios {
  play_both([
    :rate(:ann, 1, 4),
    :rate(:bo, 1, 2),
    :review_newest(true),
    :import_toms(1, 4, 2),
    :review_newest(true),
    :rate(:leader, 1, 2),
    :next_day,
    :withdraw(:ann, 1),
    :rate(:bo, 1, 3),
    :next_day,
    :withdraw(:bo, 1),
    :rate(:bo, 1, 1),
    :import_toms(1, 1, 1),
    :rate(:ann, 2, 5),
  ])
}

test "they agree as corrections pass an import, a review and a change of day" with scenarios {
  play_both([
    :rate(:ann, 1, 4),
    :import_toms(1, 3, 0),
    :rate(:bo, 1, 2),
    :rate(:leader, 1, 3),
    :review_newest(true),
    :next_day,
    :rate(:bo, 1, 1),
    :rate(:ann, 1, 2),
    :rate(:bo, 1, 5),
    :withdraw(:ann, 1),
    :rate(:ann, 1, 4),
    :rate(:ann, 1, 1),
    :next_day,
    :rate(:bo, 1, 3),
  ])
}

test "they agree as sheets are entered late, corrected, withdrawn and left behind by the year"
    with scenarios {
  play_both([
    :rate(:bo, 1, 3),
    :set_wanted(2, true),
    :next_day,
    :rate(:leader, 1, 3),
    :enter_sheet(:ann, 2, 4, 1),
    :enter_sheet(:bo, 1, 1, 2),
    :enter_sheet(:bo, none, 5, 2),
    :rate(:ann, 1, 4),
    :withdraw(:ann, 2),
    :enter_sheet(:ann, none, 1, 0),
    :withdraw_sheet(:ann, false),
    :withdraw_sheet(:ann, true),
    :next_day,
    :enter_sheet(:ann, 5, 5, 1),
    :withdraw_sheet(:bo, true),
  ])
}

test "they agree as an imported rating becomes a repeat, counts again and is left one by the year"
    with scenarios {
  play_both([
    :import_anns(1, 4, 1),
    :import_anns(2, 3, 0),
    :import_toms(1, 2, 0),
    :review_newest(true),
    :enter_sheet(:ann, 4, 2, 1),
    :rate(:bo, 2, 3),
    :rate(:ann, 1, 3),
    :rate(:ann, 1, 4),
    :withdraw_sheet(:ann, true),
    :rate(:ann, 2, 1),
    :next_day,
    :rate(:ann, 2, 3),
    :import_anns(2, 1, 1),
    :next_day,
    :rate(:ann, 2, 3),
  ])
}
