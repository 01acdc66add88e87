// What the scenes share, by subject. They start the server with `play`, from main.tests.
//
// `Server.FILE.NAME(…)` makes the call that the page would. A client's `send` sends it and returns
// the result, or fails as it would on the page. `post_call` returns the whole reply. A helper whose
// name ends in `_call` only makes the call, for a test to send when it likes.
import calls { Edit, ExportCall, Seen }
import test_tabs { BrowserTab }
import time
import server/scenarios {
  Checkpoint, TestClient, anonymous, as_user, becomes_true, checkpoint, last_as_reply,
}
import ../share/plot { LogDetails }
import ../share/stages { Stage }
import ./account
import ./field { Line, PaperLine }
import ./logs
import ./main { skip_to }
import ./people
import ./records
import ./reset
import ./reviews { Case }
import ./roles { Role }

// ## People

// Returns someone whom the plot leader has invited, and their account's id.
pub fn invited(name: Str, role: Role = :worker) -> (TestClient, Text) {
  (admin, since) = (signed_in("leader"), checkpoint())
  admin.send(Server.people.invite(name, "{name}@example.com", role))
  anonymous().send(Server.reset.set_password(mailed_code(name, since), "a-password"))
  (signed_in(name), id_of(admin, name))
}

pub fn joined(name: Str) -> TestClient { invited(name).0 }

// The settings in `play` add a plot leader, who is `signed_in("leader")`.
pub fn signed_in(name: Str) -> TestClient {
  signing_in = Server.account.sign_in("{name}@example.com", "a-password")
  as_user(name).with_login(anonymous().post_call(signing_in))
}

pub fn sign_in_by_form(tab: BrowserTab, name: Str, password: Str) {
  tab.type("Email", "{name}@example.com")
  tab.type("Password", password)
  tab.click("Sign in")
}

// Returns the code in the newest mail to them, which starts with a link that ends in it.
pub fn mailed_code(name: Str, since: Checkpoint) -> Text {
  to_them: Text = "MAIL {name.lower_ascii()}@example.com"
  expect becomes_true(20s, () => not since.outgoing_calls(to_them).is_empty())
  line = copy last_as_reply(since.outgoing_calls(to_them)).body.lines()[0]
  Text(line.cut('#').1 else panic("that isn't a link with a code"))
}

pub fn id_of(staff: TestClient, name: Str) -> Text {
  everyone = staff.send(Server.people.list())
  copy (everyone.first_where(it => it.email == "{name}@example.com") else panic("not listed")).id
}

// ## Logs

pub fn add_log(leader: TestClient, tag: Str) -> Int {
  leader.send(Server.logs.add(LogDetails { tag }))
}

pub fn retag_call(leader: TestClient, id: Int, tag: Str) -> ExportCall<LogDetails> {
  seen = leader.send(Server.logs.one(id)).details
  Server.logs.update(id, Edit.of(seen, LogDetails { ..seen, tag }))
}

// Adds A1, A2 and A10 in the North and B1 in the South, whose ids are 1 to 4.
pub fn add_four_logs(leader: TestClient) {
  for details in [
    LogDetails { tag: "A1", section: "North", species: "Red oak", east: 12.50, north: 60.00 },
    LogDetails { tag: "A2", section: "North", directions: "Past the creek" },
    LogDetails { tag: "A10", section: "North" },
    LogDetails { tag: "B1", section: "South" },
  ] {
    _ = leader.send(Server.logs.add(details))
  }
}

pub const four_tags: List<Text> = ["A1", "A2", "A10", "B1"]

// Ann, Bo and the leader on the given day, with the logs of `add_four_logs`.
pub fn crew_on(day: Str) -> (TestClient, TestClient, TestClient) {
  for name in ["ann", "bo"] { _ = joined(name) }
  add_four_logs(signed_in("leader"))
  crew_later(day)
}

pub fn crew_later(day: Str) -> (TestClient, TestClient, TestClient) {
  skip_to("{day}T12:00:00Z")
  (signed_in("ann"), signed_in("bo"), signed_in("leader"))
}

// ## Rating one log

pub fn line_of(person: TestClient, log_id: Int) -> Line {
  logs = person.send(Server.field.sheet()).logs
  (logs.first_where(log => log.id == log_id) else panic("it isn't on the sheet")).line
}

pub fn rating_call(
  person: TestClient,
  log_id: Int,
  stage: Stage,
  note: Str = "",
) -> ExportCall<()> {
  Server.field.rate(Seen.of(line_of(person, log_id)), stage, note)
}

pub fn rate_log(person: TestClient, log_id: Int, stage: Stage) {
  person.send(rating_call(person, log_id, stage))
}

pub fn withdrawal_call(person: TestClient, log_id: Int) -> ExportCall<()> {
  Server.field.withdraw(Seen.of(line_of(person, log_id)))
}

pub fn withdraw_rating(person: TestClient, log_id: Int) {
  person.send(withdrawal_call(person, log_id))
}

// ## Paper sheets

pub fn paper_line(tag: Str, stage: Stage, note: Str = "") -> PaperLine {
  PaperLine {
    log_id: (four_tags.find(tag) else panic("there's no such log")) + 1,
    tag,
    stage,
    note,
  }
}

pub fn sheet_call(day: Str, lines: List<PaperLine>) -> ExportCall<()> {
  Server.field.enter_sheet(time.Date.parse(day) else panic("that isn't a date"), lines)
}

// Gives each one's day, and how many of its ratings count.
pub fn sheets_of(person: TestClient) -> List<Text> {
  person.send(Server.field.entered_sheets()).map(entered => "{entered.day}: {entered.counting}")
}

// This is for the sheet that they entered last.
pub fn sheet_withdrawal_call(person: TestClient) -> ExportCall<()> {
  Server.field.withdraw_sheet(person.send(Server.field.entered_sheets())[0].id)
}

pub fn begin_sheet(
  person: TestClient,
  classes: [(Str, Str)],
  day: Str = "2027-05-10",
) -> BrowserTab {
  tab = person.open_tab("/field/enter")
  tab.type("Day of the visit", day)
  for (tag, class) in classes { tab.type("Class of {tag}", class) }
  tab
}

// ## Imports

pub fn csv_file(text: Str) -> calls.Upload<5_000_000> {
  calls.Upload { client_file_name: "plot.csv", client_content_type: "text/csv", bytes: text.bytes }
}

// Each line of `rows` has a tag, a date, a class and an observer.
pub fn import_ratings(leader: TestClient, rows: Str) {
  _ = leader.send(Server.records.import_file(csv_file("tag,date,class,observer\n{rows}")))
}

pub const sample_plot: [u8] = embed "../sample/plot.csv"

pub fn import_sample(leader: TestClient) {
  _ = leader.send(Server.records.import_file(csv_file(sample_plot.utf8_lossy())))
}

// ## What a leader sees

// A log's ratings that count, oldest first.
pub fn history_of(leader: TestClient, log_id: Int) -> List<Text> {
  leader.send(Server.logs.one(log_id)).entries.map(entry => {
    made = entry.judgment
    outcome = if entry.doubt is none { "kept" } else { "set aside" }
    "{made.date} {made.observer} {made.stage} {outcome}"
  })
}

// How many ratings the logs of `add_four_logs` have, whatever their outcomes.
pub fn count_saved(leader: TestClient) -> Int {
  [1, 2, 3, 4].sum(id => leader.send(Server.logs.one(id)).all_saved().size)
}

pub fn first_case(leader: TestClient) -> Seen<Case> {
  Seen.of(copy leader.send(Server.reviews.list(false, none, 1)).cases[0].case)
}
