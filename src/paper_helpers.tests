// What the tests of paper sheets share.
import calls { ExportCall }
import time
import server/scenarios { TestClient }
import ../share/stages { Stage }
import ./account { joined, signed_in }
import ./field { PaperLine, add_four_logs }
import ./logs
import ./main { skip_to }

// Ann, Bo and the leader on the given day, with the logs of `add_four_logs`.
pub fn crew_on(day: Str) -> (TestClient, TestClient, TestClient) {
  for name in ["ann", "bo"] { _ = joined(name) }
  add_four_logs(signed_in("leader"))
  crew_later(day)
}

pub fn crew_later(day: Str) -> (TestClient, TestClient, TestClient) {
  skip_to("{day}T12:00:00Z")
  (signed_in("ann"), signed_in("bo"), signed_in("leader"))
}

pub const four_tags: List<Text> = ["A1", "A2", "A10", "B1"]

pub fn paper_line(tag: Str, stage: Stage, note: Str = "") -> PaperLine {
  PaperLine {
    log_id: (four_tags.find(tag) else panic("there's no such log")) + 1,
    tag,
    stage,
    note,
  }
}

pub fn sheet_call(day: Str, lines: List<PaperLine>) -> ExportCall<()> {
  Server.field.enter_sheet(time.Date.parse(day) else panic("that isn't a date"), lines)
}

pub fn count_saved(leader: TestClient) -> Int {
  [1, 2, 3, 4].sum(id => {
    log = leader.send(Server.logs.one(id))
    log.entries.size + log.withdrawn.size
  })
}

// Gives each one's day, and how many of its ratings count.
pub fn sheets_of(person: TestClient) -> List<Text> {
  person.send(Server.field.entered_sheets()).map(entered => "{entered.day}: {entered.counting}")
}

pub fn withdrawing_newest(person: TestClient) -> ExportCall<()> {
  Server.field.withdraw_sheet(person.send(Server.field.entered_sheets())[0].id)
}
