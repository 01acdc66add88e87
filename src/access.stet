// Who may see what. Queries and mutations get their rows from these functions.
import calls
import server/backend { Staff }
import ./state { State, TaggedLog }

// A plot leader sees every log, including those that are retired.
pub fn all_logs(db: State, _: Staff) -> List<(Int, TaggedLog)> { db.logs.all().to_list() }

pub fn any_log(db: State, _: Staff, id: Int) -> TaggedLog {
  db.logs.get(id) else fail calls.not_found("There's no such log.")
}
