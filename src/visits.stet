// The plot leader can ask the crew to visit a log, to settle a doubt or because it has been missed.
// The crew isn't told which, since that would hint at the log's history.
import calls
import server/backend { Staff }
import ./access
import ./state { State }

export mutation set_wanted(staff: Staff, edit db: State, id: Int, is_wanted: Bool) {
  if is_wanted { ask(edit db, staff, id) } else { db.wanted.remove(id) }
}

fn ask(edit db: State, staff: Staff, id: Int) {
  if access.any_log(db, staff, id).is_retired {
    fail calls.invalid("That log is retired, so it isn't on the crew's sheet.")
  }

  db.wanted.put(id, staff.id)
}
