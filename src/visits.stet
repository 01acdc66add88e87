// The plot leader can ask the crew to visit a log, to settle a doubt or because it has been missed.
// The crew isn't told which, since that would hint at the log's history.
import calls
import server/backend { Now, ServerZone, Staff }
import ./access
import ./history
import ./state { State, Visit }
import ./today { Today }

export mutation set_wanted(
  staff: Staff,
  edit db: State,
  now: Now,
  zone: ServerZone,
  id: Int,
  is_wanted: Bool,
) {
  if is_wanted { ask(edit db, staff, Today(now, zone).year(), id) } else { db.wanted.remove(id) }
}

export mutation ask_for_unrated(staff: Staff, edit db: State, now: Now, zone: ServerZone) {
  year = Today(now, zone).year()
  for id in access.log_ids(db, staff) {
    log = history.of_log(db, staff, id)
    if not log.is_retired and not log.is_rated_in(year) { ask(edit db, staff, year, log.id) }
  }
}

fn ask(edit db: State, staff: Staff, year: Int, id: Int) {
  if access.any_log(db, staff, id).is_retired {
    fail calls.invalid("That log is retired, so it isn't on the crew's sheet.")
  }

  raters = db.names.all().keys().filter(user_id => db.standing.has((user_id, year, id)))
  db.wanted.put(id, Visit { asked_by: staff.id, earlier: raters.map(user_id => (user_id, year)) })
}
