// The plot leader's register of tagged logs.
import calls { Edit }
import fields
import unicode
import server/backend { Staff }
import ../share/plot { LogDetails, Tag }
import ./access
import ./state { State, TaggedLog }

pub data LogRow { key id: Int, details: LogDetails, is_retired: Bool }
pub LogRow is fields.Fields

export query list(staff: Staff, db: State) -> List<LogRow> {
  access.all_logs(db, staff)
    .map(((id, log)) => LogRow { id, details: log.details, is_retired: log.is_retired })
}

export mutation add(_: Staff, edit db: State, details: LogDetails) -> Int {
  register(edit db, details)
}

// Returns the new log's id.
pub fn register(edit db: State, details: LogDetails) -> Int {
  id = db.logs.size() + 1
  db.logs.insert(id, TaggedLog { details: checked(db, id, details) })
  id
}

export mutation update(
  staff: Staff,
  edit db: State,
  id: Int,
  change: Edit<LogDetails>,
) -> LogDetails {
  log = access.any_log(db, staff, id)
  details = checked(db, id, change.over(log.details))
  db.logs.put(id, TaggedLog { ..log, details })
  details
}

export mutation set_retired(staff: Staff, edit db: State, id: Int, is_retired: Bool) {
  log = access.any_log(db, staff, id)
  db.logs.put(id, TaggedLog { ..log, is_retired })
}

pub fn id_with_tag(db: State, tag: Str) -> Int? {
  (id, _) = try db.logs.find(it => it.tag, plot.tag_key(tag))
  id
}

// Returns the details as they should be saved for the log `id`, or says what's wrong with them.
fn checked(db: State, id: Int, details: LogDetails) -> LogDetails {
  tag = Tag.of(unicode.trim(details.tag)) else fail calls.invalid("Enter a tag.", field: "tag")
  if id_with_tag(db, tag) is some(other) and other != id {
    fail calls.invalid("Another log already has the tag {tag}.", field: "tag")
  }

  if (details.east is none) != (details.north is none) {
    fail calls.invalid("Give both east and north, or neither.", field: "north")
  }

  LogDetails {
    ..details,
    tag,
    species: unicode.trim(details.species),
    section: unicode.trim(details.section),
  }
}
