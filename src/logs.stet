// The plot leader's register of tagged logs.
import calls { Edit }
import fields
import time
import unicode
import server/backend { Staff }
import ../share/histories { History }
import ../share/plot { LogDetails, Tag }
import ../share/stages { Stage }
import ./access
import ./history
import ./state { State, TaggedLog }

pub data Mark { year: Int, stage: Stage, is_kept: Bool }

// `marks` are the latest few ratings, and `stage` is the newest kept one's.
pub data LogRow {
  key id: Int,
  details: LogDetails,
  is_retired: Bool,
  marks: List<Mark>,
  stage: Stage?,
  set_aside: Int,
  last_rated: time.Date?,
}

pub LogRow is fields.Fields

const max_marks = 12

export query list(staff: Staff, db: State) -> List<LogRow> {
  access.log_ids(db, staff).map(id => LogRow(history.of_log(db, staff, id)))
}

fn LogRow.new(log: History) -> LogRow {
  latest = log.entries[max(0, log.entries.size - max_marks)..]
  LogRow {
    id: log.id,
    details: log.details,
    is_retired: log.is_retired,
    marks: latest.map(entry => Mark {
      year: entry.judgment.date.year,
      stage: entry.judgment.stage,
      is_kept: entry.doubt is none,
    }),
    stage: log.stage(),
    set_aside: log.count_set_aside(),
    last_rated: log.entries.last()?.judgment.date,
  }
}

export query one(staff: Staff, db: State, id: Int) -> History {
  claim if succeeds { result.id == id and history.is_true_history(db, result) }

  history.of_log(db, staff, id)
}

export mutation add(_: Staff, edit db: State, details: LogDetails) -> Int {
  register(edit db, details)
}

// Returns the new log's id.
pub fn register(edit db: State, details: LogDetails) -> Int {
  id = db.logs.size() + 1
  db.logs.insert(id, TaggedLog { details: checked(db, id, details) })
  id
}

export mutation update(
  staff: Staff,
  edit db: State,
  id: Int,
  change: Edit<LogDetails>,
) -> LogDetails {
  log = access.any_log(db, staff, id)
  details = checked(db, id, change.over(log.details))
  db.logs.put(id, TaggedLog { ..log, details })
  if plot.tag_key(details.tag) != log.tag_key() { db.former_tags.put(log.tag_key(), id) }
  details
}

export mutation set_retired(staff: Staff, edit db: State, id: Int, is_retired: Bool) {
  log = access.any_log(db, staff, id)
  db.logs.put(id, TaggedLog { ..log, is_retired })
  if is_retired { db.wanted.remove(id) }
}

pub fn id_with_tag(db: State, tag: Str) -> Int? {
  (id, _) = try db.logs.find(it => it.tag, plot.tag_key(tag))
  id
}

// Whether no log has a tag with this key now, but one had it before.
pub spec fn is_former(db: State, key: Text) -> Bool {
  db.former_tags.row(key) is not none and db.logs.rows_with(it => it.tag, key).size() == 0
}

// For a former tag, gives the present tag of the log that had it last.
pub fn replacement_for(db: State, tag: Str) -> Tag? {
  claim (result is not none) == is_former(db, plot.tag_key(tag))

  if id_with_tag(db, tag) is not none { return none }
  id = try db.former_tags.get(plot.tag_key(tag))
  (db.logs.get(id) else panic("no log is ever removed")).details.tag
}

// Returns the details as they should be saved for the log `id`, or says what's wrong with them.
fn checked(db: State, id: Int, details: LogDetails) -> LogDetails {
  tag = Tag.of(unicode.trim(details.tag)) else fail calls.invalid("Enter a tag.", field: "tag")
  if id_with_tag(db, tag) is some(other) and other != id {
    fail calls.invalid("Another log already has the tag {tag}.", field: "tag")
  }

  if (details.east is none) != (details.north is none) {
    fail calls.invalid("Give both east and north, or neither.", field: "north")
  }

  LogDetails {
    ..details,
    tag,
    species: unicode.trim(details.species),
    section: unicode.trim(details.section),
  }
}
