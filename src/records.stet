// Bringing a plot's existing records into the app.
import calls
import time
import server/backend { Now, ServerZone, Staff, Tx }
import server/private_rows { Private }
import ../share/histories { Judgment }
import ../share/plot { name_key, tag_key }
import ../share/stages { Stage }
import ./access
import ./history
import ./logs
import ./spreadsheet { Contents, Record }
import ./state { Rating, RatingKey, State, max_ratings_after_import }
import ./today { Today }

// What an import adds.
pub data Additions {
  tags: List<Text> = [],
  observers: List<Text> = [],
  ratings: Int = 0,

  // How many rows are left out as already being here. They're never saved, so they aren't repeats
  // in a history's sense. The name is part of the reply, which open tabs and other programs read.
  repeats: Int = 0,

  unread_columns: List<Text> = [],
}

data Plan { records: List<Record> = [], additions: Additions = Additions {} }

// A rating can never be erased, so the page shows this first. It saves nothing, and is only a
// mutation because a query can't take a file.
export mutation preview(
  staff: Staff,
  edit db: State,
  now: Now,
  zone: ServerZone,
  file: calls.Upload<5_000_000>,
) -> Additions {
  Plan(db, staff, spreadsheet.read_records(file.bytes, Today(now, zone).date)).additions
}

// Adds the whole file, or else none of it.
export mutation import_file(
  staff: Staff,
  edit db: State,
  edit tx: Tx,
  now: Now,
  zone: ServerZone,
  file: calls.Upload<5_000_000>,
) -> Additions {
  spec today = zone.to_local(now).date
  claim adds_only_imports(old db, db, today)
  claim identical(db.standing, old db.standing)

  // No log is added under a known former tag.
  claim before logs.register(_, details) { (old db).former_tags.row(tag_key(details.tag)) is none }

  plan = Plan(db, staff, spreadsheet.read_records(file.bytes, Today(now, zone).date))
  for record in plan.records {
    invariant adds_only_imports(old db, db, today)
    invariant every key: Text {
      if logs.is_former(db, key) { logs.is_former(old db, key) }
    }

    invariant identical(db.former_tags, (old db).former_tags)

    prove if record.rating is some(past) { past.date <= today }
    save(edit db, edit tx, record)
  }

  plan.additions
}

// Whether each new rating is marked as imported, corrects none, is on no sheet, and is dated no
// later than `today`.
spec fn adds_only_imports(before: State, after: State, today: time.Date) -> Bool {
  every key: RatingKey {
    identical(after.ratings.row(key), before.ratings.row(key))
      or (after.ratings.row(key) is some(stored)
        and state.inside(stored).source is :imported(_)
        and state.inside(stored).correction is none
        and state.inside(stored).paper is none
        and state.inside(stored).date <= today)
  }
}

fn save(edit db: State, edit tx: Tx, record: Record) {
  claim if record.rating is some(past) {
    adds_only_imports(old db, db, past.date)
  } else {
    identical(db.ratings, old db.ratings)
  }

  log_id = logs.id_with_tag(db, record.log.tag) else logs.register(edit db, record.log)
  past = record.rating else return
  rating = Rating {
    stage: past.stage,
    date: past.date,
    note: past.note,
    source: :imported(past.observer),
  }

  id = tx.new_id()
  db.ratings.insert((log_id, id), Private(tx.user_id, rating))
}

fn Plan.new(db: State, staff: Staff, file: Contents) -> Plan {
  claim if succeeds {
    every record in result.records {
      file.records.has(record)
        and (if tag_key(record.log.tag) returns key { not logs.is_former(db, key) })
    }
  }

  refuse_former_tags(db, file)
  var plan = Plan { additions: Additions { unread_columns: file.unread_columns } }
  var known = Known(db, staff, file.records)
  for record in file.records {
    if known.add_tag(record.log.tag) { plan.additions.tags.push(record.log.tag) }
    if record.rating is some(past) {
      judgment = Judgment { date: past.date, stage: past.stage, observer: past.observer }
      is_already_here = not known.add_rating(record.log.tag, judgment)
        or (past.is_from_field and known.from_field.has(nameless(record.log.tag, judgment)))
      if is_already_here {
        plan.additions.repeats += 1
        continue
      }

      known.count_rating(record.log.tag)
      plan.additions.ratings += 1
      if known.add_observer(past.observer) { plan.additions.observers.push(past.observer) }
    }

    plan.records.push(record)
  }

  plan
}

// A row with one would add a second log, whose ratings would never be compared with the first's.
fn refuse_former_tags(db: State, file: Contents) {
  claim if succeeds {
    every record in file.records {
      if tag_key(record.log.tag) returns key { not logs.is_former(db, key) }
    }
  }

  claim succeeds == every tag, _ in file.tag_lines {
    if tag_key(tag) returns key { not logs.is_former(db, key) }
  }

  for tag, line in file.tag_lines {
    if logs.replacement_for(db, tag) is some(present) {
      fail calls.invalid(
        "Line {line}: the log that was tagged {tag} is now {present}. Change its tag in the file."
      )
    }
  }
}

// What's in the plot so far, with the ratings of just the logs that a file names. Each of its
// `add_` methods returns whether the value was new.
type Known {
  tags: Set<Text> = Set(),
  observers: Set<Text> = Set(),
  ratings: Set<(Text, Judgment)> = Set(),
  from_field: Set<Nameless> = Set(),
  counts: Map<Text, Int> = Map(),  // of each log's ratings
}

// A rating from the field shows its observer's present name, which an older download may not have.
type Nameless = (Text, time.Date, Stage)

fn nameless(tag: Str, judgment: Judgment) -> Nameless {
  (tag_key(tag), judgment.date, judgment.stage)
}

fn Known.new(db: State, staff: Staff, records: [Record]) -> Known {
  named = Set.of(records.filter_map(record => logs.id_with_tag(db, record.log.tag)))
  var known = Known {}
  for name in db.names.all().values() { _ = known.add_observer(name) }
  for id in access.log_ids(db, staff) {
    log = history.of_log(db, staff, id)
    _ = known.add_tag(log.details.tag)
    all_saved = log.all_saved()
    if named.has(id) { known.counts[tag_key(log.details.tag)] = all_saved.size }
    for saved in all_saved {
      entry = saved.entry
      _ = known.add_observer(entry.judgment.observer)
      if not named.has(id) { continue }
      _ = known.add_rating(log.details.tag, entry.judgment)
      if entry.origin is not :imported {
        _ = known.from_field.add(nameless(log.details.tag, entry.judgment))
      }
    }
  }

  known
}

fn Known.add_tag(edit self, tag: Str) -> Bool { @tags.add(tag_key(tag)) }
fn Known.add_observer(edit self, name: Str) -> Bool { @observers.add(name_key(name)) }

fn Known.add_rating(edit self, tag: Str, judgment: Judgment) -> Bool {
  @ratings.add((tag_key(tag), Judgment { ..judgment, observer: name_key(judgment.observer) }))
}

fn Known.count_rating(edit self, tag: Str) {
  edit count = @counts.get_or_insert(tag_key(tag), 0)
  count += 1
  if count > max_ratings_after_import {
    limit = max_ratings_after_import.with_commas()
    fail calls.invalid("Log {tag} would have more than {limit} ratings. Check the “tag” column.")
  }
}
