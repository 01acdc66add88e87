// Who may see what. Queries and mutations get their rows from these functions.
import calls
import server/backend { Staff, User }
import server/private_rows { Private }
import ../share/plot { Note }
import ./roles { Role }
import ./state { PaperSheet, Rating, RatingKey, Review, SheetKey, State, TaggedLog }
import ./today { Today }

// ## Everyone in the crew

pub fn surveyed_logs(db: State, _: User) -> List<(Int, TaggedLog)> {
  db.logs.all().to_list().filter(((_, log)) => not log.is_retired)
}

pub fn surveyed_log(db: State, _: User, id: Int) -> TaggedLog {
  log = db.logs.get(id) else fail calls.not_found("There's no such log.")
  if log.is_retired {
    fail calls.not_found("That log has been retired from the survey.")
  }

  log
}

// The rating that the user stands by for a log, in the year that it is now.
pub fn own_rating(db: State, user: User, today: Today, log_id: Int) -> Rating? {
  key: RatingKey = (log_id, try db.standing.get((user.id, today.year(), log_id)))
  rating = try read_own(user, today, try db.ratings.get(key))
  reworded = db.reworded.get(key) else return rating
  Rating { ..rating, note: (try read_own(user, today, reworded)).note }
}

// How many ratings of a log the user has saved this year, including those that are withdrawn.
pub fn count_own(db: State, user: User, today: Today, log_id: Int) -> Int {
  claim result == db.count_saved(user.id, today.date.year, log_id)

  rows = db.ratings.all().under(log_id).to_list()
  spec of_log = db.ratings.entries().filter(row => row.0.0 == log_id)
  proof same_members_sorted(rows, of_log, (a, b) => a.0 < b.0)
  prove identical(rows[..], of_log[..])
  rows.count(((_, stored)) => read_own(user, today, stored) is not none)
}

// The paper sheets that the user has entered this year, oldest first.
pub fn own_sheets(db: State, user: User, today: Today) -> List<(SheetKey, PaperSheet)> {
  claim result == db.sheets_of(user.id, today.date.year)

  sheets = db.sheets.all().under((user.id, today.year())).to_list()
  proof same_members_sorted(sheets, db.sheets_of(user.id, today.date.year), (a, b) => a.0 < b.0)
  sheets
}

// The refusal is the same whether or not someone else has such a sheet.
pub fn own_sheet(db: State, user: User, today: Today, key: SheetKey) -> PaperSheet {
  if key.0 == user.id and key.1 == today.year() and db.sheets.get(key) is some(sheet) {
    return sheet
  }

  fail calls.not_found("You can only withdraw a sheet that you've entered this year.")
}

// This is the only way that a field worker can see inside a rating. A former leader still owns the
// rows that they imported, but those are other people's ratings.
pub fn read_own(user: User, today: Today, stored: Private<Rating>) -> Rating? {
  spec saved = state.inside(stored)
  spec is_theirs = stored.owner == user.id and saved.source is :blind | :sighted
  claim if is_theirs and saved.date.year == today.date.year {
    result == saved
  } else {
    result is none
  }

  rating = try stored.read(private_rows.read_as(user.id))
  if rating.is_from_field() and rating.date.year == today.date.year { rating } else { none }
}

// ## Plot leaders

// A plot leader sees every log, including those that are retired.
pub fn log_ids(db: State, _: Staff) -> List<Int> {
  claim result == db.logs.entries().map(row => row.0)

  db.logs.all().to_list().map(row => row.0)
}

pub fn any_log(db: State, _: Staff, id: Int) -> TaggedLog {
  db.logs.get(id) else fail calls.not_found("There's no such log.")
}

pub data Filed { id: Text, rating: Rating, entered_by: Text, is_withdrawn: Bool }

// Every rating of a log, in the order that they were saved.
pub fn ratings_of(db: State, staff: Staff, log_id: Int) -> List<Filed> {
  claim if succeeds {
    every filed in result {
      db.ratings.row((log_id, filed.id)) is some(stored)
        and filed.rating == state.inside(stored)
        and filed.entered_by == stored.owner
        and filed.is_withdrawn == not db.stands((log_id, filed.id))
    }
  }

  claim if succeeds {
    every id: Text {
      if db.ratings.row((log_id, id)) is not none {
        any filed in result { filed.id == id }
      }
    }
  }

  claim if succeeds {
    every later in 0..result.size {
      every earlier in 0..later { result[earlier].id < result[later].id }
    }
  }

  rows = db.ratings.all().under(log_id).to_list()
  prove every i in 0..rows.size { rows[i].0.0 == log_id }
  prove every later in 0..rows.size {
    every earlier in 0..later { rows[earlier].0 < rows[later].0 }
  }

  prove every later in 0..rows.size {
    every earlier in 0..later { rows[earlier].0.1 < rows[later].0.1 }
  }

  rows.map((((_, id), stored)) => {
    rating = read_as_leader(staff, stored)
    is_withdrawn =
      rating.is_from_field() and db.standing.get((stored.owner, rating.date.year, log_id)) != id
    Filed { id, rating, entered_by: stored.owner, is_withdrawn }
  })
}

// The note that a rating's observer gave it later, if they did.
pub fn reworded_note(db: State, staff: Staff, key: RatingKey) -> Note? {
  read_as_leader(staff, try db.reworded.get(key)).note
}

// A rating's review, after the id of the leader who wrote it.
pub fn review_of(db: State, staff: Staff, key: RatingKey) -> (Text, Review)? {
  stored = try db.reviews.get(key)
  (stored.owner, read_as_leader(staff, stored))
}

pub fn read_as_leader<T: Copy + Owned>(staff: Staff, stored: Private<T>) -> T {
  claim succeeds == (staff.role >= Role.leader.rank())
  claim if succeeds { identical(result, state.inside(stored)) }

  if not roles.is_leader(staff.role) { fail calls.forbidden("Only a plot leader can see that.") }
  stored.read(private_rows.read_as(stored.owner)) else panic("a row's owner can read it")
}
