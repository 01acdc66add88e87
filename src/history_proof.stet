// Why a review can't change which ratings are kept. None of this runs.
part of history

// Two states with the same ratings, and the same ones withdrawn, keep the same ones. Their reviews,
// names and visits may differ in any way.
pub proof fn only_ratings_decide(db: State, log: History, other_db: State, other: History) {
  require log.is_true_to(db), other.is_true_to(other_db), log.id == other.id
  require identical(db.ratings.contents(), other_db.ratings.contents())
  require identical(db.standing.contents(), other_db.standing.contents())
  claim log.entries.map(entry => entry.id) == other.entries.map(entry => entry.id)
  claim log.entries.map(entry => entry.doubt is none)
    == other.entries.map(entry => entry.doubt is none)

  has_all_of(db, log, other_db, other)
  has_all_of(other_db, other, db, log)
  same_members_sorted(log.entries.map(mark_of), other.entries.map(mark_of), is_before)
  prove log.entries.map(entry => entry.judgment.stage)
    == other.entries.map(entry => entry.judgment.stage)
  decay.best_is_unique(
    log.entries.map(entry => entry.doubt is none),
    other.entries.map(entry => entry.doubt is none),
  )
}

proof fn has_all_of(db: State, log: History, other_db: State, other: History) {
  require log.is_true_to(db), other.is_true_to(other_db), log.id == other.id
  require identical(db.ratings.contents(), other_db.ratings.contents())
  require identical(db.standing.contents(), other_db.standing.contents())
  claim every entry in other.entries {
    any twin in log.entries { mark_of(twin) == mark_of(entry) }
  }

  prove every entry in other.entries {
    any twin in log.entries { mark_of(twin) == mark_of(entry) }
  } by {
    prove identical(db.ratings.row((log.id, entry.id)), other_db.ratings.row((log.id, entry.id)))
  }
}

// A rating's date, its place within that day, its id and its class.
type Mark = (time.Date, Text, Text, Stage)

spec fn mark_of(entry: Entry) -> Mark {
  (entry.judgment.date, entry.first_id else entry.id, entry.id, entry.judgment.stage)
}

spec fn is_before(a: Mark, b: Mark) -> Bool { (a.0, a.1, a.2) < (b.0, b.1, b.2) }
