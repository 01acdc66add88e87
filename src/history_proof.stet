// What decides which ratings are kept, and so why a review can't, and why a correction or a late
// sheet does just what it would have done in the first place. None of this runs.
part of history

// A log's ratings that haven't been withdrawn are enough to tell which of them are repeats.
proof fn twins_are_repeats(db: State, log_id: Int, entries: [Entry]) {
  require every entry in entries {
    db.stands((log_id, entry.id)) and is_true_entry(db, log_id, entry)
  }

  require every id: Text {
    if db.stands((log_id, id)) { has_id(entries, id) }
  }

  claim every entry in entries {
    has_field_twin(entries, entry) == db.is_repeat((log_id, entry.id))
  }
}

proof fn judging_changes_no_rating(db: State, log_id: Int, as_saved: [Entry], entries: [Entry]) {
  require every entry in as_saved {
    db.counts((log_id, entry.id)) and is_true_entry(db, log_id, entry)
  }

  require is_permutation(entries.map(without_doubt), as_saved.map(without_doubt))
  claim every entry in entries {
    db.counts((log_id, entry.id)) and is_true_entry(db, log_id, entry)
  }
}

// Two states with the same ratings and names, and the same ratings withdrawn, keep the same ones.
// Their reviews and visits may differ in any way.
pub proof fn only_ratings_decide(db: State, log: History, other_db: State, other: History) {
  require is_true_history(db, log), is_true_history(other_db, other), log.id == other.id
  require identical(db.ratings.contents(), other_db.ratings.contents())
  require identical(db.standing.contents(), other_db.standing.contents())
  require identical(db.names.contents(), other_db.names.contents())
  claim log.entries.map(entry => entry.id) == other.entries.map(entry => entry.id)
  claim log.entries.map(entry => entry.doubt is none)
    == other.entries.map(entry => entry.doubt is none)

  has_all_of(db, log, other_db, other)
  has_all_of(other_db, other, db, log)
  same_members_sorted(log.entries.map(mark_of), other.entries.map(mark_of), is_before)
  prove log.entries.map(entry => entry.judgment.stage)
    == other.entries.map(entry => entry.judgment.stage)
  decay.best_is_unique(
    log.entries.map(entry => entry.doubt is none),
    other.entries.map(entry => entry.doubt is none),
  )
}

proof fn has_all_of(db: State, log: History, other_db: State, other: History) {
  require is_true_history(db, log), is_true_history(other_db, other), log.id == other.id
  require identical(db.ratings.contents(), other_db.ratings.contents())
  require identical(db.standing.contents(), other_db.standing.contents())
  require identical(db.names.contents(), other_db.names.contents())
  claim every entry in other.entries {
    any twin in log.entries { mark_of(twin) == mark_of(entry) }
  }

  prove every entry in other.entries {
    any twin in log.entries { mark_of(twin) == mark_of(entry) }
  } by {
    prove identical(db.ratings.row((log.id, entry.id)), other_db.ratings.row((log.id, entry.id)))
    prove every field_id: Text {
      db.repeats((log.id, entry.id), field_id) == other_db.repeats((log.id, entry.id), field_id)
    }
  }
}

// A rating's date, its place within that day, its id and its class.
type Mark = (time.Date, Text, Text, Stage)

spec fn mark_of(entry: Entry) -> Mark {
  (entry.judgment.date, entry.first_id else entry.id, entry.id, entry.judgment.stage)
}

spec fn is_before(a: Mark, b: Mark) -> Bool { (a.0, a.1, a.2) < (b.0, b.1, b.2) }

// In `as_if`, the rating `slip_id` was given the right class at once. In `db`, it was corrected to
// that class by `new_id`, as `State.rules` requires. The two keep the ratings in the same places.
pub proof fn correcting_is_as_if_first(
  db: State,
  log: History,
  as_if: State,
  other: History,
  slip_id: Text,
  new_id: Text,
) {
  require is_true_history(db, log), is_true_history(as_if, other), log.id == other.id
  require has_one_in_each_place(log.entries), has_one_in_each_place(other.entries)
  require db.counts((log.id, new_id)), not db.stands((log.id, slip_id))
  require as_if.counts((log.id, slip_id)), not as_if.stands((log.id, new_id))
  require maker_of(db, log.id, new_id) == maker_of(as_if, log.id, slip_id)
  require saved_spot(db, log.id, new_id) == saved_spot(as_if, log.id, slip_id)
  require every id: Text {
    if id != slip_id and id != new_id {
      db.stands((log.id, id)) == as_if.stands((log.id, id))
        and maker_of(db, log.id, id) == maker_of(as_if, log.id, id)
        and saved_spot(db, log.id, id) == saved_spot(as_if, log.id, id)
    }
  }

  claim log.entries.map(spot_of) == other.entries.map(spot_of)
  claim log.entries.map(entry => entry.doubt is none)
    == other.entries.map(entry => entry.doubt is none)

  repeats_remain(db, as_if, log.id, new_id, slip_id)
  repeats_remain(as_if, db, log.id, slip_id, new_id)
  prove every entry in log.entries {
    any twin in other.entries { spot_of(twin) == spot_of(entry) }
  } by {
    has_spot(as_if, other, if entry.id == new_id { slip_id } else { entry.id })
  }

  prove every entry in other.entries {
    any twin in log.entries { spot_of(twin) == spot_of(entry) }
  } by {
    has_spot(db, log, if entry.id == slip_id { new_id } else { entry.id })
  }

  same_members_sorted(log.entries.map(spot_of), other.entries.map(spot_of), is_earlier)
  prove log.entries.map(entry => entry.judgment.stage)
    == other.entries.map(entry => entry.judgment.stage)
  decay.best_is_unique(
    log.entries.map(entry => entry.doubt is none),
    other.entries.map(entry => entry.doubt is none),
  )
}

// In `db`, a rating was entered from paper as `late_id`. In `as_if`, it was saved as `timely_id` at
// the end of its day. Either way it follows that day's other ratings, so the two keep the same
// ones.
pub proof fn paper_is_as_if_on_the_day(
  db: State,
  log: History,
  as_if: State,
  other: History,
  late_id: Text,
  timely_id: Text,
) {
  require is_true_history(db, log), is_true_history(as_if, other), log.id == other.id
  require has_one_in_each_place(log.entries), has_one_in_each_place(other.entries)
  require db.counts((log.id, late_id)), not db.stands((log.id, timely_id))
  require as_if.counts((log.id, timely_id)), not as_if.stands((log.id, late_id))
  require maker_of(db, log.id, late_id) == maker_of(as_if, log.id, timely_id)
  require saved_spot(db, log.id, late_id).map(spot => (spot.0, spot.2))
    == saved_spot(as_if, log.id, timely_id).map(spot => (spot.0, spot.2))
  require ends_its_day(log.entries, late_id), ends_its_day(other.entries, timely_id)
  require every id: Text {
    if id != late_id and id != timely_id {
      db.stands((log.id, id)) == as_if.stands((log.id, id))
        and maker_of(db, log.id, id) == maker_of(as_if, log.id, id)
        and saved_spot(db, log.id, id) == saved_spot(as_if, log.id, id)
    }
  }

  claim log.entries.map(entry => turn_of(entry, late_id))
    == other.entries.map(entry => turn_of(entry, timely_id))
  claim log.entries.map(entry => entry.doubt is none)
    == other.entries.map(entry => entry.doubt is none)

  repeats_remain(db, as_if, log.id, late_id, timely_id)
  repeats_remain(as_if, db, log.id, timely_id, late_id)
  prove every entry in log.entries {
    any twin in other.entries { turn_of(twin, timely_id) == turn_of(entry, late_id) }
  } by {
    has_spot(as_if, other, if entry.id == late_id { timely_id } else { entry.id })
  }

  prove every entry in other.entries {
    any twin in log.entries { turn_of(twin, late_id) == turn_of(entry, timely_id) }
  } by {
    has_spot(db, log, if entry.id == timely_id { late_id } else { entry.id })
  }

  turns_are_sorted(log.entries, late_id)
  turns_are_sorted(other.entries, timely_id)
  same_members_sorted(
    log.entries.map(entry => turn_of(entry, late_id)),
    other.entries.map(entry => turn_of(entry, timely_id)),
    comes_first,
  )
  prove log.entries.map(entry => entry.judgment.stage)
    == other.entries.map(entry => entry.judgment.stage)
  decay.best_is_unique(
    log.entries.map(entry => entry.doubt is none),
    other.entries.map(entry => entry.doubt is none),
  )
}

// Whether a rating is from the field, and its observer's present name.
spec fn maker_of(db: State, log_id: Int, id: Text) -> (Bool, Text)? {
  stored = db.ratings.row((log_id, id)) else return none
  match state.inside(stored).source {
    :imported(observer) => (false, observer)
    :blind | :sighted => (true, db.names.row(stored.owner) else "")
  }
}

// A repeat is still one if a rating is swapped for another with the same maker, date and class.
proof fn repeats_remain(db: State, as_if: State, log_id: Int, one_id: Text, other_id: Text) {
  require db.stands((log_id, one_id)), not db.stands((log_id, other_id))
  require as_if.stands((log_id, other_id)), not as_if.stands((log_id, one_id))
  require maker_of(db, log_id, one_id) == maker_of(as_if, log_id, other_id)
  require saved_spot(db, log_id, one_id).map(spot => (spot.0, spot.2))
    == saved_spot(as_if, log_id, other_id).map(spot => (spot.0, spot.2))
  require every id: Text {
    if id != one_id and id != other_id {
      db.stands((log_id, id)) == as_if.stands((log_id, id))
        and maker_of(db, log_id, id) == maker_of(as_if, log_id, id)
        and saved_spot(db, log_id, id) == saved_spot(as_if, log_id, id)
    }
  }

  claim every id: Text {
    if id != one_id and id != other_id and db.is_repeat((log_id, id)) {
      as_if.is_repeat((log_id, id))
    }
  }

  prove every id: Text {
    every field_id: Text {
      if id != one_id and id != other_id and db.repeats((log_id, id), field_id) {
        as_if.is_repeat((log_id, id))
      }
    }
  } by {
    if id != one_id and id != other_id and db.repeats((log_id, id), field_id) {
      repeat_remains(
        db,
        as_if,
        (log_id, id),
        field_id,
        if field_id == one_id { other_id } else { field_id },
      )
    }
  }
}

proof fn repeat_remains(db: State, as_if: State, key: RatingKey, field_id: Text, twin_id: Text) {
  require db.repeats(key, field_id), as_if.stands((key.0, twin_id))
  require maker_of(db, key.0, key.1) == maker_of(as_if, key.0, key.1)
  require saved_spot(db, key.0, key.1) == saved_spot(as_if, key.0, key.1)
  require maker_of(db, key.0, field_id) == maker_of(as_if, key.0, twin_id)
  require saved_spot(db, key.0, field_id).map(spot => (spot.0, spot.2))
    == saved_spot(as_if, key.0, twin_id).map(spot => (spot.0, spot.2))
  claim as_if.is_repeat(key)

  prove as_if.repeats(key, twin_id)
}

// Whether the rating with this id has a later place than every other of its day.
spec fn ends_its_day(entries: [Entry], id: Text) -> Bool {
  every last in entries {
    every entry in entries {
      if last.id == id and entry.id != id and entry.judgment.date == last.judgment.date {
        spot_of(entry).1 < spot_of(last).1
      }
    }
  }
}

// A Spot that says only of the rating from paper that it ends its day, and not which id it has.
type Turn = (time.Date, Bool, Text, Stage)

spec fn turn_of(entry: Entry, paper_id: Text) -> Turn {
  (date, place, stage) = spot_of(entry)
  if entry.id == paper_id { (date, true, "", stage) } else { (date, false, place, stage) }
}

spec fn comes_first(a: Turn, b: Turn) -> Bool { (a.0, a.1, a.2) < (b.0, b.1, b.2) }

proof fn turns_are_sorted(entries: [Entry], paper_id: Text) {
  require is_oldest_first(entries), has_one_in_each_place(entries), ends_its_day(entries, paper_id)
  require every a in entries {
    every b in entries { a.id != b.id or spot_of(a) == spot_of(b) }
  }

  claim entries.map(entry => turn_of(entry, paper_id)).strictly_sorted(comes_first)
}

proof fn has_spot(db: State, log: History, id: Text) {
  require is_true_history(db, log), db.counts((log.id, id))
  claim any entry in log.entries {
    entry.id == id and some(spot_of(entry)) == saved_spot(db, log.id, id)
  }
}

// A rating's date, its place within that day and its class.
type Spot = (time.Date, Text, Stage)

spec fn spot_of(entry: Entry) -> Spot {
  (entry.judgment.date, entry.first_id else entry.id, entry.judgment.stage)
}

spec fn saved_spot(db: State, log_id: Int, id: Text) -> Spot? {
  stored = db.ratings.row((log_id, id)) else return none
  rating = state.inside(stored)
  (rating.date, rating.correction?.first_id else id, rating.stage)
}

spec fn is_earlier(a: Spot, b: Spot) -> Bool { (a.0, a.1) < (b.0, b.1) }

spec fn has_one_in_each_place(entries: [Entry]) -> Bool {
  every later in 0..entries.size {
    every earlier in 0..later { spot_of(entries[earlier]).1 != spot_of(entries[later]).1 }
  }
}
