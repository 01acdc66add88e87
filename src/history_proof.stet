// What decides which ratings are kept, and so why a review can't, and why a correction or a late
// sheet does just what it would have done in the first place. None of this runs.
part of history

// ## Steps in working out a history

// A log's ratings that haven't been withdrawn are enough to tell which of them are repeats.
proof fn twins_are_repeats(db: State, log_id: Int, entries: [Entry]) {
  require every entry in entries {
    db.stands((log_id, entry.id)) and is_true_entry(db, log_id, entry)
  }

  require every id: Text {
    if db.stands((log_id, id)) { has_id(entries, id) }
  }

  claim every entry in entries {
    has_field_twin(entries, entry) == db.is_repeat((log_id, entry.id))
  }
}

proof fn judging_changes_no_rating(db: State, log_id: Int, as_saved: [Entry], entries: [Entry]) {
  require every entry in as_saved {
    db.counts((log_id, entry.id)) and is_true_entry(db, log_id, entry)
  }

  require is_permutation(entries.map(without_doubt), as_saved.map(without_doubt))
  claim every entry in entries {
    db.counts((log_id, entry.id)) and is_true_entry(db, log_id, entry)
  }
}

// ## Three changes that leave the same ratings kept

// Two states with the same ratings and names, and the same ratings withdrawn, keep the same ones.
// Their reviews and visits may differ in any way.
pub proof fn only_ratings_decide(db: State, log: History, other_db: State, other: History) {
  require is_true_history(db, log), is_true_history(other_db, other), log.id == other.id
  require has_same_ratings(db, other_db)
  claim log.entries.map(entry => entry.id) == other.entries.map(entry => entry.id)
  claim kept_of(log) == kept_of(other)

  has_all_of(db, log, other_db, other)
  has_all_of(other_db, other, db, log)
  same_spots_keep_the_same(
    log,
    log.entries.map(spot_with_id),
    other,
    other.entries.map(spot_with_id),
  )
}

// In `as_if`, the rating `slip_id` was given the right class at once. In `db`, it was corrected to
// that class by `new_id`, as `State.rules` requires. The two keep the ratings in the same places.
pub proof fn correcting_is_as_if_first(
  db: State,
  log: History,
  as_if: State,
  other: History,
  slip_id: Text,
  new_id: Text,
) {
  require is_true_history(db, log), is_true_history(as_if, other), log.id == other.id
  require has_one_in_each_place(log.entries), has_one_in_each_place(other.entries)
  require is_swap(db, as_if, log.id, new_id, slip_id)
  require db.counts((log.id, new_id)), as_if.counts((log.id, slip_id))
  require saved_spot(db, log.id, new_id) == saved_spot(as_if, log.id, slip_id)
  claim log.entries.map(spot_of) == other.entries.map(spot_of)
  claim kept_of(log) == kept_of(other)

  repeats_remain(db, as_if, log.id, new_id, slip_id)
  repeats_remain(as_if, db, log.id, slip_id, new_id)
  prove every entry in log.entries {
    any twin in other.entries { spot_of(twin) == spot_of(entry) }
  } by {
    has_spot(as_if, other, if entry.id == new_id { slip_id } else { entry.id })
  }

  prove every entry in other.entries {
    any twin in log.entries { spot_of(twin) == spot_of(entry) }
  } by {
    has_spot(db, log, if entry.id == slip_id { new_id } else { entry.id })
  }

  same_spots_keep_the_same(log, log.entries.map(spot_of), other, other.entries.map(spot_of))
}

// In `db`, a rating was entered from paper as `late_id`. In `as_if`, it was saved as `timely_id` at
// the end of its day. Either way it follows that day's other ratings, so the two keep the same
// ones.
pub proof fn paper_is_as_if_on_the_day(
  db: State,
  log: History,
  as_if: State,
  other: History,
  late_id: Text,
  timely_id: Text,
) {
  require is_true_history(db, log), is_true_history(as_if, other), log.id == other.id
  require has_one_in_each_place(log.entries), has_one_in_each_place(other.entries)
  require is_swap(db, as_if, log.id, late_id, timely_id)
  require db.counts((log.id, late_id)), as_if.counts((log.id, timely_id))
  require ends_its_day(log.entries, late_id), ends_its_day(other.entries, timely_id)

  spec spots = log.entries.map(entry => spot_with_last(entry, late_id))
  spec other_spots = other.entries.map(entry => spot_with_last(entry, timely_id))
  claim spots == other_spots
  claim kept_of(log) == kept_of(other)

  repeats_remain(db, as_if, log.id, late_id, timely_id)
  repeats_remain(as_if, db, log.id, timely_id, late_id)
  prove every entry in log.entries {
    any twin in other.entries {
      spot_with_last(twin, timely_id) == spot_with_last(entry, late_id)
    }
  } by {
    has_spot(as_if, other, if entry.id == late_id { timely_id } else { entry.id })
  }

  prove every entry in other.entries {
    any twin in log.entries {
      spot_with_last(twin, late_id) == spot_with_last(entry, timely_id)
    }
  } by {
    has_spot(db, log, if entry.id == timely_id { late_id } else { entry.id })
  }

  last_is_in_order(log.entries, late_id)
  last_is_in_order(other.entries, timely_id)
  same_spots_keep_the_same(log, spots, other, other_spots)
}

// ## Where a rating comes in its history

// A rating's class, and where it comes. `place` is the id that orders it within its day. Each of
// the three proofs above fills in just what its two states agree on.
data Spot {
  date: time.Date,
  is_last_of_day: Bool = false,
  place: Text,
  id: Text = "",
  stage: Stage,
}

spec fn is_before(a: Spot, b: Spot) -> Bool {
  (a.date, a.is_last_of_day, a.place, a.id) < (b.date, b.is_last_of_day, b.place, b.id)
}

// This has no id, so a correction has the spot that the same class would have had at first.
spec fn spot_of(entry: Entry) -> Spot {
  Spot {
    date: entry.judgment.date,
    place: entry.first_id else entry.id,
    stage: entry.judgment.stage,
  }
}

spec fn spot_with_id(entry: Entry) -> Spot { Spot { ..spot_of(entry), id: entry.id } }

// Of the rating `last_id`, this says only that it ends its day, and not which place it has.
spec fn spot_with_last(entry: Entry, last_id: Text) -> Spot {
  spot = spot_of(entry)
  if entry.id == last_id { Spot { ..spot, is_last_of_day: true, place: "" } } else { spot }
}

spec fn saved_spot(db: State, log_id: Int, id: Text) -> Spot? {
  stored = db.ratings.row((log_id, id)) else return none
  rating = state.inside(stored)
  Spot { date: rating.date, place: rating.correction?.first_id else id, stage: rating.stage }
}

spec fn has_one_in_each_place(entries: [Entry]) -> Bool {
  every later in 0..entries.size {
    every earlier in 0..later {
      spot_of(entries[earlier]).place != spot_of(entries[later]).place
    }
  }
}

// Whether the rating with this id has a later place than every other of its day.
spec fn ends_its_day(entries: [Entry], id: Text) -> Bool {
  every last in entries {
    every entry in entries {
      if last.id == id and entry.id != id and entry.judgment.date == last.judgment.date {
        spot_of(entry).place < spot_of(last).place
      }
    }
  }
}

spec fn kept_of(log: History) -> [Bool] { log.entries.map(entry => entry.doubt is none) }

// The same spots can only go in one order, and the same classes have only one best choice.
proof fn same_spots_keep_the_same(
  log: History,
  spots: [Spot],
  other: History,
  other_spots: [Spot],
) {
  require keeps_the_best(log.entries), keeps_the_best(other.entries)
  require spots.map(spot => spot.stage) == log.entries.map(entry => entry.judgment.stage)
  require other_spots.map(spot => spot.stage) == other.entries.map(entry => entry.judgment.stage)
  require spots.strictly_sorted(is_before), other_spots.strictly_sorted(is_before)
  require every spot in spots { other_spots.has(spot) }
  require every spot in other_spots { spots.has(spot) }
  claim spots == other_spots and kept_of(log) == kept_of(other)

  same_members_sorted(spots, other_spots, is_before)
  prove log.entries.map(entry => entry.judgment.stage)
    == other.entries.map(entry => entry.judgment.stage)
  decay.best_is_unique(kept_of(log), kept_of(other))
}

proof fn last_is_in_order(entries: [Entry], last_id: Text) {
  require is_oldest_first(entries), has_one_in_each_place(entries), ends_its_day(entries, last_id)
  require every a in entries {
    every b in entries { a.id != b.id or spot_of(a) == spot_of(b) }
  }

  claim entries.map(entry => spot_with_last(entry, last_id)).strictly_sorted(is_before)
}

proof fn has_spot(db: State, log: History, id: Text) {
  require is_true_history(db, log), db.counts((log.id, id))
  claim any entry in log.entries {
    entry.id == id and some(spot_of(entry)) == saved_spot(db, log.id, id)
  }
}

// ## Two states with the same ratings

spec fn has_same_ratings(db: State, other_db: State) -> Bool {
  identical(db.ratings.contents(), other_db.ratings.contents())
    and identical(db.standing.contents(), other_db.standing.contents())
    and identical(db.names.contents(), other_db.names.contents())
}

proof fn has_all_of(db: State, log: History, other_db: State, other: History) {
  require is_true_history(db, log), is_true_history(other_db, other), log.id == other.id
  require has_same_ratings(db, other_db)
  claim every entry in other.entries {
    any twin in log.entries { spot_with_id(twin) == spot_with_id(entry) }
  }

  prove every entry in other.entries {
    any twin in log.entries { spot_with_id(twin) == spot_with_id(entry) }
  } by {
    prove identical(db.ratings.row((log.id, entry.id)), other_db.ratings.row((log.id, entry.id)))
    prove every field_id: Text {
      db.repeats((log.id, entry.id), field_id) == other_db.repeats((log.id, entry.id), field_id)
    }
  }
}

// ## Two states that differ in one rating

// Whether `as_if` has the rating `other_id` where `db` has `one_id`, with the same maker, date and
// class, and every other rating of the log is the same in both.
spec fn is_swap(db: State, as_if: State, log_id: Int, one_id: Text, other_id: Text) -> Bool {
  db.stands((log_id, one_id))
    and not db.stands((log_id, other_id))
    and as_if.stands((log_id, other_id))
    and not as_if.stands((log_id, one_id))
    and is_alike(db, as_if, log_id, one_id, other_id)
    and every id: Text {
      if id != one_id and id != other_id {
        db.stands((log_id, id)) == as_if.stands((log_id, id))
          and maker_of(db, log_id, id) == maker_of(as_if, log_id, id)
          and saved_spot(db, log_id, id) == saved_spot(as_if, log_id, id)
      }
    }
}

// Whether `one_id` in `db` has the maker, date and class of `other_id` in `as_if`.
spec fn is_alike(db: State, as_if: State, log_id: Int, one_id: Text, other_id: Text) -> Bool {
  (one, other) = (saved_spot(db, log_id, one_id), saved_spot(as_if, log_id, other_id))
  maker_of(db, log_id, one_id) == maker_of(as_if, log_id, other_id)
    and one?.date == other?.date
    and one?.stage == other?.stage
}

// Whether a rating is from the field, and its observer's present name.
spec fn maker_of(db: State, log_id: Int, id: Text) -> (Bool, Text)? {
  stored = db.ratings.row((log_id, id)) else return none
  match state.inside(stored).source {
    :imported(observer) => (false, observer)
    :blind | :sighted => (true, db.names.row(stored.owner) else "")
  }
}

// A repeat is still one after a swap.
proof fn repeats_remain(db: State, as_if: State, log_id: Int, one_id: Text, other_id: Text) {
  require is_swap(db, as_if, log_id, one_id, other_id)
  claim every id: Text {
    if id != one_id and id != other_id and db.is_repeat((log_id, id)) {
      as_if.is_repeat((log_id, id))
    }
  }

  prove every id: Text {
    every field_id: Text {
      if id != one_id and id != other_id and db.repeats((log_id, id), field_id) {
        as_if.is_repeat((log_id, id))
      }
    }
  } by {
    if id != one_id and id != other_id and db.repeats((log_id, id), field_id) {
      twin_id = if field_id == one_id { other_id } else { field_id }
      repeat_remains(db, as_if, log_id, id, field_id, twin_id)
    }
  }
}

proof fn repeat_remains(
  db: State,
  as_if: State,
  log_id: Int,
  id: Text,
  field_id: Text,
  twin_id: Text,
) {
  require db.repeats((log_id, id), field_id), as_if.stands((log_id, twin_id))
  require is_alike(db, as_if, log_id, id, id), is_alike(db, as_if, log_id, field_id, twin_id)
  claim as_if.is_repeat((log_id, id))

  prove as_if.repeats((log_id, id), twin_id)
}
