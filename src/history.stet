// Works out a log's history for the plot leader. What's set aside is worked out afresh each time
// and never saved, so a new rating can bring an older one back.
part history_proof

import time
import server/backend { Staff }
import ../share/histories { Doubt, Entry, History, Judgment, Origin, Verdict }
import ../share/stages { Stage }
import ./access { Filed }
import ./account
import ./decay
import ./roles { Role }
import ./state { RatingKey, State, TaggedLog }

// A large plot's histories don't all fit in a request's memory, so take them one at a time.
pub fn of_log(db: State, staff: Staff, id: Int) -> History {
  claim if staff.role >= Role.leader.rank() { succeeds == (db.logs.row(id) is not none) }
  claim if succeeds { result.id == id and is_true_history(db, result) }
  claim if succeeds { counts_none_twice(result.entries) }

  work_out(db, staff, id, access.any_log(db, staff, id))
}

fn work_out(db: State, staff: Staff, id: Int, log: TaggedLog) -> History {
  claim if succeeds { result.id == id and is_true_history(db, result) }

  var standing = List<Entry>(), withdrawn = List<Entry>()
  on_file = access.ratings_of(db, staff, id)
  for at, filed in on_file {
    invariant every one in standing { db.stands((id, one.id)) and is_true_entry(db, id, one) }
    invariant every one in withdrawn { not db.stands((id, one.id)) and is_true_entry(db, id, one) }
    invariant every i in 0..at {
      has_id(standing, on_file[i].id) or has_id(withdrawn, on_file[i].id)
    }

    invariant is_as_saved(standing) and is_as_saved(withdrawn)
    invariant every i in at..on_file.size {
      every one in standing { one.id < on_file[i].id }
    }

    invariant every i in at..on_file.size {
      every one in withdrawn { one.id < on_file[i].id }
    }

    var entry = entry_for(db, filed)
    entry.verdict = verdict_on(db, staff, (id, filed.id), on_file)
    if access.reworded_note(db, staff, (id, filed.id)) is some(note) and note != entry.note {
      (entry.note, entry.first_note) = (note, filed.rating.note)
    }

    if filed.is_withdrawn { withdrawn.push(entry) } else { standing.push(entry) }
  }

  proof twins_are_repeats(db, id, standing)
  repeats = remove_repeats(edit standing)
  entries = judged(standing)
  proof judging_changes_no_rating(db, id, standing, entries)
  History {
    id,
    details: log.details,
    is_retired: log.is_retired,
    is_wanted: db.wanted.get(id) is some(visit) and visit.answer is none,
    entries,
    repeats,
    withdrawn,
  }
}

fn remove_repeats(edit entries: List<Entry>) -> List<Entry> {
  claim every entry in result {
    (old entries).has(entry) and has_field_twin(old entries, entry)
  }

  claim every entry in entries {
    (old entries).has(entry) and not has_field_twin(old entries, entry)
  }

  claim every entry in old entries { has_id(result, entry.id) or has_id(entries, entry.id) }
  claim if is_as_saved(old entries) { is_as_saved(result) and is_as_saved(entries) }

  from_field = entries.filter(entry => entry.origin is not :imported).map(entry => entry.judgment)
  repeats = entries.filter(entry => repeats_any(entry, from_field))
  entries.retain(entry => not repeats_any(entry, from_field))
  repeats
}

fn repeats_any(entry: Entry, from_field: [Judgment]) -> Bool {
  entry.origin is :imported and from_field.any(made => made.is_same_as(entry.judgment))
}

fn entry_for(db: State, filed: Filed) -> Entry {
  rating = filed.rating
  (origin, observer) = match rating.source {
    :blind => (Origin.blind, account.name_of(db, filed.entered_by))
    :sighted => (Origin.sighted, account.name_of(db, filed.entered_by))
    :imported(name) => (Origin.imported, Text(name))
  }

  judgment = Judgment { date: rating.date, stage: rating.stage, observer }
  Entry {
    id: filed.id,
    judgment,
    note: rating.note,
    first_id: rating.correction?.first_id,
    corrected_on: rating.correction?.made_on,
    sheet_entered_on: rating.paper?.entered_on,
    origin,
  }
}

fn verdict_on(db: State, staff: Staff, key: RatingKey, on_file: [Filed]) -> Verdict? {
  (reviewer_id, review) = try access.review_of(db, staff, key)
  reviewer = account.name_of(db, reviewer_id)
  blamed = review.blamed_id.map(id => {
    filed = on_file.first_where(it => it.id == id) else panic("no rating is ever erased")
    entry_for(db, filed).judgment
  })

  Verdict { finding: review.finding, blamed, note: review.note, date: review.date, reviewer }
}

// Sorts ratings by date, and gives a doubt to each that's set aside. Those of one day go in the
// order that they were saved, with a correction in the place of what it corrects.
pub fn judged(as_saved: [Entry]) -> List<Entry> {
  // No rating is lost or repeated, and each keeps its own id, note and review.
  claim is_permutation(result.map(without_doubt), as_saved.map(without_doubt))
  claim every entry in as_saved { has_id(result, entry.id) }

  claim every i in 1..result.size { result[i - 1].judgment.date <= result[i].judgment.date }
  claim if is_as_saved(as_saved) { is_oldest_first(result) }
  claim keeps_the_best(result) and has_true_rivals(result)

  // However the ratings arrive, a log is never shown as fresher on a later date.
  claim every a in result {
    every b in result {
      if a.doubt is none and b.doubt is none and a.judgment.date < b.judgment.date {
        a.judgment.stage <= b.judgment.stage
      }
    }
  }

  entries = as_saved.sorted_by(entry => (entry.judgment.date, entry.place()))
  stages: List<Stage> = entries.map(entry => entry.judgment.stage)
  kept = decay.choose_kept(stages)
  marked = with_doubts(entries, stages, kept)
  proof permutation_map(entries, as_saved, without_doubt)
  prove every later in 0..entries.size {
    every earlier in 0..later {
      (a, b) = (entries[earlier], entries[later])
      a.judgment.date < b.judgment.date
        or (a.judgment.date == b.judgment.date and a.place() < b.place())
        or (a.judgment.date == b.judgment.date
          and a.place() == b.place()
          and appears_before(as_saved, a, b))
    }
  }

  prove if is_as_saved(as_saved) { is_oldest_first(entries) }
  prove every i in 0..marked.size {
    marked[i].id == entries[i].id
      and marked[i].first_id == entries[i].first_id
      and marked[i].judgment == entries[i].judgment
  }

  prove marked.map(without_doubt) == entries.map(without_doubt)
  prove marked.map(entry => entry.judgment.stage) == stages
  prove marked.map(entry => entry.doubt is none) == kept
  marked
}

fn with_doubts(entries: [Entry], stages: [Stage], kept: [Bool]) -> List<Entry> {
  claim result.size == entries.size
  claim every i in 0..result.size {
    without_doubt(result[i]) == without_doubt(entries[i]) and (result[i].doubt is none) == kept[i]
  }

  claim every i in 0..result.size {
    if result[i].doubt is some(doubt) {
      any rival in 0..entries.size {
        kept[rival]
          and decay.contradict(stages, i, rival)
          and doubt.rival_id == entries[rival].id
          and doubt.rival == entries[rival].judgment
      }
    }
  }

  ties = decay.could_be_kept(stages)
  List.filled_by(entries.size, i => {
    if kept[i] { return Entry { ..entries[i], doubt: none } }
    rival = decay.rival_of(stages, kept, i) else panic("a rating with no rival would be kept")
    doubt = Doubt { rival_id: entries[rival].id, rival: entries[rival].judgment, is_tie: ties[i] }
    Entry { ..entries[i], doubt }
  })
}

// ## What a history has to be

// Whether a history has each of its log's saved ratings once, and keeps the best of those that
// count.
pub spec fn is_true_history(db: State, log: History) -> Bool {
  (every entry in log.entries {
    db.counts((log.id, entry.id)) and is_true_entry(db, log.id, entry)
  })
    and (every entry in log.repeats {
      db.is_repeat((log.id, entry.id)) and is_true_entry(db, log.id, entry)
    })
    and (every entry in log.withdrawn {
      not db.stands((log.id, entry.id)) and is_true_entry(db, log.id, entry)
    })
    and (every rating_id: Text {
      if db.ratings.row((log.id, rating_id)) is not none {
        has_id(log.entries, rating_id)
          or has_id(log.repeats, rating_id)
          or has_id(log.withdrawn, rating_id)
      }
    })
    and is_oldest_first(log.entries)
    and is_as_saved(log.repeats)
    and is_as_saved(log.withdrawn)
    and keeps_the_best(log.entries)
    and has_true_rivals(log.entries)
}

// Whether an entry shows the rating and the review that are saved under its id.
spec fn is_true_entry(db: State, log_id: Int, entry: Entry) -> Bool {
  stored = db.ratings.row((log_id, entry.id)) else return false
  rating = state.inside(stored)
  is_credited = match rating.source {
    :blind =>
      entry.origin is :blind and entry.judgment.observer == (db.names.row(stored.owner) else "")
    :sighted =>
      entry.origin is :sighted and entry.judgment.observer == (db.names.row(stored.owner) else "")
    :imported(name) => entry.origin is :imported and entry.judgment.observer == name
  }

  has_review = if db.reviews.row((log_id, entry.id)) is some(filed) {
    review = state.inside(filed)
    entry.verdict is some(verdict)
      and verdict.finding == review.finding
      and verdict.note == review.note
      and verdict.date == review.date
      and verdict.reviewer == (db.names.row(filed.owner) else "")
  } else {
    entry.verdict is none
  }

  entry.judgment.date == rating.date
    and entry.judgment.stage == rating.stage
    and db.note_on((log_id, entry.id)) == some(entry.note)
    and (entry.first_note else entry.note) == rating.note
    and entry.first_id == rating.correction?.first_id
    and entry.corrected_on == rating.correction?.made_on
    and entry.sheet_entered_on == rating.paper?.entered_on
    and is_credited
    and has_review
}

// Whether nobody's rating, on one day and with one class, is both from the field and imported.
spec fn counts_none_twice(entries: [Entry]) -> Bool {
  every made in entries {
    every copied in entries {
      if made.origin is not :imported and copied.origin is :imported {
        made.judgment.date != copied.judgment.date
          or made.judgment.stage != copied.judgment.stage
          or not made.judgment.is_by(copied.judgment.observer)
      }
    }
  }
}

spec fn has_field_twin(entries: [Entry], entry: Entry) -> Bool {
  entry.origin is :imported and any made in entries {
    made.origin is not :imported and made.judgment.is_same_as(entry.judgment)
  }
}

spec fn has_id(entries: [Entry], id: Str) -> Bool {
  any entry in entries { entry.id == id }
}

// Ids sort in the order that ratings were saved.
spec fn is_as_saved(entries: [Entry]) -> Bool {
  every later in 0..entries.size {
    every earlier in 0..later { entries[earlier].id < entries[later].id }
  }
}

spec fn is_oldest_first(entries: [Entry]) -> Bool {
  every later in 0..entries.size {
    every earlier in 0..later {
      (a, b) = (entries[earlier], entries[later])
      (a.judgment.date, a.first_id else a.id, a.id) < (b.judgment.date, b.first_id else b.id, b.id)
    }
  }
}

spec fn without_doubt(entry: Entry) -> Entry { Entry { ..entry, doubt: none } }

// Whether those with no doubt never fall, even within a day, and no other such choice is better.
spec fn keeps_the_best(entries: [Entry]) -> Bool {
  stages = entries.map(entry => entry.judgment.stage)
  kept = entries.map(entry => entry.doubt is none)
  decay.never_falls(stages, kept) and every other: [Bool] {
    if decay.never_falls(stages, other) { decay.is_as_good(kept, other) }
  }
}

// Whether each doubt's other side is a kept rating that contradicts it, so that nobody is blamed
// for a disagreement that they had no part in.
spec fn has_true_rivals(entries: [Entry]) -> Bool {
  stages = entries.map(entry => entry.judgment.stage)
  every i in 0..entries.size {
    if entries[i].doubt is some(doubt) {
      any rival in 0..entries.size {
        entries[rival].doubt is none
          and decay.contradict(stages, i, rival)
          and doubt.rival_id == entries[rival].id
          and doubt.rival == entries[rival].judgment
      }
    }
  }
}
