// What the crew sees and does in the field. Nothing here reads any rating but the caller's own from
// this year.
part paper

import calls { Seen }
import time
import extra/text_order
import server/backend { Now, ServerZone, Tx, User }
import server/private_rows { Private }
import ../share/plot { LogDetails, Note, Tag, tag_key }
import ../share/sheet_limit { max_sheet_ratings, too_many_ratings }
import ../share/stages { Stage }
import ./access
import ./roles
import ./state {
  Correction, Look, Paper, PaperSheet, Rating, RatingKey, SheetKey, Source, State, TaggedLog, Visit,
  max_field_ratings_a_year,
}
import ./today { Today }

pub data OwnRating { stage: Stage, date: time.Date, note: Note }

// A person's line for one log on this year's sheet. The page sends it back with a rating, so that
// one from a screen that's out of date isn't saved unawares.
pub data Line { log_id: Int, tag: Tag, year: Int, rating: OwnRating? }

// `is_wanted` means that the leader has asked for a visit, and this person's would be a fresh look.
pub data FieldLog { key id: Int, details: LogDetails, line: Line, is_wanted: Bool }
pub data Sheet { year: Int, logs: List<FieldLog> }

// Gives the logs in the order of their tags.
export query sheet(user: User, db: State, now: Now, zone: ServerZone) -> Sheet {
  // A printout may leave off a log whose line has a rating.
  claim if succeeds {
    every log in result.logs {
      if log.line.rating is not none { db.is_rated_in(log.id, zone.to_local(now).date.year) }
    }
  }

  today = Today(now, zone)
  prove every id: Int {
    if db.standing.row((user.id, today.year(), id)) is some(rating_id)
        and access.own_rating(db, user, today, id) is not none {
      db.counts((id, rating_id))
    }
  }

  var logs = access.surveyed_logs(db, user).map(((id, log)) => {
    line = line_for(db, user, today, id, log)
    FieldLog {
      id,
      details: log.details,
      line,
      is_wanted: line.rating is none and db.wanted.get(id)?.waits_for((user.id, line.year)) == true,
    }
  })

  text_order.sort_by(edit logs, log => log.details.tag)
  Sheet { year: today.year(), logs }
}

fn line_for(db: State, user: User, today: Today, log_id: Int, log: TaggedLog) -> Line {
  own = access.own_rating(db, user, today, log_id)
  rating = own.map(it => OwnRating { stage: it.stage, date: it.date, note: it.note })
  Line { log_id, tag: log.details.tag, year: today.year(), rating }
}

// If the caller has already given the log another class this year, that rating stays on record as
// withdrawn, and this one takes its date and place. If they gave it the same class, only the note
// changes.
export mutation rate(
  user: User,
  edit db: State,
  edit tx: Tx,
  now: Now,
  zone: ServerZone,
  seen: Seen<Line>,
  stage: Stage,
  note: Note,
) {
  spec date = zone.to_local(now).date
  spec log_id = seen.value.log_id
  claim succeeds == is_current(old db, user, Today(now, zone), seen.value)
  claim db.standing.differs_only_at(old db.standing, (user.id, date.year, log_id))

  // The caller then stands by what they sent. It's dated today, unless they already had a rating.
  claim if succeeds {
    db.standing.row((user.id, date.year, log_id)) is some(standing_id)
      and db.ratings.row((log_id, standing_id)) is some(stored)
      and is_theirs(stored, user, date.year)
      and is_theirs(db.reworded.row((log_id, standing_id)) else stored, user, date.year)
      and state.inside(stored).stage == stage
      and state.inside(stored).date == (seen.value.rating?.date else date)
      and db.note_on((log_id, standing_id)) == note
  }

  // Only a new class can change what's kept, which these three tables decide.
  claim if seen.value.rating?.stage == stage {
    identical(db.ratings, old db.ratings)
      and identical(db.standing, old db.standing)
      and identical(db.names, old db.names)
  }

  // A refusal changes nothing, and no other log's ratings or notes are touched.
  claim if fails { identical(db, old db) }
  claim every key: RatingKey {
    if key.0 != log_id {
      identical(db.ratings.row(key), (old db).ratings.row(key))
        and identical(db.reworded.row(key), (old db).reworded.row(key))
    }
  }

  // Nor are anyone else's.
  claim every key: RatingKey {
    (identical(db.ratings.row(key), (old db).ratings.row(key))
        and identical(db.reworded.row(key), (old db).reworded.row(key)))
      or (db.ratings.row(key)?.owner == user.id
        and ((old db).ratings.row(key) is not some(was) or was.owner == user.id))
  }

  // Whatever is added is of that log, and records the plot's date.
  claim every key: RatingKey {
    if (old db).ratings.row(key) is none and db.ratings.row(key) is some(stored) {
      key.0 == log_id and state.inside(stored).made_on() == date
    }
  }

  today = Today(now, zone)
  line = unchanged_line(db, user, today, seen)
  if line.rating?.stage == stage {
    reword(edit db, user, today, line.log_id, note)
  } else {
    rating = new_rating(db, user, today, line.log_id, stage, note)
    stand_by(edit db, edit tx, user, line.log_id, rating)
    if line.rating is none { answer_visit(edit db, (user.id, line.year), line.log_id) }
  }
}

fn new_rating(
  db: State,
  user: User,
  today: Today,
  log_id: Int,
  stage: Stage,
  note: Note,
) -> Rating {
  spec own = access.own_rating(db, user, today, log_id)
  claim result.stage == stage and result.note == note and result.is_from_field()
  claim result.date == (own?.date else today.date) and result.date.year == today.date.year

  rating = Rating { stage, date: today.date, note, source: source_for(user) }
  id = db.standing.get((user.id, today.year(), log_id)) else return rating
  corrected = access.own_rating(db, user, today, log_id) else panic("they stand by it")
  first_id = corrected.correction?.first_id else id
  Rating {
    ..rating,
    date: corrected.date,
    correction: Correction { first_id, made_on: today.date },
    paper: corrected.paper,
  }
}

fn source_for(user: User) -> Source {
  if roles.is_leader(user.role) { :sighted } else { :blind }
}

fn stand_by(edit db: State, edit tx: Tx, user: User, log_id: Int, rating: Rating) {
  claim db.standing.row((user.id, rating.date.year, log_id)) is some(new_id)
    and db.ratings.differs_only_at(old db.ratings, (log_id, new_id))
    and db.ratings.row((log_id, new_id)) is some(stored)
    and state.inside(stored) == rating
    and stored.owner == user.id
    and db.reworded.row((log_id, new_id)) is none
  claim every other: Int {
    db.count_saved(user.id, rating.date.year, other)
      == (old db).count_saved(user.id, rating.date.year, other)
        + Int(other == log_id and rating.is_from_field())
  }

  id = tx.new_id()
  if db.reworded.has((log_id, id)) { panic("a new id isn't in use") }
  db.ratings.insert((log_id, id), Private(user.id, rating))
  db.standing.put((user.id, rating.date.year, log_id), id)
}

fn answer_visit(edit db: State, look: Look, log_id: Int) {
  if db.wanted.get(log_id) is some(visit) and visit.waits_for(look) {
    db.wanted.put(log_id, Visit { ..visit, answer: look })
  }
}

fn reword(edit db: State, user: User, today: Today, log_id: Int, note: Note) {
  claim db.standing.row((user.id, today.date.year, log_id)) is some(standing_id)
    and db.ratings.row((log_id, standing_id)) is some(stored)
    and is_theirs(stored, user, today.date.year)
    and is_theirs(db.reworded.row((log_id, standing_id)) else stored, user, today.date.year)
    and db.note_on((log_id, standing_id)) == note

  rating = access.own_rating(db, user, today, log_id) else panic("it's on their line")
  id = db.standing.get((user.id, today.year(), log_id)) else panic("they stand by it")
  if rating.note != note {
    db.reworded.put((log_id, id), Private(user.id, Rating { ..rating, note }))
  }
}

// This is for a rating that was given to the wrong log, or for someone who has looked again and
// will rate it afresh. A visit that it answered is wanted again.
export mutation withdraw(user: User, edit db: State, now: Now, zone: ServerZone, seen: Seen<Line>) {
  spec key = (user.id, zone.to_local(now).date.year, seen.value.log_id)
  claim succeeds == is_current(old db, user, Today(now, zone), seen.value)
  claim db.standing.differs_only_at(old db.standing, key)
  claim if succeeds { db.standing.row(key) is none }

  line = unchanged_line(db, user, Today(now, zone), seen)
  take_back(edit db, (user.id, line.year), line.log_id)
}

fn take_back(edit db: State, look: Look, log_id: Int) {
  db.standing.remove((look.0, look.1, log_id))
  if db.wanted.get(log_id) is some(visit) and visit.answer == look {
    db.wanted.put(log_id, Visit { ..visit, answer: none })
  }
}

fn unchanged_line(db: State, user: User, today: Today, seen: Seen<Line>) -> Line {
  if seen.value.year != today.year() {
    fail calls.invalid(
      "That sheet was for {seen.value.year}. Only ratings for {today.year()} can be changed now."
    )
  }

  id = seen.value.log_id
  line = line_for(db, user, today, id, access.surveyed_log(db, user, id))
  seen.check_unchanged(line)
  line
}

// Whether a line is of a log in the survey, and is just what the user's sheet would show now.
spec fn is_current(db: State, user: User, today: Today, line: Line) -> Bool {
  db.logs.row(line.log_id) is some(log)
    and not log.is_retired
    and line == line_for(db, user, today, line.log_id, log)
}

spec fn is_theirs(stored: Private<Rating>, user: User, year: Int) -> Bool {
  rating = state.inside(stored)
  stored.owner == user.id and rating.is_from_field() and rating.date.year == year
}
