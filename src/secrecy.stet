// Proves that nothing in src/field.stet tells someone about a rating that they may not see, even by
// a count or a refusal. Nothing calls this code. Add a proof here for each new export in that file.
import calls { Seen }
import time
import server/backend { Now, ServerZone, Tx, User }
import server/private_rows { Private }
import ../share/plot { Note }
import ../share/stages { Stage }
import ./access
import ./field { Line, OwnRating, PaperLine }
import ./state { Rating, SheetKey, State }
import ./today { Today }

// Whether two plots agree on all that this user may know in `year`. Their reviews and their other
// ratings may differ in any way, and so may which of those are withdrawn.
pub spec fn look_alike(one: State, other: State, user: User, year: Int) -> Bool {
  identical(one.logs, other.logs)
    and (every log_id: Int {
      request(one, user, year, log_id) == request(other, user, year, log_id)
    })
    and every log_id: Int {
      own(one, user, year, log_id) == own(other, user, year, log_id)
    }
}

// This doesn't call access.stet, or a mistake there would change the rule along with the code.
spec fn own(db: State, user: User, year: Int, log_id: Int) -> OwnRating? {
  id = db.standing.row((user.id, year, log_id)) else return none
  stored = db.ratings.row((log_id, id)) else return none
  rating = if_theirs(stored, user, year) else return none
  latest = if_theirs(db.reworded.row((log_id, id)) else stored, user, year) else return none
  OwnRating { stage: rating.stage, date: rating.date, note: latest.note }
}

spec fn if_theirs(stored: Private<Rating>, user: User, year: Int) -> Rating? {
  rating = state.inside(stored)
  is_theirs = stored.owner == user.id and rating.source is :blind | :sighted
  if is_theirs and rating.date.year == year { rating } else { none }
}

type Request = hidden | open | answered_by_them

// Someone who had already rated a log may not know that the leader then asked for a visit.
spec fn request(db: State, user: User, year: Int, log_id: Int) -> Request {
  visit = db.wanted.row(log_id) else return :hidden
  if visit.earlier.has((user.id, year)) { return :hidden }
  look = visit.answer else return :open
  if look.0 == user.id and look.1 == year { :answered_by_them } else { :hidden }
}

spec fn as_shown(db: State, user: User, today: Today, log_id: Int) -> OwnRating? {
  rating = access.own_rating(db, user, today, log_id)
  rating.map(it => OwnRating { stage: it.stage, date: it.date, note: it.note })
}

pub fn sheet_tells_nothing(
  one: State,
  other: State,
  user: User,
  now: Now,
  zone: ServerZone,
) -> ProofOnly<Bool> fails nothing {
  claim if look_alike(one, other, user, zone.to_local(now).date.year) { result }

  spec year = zone.to_local(now).date.year
  prove if look_alike(one, other, user, year) {
    every log_id: Int {
      (one.wanted.row(log_id)?.waits_for((user.id, year)) == true)
        == (other.wanted.row(log_id)?.waits_for((user.id, year)) == true)
    }
  }

  prove every log_id: Int {
    own(one, user, year, log_id) == as_shown(one, user, Today(now, zone), log_id)
      and own(other, user, year, log_id) == as_shown(other, user, Today(now, zone), log_id)
  }

  first = outcome(() => field.sheet(user, one, now, zone))
  second = outcome(() => field.sheet(user, other, now, zone))
  proof_only(identical(first, second))
}

// The plots still look alike afterward, so no series of calls tells them apart either.
pub fn rating_tells_nothing(
  edit one: State,
  edit other: State,
  edit one_tx: Tx,
  edit other_tx: Tx,
  user: User,
  now: Now,
  zone: ServerZone,
  seen: Seen<Line>,
  stage: Stage,
  note: Note,
) -> ProofOnly<Bool> fails nothing {
  spec year = zone.to_local(now).date.year
  claim if look_alike(old one, old other, user, year) {
    result and look_alike(one, other, user, year)
  }

  first = outcome(() => field.rate(user, edit one, edit one_tx, now, zone, seen, stage, note))
  second = outcome(() => field.rate(user, edit other, edit other_tx, now, zone, seen, stage, note))

  // Each plot's own line is then what was sent, and the others are as they were.
  spec rated_id = seen.value.log_id
  spec sent = OwnRating { stage, date: seen.value.rating?.date else zone.to_local(now).date, note }
  prove if first is :replied(_) { own(one, user, year, rated_id) == some(sent) }
  prove if second is :replied(_) { own(other, user, year, rated_id) == some(sent) }
  prove every log_id: Int {
    if log_id != rated_id or first is :refused(_) {
      own(one, user, year, log_id) == own(old one, user, year, log_id)
    }
  }

  prove every log_id: Int {
    if log_id != rated_id or second is :refused(_) {
      own(other, user, year, log_id) == own(old other, user, year, log_id)
    }
  }

  prove if look_alike(old one, old other, user, year) { identical(first, second) }
  prove if look_alike(old one, old other, user, year) {
    every log_id: Int {
      request(one, user, year, log_id) == request(other, user, year, log_id)
    }
  }

  proof_only(identical(first, second))
}

pub fn withdrawing_tells_nothing(
  edit one: State,
  edit other: State,
  user: User,
  now: Now,
  zone: ServerZone,
  seen: Seen<Line>,
) -> ProofOnly<Bool> fails nothing {
  spec year = zone.to_local(now).date.year
  claim if look_alike(old one, old other, user, year) {
    result and look_alike(one, other, user, year)
  }

  first = outcome(() => field.withdraw(user, edit one, now, zone, seen))
  second = outcome(() => field.withdraw(user, edit other, now, zone, seen))
  proof_only(identical(first, second))
}

// A rating isn't copied to anywhere that others can see. All that they may notice is that a visit
// is no longer wanted, and that's the same whatever was found.
pub fn others_learn_nothing(
  edit one: State,
  edit other: State,
  edit one_tx: Tx,
  edit other_tx: Tx,
  observer: User,
  outsider: User,
  now: Now,
  zone: ServerZone,
  seen: Seen<Line>,
  found: (Stage, Note),
  other_found: (Stage, Note),
) fails nothing {
  claim if outsider.id != observer.id and identical(old one, old other) {
    every year: Int {
      look_alike(one, other, outsider, year)
        and (request(old one, outsider, year, seen.value.log_id) is :open
          or look_alike(old one, one, outsider, year))
    }
  }

  _ = outcome(() => field.rate(observer, edit one, edit one_tx, now, zone, seen, found.0, found.1))
  _ = outcome(
    () => field.rate(
      observer,
      edit other,
      edit other_tx,
      now,
      zone,
      seen,
      other_found.0,
      other_found.1,
    )
  )

  // The outsider's own ratings are as they were, and a request ends in both plots or in neither.
  spec is_fair = outsider.id != observer.id and identical(old one, old other)
  prove if is_fair {
    every year: Int {
      every log_id: Int {
        own(one, outsider, year, log_id) == own(old one, outsider, year, log_id)
          and own(other, outsider, year, log_id) == own(old other, outsider, year, log_id)
      }
    }
  }

  prove if is_fair {
    every year: Int {
      every log_id: Int {
        request(one, outsider, year, log_id) == request(other, outsider, year, log_id)
      }
    }
  }
}

// ## Paper sheets

// Someone also knows their own sheets of this year, which of their ratings came from those, and how
// many they've saved. Other people's sheets may differ in any way, and so may earlier years'.
spec fn alike_on_paper(one: State, other: State, user: User, year: Int) -> Bool {
  look_alike(one, other, user, year)
    and (every number: Int {
      one.sheets.row((user.id, year, number)) == other.sheets.row((user.id, year, number))
    })
    and (every log_id: Int {
      (one.standing.row((user.id, year, log_id)) is none)
        == (other.standing.row((user.id, year, log_id)) is none)
    })
    and (every log_id: Int {
      own_sheet(one, user, year, log_id) == own_sheet(other, user, year, log_id)
    })
    and every log_id: Int {
      one.count_saved(user.id, year, log_id) == other.count_saved(user.id, year, log_id)
    }
}

spec fn own_sheet(db: State, user: User, year: Int, log_id: Int) -> Int? {
  id = db.standing.row((user.id, year, log_id)) else return none
  stored = db.ratings.row((log_id, id)) else return none
  if_theirs(stored, user, year)?.paper?.sheet
}

proof fn same_sheets(one: State, other: State, user: User, year: Int) {
  claim if alike_on_paper(one, other, user, year) {
    one.sheets_of(user.id, year) == other.sheets_of(user.id, year)
  }

  if alike_on_paper(one, other, user, year) {
    same_members_sorted(
      one.sheets_of(user.id, year),
      other.sheets_of(user.id, year),
      (a, b) => a.0 < b.0,
    )
  }
}

pub fn list_of_sheets_tells_nothing(
  one: State,
  other: State,
  user: User,
  now: Now,
  zone: ServerZone,
) -> ProofOnly<Bool> fails nothing {
  spec year = zone.to_local(now).date.year
  claim if alike_on_paper(one, other, user, year) { result }

  proof same_sheets(one, other, user, year)
  prove if alike_on_paper(one, other, user, year) {
    every number: Int {
      every log_id: Int {
        field.is_from_sheet(one, user, year, number, log_id)
          == field.is_from_sheet(other, user, year, number, log_id)
      }
    }
  }

  first = outcome(() => field.entered_sheets(user, one, now, zone))
  second = outcome(() => field.entered_sheets(user, other, now, zone))
  proof_only(identical(first, second))
}

pub fn entering_tells_nothing(
  edit one: State,
  edit other: State,
  edit one_tx: Tx,
  edit other_tx: Tx,
  user: User,
  now: Now,
  zone: ServerZone,
  day: time.Date,
  lines: List<PaperLine>,
) -> ProofOnly<Bool> fails nothing {
  spec year = zone.to_local(now).date.year
  claim if alike_on_paper(old one, old other, user, year) {
    result and alike_on_paper(one, other, user, year)
  }

  proof same_sheets(one, other, user, year)
  first = outcome(() => field.enter_sheet(user, edit one, edit one_tx, now, zone, day, lines))
  second = outcome(() => field.enter_sheet(user, edit other, edit other_tx, now, zone, day, lines))

  // The two agree on the reply, and then on each thing that the sheet changes.
  spec were_alike = alike_on_paper(old one, old other, user, year)
  prove if were_alike { identical(first, second) }
  prove if were_alike { look_alike(one, other, user, year) }
  prove if were_alike {
    every number: Int {
      one.sheets.row((user.id, year, number)) == other.sheets.row((user.id, year, number))
    }
  }

  prove if were_alike {
    every log_id: Int {
      own_sheet(one, user, year, log_id) == own_sheet(other, user, year, log_id)
    }
  }

  prove if were_alike {
    every log_id: Int {
      one.count_saved(user.id, year, log_id) == other.count_saved(user.id, year, log_id)
    }
  }

  proof_only(identical(first, second))
}

pub fn withdrawing_a_sheet_tells_nothing(
  edit one: State,
  edit other: State,
  user: User,
  now: Now,
  zone: ServerZone,
  id: SheetKey,
) -> ProofOnly<Bool> fails nothing {
  spec year = zone.to_local(now).date.year
  claim if alike_on_paper(old one, old other, user, year) {
    result and alike_on_paper(one, other, user, year)
  }

  first = outcome(() => field.withdraw_sheet(user, edit one, now, zone, id))
  second = outcome(() => field.withdraw_sheet(user, edit other, now, zone, id))
  proof_only(identical(first, second))
}

// All that others may notice of a sheet is that visits to its logs are no longer wanted.
pub fn others_learn_nothing_from_paper(
  edit db: State,
  edit tx: Tx,
  observer: User,
  outsider: User,
  now: Now,
  zone: ServerZone,
  day: time.Date,
  lines: List<PaperLine>,
) fails nothing {
  claim if outsider.id != observer.id {
    every year: Int {
      look_alike(old db, State { ..db, wanted: (old db).wanted }, outsider, year)
        and every log_id: Int {
          (was, now_is) =
            (request(old db, outsider, year, log_id), request(db, outsider, year, log_id))
          now_is == was or (was is :open and now_is is :hidden)
        }
    }
  }

  _ = outcome(() => field.enter_sheet(observer, edit db, edit tx, now, zone, day, lines))
}

type Outcome<T, E> = replied(T) | refused(E)

fn outcome<T, E>(call: fn() -> T fails E) -> Outcome<T, E> {
  :replied(call() catch failure { return :refused(failure) })
}
