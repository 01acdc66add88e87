// The rules that every change has to follow, by subject. `State.rules` tests them all after each
// change, and each `keeps_rule` is proved for every mutation too. `State.invariants` has three
// more, on how ratings, logs and visits refer to one another.
part of state

// ## People

fn check_names(before: State, after: State, edit tx: Tx) {
  only_own = after.names.all_changes(before.names, (user_id, _, _) => user_id == tx.user_id)
  kept_names = tx.keeps_rule("only a leader names someone else", is_by_leader(tx) or only_own)
  proved require kept_names
}

// ## Logs

fn check_logs(before: State, after: State, edit tx: Tx) {
  State { logs, former_tags, .. } = after

  same_logs = logs.all_changes(before.logs, (_, _, _) => false)
  kept_logs = tx.keeps_rule("only a leader adds or edits a log", is_by_leader(tx) or same_logs)
  proved require kept_logs

  logs_stay = logs.all_changes(before.logs, (_, _, log) => log is not none)
  kept_logs_stay = tx.keeps_rule("no log is ever removed", logs_stay)
  proved require kept_logs_stay

  is_remembered = logs.all_changes(before.logs, (id, old_log, new_log) => {
    (some(was), some(log)) = (old_log, new_log) else return true
    log.tag_key() == was.tag_key() or former_tags.get(was.tag_key()) == id
  })

  was_given_up = former_tags.all_changes(before.former_tags, (key, _, log_id) => {
    id = log_id else return false
    before.logs.get(id)?.tag_key() == key and logs.get(id)?.tag_key() != key
  })

  kept_former_tags =
    tx.keeps_rule("a former tag leads to the log that had it last", is_remembered and was_given_up)
  proved require kept_former_tags
}

// ## Ratings

// A rating stays as it was saved, and says truly where it came from.
fn check_rating_records(before: State, after: State, edit tx: Tx) {
  State { ratings, .. } = after

  ratings_stay = ratings.all_old_rows(before.ratings, _ => false)
  kept_ratings_stay = tx.keeps_rule("no rating is ever erased or changed", ratings_stay)
  proved require kept_ratings_stay

  in_own_name = ratings.all_new_values(before.ratings, row => row.owner, id => id == tx.user_id)
  kept_own_name = tx.keeps_rule("a rating records who entered it", in_own_name)
  proved require kept_own_name

  is_labeled = all_new_ratings(before, after, (_, _, rating) => {
    (rating.source is :blind) != is_by_leader(tx)
  })

  kept_is_labeled = tx.keeps_rule("a worker's rating is blind, and a leader's isn't", is_labeled)
  proved require kept_is_labeled
}

// A rating from the field counts until its own observer corrects or withdraws it.
fn check_standing(before: State, after: State, edit tx: Tx) {
  State { standing, .. } = after

  only_own = standing.all_changes(before.standing, (key, _, _) => key.0 == tx.user_id)
  kept_only_own = tx.keeps_rule("only its observer corrects or withdraws a rating", only_own)
  proved require kept_only_own

  all_count = all_new_ratings(before, after, ((log_id, id), owner, rating) => {
    not rating.is_from_field() or standing.get((owner, rating.date.year, log_id)) == id
  })

  kept_all_count = tx.keeps_rule("a new rating from the field counts", all_count)
  proved require kept_all_count

  only_new = standing.all_changes(before.standing, ((_, _, log_id), _, rating_id) => {
    rating_id is not some(id) or not before.ratings.has((log_id, id))
  })

  kept_only_new = tx.keeps_rule("a withdrawn rating stays withdrawn", only_new)
  proved require kept_only_new
}

// Whether each rating that no longer stands was this person's own. Losing someone else's is the
// harm that "no rating is ever erased or changed" and "only its observer corrects or withdraws a
// rating" are there to prevent.
spec fn spares_others_ratings(before: State, after: State, user_id: Text) -> Bool {
  every key: RatingKey {
    if before.stands(key) and not after.stands(key) { before.ratings.row(key)?.owner == user_id }
  }
}

// Neither correcting a class nor rewording a note moves a rating in its log's history.
fn check_corrections(before: State, after: State, edit tx: Tx) {
  State { ratings, standing, reworded, .. } = after

  keeps_place = all_new_ratings(before, after, ((log_id, _), owner, rating) => {
    stood_by = before.standing.get((owner, rating.date.year, log_id))
    if rating.is_from_field() and stood_by is some(id) {
      corrected = look_inside(before.ratings.get((log_id, id)) else return false)
      rating.date == corrected.date
        and rating.paper == corrected.paper
        and rating.correction?.first_id == some(corrected.correction?.first_id else id)
    } else {
      rating.correction is none
    }
  })

  kept_place = tx.keeps_rule("a correction takes the place of what it corrects", keeps_place)
  proved require kept_place

  own_note = reworded.all_changes(before.reworded, ((log_id, id), _, row) => {
    (some(stored), some(first)) = (row, ratings.get((log_id, id))) else return false
    (rating, first_rating) = (look_inside(stored), look_inside(first))
    stored.owner == tx.user_id
      and standing.get((tx.user_id, rating.date.year, log_id)) == id
      and rating == Rating { ..first_rating, note: rating.note }
  })

  kept_own_note = tx.keeps_rule("only its observer rewords a rating, and just its note", own_note)
  proved require kept_own_note
}

// These don't know the server's time zone, so they allow a day either way, and a proof can't rule
// out a zone that's further off. Each mutation's own claims have the exact day.
fn check_rating_dates(before: State, after: State, edit tx: Tx) {
  State { standing, reworded, .. } = after
  (earliest, latest) = (time.date(tx.now - 24h), time.date(tx.now + 24h))

  is_past = all_new_ratings(before, after, (_, _, rating) => {
    rating.date <= latest and rating.made_on() <= latest
  })

  tx.guard_rule("no rating is dated in the future", is_past)

  is_fresh = all_new_ratings(before, after, (_, _, rating) => {
    not rating.is_from_field() or rating.made_on() >= earliest
  })

  tx.guard_rule("a rating from the field isn't dated in the past", is_fresh)

  stands_this_year = standing.all_changes(before.standing, ((_, year, _), _, _) => {
    earliest.year <= year <= latest.year
  })

  rewords_this_year = reworded.all_new_values(
    before.reworded,
    row => look_inside(row).date.year,
    year => year >= earliest.year,
  )
  tx.guard_rule(
    "an earlier year's ratings can't be corrected or withdrawn",
    stands_this_year and rewords_this_year,
  )
}

fn check_rating_limits(before: State, after: State, edit tx: Tx) {
  State { ratings, .. } = after

  // This counts only their own of that year, or a refusal would tell a worker about the rest.
  is_within_quota = all_new_ratings(before, after, ((log_id, _), owner, rating) => {
    if not rating.is_from_field() { return true }
    keys = ratings.all().under(log_id).keys()
    keys.count(key => after.is_rating_by(owner, rating.date.year, key)) <= max_field_ratings_a_year
  })

  tx.guard_rule(
    "nobody floods a log from the field",
    is_within_quota,
    message: "You've rated this log too many times this year. Tell the plot leader what you found.",
  )

  has_room = all_new_ratings(before, after, ((log_id, _), _, rating) => {
    rating.is_from_field() or ratings.count_under(log_id) <= max_ratings_after_import
  })

  tx.guard_rule("no import floods a log", has_room)
}

// ## Paper sheets

fn check_sheets(before: State, after: State, edit tx: Tx) {
  State { ratings, standing, sheets, .. } = after

  only_added = sheets.all_changes(before.sheets, (key, old_sheet, _) => {
    old_sheet is none and key.0 == tx.user_id
  })

  kept_only_added = tx.keeps_rule("a sheet is entered in one's own name, and stays", only_added)
  proved require kept_only_added

  is_whole = sheets.all_changes(before.sheets, ((user_id, year, number), _, row) => {
    sheet = row else return true
    sheet.log_ids.all(log_id => {
      id = standing.get((user_id, year, log_id)) else return false
      look_inside(ratings.get((log_id, id)) else return false).paper?.sheet == number
    })
  })

  is_on_sheet = all_new_ratings(before, after, ((log_id, _), owner, rating) => {
    (some(paper), none) = (rating.paper, rating.correction) else return true
    key: SheetKey = (owner, rating.date.year, paper.sheet)
    sheet = sheets.get(key) else return false
    rating.is_from_field()
      and not before.sheets.has(key)
      and sheet.log_ids.has(log_id)
      and (rating.date, paper.entered_on) == (sheet.day, sheet.entered_on)
  })

  kept_whole = tx.keeps_rule("a sheet is saved whole, with one day", is_whole and is_on_sheet)
  proved require kept_whole
}

// ## Reviews

fn check_reviews(before: State, after: State, edit tx: Tx) {
  State { names, ratings, standing, reviews, .. } = after

  same_reviews = reviews.all_changes(before.reviews, (_, _, _) => false)
  kept_reviews = tx.keeps_rule("only a leader reviews a rating", is_by_leader(tx) or same_reviews)
  proved require kept_reviews

  // `ratings`, `standing` and `names` alone decide what's kept, as `history.only_ratings_decide`
  // proves. So by the next two rules, a review can't change that.
  same_ratings = ratings.all_changes(before.ratings, (_, _, _) => false)
    and standing.all_changes(before.standing, (_, _, _) => false)
  kept_same_ratings =
    tx.keeps_rule("a review adds and withdraws no rating", same_reviews or same_ratings)
  proved require kept_same_ratings

  same_names = names.all_changes(before.names, (_, _, _) => false)
  kept_same_names = tx.keeps_rule("a review renames nobody", same_reviews or same_names)
  proved require kept_same_names
}

// ## Visits

fn check_visits(before: State, after: State, edit tx: Tx) {
  only_answers = after.wanted.all_changes(before.wanted, (_, old_visit, new_visit) => {
    old_visit is some(was)
      and new_visit is some(visit)
      and visit.asked_by == was.asked_by
      and visit.earlier == was.earlier
      and (was.answer is not some(look) or look.0 == tx.user_id)
      and (visit.answer is not some(look) or look.0 == tx.user_id)
  })

  kept_visits =
    tx.keeps_rule("only a leader asks for a visit or cancels one", is_by_leader(tx) or only_answers)
  proved require kept_visits
}

// ## What the rules share

fn is_by_leader(tx: Tx) -> Bool { tx.role >= Role.leader.rank() }

// Whether `rule` holds of each rating that the change saves, given its key and who entered it. It's
// false if the change erases one.
inline fn all_new_ratings(
  before: State,
  after: State,
  rule: fn(RatingKey, Text, Rating) -> Bool,
) -> Bool {
  after.ratings.all_changes(before.ratings, (key, _, row) => {
    row is some(stored) and rule(key, stored.owner, look_inside(stored))
  })
}
