// What the server saves, and the rules that every change has to follow.
import time
import server/members
import server/private_rows { Private }
import server/saved_state
import server/store
import ../share/findings { Finding }
import ../share/plot { LogDetails, Note, name_key, tag_key }
import ../share/stages { Stage }
import ./roles { Role }

pub type UserName = Text
  where not it.is_blank() and it.char_count() <= 100, "Enter a name of up to 100 characters."

pub data NameIndexes { name: store.Index<Text> }

// Observers are told apart by name, since those in imported records have no account.
pub NameIndexes is store.Indexes<Text, UserName> {
  fn add_keys(edit self, _id: Text, name: UserName) { @name.add_unique(name_key(name)) }
}

pub data TaggedLog { details: LogDetails, is_retired: Bool = false }

pub fn TaggedLog.tag_key(self) -> Text { tag_key(@details.tag) }

pub data LogIndexes { tag: store.Index<Text> }

pub LogIndexes is store.Indexes<Int, TaggedLog> {
  fn add_keys(edit self, _id: Int, log: TaggedLog) { @tag.add_unique(tag_key(log.details.tag)) }
}

// A field worker rates blind, and a plot leader with the history in sight. An imported rating has
// the name of whoever made it, who may have no account.
pub type Source = blind | sighted | imported(observer: UserName)

// However often a class is corrected, `first_id` is the rating that it began as.
pub data Correction { first_id: Text, made_on: time.Date }

// `sheet` is the number of the paper sheet, among its observer's of that year.
pub data Paper { sheet: Int, entered_on: time.Date }

// A correction has the date and the paper of the rating that it corrects. Those from the first
// releases aren't marked, and have the date and the place that they were saved with.
pub data Rating {
  stage: Stage,
  date: time.Date,
  note: Note,
  source: Source,
  correction: Correction? = none,
  paper: Paper? = none,
}

pub fn Rating.is_from_field(self) -> Bool { @source is not :imported(_) }

// For a rating from the field, this is the day that it was saved.
pub fn Rating.made_on(self) -> time.Date { @correction?.made_on else @paper?.entered_on else @date }

// A person's id, the year, and a number that counts their own sheets of that year from 1.
pub type SheetKey = (Text, Int, Int)

// `day` is the day of the visit.
pub data PaperSheet { day: time.Date, entered_on: time.Date, log_ids: List<Int> }

// If the finding is that the other rating was off, `blamed_id` is that rating's id. Reviews from
// the first release don't have it.
pub data Review { finding: Finding, note: Note, date: time.Date, blamed_id: Text? = none }

// One person's look at a log in one year, as their id and the year.
pub type Look = (Text, Int)

// A leader's request for a fresh look at a log. `earlier` had been taken when they asked. The
// request stays once it's answered, since that rating may yet be withdrawn.
pub data Visit { asked_by: Text, earlier: List<Look> = [], answer: Look? = none }

pub Visit is store.Row {
  version = 2
  fn upgrade(take asked_by: Text) -> Visit { Visit { asked_by } }
}

pub fn Visit.waits_for(self, look: Look) -> Bool { @answer is none and not @earlier.has(look) }

// A log's id and a rating's. The second sorts in the order that ratings were saved.
pub type RatingKey = (Int, Text)

// No rating can be erased, and a log's whole history has to fit in one request. The first limit
// includes those that are withdrawn. The second is enough for 15 a year since 1900.
pub const max_field_ratings_a_year = 20
pub const max_ratings_after_import = 2000

pub type State {
  // by user id
  pub names: store.Table<Text, UserName, store.InMemory, NameIndexes> = store.Table(),

  // Logs are numbered from 1, in the order that they were added.
  pub logs: store.Table<Int, TaggedLog, store.InMemory, LogIndexes> = store.Table(),

  // The log that last gave up each tag, under the tag's key. A log may have that tag again by now.
  pub former_tags: store.Table<Text, Int> = store.Table(),

  // A rating's owner is whoever entered it.
  pub ratings: store.Table<RatingKey, Private<Rating>> = store.Table(),

  // The id of the rating that a person stands by, under their id, the year and the log. A rating
  // from the field that isn't listed here has been withdrawn.
  pub standing: store.Table<(Text, Int, Int), Text> = store.Table(),

  // A rating with its observer's latest note, if they've changed that. Only the note is read from
  // here, but a whole rating says which year it may be opened in.
  pub reworded: store.Table<RatingKey, Private<Rating>> = store.Table(),

  // A review's owner is the leader who wrote it.
  pub reviews: store.Table<RatingKey, Private<Review>> = store.Table(),

  // The latest request for a visit to each log, unless it has been canceled.
  pub wanted: store.Table<Int, Visit> = store.Table(),

  // Every paper sheet that has been entered, even if it has since been withdrawn.
  pub sheets: store.Table<SheetKey, PaperSheet> = store.Table(),
}

pub State is store.Tables

pub const database = saved_state.Database<State>.new()

// Users sign in with an email address that they've shown is theirs. Their session is in a cookie.
pub const store_options: saved_state.Options = saved_state.Options {
  members: members.Options {
    token_transport: :cookie,
    names: :confirmed_emails,
    top_role: Role.leader.rank(),  // This lets one plot leader disable another who has left.
  },
}

pub State is saved_state.Stored {
  keeps_members = true
  keeps_jobs = true
  staff_role = Role.leader.rank()

  // These are all tested after every change. Each `keeps_rule` is proved for every mutation too.
  fn rules(before: State, after: State, edit tx: saved_state.Tx) {
    State { names, logs, former_tags, ratings, standing, reworded, reviews, wanted, sheets } = after
    is_leader = tx.role >= Role.leader.rank()

    only_own_name = names.all_changes(before.names, (user_id, _, _) => user_id == tx.user_id)
    kept_names = tx.keeps_rule("only a leader names someone else", is_leader or only_own_name)
    proved require kept_names

    same_logs = logs.all_changes(before.logs, (_, _, _) => false)
    kept_logs = tx.keeps_rule("only a leader adds or edits a log", is_leader or same_logs)
    proved require kept_logs

    logs_stay = logs.all_changes(before.logs, (_, _, log) => log is not none)
    kept_logs_stay = tx.keeps_rule("no log is ever removed", logs_stay)
    proved require kept_logs_stay

    is_remembered = logs.all_changes(before.logs, (id, old_log, new_log) => {
      (some(was), some(log)) = (old_log, new_log) else return true
      log.tag_key() == was.tag_key() or former_tags.get(was.tag_key()) == id
    })

    was_given_up = former_tags.all_changes(before.former_tags, (key, _, log_id) => {
      id = log_id else return false
      before.logs.get(id)?.tag_key() == key and logs.get(id)?.tag_key() != key
    })

    kept_former_tags = tx.keeps_rule(
      "a former tag leads to the log that had it last",
      is_remembered and was_given_up,
    )
    proved require kept_former_tags

    ratings_stay = ratings.all_old_rows(before.ratings, _ => false)
    kept_ratings_stay = tx.keeps_rule("no rating is ever erased or changed", ratings_stay)
    proved require kept_ratings_stay

    in_own_name = ratings.all_new_values(before.ratings, row => row.owner, id => id == tx.user_id)
    kept_own_name = tx.keeps_rule("a rating records who entered it", in_own_name)
    proved require kept_own_name

    only_own = standing.all_changes(before.standing, (key, _, _) => key.0 == tx.user_id)
    kept_only_own = tx.keeps_rule("only its observer corrects or withdraws a rating", only_own)
    proved require kept_only_own

    all_count = ratings.all_changes(before.ratings, ((log_id, id), _, row) => {
      stored = row else return true
      rating = look_inside(stored)
      not rating.is_from_field() or standing.get((stored.owner, rating.date.year, log_id)) == id
    })

    kept_all_count = tx.keeps_rule("a new rating from the field counts", all_count)
    proved require kept_all_count

    only_new = standing.all_changes(before.standing, ((_, _, log_id), _, rating_id) => {
      rating_id is not some(id) or not before.ratings.has((log_id, id))
    })

    kept_only_new = tx.keeps_rule("a withdrawn rating stays withdrawn", only_new)
    proved require kept_only_new

    // This is the harm that those rules are there to prevent.
    if not tx.skips_proof {
      proved require every key: RatingKey {
        if before.stands(key) and not after.stands(key) {
          before.ratings.row(key)?.owner == tx.user_id
        }
      }
    }

    keeps_place = ratings.all_changes(before.ratings, ((log_id, _), _, row) => {
      stored = row else return true
      rating = look_inside(stored)
      stood_by = before.standing.get((stored.owner, rating.date.year, log_id))
      if rating.is_from_field() and stood_by is some(id) {
        corrected = look_inside(before.ratings.get((log_id, id)) else return false)
        rating.date == corrected.date
          and rating.paper == corrected.paper
          and rating.correction?.first_id == some(corrected.correction?.first_id else id)
      } else {
        rating.correction is none
      }
    })

    kept_place = tx.keeps_rule("a correction takes the place of what it corrects", keeps_place)
    proved require kept_place

    only_added = sheets.all_changes(before.sheets, (key, old_sheet, _) => {
      old_sheet is none and key.0 == tx.user_id
    })

    kept_only_added = tx.keeps_rule("a sheet is entered in one's own name, and stays", only_added)
    proved require kept_only_added

    is_whole = sheets.all_changes(before.sheets, ((user_id, year, number), _, row) => {
      sheet = row else return true
      sheet.log_ids.all(log_id => {
        id = standing.get((user_id, year, log_id)) else return false
        look_inside(ratings.get((log_id, id)) else return false).paper?.sheet == number
      })
    })

    is_on_sheet = ratings.all_changes(before.ratings, ((log_id, _), _, row) => {
      stored = row else return true
      rating = look_inside(stored)
      (some(paper), none) = (rating.paper, rating.correction) else return true
      key: SheetKey = (stored.owner, rating.date.year, paper.sheet)
      sheet = sheets.get(key) else return false
      rating.is_from_field()
        and not before.sheets.has(key)
        and sheet.log_ids.has(log_id)
        and (rating.date, paper.entered_on) == (sheet.day, sheet.entered_on)
    })

    kept_whole = tx.keeps_rule("a sheet is saved whole, with one day", is_whole and is_on_sheet)
    proved require kept_whole

    own_note = reworded.all_changes(before.reworded, ((log_id, id), _, row) => {
      (some(stored), some(first)) = (row, ratings.get((log_id, id))) else return false
      (rating, first_rating) = (look_inside(stored), look_inside(first))
      stored.owner == tx.user_id
        and standing.get((tx.user_id, rating.date.year, log_id)) == id
        and rating == Rating { ..first_rating, note: rating.note }
    })

    kept_own_note = tx.keeps_rule("only its observer rewords a rating, and just its note", own_note)
    proved require kept_own_note

    same_reviews = reviews.all_changes(before.reviews, (_, _, _) => false)
    kept_reviews = tx.keeps_rule("only a leader reviews a rating", is_leader or same_reviews)
    proved require kept_reviews

    // These three tables alone decide what's kept, as `history.only_ratings_decide` proves.
    same_ratings = ratings.all_changes(before.ratings, (_, _, _) => false)
      and standing.all_changes(before.standing, (_, _, _) => false)
    kept_same_ratings =
      tx.keeps_rule("a review adds and withdraws no rating", same_reviews or same_ratings)
    proved require kept_same_ratings

    same_names = names.all_changes(before.names, (_, _, _) => false)
    kept_same_names = tx.keeps_rule("a review renames nobody", same_reviews or same_names)
    proved require kept_same_names

    only_answers = wanted.all_changes(before.wanted, (_, old_visit, new_visit) => {
      old_visit is some(was)
        and new_visit is some(visit)
        and visit.asked_by == was.asked_by
        and visit.earlier == was.earlier
        and (was.answer is not some(look) or look.0 == tx.user_id)
        and (visit.answer is not some(look) or look.0 == tx.user_id)
    })

    kept_visits =
      tx.keeps_rule("only a leader asks for a visit or cancels one", is_leader or only_answers)
    proved require kept_visits

    is_labeled = ratings.all_changes(before.ratings, (_, _, row) => {
      row is some(stored) and (look_inside(stored).source is :blind) != is_leader
    })

    kept_is_labeled = tx.keeps_rule("a worker's rating is blind, and a leader's isn't", is_labeled)
    proved require kept_is_labeled

    // The rules don't know the server's time zone, so they allow a day either way, and a proof
    // can't rule out a zone that's further off. Each mutation's own claims have the exact day.
    (earliest, latest) = (time.date(tx.now - 24h), time.date(tx.now + 24h))
    is_past = ratings.all_changes(before.ratings, (_, _, row) => {
      rating = look_inside(row else return false)
      rating.date <= latest and rating.made_on() <= latest
    })

    tx.guard_rule("no rating is dated in the future", is_past)

    is_fresh = ratings.all_changes(before.ratings, (_, _, row) => {
      rating = look_inside(row else return true)
      not rating.is_from_field() or rating.made_on() >= earliest
    })

    tx.guard_rule("a rating from the field isn't dated in the past", is_fresh)

    this_year = standing.all_changes(
      before.standing,
      (key, _, _) => earliest.year <= key.1 <= latest.year,
    )
      and reworded.all_new_values(
        before.reworded,
        row => look_inside(row).date.year,
        year => year >= earliest.year,
      )
    tx.guard_rule("an earlier year's ratings can't be corrected or withdrawn", this_year)

    // This counts only their own of that year, or a refusal would tell a worker about the rest.
    is_within_quota = ratings.all_changes(before.ratings, ((log_id, _), _, row) => {
      stored = row else return true
      rating = look_inside(stored)
      if not rating.is_from_field() { return true }
      keys = ratings.all().under(log_id).keys()
      keys.count(key => after.is_rating_by(stored.owner, rating.date.year, key))
        <= max_field_ratings_a_year
    })

    tx.guard_rule(
      "nobody floods a log from the field",
      is_within_quota,
      message: "You've rated this log too many times this year. Tell the plot leader what you found.",
    )

    has_room = ratings.all_changes(before.ratings, ((log_id, _), _, row) => {
      look_inside(row else return true).is_from_field()
        or ratings.count_under(log_id) <= max_ratings_after_import
    })

    tx.guard_rule("no import floods a log", has_room)
  }

  fn invariants(before: State, after: State, edit checks: saved_state.Checks) {
    State { logs, ratings, standing, wanted, .. } = after

    // One side of each reference is enough, since no log is removed and no rating changes.
    has_log = ratings.all_changes(before.ratings, (key, _, _) => logs.has(key.0))
    kept_has_log = checks.keeps_rule("a rating's log exists", has_log)
    proved require kept_has_log

    is_own = standing.all_changes(before.standing, ((user_id, year, log_id), _, rating_id) => {
      rating_id is not some(id) or after.is_rating_by(user_id, year, (log_id, id))
    })

    kept_is_own =
      checks.keeps_rule("a person stands by their own rating of that log and year", is_own)
    proved require kept_is_own

    is_answered = wanted.all_changes(before.wanted, (log_id, _, visit) => {
      look = visit?.answer else return true
      standing.has((look.0, look.1, log_id)) and visit?.earlier.has(look) == false
    })

    stays_answered = standing.all_changes(before.standing, ((user_id, year, log_id), _, id) => {
      id is not none or wanted.get(log_id)?.answer != some((user_id, year))
    })

    kept_is_answered = checks.keeps_rule(
      "a visit is only answered by someone new, whose rating counts",
      is_answered and stays_answered,
    )
    proved require kept_is_answered
  }
}

// Whether there's such a rating, and it's either imported or one that its observer stands by.
pub spec fn State.stands(self, key: RatingKey) -> Bool {
  stored = @ratings.row(key) else return false
  match inside(stored).source {
    :imported(_) => true
    :blind | :sighted => @standing.row((stored.owner, inside(stored).date.year, key.0)) == key.1
  }
}

pub spec fn State.is_repeat(self, key: RatingKey) -> Bool {
  any field_id: Text { @repeats(key, field_id) }
}

// Whether this is an imported rating, and `field_id` is one from the field that counts, with the
// same log, date and class, by someone who now has its observer's name.
pub spec fn State.repeats(self, key: RatingKey, field_id: Text) -> Bool {
  @ratings.row(key) is some(copied)
    and inside(copied).source is :imported(observer)
    and @ratings.row((key.0, field_id)) is some(made)
    and inside(made).source is :blind | :sighted
    and @stands((key.0, field_id))
    and inside(made).date == inside(copied).date
    and inside(made).stage == inside(copied).stage
    and name_key(@names.row(made.owner) else "") == name_key(observer)
}

pub spec fn State.counts(self, key: RatingKey) -> Bool { @stands(key) and not @is_repeat(key) }

// Whether the log has a rating that counts and is dated in that year.
pub spec fn State.is_rated_in(self, log_id: Int, year: Int) -> Bool {
  any id: Text {
    @counts((log_id, id))
      and @ratings.row((log_id, id)) is some(stored)
      and inside(stored).date.year == year
  }
}

// The note that a rating's observer last gave it.
pub spec fn State.note_on(self, key: RatingKey) -> Note? {
  if @reworded.row(key) is some(latest) { return inside(latest).note }
  stored = @ratings.row(key) else return none
  inside(stored).note
}

// How many ratings of a log that person saved from the field in that year, even if withdrawn.
pub spec fn State.count_saved(self, user_id: Text, year: Int, log_id: Int) -> Int {
  @ratings.entries().count(((key, stored)) => {
    key.0 == log_id
      and stored.owner == user_id
      and inside(stored).source is :blind | :sighted
      and inside(stored).date.year == year
  })
}

pub spec fn State.sheets_of(self, user_id: Text, year: Int) -> [(SheetKey, PaperSheet)] {
  @sheets.entries().filter(((key, _)) => key.0 == user_id and key.1 == year)
}

// Nobody has two ratings from the field that count for one log in a year.
pub proof fn one_counts_each_year(db: State, log_id: Int, id: Text, other_id: Text) {
  require db.counts((log_id, id)), db.counts((log_id, other_id))
  claim if db.ratings.row((log_id, id)) is some(one)
      and db.ratings.row((log_id, other_id)) is some(other) {
    id == other_id
      or one.owner != other.owner
      or inside(one).date.year != inside(other).date.year
      or inside(one).source is :imported(_)
      or inside(other).source is :imported(_)
  }
}

// Whether that person made this rating in the field, in that year.
fn State.is_rating_by(self, user_id: Str, year: Int, key: RatingKey) -> Bool {
  stored = @ratings.get(key) else return false
  rating = look_inside(stored)
  stored.owner == user_id and rating.is_from_field() and rating.date.year == year
}

// This is only for the rules. Everything else reads ratings through access.stet.
fn look_inside<T: Copy + Owned>(stored: Private<T>) -> T {
  stored.read(private_rows.read_as(stored.owner)) else panic("a row's owner can read it")
}

// What a private row holds. Only claims can call this, so it shows nothing to anyone.
pub spec fn inside<T: Copy + Owned>(stored: Private<T>) -> T { look_inside(stored) }
