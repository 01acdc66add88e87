// What the server saves, and the rules that every change has to follow.
part state_rules

import time
import server/members
import server/private_rows { Private }
import server/saved_state { Tx }
import server/store
import ../share/findings { Finding }
import ../share/plot { LogDetails, Note, name_key, tag_key }
import ../share/stages { Stage }
import ./roles { Role }

pub type UserName = Text
  where not it.is_blank() and it.char_count() <= 100, "Enter a name of up to 100 characters."

pub data NameIndexes { name: store.Index<Text> }

// Observers are told apart by name, since those in imported records have no account.
pub NameIndexes is store.Indexes<Text, UserName> {
  fn add_keys(edit self, _id: Text, name: UserName) { @name.add_unique(name_key(name)) }
}

pub data TaggedLog { details: LogDetails, is_retired: Bool = false }

pub fn TaggedLog.tag_key(self) -> Text { tag_key(@details.tag) }

pub data LogIndexes { tag: store.Index<Text> }

pub LogIndexes is store.Indexes<Int, TaggedLog> {
  fn add_keys(edit self, _id: Int, log: TaggedLog) { @tag.add_unique(tag_key(log.details.tag)) }
}

// A field worker rates blind, and a plot leader with the history in sight. An imported rating has
// the name of whoever made it, who may have no account.
pub type Source = blind | sighted | imported(observer: UserName)

// However often a class is corrected, `first_id` is the rating that it began as.
pub data Correction { first_id: Text, made_on: time.Date }

// `sheet` is the number of the paper sheet, among its observer's of that year.
pub data Paper { sheet: Int, entered_on: time.Date }

// A correction has the date and the paper of the rating that it corrects. Those from the first
// releases aren't marked, and have the date and the place that they were saved with.
pub data Rating {
  stage: Stage,
  date: time.Date,
  note: Note,
  source: Source,
  correction: Correction? = none,
  paper: Paper? = none,
}

pub fn Rating.is_from_field(self) -> Bool { @source is not :imported(_) }

// For a rating from the field, this is the day that it was saved.
pub fn Rating.made_on(self) -> time.Date { @correction?.made_on else @paper?.entered_on else @date }

// A person's id, the year, and a number that counts their own sheets of that year from 1.
pub type SheetKey = (Text, Int, Int)

// `day` is the day of the visit.
pub data PaperSheet { day: time.Date, entered_on: time.Date, log_ids: List<Int> }

// If the finding is that the other rating was off, `blamed_id` is that rating's id. Reviews from
// the first release don't have it.
pub data Review { finding: Finding, note: Note, date: time.Date, blamed_id: Text? = none }

// One person's look at a log in one year, as their id and the year.
pub type Look = (Text, Int)

// A leader's request for a fresh look at a log. `earlier` had been taken when they asked. The
// request stays once it's answered, since that rating may yet be withdrawn.
pub data Visit { asked_by: Text, earlier: List<Look> = [], answer: Look? = none }

pub Visit is store.Row {
  version = 2
  fn upgrade(take asked_by: Text) -> Visit { Visit { asked_by } }
}

pub fn Visit.waits_for(self, look: Look) -> Bool { @answer is none and not @earlier.has(look) }

// A log's id and a rating's. The second sorts in the order that ratings were saved.
pub type RatingKey = (Int, Text)

// No rating can be erased, and a log's whole history has to fit in one request. The first limit
// includes those that are withdrawn. The second is enough for 15 a year since 1900.
pub const max_field_ratings_a_year = 20
pub const max_ratings_after_import = 2000

pub type State {
  // by user id
  pub names: store.Table<Text, UserName, store.InMemory, NameIndexes> = store.Table(),

  // Logs are numbered from 1, in the order that they were added.
  pub logs: store.Table<Int, TaggedLog, store.InMemory, LogIndexes> = store.Table(),

  // The log that last gave up each tag, under the tag's key. A log may have that tag again by now.
  pub former_tags: store.Table<Text, Int> = store.Table(),

  // A rating's owner is whoever entered it.
  pub ratings: store.Table<RatingKey, Private<Rating>> = store.Table(),

  // The id of the rating that a person stands by, under their id, the year and the log. A rating
  // from the field that isn't listed here has been withdrawn.
  pub standing: store.Table<(Text, Int, Int), Text> = store.Table(),

  // A rating with its observer's latest note, if they've changed that. Only the note is read from
  // here, but a whole rating says which year it may be opened in.
  pub reworded: store.Table<RatingKey, Private<Rating>> = store.Table(),

  // A review's owner is the leader who wrote it.
  pub reviews: store.Table<RatingKey, Private<Review>> = store.Table(),

  // The latest request for a visit to each log, unless it has been canceled.
  pub wanted: store.Table<Int, Visit> = store.Table(),

  // Every paper sheet that has been entered, even if it has since been withdrawn.
  pub sheets: store.Table<SheetKey, PaperSheet> = store.Table(),
}

pub State is store.Tables

pub const database = saved_state.Database<State>.new()

// Users sign in with an email address that they've shown is theirs. Their session is in a cookie.
pub const store_options: saved_state.Options = saved_state.Options {
  members: members.Options {
    token_transport: :cookie,
    names: :confirmed_emails,
    top_role: Role.leader.rank(),  // This lets one plot leader disable another who has left.
  },
}

pub State is saved_state.Stored {
  keeps_members = true
  keeps_jobs = true
  staff_role = Role.leader.rank()

  // These are in state_rules.stet. A change is refused for the first rule that it breaks.
  fn rules(before: State, after: State, edit tx: Tx) {
    // A new table won't compile until it's listed here, as a reminder to give it rules.
    State {
      names: _,
      logs: _,
      former_tags: _,
      ratings: _,
      standing: _,
      reworded: _,
      reviews: _,
      wanted: _,
      sheets: _,
    } = after

    check_names(before, after, edit tx)
    check_logs(before, after, edit tx)
    check_rating_records(before, after, edit tx)
    check_standing(before, after, edit tx)
    check_corrections(before, after, edit tx)
    check_rating_dates(before, after, edit tx)
    check_rating_limits(before, after, edit tx)
    check_sheets(before, after, edit tx)
    check_reviews(before, after, edit tx)
    check_visits(before, after, edit tx)

    // This has to stay here. Only a function with a `proved require` of its own passes those of its
    // helpers on to each mutation. The `if` leaves out the tests that break a rule on purpose.
    if not tx.skips_proof {
      proved require spares_others_ratings(before, after, tx.user_id)
    }
  }

  fn invariants(before: State, after: State, edit checks: saved_state.Checks) {
    State { logs, ratings, standing, wanted, .. } = after

    // One side of each reference is enough, since no log is removed and no rating changes.
    has_log = ratings.all_changes(before.ratings, (key, _, _) => logs.has(key.0))
    kept_has_log = checks.keeps_rule("a rating's log exists", has_log)
    proved require kept_has_log

    is_own = standing.all_changes(before.standing, ((user_id, year, log_id), _, rating_id) => {
      rating_id is not some(id) or after.is_rating_by(user_id, year, (log_id, id))
    })

    kept_is_own =
      checks.keeps_rule("a person stands by their own rating of that log and year", is_own)
    proved require kept_is_own

    is_answered = wanted.all_changes(before.wanted, (log_id, _, visit) => {
      look = visit?.answer else return true
      standing.has((look.0, look.1, log_id)) and visit?.earlier.has(look) == false
    })

    stays_answered = standing.all_changes(before.standing, ((user_id, year, log_id), _, id) => {
      id is not none or wanted.get(log_id)?.answer != some((user_id, year))
    })

    kept_is_answered = checks.keeps_rule(
      "a visit is only answered by someone new, whose rating counts",
      is_answered and stays_answered,
    )
    proved require kept_is_answered
  }
}

// Whether there's such a rating, and it's either imported or one that its observer stands by.
pub spec fn State.stands(self, key: RatingKey) -> Bool {
  stored = @ratings.row(key) else return false
  match inside(stored).source {
    :imported(_) => true
    :blind | :sighted => @standing.row((stored.owner, inside(stored).date.year, key.0)) == key.1
  }
}

pub spec fn State.is_repeat(self, key: RatingKey) -> Bool {
  any field_id: Text { @repeats(key, field_id) }
}

// Whether this is an imported rating, and `field_id` is one from the field that counts, with the
// same log, date and class, by someone who now has its observer's name.
pub spec fn State.repeats(self, key: RatingKey, field_id: Text) -> Bool {
  @ratings.row(key) is some(copied)
    and inside(copied).source is :imported(observer)
    and @ratings.row((key.0, field_id)) is some(made)
    and inside(made).source is :blind | :sighted
    and @stands((key.0, field_id))
    and inside(made).date == inside(copied).date
    and inside(made).stage == inside(copied).stage
    and name_key(@names.row(made.owner) else "") == name_key(observer)
}

pub spec fn State.counts(self, key: RatingKey) -> Bool { @stands(key) and not @is_repeat(key) }

// Whether the log has a rating that counts and is dated in that year.
pub spec fn State.is_rated_in(self, log_id: Int, year: Int) -> Bool {
  any id: Text {
    @counts((log_id, id))
      and @ratings.row((log_id, id)) is some(stored)
      and inside(stored).date.year == year
  }
}

// The note that a rating's observer last gave it.
pub spec fn State.note_on(self, key: RatingKey) -> Note? {
  if @reworded.row(key) is some(latest) { return inside(latest).note }
  stored = @ratings.row(key) else return none
  inside(stored).note
}

// How many ratings of a log that person saved from the field in that year, even if withdrawn.
pub spec fn State.count_saved(self, user_id: Text, year: Int, log_id: Int) -> Int {
  @ratings.entries().count(((key, stored)) => {
    key.0 == log_id
      and stored.owner == user_id
      and inside(stored).source is :blind | :sighted
      and inside(stored).date.year == year
  })
}

pub spec fn State.sheets_of(self, user_id: Text, year: Int) -> [(SheetKey, PaperSheet)] {
  @sheets.entries().filter(((key, _)) => key.0 == user_id and key.1 == year)
}

// Nobody has two ratings from the field that count for one log in a year.
pub proof fn one_counts_each_year(db: State, log_id: Int, id: Text, other_id: Text) {
  require db.counts((log_id, id)), db.counts((log_id, other_id))
  claim if db.ratings.row((log_id, id)) is some(one)
      and db.ratings.row((log_id, other_id)) is some(other) {
    id == other_id
      or one.owner != other.owner
      or inside(one).date.year != inside(other).date.year
      or inside(one).source is :imported(_)
      or inside(other).source is :imported(_)
  }
}

// Whether that person made this rating in the field, in that year.
fn State.is_rating_by(self, user_id: Str, year: Int, key: RatingKey) -> Bool {
  stored = @ratings.get(key) else return false
  rating = look_inside(stored)
  stored.owner == user_id and rating.is_from_field() and rating.date.year == year
}

// This is only for the rules. Everything else reads ratings through access.stet.
fn look_inside<T: Copy + Owned>(stored: Private<T>) -> T {
  stored.read(private_rows.read_as(stored.owner)) else panic("a row's owner can read it")
}

// What a private row holds. Only claims can call this, so it shows nothing to anyone.
pub spec fn inside<T: Copy + Owned>(stored: Private<T>) -> T { look_inside(stored) }
