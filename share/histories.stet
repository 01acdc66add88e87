// A log's history as the plot leader sees it. src/history.stet works it out.
import time
import ./findings { Finding }
import ./plot { LogDetails, name_key }
import ./stages { Stage }

// What one person made of a log on one day.
pub data Judgment { date: time.Date, stage: Stage, observer: Text }

pub fn Judgment.is_by(self, name: Str) -> Bool { name_key(@observer) == name_key(name) }

pub fn Judgment.is_same_as(self, other: Judgment) -> Bool {
  @date == other.date and @stage == other.stage and @is_by(other.observer)
}

// Why a rating is set aside. `rival` is the nearest kept rating that contradicts it. In a tie, as
// many ratings could have been kept with this one among them.
pub data Doubt { rival_id: Text, rival: Judgment, is_tie: Bool }

// `blamed` is the rating that the leader meant, if they found that the other was off.
pub data Verdict {
  finding: Finding,
  blamed: Judgment?,
  note: Text,
  date: time.Date,
  reviewer: Text,
}

pub type Origin = blind | sighted | imported

// If its observer has reworded the note, `first_note` is what the rating was saved with. If it's a
// correction, `first_id` is the rating that it began as. `sheet_entered_on` is for one that began
// on paper.
pub data Entry {
  key id: Text,
  judgment: Judgment,
  note: Text = "",
  first_note: Text? = none,
  first_id: Text? = none,
  corrected_on: time.Date? = none,
  sheet_entered_on: time.Date? = none,
  origin: Origin = :blind,
  doubt: Doubt? = none,
  verdict: Verdict? = none,
}

// The id that gives this rating its place within its day.
pub fn Entry.place(self) -> Str { @first_id else @id }

// A review that blames one rating doesn't settle a later disagreement with another.
pub fn Entry.needs_review(self) -> Bool {
  doubt = @doubt else return false
  verdict = @verdict else return true
  verdict.blamed is some(blamed) and not blamed.is_same_as(doubt.rival)
}

// Whether this rating is in doubt, and `observer` made either it or its rival.
pub fn Entry.involves(self, observer: Str) -> Bool {
  @doubt is some(doubt) and (@judgment.is_by(observer) or doubt.rival.is_by(observer))
}

// What has become of a saved rating. It counts if it's kept or set aside. A repeat is an imported
// one that doesn't count, since the same rating from the field does.
pub table Outcome | title: Str {
  kept            | "Kept"
  set_aside       | "Set aside"
  repeat          | "Repeat"
  withdrawn       | "Withdrawn"
}

// `entries` are the ratings that count, oldest first, and those with no doubt are kept. The other
// two lists are in the order that they were saved.
pub data History {
  key id: Int,
  details: LogDetails,
  is_retired: Bool,
  is_wanted: Bool,
  entries: List<Entry>,
  repeats: List<Entry>,
  withdrawn: List<Entry>,
}

pub data SavedRating { entry: read Entry, outcome: Outcome }

// Every rating of the log: those that count, then the repeats, and then those that are withdrawn.
pub fn History.all_saved(self) -> List<SavedRating> {
  var saved = List<SavedRating>()
  for entry in @entries {
    saved.push(SavedRating { entry, outcome: if entry.doubt is none { :kept } else { :set_aside } })
  }

  for entry in @repeats { saved.push(SavedRating { entry, outcome: :repeat }) }
  for entry in @withdrawn { saved.push(SavedRating { entry, outcome: :withdrawn }) }
  saved
}

// The newest kept rating's class.
pub fn History.stage(self) -> Stage? {
  @entries.last_where(entry => entry.doubt is none)?.judgment.stage
}

pub fn History.count_set_aside(self) -> Int { @entries.count(entry => entry.doubt is not none) }

pub fn History.is_rated_in(self, year: Int) -> Bool {
  @entries.any(entry => entry.judgment.date.year == year)
}
