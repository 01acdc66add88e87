// The plot leader's review of the ratings that are set aside.
import calls { Seen }
import time
import server/backend { Now, ServerZone, Staff }
import server/private_rows { Private }
import ../share/findings { Finding }
import ../share/histories { Entry, History }
import ../share/plot { LogDetails, Note }
import ./access
import ./history
import ./state { Review, State }
import ./today { Today }

// A rating that's set aside, with the rest of its log's history. A review is refused if any of this
// has changed since the leader saw it, so `entries` has no notes or reviews, which the chart omits.
pub data Case { key id: Text, log_id: Int, entry: Entry, entries: List<Entry>, is_open: Bool }

pub data ListedCase { case: Case, details: LogDetails, is_retired: Bool, is_wanted: Bool }

// The counts are of all the pages.
pub data CasePage {
  cases: List<ListedCase>,
  page: Size,
  page_count: Size,
  open: Int,
  reviewed: Int,
}

const page_size = 10

// Gives the newest first. `observer` narrows them to those that involve that person.
export query list(
  staff: Staff,
  db: State,
  is_reviewed: Bool,
  observer: Text?,
  page: Int,
) -> CasePage {
  doubts = find_doubts(db, staff, observer)
  open = doubts.count(doubt => doubt.is_open)
  var listed = doubts.filter(doubt => doubt.is_open != is_reviewed)
  listed.sort_by(doubt => doubt.date)
  listed.reverse()

  page_count = max(1, listed.size.ceil_div(page_size))
  shown = page.clamp(1, page_count)
  on_page = listed[(shown - 1) * page_size..min(shown * page_size, listed.size)]
  cases = on_page.map(doubt => {
    log = history.of_log(db, staff, doubt.log_id)
    ListedCase(log, log.entries[doubt.position])
  })

  CasePage { cases, page: shown, page_count, open, reviewed: doubts.size - open }
}

// A rating that's set aside. `position` is its place among its log's entries.
data FoundDoubt { log_id: Int, position: Size, date: time.Date, is_open: Bool }

fn find_doubts(db: State, staff: Staff, observer: Text?) -> List<FoundDoubt> {
  var doubts = List<FoundDoubt>()
  for log_id in access.log_ids(db, staff) {
    for position, entry in history.of_log(db, staff, log_id).entries {
      if entry.doubt is none or (observer is some(name) and not entry.involves(name)) { continue }
      doubts.push(FoundDoubt {
        log_id,
        position,
        date: entry.judgment.date,
        is_open: entry.needs_review(),
      })
    }
  }

  doubts
}

fn ListedCase.new(log: History, entry: Entry) -> ListedCase {
  ListedCase {
    case: Case(log, entry),
    details: log.details,
    is_retired: log.is_retired,
    is_wanted: log.is_wanted,
  }
}

fn Case.new(log: History, entry: Entry) -> Case {
  entries = log.entries.map(it => Entry { id: it.id, judgment: it.judgment, doubt: it.doubt })
  Case { id: entry.id, log_id: log.id, entry, entries, is_open: entry.needs_review() }
}

// This takes the place of any earlier review of the rating.
export mutation decide(
  staff: Staff,
  edit db: State,
  now: Now,
  zone: ServerZone,
  seen: Seen<Case>,
  finding: Finding,
  note: Note,
) {
  spec key = (seen.value.log_id, seen.value.id)
  claim db.reviews.differs_only_at(old db.reviews, key)
  claim if succeeds {
    db.counts(key)
      and db.reviews.row(key) is some(stored)
      and stored.owner == staff.id
      and state.inside(stored) == Review {
        finding,
        note,
        date: zone.to_local(now).date,
        blamed_id: if finding is :rival_misjudged {
          seen.value.entry.doubt?.rival_id
        } else {
          none
        },
      }
  }

  log = history.of_log(db, staff, seen.value.log_id)
  entry = log.entries.first_where(it => it.id == seen.value.id and it.doubt is not none)
    else fail calls.invalid("That rating is no longer set aside, so it needs no review.")
  seen.check_unchanged(Case(log, entry))
  blamed_id = if finding is :rival_misjudged { entry.doubt?.rival_id } else { none }
  review = Review { finding, note, date: Today(now, zone).date, blamed_id }
  db.reviews.put((log.id, entry.id), Private(staff.id, review))
}
