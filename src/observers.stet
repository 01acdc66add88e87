// Which observers are most often involved in a doubt.
import fields
import server/backend { Staff }
import ../share/histories { Doubt, Judgment }
import ../share/plot { name_key }
import ./access
import ./history
import ./state { State }

// `involved` counts the doubts in which they made the set-aside rating, its rival or both.
pub data Observer {
  key name: Text,
  ratings: Int = 0,
  involved: Int = 0,
  set_aside: Int = 0,
  percent_set_aside: Int = 0,
  too_fresh: Int = 0,
  too_rotten: Int = 0,
  toss_ups: Int = 0,
}

pub Observer is fields.Fields

// Two people, and how many doubts set one against the other.
pub data Pair { first: Text, second: Text, doubts: Int }

// Both lists begin with the most often involved.
pub data Report { observers: List<Observer>, pairs: List<Pair> }

const max_pairs = 6

export query report(staff: Staff, db: State) -> Report {
  var tally = Tally {}
  for id in access.log_ids(db, staff) {
    log = history.of_log(db, staff, id)
    for entry in log.entries {
      tally.observer(entry.judgment.observer).ratings += 1
      if entry.doubt is some(doubt) { tally.add_doubt(entry.judgment, doubt) }
    }
  }

  Report { observers: tally.ranked_observers(), pairs: tally.top_pairs() }
}

// The keys ignore how a name is capitalized and spaced.
type Tally { observers: Map<Text, Observer> = Map(), pairs: Map<(Text, Text), Pair> = Map() }

fn Tally.observer(edit self, name: Str) -> edit Observer {
  @observers.get_or_insert(name_key(name), Observer { name })
}

fn Tally.add_doubt(edit self, judgment: Judgment, doubt: Doubt) {
  edit author = @observer(judgment.observer)
  author.involved += 1
  author.set_aside += 1
  if judgment.stage < doubt.rival.stage { author.too_fresh += 1 } else { author.too_rotten += 1 }
  if doubt.is_tie { author.toss_ups += 1 }

  // Someone who contradicts themselves is involved just once.
  if doubt.rival.is_by(judgment.observer) { return }
  @observer(doubt.rival.observer).involved += 1
  @add_pair(judgment.observer, doubt.rival.observer)
}

fn Tally.add_pair(edit self, one: Str, other: Str) {
  is_in_order = name_key(one) < name_key(other)
  (first, second) = if is_in_order { (one, other) } else { (other, one) }
  key = (name_key(first), name_key(second))
  @pairs.get_or_insert(key, Pair { first, second, doubts: 0 }).doubts += 1
}

fn Tally.ranked_observers(self) -> List<Observer> {
  var ranked = @observers.values()
  for edit one in ranked {
    one.percent_set_aside = (100 * one.set_aside + one.ratings / 2) / one.ratings
  }

  ranked.sort_by(one => (-one.involved, -one.set_aside, one.name[..]))
  ranked
}

fn Tally.top_pairs(self) -> List<Pair> {
  var pairs = @pairs.values()
  pairs.sort_by(pair => (-pair.doubts, pair.first[..], pair.second[..]))
  pairs.truncate(max_pairs)
  pairs
}
