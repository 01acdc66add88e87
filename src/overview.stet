// The whole plot at a glance, for its leader.
import server/backend { Now, ServerZone, Staff }
import ../share/histories { History }
import ../share/plot { LogDetails }
import ../share/stages { Stage, last_stage }
import ./access
import ./history
import ./roles { Role }
import ./state { State }
import ./today { Today }

pub data SurveyedLog {
  key id: Int,
  details: LogDetails,
  stage: Stage?,
  is_rated_this_year: Bool,
  is_wanted: Bool,
  needs_review: Bool,
}

// `counts` has the number of logs in each class, going by their last kept rating of that year.
pub data Census { key year: Int, counts: List<Int> }

// `logs` leaves out those that are retired, but their ratings count in all the rest.
pub data Overview {
  year: Int,
  logs: List<SurveyedLog> = [],
  ratings: Int = 0,
  set_aside: Int = 0,
  to_review: Int = 0,
  years: List<Census> = [],
}

export query of_plot(staff: Staff, db: State, now: Now, zone: ServerZone) -> Overview {
  var plot = Overview { year: Today(now, zone).year() }, years = Map<Int, Census>()
  for id in access.log_ids(db, staff) {
    log = history.of_log(db, staff, id)
    if not log.is_retired { plot.logs.push(SurveyedLog(log, plot.year)) }
    plot.ratings += log.entries.size
    plot.set_aside += log.count_set_aside()
    plot.to_review += count_to_review(log)
    add_to_censuses(edit years, log)
  }

  Overview { ..plot, years: years.values().sorted_by(census => census.year) }
}

// The ids of the logs that have a rating that counts and is dated in `year`, whoever made it.
export query rated_in(staff: Staff, db: State, year: Int) -> List<Int> {
  claim if staff.role >= Role.leader.rank() { succeeds }
  claim if succeeds {
    every id: Int {
      result.has(id) == (db.logs.row(id) is not none and db.is_rated_in(id, year))
    }
  }

  ids = access.log_ids(db, staff)
  var rated = List<Int>()
  for done, id in ids {
    invariant every other: Int {
      rated.has(other) == (ids[..done].has(other) and db.is_rated_in(other, year))
    }

    if history.of_log(db, staff, id).is_rated_in(year) { rated.push(id) }
  }

  rated
}

fn SurveyedLog.new(log: History, year: Int) -> SurveyedLog {
  SurveyedLog {
    id: log.id,
    details: log.details,
    stage: log.stage(),
    is_rated_this_year: log.is_rated_in(year),
    is_wanted: log.is_wanted,
    needs_review: count_to_review(log) > 0,
  }
}

fn count_to_review(log: History) -> Int { log.entries.count(entry => entry.needs_review()) }

fn add_to_censuses(edit years: Map<Int, Census>, log: History) {
  for year, stage in last_kept_by_year(log) {
    edit census = years.get_or_insert(year, Census { year, counts: List.filled(last_stage, 0) })
    census.counts[stage - 1] += 1
  }
}

fn last_kept_by_year(log: History) -> Map<Int, Stage> {
  var stages = Map<Int, Stage>()
  for entry in log.entries {
    if entry.doubt is none { stages[entry.judgment.date.year] = entry.judgment.stage }
  }

  stages
}
