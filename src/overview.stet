// The whole plot at a glance, for its leader.
import server/backend { Now, ServerZone, Staff }
import ../share/plot { LogDetails }
import ../share/stages { Stage, last_stage }
import ./history { History }
import ./state { State }
import ./today { Today }

pub data SurveyedLog {
  key id: Int,
  details: LogDetails,
  stage: Stage?,
  is_rated_this_year: Bool,
  is_wanted: Bool,
  needs_review: Bool,
}

// `counts` has the number of logs in each class, going by their last kept rating of that year.
pub data Census { key year: Int, counts: List<Int> }

// `logs` leaves out those that are retired, but their ratings count in all the rest.
pub data Overview {
  year: Int,
  logs: List<SurveyedLog>,
  ratings: Int,
  set_aside: Int,
  to_review: Int,
  years: List<Census>,
}

export query of_plot(staff: Staff, db: State, now: Now, zone: ServerZone) -> Overview {
  (year, logs) = (Today(now, zone).year(), history.of_every_log(db, staff))
  Overview {
    year,
    logs: logs.filter(log => not log.is_retired).map(log => SurveyedLog(log, year)),
    ratings: logs.sum(log => Int(log.entries.size)),
    set_aside: logs.sum(log => log.count_set_aside()),
    to_review: logs.sum(count_to_review),
    years: censuses(logs),
  }
}

fn SurveyedLog.new(log: History, year: Int) -> SurveyedLog {
  SurveyedLog {
    id: log.id,
    details: log.details,
    stage: log.stage(),
    is_rated_this_year: log.is_rated_in(year),
    is_wanted: log.is_wanted,
    needs_review: count_to_review(log) > 0,
  }
}

fn count_to_review(log: History) -> Int { log.entries.count(entry => entry.needs_review()) }

fn censuses(logs: [History]) -> List<Census> {
  var years = Map<Int, Census>()
  for log in logs {
    for year, stage in last_kept_by_year(log) {
      edit census = years.get_or_insert(year, Census { year, counts: List.filled(last_stage, 0) })
      census.counts[stage - 1] += 1
    }
  }

  years.values().sorted_by(census => census.year)
}

fn last_kept_by_year(log: History) -> Map<Int, Stage> {
  var stages = Map<Int, Stage>()
  for entry in log.entries {
    if entry.doubt is none { stages[entry.judgment.date.year] = entry.judgment.stage }
  }

  stages
}
