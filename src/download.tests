import calls { Edit }
import test_tabs
import time
import server/scenarios
import ../share/stages { Stage }
import ./helpers {
  add_log, csv_file, first_case, import_ratings, invited, joined, rate_log, rating_call, signed_in,
  withdraw_rating,
}
import ./main { play }
import ./logs
import ./people
import ./records
import ./reviews
import ./spreadsheet { PastRating, Record }

test "the download has every rating and its outcome, and importing it adds nothing"
    with scenarios, test_tabs {
  play(() => {
    (leader, ann) = (signed_in("leader"), joined("ann"))
    import_ratings(leader, "A1,2020-07-01,4,Tom")
    _ = leader.send(Server.logs.add(LogDetails { tag: "007", east: -1.50, north: 2.00 }))
    rate_log(ann, 1, 1)
    for note in ["soft", "wet", "=soft, wet"] { ann.send(rating_call(ann, 1, 3, note: note)) }
    leader.send(Server.reviews.decide(first_case(leader), :unsure, "Long ago"))

    text = leader.send(Server.download.everything())
    expect csv.rows(text, ',')[1..].map(cells => cells.join("|")) == [
      "A1||||||2020-07-01|4|Tom||imported|set aside|Can't tell|Long ago||",
      "A1||||||2027-03-01|3|ann|'=soft, wet|blind|kept|||soft|2027-03-01",
      "A1||||||2027-03-01|1|ann||blind|withdrawn||||2027-03-01",
      "'007|||-1.50|2.00|||||||||||",
    ]
    expect leader.send(Server.records.preview(csv_file(text))) == records.Additions {
      repeats: 2,
      unread_columns: ["origin", "outcome", "finding", "review note", "first note", "entered"],
    }

    tab = leader.open_tab("/records")
    tab.click("Download CSV")
    expect tab.downloads().size == 1
  })
}

test "a log whose only rating is withdrawn also has a bare row, so an empty plot gets it"
    with scenarios {
  var text = ""
  play(() => {
    (leader, ann) = (signed_in("leader"), joined("ann"))
    (id, _) = (add_log(leader, "A1"), add_log(leader, "A2"))
    rate_log(ann, id, 2)
    withdraw_rating(ann, id)
    text = leader.send(Server.download.everything())
    expect csv.rows(text, ',')[1..].map(cells => cells.join("|")) == [
      "A1||||||2027-03-01|2|ann||blind|withdrawn||||2027-03-01",
      "A1|||||||||||||||",
      "A2|||||||||||||||",
    ]
  })

  play(() => {
    added = signed_in("leader").send(Server.records.import_file(csv_file(text)))
    expect added.tags == ["A1", "A2"] and added.ratings == 0
  })
}

test "a download adds nothing after its observer has changed their name" with scenarios {
  play(() => {
    (leader, (ann, ann_id)) = (signed_in("leader"), invited("ann", each(:worker, :leader)))
    bo = joined("bo")
    (_, id) = (add_log(leader, "A1"), add_log(leader, "A2"))
    import_ratings(leader, "A2,2025-07-01,3,Ann")
    rate_log(ann, id, 4)
    rate_log(bo, id, 2)
    file = csv_file(leader.send(Server.download.everything()))
    _ = leader.send(Server.people.rename(ann_id, Edit.of("ann", "Ann Lee")))
    for call in [Server.records.preview(file), Server.records.import_file(file)] {
      added = leader.send(call)
      expect (added.ratings, added.repeats) == (0, 3) and added.observers.is_empty()
    }

    expect leader.send(Server.logs.one(id)).entries.size == 3
  })
}

test "two people's like ratings both reach an empty plot, but only once" with scenarios {
  var text = ""
  play(() => {
    leader = signed_in("leader")
    (id, _) = (add_log(leader, "A1"), add_log(leader, "A2"))
    for name in ["ann", "bo"] { rate_log(joined(name), id, 3) }
    text = leader.send(Server.download.everything())
  })

  play(() => {
    (leader, call) = (signed_in("leader"), Server.records.import_file(csv_file(text)))
    expect leader.send(Server.logs.list()).is_empty()
    expect leader.send(call).ratings == 2
    expect leader.send(call).ratings == 0
  })
}

// These mean something to a CSV reader or to a spreadsheet.
const awkward: List<Text> = [
  "=", "+", "-", "@", "'", "\"", ",", ";", "|", "a\nb", "a\tb", "007", "1e5", "true", "é",
]

type Piece = Int where 0 <= it < 15
type Pieces = List<Piece> where 1 <= it.size <= 4
type Year = Int where 1900 <= it <= 2026

data Drawn {
  tag: Pieces,
  species: Pieces,
  observer: Pieces,
  note: Pieces,
  year: Year,
  stage: Stage,
}

type FewDrawn = List<Drawn> where it.size <= 4

fn spelled(pieces: Pieces) -> Text { pieces.map(piece => awkward[piece]).join("") }

test "what's imported is saved as it was written, and a download reads back the same" (
  drawn: FewDrawn,
) with scenarios {
  var written = List<Record>(), sheet = csv.Writer.for_people(',')
  sheet.write_row(["tag", "species", "date", "class", "observer", "note"])
  for i, row in drawn {
    log = LogDetails { tag: "{spelled(row.tag)}{i}", species: spelled(row.species) }
    past = PastRating {
      date: time.Date { year: row.year, month: 7, day: 1 },
      stage: row.stage,
      observer: spelled(row.observer),
      note: spelled(row.note),
    }

    written.push(Record { log, rating: past })
    sheet.write_row([log.tag, log.species, "{past.date}", "{past.stage}", past.observer, past.note])
  }

  file = csv_file(sheet.take_text())
  play(() => {
    leader = signed_in("leader")
    expect leader.send(Server.records.import_file(file)).ratings == written.size
    for i, given in written {
      log = leader.send(Server.logs.one(i + 1))
      [entry] = log.entries else panic("each log has one rating")
      made = entry.judgment
      past = PastRating {
        date: made.date,
        stage: made.stage,
        observer: made.observer,
        note: entry.note,
      }

      expect Record { log: log.details, rating: past } == given
    }

    text = leader.send(Server.download.everything())
    expect spreadsheet.read_records(text.bytes, time.date(Clock.now())).records == written
  })
}
