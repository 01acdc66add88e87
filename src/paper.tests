import csv
import tasks
import test_tabs { css }
import server/scenarios { TestClient, anonymous }
import ./download
import ./helpers {
  count_saved, crew_later, crew_on, csv_file, four_tags, history_of, import_ratings, line_of,
  paper_line, rate_log, rating_call, retag_call, sheet_call, sheet_withdrawal_call, sheets_of,
  signed_in, withdraw_rating,
}
import ./logs
import ./main { play, skip_to }
import ./records
import ./visits

// ## Entering

test "a rating from paper is dated the day of the visit, so a later one is kept" with scenarios {
  play(() => {
    rate_log(crew_on("2027-09-10").1, 1, 3)
    (ann, _, leader) = crew_later("2027-10-10")
    ann.send(sheet_call("2027-05-10", [paper_line("A1", 2), paper_line("A10", 5, note: "hollow")]))
    expect count_saved(leader) == 3
    expect history_of(leader, 1) == ["2027-05-10 ann 2 kept", "2027-09-10 bo 3 kept"]
    expect leader.send(Server.logs.one(1)).entries.all(entry => entry.origin is :blind)
    expect line_of(ann, 3).rating.map(it => ("{it.date}", it.stage, it.note))
      == some(("2027-05-10", 5, "hollow"))
  })
}

test "a rating from paper follows those already saved for its day" with scenarios {
  play(() => {
    rate_log(crew_on("2027-09-10").1, 1, 3)
    (ann, _, leader) = crew_later("2027-10-10")
    ann.send(sheet_call("2027-09-10", [paper_line("A1", 2), paper_line("A10", 5, note: "hollow")]))
    expect history_of(leader, 1) == ["2027-09-10 bo 3 set aside", "2027-09-10 ann 2 kept"]
    expect leader.send(Server.logs.one(1)).entries[0].doubt?.is_tie == true
  })
}

test "within its day, a rating from paper goes by when it was saved" with scenarios {
  play(() => {
    (ann, bo, leader) = crew_on("2027-10-10")
    day = each("2027-05-10", "2027-10-10")
    import_ratings(leader, "A1,{day},1,Tom")
    ann.send(sheet_call(day, [paper_line("A1", 2)]))
    import_ratings(leader, "A1,{day},3,Eve")
    rate_log(bo, 1, 4)
    expect history_of(leader, 1)
      == ["{day} Tom 1 kept", "{day} ann 2 kept", "{day} Eve 3 kept", "2027-10-10 bo 4 kept"]
  })
}

test "a sheet's day runs from January 1 to today" with scenarios {
  play(() => {
    (ann, _, leader) = crew_on("2027-10-10")
    lines = [paper_line("A1", 2)]
    expect ann.send(sheet_call("2027-10-11", lines)) fails e and e.message.contains("after today")
    expect ann.send(sheet_call("2026-12-31", lines)) fails e and e.message.contains("to import")
    day = each("2027-01-01", "2027-10-10")
    ann.send(sheet_call(day, lines))
    expect history_of(leader, 1) == ["{day} ann 2 kept"]

    expect crew_later("2028-01-02").1.send(sheet_call("2027-12-30", lines)) fails e
      and e.message.ends_with("Give an earlier year's paper to the plot leader to import.")
  })
}

test "a sheet's day goes by the plot's midnight" with scenarios {
  play(() => {
    _ = crew_on("2027-12-31")
    skip_to("2027-12-31T16:00:00Z")
    scenarios.kill()
    scenarios.start(["TZ=JST-9"])
    (ann, lines) = (signed_in("ann"), [paper_line("A1", 2)])
    expect ann.send(sheet_call("2027-12-31", lines)) fails e and e.message.contains("to import")
    ann.send(sheet_call("2028-01-01", lines))
  })
}

test "a sheet needs a day, a class from 1 to 5 on each line, and no log twice" with scenarios {
  play(() => {
    (ann, _, leader) = crew_on("2027-10-10")
    expect ann.send(sheet_call("2027-05-10", [])) fails e
      and e.message == "Enter a class for at least one log."
    twice = [paper_line("A1", 2), paper_line("A2", 2), paper_line("A1", each(2, 3))]
    expect ann.send(sheet_call("2027-05-10", twice)) fails e
      and e.message == "Log A1 is on the sheet twice."
    expect anonymous().send(sheet_call("2027-05-10", twice[..1])) fails e and e.kind is :signed_out

    good = `{"day": "2027-05-10", "lines": [{"log_id": 1, "tag": "A1", "stage": 2, "note": "x"}]}`
    for (part, mistake) in [(`"2027-05-10"`, "null"), (": 2,", ": 6,"), (": 2,", ": null,")] {
      expect ann.post("/_calls/field/enter_sheet", good.replace(part, mistake)).status() == 400
    }

    expect count_saved(leader) == 0
    expect ann.post("/_calls/field/enter_sheet", good).status() == 200
  })
}

test "a refusal names every log that has been rated, retired or retagged" with scenarios {
  play(() => {
    (ann, bo, leader) = crew_on("2027-10-10")
    call = sheet_call("2027-05-10", four_tags.map(tag => paper_line(tag, 3)))
    rate_log(bo, 2, 5)
    for id in [1, 4] { rate_log(ann, id, 1) }
    leader.send(Server.logs.set_retired(3, true))
    _ = leader.send(retag_call(leader, 2, "a 2"))
    refusal =
      "Nothing was saved. You've already rated this year: A1, B1. No longer in the survey: A10."
    expect ann.send(call) fails e and e.message == refusal

    // Nor does it help that another log has taken the tag.
    for (id, tag) in [(2, "C7"), (3, "A2")] { _ = leader.send(retag_call(leader, id, tag)) }
    expect ann.send(call) fails e and e.message == "{refusal} Retagged since you typed: A2."
    expect count_saved(leader) == 3
  })
}

test "a sheet can't take a log past someone's 20 ratings in a year" with scenarios {
  play(() => {
    (ann, bo, leader) = crew_on("2027-10-10")
    for (id, count) in [(1, 20), (2, 19)] {
      for i in 0..count { rate_log(ann, id, 1 + i % 2) }
      withdraw_rating(ann, id)
    }

    lines = [paper_line("A1", 2), paper_line("A2", 3)]
    bo.send(sheet_call("2027-05-10", lines))
    expect ann.send(sheet_call("2027-05-10", lines)) fails e
      and e.message == "Nothing was saved. You've rated too many times this year: A1."
    expect count_saved(leader) == 41
    ann.send(sheet_call("2027-05-10", lines[1..]))
    crew_later("2028-01-02").0.send(sheet_call("2028-01-01", lines))
  })
}

test "a rating from paper answers a request for a visit, unless it's a second try" with scenarios {
  play(() => {
    (ann, _, leader) = crew_on("2027-08-01")
    rate_log(ann, 1, 4)
    for id in [1, 2] { leader.send(Server.visits.set_wanted(id, true)) }
    withdraw_rating(ann, 1)
    ann.send(sheet_call("2027-05-10", [paper_line("A1", 2), paper_line("A2", 3)]))
    expect [1, 2].map(id => leader.send(Server.logs.one(id)).is_wanted) == [true, false]
  })
}

test "when overlapping sheets are sent at once, one is saved whole and the rest not at all"
    with scenarios {
  play(() => {
    (ann, bo, leader) = crew_on("2027-10-10")
    sheets: List<List<Text>> = [["A1", "A2"], ["A2", "A10"], ["A10", "A1"]]
    racing = sheets.map(tags => sheet_call("2027-05-10", tags.map(tag => paper_line(tag, 2))))
    simulate(only: [], () => {
      replies = tasks.map_index(4, i => if i < 3 {
        ann.post_call(racing[i])
      } else {
        bo.post_call(racing[0])
      })

      [winner] = [0, 1, 2].filter(i => replies[i].status() == 200) else panic("just one is saved")
      rated = ann.send(Server.field.sheet()).logs.filter(log => log.line.rating is not none)
      expect rated.map(log => Text(log.details.tag)).sorted() == sheets[winner].sorted()
      expect replies[3].status() == 200 and count_saved(leader) == 4
      expect sheets_of(ann) == ["2027-05-10: 2"]
    })
  })
}

test "a sheet is saved whole and once, even if the server crashes or its disk fails"
    with scenarios {
  play(() => {
    (ann, _, leader) = crew_on("2027-10-10")
    call = sheet_call("2027-05-10", four_tags.map(tag => paper_line(tag, 2)))
    same_try = ann.with_header("idempotency-key", "first")
    _ = simulate(() => same_try.post_call(call))
    expect (count_saved(leader), sheets_of(ann).size) is (0, 0) | (4, 1)
    same_try.send(call)
    expect count_saved(leader) == 4 and sheets_of(ann) == ["2027-05-10: 4"]

    // A very late repeat doesn't bring it back either.
    ann.send(sheet_withdrawal_call(ann))
    same_try.send(call)
    expect sheets_of(ann) == ["2027-05-10: 0"]
  })
}

// ## In the history

// Gives the date, class, observer and day of entry of each of A1's rows in the download.
fn downloaded(leader: TestClient) -> List<Text> {
  rows = csv.rows(leader.send(Server.download.everything()), ',')
  expect rows[0].last() == "entered"
  rows.filter(row => row[0] == "A1").map(row => "{row[6..9].join(" ")} {row[row.size - 1]}")
}

test "a leader sees that a rating came from paper, and when it was entered"
    with scenarios, test_tabs {
  play(() => {
    rate_log(crew_on("2027-09-10").1, 1, 3)
    (ann, _, leader) = crew_later("2027-10-10")
    ann.send(sheet_call("2027-05-10", [paper_line("A1", 2), paper_line("A10", 5, note: "hollow")]))
    expect leader.open_tab("/logs/1").texts(css("tbody td")).chunks(5).map(it => it.join("|")) == [
      "Sep 10, 2027|3|bo|Kept|",
      "May 10, 2027|2|ann|Kept|From a paper sheet that was entered on Oct 10, 2027.",
    ]

    expect downloaded(leader) == ["2027-05-10 2 ann 2027-10-10", "2027-09-10 3 bo 2027-09-10"]
    added =
      leader.send(Server.records.import_file(csv_file(leader.send(Server.download.everything()))))
    expect (added.ratings, added.repeats) == (0, 3) and added.tags.is_empty()
  })
}

test "a rating from paper is corrected and reworded like any other" with scenarios, test_tabs {
  play(() => {
    crew_on("2027-10-10").0.send(sheet_call("2027-05-10", [paper_line("A1", 2)]))
    rate_log(crew_later("2027-10-12").0, 1, 1)
    (ann, _, leader) = crew_later("2027-10-14")
    ann.send(rating_call(ann, 1, 1, note: "firm"))
    expect downloaded(leader) == ["2027-05-10 1 ann 2027-10-12", "2027-05-10 2 ann 2027-10-10"]
    expect leader.open_tab("/logs/1").texts(css("tbody td:last-child")) == [
      "From a paper sheet that was entered on Oct 10, 2027. Entered as a correction on Oct 12, 2027. “firm”",
      "From a paper sheet that was entered on Oct 10, 2027.",
    ]
  })
}

// ## Taking a sheet back

test "withdrawing a sheet takes its corrections, leaves a fresh rating and brings a request back"
    with scenarios {
  play(() => {
    crew_on("2027-08-01").2.send(Server.visits.set_wanted(2, true))
    (ann, _, leader) = crew_later("2027-10-10")
    lines = [paper_line("A1", 2), paper_line("A2", 3), paper_line("A10", 4)]
    ann.send(sheet_call("2027-05-10", lines))
    expect not leader.send(Server.logs.one(2)).is_wanted
    rate_log(ann, 1, 1)
    expect history_of(leader, 1) == ["2027-05-10 ann 1 kept"]
    withdraw_rating(ann, 3)
    rate_log(ann, 3, 5)
    expect sheets_of(ann) == ["2027-05-10: 2"]

    mistaken = sheet_withdrawal_call(ann)
    ann.send(mistaken)
    expect [1, 2, 3].flat_map(id => history_of(leader, id)) == ["2027-10-10 ann 5 kept"]
    expect leader.send(Server.logs.one(1)).withdrawn.size == 2
    expect leader.send(Server.logs.one(2)).is_wanted

    // A late repeat of the withdrawal leaves the new sheet alone.
    ann.send(sheet_call("2027-05-11", lines[..2]))
    ann.send(mistaken)
    expect [1, 2].flat_map(id => history_of(leader, id))
      == ["2027-05-11 ann 2 kept", "2027-05-11 ann 3 kept"]
    expect sheets_of(ann) == ["2027-05-11: 2", "2027-05-10: 0"]
  })
}

test "sheets are listed by entry, and one is withdrawn alone, even from a retired log"
    with scenarios {
  play(() => {
    (ann, _, leader) = crew_on("2027-10-10")
    ann.send(sheet_call("2027-06-01", [paper_line("B1", 1)]))
    ann.send(sheet_call("2027-05-10", [paper_line("A1", 2), paper_line("A2", 3)]))
    leader.send(Server.logs.set_retired(2, true))
    expect sheets_of(ann) == ["2027-05-10: 2", "2027-06-01: 1"]
    ann.send(sheet_withdrawal_call(ann))
    expect [1, 2, 4].flat_map(id => history_of(leader, id)) == ["2027-06-01 ann 1 kept"]
  })
}

test "only its owner sees or withdraws a sheet, and only during its year" with scenarios {
  play(() => {
    (ann, bo, leader) = crew_on("2027-10-10")
    for person in [leader, ann] { person.send(sheet_call("2027-05-10", [paper_line("B1", 2)])) }
    expect leader.send(Server.logs.one(4)).entries.map(entry => entry.origin) == [:sighted, :blind]
    expect sheets_of(bo).is_empty()
    anns = sheet_withdrawal_call(ann)
    for other in [bo, leader] { expect other.send(anns) fails e and e.kind is :not_found }

    (next_year, _, next_leader) = crew_later("2028-01-02")
    expect sheets_of(next_year).is_empty()
    next_year.send(sheet_call("2028-01-01", [paper_line("B1", 2)]))
    expect next_year.send(anns) fails e and e.kind is :not_found
    expect history_of(next_leader, 4).size == 3
  })
}

test "someone sees their sheets, and withdraws one after confirming" with scenarios, test_tabs {
  play(() => {
    (ann, _, leader) = crew_on("2027-10-10")
    tab = ann.open_tab("/field")
    tab.click("Your sheets")
    expect tab.is_visible("You haven't entered a sheet this year.")
    ann.send(sheet_call("2027-06-01", [paper_line("B1", 1)]))
    ann.send(sheet_call("2027-05-10", [paper_line("A1", 2), paper_line("A2", 3)]))
    tab.reload()
    for step in ["Withdraw sheet 2, of May 10, 2027", "Cancel"] { tab.click(step) }
    expect tab.texts(css(".list strong")) == ["Visit of May 10, 2027", "Visit of Jun 1, 2027"]
    expect tab.texts(css(".list small")) == [
      "Sheet 2, entered on Oct 10, 2027. 2 ratings still count.",
      "Sheet 1, entered on Oct 10, 2027. 1 rating still counts.",
    ]

    for step in ["Withdraw sheet 2, of May 10, 2027", css("dialog button", text: "Withdraw")] {
      tab.click(step)
    }

    expect tab.is_visible("Sheet 2, entered on Oct 10, 2027. 0 ratings still count.")
    expect tab.count(css(".list button")) == 1 and history_of(leader, 1).is_empty()
  })
}
