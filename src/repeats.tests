// An imported rating doesn't count while the same one from the field does.
import calls { Edit }
import csv
import test_tabs { css }
import server/scenarios { TestClient }
import ./download
import ./helpers {
  count_saved, crew_on, csv_file, first_case, history_of, import_ratings, invited, paper_line,
  rate_log, sheet_call, sheet_withdrawal_call, signed_in,
}
import ./main { play, skip_to }
import ./observers
import ./people
import ./records
import ./reviews

// The leader imports Ann's 4 and Tom's 2, and Ann then enters the same 4 from her paper.
fn entered_after_import() -> (TestClient, TestClient) {
  (ann, _, leader) = crew_on("2027-11-10")
  import_ratings(leader, "A1,2027-02-01,4,Ann\nA1,2027-02-10,2,Tom")
  ann.send(sheet_call("2027-02-01", [paper_line("A1", 4)]))
  (ann, leader)
}

fn outcomes(download: Str) -> List<Text> {
  csv.rows(download, ',').filter(cells => cells[0] == "A1").map(cells => cells[11])
}

test "a rating that's imported and then entered from paper counts once" with scenarios, test_tabs {
  var download = ""
  play(() => {
    (_, leader) = entered_after_import()
    expect history_of(leader, 1) == ["2027-02-01 ann 4 set aside", "2027-02-10 Tom 2 kept"]
    expect leader.send(Server.observers.report()).observers
        .map(it => "{it.name} {it.set_aside} of {it.ratings}")
      == ["ann 1 of 1", "Tom 0 of 1"]

    tab = leader.open_tab("/logs/1")
    expect tab.texts(css("dd")) == ["2, loosening", "1", "1"]
    expect tab.texts(css("td .badge")) == ["Kept", "Set aside", "Repeat"]
    expect tab.texts(css("tbody td"))[10..].join("|")
      == "Feb 1, 2027|4|Ann|Repeat|Imported. The same rating from the field counts in its place."

    download = leader.send(Server.download.everything())
    expect outcomes(download) == ["set aside", "kept", "repeat"]
    expect leader.send(Server.records.import_file(csv_file(download))).ratings == 0
  })

  play(() => {
    expect signed_in("leader").send(Server.records.import_file(csv_file(download))).ratings == 2
  })
}

test "a log's page and the download list those that count, then repeats, then the withdrawn"
    with scenarios, test_tabs {
  play(() => {
    (ann, bo, leader) = crew_on("2027-11-10")
    import_ratings(leader, "A1,2027-02-01,4,Ann\nA1,2027-11-10,3,Bo\nA1,2027-01-05,1,Tom")
    for stage in [1, 2, 3] { rate_log(bo, 1, stage) }
    ann.send(sheet_call("2027-02-01", [paper_line("A1", 4)]))
    expect csv.rows(leader.send(Server.download.everything()), ',')[1..8]
        .map(cells => "{cells[7]} {cells[11]}")
      == ["1 kept", "4 set aside", "3 kept", "4 repeat", "3 repeat", "1 withdrawn", "2 withdrawn"]
    expect count_saved(leader) == 7

    // The page has the newest of each group first.
    expect leader.open_tab("/logs/1")
        .texts(css("tbody td"))
        .chunks(5)
        .map(cells => "{cells[1]} {cells[3]}")
      == ["3 Kept", "4 Set aside", "1 Kept", "3 Repeat", "4 Repeat", "2 Withdrawn", "1 Withdrawn"]
  })
}

test "a repeat counts again once nothing matches it" with scenarios {
  play(() => {
    (ann, leader) = entered_after_import()
    rate_log(ann, 1, 3)
    expect history_of(leader, 1)
      == ["2027-02-01 Ann 4 set aside", "2027-02-01 ann 3 set aside", "2027-02-10 Tom 2 kept"]
    ann.send(sheet_withdrawal_call(ann))
    expect history_of(leader, 1) == ["2027-02-01 Ann 4 set aside", "2027-02-10 Tom 2 kept"]
  })
}

test "a repeat goes by the person's present name, and lasts beyond the year" with scenarios {
  play(() => {
    (leader, (ann, ann_id)) = (signed_in("leader"), invited("ann"))
    import_ratings(leader, "A1,2027-03-01,4,ANN  lee")
    rate_log(ann, 1, 4)
    expect history_of(leader, 1).size == 2
    _ = leader.send(Server.people.rename(ann_id, Edit.of("ann", "Ann Lee")))
    skip_to("2028-06-01T12:00:00Z")
    later = signed_in("leader")
    expect history_of(later, 1) == ["2027-03-01 Ann Lee 4 kept"]
    download = csv_file(later.send(Server.download.everything()))
    _ = later.send(Server.people.rename(ann_id, Edit.of("Ann Lee", "Ann Roe")))
    expect later.send(Server.records.import_file(download)).ratings == 0
    expect history_of(later, 1) == ["2027-03-01 ANN  lee 4 kept", "2027-03-01 Ann Roe 4 kept"]
  })
}

test "a review that blames an imported rating holds for the same one from paper" with scenarios {
  play(() => {
    (ann, _, leader) = crew_on("2027-11-10")
    import_ratings(leader, "A1,2027-02-01,4,Tom\nA1,2027-02-10,2,ANN")
    leader.send(Server.reviews.decide(first_case(leader), :rival_misjudged, ""))
    ann.send(sheet_call("2027-02-10", [paper_line("A1", 2)]))
    queue = leader.send(Server.reviews.list(true, none, 1))
    expect (queue.open, queue.reviewed) == (0, 1)
  })
}

test "a review stays with the imported rating, and settles its doubt again once that counts"
    with scenarios {
  play(() => {
    (ann, _, leader) = crew_on("2027-11-10")
    import_ratings(leader, "A1,2027-02-01,4,Ann\nA1,2027-02-10,2,Tom")
    leader.send(Server.reviews.decide(first_case(leader), :unsure, "Long ago"))
    ann.send(sheet_call("2027-02-01", [paper_line("A1", 4)]))
    queue = leader.send(Server.reviews.list(false, none, 1))
    expect (queue.open, queue.reviewed) == (1, 0)
    expect csv.rows(leader.send(Server.download.everything()), ',')[1..4]
        .map(cells => cells[11..14].join("|"))
      == ["set aside||", "kept||", "repeat|Can't tell|Long ago"]

    ann.send(sheet_withdrawal_call(ann))
    later = leader.send(Server.reviews.list(false, none, 1))
    expect (later.open, later.reviewed) == (0, 1)
  })
}

test "a repeat takes up room in a log that's nearly full" with scenarios {
  play(() => {
    (ann, _, leader) = crew_on("2027-11-10")
    import_ratings(leader, List.filled_by(1998, i => "A1,2020-07-01,1,Crew {i}").join("\n"))
    import_ratings(leader, "A1,2027-11-10,4,ann")
    rate_log(ann, 1, 4)
    expect import_ratings(leader, "A1,2021-07-01,1,Tom") fails e
      and e.message.starts_with("Log A1 would have more than 2,000 ratings.")
  })
}
