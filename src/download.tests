import test_tabs
import server/scenarios
import ./account { joined, signed_in }
import ./field { rating_call, record }
import ./main { play }
import ./records { csv_file, import_ratings }
import ./reviews { first_case }
import ./logs

test "the download has every rating and its outcome, and importing it adds nothing"
    with scenarios, test_tabs {
  play(() => {
    (leader, ann) = (signed_in("leader"), joined("ann"))
    import_ratings(leader, "A1,2020-07-01,4,Tom")
    _ = leader.send(Server.logs.add(LogDetails { tag: "007", east: -1.50, north: 2.00 }))
    record(ann, 1, 1)
    for note in ["soft", "wet", "=soft, wet"] { ann.send(rating_call(ann, 1, 3, note: note)) }
    leader.send(Server.reviews.decide(first_case(leader), :unsure, "Long ago"))

    text = leader.send(Server.download.everything())
    expect csv.rows(text, ',')[1..].map(cells => cells.join("|")) == [
      "A1||||||2020-07-01|4|Tom||imported|set aside|Can't tell|Long ago|",
      "A1||||||2027-03-01|3|ann|'=soft, wet|blind|kept|||soft",
      "A1||||||2027-03-01|1|ann||blind|withdrawn|||",
      "'007|||-1.50|2.00||||||||||",
    ]
    expect leader.send(Server.records.preview(csv_file(text))) == records.Additions {
      repeats: 2,
      unread_columns: ["origin", "finding", "review note", "first note"],
    }

    tab = leader.open_tab("/records")
    tab.click("Download CSV")
    expect tab.downloads().size == 1
  })
}
