import test_tabs { css }
import server/scenarios
import ./helpers { add_log, import_ratings, joined, signed_in }
import ./main { play }

test "a leader adds logs, which are listed in the order of their tags" with scenarios, test_tabs {
  play(() => {
    tab = signed_in("leader").open_tab("/logs")
    expect tab.is_visible("No logs have been tagged yet.")
    for tag in ["A10", " A9 "] {
      tab.click("Add a log")
      tab.type("Tag", tag)
      tab.click("Add")
    }

    expect tab.texts(css("td .tag")) == ["A9", "A10"]
  })
}

test "a tag that's taken, or half a position, is explained" with scenarios, test_tabs {
  play(() => {
    leader = signed_in("leader")
    _ = add_log(leader, "A1")
    tab = leader.open_tab("/logs")
    tab.click("Add a log")
    tab.type("Tag", "a 1")
    tab.type("Meters east", "12.5")
    tab.click("Add")
    expect tab.is_visible("Another log already has the tag a 1.")
    tab.type("Tag", "A2")
    tab.click("Add")
    expect tab.is_visible("Give both east and north, or neither.")
  })
}

test "an edit can't take another log's tag, or undo an edit that it didn't see" with scenarios {
  play(() => {
    leader = signed_in("leader")
    (id, _) = (add_log(leader, "A1"), add_log(leader, "A2"))
    seen = LogDetails { tag: "A1" }
    expect leader.send(Server.logs.update(id, Edit.of(seen, LogDetails { tag: "a2" }))) fails e
      and e.message == "Another log already has the tag a2."

    _ = leader.send(Server.logs.update(id, Edit.of(seen, LogDetails { ..seen, species: "Oak" })))
    stale = Edit.of(seen, LogDetails { ..seen, species: "Ash" })
    expect leader.send(Server.logs.update(id, stale)) fails e and e.code == "changed_elsewhere"
  })
}

test "a leader edits a log and retires it, which a worker can't" with scenarios, test_tabs {
  play(() => {
    (leader, ann) = (signed_in("leader"), joined("ann"))
    id = add_log(leader, "A1")
    tab = leader.open_tab("/logs/{id}")
    tab.click("Edit")
    tab.type("Tag", "B7")
    tab.click("Save")
    tab.click("Retire")
    expect tab.texts(css("h1")) == ["Log B7 Retired"]
    tab.click("All logs")
    expect tab.is_visible("B7") and tab.is_visible("(retired)")
    expect ann.send(Server.logs.set_retired(id, false)) fails e and e.kind is :forbidden
    expect ann.open_tab("/logs/{id}").texts(css("h1")) == ["Only a plot leader can see that."]
  })
}

test "the table shows a log's latest twelve ratings, but counts them all"
    with scenarios, test_tabs {
  play(() => {
    leader = signed_in("leader")
    rows = List.filled_by(13, i => "A1,{2010 + i}-07-01,{if i == 0 { 5 } else { 2 }},Tom")
    import_ratings(leader, rows.join("\n"))
    tab = leader.open_tab("/logs")
    expect tab.texts(css(".strip .stage-chip")) == List.filled(12, Text("2"))
    expect tab.texts(css("tbody td"))[4..] == ["2", "1", "Jul 1, 2022"]
    tab.click("A1")
    expect tab.count(css("tbody tr")) == 13
  })
}
