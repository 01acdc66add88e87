import tasks
import test_tabs { css }
import server/scenarios { TestClient }
import ./field
import ./helpers {
  add_log, import_ratings, joined, rate_log, rating_call, signed_in, withdraw_rating,
}
import ./logs
import ./main { play }

fn wanted_tags(person: TestClient) -> List<Text> {
  person.send(Server.field.sheet()).logs.filter(log => log.is_wanted).map(log => log.details.tag)
}

test "a visit is asked of those who haven't rated the log, and settles a toss-up"
    with scenarios, test_tabs {
  play(() => {
    (leader, ann, bo, cy) = (signed_in("leader"), joined("ann"), joined("bo"), joined("cy"))
    import_ratings(leader, "B1,2026-07-01,4,Tom\nA1,,,")
    rate_log(ann, 1, 2)
    leader.open_tab("/review").click("Ask for a visit")
    expect wanted_tags(ann).is_empty()
    expect bo.open_tab("/field").texts(css(".tile .tag")) == ["B1", "A1"]

    // A correction isn't a fresh look.
    rate_log(ann, 1, 3)
    expect wanted_tags(cy) == ["B1"]
    rate_log(bo, 1, 3)
    expect wanted_tags(cy).is_empty()
    expect leader.send(Server.logs.one(1)).entries[0].doubt?.is_tie == false
  })
}

test "a visit is still wanted if a rating of the wrong log is withdrawn" with scenarios {
  play(() => {
    (leader, ann) = (signed_in("leader"), joined("ann"))
    id = add_log(leader, "A1")
    leader.send(Server.visits.set_wanted(id, true))
    rate_log(ann, id, 3)
    withdraw_rating(ann, id)
    expect leader.send(Server.logs.one(id)).is_wanted and wanted_tags(ann) == ["A1"]
  })
}

test "withdrawing doesn't show someone a second opinion on their rating, or let them give it"
    with scenarios {
  play(() => {
    (leader, ann, bo) = (signed_in("leader"), joined("ann"), joined("bo"))
    import_ratings(leader, "A1,2026-07-01,4,Tom")
    rate_log(ann, 1, 2)
    leader.send(Server.visits.set_wanted(1, true))
    withdraw_rating(ann, 1)
    expect wanted_tags(ann).is_empty()
    rate_log(ann, 1, 4)
    expect wanted_tags(bo) == ["A1"]
  })
}

test "a visit ends when it's canceled or its log is retired" with scenarios, test_tabs {
  play(() => {
    (leader, ann) = (signed_in("leader"), joined("ann"))
    id = add_log(leader, "A1")
    tab = leader.open_tab("/logs/{id}")
    for step in ["Ask for a visit", "Cancel the visit"] { tab.click(step) }
    expect wanted_tags(ann).is_empty()

    for step in ["Ask for a visit", "Retire"] { tab.click(step) }
    expect not tab.is_visible("Ask for a visit")
    expect leader.send(Server.visits.set_wanted(id, true)) fails e and e.message.contains("retired")
    tab.click("Bring back")
    expect wanted_tags(ann).is_empty()
  })
}

test "when two people answer a visit at once and both withdraw, it's still wanted" with scenarios {
  play(() => {
    (leader, crew) = (signed_in("leader"), ["ann", "bo"].map(joined))
    id = add_log(leader, "A1")
    leader.send(Server.visits.set_wanted(id, true))
    ratings = crew.map(person => rating_call(person, id, 3))
    simulate(only: [], () => {
      _ = tasks.map_index(crew.size, i => {
        crew[i].send(ratings[i])
        withdraw_rating(crew[i], id)
      })

      log = leader.send(Server.logs.one(id))
      expect log.is_wanted and log.withdrawn.size == 2
    })
  })
}
