import tasks
import test_tabs { css }
import server/scenarios { anonymous, kill, start, wait }
import ./helpers { add_log, joined, line_of, rate_log, rating_call, signed_in, withdraw_rating }
import ./logs
import ./main { play, skip_to }

test "a worker's sheet has their own rating, and nobody else's" with scenarios {
  play(() => {
    (ann, bo, id) = (joined("ann"), joined("bo"), add_log(signed_in("leader"), "A1"))
    rate_log(ann, id, 3)
    expect line_of(ann, id).rating?.stage == 3
    expect line_of(bo, id).rating is none
    expect anonymous().send(Server.field.sheet()) fails e and e.kind is :signed_out
  })
}

test "at New Year the sheet is blank again, and last year's can't be changed" with scenarios {
  play(() => {
    (_, id) = (joined("ann"), add_log(signed_in("leader"), "A1"))
    skip_to("2027-12-31T23:00:00Z")
    ann = signed_in("ann")
    rate_log(ann, id, 3)
    seen = Seen.of(line_of(ann, id))
    skip_to("2028-01-01T00:01:00Z")
    expect line_of(ann, id) == Line { log_id: id, tag: "A1", year: 2028, rating: none }
    for call in [Server.field.rate(seen, 2, ""), Server.field.withdraw(seen)] {
      expect ann.send(call) fails e and e.message.starts_with("That sheet was for 2027.")
    }
  })
}

test "the year turns at the plot's midnight" with scenarios {
  play(() => {
    skip_to("2027-12-31T16:00:00Z")
    kill()
    start(["TZ=JST-9"])
    leader = signed_in("leader")
    id = add_log(leader, "A1")
    rate_log(leader, id, 1)
    expect line_of(leader, id).rating?.date == time.Date.of(2028, 1, 1)
  })
}

test "a retired log leaves the sheet and can't be rated, until it's brought back" with scenarios {
  play(() => {
    (leader, ann) = (signed_in("leader"), joined("ann"))
    id = add_log(leader, "A1")
    call = rating_call(ann, id, 5)
    leader.send(Server.logs.set_retired(id, true))
    expect ann.send(Server.field.sheet()).logs.is_empty()
    expect ann.send(call) fails e and e.message == "That log has been retired from the survey."
    leader.send(Server.logs.set_retired(id, false))
    ann.send(call)
  })
}

test "when one person's devices rate a log at once, one wins and the rest are told" with scenarios {
  play(() => {
    (ann, id) = (joined("ann"), add_log(signed_in("leader"), "A1"))
    racing = [1, 2, 3].map(stage => rating_call(ann, id, stage))
    simulate(only: [], () => {
      replies = tasks.map_index(racing.size, i => ann.post_call(racing[i]))
      winner = line_of(ann, id).rating?.stage else panic("none was saved")
      expect replies[winner - 1].status() == 200
      expect replies.count(reply => reply.contains("changed_elsewhere")) == 2
    })
  })
}

test "after 20 ratings of a log in a year, someone can only reword or withdraw the last"
    with scenarios {
  play(() => {
    (ann, bo, id) = (joined("ann"), joined("bo"), add_log(signed_in("leader"), "A1"))
    for i in 0..20 { rate_log(ann, id, 1 + i % 2) }
    expect rate_log(ann, id, 3) fails e and e.message.starts_with("You've rated this log too many")
    ann.send(rating_call(ann, id, 2, note: "Really a 3"))
    withdraw_rating(ann, id)
    rate_log(bo, id, 3)
    skip_to("2028-01-01T12:00:00Z")
    rate_log(signed_in("ann"), id, 3)
  })
}

// ## Through the page

test "a worker finds a log by its tag, rates it, corrects that and withdraws it"
    with scenarios, test_tabs {
  play(() => {
    for tag in ["A10", "A1", "A2"] { _ = add_log(signed_in("leader"), tag) }
    tab = joined("ann").open_tab("/")
    expect tab.texts(css(".tile .tag")) == ["A1", "A2", "A10"]
    tab.type("Find a tag", "a 1")
    expect tab.texts(css(".tile .tag")) == ["A1", "A10"]
    tab.press_in("Find a tag", "enter")
    tab.click("Save rating")
    expect tab.is_visible("Choose the class that fits best.")
    tab.click("3, Softening")
    tab.type("Note (optional)", "Hollow at the base")
    tab.click("Save rating")
    expect tab.is_visible("You've rated 1 of 3 logs.")
    expect tab.texts(css(".tile .tag")) == ["A2", "A10"]

    for step in ["Rated (1)", "Rate A1"] { tab.click(step) }
    expect tab.is_checked("3, Softening") and tab.value("Note (optional)") == "Hollow at the base"
    for step in ["2, Loosening", "Save correction", "Rated (1)", "Rate A1"] { tab.click(step) }
    expect tab.is_visible("You rated this log 2 on Mar 1, 2027.")
    for step in ["Withdraw this rating", "Withdraw", "Back to the sheet"] { tab.click(step) }
    expect tab.is_visible("You've rated 0 of 3 logs.")
  })
}

test "the form tells a correction from a second look, and each gets the date that it says"
    with scenarios, test_tabs {
  play(() => {
    id = add_log(signed_in("leader"), "A1")
    first_visit = joined("ann")
    unrated = first_visit.open_tab("/field/{id}")
    expect unrated.is_visible("Save rating") and unrated.count(css(".saved")) == 0
    unrated.close()
    rate_log(first_visit, id, 4)
    skip_to("2027-10-10T12:00:00Z")
    tab = signed_in("ann").open_tab("/field/{id}")
    for step in ["2, Loosening", "Save correction", "Rated (1)", "Rate A1"] { tab.click(step) }
    expect tab.texts(css(".saved p")) == [
      "You rated this log 2 on Mar 1, 2027.",
      "Tapped the wrong class? Correct it below. The correction keeps this rating's date, Mar 1, 2027, and its place in that day.",
      "Looked at the log again? Withdraw this rating and rate it afresh, which is dated today.",
      "Wrong log? Just withdraw it.",
    ]

    for step in [
      "Withdraw this rating",
      "Withdraw",
      "3, Softening",
      "Save rating",
      "Rated (1)",
      "Rate A1",
    ] {
      tab.click(step)
    }

    expect tab.is_visible("You rated this log 3 on Oct 10, 2027.")
  })
}

test "the map puts each log where it lies, and a section narrows the sheet"
    with scenarios, test_tabs {
  play(() => {
    (leader, ann) = (signed_in("leader"), joined("ann"))
    for details in [
      LogDetails { tag: "A1", section: "Creek", east: -10.00, north: 0.00 },
      LogDetails { tag: "A2", section: "Ridge", east: 70.00, north: 35.00 },
      LogDetails { tag: "A3", section: "Ridge" },
    ] {
      _ = leader.send(Server.logs.add(details))
    }

    rate_log(ann, 2, 4)

    // The grid is 80 m by 40 m, at 6 units to a meter.
    tab = ann.open_tab("/field")
    expect tab.attribute(css(".pin.unrated"), "transform") == "translate(0 240)"
    expect tab.attribute(css(".pin.stage-4"), "transform") == "translate(480 30)"
    expect tab.has_text(css("figcaption"), "each square is 10 m. The map leaves out 1 log with")
    tab.type("Section", "Ridge")
    expect tab.texts(css(".tile .tag")) == ["A3"]
  })
}

test "a whole tag and Enter open that log, whichever section is showing" with scenarios, test_tabs {
  play(() => {
    leader = signed_in("leader")
    plot = [("A1", "Creek"), ("A10", "Ridge"), ("A100", "")]
    for (tag, section) in plot {
      _ = leader.send(Server.logs.add(LogDetails { tag, section }))
    }

    tab = joined("ann").open_tab("/field")
    tab.type("Section", each("The whole plot", "Creek", "Ridge"))
    (typed, _) = plot[each(0..3)]
    tab.type("Find a tag", typed)
    tab.press_in("Find a tag", "enter")
    expect tab.texts(css("h1")) == ["Log {typed}"]
  })
}

test "a rating that's overtaken by the log's retirement is refused in words"
    with scenarios, test_tabs {
  play(() => {
    leader = signed_in("leader")
    id = add_log(leader, "A1")
    tab = joined("ann").open_tab("/field/{id}")
    tab.click("5, Nearly soil")
    tab.set_network(:late_request(2s))
    tab.click("Save rating")
    leader.send(Server.logs.set_retired(id, true))
    wait(10s)
    expect tab.has_text(css("body"), "That log has been retired from the survey.")
  })
}
