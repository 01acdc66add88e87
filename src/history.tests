import tasks
import test_tabs { css }
import server/scenarios { wait }
import ./helpers {
  add_log, history_of, invited, joined, line_of, rate_log, rating_call, signed_in, withdraw_rating,
}
import ./logs
import ./main { play, skip_to }
import ./observers
import ./people

test "a leader sees the older side of a fall set aside, and new ratings as they come"
    with scenarios, test_tabs {
  play(() => {
    (_, _, id) = (joined("bo"), joined("cy"), add_log(signed_in("leader"), "A1"))
    rate_log(joined("ann"), id, 4)
    skip_to("2028-07-04T12:00:00Z")
    rate_log(signed_in("bo"), id, 2)

    tab = signed_in("leader").open_tab("/logs")
    expect tab.texts(css(".strip .stage-chip")) == ["4 set aside", "2"]
    tab.click("A1")
    expect tab.texts(css("dd")) == ["2, loosening", "1", "1"]
    cells = tab.texts(css("tbody td"))
    expect cells[..5] == ["Jul 4, 2028", "2", "bo", "Kept", ""]
    expect cells[5..9] == ["Mar 1, 2027", "4", "ann", "Set aside"]
    expect cells[9..] == ["Too rotten, since bo later rated it 2, on Jul 4, 2028."]

    for name in ["cy", "ann"] { rate_log(signed_in(name), id, 4) }
    wait(15s)
    expect tab.texts(css("dd")) == ["4, collapsing", "3", "1"]
  })
}

test "a set-aside rating comes back if its rival is withdrawn, and both stay on record"
    with scenarios, test_tabs {
  play(() => {
    (ann, bo, id) = (joined("ann"), joined("bo"), add_log(signed_in("leader"), "A1"))
    rate_log(ann, id, 4)
    rate_log(bo, id, 2)
    withdraw_rating(bo, id)
    tab = signed_in("leader").open_tab("/logs/{id}")
    expect tab.texts(css("td .stage-chip")) == ["4", "2"]
    expect tab.texts(css("td .badge")) == ["Kept", "Withdrawn"]
  })
}

test "the chart joins the kept ratings, and leaves a doubtful one off the line"
    with scenarios, test_tabs {
  play(() => {
    id = add_log(signed_in("leader"), "A1")
    rate_log(joined("ann"), id, 3)
    rate_log(joined("bo"), id, 4)
    skip_to("2028-07-04T12:00:00Z")
    leader = signed_in("leader")
    rate_log(leader, id, 1)

    // The two years' columns are centered at 229 and 503, and the classes are 34 apart.
    tab = leader.open_tab("/logs/{id}")
    expect tab.texts(css(".year")) == ["2027", "2028"]
    expect tab.attribute(css(".course"), "d") == "M217 85L241 51"
    expect tab.attribute(css(".dot.set-aside"), "transform") == "translate(503 153)"
    expect tab.texts(css("dd")) == ["4, collapsing", "2", "1"]
    expect tab.has_text(css("tbody"), "Too fresh, since bo had already rated it 4 on Mar 1, 2027.")
    expect tab.has_text(css("tbody"), "Made by a plot leader, so not blind.")

    tab.click("All logs")
    expect tab.texts(css("tbody td")).join("|").contains("|4|1|Jul 4, 2028")
  })
}

test "a correction replaces this year's rating, and not last year's" with scenarios {
  play(() => {
    id = add_log(signed_in("leader"), "A1")
    rate_log(joined("ann"), id, 1)
    skip_to("2028-07-04T12:00:00Z")
    for stage in [5, 2, 2] { rate_log(signed_in("ann"), id, stage) }
    log = signed_in("leader").send(Server.logs.one(id))
    expect log.entries.map(entry => entry.judgment.stage) == [1, 2]
    expect log.withdrawn.map(entry => entry.judgment.stage) == [5]
  })
}

// Ann rates a new log in May, Bo rates it 3 in September, and it's now October.
fn rated_by_two(anns: Stage) -> Int {
  (_, _, id) = (joined("ann"), joined("bo"), add_log(signed_in("leader"), "A1"))
  skip_to("2027-05-10T12:00:00Z")
  rate_log(signed_in("ann"), id, anns)
  skip_to("2027-09-10T12:00:00Z")
  rate_log(signed_in("bo"), id, 3)
  skip_to("2027-10-10T12:00:00Z")
  id
}

test "a slip that's corrected months later doesn't count against someone else"
    with scenarios, test_tabs {
  play(() => {
    id = rated_by_two(4)
    (leader, ann) = (signed_in("leader"), signed_in("ann"))
    rate_log(ann, id, 2)
    expect history_of(leader, id) == ["2027-05-10 ann 2 kept", "2027-09-10 bo 3 kept"]
    log = leader.send(Server.logs.one(id))
    expect log.entries.map(entry => entry.corrected_on) == [time.Date.of(2027, 10, 10), none]
    expect log.withdrawn.map(entry => entry.judgment.stage) == [4]
    expect line_of(ann, id).rating.map(it => "{it.date} {it.stage}") == "2027-05-10 2"
    expect leader.send(Server.observers.report()).observers.map(it => it.involved) == [0, 0]

    expect leader.open_tab("/logs/{id}").texts(css("tbody td")).chunks(5).map(row => row.join("|"))
      == [
        "Sep 10, 2027|3|bo|Kept|",
        "May 10, 2027|2|ann|Kept|Entered as a correction on Oct 10, 2027.",
        "May 10, 2027|4|ann|Withdrawn|",
      ]
  })
}

test "a class keeps its place within the day, however often it's corrected" with scenarios {
  play(() => {
    (leader, ann, bo) = (signed_in("leader"), joined("ann"), joined("bo"))
    id = add_log(leader, "A1")
    rate_log(ann, id, 4)
    rate_log(bo, id, 3)
    rate_log(ann, id, 2)
    expect history_of(leader, id) == ["2027-03-01 ann 2 kept", "2027-03-01 bo 3 kept"]

    rate_log(ann, id, 5)
    expect history_of(leader, id) == ["2027-03-01 ann 5 set aside", "2027-03-01 bo 3 kept"]
    log = leader.send(Server.logs.one(id))
    expect log.entries[0].doubt?.is_tie == true
    expect log.withdrawn.map(entry => entry.judgment.stage) == [4, 2]
  })
}

test "a correction is blind just if a field worker saves it, whoever made the first class"
    with scenarios {
  play(() => {
    (leader, (ann, ann_id)) = (signed_in("leader"), invited("ann"))
    id = add_log(leader, "A1")
    rate_log(ann, id, 1)
    leader.send(Server.people.set_role(ann_id, :leader))
    rate_log(ann, id, 2)
    leader.send(Server.people.set_role(ann_id, :worker))
    rate_log(ann, id, 3)
    log = leader.send(Server.logs.one(id))
    expect (log.withdrawn + log.entries).map(entry => entry.origin) == [:blind, :sighted, :blind]
  })
}

test "someone who withdraws a rating and rates afresh has made a new one" with scenarios {
  play(() => {
    id = rated_by_two(2)
    (leader, ann) = (signed_in("leader"), signed_in("ann"))
    withdraw_rating(ann, id)
    rate_log(ann, id, 4)
    expect history_of(leader, id) == ["2027-09-10 bo 3 kept", "2027-10-10 ann 4 kept"]
  })
}

test "rewording a note doesn't turn an old rating into a new one" with scenarios, test_tabs {
  play(() => {
    (_, id) = (joined("bo"), add_log(signed_in("leader"), "A1"))
    first_visit = joined("ann")
    first_visit.send(rating_call(first_visit, id, 2, note: "Bark lose"))
    skip_to(each("2027-03-01T15:00:00Z", "2027-09-01T12:00:00Z"))
    (ann, bo) = (signed_in("ann"), signed_in("bo"))
    rate_log(bo, id, 3)
    ann.send(rating_call(ann, id, 2, note: "Bark loose"))

    log = signed_in("leader").send(Server.logs.one(id))
    expect log.entries.all(entry => entry.doubt is none)
    expect log.entries[0].note == "Bark loose"
    expect log.entries[0].judgment.date == time.Date.of(2027, 3, 1)
    expect line_of(ann, id).rating?.note == "Bark loose"
    tab = signed_in("leader").open_tab("/logs/{id}")
    expect tab.is_visible("“Bark loose” The note first said “Bark lose”")
  })
}

test "when a crew rates one log at once, every rating is saved" with scenarios {
  play(() => {
    leader = signed_in("leader")
    (crew, id) = (["ann", "bo", "cy"].map(joined), add_log(leader, "A1"))
    simulate(only: [], () => {
      _ = tasks.map_index(crew.size, i => rate_log(crew[i], id, i + 1))
      saved = leader.send(Server.logs.one(id)).entries
        .map(it => "{it.judgment.observer} {it.judgment.stage}")
      expect saved.sorted() == ["ann 1", "bo 2", "cy 3"]
    })
  })
}

test "a rating is saved once, whatever the network does" with scenarios, test_tabs {
  play(() => {
    leader = signed_in("leader")
    id = add_log(leader, "A1")
    tab = joined("ann").open_tab("/field/{id}")
    tab.click("2, Loosening")
    tab.set_network(each(:lost_request(1), :lost_reply(1), :repeat(5s)))
    tab.click("Save rating")
    wait(45s)
    log = leader.send(Server.logs.one(id))
    expect log.entries.size == 1 and log.withdrawn.is_empty()
    expect tab.is_visible("You've rated 1 of 1 log.")
  })
}

test "a rating is saved once, even if the server crashes or its disk fails" with scenarios {
  play(() => {
    (leader, ann) = (signed_in("leader"), joined("ann"))
    id = add_log(leader, "A1")
    (call, same_try) = (rating_call(ann, id, 2), ann.with_header("idempotency-key", "first"))
    _ = simulate(() => same_try.post_call(call))
    same_try.send(call)
    log = leader.send(Server.logs.one(id))
    expect log.entries.size == 1 and log.withdrawn.is_empty()
  })
}
