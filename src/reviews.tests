import test_tabs { css }
import server/scenarios
import ./helpers {
  add_log, first_case, import_ratings, invited, joined, rate_log, signed_in, withdraw_rating,
}
import ./logs
import ./main { play, skip_to }

test "a leader reviews a toss-up and changes their mind, and it stays set aside"
    with scenarios, test_tabs {
  play(() => {
    leader = signed_in("leader")
    id = add_log(leader, "A1")
    rate_log(joined("ann"), id, 4)
    rate_log(joined("bo"), id, 2)
    tab = leader.open_tab("/review")
    expect tab.texts(css("h3")) == ["ann rated it 4 on Mar 1, 2027"] and tab.is_visible("Toss-up")
    tab.click("This rating was off")
    tab.type("Note", "It was raining.")
    tab.click("Save review")
    expect tab.is_visible("To review (0)") and tab.is_visible("There's nothing to review.")

    for step in ["Reviewed (1)", "Change finding", "The other was off", "Save review"] {
      tab.click(step)
    }

    verdict = "Reviewed by Plot leader on Mar 1, 2027: The other was off (bo's 2 of Mar 1, 2027). “It was raining.”"
    expect tab.is_visible(verdict)
    tab.click("Log A1")
    expect tab.texts(css("td .badge")) == ["Kept", "Set aside"]
      and tab.has_text(css("tbody"), verdict)
  })
}

test "a rating that's outvoted is no toss-up" with scenarios, test_tabs {
  play(() => {
    leader = signed_in("leader")
    id = add_log(leader, "A1")
    for name in ["ann", "bo"] { rate_log(joined(name), id, 4) }
    rate_log(joined("cy"), id, 2)
    tab = leader.open_tab("/review")
    expect tab.texts(css("h3")) == ["cy rated it 2 on Mar 1, 2027"]
      and not tab.is_visible("Toss-up")
  })
}

test "a review is refused if another leader got there first, or the doubt is gone" with scenarios {
  play(() => {
    (leader, (deputy, _), bo) = (signed_in("leader"), invited("deputy", :leader), joined("bo"))
    id = add_log(leader, "A1")
    rate_log(joined("ann"), id, 4)
    rate_log(bo, id, 2)
    call = Server.reviews.decide(first_case(leader), :unsure, "")
    expect bo.send(call) fails e and e.kind is :forbidden
    deputy.send(Server.reviews.decide(first_case(deputy), :misjudged, ""))
    expect leader.send(call) fails e and e.code == "changed_elsewhere"
    rate_log(bo, id, 4)
    expect leader.send(call) fails e and e.message.contains("no longer set aside")
  })
}

test "a review doesn't blame someone whose rating came after it" with scenarios, test_tabs {
  play(() => {
    (leader, ann, bo, cy) = (signed_in("leader"), joined("ann"), joined("bo"), joined("cy"))
    id = add_log(leader, "A1")
    rate_log(ann, id, 4)
    rate_log(bo, id, 2)
    leader.send(Server.reviews.decide(first_case(leader), :rival_misjudged, "Bo was hasty"))

    // Bo takes his rating back, and then Cy contradicts Ann.
    withdraw_rating(bo, id)
    rate_log(cy, id, 3)
    tab = leader.open_tab("/review")
    expect tab.is_visible("To review (1)")
    expect tab.is_visible("Too rotten, since cy later rated it 3, on Mar 1, 2027.")
    expect tab.has_text(css(".verdict"), "The other was off (bo's 2 of Mar 1, 2027).")
    expect tab.value("Note") == "" and not tab.is_checked("The other was off")

    for step in ["The other was off", "Save review", "Reviewed (1)"] { tab.click(step) }
    expect tab.has_text(css(".verdict"), "The other was off (cy's 3 of Mar 1, 2027).")
  })
}

test "a review stays with a class that's corrected, and only blames the class that it saw"
    with scenarios {
  play(() => {
    (leader, id) = (signed_in("leader"), add_log(signed_in("leader"), "A1"))
    rate_log(joined("ann"), id, 4)
    rate_log(joined("bo"), id, 2)
    leader.send(Server.reviews.decide(first_case(leader), :rival_misjudged, ""))
    skip_to("2027-03-02T12:00:00Z")
    for (name, stage, open) in [("bo", 3, 1), ("bo", 2, 0), ("ann", 5, 1)] {
      rate_log(signed_in(name), id, stage)
      expect signed_in("leader").send(Server.reviews.list(false, none, 1)).open == open
    }

    log = signed_in("leader").send(Server.logs.one(id))
    reviewed = (log.entries + log.withdrawn).filter(entry => entry.verdict is not none)
    expect reviewed.map(entry => entry.judgment.stage) == [4]
  })
}

test "a leader reviews two doubts of one log, one after the other" with scenarios, test_tabs {
  play(() => {
    leader = signed_in("leader")
    import_ratings(leader, "A1,2020-07-01,5,Tom\nA1,2021-07-01,4,Eve\nA1,2022-07-01,3,Zed")
    tab = leader.open_tab("/review")
    for _ in 0..2 {
      tab.click(css("article:first-of-type [value=unsure]"))
      tab.click(css("article:first-of-type .note button"))
    }

    expect tab.is_visible("Reviewed (2)")
  })
}

test "the second page has the rest, and a page past the end is the last" with scenarios, test_tabs {
  play(() => {
    (leader, ann, bo) = (signed_in("leader"), joined("ann"), joined("bo"))
    for number in 1..=12 {
      id = add_log(leader, "A{number}")
      rate_log(ann, id, 3)
      rate_log(bo, id, 2)
    }

    tab = leader.open_tab("/review")
    expect tab.count(css("article")) == 10 and tab.is_visible("To review (12)")
    tab.visit("/review?page={each(2, 9)}")
    expect tab.texts(css("article h2")) == ["Log A2", "Log A1"]
  })
}
