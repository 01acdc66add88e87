// Printing a sheet for the field.
import test_server
import test_tabs { BrowserTab, becomes_true, css }
import server/scenarios { TestClient }
import ../share/plot { LogDetails }
import ../share/stages
import ./helpers {
  add_four_logs, crew_later, crew_on, history_of, import_ratings, invited, joined, paper_line,
  rate_log, rating_call, sheet_call, sheet_withdrawal_call, signed_in, withdraw_rating,
}
import ./logs
import ./main { play }
import ./overview
import ./people
import ./visits

test "a printout lists a section's logs with their flags, and has empty boxes"
    with scenarios, test_tabs {
  play(() => {
    (leader, ann) = (signed_in("leader"), joined("ann"))
    add_four_logs(leader)
    ann.send(rating_call(ann, 1, 4, note: "soft"))
    leader.send(Server.visits.set_wanted(2, true))
    tab = each(ann, leader).open_tab("/field")
    tab.click("Print a sheet")
    expect tab.texts(css("td .tag")) == ["A1", "A2", "A10", "B1"]
    tab.type("Section", "North")
    expect tab.is_visible("North, 3 logs")
    expect tab.texts(css("tbody td")).chunks(6).map(cells => cells.join("|"))
      == ["A1|Red oak|12.50, 60.00|||", "A2 Visit wanted|||Past the creek||", "A10|||||"]

    expect tab.count(css("td .box")) == 6
    expect tab.texts(css(".blank")) == ["Name", "Day of the visit"]
    expect tab.texts(css(".classes li"))
      == stages.all_stages.map(it => "{it}, {stages.stage_title(it)}. {stages.stage_signs(it)}")
  })
}

test "a printout is the same after rating a log, even while the page still says what was saved"
    with scenarios, test_tabs {
  play(() => {
    add_four_logs(signed_in("leader"))
    tab = each(joined("ann"), signed_in("leader")).open_tab("/field/print")
    tab.set_printing(true)
    unrated = tab.screen()
    tab.set_printing(false)
    for step in ["Back to the sheet", "Rate A1", "4, Collapsing"] { tab.click(step) }
    tab.type("Note (optional)", "soft")
    for step in ["Save rating", "Print a sheet"] { tab.click(step) }
    expect tab.is_visible("Saved A1 as class 4.")
    tab.set_printing(true)
    expect not tab.is_visible("Saved A1 as class 4.")
    expect tab.screen() == unrated
  })
}

test "a printout leaves out retired logs, and flags only what's asked of that person"
    with scenarios, test_tabs {
  play(() => {
    (leader, ann) = (signed_in("leader"), joined("ann"))
    tab = ann.open_tab("/field/print")
    expect tab.is_visible("There are no logs to rate yet.")
    add_four_logs(leader)
    rate_log(ann, 1, 4)
    for id in [1, 4] { leader.send(Server.visits.set_wanted(id, true)) }
    leader.send(Server.logs.set_retired(2, true))
    tab.reload()
    expect tab.texts(css("tbody td:first-child")) == ["A1", "A10", "B1 Visit wanted"]
  })
}

test "the longest details leave a log's boxes on the paper" with scenarios, test_tabs {
  play(() => {
    leader = signed_in("leader")
    (tag, species, directions) = ("W".repeat(20), "W".repeat(60), "W".repeat(500))
    far: plot.Coordinate? = each(none, some(-10_000_000))
    _ = leader.send(Server.logs.add(LogDetails { tag, species, directions, east: far, north: far }))
    tab = leader.open_tab("/field/print")
    tab.resize(700, 1000)
    tab.set_printing(true)
    boxes = tab.bounding_boxes(css(".box"))
    expect boxes.size == 2 and boxes.all(it => it.width >= 30.0 and it.x + it.width <= 700.0)
  })
}

test "a position takes one line, and stays out of the next column" with scenarios, test_tabs {
  play(() => {
    leader = signed_in("leader")
    (east, north): (plot.Coordinate, plot.Coordinate) =
      each((30.20, 10.10), (130.25, 210.75), (-10_000_000, -10_000_000))
    _ = leader.send(Server.logs.add(LogDetails { tag: "A1", east, north, directions: "Uphill" }))
    tab = leader.open_tab("/field/print")
    if each(false, true) { tab.click("Only logs left to rate") }
    for (width, is_printing) in [(1280, false), (390, false), (700, true)] {
      tab.resize(width, 1000)
      tab.set_printing(is_printing)
      position = tab.bounding_box(css(".position", text: "{east}, {north}"))
      expect position.height < 1.5 * tab.bounding_box(css("td .tag")).height
      expect position.x + position.width < tab.bounding_box(css("td", text: "Uphill")).x
    }
  })
}

// ## Only the logs that are left to rate

const box = "Only logs left to rate"

fn open_ticked(person: TestClient, section: Str = "The whole plot") -> BrowserTab {
  tab = person.open_tab("/field/print")
  tab.type("Section", section)
  tab.click(box)
  tab
}

// Gives the line under the title, and then the logs with their flags.
fn printed(tab: BrowserTab) -> Text {
  "{tab.texts(css("hgroup p"))[0]}: {tab.texts(css("tbody td:first-child")).join(", ")}"
}

test "the box is unticked whenever the screen opens" with scenarios, test_tabs {
  play(() => {
    tab = crew_on("2027-10-10").0.open_tab("/field/print")
    expect not tab.is_checked(box) and printed(tab) == "The whole plot, 4 logs: A1, A2, A10, B1"
    tab.click(box)
    expect printed(tab) == "The whole plot, 4 of 4 logs: A1, A2, A10, B1"
    tab.reload()
    expect not tab.is_checked(box)
    for step in [box, "Back to the sheet", "Print a sheet"] { tab.click(step) }
    expect not tab.is_checked(box)
  })
}

test "the box isn't printed, nor what's said about it" with scenarios, test_tabs {
  play(() => {
    tab = open_ticked(crew_on("2027-10-10").0)
    expect tab.screen().contains("This goes by your own ratings.")
    tab.set_printing(true)
    expect not tab.is_visible(box) and not tab.screen().contains("your own ratings")
    expect tab.is_visible("The whole plot, 4 of 4 logs")
  })
}

test "a rating from a phone or from paper leaves a log off the printout alone"
    with scenarios, test_tabs {
  play(() => {
    (ann, _, leader) = crew_on("2027-10-10")
    person = each(ann, leader)
    rate_log(person, 1, 2)
    person.send(sheet_call("2027-05-10", [paper_line("A10", 3)]))
    tab = open_ticked(person, "North")
    expect printed(tab) == "North, 1 of 3 logs: A2"
    if each(false, true) {
      tab.click(box)
      expect printed(tab) == "North, 3 logs: A1, A2, A10"
    }

    tab.click("Back to the sheet")
    expect tab.is_visible("To rate (1)") and tab.is_visible("Rated (2)")
    tab.click("Enter a sheet")
    expect tab.texts(css("td .tag")) == ["A1", "A2", "A10"]
  })
}

test "a correction counts, and a withdrawn sheet or a retired log doesn't"
    with scenarios, test_tabs {
  play(() => {
    (ann, _, leader) = crew_on("2027-10-10")
    rate_log(ann, 1, 2)
    ann.send(sheet_call("2027-05-10", [paper_line("A10", 3)]))
    rate_log(ann, 1, 3)
    ann.send(sheet_withdrawal_call(ann))
    tab = open_ticked(each(ann, leader), "North")
    expect printed(tab) == "North, 2 of 3 logs: A2, A10"
    leader.send(Server.logs.set_retired(2, true))
    expect becomes_true(3s, () => printed(tab) == "North, 1 of 2 logs: A10")
  })
}

// Ann rates A1 and Bo A2. B1 has an imported rating of this year, and A10 one of last year.
fn late_season() -> (TestClient, TestClient, TestClient) {
  (ann, bo, leader) = crew_on("2027-10-10")
  rate_log(ann, 1, 2)
  rate_log(bo, 2, 3)
  import_ratings(leader, "B1,2027-06-01,2,Tom\nA10,2026-07-01,2,Tom")
  (ann, bo, leader)
}

test "a leader's printout goes by everyone's ratings, and follows them as they change"
    with scenarios, test_tabs {
  play(() => {
    (_, bo, leader) = late_season()
    tab = open_ticked(leader)
    expect printed(tab) == "The whole plot, 1 of 4 logs: A10"
    expect not tab.screen().contains("your own ratings")
    leader.send(Server.visits.set_wanted(1, true))
    withdraw_rating(bo, 2)
    expect becomes_true(
      3s,
      () => printed(tab) == "The whole plot, 3 of 4 logs: A1 Visit wanted, A2, A10",
    )
  })
}

test "a worker's printout doesn't tell them what anyone else has rated" with scenarios, test_tabs {
  play(() => {
    (ann, bo, leader) = late_season()
    bo.send(sheet_call("2027-05-10", [paper_line("A10", 3)]))
    import_ratings(leader, "B1,2027-06-02,2,ann")
    expect printed(open_ticked(ann)) == "The whole plot, 3 of 4 logs: A2, A10, B1"
    expect ann.send(Server.overview.rated_in(2027)) fails e and e.kind is :forbidden
  })
}

test "a leader who becomes a worker goes back to their own ratings" with scenarios, test_tabs {
  play(() => {
    (_, _, leader) = late_season()
    (deputy, deputy_id) = invited("deputy", :leader)
    tab = open_ticked(deputy)
    expect printed(tab) == "The whole plot, 1 of 4 logs: A10"
    leader.send(Server.people.set_role(deputy_id, :worker))
    expect becomes_true(5s, () => printed(tab).ends_with(": A1, A2, A10, B1"))
  })
}

test "a flag keeps a log on only for those whose sheet has it" with scenarios, test_tabs {
  play(() => {
    (ann, bo, leader) = crew_on("2027-10-10")
    for person in [ann, leader] { rate_log(person, 1, 2) }
    leader.send(Server.visits.set_wanted(1, true))
    expect printed(open_ticked(each(ann, leader), "North")) == "North, 2 of 3 logs: A2, A10"
    expect printed(open_ticked(bo, "North")) == "North, 3 of 3 logs: A1 Visit wanted, A2, A10"
  })
}

test "a rating that's set aside leaves a log off too" with scenarios, test_tabs {
  play(() => {
    (ann, _, leader) = crew_on("2027-10-10")
    import_ratings(leader, "A1,2025-07-01,4,Tom\nA1,2026-07-01,4,Tom")
    rate_log(ann, 1, 2)
    expect history_of(leader, 1).last() == "2027-10-10 ann 2 set aside"
    expect printed(open_ticked(each(ann, leader), "North")) == "North, 2 of 3 logs: A2, A10"
  })
}

test "the screen says when none is left, until the year turns" with scenarios, test_tabs {
  play(() => {
    (ann, _, leader) = crew_on("2027-10-10")
    is_leader = each(false, true)
    rate_log(ann, 4, 2)
    tab = open_ticked(if is_leader { leader } else { ann }, "South")
    expect tab.is_visible("No logs are left to rate here.") and tab.count(css("table")) == 0
    expect tab.is_visible("South, 0 of 1 log")
    tab.close()
    (next_ann, _, next_leader) = crew_later("2028-01-02")
    expect printed(open_ticked(if is_leader { next_leader } else { next_ann }, "South"))
      == "South, 1 of 1 log: B1"
  })
}

test "a leader can't print what's left until it's known, but can print every log"
    with scenarios, test_tabs {
  play(() => {
    tab = late_season().2.open_tab("/field")
    tab.set_network(:lost_request(test_server.every_time), only: "/_calls/overview/rated_in")
    tab.click("Print a sheet")
    expect printed(tab) == "The whole plot, 4 logs: A1, A2, A10, B1" and tab.is_enabled("Print")
    tab.click(box)
    expect tab.is_visible("Finding the logs that are left…") and tab.is_disabled("Print")
    tab.set_network(:ok)
    expect becomes_true(30s, () => printed(tab) == "The whole plot, 1 of 4 logs: A10")
    expect tab.is_enabled("Print")
  })
}

test "a large plot's counts are both written with commas" with scenarios, test_tabs {
  set_time_limit(2m)
  play(() => {
    (ann, _, leader) = crew_on("2027-10-10")
    import_ratings(leader, List.filled_by(997, i => "C{i},,,").join("\n"))
    rate_log(ann, 1, 2)
    expect open_ticked(ann).texts(css("hgroup p")) == ["The whole plot, 1,000 of 1,001 logs"]
  })
}
