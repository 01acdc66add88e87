import test_tabs { css }
import server/scenarios
import ./helpers { csv_file, first_case, import_ratings, joined, rate_log, signed_in }
import ./main { play }
import ./records
import ./reviews
import ./logs

// A's 5 and B's 1 are set aside. C will be retired, and D has never been rated.
const small_plot = """
  tag,east,north,date,class,observer
  A,0,0,2025-06-01,1,Tom
  A,,,2025-08-01,2,Eve
  A,,,2026-06-01,5,Tom
  B,10,0,2025-06-01,3,Tom
  B,,,2026-06-01,3,Tom
  B,,,2026-07-01,1,Eve
  C,0,10,2026-06-01,3,Tom
  D,10,10,,,
  """

test "the overview's figures, map and bars are right" with scenarios, test_tabs {
  play(() => {
    (leader, ann) = (signed_in("leader"), joined("ann"))
    _ = leader.send(Server.records.import_file(csv_file(small_plot)))
    rate_log(ann, 1, 2)
    rate_log(ann, 3, 4)
    leader.send(Server.logs.set_retired(3, true))
    leader.send(Server.reviews.decide(first_case(leader), :misjudged, ""))

    tab = leader.open_tab("/")
    expect tab.texts(css("dd")) == ["1 of 3", "7", "2", "1"]
    for pin in ["A: loosening", "B: softening", "D: not rated yet"] { expect tab.is_visible(pin) }
    expect tab.count(css(".pin")) == 3
    expect tab.count(css(".ring")) == 1 and tab.count(css(".pin.stage-2 .ring")) == 1

    bars = [
      "2025: 1 in class 2", "2025: 1 in class 3", "2026: 2 in class 3", "2027: 1 in class 2",
      "2027: 1 in class 4",
    ]
    expect tab.count(css(".bar span")) == bars.size
    for bar in bars { expect tab.count(css(".bar [aria-label=\"{bar}\"]")) == 1 }
    expect tab.count(css(`.bar [style*="50%"]`)) == 4

    tab.click("Flag them for the crew")
    expect tab.is_visible("There's no rating yet for 2 logs, with 2 flagged for a visit.")
    expect joined("bo").open_tab("/").texts(css(".wanted .tag")) == ["B", "D"]
    tab.click("B: softening")
    expect tab.address() == "/logs/2"
  })
}

test "a count that's only in a tooltip can be reached by the keyboard" with scenarios, test_tabs {
  play(() => {
    leader = signed_in("leader")
    rows = List.filled_by(22, i => "A{i},2026-07-01,{if i == 0 { 5 } else { 1 }},Tom")
    import_ratings(leader, rows.join("\n"))
    tab = leader.open_tab("/plot")
    expect tab.texts(css(".bar span")) == ["21", ""]
    tab.press_in("Flag them for the crew", "shift+tab")
    expect tab.is_focused(css(".bar .stage-5"))
  })
}

test "an empty plot tells each person what comes next" with scenarios, test_tabs {
  play(() => {
    expect signed_in("leader").open_tab("/").is_visible("Set up your plot")
    expect joined("ann").open_tab("/").has_text(css("main"), "There are no logs to rate yet.")
  })
}
