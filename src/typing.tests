// Types paper sheets in through the page.
import test_tabs { BrowserTab, css }
import server/scenarios { wait }
import ./field
import ./helpers {
  begin_sheet, count_saved, crew_on, csv_file, history_of, import_ratings, line_of, rate_log,
  retag_call, sheet_call, sheet_withdrawal_call, sheets_of, signed_in,
}
import ./logs
import ./main { play }
import ./records

// Someone can't choose a section without leaving the box that they were in.
fn show_section(tab: BrowserTab, name: Str) {
  tab.click("Section")
  tab.type("Section", name)
}

fn press_all(tab: BrowserTab, keys: [Str]) {
  for key in keys { tab.press(key) }
}

test "a sheet is typed down the list by keyboard alone" with scenarios, test_tabs {
  play(() => {
    (ann, _, leader) = crew_on("2027-10-10")
    tab = ann.open_tab("/field")
    tab.click("Enter a sheet")
    expect tab.texts(css("td .tag")) == ["A1", "A2", "A10", "B1"]
    expect tab.value("Day of the visit") == ""
    tab.type("Day of the visit", "2027-05-10")
    tab.press_in("Day of the visit", "enter")
    press_all(tab, ["2", "enter", "enter", "5", "tab", "w", "e", "t", "enter", "enter"])
    expect tab.is_focused("Class of B1") and tab.is_visible("2 logs filled in")
    expect count_saved(leader) == 0

    press_all(tab, ["escape", "enter"])
    expect tab.is_visible("Saved 2 ratings for May 10, 2027.")
    expect not tab.screen().contains("may not have been saved")
    expect tab.is_visible("Sheet 1, entered on Oct 10, 2027. 2 ratings still count.")
    expect [1, 2, 3].map(id => line_of(ann, id).rating.map(it => (it.stage, it.note)))
      == [some((2, "")), none, some((5, "wet"))]

    // A sheet that's saved doesn't come back, even once its boxes do.
    ann.send(sheet_withdrawal_call(ann))
    if each(false, true) { tab.back() } else { tab.click("Enter a sheet") }
    wait(15s)
    expect tab.value("Class of A1") == ""
    expect tab.value("Day of the visit") == "" and tab.is_visible("0 logs filled in")
  })
}

test "a log that they've rated shows that, takes no class and is passed over"
    with scenarios, test_tabs {
  play(() => {
    (ann, bo, _) = crew_on("2027-10-10")
    rate_log(ann, 2, 4)
    rate_log(bo, 3, 1)
    tab = ann.open_tab("/field/enter")
    expect tab.texts(css("td .stage-chip")) == ["4"] and tab.count(css("td input")) == 6
    expect tab.is_visible("You rated it on Oct 10, 2027.")
    tab.press_in("Class of A1", "down")
    expect tab.is_focused("Class of A10")
    tab.press("up")
    expect tab.is_focused("Class of A1")
  })
}

test "a mistake is explained, even in another section, and what was typed stays"
    with scenarios, test_tabs {
  set_time_limit(2m)
  play(() => {
    (ann, _, leader) = crew_on("2027-10-10")
    tab = ann.open_tab("/field/enter")
    tab.click("Save sheet")
    expect tab.is_visible("Enter the day of the visit.")
    tab.type("Day of the visit", "2027-05-10")
    tab.click("Save sheet")
    expect tab.is_visible("Enter a class for at least one log.")

    tab.type("Class of A1", each("6", "0", "23", "x"))
    tab.type("Note on A2", "hollow")
    tab.type("Class of A10", "1")
    tab.paste("Note on A10", "x".repeat(501))
    show_section(tab, "South")
    expect tab.texts(css("td .tag")) == ["B1"]
    tab.type("Class of B1", "4")
    tab.click("Save sheet")
    expect tab.is_visible(
      "Nothing was saved. A class is from 1 to 5: A1. A note needs a class: A2. Keep a note to 500 characters: A10."
    )

    show_section(tab, "North")
    expect tab.value("Note on A2") == "hollow"
    for (box, text) in [("Class of A1", ""), ("Class of A2", "3"), ("Note on A10", "")] {
      tab.type(box, text)
    }

    for (day, refusal) in [("2027-10-11", "after today"), ("2026-12-31", "plot leader to import")] {
      tab.type("Day of the visit", day)
      tab.click("Save sheet")
      expect tab.has_text(css("form"), refusal) and count_saved(leader) == 0
    }

    show_section(tab, "South")
    expect tab.value("Class of B1") == "4" and not tab.screen().contains("may not have been saved")
    tab.type("Day of the visit", "2027-01-01")
    tab.click("Save sheet")
    expect [1, 2, 3, 4].map(id => line_of(ann, id).rating?.stage)
      == [none, some(3), some(1), some(4)]
  })
}

test "a sheet that's overtaken is refused, and the rest is saved once despite a lost reply"
    with scenarios, test_tabs {
  play(() => {
    (ann, _, leader) = crew_on("2027-10-10")
    tab = begin_sheet(ann, [("A1", "2"), ("A2", "3"), ("A10", "4")])
    rate_log(ann, 1, 1)
    leader.send(Server.logs.set_retired(3, true))

    // The page may or may not have heard of those changes.
    wait(each(0s, 15s))
    tab.click("Save sheet")
    expect tab.is_visible(
      "Nothing was saved. You've already rated this year: A1. No longer in the survey: A10."
    )
    expect history_of(leader, 2).is_empty() and tab.value("Class of A2") == "3"
    expect tab.texts(css(".overtaken p")) == [
      "You typed 2 for A1, but you've since rated it.",
      "You typed 4 for A10, but it has been retired.",
    ]

    for step in ["Leave out A1", "Leave out A10"] {
      tab.click(step)
      wait(1s)
    }

    tab.set_network(:lost_reply(1))
    tab.click("Save sheet")
    expect tab.attribute(css(".lines"), "inert") is not none
    wait(1m)
    expect tab.address() == "/field/sheets"
    expect history_of(leader, 2) == ["2027-05-10 ann 3 kept"] and count_saved(leader) == 2
    expect sheets_of(ann) == ["2027-05-10: 1"]
  })
}

test "a line doesn't follow its log to a new tag until the person says so"
    with scenarios, test_tabs {
  play(() => {
    (ann, _, leader) = crew_on("2027-10-10")
    tab = begin_sheet(ann, [("A1", "2")])
    _ = leader.send(retag_call(leader, 1, "C7"))
    wait(15s)
    tab.type("Note on C7", "firm")
    tab.click("Save sheet")
    expect tab.is_visible("Nothing was saved. Retagged since you typed: A1.")
    for step in ["Keep it for C7", "Save sheet"] { tab.click(step) }
    expect history_of(leader, 1) == ["2027-05-10 ann 2 kept"]
  })
}

test "what's typed survives a lost connection and a reload" with scenarios, test_tabs {
  play(() => {
    (ann, _, leader) = crew_on("2027-10-10")
    tab = begin_sheet(ann, [("A1", "5"), ("B1", "4"), ("A1", ""), ("A1", "2")])
    show_section(tab, "North")
    tab.set_network(:offline)
    tab.click("Save sheet")
    wait(2m)
    tab.set_network(:ok)
    wait(1m)
    expect count_saved(leader) == 0
    if each(false, true) { tab.reload() }
    expect tab.value("Class of A1") == "2" and tab.value("Day of the visit") == "2027-05-10"
    tab.click("Save sheet")
    expect sheets_of(ann) == ["2027-05-10: 2"]
  })
}

test "a reload after a lost reply saves nothing twice" with scenarios, test_tabs {
  play(() => {
    (ann, _, leader) = crew_on("2027-10-10")
    tab = begin_sheet(ann, [("A1", "2")])
    tab.set_network(:lost_reply(100))
    tab.click("Save sheet")
    wait(1s)
    tab.set_network(:ok)
    tab.reload()
    wait(1m)
    expect tab.has_text(css("form"), "This may already have been saved.")
    expect tab.is_visible("You rated it on May 10, 2027.")
    tab.click("It wasn't saved")
    tab.click("Save sheet")
    expect tab.is_visible("Nothing was saved. You've already rated this year: A1.")
    expect sheets_of(ann) == ["2027-05-10: 1"] and count_saved(leader) == 1
  })
}

test "the keyboard reaches a log that's far down a long list" with scenarios, test_tabs {
  play(() => {
    leader = signed_in("leader")
    import_ratings(leader, List.filled_by(300, i => "T{i + 1},,,").join("\n"))
    rated = List.filled_by(200, i => field.PaperLine {
      log_id: i + 3,
      tag: "T{i + 3}",
      stage: 1,
      note: "",
    })

    leader.send(sheet_call("2027-01-01", rated))
    tab = begin_sheet(leader, [], day: "2027-02-01")
    tab.press_in("Day of the visit", "enter")
    press_all(tab, ["1", "enter", "2", "enter"])
    for _ in 0..40 { press_all(tab, ["3", "enter"]) }
    expect tab.is_focused("Class of T243")
    expect tab.bounding_box("Class of T243").overlaps(tab.bounding_box(css("#lines")))
    press_all(tab, ["escape", "enter"])
    expect sheets_of(leader)[0] == "2027-02-01: 42"
    expect [1, 2, 203, 242].map(id => line_of(leader, id).rating?.stage else 0) == [1, 2, 3, 3]
  })
}

test "another section's list begins at its top" with scenarios, test_tabs {
  play(() => {
    leader = signed_in("leader")
    rows = List.filled_by(200, i => if i < 100 { "N{i},North" } else { "S{i},South" })
    _ = leader.send(Server.records.import_file(csv_file("tag,section\n{rows.join("\n")}")))
    tab = leader.open_tab("/field/enter")
    show_section(tab, "North")
    tab.scroll_by(css("#lines"), 0.0, 3000.0)
    show_section(tab, "South")
    expect tab.bounding_box("Class of S100").overlaps(tab.bounding_box(css("#lines")))
  })
}
