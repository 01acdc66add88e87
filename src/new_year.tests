// What someone has typed ends with the year, whatever became of it and of their tab.
import test_tabs { BrowserTab, css }
import server/scenarios { wait }
import ./account { signed_in }
import ./history { history_of }
import ./main { play, skip_to }
import ./paper_helpers { crew_later, crew_on, sheets_of }
import ./typing { begin_sheet }

fn is_blank_sheet(tab: BrowserTab) -> Bool {
  ["Class of A1", "Note on A1", "Class of A2"].all(box => tab.value(box) == "")
    and tab.is_visible("0 logs filled in")
    and tab.texts(css("main button")) == ["Save sheet"]
    and not tab.screen().contains("soft")
}

test "a sheet whose reply was lost isn't offered back the next year" with scenarios, test_tabs {
  play(() => {
    tab = begin_sheet(crew_on("2027-11-10").0, [("A1", "4"), ("A2", "2")], day: "2027-11-09")
    tab.set_network(:lost_reply(100))
    tab.click("Save sheet")
    wait(1s)
    tab.set_network(:ok)
    tab.close()

    (ann, _, leader) = crew_later("2028-04-10")
    in_april = ann.open_tab("/field/enter")
    wait(1m)
    expect is_blank_sheet(in_april)
    expect history_of(leader, 1) + history_of(leader, 2)
      == ["2027-11-09 ann 4 kept", "2027-11-09 ann 2 kept"]

    in_april.type("Day of the visit", "2028-04-09")
    in_april.type("Class of A1", "5")
    in_april.click("Save sheet")
    expect sheets_of(ann) == ["2028-04-09: 1"]
  })
}

test "a sheet that was never sent lasts to the end of the year, and no longer"
    with scenarios, test_tabs {
  play(() => {
    first = begin_sheet(crew_on("2027-12-30").0, [("A1", "4")])
    first.type("Note on A1", "soft")
    first.close()

    // A tab that's open is slow to simulate, so this one is only open for the last two minutes.
    skip_to("2027-12-31T23:58:00Z")
    tab = signed_in("ann").open_tab("/field/enter")
    tab.reload()
    expect tab.value("Class of A1") == "4" and tab.value("Note on A1") == "soft"
    if each(false, true) {
      wait(3m)
      expect is_blank_sheet(tab)
    }

    tab.close()
    expect is_blank_sheet(crew_later("2028-01-02").0.open_tab("/field/enter"))
  })
}
