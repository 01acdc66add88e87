// What someone has typed ends with the year, whatever became of it and of their tab.
import test_tabs { BrowserTab, css }
import server/scenarios { TestClient, kill, start, wait }
import ./helpers { begin_sheet, crew_later, crew_on, history_of, rate_log, sheets_of, signed_in }
import ./logs
import ./main { play, skip_to }

fn is_blank_sheet(tab: BrowserTab) -> Bool {
  ["Class of A1", "Note on A1", "Class of A2"].all(box => tab.value(box) == "")
    and tab.is_visible("0 logs filled in")
    and tab.texts(css("main button")) == ["Save sheet"]
    and not tab.screen().contains("soft")
}

test "a sheet whose reply was lost isn't offered back the next year" with scenarios, test_tabs {
  play(() => {
    tab = begin_sheet(crew_on("2027-11-10").0, [("A1", "4"), ("A2", "2")], day: "2027-11-09")
    tab.set_network(:lost_reply(100))
    tab.click("Save sheet")
    wait(1s)
    tab.set_network(:ok)
    tab.close()

    (ann, _, leader) = crew_later("2028-04-10")
    in_april = ann.open_tab("/field/enter")
    wait(1m)
    expect is_blank_sheet(in_april)
    expect history_of(leader, 1) + history_of(leader, 2)
      == ["2027-11-09 ann 4 kept", "2027-11-09 ann 2 kept"]

    in_april.type("Day of the visit", "2028-04-09")
    in_april.type("Class of A1", "5")
    in_april.click("Save sheet")
    expect sheets_of(ann) == ["2028-04-09: 1"]
  })
}

test "a sheet that was never sent lasts to the end of the year, and no longer"
    with scenarios, test_tabs {
  play(() => {
    first = begin_sheet(crew_on("2027-12-30").0, [("A1", "4")])
    first.type("Note on A1", "soft")
    first.close()

    // A tab that's open is slow to simulate, so this one is only open for the last two minutes.
    skip_to("2027-12-31T23:58:00Z")
    tab = signed_in("ann").open_tab("/field/enter")
    tab.reload()
    expect tab.value("Class of A1") == "4" and tab.value("Note on A1") == "soft"
    if each(false, true) {
      wait(3m)
      expect is_blank_sheet(tab)
    }

    tab.close()
    expect is_blank_sheet(crew_later("2028-01-02").0.open_tab("/field/enter"))
  })
}

test "a sheet that's typed in a later year also lasts until that year ends"
    with scenarios, test_tabs {
  play(() => {
    first = begin_sheet(crew_on("2028-11-10").0, [("A1", "4")], day: "2028-11-10")
    first.type("Note on A1", "punky")
    first.close()

    in_december = crew_later("2028-12-10").0.open_tab("/field/enter")
    expect in_december.value("Note on A1") == "punky"
    in_december.close()

    in_january = crew_later("2029-01-10").0.open_tab("/field/enter")
    expect is_blank_sheet(in_january) and traces(in_january) == []
  })
}

// ## Every way that typing could come back

table Form | address: Str   | note_box: Str     | save: Str {
  paper    | "/field/enter" | "Note on A1"      | "Save sheet"
  phone    | "/field/1"     | "Note (optional)" | "Save rating"
}

type Fate = unsent | reply_lost | saved | log_retired

// What the tab does as the year turns.
type Midnight = stays | offline | hidden | closed | elsewhere_then_back | elsewhere_then_link

fn fill_in(tab: BrowserTab, form: Form, note: Str) {
  match form {
    :paper => {
      tab.type("Day of the visit", "2027-12-31")
      tab.type("Class of A1", "4")
    }
    :phone => tab.click("4, Collapsing")
  }

  tab.type(form.note_box, note)
}

// Gives each way in which the screen shows the class 4 or the note “punky”.
fn traces(tab: BrowserTab) -> List<Text> {
  signs: List<Text> = [
    "punky", "\"4\"", "Collapsing, on", "class 4", "ou rated", "ou typed", "had typed", "Rated (1)",
    "It wasn't saved", "Continue here",
  ]
  screen = tab.screen()
  signs.filter(sign => screen.contains(sign))
}

fn late_on_new_years_eve() -> (TestClient, TestClient) {
  _ = crew_on("2027-12-31")
  skip_to("2027-12-31T23:59:00Z")
  (signed_in("ann"), signed_in("leader"))
}

fn play_new_year(form: Form, fate: Fate, midnight: Midnight) {
  (ann, leader) = late_on_new_years_eve()
  var tab = ann.open_tab(form.address)
  fill_in(tab, form, "punky")
  expect not traces(tab).is_empty()
  match fate {
    :unsent => {}
    :reply_lost => {
      tab.set_network(:lost_reply(100))
      tab.click(form.save)
      wait(45s)
      tab.set_network(:ok)
    }
    :saved => tab.click(form.save)
    :log_retired => {
      leader.send(Server.logs.set_retired(1, true))
      wait(5s)
    }
  }

  match midnight {
    :stays => {}
    :offline => tab.set_network(:offline)
    :hidden => tab.hide()
    :closed => tab.close()
    :elsewhere_then_back | :elsewhere_then_link => {
      for step in ["Menu for ann", "Your account"] { tab.click(step) }
    }
  }

  wait(65s)
  if midnight is :hidden { tab.show() }
  if midnight is :closed { tab = ann.open_tab(form.address) }
  expect traces(tab) == []

  if midnight is :offline {
    tab.set_network(:ok)
    wait(1m)
  }

  leader.send(Server.logs.set_retired(1, false))
  if midnight is :elsewhere_then_back { tab.back() }
  wait(5s)
  expect traces(tab) == []

  // The new year's forms are there to be used.
  tab.click("Logs Don't Get Fresher")
  for link in ["Rate A1", "Enter a sheet", "Your sheets"] {
    expect tab.is_visible("2028 field sheet") and traces(tab) == []
    tab.click(link)
    expect traces(tab) == []
    tab.click("Back to the sheet")
  }
}

test "no screen shows what was typed last year, whatever became of it" with scenarios, test_tabs {
  set_time_limit(5m)
  play(() => play_new_year(each(Form.all), each(Fate.all), each(Midnight.all)))
}

test "what's typed in the new year is kept as usual" with scenarios, test_tabs {
  play(() => {
    (ann, leader) = late_on_new_years_eve()
    form = each(Form.all)
    tab = ann.open_tab(form.address)
    fill_in(tab, form, "punky")
    wait(65s)
    fill_in(tab, form, "mossy")
    tab.reload()
    expect tab.value(form.note_box) == "mossy"
    leader.send(Server.logs.set_retired(1, true))
    wait(5s)
    expect tab.screen().contains("“mossy”")
  })
}

test "within a year, a note that can't go back in a later tab is still quoted"
    with scenarios, test_tabs {
  play(() => {
    ann = crew_on("2027-10-10").0
    tab = ann.open_tab("/field/1")
    fill_in(tab, :phone, "punky")
    tab.close()
    rate_log(ann, 1, 2)
    expect ann.open_tab("/field/1").screen().contains("You had typed: “punky”")
  })
}

test "a sheet of 2027 is stored where the release before looked for it" with scenarios, test_tabs {
  play(() => {
    tab = begin_sheet(crew_on("2027-10-10").0, [("A1", "4")])
    wait(5s)
    expect tab.stored_keys(:unsent).any(key => {
      tab.stored(:unsent, key)?.contains(`"place":"/field/enter#paper sheet",`) == true
    })
  })
}

test "a tab with no connection goes by the plot's midnight" with scenarios, test_tabs {
  play(() => {
    _ = crew_on("2027-12-31")
    skip_to("2027-12-31T14:59:00Z")
    kill()
    start(["TZ=JST-9"])
    tab = begin_sheet(signed_in("ann"), [("A1", "4")])
    tab.set_network(:offline)
    wait(45s)
    expect tab.value("Class of A1") == "4"
    wait(20s)
    expect tab.has_text(css("main"), "2027 has ended.") and traces(tab) == []
  })
}
