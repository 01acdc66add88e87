import csv
import tasks
import test_tabs { BrowserTab, css }
import server/scenarios
import ./helpers {
  add_log, csv_file, first_case, history_of, import_ratings, import_sample, joined, line_of,
  rate_log, retag_call, sample_plot, signed_in,
}
import ./logs
import ./main { play }
import ./download
import ./observers
import ./reviews

fn choose(tab: BrowserTab, name: Str, rows: Str) {
  tab.add_file(name, "text/csv", "tag,date,class,observer\n{rows}")
  tab.type(css("input[type=file]"), name)
}

test "a leader is told what's wrong with a file, sees what the next adds, and imports it"
    with scenarios, test_tabs {
  play(() => {
    (leader, _) = (signed_in("leader"), joined("ann"))
    _ = add_log(leader, "A1")
    tab = leader.open_tab("/records")
    choose(tab, "bad.csv", "A1,2020-07-01,9,Ann")
    expect tab.is_visible("Line 2: “class” has to be from 1 to 5.")

    choose(tab, "good.csv", "a1,2022-07-01,3,Ann\nA1,2020-07-01,1,Tom\nB2,,,\nA1,2020-07-01,1,TOM")
    expect tab.is_visible("This file adds 1 log and 2 ratings")
    expect tab.is_visible("New tags: B2.") and tab.is_visible("New observers: Tom.")
    expect tab.is_visible("It leaves out 1 repeated rating.")
    expect leader.send(Server.logs.list()).size == 1

    for step in ["Import", "Logs"] { tab.click(step) }
    expect tab.texts(css(".strip")) == ["1 3", "Not rated yet"]
  })
}

test "a log that's here keeps its details, and a new one takes its first row's" with scenarios {
  play(() => {
    leader = signed_in("leader")
    for tag in ["A1", "A2"] { _ = add_log(leader, tag) }
    file = csv_file("""
      tag,species,date,class,observer
      A1,Red oak,2020-07-01,2,Tom
      B1,Ash,2020-07-01,1,Tom
      B1,Elm,2021-07-01,2,Tom
      """)
    added = leader.send(Server.records.import_file(file))
    expect added.tags == ["B1"] and added.ratings == 3
    expect leader.send(Server.logs.list()).map(row => row.details.species) == ["", "", "Ash"]
  })
}

test "a leader is told of notes that an import would drop" with scenarios, test_tabs {
  play(() => {
    tab = signed_in("leader").open_tab("/records")
    tab.add_file("stray.csv", "text/csv", "tag,date,class,observer,note\nA1,,,,Not found")
    tab.type(css("input[type=file]"), "stray.csv")
    expect tab.is_visible("Line 2: “note” has to be blank in a row with no rating.")

    tab.add_file("plural.csv", "text/csv", "tag,date,class,observer,Notes\nA1,2020-07-01,1,Tom,Wet")
    tab.type(css("input[type=file]"), "plural.csv")
    expect tab.is_visible("It leaves out these columns: notes.")
  })
}

test "a leader is told that an outcome isn't saved, and “Withdrawn” leaves its row out"
    with scenarios, test_tabs {
  play(() => {
    leader = signed_in("leader")
    for tag in ["A1", "A2"] { _ = add_log(leader, tag) }
    tab = leader.open_tab("/records")
    rows = "A1,2022-07-01,3,Tom,sampled for fungi\nA2,2022-07-01,4,Tom,Withdrawn"
    tab.add_file("own.csv", "text/csv", "tag,date,class,observer,outcome\n{rows}")
    tab.type(css("input[type=file]"), "own.csv")
    expect tab.is_visible("This file adds 0 logs and 1 rating")
    expect tab.is_visible("It leaves out these columns: outcome.")
    expect tab.has_text(css("main"), "A row whose outcome is “withdrawn” is left out")
    tab.click("Import")
    expect history_of(leader, 1) == ["2022-07-01 Tom 3 kept"] and history_of(leader, 2).is_empty()
  })
}

test "the preview names an outcome however many columns come first" with scenarios, test_tabs {
  play(() => {
    tab = signed_in("leader").open_tab("/records")
    headings = List.filled_by(40, i => "ring {i}").join(",")
    tab.add_file("wide.csv", "text/csv", "tag,{headings},outcome\nA1{",7".repeat(41)}")
    tab.type(css("input[type=file]"), "wide.csv")
    expect tab.has_text(css(".card"), "ring 38, ring 39, outcome.")
  })
}

test "a second import of a file adds nothing, and nor does one with a bad row" with scenarios {
  play(() => {
    leader = signed_in("leader")
    for _ in 0..2 { import_ratings(leader, "A1,2020-07-01,1,Tom") }
    expect import_ratings(leader, "A1,2021-07-01,2,Tom\nA1,2027-03-02,2,Tom") fails _
    expect leader.send(Server.logs.one(1)).entries.size == 1
  })
}

test "two rows of one log and day go in the file's order, as the screen says"
    with scenarios, test_tabs {
  play(() => {
    leader = signed_in("leader")
    expect leader.open_tab("/records").has_text(css("main"), "on one day go in the file's order")
    import_ratings(
      leader,
      "A1,2020-07-01,2,Zed\nA1,2020-07-01,3,Di\nA2,2020-07-01,3,Di\nA2,2020-07-01,2,Zed",
    )
    expect history_of(leader, 1) == ["2020-07-01 Zed 2 kept", "2020-07-01 Di 3 kept"]
    expect history_of(leader, 2) == ["2020-07-01 Di 3 set aside", "2020-07-01 Zed 2 kept"]
  })
}

test "a stray or non-breaking space doesn't make a second log or observer" with scenarios {
  play(() => {
    leader = signed_in("leader")
    import_ratings(leader, "A 1,2020-07-01,1,Tom Hale")
    rows = "A\u{a0}1,2021-07-01,2,Tom  Hale\nA1,2020-07-01,1,Tom\u{a0}Hale"
    file = csv_file("tag,date,class,observer\n{rows}")
    expect leader.send(Server.records.import_file(file)) == Additions { ratings: 1, repeats: 1 }
    expect leader.send(Server.observers.report()).observers.map(it => it.ratings) == [2]
  })
}

test "a file with a log's former tag is refused, until it has the present one" with scenarios {
  play(() => {
    leader = signed_in("leader")
    (first, id) = (add_log(leader, "A1"), add_log(leader, "A2"))
    for tag in ["B7", "C9"] { _ = leader.send(retag_call(leader, id, tag)) }
    rows = "tag,date,class,observer\nA1,2020-07-01,1,Di"
    for tag in ["a2", "B7"] {
      file = csv_file("{rows}\n{tag},2020-07-01,2,Di")
      for call in [Server.records.preview(file), Server.records.import_file(file)] {
        expect leader.send(call) fails e
          and e.message
            == "Line 3: the log that was tagged {tag} is now C9. Change its tag in the file."
      }
    }

    expect leader.send(Server.logs.one(first)).entries.is_empty()
    added = leader.send(Server.records.import_file(csv_file("{rows}\nC9,2020-07-01,2,Di")))
    expect added.ratings == 2 and added.tags.is_empty()
    expect leader.send(Server.logs.list()).map(log => log.stage) == [1, 2]
  })
}

test "a tag that's changed after the preview stops the import, and the page says why"
    with scenarios, test_tabs {
  play(() => {
    leader = signed_in("leader")
    id = add_log(leader, "A2")
    tab = leader.open_tab("/records")
    choose(tab, "old.csv", "A2,2020-07-01,2,Di")
    expect tab.is_visible("This file adds 0 logs and 1 rating")
    _ = leader.send(retag_call(leader, id, "B7"))
    reason = "Line 2: the log that was tagged A2 is now B7. Change its tag in the file."
    tab.click("Import")
    expect tab.has_text(css("body"), reason)
    tab.reload()
    choose(tab, "again.csv", "A2,2020-07-01,2,Di")
    expect tab.has_text(css("main .alert"), reason)
  })
}

test "an import that races a change of tag never splits the log" with scenarios {
  play(() => {
    leader = signed_in("leader")
    retag = retag_call(leader, add_log(leader, "A2"), "B7")
    old_file = Server.records.import_file(csv_file("tag,date,class,observer\nA2,2020-07-01,2,Di"))
    simulate(only: [], () => {
      replies = tasks.map_index(2, i => if i == 0 {
        leader.post_call(old_file)
      } else {
        leader.post_call(retag)
      })

      logs_now = leader.send(Server.logs.list()).map(log => "{log.details.tag} {log.marks.size}")
      outcome = (replies[0].status(), logs_now.join(","))
      expect outcome == (200, "B7 1") or outcome == (400, "B7 0")
    })
  })
}

test "a former tag that's given to a new log by hand names that log" with scenarios {
  play(() => {
    leader = signed_in("leader")
    (_, id) = (add_log(leader, "A1"), add_log(leader, "A2"))
    _ = leader.send(retag_call(leader, id, "B7"))
    _ = add_log(leader, "A2")
    import_ratings(leader, "A2,2020-07-01,2,Di")
    logs_now = leader.send(Server.logs.list()).map(log => "{log.details.tag} {log.marks.size}")
    expect logs_now == ["A1 0", "B7 0", "A2 1"]
  })
}

test "a worker doesn't see an imported rating, even one of this year in their name" with scenarios {
  play(() => {
    ann = joined("ann")
    import_ratings(signed_in("leader"), "A1,2027-02-01,4,ann")
    expect line_of(ann, 1).rating is none
  })
}

test "a log takes 15 ratings a year since 1900, but an import that overfills it is refused"
    with scenarios {
  play(() => {
    (leader, ann) = (signed_in("leader"), joined("ann"))
    rows = List.filled_by(2000, i => "A1,{1900 + i % 127}-07-01,{1 + i % 5},Crew {i / 127}")
    for _ in 0..2 { import_ratings(leader, rows.join("\n")) }
    file = csv_file("tag,date,class,observer\na 1,2026-08-01,5,Tom")
    for call in [Server.records.preview(file), Server.records.import_file(file)] {
      expect leader.send(call) fails e
        and e.message.starts_with("Log a 1 would have more than 2,000 ratings.")
    }

    rate_log(ann, 1, 5)
    leader.send(Server.reviews.decide(first_case(leader), :unsure, ""))
    expect leader.send(Server.logs.one(1)).entries.size == 2001
  })
}

// Columns that go together, and what one row has in them.
table Columns | headings: Str         | cells: Str {
  species     | "species"             | "Red oak"
  section     | "section"             | "Creek"
  position    | "east,north"          | "12.50,40.25"
  directions  | "directions"          | "By the gate"
  rating      | "date,class,observer" | "2020-07-01,3,Tom"
  note        | "note"                | "Hollow"
  misspelled  | "notes"               | "Wet"
  foreign     | "diameter"            | "77 cm"
}

test "each cell is saved, or else the leader is told" (drawn: List<Columns>) with scenarios {
  columns = Columns.all.filter(it => drawn.has(it))
  headings = (["tag"] + columns.map(it => it.headings)).join(",")
  row = (["A1"] + columns.map(it => it.cells)).join(",")
  play(() => {
    (leader, file) = (signed_in("leader"), csv_file("{headings}\n{row}"))
    preview = leader.post_call(Server.records.preview(file))
    is_refused = columns.has(:note) and not columns.has(:rating)
    expect preview.status() == if is_refused { 400 } else { 200 }
    if is_refused { return }

    _ = leader.send(Server.records.import_file(file))
    saved = leader.send(Server.download.everything())
    for column in columns {
      expect saved.contains(column.cells) != preview.contains("\"{column.headings}\"")
    }
  })
}

// The download has every heading that the app gives a meaning to, including any that's added later.
test "whatever is written under one of the app's own headings is saved, named or refused"
    with scenarios {
  play(() => {
    leader = signed_in("leader")
    headings = csv.rows(leader.send(Server.download.everything()), ',')[0]
    heading = headings[1..][each(0..headings.size - 1)]
    if ["date", "class", "observer"].has(heading) { return }
    file = csv_file("tag,date,class,observer,{heading}\nA1,2020-07-01,3,Tom,for fungi")
    added = leader.send(Server.records.import_file(file)) catch refusal {
      expect refusal.message.starts_with("Line 2: “east” has to be")
      return
    }

    is_saved = leader.send(Server.download.everything()).contains("for fungi")
    expect is_saved != added.unread_columns.has(heading)
  })
}

// These figures came from a separate program, which tried every choice for each log.
test "the sample plot has 28 ratings set aside, most of them Tom's" with scenarios {
  play(() => {
    leader = signed_in("leader")
    import_sample(leader)
    observers = leader.send(Server.observers.report()).observers
    expect observers.sum(it => it.ratings) == 252 and observers.sum(it => it.set_aside) == 28
    expect observers[0].name == "Tom Hale" and observers[0].set_aside == 17
  })
}

test "README.md's example shows the figures that it gives" with scenarios, test_tabs {
  play(() => {
    tab = signed_in("leader").open_tab("/")
    tab.click("import them")
    tab.add_file("plot.csv", "text/csv", sample_plot.utf8_lossy())
    tab.type(css("input[type=file]"), "plot.csv")
    expect tab.is_visible("This file adds 36 logs and 252 ratings")
    for step in ["Import", "Plot"] { tab.click(step) }
    expect tab.texts(css("dd")) == ["0 of 36", "224", "28", "28"]
    tab.click("Review the doubts")
    expect tab.is_visible("To review (28)") and tab.texts(css("article h2"))[0] == "Log C10"
    expect tab.texts(css("article"))[0].contains("Ines Duarte rated it 2 on Jul 24, 2026")
    tab.click("Observers")
    expect tab.texts(css("tbody td"))[..4] == ["Tom Hale", "18", "45", "17 (38%)"]
    tab.click("Tom Hale")
    expect tab.is_visible("To review (18)")
  })
}
