// Choosing a section, while the leader changes which sections there are.
import calls { Edit }
import test_tabs { BrowserTab, css }
import server/scenarios { TestClient, wait }
import ../share/plot { LogDetails }
import ./helpers { joined, signed_in }
import ./logs
import ./main { play }

// Gives the tags that the field sheet and the screens for printing and entering each list, and the
// section that each shows as chosen, if it offers a choice.
fn on_each_screen(tab: BrowserTab) -> List<(List<Text>, Text?)> {
  var shown: List<(List<Text>, Text?)> = [listed(tab)]
  for link in ["Print a sheet", "Enter a sheet"] {
    tab.click(link)
    shown.push(listed(tab))
    tab.click("Back to the sheet")
  }

  shown
}

fn listed(tab: BrowserTab) -> (List<Text>, Text?) {
  chosen = if tab.count(css("select")) == 0 { none } else { some(tab.value("Section")) }
  (tab.texts(css("main .tag")), chosen)
}

test "the choice of section stays when the only other section goes" with scenarios, test_tabs {
  play(() => {
    leader = signed_in("leader")
    for (tag, section) in [("A1", "North"), ("B1", "South"), ("C1", "")] {
      _ = leader.send(Server.logs.add(LogDetails { tag, section }))
    }

    tab = joined("ann").open_tab("/field")
    tab.type("Section", "North")
    leader.send(Server.logs.set_retired(2, true))
    wait(5s)
    for (tags, chosen) in on_each_screen(tab) { expect tags == ["A1"] and chosen == "North" }
    tab.type("Section", "The whole plot")
    for (tags, _) in on_each_screen(tab) { expect tags == ["A1", "C1"] }
  })
}

// A log that has no place is retired.
const places: List<Text?> = ["North", "South", "West", "", none]

fn move_log(leader: TestClient, id: Int, place: Text?) {
  details = leader.send(Server.logs.one(id)).details
  moved = LogDetails { ..details, section: place else "" }
  _ = leader.send(Server.logs.update(id, Edit.of(details, moved)))
  leader.send(Server.logs.set_retired(id, place is none))
}

test "wherever the logs go, a screen lists them all or shows which section it's narrowed to"
    with scenarios, test_tabs {
  set_time_limit(5m)
  play(() => {
    (leader, tags) = (signed_in("leader"), ["A1", "B1", "C1"])
    for (tag, section) in [("A1", "North"), ("B1", "South"), ("C1", "")] {
      _ = leader.send(Server.logs.add(LogDetails { tag, section }))
    }

    tab = joined("ann").open_tab(each("/field", "/field/print", "/field/enter"))
    tab.type("Section", "North")
    for number in 0..125 {
      plot = [number / 25, number / 5 % 5, number % 5].map(i => copy places[i])
      for i, place in plot { move_log(leader, i + 1, place) }
      wait(1s)
      (shown, chosen) = listed(tab)
      in_view = [0, 1, 2].filter(
        i => plot[i] is some(place) and (chosen is none or chosen == "" or chosen == place)
      )
      expect shown == in_view.map(i => Text(tags[i]))
      expect chosen is none or tab.count(css("option:checked")) == 1
    }
  })
}
