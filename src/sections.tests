// Choosing a section, while the leader changes which sections there are.
import test_tabs { BrowserTab, css }
import server/scenarios { wait }
import ../share/plot { LogDetails }
import ./account { joined, signed_in }
import ./logs
import ./main { play }

// Gives the tags that the field sheet and the screens for printing and entering each list, and the
// section that each shows as chosen, if it offers a choice.
fn on_each_screen(tab: BrowserTab) -> List<(List<Text>, Text?)> {
  var shown: List<(List<Text>, Text?)> = [listed(tab)]
  for link in ["Print a sheet", "Enter a sheet"] {
    tab.click(link)
    shown.push(listed(tab))
    tab.click("Back to the sheet")
  }

  shown
}

fn listed(tab: BrowserTab) -> (List<Text>, Text?) {
  chosen = if tab.count(css("select")) == 0 { none } else { some(tab.value("Section")) }
  (tab.texts(css("main .tag")), chosen)
}

test "the choice of section stays when the only other section goes" with scenarios, test_tabs {
  play(() => {
    leader = signed_in("leader")
    for (tag, section) in [("A1", "North"), ("B1", "South"), ("C1", "")] {
      _ = leader.send(Server.logs.add(LogDetails { tag, section }))
    }

    tab = joined("ann").open_tab("/field")
    tab.type("Section", "North")
    leader.send(Server.logs.set_retired(2, true))
    wait(5s)
    for (tags, chosen) in on_each_screen(tab) { expect tags == ["A1"] and chosen == "North" }
    tab.type("Section", "The whole plot")
    for (tags, _) in on_each_screen(tab) { expect tags == ["A1", "C1"] }
  })
}
