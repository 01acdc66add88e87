// Finding a log on the map, where others lie close to it.
import test_tabs { BrowserTab, css, role }
import server/scenarios { TestClient }
import ./account { joined, signed_in }
import ./main { play }
import ./records { csv_file }

// Each line of `rows` has a tag, and how far east and north it lies.
fn plot_of(rows: Str) -> TestClient {
  leader = signed_in("leader")
  _ = leader.send(Server.records.import_file(csv_file("tag,east,north\n{rows}")))
  leader
}

fn crossed_logs() -> TestClient {
  plot_of("A1,50,50\nA2,{each("50.1", "50")},50\nA3,0,0\nA4,200,200")
}

const map = `svg[aria-label="Map of the plot"]`

// `x` and `y` are in the map's own units, from its top left corner.
fn click_at(tab: BrowserTab, x: F64, y: F64) {
  tab.point_at(css(map), x, y)
  tab.pointer_down()
  tab.pointer_up()
}

fn expect_uncovered(tab: BrowserTab, tag: Str) {
  tab.click("Show it on the map")
  name = css(".highlighted .name")
  expect tab.texts(name) == [tag] and tab.is_visible(css(".highlighted circle"))

  // Only what's drawn later can cover it.
  expect tab.count(css(".highlighted ~ *")) == 0

  (whole, written) = (tab.bounding_box(css(map)), tab.bounding_box(name))
  expect whole.x <= written.x and written.x + written.width <= whole.x + whole.width
  expect whole.y <= written.y and written.y + written.height <= whole.y + whole.height
  expect tab.bounding_boxes(css(".name")).count(other => other.overlaps(written)) == 1
}

test "each of two crossed logs is marked on its own form" with scenarios, test_tabs {
  play(() => {
    _ = crossed_logs()
    id = each(1, 2)
    expect_uncovered(joined("ann").open_tab("/field/{id}"), "A{id}")
  })
}

test "a click on two crossed logs offers both, and one on a lone log opens it"
    with scenarios, test_tabs {
  play(() => {
    leader = crossed_logs()
    is_leader = each(false, true)
    tab = (if is_leader { leader } else { joined("ann") }).open_tab("/")
    (home, forms) = (tab.address(), if is_leader { "/logs" } else { "/field" })
    for id in [1, 2] {
      click_at(tab, 120.0, 360.0)  // There are 2.4 units to a meter.
      expect tab.address() == home and tab.texts(role(:menuitem)) == ["A1", "A2"]
      tab.click(role(:menuitem, "A{id}"))
      expect tab.address() == "{forms}/{id}"
      tab.back()
    }

    click_at(tab, 0.0, 480.0)
    expect tab.address() == "{forms}/3"
  })
}

test "a log is marked among 3,000, even if another has its position" with scenarios, test_tabs {
  set_time_limit(2m)
  play(() => {
    rows = List.filled_by(2999, i => "A{i + 1},{(250 + i * 37) % 501},{(250 + i * 101) % 499}")
    _ = plot_of("{rows.join("\n")}\nA3000,250,250")
    id = each(1, 3000)
    expect_uncovered(joined("ann").open_tab("/field/{id}"), "A{id}")
  })
}
