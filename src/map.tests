// Finding a log on the map, where others lie close to it.
import test_tabs { BrowserTab, css, role }
import server/scenarios { TestClient }
import ./helpers { csv_file, joined, signed_in }
import ./main { play }
import ./records

// Each line of `rows` has a tag, and how far east and north it lies.
fn plot_of(rows: Str) -> TestClient {
  leader = signed_in("leader")
  _ = leader.send(Server.records.import_file(csv_file("tag,east,north\n{rows}")))
  leader
}

fn crossed_logs() -> TestClient {
  plot_of("A1,50,50\nA2,{each("50.1", "50")},50\nA3,0,0\nA4,200,200")
}

const map = `svg[aria-label="Map of the plot"]`

// `x` and `y` are in the map's own units, from its top left corner.
fn click_at(tab: BrowserTab, x: F64, y: F64) {
  tab.point_at(css(map), x, y)
  tab.pointer_down()
  tab.pointer_up()
}

fn expect_uncovered(tab: BrowserTab, tag: Str) {
  tab.click("Show it on the map")
  name = css(".highlighted .name")
  expect tab.texts(name) == [tag] and tab.is_visible(css(".highlighted circle"))

  // Only what's drawn later can cover it.
  expect tab.count(css(".highlighted ~ *")) == 0

  (whole, written) = (tab.bounding_box(css(map)), tab.bounding_box(name))
  expect whole.x <= written.x and written.x + written.width <= whole.x + whole.width
  expect whole.y <= written.y and written.y + written.height <= whole.y + whole.height
  expect tab.bounding_boxes(css(".name")).count(other => other.overlaps(written)) == 1
}

test "each of two crossed logs is marked on its own form" with scenarios, test_tabs {
  play(() => {
    _ = crossed_logs()
    id = each(1, 2)
    expect_uncovered(joined("ann").open_tab("/field/{id}"), "A{id}")
  })
}

test "a click on two crossed logs offers both, and one on a lone log opens it"
    with scenarios, test_tabs {
  play(() => {
    leader = crossed_logs()
    is_leader = each(false, true)
    tab = (if is_leader { leader } else { joined("ann") }).open_tab("/")
    (home, forms) = (tab.address(), if is_leader { "/logs" } else { "/field" })
    for id in [1, 2] {
      click_at(tab, 120.0, 360.0)  // There are 2.4 units to a meter.
      expect tab.address() == home and tab.texts(role(:menuitem)) == ["A1", "A2"]
      tab.click(role(:menuitem, "A{id}"))
      expect tab.address() == "{forms}/{id}"
      tab.back()
    }

    click_at(tab, 0.0, 480.0)
    expect tab.address() == "{forms}/3"
  })
}

test "of three logs in one place, two have tags, and a click offers all in tag order"
    with scenarios, test_tabs {
  play(() => {
    leader = plot_of("A10,50,50\nA2,50,50\nA1,50,50\nA3,0,0\nA4,200,200")
    tab = each(leader, joined("ann")).open_tab("/")
    home = tab.address()
    expect tab.texts(css(".name")).count(tag => tag is "A1" | "A2" | "A10") == 2
    click_at(tab, 120.0, 360.0)
    expect tab.texts(role(:menuitem)) == ["A1", "A2", "A10"]
    tab.press("escape")
    expect tab.count(role(:menu)) == 0 and tab.address() == home
  })
}

test "a tap on the marked log's tag offers the logs that lie under it" with scenarios, test_tabs {
  play(() => {
    _ = plot_of("A1,50,50\nA2,50,39\nA3,0,0\nA4,200,200")
    tab = joined("ann").open_tab("/field/1")
    tab.click("Show it on the map")
    tab.tap(css(".highlighted .name"))
    expect tab.texts(role(:menuitem)) == ["A1", "A2"]
    tab.tap(role(:menuitem, "A2"))
    expect tab.texts(css("h1")) == ["Log A2"] and tab.count(role(:menu)) == 0
  })
}

test "a log is marked among 3,000, even if another has its position" with scenarios, test_tabs {
  set_time_limit(2m)
  play(() => {
    rows = List.filled_by(2999, i => "A{i + 1},{(250 + i * 37) % 501},{(250 + i * 101) % 499}")
    _ = plot_of("{rows.join("\n")}\nA3000,250,250")
    id = each(1, 3000)
    expect_uncovered(joined("ann").open_tab("/field/{id}"), "A{id}")
  })
}

// ## Any crowd

// In meters from a corner of the plot.
type Offset = Int where 0 <= it <= 3

data Lying { east: Offset, north: Offset, has_long_tag: Bool }

type Crowd = List<Lying> where 1 <= it.size <= 5

// The plot is 40 m square, at 12 units to a meter. With 100 more logs, its pins are drawn small.
fn play_crowd(crowd: [Lying], is_northeast: Bool, is_large: Bool) {
  tags = List.filled_by(crowd.size, i => {
    if crowd[i].has_long_tag { "{i}{"W".repeat(19)}" } else { "{i}" }
  })

  spots = crowd.map(log => if is_northeast {
    (40 - log.east, 40 - log.north)
  } else {
    (Int(log.east), Int(log.north))
  })

  rows = List.filled_by(crowd.size, i => "{tags[i]},{spots[i].0},{spots[i].1}")
    + ["NW,0,40", "SE,40,0"]
    + List.filled_by(if is_large { 100 } else { 0 }, i => "F{i},20,20")
  play(() => {
    _ = plot_of(rows.join("\n"))
    tab = joined("ann").open_tab("/field")
    pin_width = if is_large { 10 } else { 22 }
    for i, (east, north) in spots {
      tab.visit("/field/{i + 1}")
      expect_uncovered(tab, tags[i])

      tab.visit("/field")
      click_at(tab, F64(12 * east), F64(480 - 12 * north))
      touching = List.filled_by(spots.size, j => j).filter(j => {
        (12 * (spots[j].0 - east)).pow(2) + (12 * (spots[j].1 - north)).pow(2) < pin_width.pow(2)
      })

      if touching.size == 1 {
        expect tab.address() == "/field/{i + 1}"
      } else {
        expect tab.address() == "/field"
          and tab.texts(role(:menuitem)) == touching.map(j => tags[j])
        tab.click(role(:menuitem, tags[i]))
        expect tab.address() == "/field/{i + 1}"
      }
    }
  })
}

test "each log of a crowd can be marked, and opened by a click where it lies" (
  crowd: Crowd,
  is_northeast: Bool,
  is_large: Bool,
) with scenarios, test_tabs {
  set_time_limit(5m)
  play_crowd(crowd, is_northeast, is_large)
}

test "that holds in a corner, with the longest tags lying over other pins"
    with scenarios, test_tabs {
  set_time_limit(2m)
  crowd = [(0, 2, false), (0, 0, true), (0, 0, false), (1, 1, true), (3, 3, true)].map(
    ((east, north, has_long_tag)) => Lying { east, north, has_long_tag }
  )
  play_crowd(crowd, each(false, true), each(false, true))
}
