import test_tabs { css }
import server/scenarios
import ./helpers { import_ratings, joined, rate_log, signed_in }
import ./main { play }

// There are four doubts. On A, Tom is too rotten, against Ann. On B he's too fresh, against Ann
// again. On C he loses a toss-up to Eve, and on D Eve loses one to herself.
const ratings = """
  A,2020-07-01,5,Tom
  A,2021-07-01,2,Ann
  A,2022-07-01,2,Zed
  B,2020-07-01,3,Zed
  B,2021-07-01,3,Ann
  B,2022-07-01,1,TOM
  C,2019-07-01,1,Tom
  C,2020-07-02,3,Tom
  C,2021-07-01,2,Eve
  D,2020-07-01,4,Eve
  D,2021-07-01,3,Eve
  """

test "each observer's figures are right, and lead to their doubts" with scenarios, test_tabs {
  play(() => {
    (leader, ann) = (signed_in("leader"), joined("ann"))
    import_ratings(leader, ratings)

    // Ann's rating from the field counts with her imported ones, and the one she corrects doesn't.
    for stage in [1, 4] { rate_log(ann, 1, stage) }

    tab = leader.open_tab("/observers")
    expect tab.texts(css("tbody td")).chunks(7).map(cells => cells.join("|")) == [
      "Tom|3|4|3 (75%)|1|2|1",
      "Eve|2|3|1 (33%)|0|1|1",
      "Ann|2|3|0 (0%)|0|0|0",
      "Zed|0|2|0 (0%)|0|0|0",
    ]
    expect tab.texts(css(".pairs strong")) == ["Ann and Tom", "Eve and Tom"]
    expect tab.texts(css(".pairs span")) == ["2 doubts", "1 doubt"]
    expect tab.count(css(`.bar .own[style*="100%"]`)) == 1
      and tab.count(css(`.bar .other[style*="66%"]`)) == 1

    tab.click("Ann")
    expect tab.texts(css("article h2")) == ["Log B", "Log A"]
    tab.visit("/review?observer=Tom")
    expect tab.texts(css("article h2")) == ["Log B", "Log C", "Log A"]
  })
}

test "a plot with no ratings has no observers" with scenarios, test_tabs {
  play(() => {
    expect signed_in("leader").open_tab("/observers").is_visible("Nobody has rated a log yet.")
  })
}
