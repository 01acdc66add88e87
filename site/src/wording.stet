// Sentences that several screens use.
import locale
import ../../src/history { Doubt, Judgment }

pub fn explain(judgment: Judgment, doubt: Doubt) -> Text {
  rival = doubt.rival
  day = locale.date(rival.date)
  if judgment.stage > rival.stage {
    "Too rotten, since {rival.observer} later rated it {rival.stage}, on {day}."
  } else {
    "Too fresh, since {rival.observer} had already rated it {rival.stage} on {day}."
  }
}
