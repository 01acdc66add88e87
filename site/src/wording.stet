// Sentences that several screens use.
import locale
import ../../share/histories { Doubt, Judgment, Verdict }

pub fn explain(judgment: Judgment, doubt: Doubt) -> Text {
  rival = doubt.rival
  day = locale.date(rival.date)
  if judgment.stage > rival.stage {
    "Too rotten, since {rival.observer} later rated it {rival.stage}, on {day}."
  } else {
    "Too fresh, since {rival.observer} had already rated it {rival.stage} on {day}."
  }
}

pub fn verdict(given: Verdict) -> Text {
  whose = given.blamed.map(it => " ({it.observer}'s {it.stage} of {locale.date(it.date)})") else ""
  finding =
    "Reviewed by {given.reviewer} on {locale.date(given.date)}: {given.finding.title}{whose}."
  if given.note.is_blank() { finding } else { "{finding} “{given.note}”" }
}
