// What a plot leader can conclude about a rating that's set aside.

pub table Finding | title: Str {
  misjudged       | "This rating was off"
  rival_misjudged | "The other was off"
  wrong_log       | "Wrong log or a slip"
  unsure          | "Can't tell"
}
