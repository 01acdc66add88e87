fn filled(count: Int) -> TypedSheet {
  note = "🌲".repeat(500)
  TypedSheet {
    lines: List.filled_by(count, i => TypedLine { log_id: i, tag: "A{i}", class: " 3", note }),
  }
}

test "the page sends 500 ratings with the longest notes, but not 501" {
  expect filled(500).ratings().count(line => line.stage == 3) == 500
  expect filled(501).ratings() fails e
    and e.message.starts_with("A sheet has at most 500 ratings, and this one has 501.")
}
