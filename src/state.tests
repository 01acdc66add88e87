// These tests break each rule on purpose. The mutations never do, so nothing else would notice if
// a rule were weakened or removed.

// Lee is the plot leader, and everyone else is a field worker.
fn is_allowed(user_id: Str, make_edit: fn(edit State)) -> Bool {
  role = if user_id == "lee" { Role.leader } else { Role.worker }
  before = small_plot()
  var after = copy before, tx = saved_state.fake_tx(user_id, Moment.epoch(), role.rank())
  make_edit(edit after)
  saved_state.run_rules(before, after, edit tx)
  tx.broken_rule is none
}

fn small_plot() -> State {
  var db = State {}
  db.logs.insert(1, tagged("A1"))
  db
}

fn tagged(tag: Str) -> TaggedLog { TaggedLog { details: LogDetails { tag } } }

test "only a leader names someone else" {
  expect is_allowed(each("ann", "lee"), db => db.names.put("ann", "Ann"))
  expect not is_allowed("bo", db => db.names.put("ann", "Ann"))
}

test "only a leader adds or edits a log" {
  id = each(1, 2)
  expect is_allowed("lee", db => db.logs.put(id, tagged("B2")))
  expect not is_allowed("ann", db => db.logs.put(id, tagged("B2")))
}

test "no log is ever removed" { expect not is_allowed("lee", db => db.logs.remove(1)) }
