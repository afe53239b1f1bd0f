// These tests break each rule on purpose. The mutations never do, so nothing else would notice if a
// rule were weakened or removed.

fn sample_state() -> State {
  var sample = State {}
  sample.topics.insert("city", "City")
  sample
}

// Eve is an editor, and everyone else is a reporter.
fn is_allowed(user_id: Str, make_edit: fn(edit State)) -> Bool {
  before = sample_state()
  role: Role = if user_id == "eve" { :editor } else { :reporter }
  var after = copy before, tx = saved_state.fake_tx(user_id, Moment.epoch(), role.rank())
  make_edit(edit after)
  saved_state.run_rules(before, after, edit tx)
  tx.broken_rule is none
}

fn is_only_for_editors(make_edit: fn(edit State)) -> Bool {
  is_allowed("eve", make_edit) and not is_allowed("ann", make_edit)
}

test "only an editor sets someone else's name" {
  expect is_allowed("ann", db => db.names.put("ann", "Ann"))
  expect is_only_for_editors(db => db.names.put("bo", "Bo"))
}

test "only an editor changes the topics" {
  expect is_only_for_editors(db => db.topics.put("sport", "Sport"))
  expect is_only_for_editors(db => db.topics.put("city", "Town"))
}
