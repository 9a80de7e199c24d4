// These tests break each rule in `State.rules` on purpose. The mutations never do, so nothing else
// would notice if a rule were weakened or removed.

fn clue_by(author_id: Str) -> Clue {
  Clue { author_id, text: "Rats turned up in the sky", pattern: "____", posted_at: Moment.epoch() }
}

// Ann has posted the clue "1".
fn sample_state() -> State {
  var sample = State {}
  sample.clues.insert("1", clue_by("ann"))
  sample
}

// Returns the rule that `user_id` would break by making this edit, or "" if it's allowed.
fn broken_by(user_id: Str, role: Role = :member, make_edit: fn(edit State)) -> Text {
  before = sample_state()
  var after = copy before, tx = saved_state.fake_tx(user_id, Moment.epoch(), role.rank())
  make_edit(edit after)
  saved_state.run_rules(before, after, edit tx)
  tx.broken_rule.map(rule => "{rule.text()}") else ""
}

test "only staff can set someone else's name" {
  expect broken_by("ann", db => db.names.put("ann", "Ann")) == ""
  expect broken_by("bo", :staff, db => db.names.put("ann", "Ann")) == ""
  expect broken_by("bo", db => db.names.put("ann", "Ann")).contains("someone else's name")
}

test "nobody posts a clue in someone else's name" {
  expect broken_by("ann", db => db.clues.put("2", clue_by("ann"))) == ""
  expect broken_by("bo", db => db.clues.put("2", clue_by("ann"))).contains("someone else's name")
}
