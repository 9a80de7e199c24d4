// These tests break each rule in `State.rules` on purpose. The mutations never do, so nothing else
// would notice if a rule were weakened or removed.
import ../share/entries { planet }

fn post(edit db: State, id: Str, author_id: Str) {
  entries.Vetted { text, solution } = entries.vet(planet()) catch _ { panic("it's sound") }
  db.clues.insert(id, Clue { author_id, text, pattern: "______", posted_at: Moment.epoch() })
  db.solutions.insert(id, Private(id, solution))
}

// Ann has posted the clue "1".
fn sample_state() -> State {
  var sample = State {}
  post(edit sample, "1", "ann")
  sample
}

// Returns the rule that `user_id` would break by making this edit, or "" if it's allowed.
fn broken_by(user_id: Str, role: Role = :member, make_edit: fn(edit State)) -> Text {
  before = sample_state()
  var after = copy before, tx = saved_state.fake_tx(user_id, Moment.epoch(), role.rank())
  make_edit(edit after)
  saved_state.run_rules(before, after, edit tx)
  tx.broken_rule.map(rule => "{rule.text()}") else ""
}

test "only staff can set someone else's name" {
  expect broken_by("ann", db => db.names.put("ann", "Ann")) == ""
  expect broken_by("bo", :staff, db => db.names.put("ann", "Ann")) == ""
  expect broken_by("bo", db => db.names.put("ann", "Ann")).contains("someone else's name")
}

test "nobody posts a clue in someone else's name" {
  expect broken_by("ann", db => post(edit db, "2", "ann")) == ""
  expect broken_by("bo", db => post(edit db, "2", "ann")).contains("someone else's name")
}

test "a posted clue never changes" {
  reworded = broken_by("ann", db => { _ = db.clues.update("1", clue => clue.text = "Mars?") })
  expect reworded.contains("never changes")

  other = entries.vet(entries.anagram("Mars?", "platen", "planet")).solution
  expect broken_by("ann", db => db.solutions.put("1", Private("1", other)))
    .contains("never changes")
}

test "each clue has a solution" {
  unsolvable = broken_by("ann", db => {
    post(edit db, "2", "ann")
    db.solutions.remove("2")
  })

  expect unsolvable.contains("has a solution")
}
