// These tests break each rule in `State.rules` on purpose. The mutations never do, so nothing else
// would notice if a rule were weakened or removed.
import ../share/answers { Letters }
import ../share/samples { anagram, planet }

fn post(edit db: State, id: Str, author_id: Str) {
  entries.Vetted { text, solution } = entries.vet(planet()) catch _ { panic("it's sound") }
  db.clues.insert(id, Clue {
    author_id,
    text,
    pattern: "______",
    step_count: 3,
    posted_at: Moment.epoch(),
  })

  db.solutions.insert(id, Private(id, solution))
}

fn save(edit db: State, solver_id: Str, attempt: Attempt) {
  db.attempts.put(("1", solver_id), attempt)
}

fn comment(edit db: State, id: Str, writer_id: Str, text: CommentText = "Unfair!") {
  db.comments.put(("1", id), Private(writer_id, Comment { text, written_at: Moment.epoch() }))
}

const fresh = Attempt { clue_id: "1", step_count: 3 }
const stuck = Attempt { ..fresh, hints: 1, wrong_guesses: ["SATURN"] }

// Ann has posted two clues. Bo is stuck on "1", and Cy has given up and commented.
fn sample_state() -> State {
  var sample = State {}
  post(edit sample, "1", "ann")
  post(edit sample, "untried", "ann")
  save(edit sample, "bo", stuck)
  save(edit sample, "cy", Attempt { ..fresh, outcome: :gave_up })
  sample.tallies.put("1", Tally { results: 1, points: 100 })
  comment(edit sample, "first", "cy")
  sample
}

// Returns the rule that `user_id` would break by making this edit, or "" if it's allowed.
fn broken_by(
  user_id: Str,
  role: Role = :member,
  before: State = sample_state(),
  make_edit: fn(edit State),
) -> Text {
  var after = copy before, tx = saved_state.fake_tx(user_id, Moment.epoch(), role.rank())
  make_edit(edit after)
  saved_state.run_rules(before, after, edit tx)
  tx.broken_rule.map(rule => "{rule.text()}") else ""
}

test "only staff can set someone else's name" {
  expect broken_by("ann", db => db.names.put("ann", "Ann")) == ""
  expect broken_by("bo", :staff, db => db.names.put("ann", "Ann")) == ""
  expect broken_by("bo", db => db.names.put("ann", "Ann")).contains("someone else's name")
}

test "nobody invites in someone else's name" {
  expect broken_by("al", :admin, db => db.inviters.put("di", "al")) == ""
  expect broken_by("al", :admin, db => db.inviters.put("di", "sam")).contains("someone else's name")
}

test "nobody posts a clue in someone else's name" {
  expect broken_by("ann", db => post(edit db, "2", "ann")) == ""
  expect broken_by("bo", db => post(edit db, "2", "ann")).contains("someone else's name")
}

test "a posted clue never changes" {
  reworded = broken_by("ann", db => { _ = db.clues.update("1", clue => clue.text = "Mars?") })
  expect reworded.contains("never changes")

  other = entries.vet(anagram("Mars?", "platen", "planet")).solution
  expect broken_by("ann", db => db.solutions.put("1", Private("1", other)))
    .contains("never changes")
}

test "each clue has a solution" {
  unsolvable = broken_by("ann", db => {
    post(edit db, "2", "ann")
    db.solutions.remove("2")
  })

  expect unsolvable.contains("has a solution")
}

test "a clue's pattern and step count are its solution's" {
  (pattern, step_count): (Text, StepCount) =
    each(("PLANET", 3), ("___ ___", 3), ("_____", 3), ("______", 2))
  mismatched = broken_by("ann", db => {
    post(edit db, "2", "ann")
    _ = db.clues.update("2", clue => clue = Clue { ..clue, pattern, step_count })
  })

  expect mismatched.contains("its solution's")
}

test "an attempt's step count is its clue's" {
  step_count: StepCount = each(2, 4)
  expect broken_by("di", db => save(edit db, "di", Attempt { ..fresh, step_count }))
    .contains("its clue's")
  expect broken_by("bo", db => save(edit db, "bo", Attempt { ..stuck, step_count }))
    .contains("its clue's")
}

test "nobody solves in someone else's name" {
  expect broken_by("di", db => save(edit db, "di", fresh)) == ""
  expect broken_by("bo", :admin, db => save(edit db, "di", fresh)).contains("someone else's name")
  expect broken_by("di", db => save(edit db, "di", Attempt { ..fresh, clue_id: "2" })) != ""
}

test "an author never attempts her own clue" {
  expect broken_by("ann", db => save(edit db, "ann", fresh)).contains("her own clue")
}

test "nobody begins a closed clue, and only staff move in one that's taken down" {
  (is_closed, is_taken_down) = (each(false, true), each(false, true))
  var before = sample_state()
  _ = before.clues.update("1", clue => clue = Clue { ..clue, is_closed, is_taken_down })

  role = each(Role.member, Role.staff)
  is_hidden = is_taken_down and role is :member
  beginning = broken_by("di", role, before, db => save(edit db, "di", fresh))
  going_on = broken_by("bo", role, before, db => save(edit db, "bo", Attempt { ..stuck, hints: 2 }))
  expect if is_closed or is_hidden { beginning.contains("closed clue") } else { beginning == "" }
  expect if is_hidden { going_on.contains("taken down") } else { going_on == "" }
}

test "a result is final" {
  second_try = Attempt { ..fresh, outcome: each(:trying, :solved) }
  expect broken_by("cy", db => save(edit db, "cy", second_try)).contains("is final")
  expect broken_by("cy", db => db.attempts.remove(("1", "cy"))) != ""
}

test "hints come one at a time, and no hint or guess is taken back" {
  expect broken_by("bo", db => save(edit db, "bo", Attempt { ..stuck, hints: 2 })) == ""
  expect broken_by("di", db => save(edit db, "di", Attempt { ..fresh, hints: 2 }))
    .contains("one at a time")

  cheat = each(
    Attempt { ..stuck, hints: 0 },
    Attempt { ..stuck, hints: 3 },
    Attempt { ..stuck, wrong_guesses: [] },
    Attempt { ..stuck, wrong_guesses: ["URANUS"] },
  )
  expect broken_by("bo", db => save(edit db, "bo", cheat)).contains("taken back")
}

test "a solver's wrong guesses all differ" {
  again: Letters = each("SATURN", "URANUS")
  broken = broken_by("bo", db => save(edit db, "bo", Attempt {
    ..stuck,
    wrong_guesses: ["SATURN", again],
  }))

  expect if again == "SATURN" { broken.contains("all differ") } else { broken == "" }
}

test "a rating counts each result once" {
  right = Tally { results: 2, solves: 1, points: 130 }
  tally = each(
    right,
    Tally { ..right, results: 3 },
    Tally { ..right, solves: 2 },
    Tally { ..right, points: 100 },
  )
  broken = broken_by("bo", db => {
    save(edit db, "bo", Attempt { ..stuck, outcome: :solved })
    db.tallies.put("1", tally)
  })

  expect if tally == right { broken == "" } else { broken.contains("each result once") }
  expect broken_by("ann", db => db.tallies.put("1", right)).contains("each result once")
}

test "only a clue's author and its finishers comment, each in their own name" {
  writer = each("ann", "bo", "cy", "di")
  is_allowed = broken_by(writer, :admin, db => comment(edit db, "second", writer)) == ""
  expect is_allowed == (writer is "ann" | "cy")
  expect broken_by("ann", db => comment(edit db, "second", "cy")).contains("their own name")
}

test "no new comment leaves its writer with more than 50 on that clue" {
  var before = sample_state()
  saved = each(48, 49, 50, 60)
  for n in 0..saved { comment(edit before, "ann-{n}", "ann") }

  added = each(1, 2)
  broken = broken_by("ann", :admin, before, db => {
    for n in 0..added { comment(edit db, "new-{n}", "ann") }
  })

  expect if saved + added > 50 { broken.contains("more than 50") } else { broken == "" }
  expect broken_by("cy", :member, before, db => comment(edit db, "second", "cy")) == ""
  expect broken_by("ann", :member, before, db => db.comments.remove(("1", "ann-0"))) == ""
}

test "only its writer, its clue's author or staff can remove a comment" {
  expect broken_by("cy", db => db.comments.remove(("1", "first"))) == ""
  expect broken_by("di", :staff, db => db.comments.remove(("1", "first"))) == ""
  expect broken_by("ann", db => db.comments.remove(("1", "first"))) == ""
  expect broken_by("ann", :admin, db => comment(edit db, "first", "ann", "Superb!")) != ""

  // Having a clue of his own doesn't help.
  var before = sample_state()
  post(edit before, "2", "bo")
  expect broken_by("bo", :member, before, db => db.comments.remove(("1", "first")))
    .contains("can remove a comment")
}

test "an author closes her clue, or deletes it while it's untried, and an admin can't for her" {
  closer = each("ann", "bo")
  closing =
    broken_by(closer, :admin, db => { _ = db.clues.update("1", clue => clue.is_closed = true) })
  expect (closing == "") == (closer == "ann")

  id = each("1", "untried")
  deleting = broken_by(closer, :admin, db => {
    db.clues.remove(id)
    db.solutions.remove(id)
  })

  expect (deleting == "") == (closer == "ann" and id == "untried")
}

test "only staff take a clue down or restore it" {
  role = each(Role.member, Role.staff)
  broken =
    broken_by("ann", role, db => { _ = db.clues.update("1", clue => clue.is_taken_down = true) })
  expect (broken == "") == (role is :staff)
}
