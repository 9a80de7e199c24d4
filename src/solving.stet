// Test-solving a clue: seeing it, guessing, uncovering hints and giving up.
import calls
import server/backend { Tx, User }
import ../share/answers
import ../share/diagrams { Line }
import ../share/entries { Solution }
import ../share/ratings { Tally }
import ./access
import ./attempts { Attempt, StepCount, Summary }
import ./cards { Card }
import ./state { State }

// The last line's letters are the answer's.
pub data Explanation { lines: List<Line>, definition: Text, note: Text }

// How far the user has got with a clue.
pub data Progress { hints: List<Line>, wrong_guesses: List<Text>, summary: Summary }

// `progress` is none until she makes a move.
pub data CluePage {
  card: Card,
  progress: Progress?,
  solution: Explanation?,
  may_delete: Bool,
  may_moderate: Bool,
}

export query page(user: User, db: State, id: Text) -> CluePage {
  claim succeeds == access.may_see(db, user.id, user.role, id)

  // The rating that's shown is this clue's own.
  claim if succeeds {
    tally = db.tallies.row(id) else Tally {}
    result.card.results == tally.results
      and result.card.solves == tally.solves
      and result.card.rating == tally.rating().map(score => Int(score))
  }

  // Her hints are from this clue's own solution, and are as many as she has uncovered.
  claim if succeeds and db.attempts.row((id, user.id)) is some(attempt) {
    access.saved_solution(db, id) is some(solution)
      and result.progress?.hints == diagrams.hints(solution, attempt.hints)
  }

  // The answer is shown just to the author and the finishers, and it's this clue's.
  claim if succeeds {
    (result.solution is not none) == access.has_earned_spoilers(db, user.id, id)
  }

  claim if succeeds and result.solution is some(shown) {
    access.saved_solution(db, id) is some(solution)
      and shown.lines.last()?.letters.bytes == answers.letters_of(solution.answer)
      and (shown.definition, shown.note) == (solution.definition, solution.note)
  }

  CluePage {
    card: cards.of(db, user, id, access.clue(db, user.id, user.role, id)),
    progress: progress(db, user, id),
    solution: access.solution(db, user, id).map(explain),
    may_delete: access.may_delete_clue(db, user.id, id),
    may_moderate: access.is_staff(user.role),
  }
}

fn progress(db: State, user: User, id: Str) -> Progress? {
  attempt = try access.own_attempt(db, user, id)
  Progress {
    hints: access.hints(db, user, id),
    wrong_guesses: attempt.wrong_guesses.map(letters => Text(letters)),
    summary: attempt.summary(),
  }
}

fn explain(solution: Solution) -> Explanation {
  lines = diagrams.of_solution(solution)
  Explanation { lines, definition: solution.definition, note: solution.note }
}

// ## Moves

// A solver's attempt at a clue, which is a blank one if she hasn't begun.
spec fn attempt_of(db: State, solver_id: Str, id: Str) -> Attempt? {
  clue = try db.clues.row(id)
  db.attempts.row((id, solver_id)) else Attempt { clue_id: id, step_count: clue.step_count }
}

// Returns whether it's right.
export mutation guess(edit db: State, edit tx: Tx, id: Text, typed: Text) -> Bool {
  claim if succeeds { access.may_move(old db, tx.user_id, tx.role, id) }

  // A new guess of the right length is accepted, until she has run out of them.
  claim if access.may_move(old db, tx.user_id, tx.role, id)
      and answers.read_letters(typed) is some(letters)
      and access.saved_solution(old db, id) is some(solution)
      and letters.size == answers.letters_of(solution.answer).size
      and attempt_of(old db, tx.user_id, id) is some(before) {
    succeeds == (before.wrong_guesses.size < 30 and not before.wrong_guesses.has(letters))
  }

  // It's judged against this clue's own saved answer.
  claim if succeeds {
    access.saved_solution(old db, id) is some(solution)
      and result == (answers.typed_letters(typed) == answers.letters_of(solution.answer))
  }

  // A right guess solves the clue, and a wrong one is only added to her list.
  claim if succeeds {
    answers.read_letters(typed) is some(letters)
      and attempt_of(old db, tx.user_id, id) is some(before)
      and db.attempts.row((id, tx.user_id)) is some(after)
      and after.hints == before.hints
      and if result {
        after.outcome is :solved and after.wrong_guesses == before.wrong_guesses
      } else {
        after.outcome is :trying and after.wrong_guesses == before.wrong_guesses + [letters]
      }
  }

  claim db.attempts.differs_only_at(old db.attempts, (id, tx.user_id))

  letters = answers.read_letters(typed) else fail calls.invalid("Guess with the letters A to Z.")
  attempt = access.attempt_after_guess(db, tx, id, letters)
  save(edit db, tx.user_id, attempt)
  attempt.outcome is :solved
}

// `number` counts from 1.
export mutation uncover(edit db: State, edit tx: Tx, id: Text, number: StepCount) {
  claim succeeds
    == (access.may_move(old db, tx.user_id, tx.role, id)
      and attempt_of(old db, tx.user_id, id) is some(before)
      and number <= min(before.hints + 1, before.step_count))
  claim if succeeds {
    attempt_of(old db, tx.user_id, id) is some(before)
      and db.attempts.row((id, tx.user_id)) is some(after)
      and after.hints == max(before.hints, number)
      and after.wrong_guesses == before.wrong_guesses
      and after.outcome is :trying
  }

  claim db.attempts.differs_only_at(old db.attempts, (id, tx.user_id))

  var attempt = access.attempt_to_continue(db, tx, id)
  attempt.uncover(number)
  save(edit db, tx.user_id, attempt)
}

export mutation give_up(edit db: State, edit tx: Tx, id: Text) {
  claim succeeds == access.may_move(old db, tx.user_id, tx.role, id)
  claim if succeeds {
    attempt_of(old db, tx.user_id, id) is some(before)
      and db.attempts.row((id, tx.user_id)) is some(after)
      and after.hints == before.hints
      and after.wrong_guesses == before.wrong_guesses
      and after.outcome is :gave_up
  }

  claim db.attempts.differs_only_at(old db.attempts, (id, tx.user_id))

  var attempt = access.attempt_to_continue(db, tx, id)
  attempt.outcome = :gave_up
  save(edit db, tx.user_id, attempt)
}

// The move that finishes an attempt also adds it to the clue's rating.
fn save(edit db: State, solver_id: Str, attempt: Attempt) {
  id = attempt.clue_id
  db.attempts.put((id, solver_id), attempt)
  if attempt.is_finished() {
    tally = db.tallies.get(id) else Tally {}
    db.tallies.put(id, tally.with_result(attempt.score(), attempt.outcome is :solved))
  }
}
