// The tests behind `State.rules` and `State.invariants`. Each looks only at the rows that differ
// between `before` and `after`.
import server/private_rows
import server/saved_state { Tx }
import ../share/answers
import ../share/ratings { Tally }
import ./access
import ./attempts { Attempt }
import ./roles { Role }
import ./state { Clue, State }

// ## People

pub fn invitations_are_own(before: State, after: State, user_id: Str) -> Bool {
  after.inviters.all_new_values(before.inviters, sender_id => sender_id, id => id == user_id)
}

// ## Clues

pub fn clues_are_own(before: State, after: State, user_id: Str) -> Bool {
  after.clues.all_new_values(before.clues, clue => clue.author_id, id => id == user_id)
}

pub fn clues_are_fixed(before: State, after: State) -> Bool {
  after.clues.all_changes(before.clues, (_, old_clue, new_clue) => {
    (some(previous), some(current)) = (old_clue, new_clue) else return true
    current
      == Clue { ..previous, is_closed: current.is_closed, is_taken_down: current.is_taken_down }
  })
    and after.solutions.all_changes(
      before.solutions,
      (id, _, _) => before.clues.has(id) != after.clues.has(id),
    )
}

pub fn authors_close_clues(before: State, after: State, user_id: Str) -> Bool {
  after.clues.all_changes(before.clues, (_, old_clue, new_clue) => {
    (some(previous), some(current)) = (old_clue, new_clue) else return true
    previous.author_id == user_id or current.is_closed == previous.is_closed
  })
}

pub fn only_untried_clues_go(before: State, after: State, tx: Tx) -> Bool {
  after.clues.all_changes(before.clues, (id, old_clue, new_clue) => {
    (some(deleted), none) = (old_clue, new_clue) else return true
    is_clearing =
      tx.role >= Role.staff.rank() and tx.members.get(deleted.author_id)?.disabled == true
    (deleted.author_id == tx.user_id or is_clearing) and before.attempts.count_under(id) == 0
  })
}

pub fn staff_moderate(before: State, after: State, role: Int) -> Bool {
  after.clues.all_changes(before.clues, (_, old_clue, new_clue) => {
    current = new_clue else return true
    role >= Role.staff.rank() or current.is_taken_down == (old_clue?.is_taken_down else false)
  })
}

pub fn clues_have_solutions(before: State, after: State) -> Bool {
  State { clues, solutions, .. } = after
  clues.all_changes(before.clues, (id, _, _) => {
    clues.has(id) == before.clues.has(id) or clues.has(id) == solutions.has(id)
  }) and solutions.all_changes(before.solutions, (id, _, _) => clues.has(id) == solutions.has(id))
}

spec fn clue_matches(db: State, id: Str) -> Bool {
  clue = db.clues.row(id) else return true
  access.saved_solution(db, id) is some(solution)
    and answers.is_pattern_of(clue.pattern, solution.answer)
    and clue.step_count == solution.steps.size
}

pub spec fn all_clues_match(db: State) -> Bool {
  every id: Text { clue_matches(db, id) }
}

// This opens solutions, so main.stet lets only `State.invariants` call it.
pub fn clues_match_solutions(before: State, after: State) -> Bool {
  after.clues.all_changes(before.clues, (id, old_clue, new_clue) => {
    current = new_clue else return true
    (old_clue?.pattern == current.pattern and old_clue?.step_count == current.step_count)
      or matches_solution(after, id)
  }) and after.solutions.all_changes(before.solutions, (id, _, _) => matches_solution(after, id))
}

fn matches_solution(db: State, id: Str) -> Bool {
  claim result == clue_matches(db, id)

  clue = db.clues.get(id) else return true
  stored = db.solutions.get(id) else return false
  solution = stored.read(private_rows.read_as(stored.owner)) else return false
  clue.pattern == answers.pattern_of(solution.answer) and clue.step_count == solution.steps.size
}

// ## Attempts

pub spec fn all_attempts_match(db: State) -> Bool {
  every clue_id: Text {
    every solver_id: Text {
      if db.attempts.row((clue_id, solver_id)) is some(attempt) {
        attempt.clue_id == clue_id
          and db.clues.row(clue_id) is some(clue)
          and clue.step_count == attempt.step_count
      }
    }
  }
}

// A score divides by the attempt's own `step_count`, so that has to be its clue's.
pub fn attempts_match_clues(before: State, after: State) -> Bool {
  after.attempts.all_changes(before.attempts, ((clue_id, _), old_attempt, new_attempt) => {
    current = new_attempt else return true
    current.clue_id == clue_id
      and (old_attempt?.step_count == current.step_count
        or after.clues.get(clue_id)?.step_count == current.step_count)
  })
    and after.clues.all_changes(before.clues, (id, old_clue, new_clue) => {
      previous = old_clue else return true
      new_clue?.step_count == previous.step_count or after.attempts.count_under(id) == 0
    })
}

pub fn attempts_are_own(before: State, after: State, user_id: Str) -> Bool {
  after.attempts.all_changes(before.attempts, ((clue_id, solver_id), _, attempt) => {
    solver_id == user_id and attempt?.clue_id == clue_id
  })
}

pub fn authors_stay_out(before: State, after: State) -> Bool {
  after.attempts.all_changes(before.attempts, ((clue_id, solver_id), _, _) => {
    after.clues.get(clue_id) is some(clue) and clue.author_id != solver_id
  })
}

pub fn moves_are_in_open_clues(before: State, after: State, role: Int) -> Bool {
  after.attempts.all_changes(before.attempts, ((clue_id, _), old_attempt, _) => {
    clue = before.clues.get(clue_id) else return false
    (old_attempt is not none or not clue.is_closed)
      and (not clue.is_taken_down or role >= Role.staff.rank())
  })
}

pub fn results_are_final(before: State, after: State) -> Bool {
  after.attempts.all_old_rows(before.attempts, attempt => attempt.outcome is :trying)
}

pub fn attempts_only_advance(before: State, after: State) -> Bool {
  after.attempts.all_changes(before.attempts, (_, old_attempt, new_attempt) => {
    current = new_attempt else return false
    previous = old_attempt else return current.hints <= 1
    previous.hints <= current.hints <= previous.hints + 1
      and previous.wrong_guesses.size <= current.wrong_guesses.size
      and current.wrong_guesses[..previous.wrong_guesses.size] == previous.wrong_guesses
  })
}

pub spec fn no_guess_is_repeated(db: State) -> Bool {
  every key: (Text, Text) {
    if db.attempts.row(key) is some(attempt) {
      every letters: Text { attempt.times_guessed(letters) <= 1 }
    }
  }
}

// The report counts guesses, and calls that a count of solvers.
pub fn guesses_differ(before: State, after: State) -> Bool {
  after.attempts.all_changes(before.attempts, (_, old_attempt, new_attempt) => {
    not repeats_a_guess(new_attempt) or repeats_a_guess(old_attempt)
  })
}

fn repeats_a_guess(found: Attempt?) -> Bool {
  attempt = found else return false
  attempt.wrong_guesses.any(guess => attempt.times_guessed(guess) > 1)
}

// ## Comments

pub fn comments_are_earned(before: State, after: State, user_id: Str) -> Bool {
  after.comments.all_changes(before.comments, ((clue_id, _), _, new_comment) => {
    comment = new_comment else return true
    is_author = before.clues.get(clue_id)?.author_id == user_id
    has_finished = before.attempts.get((clue_id, user_id))?.outcome is some(:solved | :gave_up)
    comment.owner == user_id and (is_author or has_finished)
  })
}

pub fn comments_are_few(before: State, after: State) -> Bool {
  after.comments.all_changes(before.comments, ((clue_id, _), _, new_comment) => {
    comment = new_comment else return true
    after.count_comments(comment.owner, clue_id) <= 50
  })
}

pub fn comments_stay(before: State, after: State, user_id: Str, role: Int) -> Bool {
  after.comments.all_changes(before.comments, ((clue_id, _), old_comment, new_comment) => {
    comment = old_comment else return true
    new_comment is none
      and (comment.owner == user_id
        or role >= Role.staff.rank()
        or before.clues.get(clue_id)?.author_id == user_id)
  })
}

// ## Ratings

pub fn tallies_add_up(before: State, after: State) -> Bool {
  adds_up(before, after, it => if it.is_finished() { 1 } else { 0 }, tally => tally.results)
    and adds_up(
      before,
      after,
      it => if it.outcome is :solved { 1 } else { 0 },
      tally => tally.solves,
    )
    and adds_up(before, after, it => it.score(), tally => tally.points)
}

// Whether this `total` of each clue's tally is the sum of `amount` over the clue's attempts.
fn adds_up(
  before: State,
  after: State,
  amount: fn(Attempt) -> Int,
  total: fn(Tally) -> Int,
) -> Bool {
  after.attempts.totals_match(
    before.attempts,
    key: attempt => attempt.clue_id,
    amount: amount,
    totals: after.tallies,
    totals_before: before.tallies,
    total: total,
  )
}
