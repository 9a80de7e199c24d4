// What an author learns from her test solvers.
import fields
import server/backend { User }
import ./access
import ./account
import ./attempts { Attempt, Outcome }
import ./state { State }

const listed_wrong_answers = 10

pub data WrongAnswer { key letters: Text, solvers: Int }

// `id` is the row's position, and only tells it from the others.
pub data Finisher {
  id: Text,
  name: Text,
  outcome: Outcome,
  hints: Int,
  wrong_guesses: Int,
  score: Int,
}

pub Finisher is fields.Fields

pub data Report { finishers: List<Finisher>, still_trying: Int, wrong_answers: List<WrongAnswer> }

export query of_clue(user: User, db: State, id: Text) -> Report {
  everyone = access.attempts_at(db, user, id)
  var finishers = List<Finisher>()
  for (solver_id, attempt) in everyone {
    if not attempt.is_finished() { continue }
    finishers.push(Finisher {
      id: "{finishers.size}",
      name: account.name_of(db, solver_id),
      outcome: attempt.outcome,
      hints: attempt.hints,
      wrong_guesses: attempt.wrong_guesses.size,
      score: attempt.score(),
    })
  }

  still_trying = everyone.size - finishers.size
  wrong_answers =
    most_common(everyone.flat_map(((_, attempt)) => attempt.wrong_guesses.map(it => Text(it))))
  Report { finishers, still_trying, wrong_answers }
}

// A solver can't make the same guess twice, so counting guesses counts solvers. Ties go in
// alphabetical order, which says nothing about who guessed what.
fn most_common(guesses: [Text]) -> List<WrongAnswer> {
  var counts = Map<Text, Int>()
  for guess in guesses { counts.get_or_insert(guess, 0) += 1 }

  var ranked = counts.map((letters, solvers) => WrongAnswer { letters, solvers })
  ranked.sort_by(wrong => (-wrong.solvers, wrong.letters[..]))
  ranked.truncate(listed_wrong_answers)
  ranked
}
