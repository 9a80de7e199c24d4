// What an author learns from her test solvers.
import fields
import server/backend { User }
import ./access
import ./account
import ./attempts { Attempt, Outcome }
import ./state { State }

const listed_wrong_answers = 10

pub data WrongAnswer { key letters: Text, solvers: Int }

// `id` is the row's position, and only tells it from the others.
pub data Finisher {
  id: Text,
  name: Text,
  outcome: Outcome,
  hints: Int,
  wrong_guesses: Int,
  score: Int,
}

pub Finisher is fields.Fields

pub data Report { finishers: List<Finisher>, still_trying: Int, wrong_answers: List<WrongAnswer> }

export query of_clue(user: User, db: State, id: Text) -> Report {
  claim succeeds == (db.clues.row(id)?.author_id == user.id)
  claim if succeeds and access.attempts_at(db, user, id) returns everyone {
    is_top_ten(result.wrong_answers, wrong_guesses(everyone))
      and result.still_trying == everyone.count(it => it.1.outcome is :trying)
      and result.finishers.map(it => (it.outcome, it.hints, it.wrong_guesses, it.score))
        == everyone
          .filter(it => it.1.outcome is not :trying)
          .map(
            ((_, it)) => (it.outcome, Int(it.hints), Int(it.wrong_guesses.size), Int(it.score()))
          )
  }

  // One solver's guesses can't make a wrong answer look common.
  claim if succeeds and db.is_valid() and access.attempts_at(db, user, id) returns everyone {
    every wrong in result.wrong_answers {
      wrong.solvers == everyone.count(it => it.1.times_guessed(wrong.letters) > 0)
    }
  }

  everyone = access.attempts_at(db, user, id)
  prove if db.is_valid() {
    every letters: Text {
      everyone.sum(it => it.1.times_guessed(letters))
        == everyone.count(it => it.1.times_guessed(letters) > 0)
    }
  } by {
    prove every it in everyone {
      every letters: Text { it.1.times_guessed(letters) <= 1 }
    }
  }

  var finishers = List<Finisher>()
  for (solver_id, attempt) in everyone {
    if not attempt.is_finished() { continue }
    finishers.push(Finisher {
      id: "{finishers.size}",
      name: account.name_of(db, solver_id),
      outcome: attempt.outcome,
      hints: attempt.hints,
      wrong_guesses: attempt.wrong_guesses.size,
      score: attempt.score(),
    })
  }

  still_trying = everyone.size - finishers.size
  Report { finishers, still_trying, wrong_answers: most_common(wrong_guesses(everyone)) }
}

fn wrong_guesses(everyone: [(Text, Attempt)]) -> List<Text> {
  claim every letters: Text {
    result.count_of(letters) == everyone.sum(it => it.1.times_guessed(letters))
  }

  everyone.flat_map(((_, attempt)) => attempt.wrong_guesses.map(it => Text(it)))
}

spec fn outranks(wrong: WrongAnswer, letters: Str, solvers: Int) -> Bool {
  wrong.solvers > solvers or (wrong.solvers == solvers and wrong.letters < letters)
}

// Whether `listed` has the ten commonest of `guesses`, in order and with their counts, or all of
// them if there are fewer.
spec fn is_top_ten(listed: [WrongAnswer], guesses: [Text]) -> Bool {
  listed.size <= 10
    and (every wrong in listed {
      wrong.solvers == guesses.count_of(wrong.letters) and wrong.solvers >= 1
    })
    and (every i in 1..listed.size {
      outranks(listed[i - 1], listed[i].letters, listed[i].solvers)
    })
    and (every guess in guesses {
      listed.any(wrong => wrong.letters == guess)
        or (listed.size == 10 and outranks(listed[9], guess, guesses.count_of(guess)))
    })
}

// A solver can't make the same guess twice, so counting guesses counts solvers. Ties go in
// alphabetical order, which says nothing about who guessed what.
fn most_common(guesses: [Text]) -> List<WrongAnswer> {
  claim is_top_ten(result, guesses)

  var counts = Map<Text, Int>()
  for done, guess in guesses {
    invariant every letters: Text {
      (counts.get(letters) else 0) == guesses[..done].count_of(letters)
    }

    invariant every _, count in counts { count >= 1 }

    counts.get_or_insert(guess, 0) += 1
  }

  var ranked = counts.map((letters, solvers) => WrongAnswer { letters, solvers })
  ranked.sort_by(wrong => (-wrong.solvers, wrong.letters[..]))
  ranked.truncate(listed_wrong_answers)
  ranked
}
