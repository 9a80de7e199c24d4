// One solver's attempt at one clue, and the moves that she can make in it.
import calls
import ../share/answers { Letters }
import ../share/entries { max_steps }
import ../share/ratings { Score }

// This is far more than anyone needs, and stops a script from filling the server with them.
const max_wrong_guesses = 30

pub type StepCount = Int where 1 <= it <= max_steps
pub type Outcome = trying | solved | gave_up

// `hints` is how many of the clue's `step_count` steps she has uncovered.
pub data Attempt {
  clue_id: Text,
  step_count: StepCount,
  hints: Size = 0,
  wrong_guesses: List<Letters> = [],
  outcome: Outcome = :trying,
} where hints <= step_count

pub fn Attempt.is_finished(self) -> Bool { @outcome is not :trying }

pub fn Attempt.times_guessed(self, letters: Str) -> Int {
  @wrong_guesses.count(guess => guess == letters)
}

// How an attempt went, without the guesses themselves.
pub data Summary { outcome: Outcome, hints: Int, wrong_guesses: Int }

pub fn Attempt.summary(self) -> Summary {
  Summary { outcome: @outcome, hints: @hints, wrong_guesses: @wrong_guesses.size }
}

// What this attempt adds to its clue's tally.
pub fn Attempt.score(self) -> Score {
  claim result == match @outcome {
    :trying => 0
    :solved => 60 * @hints / @step_count + 10 * min(@wrong_guesses.size, 3)
    :gave_up => 100
  }

  match @outcome {
    :trying => 0
    :solved => ratings.solve_score(@hints, @step_count, @wrong_guesses.size)
    :gave_up => ratings.give_up_score
  }
}

// Uncovers the step with this number, counting from 1. Naming the step means that a second press,
// or a screen that's behind, doesn't cost her a second hint.
pub fn Attempt.uncover(edit self, number: Int) {
  claim if succeeds {
    @hints == max(old @hints, number) and @hints <= old @hints + 1
  }

  if number > @step_count { fail calls.invalid("There are no more hints.") }
  if number > @hints + 1 {
    fail calls.invalid("Hints are uncovered one at a time, in order.")
  }

  if number == @hints + 1 { @hints += 1 }
}

// A guess that's refused costs her nothing, and tells her nothing new about the answer.
pub fn Attempt.guess(edit self, letters: Letters, answer: [u8]) {
  claim if succeeds and old @outcome is :trying {
    (@outcome is :solved) == (letters.bytes == answer)
  }

  claim fails
    == (letters.size != answer.size
      or (old @wrong_guesses).has(letters)
      or (old @wrong_guesses).size >= max_wrong_guesses)

  if letters.size != answer.size {
    wanted = answer.size.with_noun("letter", "letters")
    fail calls.invalid("The answer has {wanted}, and {letters} has {letters.size}.")
  }

  if @wrong_guesses.has(letters) { fail calls.invalid("You've already tried {letters}.") }
  if @wrong_guesses.size >= max_wrong_guesses {
    fail calls.invalid("You've used all {max_wrong_guesses} guesses. Give up to see the answer.")
  }

  if letters.bytes == answer { @outcome = :solved } else { @wrong_guesses.push(letters) }
}
