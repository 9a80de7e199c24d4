// How hard a clue is. Each solver who finishes it gives it a score, and its rating is their mean.

pub type Score = Int where 0 <= it <= 100

pub const give_up_score = 100
pub const all_hints_score = 60
pub const wrong_guess_score = 10
pub const counted_wrong_guesses = 3

// With fewer results than this, one solver's luck can move a rating a long way.
pub const settled_results = 3

// Hints count as a share of the recipe, since one hint of two gives away more than one of six.
pub fn solve_score(hints: Size, step_count: Size, wrong_guesses: Size) -> Score {
  require hints <= step_count and step_count >= 1
  claim result == 60 * hints / step_count + 10 * min(wrong_guesses, 3)
  claim result < give_up_score
  claim if hints == 0 and wrong_guesses == 0 { result == 0 }

  all_hints_score * hints / step_count
    + wrong_guess_score * min(wrong_guesses, counted_wrong_guesses)
}

// A solver who needed more help never makes a clue look easier.
pub proof fn help_never_lowers_a_score(
  hints: Size,
  more_hints: Size,
  steps: Size,
  wrong: Size,
  more_wrong: Size,
) {
  require hints <= more_hints <= steps and steps >= 1 and wrong <= more_wrong
  claim solve_score(hints, steps, wrong) <= solve_score(more_hints, steps, more_wrong)
}

// A clue's results so far, and the sum of their scores.
pub data Tally { results: Size = 0, solves: Size = 0, points: Size = 0 }
  where solves <= results and points <= 100 * results

pub fn Tally.with_result(self, score: Score, is_solved: Bool) -> Tally {
  Tally {
    results: @results + 1,
    solves: @solves + if is_solved { 1 } else { 0 },
    points: @points + score,
  }
}

// The mean score, to the nearest whole number.
pub fn Tally.rating(self) -> Score? {
  claim (result is none) == (@results == 0)
  claim if result is some(mean) { -@results < 2 * (mean * @results - @points) <= @results }

  if @results == 0 { return none }
  Score((2 * @points + @results) / (2 * @results))
}

pub table Level | title: Str | lowest: Int {
  gentle        | "Gentle"   | 0
  moderate      | "Moderate" | 20
  tricky        | "Tricky"   | 40
  tough         | "Tough"    | 60
  fiendish      | "Fiendish" | 80
}

pub fn level_of(rating: Int) -> Level {
  claim if 0 <= rating <= 100 { Int(result) == min(rating / 20, 4) }

  Level.all.last_where(level => level.lowest <= rating) else :gentle
}
