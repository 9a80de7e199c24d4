// Explains to a constructor what's wrong with her recipe, down to the letter.
import ./recipes { Problem }

pub fn explain(problem: Problem, answer: [u8]) -> Text {
  match problem {
    :wrong_input_count | :no_such_piece => "Choose the pieces that this step uses."
    :used_twice(index) => "The piece from step {index + 1} has already been used."
    :other_letters(from, into) =>
      "{into.utf8_lossy()} isn't a scramble of {from.utf8_lossy()}: it {difference(into, from)}."
    :not_scrambled => "The letters are still in the same order."
    :not_inside(outer) => "Choose a place between two letters of {outer.utf8_lossy()}."
    :not_a_run(run, whole) => "{run.utf8_lossy()} isn't an unbroken run in {whole.utf8_lossy()}."
    :not_at_that_place(run, whole) =>
      "Choose a place where {run.utf8_lossy()} is in {whole.utf8_lossy()}."
    :not_a_quote => "This step takes a Quote, and no other piece."
    :misses_a_word(run) => "{run.utf8_lossy()} has to take a letter from every word of the Quote."
    :not_hidden => "At least one of the Quote's letters has to be left over."
    :no_letters => "This step makes no letters."
    :no_wordplay => "A recipe needs a word, and at least one step of wordplay."
    :left_over => "This piece is never used. Use it in a later step, or remove it."
    :not_the_answer(made) => "The recipe makes {made.utf8_lossy()} and not {answer.utf8_lossy()}: it {difference(made, answer)}."
  }
}

// Finishes a sentence that begins "it", about how `made` differs from `wanted`.
fn difference(made: [u8], wanted: [u8]) -> Text {
  (spare, missing) = (without(made, wanted), without(wanted, made))
  match (spare.is_empty(), missing.is_empty()) {
    (true, true) => "has the right letters in the wrong order"
    (true, false) => "lacks {listed(missing)}"
    (false, true) => "has {listed(spare)} to spare"
    (false, false) => "has {listed(spare)} in place of {listed(missing)}"
  }
}

// What's left of `letters` once each of `others` has struck out one that matches it.
fn without(letters: [u8], others: [u8]) -> List<u8> {
  var left = letters.list()
  for other in others {
    if left.find(other) is some(at) { _ = left.remove(at) }
  }

  left
}

fn listed(letters: [u8]) -> Text { letters.map(letter => "{Char(letter)}").join(", ") }

expect difference("PETCAR", "CARPET") == "has the right letters in the wrong order"
expect difference("LOSE", "LOOSE") == "lacks O"
expect difference("BANANA", "BAN") == "has A, N, A to spare"
expect difference("STAIR", "STARE") == "has I in place of E"
