// Phrases that several screens use.
import ../../share/entries { Kind }
import ../../src/attempts { Summary }
import ../../src/cards { Card }

pub table title_of(kind: Kind) -> Str {
  :word     => "Word"
  :quote    => "Quote"
  :join     => "Join"
  :scramble => "Scramble"
  :reverse  => "Reverse"
  :insert   => "Put inside"
  :pick     => "Pick"
  :hidden   => "Hidden"
  :trim     => "Trim"
  :take_out => "Take out"
}

pub fn solved_by(card: Card) -> Text {
  if card.results == 0 { "No results yet" } else { "Solved by {card.solves} of {card.results}" }
}

// What someone did, in words that can follow "You" or their name.
pub fn result(summary: Summary) -> Text {
  Summary { outcome, hints, wrong_guesses } = summary
  var help = List<Text>()
  if hints > 0 { help.push(hints.with_noun("hint", "hints")) }
  if wrong_guesses > 0 {
    help.push(wrong_guesses.with_noun("wrong guess", "wrong guesses"))
  }

  verb = if outcome is :solved { "solved it" } else { "gave up" }
  if not help.is_empty() { return "{verb} after {help.join(" and ")}" }
  if outcome is :solved { "solved it unaided, at the first guess" } else { verb }
}

expect result(Summary { outcome: :solved, hints: 0, wrong_guesses: 0 })
  == "solved it unaided, at the first guess"

expect result(Summary { outcome: :solved, hints: 1, wrong_guesses: 2 })
  == "solved it after 1 hint and 2 wrong guesses"

expect result(Summary { outcome: :gave_up, hints: 0, wrong_guesses: 0 }) == "gave up"
