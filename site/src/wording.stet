// Phrases that several screens use.
import ../../src/attempts { Outcome }

// What someone did, in words that can follow "You" or their name.
pub fn result(outcome: Outcome, hints: Int, wrong_guesses: Int) -> Text {
  var help = List<Text>()
  if hints > 0 { help.push(hints.with_noun("hint", "hints")) }
  if wrong_guesses > 0 {
    help.push(wrong_guesses.with_noun("wrong guess", "wrong guesses"))
  }

  verb = if outcome is :solved { "solved it" } else { "gave up" }
  if not help.is_empty() { return "{verb} after {help.join(" and ")}" }
  if outcome is :solved { "solved it unaided, at the first guess" } else { verb }
}

expect result(:solved, 0, 0) == "solved it unaided, at the first guess"
expect result(:solved, 1, 2) == "solved it after 1 hint and 2 wrong guesses"
expect result(:gave_up, 0, 0) == "gave up"
