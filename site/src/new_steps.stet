// What the composer's buttons add to a recipe.
import ../../share/answers
import ../../share/entries { Entry, Kind, StepEntry }
import ../../share/parts { Part }
import ./take_out
import ./workbench { Choice, choices, no_piece }

pub const first_step: StepEntry = StepEntry { id: 1, kind: :word }

// A step to add at the end, filled in with the likeliest choices. It's none if there aren't enough
// loose pieces for it.
pub fn next_step(entry: Entry, kind: Kind) -> StepEntry? {
  loose = choices(entry, entry.steps.size)
  if loose.size < pieces_needed(kind) or entry.steps.size >= entries.max_steps { return none }

  last_quote = loose.find_last_where(choice => entry.steps[choice.number - 1].kind is :quote)
  used = match (kind, last_quote) {
    (:join, _) => loose[..]
    (:pick | :hidden, some(at)) => loose[at..at + 1]
    else => loose[loose.size - pieces_needed(kind)..]
  }

  id = (entry.steps.map(step => step.id).max() else no_piece) + 1
  letters = if kind is :pick | :trim { Part.first.name } else { "" }
  step = StepEntry { id, kind, letters, inputs: used.map(choice => choice.id) }
  answer = answers.read_letters(entry.answer) else ""
  match kind {
    :scramble if used[0].letters.bytes.sorted() == answer.bytes.sorted() => StepEntry {
      ..step,
      letters: answer,
    }
    :insert =>
      fitted(step, used[1], used[0], answer) else fitted(step, used[0], used[1], answer) else step
    :take_out => take_out.new_step(id, used[0], used[1], entry.answer)
    else => step
  }
}

table pieces_needed(kind: Kind) -> Size {
  :word or :quote                                    => 0
  :scramble or :reverse or :pick or :hidden or :trim => 1
  :join or :insert or :take_out                      => 2
}

// Finds where to put `inner` inside `outer` so that they spell a part of the answer.
fn fitted(step: StepEntry, inner: Choice, outer: Choice, answer: Str) -> StepEntry? {
  for after in 1..outer.letters.size {
    if answer.contains(outer.letters[..after] + inner.letters + outer.letters[after..]) {
      return StepEntry { ..step, inputs: [inner.id, outer.id], after }
    }
  }

  none
}
