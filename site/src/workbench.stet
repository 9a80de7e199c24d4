// What the composer works out from a recipe that's still being written.
import text_search
import unicode
import ../../share/answers
import ../../share/diagrams { Line }
import ../../share/entries { Complaint, Entry, Kind, StepEntry }
import ../../share/recipes { Step }

// The id in a step's inputs where no piece has been chosen.
pub const no_piece = 0

// `lines` has the steps that work, up to the first that doesn't, and `snag` says why it doesn't.
pub data Progress { lines: List<Line>, snag: Complaint? }

pub fn progress(entry: Entry) -> Progress {
  var steps = List<Step>(), lines = List<Line>()
  for index in 0..entry.steps.size {
    steps.push(entries.read_step(entry, index) catch snag { return Progress { lines, snag } })
    bench = recipes.work_out(steps) catch fault {
      return Progress { lines, snag: entries.complaint_about(fault, []) }
    }

    lines = diagrams.draw(steps, bench.pieces)
  }

  Progress { lines, snag: none }
}

// `letters` is "" while the step that makes it doesn't work.
pub data Choice { key id: Int, number: Int, letters: Text }

// The pieces that the step at `index` could use: those before it that no other step has taken.
pub fn choices(entry: Entry, index: Size) -> List<Choice> {
  lines = progress(entry).lines
  var free = List<Choice>()
  for at, step in entry.steps[..index] {
    is_own = entry.steps.get(index)?.inputs.has(step.id) == true
    if is_own or not entry.steps.any(other => other.inputs.has(step.id)) {
      free.push(Choice { id: step.id, number: at + 1, letters: lines.get(at)?.letters else "" })
    }
  }

  free
}

pub table pieces_needed(kind: Kind) -> Size {
  :word                 => 0
  :scramble or :reverse => 1
  :join or :insert      => 2
}

// A step to add at the end, filled in with the likeliest choices. It's none if there aren't enough
// loose pieces for it.
pub fn next_step(entry: Entry, kind: Kind) -> StepEntry? {
  loose = choices(entry, entry.steps.size)
  if loose.size < pieces_needed(kind) or entry.steps.size >= entries.max_steps { return none }

  used = if kind is :join { loose[..] } else { loose[loose.size - pieces_needed(kind)..] }
  id = (entry.steps.map(step => step.id).max() else no_piece) + 1
  step = StepEntry { id, kind, inputs: used.map(choice => choice.id) }
  answer = answers.read_letters(entry.answer) else return step
  match kind {
    :scramble if used[0].letters.bytes.sorted() == answer.bytes.sorted() => StepEntry {
      ..step,
      letters: answer,
    }
    :insert =>
      fitted(step, used[1], used[0], answer) else fitted(step, used[0], used[1], answer) else step
    else => step
  }
}

// Finds where to put `inner` inside `outer` so that they spell a part of the answer.
fn fitted(step: StepEntry, inner: Choice, outer: Choice, answer: Str) -> StepEntry? {
  for after in 1..outer.letters.size {
    if answer.contains(outer.letters[..after] + inner.letters + outer.letters[after..]) {
      return StepEntry { ..step, inputs: [inner.id, outer.id], after }
    }
  }

  none
}

// Whether some of the clue's words, whole and side by side, spell its answer.
pub fn gives_itself_away(entry: Entry) -> Bool {
  answer = answers.read_letters(entry.answer) else return false
  text = text_search.fold(entry.text).upper_ascii()
  words = unicode
    .split_where(text, char => not unicode.is_word_char(char))
    .filter(word => not word.is_empty())
  for first in 0..words.size {
    var rest: Str = answer
    for word in words[first..] {
      rest = rest.strip_prefix(word) else break
      if rest.is_empty() { return true }
    }
  }

  false
}
