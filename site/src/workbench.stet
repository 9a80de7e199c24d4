// What the composer works out from a recipe that's still being written.
import text_search
import unicode
import ../../share/answers
import ../../share/diagrams { Line }
import ../../share/entries { Complaint, Entry, Kind, StepEntry }
import ../../share/parts { Part }
import ../../share/recipes { Piece, Step }

// The id in a step's inputs where no piece has been chosen.
pub const no_piece = 0

// A take-out has this for its `letters` while the page chooses its place, so that a draft remembers
// whose choice that is. A rework's has none, so its place stays.
pub const unpicked = "unpicked"

pub const first_step: StepEntry = StepEntry { id: 1, kind: :word }

// Each step either has its line, or has none and a snag that says why.
pub data Progress { lines: List<Line?>, snags: List<Complaint> }

// The lines up to the first step that doesn't work.
pub fn Progress.so_far(self) -> List<Line> {
  @lines[..@snags.first()?.step else @lines.size].filter_map(line => copy line)
}

pub fn progress(entry: Entry) -> Progress {
  var steps = List<Step>(), pieces = List<Piece>(), snags = List<Complaint>()
  for _ in 0..entry.steps.size {
    (step, piece) = try_step(entry, steps, snags) catch snag {
      snags.push(snag)

      // A stand-in keeps the later steps' places, so that they can still be worked out.
      (Step { move: :word("X") }, "X".bytes.list())
    }

    steps.push(step)
    pieces.push(piece)
  }

  var lines = List<Line?>()
  for index, line in diagrams.draw(steps, pieces) {
    lines.push(if snags.any(snag => snag.step == index) { none } else { line })
  }

  Progress { lines, snags }
}

// Works out the step that comes after the `earlier` ones, which have these snags.
fn try_step(entry: Entry, earlier: [Step], snags: [Complaint]) -> (Step, Piece) fails Complaint {
  index = earlier.size
  step = entries.read_step(entry, index)
  if step.inputs.first_where(input => snags.any(snag => snag.step == input)) is some(stuck) {
    fail Complaint { message: "This needs the piece from step {stuck + 1}.", step: index }
  }

  bench = recipes.work_out(earlier + [step]) catch fault { fail entries.complaint_about(fault, []) }
  (step, bench.pieces[index])
}

// `letters` is "" while the step that makes it doesn't work.
pub data Choice { key id: Int, number: Int, letters: Text }

// The pieces that the step at `index` could use: those before it that no other step has taken.
pub fn choices(entry: Entry, index: Size) -> List<Choice> {
  lines = progress(entry).lines
  var free = List<Choice>()
  for at, step in entry.steps[..index] {
    is_own = entry.steps.get(index)?.inputs.has(step.id) == true
    if is_own or not entry.steps.any(other => other.inputs.has(step.id)) {
      free.push(Choice { id: step.id, number: at + 1, letters: lines[at]?.letters else "" })
    }
  }

  free
}

pub table pieces_needed(kind: Kind) -> Size {
  :word or :quote                                    => 0
  :scramble or :reverse or :pick or :hidden or :trim => 1
  :join or :insert or :take_out                      => 2
}

// A step to add at the end, filled in with the likeliest choices. It's none if there aren't enough
// loose pieces for it.
pub fn next_step(entry: Entry, kind: Kind) -> StepEntry? {
  loose = choices(entry, entry.steps.size)
  if loose.size < pieces_needed(kind) or entry.steps.size >= entries.max_steps { return none }

  last_quote = loose.find_last_where(choice => entry.steps[choice.number - 1].kind is :quote)
  used = match (kind, last_quote) {
    (:join, _) => loose[..]
    (:pick | :hidden, some(at)) => loose[at..at + 1]
    else => loose[loose.size - pieces_needed(kind)..]
  }

  id = (entry.steps.map(step => step.id).max() else no_piece) + 1
  letters = if kind is :pick | :trim { Part.first.name } else { "" }
  step = StepEntry { id, kind, letters, inputs: used.map(choice => choice.id) }
  answer = answers.read_letters(entry.answer) else ""
  match kind {
    :scramble if used[0].letters.bytes.sorted() == answer.bytes.sorted() => StepEntry {
      ..step,
      letters: answer,
    }
    :insert =>
      fitted(step, used[1], used[0], answer) else fitted(step, used[0], used[1], answer) else step
    :take_out => {
      is_longer_last = used[1].letters.size > used[0].letters.size
      (run, whole) = if is_longer_last { (used[0], used[1]) } else { (used[1], used[0]) }
      after = likeliest_place(run.letters, whole.letters, entry.answer) else 0
      StepEntry { ..step, letters: unpicked, inputs: [run.id, whole.id], after }
    }
    else => step
  }
}

// Finds where to put `inner` inside `outer` so that they spell a part of the answer.
fn fitted(step: StepEntry, inner: Choice, outer: Choice, answer: Str) -> StepEntry? {
  for after in 1..outer.letters.size {
    if answer.contains(outer.letters[..after] + inner.letters + outer.letters[after..]) {
      return StepEntry { ..step, inputs: [inner.id, outer.id], after }
    }
  }

  none
}

// The first place where taking `run` out of `whole` makes the answer, or else the first of all.
pub fn likeliest_place(run: Str, whole: Str, typed_answer: Str) -> Int? {
  answer = answers.read_letters(typed_answer) else ""
  places = places_to_take_out(run, whole)
  places.first_where(at => whole[..at] + whole[at + run.size..] == answer) else try places.first()
}

pub fn places_to_take_out(run: Str, whole: Str) -> List<Int> {
  if run.is_empty() { [] } else { recipes.places_of(run, whole) }
}

// Whether some of the clue's words, whole and side by side, spell its answer.
pub fn gives_itself_away(entry: Entry) -> Bool {
  answer = answers.read_letters(entry.answer) else return false
  text = text_search.fold(entry.text).upper_ascii()
  words = unicode
    .split_where(text, char => not unicode.is_word_char(char))
    .filter(word => not word.is_empty())
  for first in 0..words.size {
    var rest: Str = answer
    for word in words[first..] {
      rest = rest.strip_prefix(word) else break
      if rest.is_empty() { return true }
    }
  }

  false
}
