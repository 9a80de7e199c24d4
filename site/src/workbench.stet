// What the composer works out from a recipe that's still being written.
import text_search
import unicode
import ../../share/answers
import ../../share/diagrams { Line }
import ../../share/entries { Complaint, Entry }
import ../../share/recipes { Piece, Step }

// The id in a step's inputs where no piece has been chosen.
pub const no_piece = 0

// Each step either has its line, or has none and a snag that says why.
pub data Workings { lines: List<Line?>, snags: List<Complaint> }

// The lines up to the first step that doesn't work.
pub fn Workings.so_far(self) -> List<Line> {
  @lines[..@snags.first()?.step else @lines.size].filter_map(line => copy line)
}

pub fn workings(entry: Entry) -> Workings {
  var steps = List<Step>(), pieces = List<Piece>(), snags = List<Complaint>()
  for _ in 0..entry.steps.size {
    (step, piece) = try_step(entry, steps, snags) catch snag {
      snags.push(snag)

      // A stand-in keeps the later steps' places, so that they can still be worked out.
      (Step { move: :word("X") }, "X".bytes.list())
    }

    steps.push(step)
    pieces.push(piece)
  }

  var lines = List<Line?>()
  for index, line in diagrams.draw(steps, pieces) {
    lines.push(if snags.any(snag => snag.step == index) { none } else { line })
  }

  Workings { lines, snags }
}

// Works out the step that comes after the `earlier` ones, which have these snags.
fn try_step(entry: Entry, earlier: [Step], snags: [Complaint]) -> (Step, Piece) fails Complaint {
  index = earlier.size
  step = entries.read_step(entry, index)
  if step.inputs.first_where(input => snags.any(snag => snag.step == input)) is some(stuck) {
    fail Complaint { message: "This needs the piece from step {stuck + 1}.", step: index }
  }

  bench = recipes.work_out(earlier + [step]) catch fault { fail entries.complaint_about(fault, []) }
  (step, bench.pieces[index])
}

// `letters` is "" while the step that makes it doesn't work.
pub data Choice { key id: Int, number: Int, letters: Text }

// The pieces that the step at `index` could use: those before it that no other step has taken.
pub fn choices(entry: Entry, index: Size) -> List<Choice> {
  lines = workings(entry).lines
  var free = List<Choice>()
  for at, step in entry.steps[..index] {
    is_own = entry.steps.get(index)?.inputs.has(step.id) == true
    if is_own or not entry.steps.any(other => other.inputs.has(step.id)) {
      free.push(Choice { id: step.id, number: at + 1, letters: lines[at]?.letters else "" })
    }
  }

  free
}

pub fn chosen_letters(ids: [Int], choices: [Choice]) -> List<Text> {
  ids.map(id => choices.first_where(it => it.id == id)?.letters else "")
}

// Whether some of the clue's words, whole and side by side, spell its answer. Here an apostrophe
// ends a word. share/cues.stet compares this with how a cue and a Quote are found.
pub fn gives_itself_away(entry: Entry) -> Bool {
  answer = answers.read_letters(entry.answer) else return false
  text = text_search.fold(entry.text).upper_ascii()
  words = unicode
    .split_where(text, char => not unicode.is_word_char(char))
    .filter(word => not word.is_empty())
  for first in 0..words.size {
    var rest: Str = answer
    for word in words[first..] {
      rest = rest.strip_prefix(word) else break
      if rest.is_empty() { return true }
    }
  }

  false
}
