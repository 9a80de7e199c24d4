// A recipe as it's shown: a line for each step, in which every letter remembers the word that it
// came from, so that the page can color it.
import ./answers
import ./entries { Kind, Solution }
import ./parts
import ./quotes { Quote }
import ./recipes { Move, Piece, Step }

// `origins` has, for each letter, which of the recipe's words it came from, counting from 0. Both
// are empty in a hint that would otherwise spell the answer.
pub data Line {
  kind: Kind,
  inputs: List<Int>,
  cue: Text,
  size: Int,
  letters: Text,
  origins: List<Int>,
  which: Text = "",  // the letters that the step names, such as "first"
  struck: List<Struck> = [],
  picked: List<Picked> = [],
}

// A letter that a step removed, and where it was in its piece.
pub data Struck { at: Int, letter: u8, origin: Int }

// A letter that a step singled out, and where it is among the clue's letters.
pub data Picked { at: Int, letter: u8 }

// Whether a line says what this step does, and how long its piece is.
spec fn describes(line: Line, step: Step, piece: [u8]) -> Bool {
  line.kind == entries.kind_of(step.move)
    and line.which == entries.which_letters(step.move)
    and line.inputs == step.inputs
    and line.size == piece.size
}

pub fn of_solution(solution: Solution) -> List<Line> {
  claim result.size == solution.steps.size
  claim result.last()?.letters.bytes == answers.letters_of(solution.answer)

  first_lines(solution.steps, solution.steps.size)
}

// `steps` has to be a Solution's recipe. Those after the first `count` aren't even worked out, so
// that nothing of them can get into a hint.
fn first_lines(steps: [Step], count: Size) -> List<Line> {
  require count <= steps.size
  claim result.size == count
  claim every pieces: List<Piece> {
    if recipes.yields(steps, pieces) {
      every i, line in result {
        describes(line, steps[i], pieces[i])
          and line.cue == steps[i].cue
          and line.letters.bytes == pieces[i]
      }
    }
  }

  bench = recipes.work_out(steps[..count]) catch _ { panic("a Solution's recipe is sound") }
  proof recipes.pieces_are_letters(steps[..count], bench.pieces)
  prove every pieces: List<Piece> {
    if recipes.yields(steps, pieces) { bench.pieces == pieces[..count] }
  } by {
    recipes.pieces_are_settled(steps, pieces, count, bench.pieces)
  }

  draw(steps[..count], bench.pieces)
}

// `pieces` has to be what `recipes.work_out` made from these steps.
pub fn draw(steps: [Step], pieces: [Piece]) -> List<Line> {
  claim result.size == steps.size
  claim every i, line in result {
    describes(line, steps[i], pieces[i])
      and line.cue == steps[i].cue
      and line.letters == pieces[i].utf8_lossy()
  }

  var lines = List<Line>()
  for index, step in steps {
    lines.push(Line {
      kind: entries.kind_of(step.move),
      inputs: step.inputs,
      cue: step.cue,
      size: pieces[index].size,
      letters: pieces[index].utf8_lossy(),
      origins: origins(step, pieces[index].size, lines),
      which: entries.which_letters(step.move),
      struck: struck(step, lines),
      picked: picked(step.move, recipes.quote_used(steps, step)),
    })
  }

  lines
}

fn origins(step: Step, size: Size, earlier: [Line]) -> List<Int> {
  inputs = step.inputs.map(input => copy earlier[input])
  match step.move {
    :word(_) | :quote(_) => List.filled(size, earlier.count(line => line.kind.is_word()))
    :join => inputs.flat_map(line => line.origins)
    :scramble(letters) => scrambled_origins(inputs[0], letters)
    :reverse => inputs[0].origins.reversed()
    :insert(after) => inputs[1].origins[..after] + inputs[0].origins + inputs[1].origins[after..]
    :pick(_) | :hidden(_) => inputs[0].origins[..size]
    :trim(part) => parts.trim(part, inputs[0].origins)
    :take_out(after) => inputs[1].origins[..after] + inputs[1].origins[after + inputs[0].size..]
  }
}

fn struck(step: Step, earlier: [Line]) -> List<Struck> {
  whole = earlier[step.inputs.last() else return []]
  places = List.filled_by(whole.letters.size, at => Int(at))
  removed: List<Int> = match step.move {
    :trim(part) => {
      kept = Set.of(parts.trim(part, places))
      places.filter(at => not kept.has(at))
    }
    :take_out(after) => places.filter(at => after <= at < after + earlier[step.inputs[0]].size)
    else => []
  }

  removed.map(at => Struck { at, letter: whole.letters[at], origin: whole.origins[at] })
}

fn picked(move: Move, source: Quote?) -> List<Picked> {
  quote = source else return []
  var words = List<List<Picked>>(), start: Int = quote.start
  for word in quote.words {
    words.push(List.filled_by(word.size, i => Picked { at: start + i, letter: word[i] }))
    start += word.size
  }

  match move {
    :pick(which) => parts.pick(which, words)
    :hidden(letters) => {
      at = quote.hiding_place(letters) else panic("the step was worked out")
      words.flat_map(word => word)[at..at + letters.size]
    }
    else => []
  }
}

// Each letter is taken to be the first like it that hasn't been placed yet.
fn scrambled_origins(from: Line, into: Str) -> List<Int> {
  var unplaced = from.letters.bytes.list(), placed = List<Int>()
  for letter in into.bytes {
    at = unplaced.find(letter) else panic("a scramble has the same letters")
    unplaced[at] = 0
    placed.push(from.origins[at])
  }

  placed
}

spec fn is_unmarked(line: Line) -> Bool { line.struck.is_empty() and line.picked.is_empty() }

spec fn shown_cue(step: Step, answer: [u8]) -> Text {
  if answers.typed_letters(step.cue) == answer { "" } else { step.cue }
}

// The first `count` steps, as a solver may see them before she has finished.
pub fn hints(solution: Solution, count: Size) -> List<Line> {
  claim result.size == min(count, solution.steps.size)

  // Each is the step with its number, and has that step's letters unless they're the answer.
  // If it makes the answer or uses it, it strikes out and singles out nothing.
  claim every pieces: List<Piece> {
    if recipes.yields(solution.steps, pieces) {
      every i, hint in result {
        describes(hint, solution.steps[i], pieces[i])
          and if pieces[i] == answers.letters_of(solution.answer) {
            hint.letters.is_empty() and hint.origins.is_empty() and is_unmarked(hint)
          } else {
            hint.letters.bytes == pieces[i]
          }
          and hint.cue == shown_cue(solution.steps[i], answers.letters_of(solution.answer))
          and (is_unmarked(hint)
            or hint.inputs.all(input => pieces[input] != answers.letters_of(solution.answer)))
      }
    }
  }

  claim every hint in result {
    hint.letters.is_empty() or hint.letters.bytes != answers.letters_of(solution.answer)
  }

  claim every hint in result {
    hint.cue.is_empty() or answers.typed_letters(hint.cue) != answers.letters_of(solution.answer)
  }

  // Neither a hint's struck letters, nor all that are marked in the clue, ever spell the answer.
  claim every hint in result {
    hint.struck.is_empty()
      or hint.struck.map(it => it.letter) != answers.letters_of(solution.answer)
  }

  claim keeps_quiet(result.flat_map(hint => hint.picked), answers.letters_of(solution.answer))

  lines = first_lines(solution.steps, min(count, solution.steps.size))
  as_hints(lines, answers.letters_of(solution.answer))
}

spec fn keeps_quiet(marked: [Picked], answer: [u8]) -> Bool {
  opaque

  marked.is_empty() or in_clue_order(marked) != answer
}

// Whether each hint is its line, as it's shown after those before it.
spec fn are_hints(lines: [Line], shown: [Line], answer: [u8]) -> Bool {
  shown.size == lines.size
    and (every i in 0..lines.size {
      as_hint(lines[i], shown[..i], answer) returns _
        and shown[i] == as_hint(lines[i], shown[..i], answer)
    })
}

fn as_hints(lines: [Line], answer: [u8]) -> List<Line> {
  claim are_hints(lines, result, answer)
  claim keeps_quiet(result.flat_map(hint => hint.picked), answer)

  var shown = List<Line>()
  for index, line in lines {
    invariant are_hints(lines[..index], shown, answer)
    invariant keeps_quiet(shown.flat_map(hint => hint.picked), answer)

    shown.push(as_hint(line, shown, answer))
  }

  shown
}

// Leaves out whatever would show the answer to someone who has the `earlier` hints.
fn as_hint(line: Line, earlier: [Line], answer: [u8]) -> Line {
  var hint = copy line
  is_blank = line.letters.bytes == answer
  uses_a_blank = line.inputs.any(input => earlier[input].letters.is_empty())
  if is_blank { (hint.letters, hint.origins) = ("", []) }
  if is_blank or uses_a_blank or marks_spell(line, earlier, answer) {
    (hint.struck, hint.picked) = ([], [])
  }

  if cue_spells(line, answer) { hint.cue = "" }
  hint
}

fn marks_spell(line: Line, earlier: [Line], answer: [u8]) -> Bool {
  line.struck.map(it => it.letter) == answer or singled_out(line, earlier) == answer
}

fn singled_out(line: Line, earlier: [Line]) -> List<u8> {
  in_clue_order(earlier.flat_map(hint => hint.picked) + line.picked)
}

// A cue can be part of a word, so it could point at the answer, as "russia" does in "Prussian".
fn cue_spells(line: Line, answer: [u8]) -> Bool { answers.letters_in(line.cue) == answer }

// Reads marked letters from left to right. One that's marked twice is only there once.
fn in_clue_order(marked: [Picked]) -> List<u8> {
  var ordered = marked.sorted_by(it => it.at)
  ordered.dedup()
  ordered.map(it => it.letter)
}

// Whether two solutions begin with the same `count` steps, and the same pieces, marks and cues of
// those spell the answer, which a solver can tell because they're left out. All else may differ:
// the answer, the later steps, the definition and the note.
pub spec fn begin_alike(one: Solution, other: Solution, count: Size) -> Bool {
  (answer, other_answer) = (answers.letters_of(one.answer), answers.letters_of(other.answer))
  count <= one.steps.size
    and count <= other.steps.size
    and one.steps[..count] == other.steps[..count]
    and (if first_lines(one.steps, count) returns lines and as_hints(lines, answer) returns shown {
      every i in 0..lines.size { spells_alike(lines[i], shown[..i], answer, other_answer) }
    })
}

spec fn spells_alike(line: Line, earlier: [Line], answer: [u8], other: [u8]) -> Bool {
  removed = line.struck.map(it => it.letter)
  (line.letters.bytes == answer) == (line.letters.bytes == other)
    and (removed == answer) == (removed == other)
    and (if answers.letters_in(line.cue) returns cue { (cue == answer) == (cue == other) })
    and (if singled_out(line, earlier) returns marked { (marked == answer) == (marked == other) })
}

pub proof fn hints_hide_the_rest(one: Solution, other: Solution, count: Size) {
  claim if begin_alike(one, other, count)
      and hints(one, count) returns first
      and hints(other, count) returns second {
    first == second
  }

  (answer, other_answer) = (answers.letters_of(one.answer), answers.letters_of(other.answer))
  if begin_alike(one, other, count)
      and first_lines(one.steps, count) returns lines
      and first_lines(other.steps, count) returns other_lines
      and as_hints(lines, answer) returns first
      and as_hints(other_lines, other_answer) returns second {
    hints_agree(lines, first, second, answer, other_answer, count)
  }
}

proof fn hints_agree(
  lines: [Line],
  first: [Line],
  second: [Line],
  answer: [u8],
  other: [u8],
  count: Int,
) {
  require 0 <= count <= lines.size
  require are_hints(lines, first, answer) and are_hints(lines, second, other)
  require every i in 0..lines.size { spells_alike(lines[i], first[..i], answer, other) }
  claim first[..count] == second[..count]
  decreases count

  if count > 0 { hints_agree(lines, first, second, answer, other, count - 1) }
}
