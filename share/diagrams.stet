// A recipe as it's shown: a line for each step, in which every letter remembers the word that it
// came from, so that the page can color it.
import ./answers
import ./entries { Kind, Solution }
import ./recipes { Piece, Step }

// `origins` has, for each letter, which of the recipe's words it came from, counting from 0. Both
// are empty in a hint that would otherwise spell the answer.
pub data Line {
  kind: Kind,
  inputs: List<Int>,
  cue: Text,
  size: Int,
  letters: Text,
  origins: List<Int>,
}

pub fn of_solution(solution: Solution) -> List<Line> {
  bench = recipes.work_out(solution.steps) catch _ { panic("a Solution's recipe is sound") }
  draw(solution.steps, bench.pieces)
}

// `pieces` has to be what `recipes.work_out` made from these steps.
pub fn draw(steps: [Step], pieces: [Piece]) -> List<Line> {
  var lines = List<Line>()
  for index, step in steps {
    lines.push(Line {
      kind: entries.kind_of(step.move),
      inputs: step.inputs,
      cue: step.cue,
      size: pieces[index].size,
      letters: pieces[index].utf8_lossy(),
      origins: origins(step, lines),
    })
  }

  lines
}

fn origins(step: Step, earlier: [Line]) -> List<Int> {
  inputs = step.inputs.map(input => copy earlier[input])
  match step.move {
    :word(letters) => List.filled(letters.size, earlier.count(line => line.kind is :word))
    :join => inputs.flat_map(line => line.origins)
    :scramble(letters) => scrambled_origins(inputs[0], letters)
    :reverse => inputs[0].origins.reversed()
    :insert(after) => inputs[1].origins[..after] + inputs[0].origins + inputs[1].origins[after..]
  }
}

// Each letter is taken to be the first like it that hasn't been placed yet.
fn scrambled_origins(from: Line, into: Str) -> List<Int> {
  var unplaced = from.letters.bytes.list(), placed = List<Int>()
  for letter in into.bytes {
    at = unplaced.find(letter) else panic("a scramble has the same letters")
    unplaced[at] = 0
    placed.push(from.origins[at])
  }

  placed
}

// The first `count` steps, as a solver may see them before she has finished.
pub fn hints(solution: Solution, count: Size) -> List<Line> {
  claim result.size <= count
  claim every hint in result {
    hint.letters.is_empty() or hint.letters.bytes != answers.letters_of(solution.answer)
  }

  answer = answers.letters_of(solution.answer)
  lines = of_solution(solution)
  lines[..min(count, lines.size)].map(line => {
    if line.letters.bytes == answer { Line { ..line, letters: "", origins: [] } } else { copy line }
  })
}
