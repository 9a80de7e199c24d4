// A clue's words, marked to show the job that each of them does.
import unicode
import ../../share/answers
import ../../share/cues
import ../../share/diagrams { Line }
import ../../share/enumerations
import ../../share/quotes
import ./squares { word_class }

// A word's cue takes that word's color, another step's is in italics, and the definition is
// underlined. Letters that a step singles out are bold, with a bar under them. Only the `lines`
// that are given are marked, so this suits hints too.
pub view ClueText(text: Str, pattern: Str, lines: [Line] = [], definition: Str = "") {
  for i, run in runs(text, lines, definition) key i {
    <span
      class={run.mark.word.map(word => word_class(word)) else ""}
      class.word={run.mark.word is not none}
      class.signal={run.mark.is_signal}
      class.definition={run.mark.is_definition}
    >
      for j, part in run.parts key j {
        if part.is_picked { <mark>{part.text}</mark> } else { {part.text} }
      }
    </span>
  }
  if not pattern.is_empty() {
    " " <span class="enumeration">{enumerations.of_pattern(pattern)}</span>
  }
}

data Mark { word: Int? = none, is_signal: Bool = false, is_definition: Bool = false }
data Run { parts: List<RunPart>, mark: Mark }
data RunPart { text: Text, is_picked: Bool }

fn runs(text: Str, lines: [Line], definition: Str) -> List<Run> {
  marks = mark_bytes(text, lines, definition)
  picked = picked_bytes(text, lines)
  stretches(marks, 0, text.size).map(((start, end)) => {
    parts = stretches(picked, start, end)
      .map(((from, to)) => RunPart { text: text[from..to], is_picked: picked[from] })
    Run { parts, mark: marks[start] }
  })
}

// Cuts the range `from..to` wherever an item differs from the one before.
fn stretches<T: Equal>(items: [T], from: Int, to: Int) -> List<(Int, Int)> {
  var found = List<(Int, Int)>(), start = from
  for end in from + 1..=to {
    if end < to and items[end] == items[start] { continue }
    found.push((start, end))
    start = end
  }

  found
}

// A character such as ß is marked if either of its letters is, and an accent goes with its letter.
fn picked_bytes(text: Str, lines: [Line]) -> List<Bool> {
  places = Set.of(lines.flat_map(line => line.picked.map(it => it.at)))
  var picked = List<Bool>(), passed = 0
  for char in text.chars {
    var is_picked = unicode.mark_category(char) is not none and picked.last() == true
    for _ in answers.letters_in("{char}") {
      if places.has(passed) { is_picked = true }
      passed += 1
    }

    picked.grow_by("{char}".size, is_picked)
  }

  picked
}

fn mark_bytes(text: Str, lines: [Line], definition: Str) -> List<Mark> {
  var marks = List.filled(text.size, Mark {})
  for index, line in lines {
    found = if line.kind is :quote {
      quotes.find_whole_words(text, line.cue)
    } else {
      cues.find_best_match(text, line.cue)
    }

    span = found else continue
    word = lines[..index].count(earlier => earlier.kind.is_word())
    for at in span.start..span.end {
      if line.kind.is_word() { marks[at].word = word } else { marks[at].is_signal = true }
    }
  }

  if cues.find_best_match(text, definition) is some(span) {
    for at in span.start..span.end { marks[at].is_definition = true }
  }

  marks
}
