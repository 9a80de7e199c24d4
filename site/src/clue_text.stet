// A clue's words, marked to show the job that each of them does.
import ../../share/answers
import ../../share/diagrams { Line }
import ../../share/entries
import ../../share/quotes
import ./squares { word_class }

// A word's cue takes that word's color, another step's is in italics, and the definition is
// underlined. Only the `lines` that are given are marked, so this suits hints too.
pub view ClueText(text: Str, pattern: Str, lines: [Line] = [], definition: Str = "") {
  for i, run in runs(text, lines, definition) key i {
    <span
      class={run.mark.word.map(word => word_class(word % 6)) else ""}
      class.word={run.mark.word is not none}
      class.signal={run.mark.is_signal}
      class.definition={run.mark.is_definition}
    >
      {run.text}
    </span>
  }
  if not pattern.is_empty() {
    " " <span class="enumeration">{answers.enumeration(pattern)}</span>
  }
}

data Mark { word: Int? = none, is_signal: Bool = false, is_definition: Bool = false }
data Run { text: Text, mark: Mark }

fn runs(text: Str, lines: [Line], definition: Str) -> List<Run> {
  marks = mark_bytes(text, lines, definition)
  var found = List<Run>(), start = 0
  for end in 1..=text.size {
    if end < text.size and marks[end] == marks[start] { continue }
    found.push(Run { text: text[start..end], mark: marks[start] })
    start = end
  }

  found
}

fn mark_bytes(text: Str, lines: [Line], definition: Str) -> List<Mark> {
  var marks = List.filled(text.size, Mark {})
  for index, line in lines {
    found = if line.kind is :quote {
      quotes.locate(text, line.cue)
    } else {
      entries.locate(text, line.cue)
    }

    span = found else continue
    word = lines[..index].count(earlier => earlier.kind.is_word())
    for at in span.start..span.end {
      if line.kind.is_word() { marks[at].word = word } else { marks[at].is_signal = true }
    }
  }

  if entries.locate(text, definition) is some(span) {
    for at in span.start..span.end { marks[at].is_definition = true }
  }

  marks
}
