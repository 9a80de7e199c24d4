// Letters in crossword squares.

const word_classes: [Literal] = ["word-1", "word-2", "word-3", "word-4", "word-5", "word-6"]

// The class that colors a recipe's word, and its letters wherever they end up. Words are counted
// from 0, and the colors start again once they run out.
pub fn word_class(origin: Int) -> Literal { word_classes[origin % word_classes.size] }

// Fills the blanks of `pattern` with as many `letters` as there are. A long answer wraps between
// its words if it can. With `wanted`, each letter is marked as right or wrong. The letters at
// the places in `struck` are struck through.
pub view Squares(
  pattern: Str,
  letters: Str = "",
  origins: [Int] = [],
  wanted: Str? = none,
  struck: [Int] = [],
  ...span,
) {
  <span class="squares" role="img" aria-label={label(pattern, letters, struck)} ...>
    for i, word in words_of(pattern) key i {
      <span class="entry" class.hyphenated={word.has_hyphen}>
        for at in word.start..word.end {
          <span
            class="square {origins.get(at).map(origin => word_class(origin)) else ""}"
            class.struck={struck.has(at)}
            data-verdict={verdict(letters, wanted, at)}
          >
            if at < letters.size { {letters[at..at + 1]} }
          </span>
        }
      </span>
    }
  </span>
}

fn verdict(letters: Str, wanted: Str?, at: Int) -> Literal? {
  (letter, target) = (try letters.bytes.get(at), try wanted)
  if target.bytes.get(at) == letter { "right" } else { "wrong" }
}

fn label(pattern: Str, letters: Str, struck: [Int]) -> Text {
  if not struck.is_empty() {
    return "{letters}, with {struck.map(at => letters[at]).utf8_lossy()} struck out"
  }

  if not letters.is_empty() { return letters }
  pattern.bytes.count(byte => byte == '_').with_noun("empty square", "empty squares")
}

// The squares that one word takes up, and whether a hyphen follows it.
data WordSpan { start: Int, end: Int, has_hyphen: Bool }

fn words_of(pattern: Str) -> List<WordSpan> {
  var words = List<WordSpan>(), start = 0
  for group in pattern.split(' ') {
    parts = group.split('-').list()
    for i, part in parts {
      words.push(WordSpan { start, end: start + part.size, has_hyphen: i + 1 < parts.size })
      start += part.size
    }
  }

  words
}

expect words_of("__-_ ___").map(word => (word.start, word.end, word.has_hyphen))
  == [(0, 2, true), (2, 3, false), (3, 6, false)]
