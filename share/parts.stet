// The parts of a word that wordplay can name. The functions work on any items, so that a diagram
// can follow the letters' places through the same step as the letters.

pub type Part = first | last | outer | middle

// Whether `left` is what remains of `word` when it loses this part.
pub spec fn is_trimmed(part: Part, word: [u8], left: [u8]) -> Bool {
  (size, half) = (word.size, word.size / 2)
  size >= 2 and match part {
    :first => left == word[1..]
    :last => left == word[..size - 1]
    :outer => left == word[1..size - 1]
    :middle if size % 2 == 1 => left == word[..half] + word[half + 1..]
    :middle => left == word[..half - 1] + word[half + 1..]
  }
}

pub fn trim<T: Copy>(part: Part, word: [T]) -> List<T> {
  if word.size < 2 { return [] }
  match part {
    :first => word[1..]
    :last => word[..word.size - 1]
    :outer => word[1..word.size - 1]
    :middle => word[..flank(word.size)] + word[word.size - flank(word.size)..]
  }
}

// How many letters a word has on each side of its middle.
fn flank(size: Size) -> Int { (size - 1) / 2 }
