// The parts of a word that wordplay can name. The functions work on any items, so that a diagram
// can follow the letters' places through the same step as the letters.
import ./subsequences { is_subsequence }

pub type Part = first | last | outer | middle

// Odd and even letters are counted from 1, across all of the words.
pub type Pick = of_each(Part) | odd | even

pub const picks: List<Pick> = Part.all.map(part => Pick.of_each(part)) + [Pick.odd, Pick.even]

pub fn Pick.label(self) -> Text {
  match self {
    :of_each(part) => part.name
    :odd => "odd"
    :even => "even"
  }
}

// Whether `left` is what remains of `word` when it loses this part.
pub spec fn is_trimmed(part: Part, word: [u8], left: [u8]) -> Bool {
  (size, half) = (word.size, word.size / 2)
  size >= 2 and match part {
    :first => left == word[1..]
    :last => left == word[..size - 1]
    :outer => left == word[1..size - 1]
    :middle if size % 2 == 1 => left == word[..half] + word[half + 1..]
    :middle => left == word[..half - 1] + word[half + 1..]
  }
}

pub fn trim<T: Copy>(part: Part, word: [T]) -> List<T> {
  if word.size < 2 { return [] }
  match part {
    :first => word[1..]
    :last => word[..word.size - 1]
    :outer => word[1..word.size - 1]
    :middle => word[..flank(word.size)] + word[word.size - flank(word.size)..]
  }
}

spec fn named_part(part: Part, word: [u8]) -> [u8] {
  (size, half) = (word.size, word.size / 2)
  if size <= 1 { return word }
  match part {
    :first => [word[0]]
    :last => [word[size - 1]]
    :outer => [word[0], word[size - 1]]
    :middle if size % 2 == 1 => [word[half]]
    :middle => [word[half - 1], word[half]]
  }
}

pub spec fn run_together(words: [List<u8>]) -> [u8] { words.flat_map(word => word) }

// Whether `kept` is the letters that `which` names in these words.
pub spec fn is_picked(which: Pick, words: [List<u8>], kept: [u8]) -> Bool {
  all = run_together(words)
  match which {
    :of_each(part) => kept == words.flat_map(word => named_part(part, word))
    :odd => kept.size == (all.size + 1) / 2 and (every i, letter in kept { letter == all[2 * i] })
    :even => kept.size == all.size / 2 and (every i, letter in kept { letter == all[2 * i + 1] })
  }
}

pub proof fn picks_keep_order(which: Pick, words: [List<u8>], kept: [u8]) {
  require is_picked(which, words, kept)
  claim is_subsequence(kept, run_together(words))
  decreases words.size

  match which {
    :odd => subsequences.of_every_other(kept, run_together(words), 0)
    :even => subsequences.of_every_other(kept, run_together(words), 1)
    :of_each(part) => if words.last() is some(last) {
      earlier = words[..words.size - 1]
      from_earlier = earlier.flat_map(word => named_part(part, word))
      picks_keep_order(which, earlier, from_earlier)
      part_keeps_order(part, last)
      subsequences.joined(from_earlier, run_together(earlier), named_part(part, last), last)
    }
  }
}

proof fn part_keeps_order(part: Part, word: [u8]) {
  claim is_subsequence(named_part(part, word), word)

  size = word.size
  if size > 0 { subsequences.of_run(word, (size - 1) / 2, size / 2 + 1) }

  if size > 1 { subsequences.of_run(word[..size - 1], 0, 1) }
}

pub proof fn pick_is_right(which: Pick, words: List<List<u8>>) {
  claim if pick(which, words) returns kept { is_picked(which, words, kept) }
}

pub fn pick<T: Copy>(which: Pick, words: [List<T>]) -> List<T> {
  all = words.flat_map(word => word)
  match which {
    :of_each(part) => words.flat_map(word => keep(part, word))
    :odd => List.filled_by((all.size + 1) / 2, i => copy all[2 * i])
    :even => List.filled_by(all.size / 2, i => copy all[2 * i + 1])
  }
}

fn keep<T: Copy>(part: Part, word: [T]) -> List<T> {
  if word.size < 2 { return word }
  match part {
    :first => word[..1]
    :last => word[word.size - 1..]
    :outer => word[..1] + word[word.size - 1..]
    :middle => word[flank(word.size)..word.size - flank(word.size)]
  }
}

// How many letters a word has on each side of its middle.
fn flank(size: Size) -> Int { (size - 1) / 2 }
