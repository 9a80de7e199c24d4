// Words that a recipe brings in from the clue itself. A word is a run of letters or digits, which
// apostrophes don't break. cues.stet says how that differs from a cue's.
import text_search { Span }
import unicode
import ./answers
import ./parts

pub type Word = List<u8> where not it.is_empty() and it.all(byte => 'A' <= byte <= 'Z')

// `start` is how many of the clue's letters come before these words.
pub data Quote { start: Size, words: List<Word> }

pub spec fn Quote.spelling(self) -> [u8] { parts.run_together(@words) }

pub fn Quote.letters(self) -> List<u8> {
  claim result == @spelling()

  @words.flat_map(word => word)
}

// Whether `run` starts here in the Quote, takes a letter from every word, and leaves one over.
pub spec fn Quote.hides_at(self, run: [u8], at: Int) -> Bool {
  (all, end) = (@spelling(), at + run.size)
  0 <= at < end <= all.size
    and all[at..end] == run
    and run.size < all.size
    and (every i, word in @words {
      word_start = @words[..i].sum(it => it.size)
      word_start < end and at < word_start + word.size
    })
}

// The first place where the Quote hides this run.
pub fn Quote.hiding_place(self, run: [u8]) -> Int? {
  claim if result is some(at) {
    @hides_at(run, at)
  } else {
    every at: Int { not @hides_at(run, at) }
  }

  (all, first, last) = (@letters(), try @words.first(), try @words.last())
  proof words_start_in_order(@words)
  if not (0 < run.size < all.size) { return none }
  for at in 0..first.size {
    if all[at..].starts_with(run) and at + run.size > all.size - last.size { return at }
  }

  none
}

proof fn words_start_in_order(words: [Word]) {
  claim words.flat_map(word => word).size == words.sum(it => it.size)
  claim every i in 0..words.size {
    start = words[..i].sum(it => it.size)
    words[0].size <= start + words[i].size
      and start + words[words.size - 1].size <= words.sum(it => it.size)
  }

  claim if words.size > 0 {
    words[..words.size - 1].sum(it => it.size) + words[words.size - 1].size
      == words.sum(it => it.size)
  }

  if words.size > 0 { words_start_in_order(words[..words.size - 1]) }
}

pub table Flaw   | message: Str {
  no_words       | "Enter some words from the clue."
  not_in_clue    | "This Quote isn't in the clue."
  part_of_a_word | "A Quote has to be whole words of the clue."
  not_letters    | "A Quote can't have a digit, or a letter of another alphabet."
}

// Returns the words that were typed, and the part of the clue that they are.
pub fn read(clue: Str, typed: Str) -> (Quote, Text) fails Flaw {
  claim if succeeds {
    (quote, cue) = result
    clue.contains(cue) and quote.spelling() == answers.typed_letters(cue)
  }

  wanted = unicode.trim(typed)
  if wanted.is_empty() { fail Flaw.no_words }
  if not text_search.contains(clue, wanted) { fail Flaw.not_in_clue }
  span = find_whole_words(clue, wanted) else fail Flaw.part_of_a_word
  cue = clue[span.start..span.end]
  prove appears_at(clue, cue, span.start)
  words = words_in(cue) else fail Flaw.not_letters
  if words.is_empty() { fail Flaw.no_words }
  (Quote { start: answers.letters_in(clue[..span.start]).size, words }, cue)
}

// Finds the first place where `words` are whole words of the clue.
pub fn find_whole_words(clue: Str, words: Str) -> Span? {
  wanted = text_search.fold(words)

  // Matches can overlap, as "ha ha" does in "aha ha ha", so each search starts inside the last.
  var from = 0
  loop {
    found = try text_search.find_all(clue[from..], wanted).first()
    (start, end) = (from + found.start, from + found.end)
    is_whole = not splits_a_word(clue, start) and not splits_a_word(clue, end)

    // A match can also end inside a character, as "gros" does in "groß".
    if is_whole and text_search.fold(clue[start..end]) == wanted { return Span { start, end } }

    var rest = clue[start..]
    _ = rest.next_char()
    from = clue.size - rest.size
  }
}

fn splits_a_word(text: Str, at: Size) -> Bool {
  (left, right) = (text_search.fold(text[..at]), text_search.fold(text[at..]))
  var before = unicode.trim_where(left, is_silent), after = unicode.trim_where(right, is_silent)
  is_letter_or_digit(before.next_back() else ' ') and is_letter_or_digit(after.next_char() else ' ')
}

// Returns none if a word has something that a square can't hold.
fn words_in(text: Str) -> List<Word>? {
  claim if result is some(found) { parts.run_together(found) == answers.typed_letters(text) }

  var words = List<Word>(), word = List<u8>()
  for char in text_search.fold(text).upper_ascii().chars {
    invariant word.all(byte => 'A' <= byte <= 'Z')
    invariant parts.run_together(words) + word + answers.capitals(_rest)
      == answers.typed_letters(text)

    if char is 'A'..='Z' {
      word.push(u8(char))
    } else if is_letter_or_digit(char) {
      return none
    } else if not is_silent(char) and not word.is_empty() {
      words.push(replace(edit word, []))
    }
  }

  if not word.is_empty() { words.push(word) }
  words
}

fn is_letter_or_digit(char: Char) -> Bool {
  unicode.is_letter(char)
    or unicode.category(char) is :decimal_number | :letter_number | :other_number
}

// Whether a folded character neither adds to a word nor ends it. Folding straightens apostrophes.
fn is_silent(char: Char) -> Bool { char == '\'' or unicode.mark_category(char) is not none }
