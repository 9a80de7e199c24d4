// Answers and guesses, as a crossword grid holds them: capitals from A to Z, with no accents or
// punctuation.
import text_search

// The widest grids in use are about 27 squares, and a long answer may run over two entries.
pub const max_letters = 50

pub type Letters = Text
  where 1 <= it.size <= max_letters and it.bytes.all(is_letter), "Use only the letters A to Z."

// Letters, with spaces or hyphens between their words, as in "ICE CREAM".
pub type Answer = Text
  where it.size < 2 * max_letters and it.bytes.all(byte => is_letter(byte) or is_gap(byte)),
    "Use only the letters A to Z, spaces and hyphens."

fn is_letter(byte: u8) -> Bool { byte is 'A'..='Z' }
fn is_gap(byte: u8) -> Bool { byte is ' ' | '-' }

pub fn letters_of(answer: Str) -> List<u8> {
  claim result == answer.bytes.filter(byte => 'A' <= byte <= 'Z')

  answer.bytes.filter(is_letter)
}

// The letters in what someone typed, as capitals without accents.
pub spec fn typed_letters(typed: Str) -> [u8] { capitals(text_search.fold(typed).upper_ascii()) }

pub fn letters_in(text: Str) -> List<u8> {
  claim result == typed_letters(text)

  letters_of(text_search.fold(text).upper_ascii())
}

pub spec fn capitals(text: [u8]) -> [u8] { text.filter(byte => 'A' <= byte <= 'Z') }

// A letter, or something that's ignored between letters.
spec fn is_allowed(char: Char) -> Bool {
  char is 'A'..='Z' | '-' | '‐' | '–' | '\'' | '’' | '.' | ',' | '!' | '?' or char.is_space()
}

spec fn is_all_allowed(text: Str) -> Bool {
  every char in text.chars { is_allowed(char) }
}

// Tidies what someone typed. Returns none if it has no letters or too many, or has something that a
// square can't hold, such as a digit. Dropping that would quietly make it another answer.
pub fn read_answer(typed: Str) -> Answer? {
  claim if result is some(answer) { letters_of(answer) == typed_letters(typed) }
  claim (result is not none)
    == (1 <= typed_letters(typed).size <= 50
      and is_all_allowed(text_search.fold(typed).upper_ascii()))

  var answer = "", gap = ""
  for char in text_search.fold(typed).upper_ascii().chars {
    invariant gap is "" | " " | "-"
    invariant capitals(answer) + capitals(_rest) == typed_letters(typed)
    invariant answer.is_empty() or answer.size < 2 * capitals(answer).size
    invariant answer.bytes.all(byte => is_letter(byte) or is_gap(byte))
    invariant is_all_allowed(_rest) == is_all_allowed(text_search.fold(typed).upper_ascii())

    match char {
      'A'..='Z' => {
        if not answer.is_empty() { answer.add(gap) }
        answer.push_char(char)
        gap = ""
      }
      '-' | '‐' | '–' => gap = "-"
      '\'' | '’' | '.' | ',' | '!' | '?' => {}
      _ if char.is_space() => if gap.is_empty() { gap = " " }
      else => return none
    }
  }

  if 1 <= letters_of(answer).size <= max_letters { Answer.of(answer) } else { none }
}

// The same, without the gaps between words.
pub fn read_letters(typed: Str) -> Letters? {
  claim if result is some(letters) { letters.bytes == typed_letters(typed) }
  claim (result is none) == (read_answer(typed) is none)

  Letters.of(letters_of(try read_answer(typed)).utf8_lossy())
}

// Whether `pattern` has the answer's spaces and hyphens, and a blank for everything else.
pub spec fn is_pattern_of(pattern: Str, answer: Str) -> Bool {
  pattern.size == answer.size
    and (every i, byte in answer.bytes {
      pattern[i] == if byte is ' ' | '-' { byte } else { '_' }
    })
}

// Blanks out the letters, so that "ICE CREAM" gives "___ _____".
pub fn pattern_of(answer: Str) -> Text {
  claim is_pattern_of(result, answer)

  // Everyone sees a pattern, so it mustn't give a letter away.
  claim letters_of(result).is_empty()

  answer.bytes.map(byte => if is_gap(byte) { byte } else { u8('_') }).utf8_lossy()
}

pub fn square_count(pattern: Str) -> Int { pattern.bytes.count(byte => byte == '_') }
