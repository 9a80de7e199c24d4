// The lengths of an answer's words, such as "(3,5)", as they're printed after a clue and as
// constructors type them.
import text_search
import unicode
import ./answers { max_letters }

// The pattern "___ _____" gives "(3,5)".
pub fn of_pattern(pattern: Str) -> Text {
  words = pattern.split(' ').list()
  lengths = words.map(word => word.split('-').list().map(part => "{part.size}").join("-"))
  "({lengths.join(",")})"
}

// An enumeration as she typed it, and the pattern of the answers that it fits.
pub data TypedEnumeration { text: Text, pattern: Text }

// Parts a typed clue into its words and any enumeration at its end. Brackets that hold more than
// `max_size` characters aren't one.
pub fn split_off(clue: Str, max_size: Int) -> (Text, TypedEnumeration?) {
  text = unicode.trim(clue)
  (before, some(after)) = text.cut_last('(') else return (text, none)
  lengths = after.strip_suffix(")") else return (text, none)
  if lengths.char_count() > max_size { return (text, none) }
  pattern = pattern_with(lengths) else return (text, none)
  (unicode.trim(before), TypedEnumeration { text: "({lengths})", pattern })
}

// The pattern of an answer whose words have these lengths, so that "3,1'2" gives "___ ___". It's
// none if no answer could, as for "1914-18" or "-5".
fn pattern_with(typed: Str) -> Text? {
  lengths = text_search.fold(typed).trim()
  if lengths.bytes.first()?.is_digit() != true or lengths.bytes.last()?.is_digit() != true {
    return none
  }

  var pattern = "", gap = ""
  for part in lengths.replace(",", " ").replace("-", " - ").words() {
    if part == "-" {
      gap = "-"
      continue
    }

    pattern.add(gap)
    for number in part.split('\'') {
      length = try number.parse_digits(10)
      if number.starts_with("0") or length > max_letters - answers.square_count(pattern) {
        return none
      }

      pattern.add("_".repeat(length))
    }

    gap = " "
  }

  pattern
}
