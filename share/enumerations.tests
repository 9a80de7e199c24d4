import ./answers { pattern_of, square_count }
import ./entries { Entry, from_posted, vet }
import ./samples { anagram, planet }

test "the enumeration gives each word's length" {
  expect of_pattern(pattern_of("STAR")) == "(4)"
  expect of_pattern(pattern_of("ICE-CREAM VAN")) == "(3-5,3)"
  expect square_count(pattern_of("ICE-CREAM VAN")) == 11
}

test "an enumeration that's typed after the clue is dropped, but other brackets stay" {
  expect vet(anagram(each("Mad rats (4)", "Mad rats(2, 1-1) "), "rats", "star")).text == "Mad rats"
  expect vet(anagram("Mad rats (or 4)", "rats", "star")).text == "Mad rats (or 4)"
  expect vet(Entry { ..planet(), text: "(6)" }) fails e and e.text().starts_with("Write a clue")
}

test "brackets that can't be an enumeration are part of the clue" {
  text = each("Mad rats (1066)", "Mad rats (1914-18)", "Mad rats (007)", "Mad rats ()")
  expect vet(anagram(text, "rats", "star")).text == text
}

test "an enumeration is dropped whichever dash or space it has" {
  text = each("Mad rats (2–2)", "Mad rats (2,\u{a0}2)")
  expect vet(anagram(text, "rats", "star")).text == "Mad rats"
}

test "an apostrophe of either kind adds two lengths, up to the longest answer" {
  for text in ["Mad rats (1’3)", "Mad rats (1'1'2)", "Mad rats (25'25)"] {
    expect Entry { text }.words() == "Mad rats"
  }

  expect Entry { text: "Mad rats (25'26)" }.words() == "Mad rats (25'26)"
}

test "reworking a clue keeps a number at its end" {
  posted = vet(anagram("Mad rats, for adults (18) (4)", "rats", "star"))
  expect posted.text == "Mad rats, for adults (18)"
  expect vet(from_posted(posted.text, posted.solution)) == posted
}

table Scrap | text: Str {
  word      | "rats"
  space     | " "
  open      | "("
  close     | ")"
  small     | "4"
  year      | "1066"
  comma     | ","
  age       | " (18)"
}

type Scraps = List<Scrap> where it.size <= 30

test "any clue that's typed with its enumeration is kept whole, even through a rework" (
  scraps: Scraps,
) {
  text = "Mad{scraps.map(scrap => Text(scrap.text)).join("")}".trim()
  posted = vet(anagram("{text} (4)", "rats", "star"))
  expect posted.text == text
  expect vet(from_posted(posted.text, posted.solution)) == posted
}

type Length = Int where 0 <= it <= 60
type Lengths = List<Length> where it.size <= 4

test "numbers in brackets are dropped just when some answer has words of those lengths" (
  lengths: Lengths,
) {
  text = "Mad rats ({lengths.map(length => "{length}").join(each(",", ", ", "-", "–", " "))})"
  words = lengths.map(length => "a".repeat(length))
  fits_an_answer = not words.has("") and answers.read_answer(words.join(" ")) is not none
  expect vet(anagram(text, "rats", "star")).text == if fits_an_answer { "Mad rats" } else { text }
}

// Every text of up to five of these characters.
fn all_bracket_contents() -> List<Text> {
  var all: List<Text> = [""], longest: List<Text> = [""]
  for _ in 0..5 {
    longest = longest.flat_map(start => "015 ,-'x".bytes.map(byte => "{start}{Char(byte)}"))
    all.extend(longest)
  }

  all
}

// A plain model of NOTES.md. It spells each number as that many letters, and reads that as an
// answer, so "1'2-1" describes AAA-A.
fn answer_described_by(contents: Str) -> Text? {
  typed = contents.trim()
  is_digit_at = typed.bytes.map(byte => byte.is_digit())
  if is_digit_at.first() != true or is_digit_at.last() != true { return none }

  var spelled = "", number = 0
  for at, byte in typed.bytes {
    match byte {
      '0' if number == 0 => return none
      '0'..='9' => number = 10 * number + Int(byte - '0')
      '\'' if not (is_digit_at[at - 1] and is_digit_at[at + 1]) => return none
      '\'' | ' ' | ',' | '-' => {
        spelled.add("{"a".repeat(number)}{if byte == ',' { ' ' } else { Char(byte) }}")
        number = 0
      }
      else => return none
    }
  }

  Text(try answers.read_answer(spelled + "a".repeat(number)))
}

test "brackets are dropped just when they describe an answer, and a posted clue's never are" {
  solution = vet(anagram("Mad rats", "rats", "star")).solution
  for contents in all_bracket_contents() {
    text = "Mad rats ({contents})"
    is_enumeration = answer_described_by(contents) is not none
    expect (contents, Entry { text }.words())
      == (contents, if is_enumeration { Text("Mad rats") } else { text })

    // An older build may have posted any of them as words.
    expect from_posted(text, solution).words() == text
  }
}

test "a dropped enumeration is named just when its lengths or hyphens aren't the answer's" {
  (answer, own) = each(("aa", "(2)"), ("a a", "(1,1)"), ("a-a", "(1-1)"), ("a-aaaaa a", "(1-5,1)"))
  for contents in all_bracket_contents() {
    described = answer_described_by(contents)
    differs = described is not none and described != answer.upper_ascii()
    expect Entry { text: "A clue ({contents})", answer }.mismatched_enumerations()
      == if differs { some((Text("({contents})"), Text(own))) } else { none }
  }
}
