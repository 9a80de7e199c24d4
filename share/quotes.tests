// The Quote's words, or else the name of its flaw.
fn words_from(clue: Str, typed: Str) -> Text {
  (quote, _) = read(clue, typed) catch flaw { return flaw.name }
  quote.words.map(word => word.utf8_lossy()).join(" ")
}

test "a quote is whole words that stand side by side in the clue" {
  clue = "Dirty room, in a mess, where students sleep"
  expect words_from(clue, each("dirty room", " DIRTY ROOM, ")) == "DIRTY ROOM"
  expect words_from(clue, each("dirty rooms", "room dirty", "dirty mess")) == "not_in_clue"
  expect words_from(clue, each("irty room", "dirty roo")) == "part_of_a_word"
  expect words_from(clue, each("", " ", ",")) == "no_words"
}

test "an apostrophe doesn't break a word, and a hyphen does" {
  clue = "Who{each("'", "’", "ʼ")}s at half-term caf{each("é", "e\u{301}")}, a B52?"
  expect words_from(clue, "who's at half-term cafe, a") == "WHOS AT HALF TERM CAFE A"
  expect words_from(clue, "term") == "TERM"
  expect words_from(clue, each("Who", "Who'", "'s", "s at", "B", "caf")) == "part_of_a_word"
  expect words_from(clue, "B52") == "not_letters"
}

test "an apostrophe at the edge of a word can be left out" {
  expect words_from("The ‘dogs’ home", each("dogs", "'dogs'", "dogs'")) == "DOGS"
}

test "a digit or another alphabet's letter is refused, and a symbol only parts words" {
  text = each("a 1", "H₂O", "Henry Ⅷ", "мир", "pεace", "a 字")
  expect words_from(text, text) == "not_letters"
  expect words_from("I❤️you & me", "i❤️you & me") == "I YOU ME"
}

test "a character that stands for two letters gives both, and can't be halved" {
  expect words_from("Groß Cæsar", "gross caesar") == "GROSS CAESAR"
  expect words_from("Groß Cæsar", "gros") == "part_of_a_word"
}

test "a quote is found where it first stands whole, even if that overlaps a part" {
  expect read("Who's who, WHO?", "who") == (Quote { start: 4, words: ["WHO".bytes] }, "who")
  expect find_whole_words("Aha ha ha", "ha ha") == Span { start: 4, end: 9 }
}

test "no text makes the search panic" (before: Text, words: Text, after: Text) {
  clue = before + words + after
  (quote, cue) = read(clue, words) catch _ { return }
  expect find_whole_words(clue, cue) is some(span) and clue[span.start..span.end] == cue
  expect answers.letters_in(clue)[quote.start..].starts_with(quote.letters())
}
