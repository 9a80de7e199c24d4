// Finds a step's cue, or the definition, in its clue.
//
// Three jobs look for words in a clue, and each has its own idea of one:
// - `find_best_match` only decides what to mark, so it settles for part of a word. An apostrophe
//   ends a word, so "cat" stands alone in "Cat's". It skips a match that overlaps an earlier one.
// - `quotes.find_whole_words` gives a recipe its letters, so it refuses part of a word. An
//   apostrophe doesn't end one, so "cat" isn't found in "Cat's". It tries overlapping matches too.
// - `workbench.gives_itself_away` only warns. It wants whole words, which an apostrophe ends.
//   Unlike the others it ignores what's between them, so "Ice, cream" gives ICE CREAM away.
import text_search
import unicode

// Returns the part of `clue` that was typed, as the clue spells it, or "" if nothing was. A hint
// shows its step's cue, and this is what keeps that from saying more than the clue does.
pub fn read(clue: Str, typed: Str) -> Text? {
  claim if result is some(quote) { clue.contains(quote) }

  words = unicode.trim(typed)
  if words.is_empty() { return "" }
  span = try find_best_match(clue, words)
  quote = clue[span.start..span.end]
  prove appears_at(clue, quote, span.start)
  quote
}

// Finds `words` in a clue. A match of whole words is preferred, so that "in" isn't found in
// "Singer" if it also stands alone.
pub fn find_best_match(clue: Str, words: Str) -> text_search.Span? {
  spans = text_search.find_all(clue, words)
  spans.first_where(span => stands_alone(clue, span)) else try spans.first()
}

fn stands_alone(text: Str, span: text_search.Span) -> Bool {
  var before = text[..span.start], after = text[span.end..]
  not unicode.is_word_char(before.next_back() else ' ')
    and not unicode.is_word_char(after.next_char() else ' ')
}
