import ../../share/cues
import ../../share/entries { StepEntry }
import ../../share/quotes
import ../../share/samples { anagram, each_extension, each_separator, planet, with_words }

fn snags_in(entry: Entry) -> List<Text> { workings(entry).snags.map(snag => snag.text()) }

test "the steps before a mistake are still worked out" {
  var entry = planet()
  entry.steps[2].inputs = [1, 1]
  expect workings(entry).so_far().map(line => copy line.letters) == ["PET", "LAN"]
  expect snags_in(entry) == ["Step 3: The piece from step 1 has already been used."]
  expect snags_in(planet()).is_empty()
}

test "each step after a mistake has its piece too, or says what's wrong" {
  var entry = with_words("", ["b52", "rats", "r2d2"])
  entry.steps.push(StepEntry { id: 4, kind: :reverse, inputs: [2] })
  entry.steps.push(StepEntry { id: 5, kind: :join, inputs: [4, 1] })
  expect workings(entry).lines.map(line => Text(line?.letters else ""))
    == ["", "RATS", "", "STAR", ""]
  expect workings(entry).so_far().is_empty()
  expect snags_in(entry) == [
    "Step 1: Enter 1 to 50 letters, from A to Z.",
    "Step 3: Enter 1 to 50 letters, from A to Z.",
    "Step 5: This needs the piece from step 1.",
  ]
}

test "a piece is offered only to the step that has taken it" {
  expect choices(planet(), 2).map(choice => choice.number) == [1, 2]
  expect choices(planet(), 3) == [Choice { id: 3, number: 3, letters: "PLANET" }]
}

test "a clue gives itself away only with the whole of its answer" {
  expect gives_itself_away(anagram("Mad rats see a Star!", "rats", "star"))
  expect not gives_itself_away(anagram("Mad rats start", "rats", "star"))
}

test "a clue gives itself away whatever punctuation touches its answer" {
  text = each("Star: mad rats", "Mad rats (star)", "Mad rats—star", "Star-struck rats")
  expect gives_itself_away(anagram(text, "rats", "star"))
  expect gives_itself_away(anagram("Mad ice-cream", "creamice", "ice cream"))
  expect not gives_itself_away(anagram("Ice 7 cream", "creamice", "ice cream"))
}

test "an answer is noticed where it stands alone, and never as part of a longer word" {
  (before, after, more) = (each_separator(), each_separator(), each_extension())
  for (word, is_answer) in [(Text("Star"), true), ("{more}star", false), ("star{more}", false)] {
    expect gives_itself_away(anagram("Mad{before}{word}{after}rats", "rats", "star")) == is_answer
  }
}

test "an answer of several words is noticed however the clue separates them" {
  answer = each("cat's cradle", "cats-cradle", "catscradle")
  expect gives_itself_away(anagram("Mad cat’s{each_separator()}cradle", "cradlecats", answer))
}

test "a cue, a Quote and the warning each have their own idea of a word" {
  cases: List<(Str, Str, Int?, Int?, Bool)> = [
    ("Singer", "in", 1, none, false),
    ("Cat's act", "cat", 0, none, true),
    ("Boot a casino no no", "no no", 11, 14, true),
    ("Ice, cream", "ice cream", none, none, true),
  ]

  for (clue, words, cue_start, quote_start, is_given_away) in cases {
    expect cues.find_best_match(clue, words).map(span => Int(span.start)) == cue_start
    expect quotes.find_whole_words(clue, words).map(span => Int(span.start)) == quote_start
    expect gives_itself_away(Entry { text: clue, answer: words }) == is_given_away
  }
}
