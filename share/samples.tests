// The clues, recipes and scraps of text that tests share.
import random
import ./answers { Letters }
import ./entries { Entry, Kind, StepEntry }
import ./recipes { Move, Step }

// ## Clues, as they're typed

// A clue whose recipe scrambles one word.
pub fn anagram(text: Str, fodder: Str, answer: Str) -> Entry {
  steps: List<StepEntry> = [
    StepEntry { id: 1, kind: :word, letters: fodder },
    StepEntry { id: 2, kind: :scramble, letters: answer, inputs: [1] },
  ]

  Entry { text, answer, steps }
}

// A clue whose recipe is a Quote, and one step that uses it.
pub fn quoting(text: Str, words: Str, kind: Kind, letters: Str, answer: Str) -> Entry {
  steps: List<StepEntry> = [
    StepEntry { id: 1, kind: :quote, cue: words },
    StepEntry { id: 2, kind, letters, inputs: [1] },
  ]

  Entry { text, answer, steps }
}

// A recipe that has only Words so far.
pub fn with_words(answer: Str, words: [Str]) -> Entry {
  var entry = Entry { answer }
  for i, letters in words {
    entry.steps.push(StepEntry { id: i + 1, kind: :word, letters })
  }

  entry
}

// PET, with LAN inside it after the P.
pub fn planet() -> Entry {
  Entry {
    text: "Favourite swallows network, for example Mars",
    answer: "planet",
    definition: "for example Mars",
    note: "Is the definition too easy?",
    steps: [
      StepEntry { id: 1, kind: :word, letters: "pet", cue: "favourite" },
      StepEntry { id: 2, kind: :word, letters: "lan", cue: "network" },
      StepEntry { id: 3, kind: :insert, inputs: [2, 1], after: 1, cue: "swallows" },
    ],
  }
}

// CAR, joined to PET.
pub fn carpet() -> Entry {
  steps: List<StepEntry> = [
    StepEntry { id: 1, kind: :word, letters: "car", cue: "vehicle" },
    StepEntry { id: 2, kind: :word, letters: "pet", cue: "favourite" },
    StepEntry { id: 3, kind: :join, inputs: [1, 2] },
  ]

  Entry { text: "Vehicle with favourite floor covering", answer: "carpet", steps }
}

// BEAST, without its first letter.
pub fn east() -> Entry {
  steps: List<StepEntry> = [
    StepEntry { id: 1, kind: :word, letters: "beast", cue: "animal" },
    StepEntry { id: 2, kind: :trim, letters: "first", inputs: [1], cue: "headless" },
  ]

  Entry { text: "Headless animal points the way", answer: "east", steps }
}

// STAR, from the first letters of a Quote.
pub fn picked_star(which: Str = "first") -> Entry {
  quoting(
    "Leaders of some troupe adore rising celebrity",
    "some troupe adore rising",
    :pick,
    which,
    "star",
  )
}

// CARPET, hidden in a Quote.
pub fn hidden_carpet(run: Str = "carpet", words: Str = "Scar, petty") -> Entry {
  quoting("Scar, petty, hides floor covering", words, :hidden, run, "carpet")
}

// A Pick from a Quote of 90 letters.
pub fn international() -> Entry {
  words = "imagine nervous travellers entering remote northern airports, taking instant orders, never asking locals"
  quoting("Starts to {words} abroad", words, :pick, "first", "international")
}

// ## Recipes

pub fn word(letters: Letters, cue: Str = "") -> Step { Step { move: :word(letters), cue } }
pub fn step(move: Move, inputs: [Int], cue: Str = "") -> Step { Step { move, inputs, cue } }

// Returns a recipe for `answer` whose steps are nested up to three deep.
pub fn random_recipe(answer: Str, seed: u32) -> List<Step> {
  var steps = List<Step>(), dice = random.new(seed)
  _ = invent(edit steps, edit dice, answer, 1 + Int(seed % 3))
  steps
}

// Works backward from some letters, adding the steps of a random recipe that makes them. Returns
// the index of its last step.
fn invent(edit steps: List<Step>, edit dice: random.Rng, made: Str, depth: Int) -> Int {
  letters = Letters.of(made) else panic("a part of some letters is letters")
  cut = 1 + dice.below(max(1, made.size - 2))
  rotated = made[cut..] + made[..cut]
  choice: (Move, List<Text>) = match if depth == 0 { 0 } else { 1 + dice.below(4) } {
    1 if made.size >= 2 => (:join, [made[..cut], made[cut..]])
    2 if made.size >= 3 =>
      (:insert(cut), [made[cut..made.size - 1], made[..cut] + made[made.size - 1..]])
    3 if rotated != made => (:scramble(letters), [rotated])
    0 => (:word(letters), [])
    else => (:reverse, [made.bytes.reversed().utf8_lossy()])
  }

  (move, parts) = choice
  var inputs = List<Int>()
  for part in parts { inputs.push(invent(edit steps, edit dice, part, depth - 1)) }
  steps.push(step(move, inputs))
  steps.size - 1
}

// ## The edges of words

// What may come between two of a clue's words.
pub fn each_separator() -> Text {
  Text(each(" ", "\u{a0}", ",", ": ", ";", "-", "—", "…", "/", "(", ")", "\"", "“", "‘", "’", "★"))
}

// What makes a word into a longer one.
pub fn each_extension() -> Text { Text(each("s", "é", "ж", "e\u{301}", "2")) }
