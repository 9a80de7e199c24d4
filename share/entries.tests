import ./samples {
  anagram, east, hidden_carpet, international, picked_star, planet, quoting, random_recipe,
}

fn complaint_after(change: fn(edit Entry)) -> Text {
  var entry = planet()
  change(edit entry)
  _ = vet(entry) catch complaint { return complaint.text() }
  ""
}

test "an entry is tidied, and its cues are spelled as the clue has them" {
  solution = vet(planet()).solution
  expect solution.answer == "PLANET"
  expect solution.steps[0] == Step { move: :word("PET"), cue: "Favourite" }
  expect solution.steps[2] == Step { move: :insert(1), inputs: [1, 0], cue: "swallows" }
}

test "the gaps in an answer needn't match those in its recipe" {
  expect vet(anagram("Tricky", "moon starer", "astro-nomer")).solution.answer == "ASTRO-NOMER"
}

test "a recipe that misses the answer says by which letters" {
  expect complaint_after(it => it.answer = "planets")
    == "Step 3: The recipe makes PLANET and not PLANETS: it lacks S."
  expect complaint_after(it => it.steps[2].after = 2)
    == "Step 3: The recipe makes PELANT and not PLANET: it has the right letters in the wrong order."
  expect complaint_after(it => it = anagram("Tricky", "stair", "stare"))
    == "Step 2: STARE isn't a scramble of STAIR: it has E in place of I."
}

test "a step can't use itself or a step that isn't there" {
  id = each(3, 9, 0)
  expect complaint_after(it => it.steps[2].inputs.push(id))
    == "Step 3: Choose the pieces that this step uses."
}

test "steps are found by their ids, in any order, and a repeated id stands for the first" {
  var entry = planet()
  (entry.steps[0].id, entry.steps[1].id, entry.steps[2].id) = (7, -2, 7)
  entry.steps[2].inputs = [-2, 7]
  expect vet(entry) == vet(planet())
}

test "a cue or a definition can't say what the clue doesn't" {
  expect complaint_after(it => it.steps[0].cue = "planet")
    == "Step 1: The cue has to be words from the clue."
  expect complaint_after(it => it.definition = "planet")
    == "The definition has to be words from the clue."
}

test "each part that's missing or too long is named" {
  expect complaint_after(it => it.text = " ").starts_with("Write a clue")
  expect complaint_after(it => it.answer = "pl4net").starts_with("Give an answer")
  expect complaint_after(it => it.note = "x".repeat(501)).starts_with("Keep your note")
  expect complaint_after(it => it.steps[1].letters = "").starts_with("Step 2: Enter 1 to 50")
  expect complaint_after(it => it.steps.clear()).starts_with("A recipe needs a word")
  expect complaint_after(it => it.steps.grow_by(18, copy it.steps[0])).contains("up to 20 steps")
}

test "a trim has to name a part of its word" {
  var entry = east()
  entry.steps[1].letters = each("", "odd", "B")
  expect vet(entry) fails e
    and e.text() == "Step 2: Choose the first, last, outer or middle letters."
}

test "a quote can't be the answer, and isn't wordplay" {
  var entry = quoting("Level either way", "Level", :reverse, "", each("level", "lé-vel"))
  expect vet(entry) fails e and e.text() == "Step 1: A Quote can't spell the answer itself."
  entry.steps = [StepEntry { id: 1, kind: :quote, cue: "way" }]
  expect vet(entry) fails e and e.text().starts_with("A recipe needs a word")
}

test "a quote's letters come from the clue, whatever else is sent" {
  var entry = quoting("Mad cats", "cats", :reverse, "", "star")
  entry.steps[0].letters = "rats"
  expect vet(entry) fails e and e.text().contains("makes STAC and not STAR")
  expect vet(quoting("Mad rats (4)", "rats (4)", :reverse, "", "star")) fails e
    and e.text() == "Step 1: This Quote isn't in the clue."
}

// The last step's piece, or else what's wrong with a step.
fn piece_of(entry: Entry) -> Text {
  var steps = List<Step>()
  for index in 0..entry.steps.size {
    steps.push(read_step(entry, index) catch e { return e.text() })
  }

  bench = recipes.work_out(steps) catch fault { return complaint_about(fault, []).text() }
  bench.pieces[steps.size - 1].utf8_lossy()
}

test "a pick keeps a part of each word, or every other letter of them all" {
  expect vet(picked_star()).solution.answer == "STAR"
  (which, made) = each(
    ("last", "EEEG"),
    ("outer", "SETEAERG"),
    ("middle", "OMOUOSI"),
    ("odd", "SMTOPAOEIIG"),
    ("even", "OERUEDRRSN"),
  )
  expect vet(picked_star(which: which)) fails e
    and e.text().starts_with("Step 2: The recipe makes {made} and not STAR")
}

test "a pick takes a one-letter word's letter once, and has to keep a letter" {
  (clue, words) = ("Who's at half-term café, a B52?", "who's at half-term cafe, a")
  expect piece_of(quoting(clue, words, :pick, "first", "x")) == "WAHTCA"
  expect piece_of(quoting(clue, words, :pick, "outer", "x")) == "WSATHFTMCEA"
  expect piece_of(quoting(clue, "a", :pick, "even", "x")) == "Step 2: This step makes no letters."
  expect piece_of(quoting(clue, "a", :pick, "all", "x")) == "Step 2: Choose which letters to keep."
}

test "a pick takes a quote, and no other piece" {
  var entry = picked_star()
  entry.steps.insert(1, StepEntry { id: 3, kind: :reverse, inputs: [1] })
  entry.steps[2].inputs = [3]
  expect piece_of(entry) == "Step 3: This step takes a Quote, and no other piece."
  entry = picked_star()
  entry.steps[0] = StepEntry { id: 1, kind: :word, letters: "some troupe adore rising" }
  expect piece_of(entry) == "Step 2: This step takes a Quote, and no other piece."
}

test "a hidden run is unbroken, takes a letter from every word, and leaves one over" {
  expect vet(hidden_carpet()).solution.answer == "CARPET"
  expect ["scarpet", "carpetty", "rp"].map(run => piece_of(hidden_carpet(run: run)))
    == ["SCARPET", "CARPETTY", "RP"]
  expect piece_of(hidden_carpet(words: "Scar, petty, hides"))
    == "Step 2: CARPET has to take a letter from every word of the Quote."
  expect piece_of(hidden_carpet(run: each("car", "pet"))).ends_with("from every word of the Quote.")
  expect piece_of(hidden_carpet(run: "scarpetty")).ends_with("has to be left over.")
  expect piece_of(hidden_carpet(run: "carpt"))
    == "Step 2: CARPT isn't an unbroken run in SCARPETTY."
}

test "a hidden run needn't be at the first place where its letters appear" {
  expect piece_of(quoting("Banana nut", "banana nut", :hidden, "an", "x")) == "AN"
}

test "letters can be hidden in one quoted word, but not in a Word" {
  var entry = quoting("Country in Prussian hands", "prussian", :hidden, "russia", "russia")
  expect vet(entry).solution.answer == "RUSSIA"
  entry.steps[0] = StepEntry { id: 1, kind: :word, letters: "prussian", cue: "prussian" }
  expect piece_of(entry) == "Step 2: This step takes a Quote, and no other piece."
}

test "a trim takes a quote as one word" {
  expect piece_of(quoting("Dirty room", "dirty room", :trim, "first", "x")) == "IRTYROOM"
}

test "a quote may have more than 50 letters, and so may a piece that's worked out" {
  var entry = international()
  expect vet(entry).solution.steps[0].move is :quote(quote) and quote.letters().size == 90
  entry.steps[1].kind = :trim
  expect piece_of(entry).size == 89 and piece_of(entry).starts_with("MAGINE")
}

test "no entry makes the checks panic" (steps: List<StepEntry>, answer: Text) {
  _ = vet(Entry { text: "A clue", answer: each(answer, "A"), steps }) catch _ { return }
}

test "a posted clue can be posted again just as it was" (seed: u32) {
  solution = Solution { answer: "CROSS WORD", steps: random_recipe("CROSSWORD", seed), note: "Hi" }
  expect vet(from_posted("A clue", solution)) == Vetted { text: "A clue", solution }
}
