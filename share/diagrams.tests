import ./entries { Entry, StepEntry }
import ./samples { hidden_carpet, picked_star, planet, quoting, random_recipe, step, word }

test "each letter remembers its word, through every kind of step" {
  steps: List<Step> = [
    word("AB"),
    word("CAD"),
    step(:insert(2), [0, 1]),
    step(:reverse, [2]),
    word("E"),
    step(:join, [4, 3]),
    step(:scramble("AABCDE"), [5]),
  ]

  lines = of_solution(Solution { answer: "AABCDE", steps })
  expect lines[2..].map(line => (copy line.letters, line.origins.map(it => "{it}").join(""))) == [
    ("CAABD", "11001"),
    ("DBAAC", "10011"),
    ("E", "2"),
    ("EDBAAC", "210011"),
    ("AABCDE", "010112"),
  ]
}

test "hints are the first steps, and the last is left blank" {
  solution = entries.vet(planet()).solution
  expect hints(solution, 0).is_empty()
  expect hints(solution, 2).map(hint => copy hint.letters) == ["PET", "LAN"]
  expect hints(solution, 3)[2]
    == Line { kind: :insert, inputs: [1, 0], cue: "swallows", size: 6, letters: "", origins: [] }
}

test "an earlier step that spells the answer is left blank too" {
  palindrome = Solution { answer: "RACE CAR", steps: [word("RACECAR"), step(:reverse, [0])] }
  expect hints(palindrome, 2).map(hint => copy hint.letters) == ["", ""]
}

fn struck_in(lines: [Line]) -> List<Text> {
  lines.map(line => line.struck.map(it => it.letter).utf8_lossy())
}

test "a hint strikes out what a trim removes, and each letter keeps its word" {
  steps: List<Step> = [
    word("XRA"),
    word("TSY"),
    step(:join, [0, 1]),
    step(:trim(:outer), [2]),
    step(:reverse, [3]),
  ]

  trim = hints(Solution { answer: "STAR", steps }, 4)[3]
  expect trim.letters == "RATS" and trim.origins == [0, 0, 1, 1]
  expect trim.struck
    == [Struck { at: 0, letter: 'X', origin: 0 }, Struck { at: 5, letter: 'Y', origin: 1 }]
}

test "a hint doesn't strike out letters that spell the answer" {
  solution = Solution {
    answer: "AT",
    steps: [word("ATAT"), step(:trim(:outer), [0]), step(:reverse, [1])],
  }

  expect struck_in(of_solution(solution)) == ["", "AT", ""]
  expect struck_in(hints(solution, 3)) == ["", "", ""] and hints(solution, 3)[1].letters == "TA"
}

test "a take-out strikes out the place that was chosen, but not in a blank hint" {
  steps: List<Step> = [word("BANANA"), word("ANA"), step(:take_out(3), [1, 0])]
  expect of_solution(Solution { answer: "BAN", steps })[2].struck.map(it => it.at) == [3, 4, 5]
  expect hints(Solution { answer: "BAN", steps }, 3)[2]
    == Line { kind: :take_out, inputs: [1, 0], cue: "", size: 3, letters: "", origins: [] }
  expect struck_in(hints(Solution { answer: "NAB", steps: steps + [step(:reverse, [2])] }, 3))
    == ["", "", "ANA"]
}

test "a hint doesn't show the answer being taken out of something" {
  steps: List<Step> = [
    word("RATSTARS"),
    word("STAR"),
    step(:take_out(3), [1, 0]),
    step(:reverse, [2]),
  ]
  expect struck_in(hints(Solution { answer: "STAR", steps }, 3)) == ["", "", ""]
}

fn picked_in(lines: [Line]) -> List<List<Int>> { lines.map(line => line.picked.map(it => it.at)) }

test "a pick singles out its letters in the clue, but not in a blank hint" {
  var entry = quoting("Où? Run away to sea", "run away to sea", :pick, "first", "rats")
  expect picked_in(of_solution(entries.vet(entry).solution)) == [[], [2, 5, 9, 11]]
  expect picked_in(hints(entries.vet(entry).solution, 2)) == [[], []]

  entry.answer = "star"
  entry.steps.push(StepEntry { id: 3, kind: :reverse, inputs: [2] })
  expect picked_in(hints(entries.vet(entry).solution, 2)) == [[], [2, 5, 9, 11]]
}

test "two hints don't single out the answer between them" {
  steps: List<StepEntry> = [
    StepEntry { id: 1, kind: :quote, cue: "adore rising" },
    StepEntry { id: 2, kind: :pick, letters: "first", inputs: [1] },
    StepEntry { id: 3, kind: :quote, cue: "some troupe" },
    StepEntry { id: 4, kind: :pick, letters: "first", inputs: [3] },
    StepEntry { id: 5, kind: :join, inputs: [4, 2] },
  ]

  solution = entries.vet(Entry { ..picked_star(), steps }).solution
  expect picked_in(of_solution(solution)) == [[], [19, 24], [], [9, 13], []]
  expect picked_in(hints(solution, 5)) == [[], [19, 24], [], [], []]
  expect hints(solution, 5)[3].letters == "ST" and hints(solution, 5)[3].origins == [1, 1]
}

test "a hint leaves out a cue that's the hidden answer itself" {
  var entry = hidden_carpet()
  (cue, shown) = each(("car, pet", ""), ("hides", "hides"))
  entry.steps[1].cue = cue
  solution = entries.vet(entry).solution
  expect hints(solution, 2)[1].cue == shown and of_solution(solution)[1].cue == cue
}

test "a Word, Join, Put inside, Reverse or Scramble leaves out just a cue that spells the answer" {
  (cue, shown) = each(("S-tár", ""), ("stars", "stars"), ("sta", "sta"))
  steps: List<Step> = [
    word("A", cue),
    word("R", cue),
    step(:join, [0, 1], cue),
    word("TS", cue),
    step(:insert(1), [2, 3], cue),
    step(:reverse, [4], cue),
    step(:scramble("STAR"), [5], cue),
  ]

  solution = Solution { answer: "STAR", steps }
  expect hints(solution, 7).map(hint => copy hint.cue) == List.filled(7, Text(shown))
  expect of_solution(solution).all(line => line.cue == cue)
}

test "each of a word's letters reaches the answer" (seed: u32) {
  lines = of_solution(Solution { answer: "ABRACADABRA", steps: random_recipe("ABRACADABRA", seed) })
  last = lines[lines.size - 1]
  for number, source in lines.filter(line => line.kind is :word) {
    var reached = List<u8>()
    for at, origin in last.origins {
      if origin == number { reached.push(last.letters[at]) }
    }

    expect reached.sorted() == source.letters.bytes.sorted()
  }
}
