import ./entries { planet }
import ./recipes { random_recipe, step, word }

test "each letter remembers its word, through every kind of step" {
  steps: List<Step> = [
    word("AB"),
    word("CAD"),
    step(:insert(2), [0, 1]),
    step(:reverse, [2]),
    word("E"),
    step(:join, [4, 3]),
    step(:scramble("AABCDE"), [5]),
  ]

  lines = of_solution(Solution { answer: "AABCDE", steps })
  expect lines[2..].map(line => (copy line.letters, line.origins.map(it => "{it}").join(""))) == [
    ("CAABD", "11001"),
    ("DBAAC", "10011"),
    ("E", "2"),
    ("EDBAAC", "210011"),
    ("AABCDE", "010112"),
  ]
}

test "hints are the first steps, and the last is left blank" {
  solution = entries.vet(planet()).solution
  expect hints(solution, 0).is_empty()
  expect hints(solution, 2).map(hint => copy hint.letters) == ["PET", "LAN"]
  expect hints(solution, 3)[2]
    == Line { kind: :insert, inputs: [1, 0], cue: "swallows", size: 6, letters: "", origins: [] }
}

test "an earlier step that spells the answer is left blank too" {
  palindrome = Solution { answer: "RACE CAR", steps: [word("RACECAR"), step(:reverse, [0])] }
  expect hints(palindrome, 2).map(hint => copy hint.letters) == ["", ""]
}

test "each of a word's letters reaches the answer" (seed: u32) {
  lines = of_solution(Solution { answer: "ABRACADABRA", steps: random_recipe("ABRACADABRA", seed) })
  last = lines[lines.size - 1]
  for number, source in lines.filter(line => line.kind is :word) {
    var reached = List<u8>()
    for at, origin in last.origins {
      if origin == number { reached.push(last.letters[at]) }
    }

    expect reached.sorted() == source.letters.bytes.sorted()
  }
}
