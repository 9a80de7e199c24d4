import ../../share/entries { Solution }
import ../../share/samples { step, word }

fn instructions(lines: [Line]) -> List<Text> { lines.map(line => instruction(line, lines)) }

test "each step is put in words, and a hint's words don't spell the answer" {
  solution = Solution {
    answer: "STARLET",
    steps: [
      word("TEL", "phone"),
      word("RATS"),
      step(:scramble("LET"), [0]),
      step(:reverse, [1], "back"),
      step(:join, [3, 2]),
    ],
  }

  expect instructions(diagrams.of_solution(solution)) == [
    "“phone” gives",
    "Take these letters",
    "Scramble TEL",
    "Reverse RATS (“back”)",
    "Join STAR + LET",
  ]
  expect instructions(diagrams.hints(solution, 5))[4] == "Join steps 4 + 3"

  palindrome = Solution { answer: "LEVEL", steps: [word("LEVEL"), step(:reverse, [0])] }
  expect instructions(diagrams.hints(palindrome, 2))[1] == "Reverse step 1"
}
