import ../../share/samples { planet, with_words }

test "a step isn't offered without enough loose pieces" {
  expect next_step(with_words("", []), each(:join, :scramble, :reverse, :insert)) is none
  expect next_step(planet(), each(:join, :insert)) is none
  expect next_step(planet(), :reverse) == StepEntry { id: 4, kind: :reverse, inputs: [3] }
}

test "a new step is filled in from the answer" {
  expect next_step(with_words("notable", ["no", "tab", "le"]), :join)?.inputs == [1, 2, 3]
  expect next_step(with_words("orchestra", ["cart horse"]), :scramble)?.letters == "ORCHESTRA"
  expect next_step(with_words("orchestras", ["cart horse"]), :scramble)?.letters == ""
  expect next_step(with_words("coward", ["war", "cod"]), :insert)
    == StepEntry { id: 3, kind: :insert, inputs: [1, 2], after: 2 }
}
