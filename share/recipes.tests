import ./samples { random_recipe, step, word }

fn fault_in(steps: [Step], answer: Str) -> (Int, Problem)? {
  _ = check(steps, answer.bytes) catch fault { return (Int(fault.step), fault.problem) }
  none
}

test "each kind of wordplay makes its answer" {
  expect is_sound([word("CAR"), word("PET"), step(:join, [0, 1])], "CARPET")
  expect is_sound([word("CAR"), word("PET"), step(:join, [1, 0])], "PETCAR")
  expect is_sound([word("CARTHORSE"), step(:scramble("ORCHESTRA"), [0])], "ORCHESTRA")
  expect is_sound([word("STRESSED"), step(:reverse, [0])], "DESSERTS")
  expect is_sound([word("LEVEL"), step(:reverse, [0])], "LEVEL")
  expect is_sound([word("LAN"), word("PET"), step(:insert(1), [0, 1])], "PLANET")
}

test "the same letters in another order, or nearly the same, aren't the answer" {
  steps = [word("CAR"), word("PET"), step(:join, [0, 1])]
  answer = each("PETCAR", "CARPETS", "CARPE", "CARPAT", "")
  expect fault_in(steps, answer) == (2, :not_the_answer("CARPET".bytes))
}

test "a scramble keeps each letter as many times as it had it, and moves some" {
  into: Letters = each("ALOF", "ALOOFS", "ALLOF")
  expect fault_in([word("LOOFA"), step(:scramble(into), [0])], into)
    is some((1, :other_letters(_, _)))
  expect fault_in([word("CAT"), step(:scramble("CAT"), [0])], "CAT") == (1, :not_scrambled)
}

test "one word goes inside another, and not at either end" {
  steps = [word("A"), word("CT"), step(:insert(each(-1, 0, 2, 3, Int.max_value())), [0, 1])]
  expect fault_in(steps, "CAT") == (2, :not_inside("CT".bytes))
}

// The last step's piece, or none if the steps don't work.
fn made_by(steps: [Step]) -> Text? {
  bench = work_out(steps) catch _ { return none }
  bench.pieces.last()?.utf8_lossy()
}

test "a trim removes the first, last, outer or middle letters" {
  expect Part.all.map(part => made_by([word("BEAST"), step(:trim(part), [0])]) else "")
    == ["EAST", "BEAS", "EAS", "BEST"]
  expect made_by([word("PLANET"), step(:trim(:middle), [0])]) == "PLET"
  expect made_by([word("AT"), step(:trim(:last), [0])]) == "A"
}

test "a trim has to leave a letter" {
  expect fault_in([word("AT"), step(:trim(each(Part.outer, Part.middle)), [0])], "A")
    == (1, :no_letters)
  for part in Part.all {
    expect fault_in([word("A"), step(:trim(part), [0])], "A") == (1, :no_letters)
  }
}

fn taken_out(run: Letters, whole: Letters, after: Int) -> List<Step> {
  [word(whole), word(run), step(:take_out(after), [1, 0])]
}

test "a take-out removes an unbroken run, at any place where it appears" {
  expect is_sound(taken_out("LAN", "PLANET", 1), "PET")
  expect [-1, 0, 1, 2, 3, 4, Int.max_value()].map(
    after => made_by(taken_out("ANA", "BANANA", after)) else ""
  ) == ["", "", "BNA", "", "BAN", "", ""]
  expect made_by(taken_out("PLAN", "PLANET", 0)) == "ET"
  expect fault_in(taken_out("PAN", "PLANET", 0), "LET") is some((2, :not_a_run(_, _)))
  expect fault_in(taken_out("PLANET", "PLANET", 0), "PET") == (2, :no_letters)
}

test "a take-out uses up both of its pieces" {
  input = each(0, 1)
  expect fault_in(taken_out("LAN", "PLANET", 1) + [step(:join, [2, input])], "PETLAN")
    == (3, :used_twice(input))
}

test "each piece is used exactly once" {
  expect fault_in([word("TU"), step(:join, [0, 0])], "TUTU") == (1, :used_twice(0))
  expect fault_in([word("TU"), step(:reverse, [0]), step(:join, [0, 1])], "TUUT")
    == (2, :used_twice(0))
  expect fault_in([word("X"), word("RATS"), step(:reverse, [1])], "STAR") == (0, :left_over)
}

test "a step uses only earlier pieces, and as many as it needs" {
  expect fault_in([word("RATS"), step(:reverse, [each(-1, 1, 2)])], "STAR") == (1, :no_such_piece)
  move: Move = each(:join, :insert(1), :word("RATS"))
  expect fault_in([word("RATS"), step(move, [0])], "RATS") == (1, :wrong_input_count)
}

test "a bare word isn't wordplay" {
  expect fault_in([], "") == (0, :no_wordplay)
  expect fault_in([word("STAR")], "STAR") == (0, :no_wordplay)
}

test "any sound recipe is accepted, and is refused if one letter of the answer changes" (
  seed: u32,
) {
  answer = each("AA", "BANANA", "CRUCIVERBALIST")
  steps = random_recipe(answer, seed)
  expect is_sound(steps, answer)

  var other = answer.bytes.list()
  other[seed % other.size] = 'Z'
  expect not is_sound(steps, other)
}
