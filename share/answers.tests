test "case, accents, punctuation and stray spaces are tidied away" {
  expect read_answer("  Crème   brûlée! ") == "CREME BRULEE"
  expect read_answer("-jack-o’ - lantern-") == "JACK-O-LANTERN"
  expect read_letters("Cat's cradle") == "CATSCRADLE"
}

test "what a grid can't hold is refused, and not dropped" {
  expect read_answer(each("", " - ", "R2D2", "catch 22", "кот", "a&b", "cat🐈")) is none
}

test "an answer has up to fifty letters, however many words they make" {
  expect read_letters("a ".repeat(50)) == "A".repeat(50)
  expect read_answer("a".repeat(51)) is none
}

test "a pattern has none of the answer's letters" (typed: Text) {
  expect letters_of(pattern_of(typed)).is_empty()
}

test "an answer that has been tidied is left alone" (keys: List<u8>) {
  typed = keys.map(key => "abcZ -'".bytes[key % 7]).utf8_lossy()
  answer = read_answer(typed) else return
  expect read_answer(answer) == answer
  expect square_count(pattern_of(answer)) == letters_of(typed.upper_ascii()).size
}
