import ./samples { each_extension, each_separator }

test "whole words are found before parts of words" {
  expect find_best_match("Singer in bar", "in")?.start == 7
  expect find_best_match("Singer at bar", "in")?.start == 1
  expect find_best_match("Singer at bar", "pub") is none
}

test "a dash or a curly quote ends a word, and a digit doesn't" {
  expect find_best_match(each("Singer—in bar", "Singer…in bar"), "in")?.start == 9
  expect find_best_match("Singer ‘in’ bar", "in")?.start == 10
  expect find_best_match("10 or 1", "1")?.start == 6
}

test "a cue is found where it stands alone, whatever is on each side of it" {
  (before, after, more) = (each_separator(), each_separator(), each_extension())
  start = "{more}in in{more}{before}"
  expect find_best_match("{start}in{after}bar", "in")?.start == start.size
}
