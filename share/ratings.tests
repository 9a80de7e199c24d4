test "a solve scores by its share of the hints, and by up to three wrong guesses" {
  expect solve_score(1, 2, 0) == 30 and solve_score(1, 6, 0) == 10
  expect solve_score(0, 3, 2) == 20 and solve_score(0, 3, 9) == 30
  expect solve_score(3, 3, 3) == 90
}

test "a rating is the mean, and a half rounds up" {
  expect Tally {}.rating() is none
  expect Tally {}.with_result(100, false).with_result(15, true).rating() == 58
  expect Tally { results: 3, solves: 2, points: 100 }.rating() == 33
}

test "each level begins at its lowest score" {
  expect [0, 19, 20, 39, 40, 60, 79, 80, 100].map(rating => Int(level_of(rating)))
    == [0, 0, 1, 1, 2, 3, 3, 4, 4]
}
