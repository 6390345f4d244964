import ./helpers { group }

test "the largest group is chosen, however much its reply gives away" {
  expect choose_group([group(0, 0, 4), group(3, 0, 5), group(0, 1, 2)]) == group(3, 0, 5)
}

test "a tie goes to the fewest exact pegs, and then the fewest misplaced" {
  expect choose_group([group(1, 0, 7), group(0, 3, 7), group(0, 2, 7)]) == group(0, 2, 7)
}
