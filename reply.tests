import ./test/plain

test score {
  [0, 1, 2, 3], [0, 1, 2, 3]     => Reply { exact: 4, misplaced: 0 }
  [0, 1, 2, 3], [3, 2, 1, 0]     => Reply { exact: 0, misplaced: 4 }
  [0, 1, 2, 3], [4, 4, 5, 5]     => Reply { exact: 0, misplaced: 0 }

  // A peg of the secret answers for only one peg of the guess, and an exact match comes first.
  [0, 1, 2, 3], [1, 1, 1, 1]     => Reply { exact: 1, misplaced: 0 }
  [1, 1, 1, 1], [0, 1, 2, 3]     => Reply { exact: 1, misplaced: 0 }
  [0, 0, 1, 1], [1, 1, 1, 0]     => Reply { exact: 1, misplaced: 2 }
  [0, 2, 2, 255], [255, 0, 0, 2] => Reply { exact: 0, misplaced: 3 }
}

fn group(exact: Size, misplaced: Size, size: Size) -> Group {
  Group { reply: Reply { exact, misplaced }, size }
}

test "the largest group is chosen, however much its reply gives away" {
  expect choose_group([group(0, 0, 4), group(3, 0, 5), group(0, 1, 2)]) == group(3, 0, 5)
}

test "a tie goes to the fewest exact pegs, and then the fewest misplaced" {
  expect choose_group([group(1, 0, 7), group(0, 3, 7), group(0, 2, 7)]) == group(0, 2, 7)
}

test "every pair of small codes is scored as the plain host scores it" {
  codes = plain.all_codes(4, 4)
  for secret in codes {
    for guess in codes {
      reply = score(secret, guess)
      expect (reply.exact, reply.misplaced) == plain.score(secret, guess)
    }
  }
}

test "a count can stop once no other group could be chosen" {
  var tally = Tally.new(4)
  tally.add(exact: 1, matched: 2, secrets: 10)
  tally.add(exact: 2, matched: 2, secrets: 4)

  // Six more secrets could only make a tie, which goes to fewer exact pegs. Seven could win.
  expect tally.is_decided(below: 2, total: 20)
  expect not tally.is_decided(below: 2, total: 21)
  expect not tally.is_decided(below: 1, total: 14)
  expect tally.groups(below: 2) == [group(1, 1, 10)]
}

test "codes longer than any board's are scored as the plain host scores them" {
  pegs = each(253, 254, 255, 256, 600)
  (secret, guess) = (List.filled(pegs, Color(7)), List.filled_by(pegs, peg => Color(7 + peg % 2)))
  reply = score(secret + [8, 9], guess + [7, 8])
  expect (reply.exact, reply.misplaced) == plain.score(secret + [8, 9], guess + [7, 8])
  expect score(secret, secret) == Reply { exact: pegs, misplaced: 0 }
}
