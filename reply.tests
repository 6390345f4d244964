import ./test/plain

test reply_to {
  [0, 1, 2, 3], [0, 1, 2, 3]     => Reply { exact: 4, misplaced: 0 }
  [0, 1, 2, 3], [3, 2, 1, 0]     => Reply { exact: 0, misplaced: 4 }
  [0, 1, 2, 3], [4, 4, 5, 5]     => Reply { exact: 0, misplaced: 0 }

  // A peg of the secret answers for only one peg of the guess, and an exact match comes first.
  [0, 1, 2, 3], [1, 1, 1, 1]     => Reply { exact: 1, misplaced: 0 }
  [1, 1, 1, 1], [0, 1, 2, 3]     => Reply { exact: 1, misplaced: 0 }
  [0, 0, 1, 1], [1, 1, 1, 0]     => Reply { exact: 1, misplaced: 2 }
  [0, 2, 2, 255], [255, 0, 0, 2] => Reply { exact: 0, misplaced: 3 }
}

test "every pair of small codes is scored as the plain host scores it" {
  codes = plain.all_codes(4, 4)
  for secret in codes {
    for guess in codes {
      reply = reply_to(secret, guess)
      expect (reply.exact, reply.misplaced) == plain.score(secret, guess)
    }
  }
}

test "codes longer than any board's are scored as the plain host scores them" {
  pegs = each(253, 254, 255, 256, 600)
  (secret, guess) = (List.filled(pegs, Color(7)), List.filled_by(pegs, peg => Color(7 + peg % 2)))
  reply = reply_to(secret + [8, 9], guess + [7, 8])
  expect (reply.exact, reply.misplaced) == plain.score(secret + [8, 9], guess + [7, 8])
  expect reply_to(secret, secret) == Reply { exact: pegs, misplaced: 0 }
}
