import random

import ./board { Board }
import ./helpers { codes_by_bundle }
import ./packing { Packing }
import ./test/guesses { any_code }
import ./test/plain

test "a head and a tail match as many pegs as the plain version says" (seed: u64) {
  var rng = random.new(seed)
  boards = [(2, 256), (3, 30), (4, 256), (6, 10), (6, 12), (9, 11), (17, 2)]
  (pegs, colors) = boards[rng.below(boards.size)]
  packing = Packing.new(Board.new(pegs, colors))
  head_pegs = pegs.ceil_div(2)
  (heads, tails) = (Half.new(head_pegs, colors), Half.new(pegs / 2, colors))
  head_codes = codes_by_bundle(heads, packing, heads.all())
  tail_codes = codes_by_bundle(tails, packing, tails.all())
  guess = any_code(pegs, colors, edit rng)
  matches = Matches.new(heads, tails, guess)

  for _ in 0..200 {
    (head, tail) = (rng.below(heads.rows * lanes), rng.below(tails.rows * lanes))
    head_code = rng.choice(head_codes[head]) else continue
    tail_code = rng.choice(tail_codes[tail]) else continue
    var secret = copy guess
    packing.unpack(packing.shift(head_code, tails.pegs) | tail_code, edit secret)

    (exact, misplaced) = plain.score(secret, guess)
    rest = matches.rest_of[head]
    row = tail / lanes
    for by_tail, mask in matches.tails(row / batch_rows, rest) {
      is_set = (mask[row % batch_rows] >> (tail % lanes)) & 1 == 1
      expect is_set == (Int(matches.by_head[rest]) + by_tail == exact + misplaced)
    }
  }
}

test "the guess with the most rests can be scored, on every board" {
  set_time_limit(120s)
  for colors in 1..=256 {
    var pegs = 2
    while pegs < 32 and colors.pow(pegs + 1) <= 1 << 32 { pegs += 1 }

    // Using the colors evenly makes the most rests.
    guess = List.filled_by(pegs, peg => Color(peg % colors))
    (heads, tails) = (Half.new(pegs.ceil_div(2), colors), Half.new(pegs / 2, colors))
    expect Matches.new(heads, tails, guess).by_head.size <= 768
  }
}
