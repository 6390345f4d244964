import random

import ./board { Board }
import ./packing { Packing }
import ./test/plain

test "a head and a tail match as many pegs as the plain version says" (seed: u64) {
  var rng = random.new(seed)
  boards = [(2, 256), (3, 30), (4, 256), (6, 10), (6, 12), (9, 11), (17, 2)]
  (pegs, colors) = boards[rng.below(boards.size)]
  packing = Packing.new(Board.new(pegs, colors))
  head_pegs = pegs.ceil_div(2)
  (heads, tails) = (Half.new(0, head_pegs, colors), Half.new(head_pegs, pegs / 2, colors))
  (all_heads, all_tails) = (heads.all(), tails.all())
  guess = List.filled_by(pegs, _ => Color(rng.below(colors)))
  matches = Matches.new(heads, tails, guess)

  for _ in 0..200 {
    (head, tail) = (rng.below(heads.rows * lanes), rng.below(tails.rows * lanes))
    var head_codes = List<u64>(), tail_codes = List<u64>(), secret = copy guess
    heads.push_codes(packing, head, all_heads[head / lanes][head % lanes], edit head_codes)
    tails.push_codes(packing, tail, all_tails[tail / lanes][tail % lanes], edit tail_codes)
    head_code = rng.choice(head_codes) else continue
    tail_code = rng.choice(tail_codes) else continue
    packing.unpack(head_code | tail_code, edit secret)

    (exact, misplaced) = plain.score(secret, guess)
    rest = matches.rest_of[head]
    row = tail / lanes
    for by_tail, mask in matches.tails(row / batch_rows, rest) {
      is_set = (mask[row % batch_rows] >> (tail % lanes)) & 1 == 1
      expect is_set == (Int(matches.by_head[rest]) + by_tail == exact + misplaced)
    }
  }
}
