import ./test/plain

// These have a part of a batch, whole batches, a last batch that's short, and heads of one peg and
// of several.
const boards: List<(Int, Int)> = [
  (1, 1),
  (32, 1),
  (1, 256),
  (3, 4),
  (4, 6),
  (4, 8),
  (3, 23),
  (11, 2),
  (8, 3),
]

fn SecretSet.list(self) -> List<List<Color>> {
  var secrets = List<List<Color>>()
  @each(secret => secrets.push(copy secret))
  secrets
}

test "a full set has every code once, in dictionary order" {
  (pegs, colors) = boards[each(0..boards.size)]
  set = SecretSet.all(Board.new(pegs, colors))
  codes = plain.all_codes(pegs, colors)
  expect set.size == codes.size
  expect set.list() == codes
  for index, code in codes { expect set.at(index) == code }
}

test "a million secrets take 16,000 blocks" {
  set = SecretSet.all(Board.new(6, 10))
  expect set.size == 1_000_000 and set.blocks.size == 16_000
  expect set.at(314_159) == [3, 1, 4, 1, 5, 9]
}
