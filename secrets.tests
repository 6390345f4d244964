import random

import ./test/plain

// These have a part of a batch, whole batches, a last batch that's short, and heads of one peg and
// of several.
const boards: List<(Int, Int)> = [
  (1, 1),
  (32, 1),
  (1, 256),
  (3, 4),
  (4, 6),
  (4, 8),
  (3, 23),
  (11, 2),
  (8, 3),
]

fn SecretSet.list(self) -> List<List<Color>> {
  var secrets = List<List<Color>>()
  @each(secret => secrets.push(copy secret))
  secrets
}

test "a full set has every code once, in dictionary order" {
  (pegs, colors) = boards[each(0..boards.size)]
  set = SecretSet.all(Board.new(pegs, colors))
  codes = plain.all_codes(pegs, colors)
  expect set.size == codes.size
  expect set.list() == codes
  for index, code in codes { expect set.at(index) == code }
}

test "a million secrets take 16,000 blocks" {
  set = SecretSet.all(Board.new(6, 10))
  expect set.size == 1_000_000 and set.blocks.size == 16_000
  expect set.at(314_159) == [3, 1, 4, 1, 5, 9]
}

// Checks the size and the members of every group, and not only the one that a host would choose.
fn expect_plain_groups(set: SecretSet, guess: [Color]) {
  expected = plain.groups(set.list(), guess)
  scorer = set.scorer_for(guess)
  groups = set.groups(scorer)
  expect groups.size == expected.size

  for group in groups {
    var kept = copy set
    kept.keep(scorer, group.reply)
    expect expected.get((group.reply.exact, group.reply.misplaced)) == kept.list()
    expect kept.size == group.size and kept.size == kept.list().size
  }
}

test "every guess splits a small set as the plain version does" {
  set = SecretSet.all(Board.new(4, 4))
  for guess in plain.all_codes(4, 4) { expect_plain_groups(set, guess) }
}

test "any guess splits any set as the plain version does" (seed: u64) {
  var rng = random.new(seed)
  (pegs, colors) = boards[rng.below(boards.size)]
  var set = SecretSet.all(Board.new(pegs, colors))
  for _ in 0..3 {
    // With only some of the colors, a guess often repeats one.
    palette = List.filled_by(rng.between(1, pegs), _ => Color(rng.below(colors)))
    guess = List.filled_by(pegs, _ => palette[rng.below(palette.size)])
    expect_plain_groups(set, guess)

    scorer = set.scorer_for(guess)
    groups = set.groups(scorer)
    set.keep(scorer, groups[rng.below(groups.size)].reply)
    for index, secret in set.list() { expect set.at(index) == secret }
  }
}
