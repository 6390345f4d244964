import random

import ./helpers { any_draw }
import ./test/guesses { Palette }
import ./test/plain
import ./test/reading { visited }

// Some of these start as a roster, and others as a grid that lasts for one guess or for several.
const boards: List<(Int, Int)> = [
  (1, 1),
  (32, 1),
  (1, 256),
  (3, 4),
  (4, 6),
  (4, 8),
  (3, 23),
  (11, 2),
  (8, 3),
  (2, 70),
  (5, 7),
]

fn SecretSet.list(self) -> List<List<Color>> { visited(visit => @each(visit)) }

test "a full set has every code once, in dictionary order" {
  (pegs, colors) = boards[each(0..boards.size)]
  set = SecretSet.all(Board.new(pegs, colors))
  codes = plain.all_codes(pegs, colors)
  expect set.size() == codes.size
  expect set.list() == codes
  for index, code in codes { expect set.at(index) == code }
}

test "a million secrets become a grid, and later a roster" {
  var set = SecretSet.all(Board.new(6, 10))
  expect set.size() == 1_000_000 and set.at(314_159) == [3, 1, 4, 1, 5, 9]

  _ = set.narrow([0, 0, 1, 2, 3, 4], :largest, policy.choose_by)
  expect set is :grid(_) and set.size() == 208_945
  while set.size() > 100 {
    _ = set.narrow(set.at(set.size() / 3), :largest, policy.choose_by)
  }

  expect set is :roster(_)
}

// Checks the size and the members of every group, and not only the one that a host would choose.
fn expect_plain_groups(set: SecretSet, guess: [Color]) {
  expected = plain.groups(set.list(), guess)
  split = set.split(guess)
  for (exact, misplaced), members in expected {
    var kept = copy set
    chosen = Group { reply: Reply { exact, misplaced }, size: members.size }
    answer = kept.narrow(guess, any_draw, (groups, _, _) => {
      expect groups.size == expected.size and groups.has(chosen) and groups == split
      chosen
    })

    expect answer == chosen.reply and kept.list() == members and kept.size() == members.size
  }
}

test "every guess splits a small set as the plain version does" {
  set = SecretSet.all(Board.new(4, 4))
  for guess in plain.all_codes(4, 4) { expect_plain_groups(set, guess) }
}

test "any guess splits any set as the plain version does" (seed: u64) {
  var rng = random.new(seed)
  (pegs, colors) = boards[rng.below(boards.size)]
  var set = SecretSet.all(Board.new(pegs, colors))
  for _ in 0..3 {
    guess = Palette.new(most: pegs, colors, edit rng).code(pegs, edit rng)
    expect_plain_groups(set, guess)

    var host = plain.Host { secrets: set.list() }, dodged = copy set
    answer = dodged.narrow(guess, :largest, policy.choose_by)
    expect (answer.exact, answer.misplaced) == host.guess(guess) and dodged.list() == host.secrets

    _ = set.narrow(guess, any_draw, (groups, _, _) => groups[rng.below(groups.size)])
    for index, secret in set.list() { expect set.at(index) == secret }
  }
}
