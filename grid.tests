import random

import ./helpers { any_draw }
import ./test/guesses { Palette }
import ./test/plain
import ./test/reading { visited }

// These have halves of one, two and three pegs and of more, alike and unlike.
const boards: List<(Int, Int)> = [(2, 2), (2, 40), (3, 4), (3, 12), (4, 6), (5, 4), (7, 3), (11, 2)]

// Checks the groups against the plain version's, and chooses the one with this reply.
fn choose_checked(
  groups: [Group],
  expected: Map<plain.Reply, List<List<Color>>>,
  chosen: plain.Reply,
) -> Group {
  expect groups.size == expected.size
  for group in groups {
    expect expected[(group.reply.exact, group.reply.misplaced)].size == group.size
  }

  Group { reply: Reply { exact: chosen.0, misplaced: chosen.1 }, size: expected[chosen].size }
}

test "any guesses split a grid as the plain version does, whichever groups are kept" (seed: u64) {
  var rng = random.new(seed)
  (pegs, colors) = boards[rng.below(boards.size)]
  var secrets = plain.all_codes(pegs, colors), grid: Grid? = none
  for _ in 0..4 {
    guess = Palette.new(most: pegs, colors, edit rng).code(pegs, edit rng)
    expected = plain.groups(secrets, guess)
    chosen = plain.score(secrets[rng.below(secrets.size)], guess)
    if edit grid is some(opened) {
      _ = opened.narrow(guess, any_draw, (groups, _, _) => choose_checked(groups, expected, chosen))
    } else {
      board = Board.new(pegs, colors)
      grid = Grid.open(
        board,
        guess,
        any_draw,
        (groups, _, _) => choose_checked(groups, expected, chosen),
      ).0
    }

    secrets = expected[chosen]
    narrowed = grid else panic("the first guess opens it")
    expect narrowed.size == secrets.size and visited(visit => narrowed.each(visit)) == secrets
    expect narrowed.list().sorted() == secrets.map(secret => narrowed.packing.pack(secret))
    for index, secret in secrets { expect narrowed.at(index) == secret }
  }
}
