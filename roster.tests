import random

import ./test/guesses { Palette }
import ./test/plain

test "any guess splits any roster as the plain version does" (seed: u64) {
  var rng = random.new(seed)
  boards = [(1, 1), (1, 256), (4, 256), (6, 10), (9, 11), (20, 3), (32, 1), (32, 2)]
  (pegs, colors) = boards[rng.below(boards.size)]
  packing = Packing.new(Board.new(pegs, colors))

  palette = Palette.new(most: 6, colors, edit rng)
  codes = List.filled_by(rng.between(2, 40), _ => palette.code(pegs, edit rng))
  (guess, secrets) = (codes[0], Set.of(codes[1..]).keys())
  expected = plain.groups(secrets.sorted(), guess)
  for (exact, misplaced), members in expected {
    var roster = Roster.new(packing, secrets.map(secret => packing.pack(secret)))
    chosen = Group { reply: Reply { exact, misplaced }, size: members.size }
    _ = roster.narrow(guess, :largest, (groups, _, _) => {
      expect groups.size == expected.size and groups.has(chosen)
      chosen
    })

    expect roster.secrets() == members.map(secret => packing.pack(secret))
  }
}
