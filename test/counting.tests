import random

import ./guesses { any_code }

test "counting by halves gives the sizes of the plain host's groups" (seed: u64) {
  var rng = random.new(seed)
  (pegs, colors) = (rng.between(1, 5), rng.between(1, 5))
  var host = plain.Host.new(pegs, colors), turns = List<Turn>()
  for _ in 0..4 {
    guess = any_code(pegs, colors, edit rng)
    expected = plain.groups(host.secrets, guess).map((reply, group) => (reply, group.size))
    expect group_sizes(colors, turns, guess) == Map.of_pairs(expected)
    turns.push(Turn { guess, reply: host.guess(guess) })
  }
}
