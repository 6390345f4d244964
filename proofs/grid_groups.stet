// Why the passes of the census add up to the groups of a grid's secrets.

part of grid

spec fn Grid.exact_in_head(self, secret: [Color], guess: [Color]) -> Int {
  exact_pegs(secret.first_items(@heads.pegs), guess.first_items(@heads.pegs))
}

// Whether a secret was taken by an earlier pass, or by this one in one of the first few parts.
spec fn Grid.is_tallied(self, secret: [Color], guess: [Color], low: Int, parts: Int) -> Bool {
  in_head = @exact_in_head(secret, guess)
  if in_head < low { return @has(secret) }
  in_head < low + 2
    and @is_paired_code(secret)
    and parts_with(@parts.first_items(max(parts, 0)), @heads, @tails, secret) > 0
}

spec fn Grid.tallied(self, guess: [Color], low: Int, parts: Int, exact: Int, matched: Int) -> Int {
  @all_codes().count(
    secret => @is_tallied(secret, guess, low, parts)
      and gives(secret, guess, exact, matched - exact)
  )
}

spec fn Grid.has_tallied(self, tally: Tally, guess: [Color], low: Int, parts: Int) -> Bool {
  tally.pegs == @packing.pegs and every exact in 0..=tally.pegs {
    every matched in 0..=tally.pegs {
      tally.at(exact, matched) == @tallied(guess, low, parts, exact, matched)
    }
  }
}

proof fn nothing_tallied(grid: Grid, tally: Tally, guess: [Color]) {
  require tally.pegs == grid.packing.pegs
  require every exact in 0..=tally.pegs {
    every matched in 0..=tally.pegs { tally.at(exact, matched) == 0 }
  }

  claim grid.has_tallied(tally, guess, 0, 0)

  prove every secret in grid.all_codes() { not grid.is_tallied(secret, guess, 0, 0) }
}

// No head is in two parts, so no secret is.
proof fn in_one_part(grid: Grid, secret: [Color]) {
  require is_code(secret, grid.packing.pegs, grid.packing.colors)

  claim parts_with(grid.parts, grid.heads, grid.tails, secret) <= 1

  head = secret[..grid.heads.pegs]
  halves_have_places(grid, secret)
  prove parts_with(grid.parts, grid.heads, grid.tails, secret)
    <= parts_with_head(grid.parts, grid.heads.bundle_of(head), order_of(head))
}

proof fn part_is_tallied(grid: Grid, pass: Pass, tally: Tally, at: Int) {
  spec guess = pass.scores.matches.guess

  require pass.scores.is_for(grid.heads, grid.tails), 0 <= at < grid.parts.size
  require pass.heads == grid.parts[at].heads,
    pass.tails == grid.parts[at].tails,
    pass.pairs == grid.pairs
  require grid.has_tallied(pass.before, guess, pass.low, at), pass.ends_with(tally)

  claim grid.has_tallied(tally, guess, pass.low, at + 1)

  codes.all_codes_has_each(grid.packing.pegs, grid.packing.colors)
  prove every secret in grid.all_codes() {
    Int(grid.is_tallied(secret, guess, pass.low, at + 1))
      == Int(grid.is_tallied(secret, guess, pass.low, at)) + Int(pass.has(secret))
  } by {
    in_one_part(grid, secret)
    prove parts_with(grid.parts[..at + 1], grid.heads, grid.tails, secret)
      <= parts_with(grid.parts, grid.heads, grid.tails, secret)
  }

  prove every exact in 0..=tally.pegs {
    every matched in 0..=tally.pegs {
      grid.tallied(guess, pass.low, at + 1, exact, matched)
        == grid.tallied(guess, pass.low, at, exact, matched) + pass.group_size(exact, matched)
    }
  } by {
    sums.count_of_either(
      grid.all_codes(),
      secret => grid.is_tallied(secret, guess, pass.low, at)
        and gives(secret, guess, exact, matched - exact),
      secret => pass.has(secret) and gives(secret, guess, exact, matched - exact),
      secret => grid.is_tallied(secret, guess, pass.low, at + 1)
        and gives(secret, guess, exact, matched - exact),
    )
  }
}

// A secret with few exact pegs has few in its head, so its group is complete.
proof fn pass_is_tallied(grid: Grid, tally: Tally, guess: [Color], low: Int) {
  require guess.size == grid.packing.pegs, grid.has_tallied(tally, guess, low, grid.parts.size)

  claim grid.has_tallied(tally, guess, low + 2, 0)
  claim tally.is_complete_below(low + 2, grid.members(), guess)
  claim if low + 2 > grid.heads.pegs {
    tally.is_complete_below(guess.size + 1, grid.members(), guess)
  }

  codes.all_codes_has_each(grid.packing.pegs, grid.packing.colors)
  prove every secret in grid.all_codes() {
    grid.is_tallied(secret, guess, low, grid.parts.size)
        == grid.is_tallied(secret, guess, low + 2, 0)
      and grid.is_tallied(secret, guess, low + 2, 0)
        == (grid.has(secret) and grid.exact_in_head(secret, guess) < low + 2)
      and grid.exact_in_head(secret, guess) <= min(exact_pegs(secret, guess), grid.heads.pegs)
  } by {
    exact_of_halves(grid, secret, guess)
  }

  prove every exact in 0..=tally.pegs {
    every matched in 0..=tally.pegs {
      size = group_size(grid.members(), guess, exact, matched - exact)
      tally.at(exact, matched) == grid.tallied(guess, low + 2, 0, exact, matched)
        and if min(exact, grid.heads.pegs) < low + 2 {
          tally.at(exact, matched) == size
        } else {
          tally.at(exact, matched) <= size
        }
    }
  } by {
    prove group_size(grid.members(), guess, exact, matched - exact) == grid.all_codes()
      .count(secret => grid.has(secret) and gives(secret, guess, exact, matched - exact))
    prove tally.at(exact, matched) == grid.tallied(guess, low + 2, 0, exact, matched)
  }
}

proof fn tally_is_small(grid: Grid, tally: Tally, guess: [Color], low: Int, parts: Int) {
  require grid.has_tallied(tally, guess, low, parts)

  claim tally.is_within(board.max_secrets)
}
