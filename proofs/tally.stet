// Why a full tally lists every group, and one that stops early still has the group to choose.

part of tally

pub proof fn full_tally_is_split(
  tally: Tally,
  below: Int,
  groups: [Group],
  secrets: [List<Color>],
  guess: [Color],
) {
  require below > tally.pegs, tally.is_complete_below(below, secrets, guess)
  require tally.is_listed(below, groups), is_in_order(groups)

  claim is_split(groups, secrets, guess)

  prove every secret in secrets {
    has_reply(
      groups,
      exact_pegs(secret, guess),
      matched_pegs(secret, guess) - exact_pegs(secret, guess),
    )
  } by {
    (exact, matched) = (exact_pegs(secret, guess), matched_pegs(secret, guess))
    rules.exact_within_matched(secret, guess)
    prove tally.at(exact, matched) == group_size(secrets, guess, exact, matched - exact) > 0
  }
}

// A tally that's complete or decided gives the choice that all of the groups would, even in a tie.
pub proof fn decided_tally_leads_to_best(
  tally: Tally,
  below: Int,
  groups: [Group],
  secrets: [List<Color>],
  guess: [Color],
) {
  require secrets.size > 0, tally.is_complete_below(below, secrets, guess)
  require below > tally.pegs or tally.has_lead(below, secrets.size)
  require tally.is_listed(below, groups)

  claim leads_to_best(groups, secrets, guess)

  (first_exact, first_matched) = (exact_pegs(secrets[0], guess), matched_pegs(secrets[0], guess))
  rules.exact_within_matched(secrets[0], guess)
  prove gives(secrets[0], guess, first_exact, first_matched - first_exact)
  later_groups_lose(tally, groups, secrets, guess, below, first_exact, first_matched - first_exact)
  prove every group in groups {
    group.size == group_size(secrets, guess, group.reply.exact, group.reply.misplaced) > 0
  }

  prove every exact in 0..=guess.size {
    every misplaced in 0..=guess.size {
      if group_size(secrets, guess, exact, misplaced) > 0 {
        any group in groups {
          group.size >= group_size(secrets, guess, exact, misplaced)
            and (group.reply.exact < exact
              or group.reply.exact == exact and group.reply.misplaced == misplaced)
        }
      }
    }
  } by {
    later_groups_lose(tally, groups, secrets, guess, below, exact, misplaced)
  }
}

// Where a secret is counted.
spec fn cell_of(secret: [Color], guess: [Color]) -> Int {
  exact_pegs(secret, guess) * (guess.size + 1) + matched_pegs(secret, guess)
}

proof fn cell_is_group(secrets: [List<Color>], guess: [Color], exact: Int, matched: Int) {
  require every secret in secrets { secret.size == guess.size }
  require 0 <= exact <= guess.size, 0 <= matched <= guess.size

  claim secrets.count(secret => cell_of(secret, guess) == exact * (guess.size + 1) + matched)
    == group_size(secrets, guess, exact, matched - exact)

  width = guess.size + 1
  prove every secret in secrets {
    (cell_of(secret, guess) == exact * width + matched)
      == gives(secret, guess, exact, matched - exact)
  } by {
    rules.exact_within_matched(secret, guess)
    sums.table_index(exact, matched, width, width)
    sums.table_index(exact_pegs(secret, guess), matched_pegs(secret, guess), width, width)
  }
}

// A group can't grow by more than the secrets that haven't been counted.
proof fn group_within_uncounted(
  tally: Tally,
  secrets: [List<Color>],
  guess: [Color],
  below: Int,
  exact: Int,
  matched: Int,
) {
  require tally.is_complete_below(below, secrets, guess)
  require 0 <= exact <= tally.pegs, 0 <= matched <= tally.pegs

  claim group_size(secrets, guess, exact, matched - exact)
    <= tally.at(exact, matched) + secrets.size - tally.sizes.sum()

  (width, cells) = (tally.pegs + 1, tally.sizes.size)
  prove every secret in secrets { 0 <= cell_of(secret, guess) < cells } by {
    rules.exact_within_matched(secret, guess)
    sums.table_index(exact_pegs(secret, guess), matched_pegs(secret, guess), width, width)
  }

  sums.count_by_key(secrets, secret => cell_of(secret, guess), cells)
  prove every cell in 0..cells {
    tally.sizes[cell] <= secrets.count(secret => cell_of(secret, guess) == cell)
  } by {
    prove 0 <= cell / width < width and cell == cell / width * width + cell % width
    cell_is_group(secrets, guess, cell / width, cell % width)
    prove tally.at(cell / width, cell % width) == tally.sizes[cell]
  }

  cell_is_group(secrets, guess, exact, matched)
  sums.table_index(exact, matched, width, width)
  sums.gap_within_sum(
    tally.sizes,
    cell => secrets.count(secret => cell_of(secret, guess) == cell),
    exact * width + matched,
  )
}

// No group with `below` exact pegs or more is larger than the largest of those listed.
proof fn later_groups_lose(
  tally: Tally,
  groups: [Group],
  secrets: [List<Color>],
  guess: [Color],
  below: Int,
  exact: Int,
  misplaced: Int,
) {
  require tally.is_complete_below(below, secrets, guess), tally.is_listed(below, groups)
  require below > tally.pegs or tally.has_lead(below, secrets.size)
  require exact >= 0, misplaced >= 0, group_size(secrets, guess, exact, misplaced) > 0

  claim any group in groups {
    group.size >= group_size(secrets, guess, exact, misplaced)
      and (group.reply.exact < exact
        or group.reply.exact == exact and group.reply.misplaced == misplaced)
  }

  rules.group_is_possible(secrets, guess, exact, misplaced)
  prove tally.at(exact, exact + misplaced) <= group_size(secrets, guess, exact, misplaced)
  if exact >= below {
    group_within_uncounted(tally, secrets, guess, below, exact, exact + misplaced)
    prove every lead in 0..below {
      every matched in 0..=tally.pegs {
        if tally.at(lead, matched) > 0 { matched >= lead }
      }
    } by {
      rules.group_is_possible(secrets, guess, lead, matched - lead)
    }
  } else {
    prove tally.at(exact, exact + misplaced) == group_size(secrets, guess, exact, misplaced)
  }
}

proof fn cells_are_within(tally: Tally, most: Int) {
  require tally.is_within(most)

  claim tally.sizes.size <= 33 * 33 and every size in tally.sizes { size <= most }

  width = tally.pegs + 1
  prove every cell in 0..tally.sizes.size { tally.sizes[cell] <= most } by {
    prove 0 <= cell / width < width and cell == cell / width * width + cell % width
    prove tally.at(cell / width, cell % width) == tally.sizes[cell]
  }
}
