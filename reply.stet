// What the host can say about a guess, and which of those things it chooses to say.

part proofs/reply, proofs/splits

import ./board { Color, PegCount, max_pegs, max_secrets }
import ./proofs/sums
import ./rules { exact_pegs, gives, group_size, is_best_reply, matched_pegs, pegs_of }

// exact counts the pegs with the right color in the right place. misplaced counts the other pegs
// that would be exact if the guess were put in its best order.
pub data Reply { exact: Size, misplaced: Size }

// Returns the reply that one secret gives to a guess of the same length.
pub fn score(secret: [Color], guess: [Color]) -> Reply {
  require secret.size == guess.size

  claim gives(secret, guess, result.exact, result.misplaced)
  claim (result.exact == guess.size) == (secret == guess)
  claim never panics

  var exact = 0
  for peg, color in secret {
    invariant exact == range_list(0, peg).count(each => secret[each] == guess[each])

    exact += Int(color == guess[peg])
  }

  proof rules.exact_within_matched(secret, guess)
  matched = if secret.size < 256 { match_short(secret, guess) } else { match_long(secret, guess) }
  Reply { exact, misplaced: matched - exact }
}

// A peg is "matched" if it's exact or misplaced. Each color matches as many pegs as the smaller of
// its count in the guess and its count in the secret.
fn match_long(secret: [Color], guess: [Color]) -> Size {
  claim result == matched_pegs(secret, guess)
  claim never panics

  var counts = [(0, 0); 256]
  for peg, color in secret {
    invariant every each in 0..256 {
      counts[each].0 == pegs_of(secret[..peg], each) and counts[each].1 == 0
    }

    counts[color].0 += 1
  }

  for peg, color in guess {
    invariant every each in 0..256 {
      counts[each].0 == pegs_of(secret, each) and counts[each].1 == pegs_of(guess[..peg], each)
    }

    counts[color].1 += 1
  }

  proof unfold matched_pegs(secret, guess)
  proof rules.matched_within_size(secret, guess)
  prove counts.sum(((in_secret, in_guess)) => min(in_secret, in_guess))
    == matched_pegs(secret, guess)
  counts.sum(((in_secret, in_guess)) => min(in_secret, in_guess))
}

// The same where a count fits in a byte. That table is much quicker to clear.
inline fn match_short(secret: [Color], guess: [Color]) -> Size {
  proved require secret.size < 256

  claim result == matched_pegs(secret, guess)
  claim never panics

  var unmatched = [u8(0); 256], matched = 0
  for peg, color in secret {
    invariant every each in 0..256 { unmatched[each] == pegs_of(secret[..peg], each) }

    unmatched[color] += 1
  }

  proof rules.matched_within_size(guess[..0], secret)
  for peg, color in guess {
    invariant 0 <= matched <= peg and matched == matched_pegs(guess[..peg], secret)
    invariant every each in 0..256 {
      unmatched[each] == max(pegs_of(secret, each) - pegs_of(guess[..peg], each), 0)
    }

    proof rules.matched_with_peg(guess[..peg], color, secret)
    prove guess[..peg + 1] == guess[..peg] + [color]
    is_matched = unmatched[color] > 0
    unmatched[color] -= u8(is_matched)
    matched += Int(is_matched)
  }

  proof rules.matched_both_ways(secret, guess)
  matched
}

// The number of secrets that would give one reply.
pub data Group { reply: Reply, size: Size }

// Whether a caller has to see every group, or may be spared some that `choose_group` wouldn't pick.
pub type Needed = every_group | largest_group

// Counts secrets by their exact and matched pegs.
pub type Tally { pub readonly pegs: PegCount, sizes: List<Size> }
  claim @sizes.size == (@pegs + 1) * (@pegs + 1)

pub spec fn Tally.at(self, exact: Int, matched: Int) -> Int {
  @sizes.get(exact * (@pegs + 1) + matched) else 0
}

pub spec fn Tally.is_within(self, most: Int) -> Bool {
  every exact in 0..=@pegs {
    every matched in 0..=@pegs { @at(exact, matched) <= most }
  }
}

// Whether the groups with fewer exact pegs than `below` are counted in full, and the rest in part.
pub spec fn Tally.is_complete_below(
  self,
  below: Int,
  secrets: [List<Color>],
  guess: [Color],
) -> Bool {
  guess.size == @pegs
    and (every secret in secrets { secret.size == @pegs })
    and every exact in 0..=@pegs {
      every matched in 0..=@pegs {
        size = group_size(secrets, guess, exact, matched - exact)
        if exact < below { @at(exact, matched) == size } else { @at(exact, matched) <= size }
      }
    }
}

pub fn Tally.new(pegs: PegCount) -> Tally {
  claim result.pegs == pegs
  claim every exact in 0..=pegs {
    every matched in 0..=pegs { result.at(exact, matched) == 0 }
  }

  Tally { pegs, sizes: List.filled((pegs + 1) * (pegs + 1), 0) }
}

internal inline fn Tally.add(edit self, exact: Size, matched: Size, secrets: Size) {
  proved require exact <= @pegs and matched <= @pegs
  proved require @at(exact, matched) + secrets < 1 << 56

  claim @pegs == old @pegs
  claim every row in 0..=@pegs {
    every column in 0..=@pegs {
      @at(row, column)
        == (old self).at(row, column) + if row == exact and column == matched { secrets } else { 0 }
    }
  }

  claim never panics

  prove every row in 0..=@pegs {
    every column in 0..=@pegs {
      if row * (@pegs + 1) + column == exact * (@pegs + 1) + matched { row == exact }
    }
  } by {
    scaling_keeps_order(row, exact, @pegs + 1)
  }

  proof sums.table_index(exact, matched, @pegs + 1, @pegs + 1)
  @sizes[exact * (@pegs + 1) + matched] += secrets
}

// Whether a group with fewer exact pegs than `below` is as large as any other could become.
pub spec fn Tally.has_lead(self, below: Int, total: Int) -> Bool {
  any lead_exact in 0..min(below, @pegs + 1) {
    any lead_matched in 0..=@pegs {
      every exact in below..=@pegs {
        every matched in 0..=@pegs {
          @at(exact, matched) + total - @sizes.sum() <= @at(lead_exact, lead_matched)
        }
      }
    }
  }
}

// Says whether the rest of a count can be skipped, because `choose_group` would pick a group with
// fewer exact pegs than `below` wherever the other secrets fell. Those groups have to be complete.
internal fn Tally.is_decided(self, below: Size, total: Size) -> Bool {
  proved require @is_within(max_secrets) and below <= 2 * max_pegs

  claim if result and below > 0 { @has_lead(below, total) }
  claim never panics

  proof cells_are_within(self, max_secrets)
  complete = @sizes.first_items(below * (@pegs + 1))
  rival = @sizes[complete.size..].max() else 0
  proof if below > 0 {
    width = @pegs + 1
    lead = complete.find_where(size => size == (complete.max() else 0)) else 0
    prove complete.size == min(below, width) * width
    prove 0 <= lead / width < min(below, width) and lead == lead / width * width + lead % width
    prove @at(lead / width, lead % width) == (complete.max() else 0)
    prove every exact in below..=@pegs {
      every matched in 0..=@pegs { @at(exact, matched) <= rival }
    } by {
      sums.table_index(exact, matched, width, width)
      prove exact * width + matched >= complete.size
      prove @sizes[complete.size..][exact * width + matched - complete.size] == @at(exact, matched)
    }
  }

  // This isn't `sum`, whose guard a program that says `must not panic` can't rule out.
  var counted = 0
  for at, size in @sizes {
    invariant counted == @sizes[..at].sum() and 0 <= counted <= at * max_secrets

    counted += size
  }

  rival + (total - counted) <= (complete.max() else 0)
}

// Whether these are the groups that were counted with fewer exact pegs than `below`.
pub spec fn Tally.is_listed(self, below: Int, groups: [Group]) -> Bool {
  (every group in groups { @has_group(group) and group.reply.exact < below })
    and every exact in 0..min(below, @pegs + 1) {
      every matched in exact..=@pegs {
        @at(exact, matched) == 0 or has_reply(groups, exact, matched - exact)
      }
    }
}

spec fn Tally.has_group(self, group: Group) -> Bool {
  matched = group.reply.exact + group.reply.misplaced
  matched <= @pegs and group.size == @at(group.reply.exact, matched) > 0
}

pub spec fn has_reply(groups: [Group], exact: Int, misplaced: Int) -> Bool {
  any group in groups {
    group.reply.exact == exact and group.reply.misplaced == misplaced
  }
}

// Returns a group for each reply that was counted, and has fewer exact pegs than `below`.
pub fn Tally.groups(self, below: Size) -> List<Group> {
  claim @is_listed(below, result) and is_in_order(result)
  claim never panics

  var groups = List<Group>()
  groups.reserve(@sizes.size)
  for exact in 0..min(below, @pegs + 1) {
    invariant @is_listed(exact, groups) and is_in_order(groups)

    proof sums.table_index(exact, @pegs, @pegs + 1, @pegs + 1)
    for misplaced, size in @sizes[exact * (@pegs + 1)..][exact..=@pegs] {
      invariant every group in groups { @has_group(group) and group.reply.exact <= exact }
      invariant is_in_order(groups)
      invariant every group in groups {
        group.reply.exact < exact or group.reply.misplaced < misplaced
      }

      invariant every row in 0..=exact {
        every matched in row..=@pegs {
          if row < exact or matched < exact + misplaced {
            @at(row, matched) == 0 or has_reply(groups, row, matched - row)
          }
        }
      }

      spec before = groups
      prove size == @at(exact, exact + misplaced)

      // Which groups are empty is hard to predict, so they're dropped without a branch.
      groups.push(Group { reply: Reply { exact, misplaced }, size })
      groups.truncate(groups.size - Int(size == 0))
      prove groups[..before.size] == before
        and (size == 0 or groups[before.size].reply.misplaced == misplaced)
      prove size == 0 or has_reply(groups, exact, misplaced)
    }
  }

  groups
}

// Whether these are all of the groups that a guess splits the secrets into, each with its true
// size.
pub spec fn are_groups(groups: [Group], secrets: [List<Color>], guess: [Color]) -> Bool {
  (every group in groups {
    group.size == group_size(secrets, guess, group.reply.exact, group.reply.misplaced) > 0
  })
    and every secret in secrets {
      exact = exact_pegs(secret, guess)
      has_reply(groups, exact, matched_pegs(secret, guess) - exact)
    }
}

// Whether the replies rise, by their exact pegs and then their misplaced. None is then listed
// twice.
pub spec fn is_in_order(groups: [Group]) -> Bool {
  every later in 0..groups.size {
    every earlier in 0..later {
      (a, b) = (groups[earlier].reply, groups[later].reply)
      a.exact < b.exact or (a.exact == b.exact and a.misplaced < b.misplaced)
    }
  }
}

// Whether these are all of the groups, in that order.
pub spec fn is_split(groups: [Group], secrets: [List<Color>], guess: [Color]) -> Bool {
  opaque
  are_groups(groups, secrets, guess)
    and is_in_order(groups)
    and every secret in secrets { secret.size == guess.size }
}

// Whether the first group is larger, or as large with fewer exact pegs, or else fewer misplaced.
pub spec fn ranks_before(a: Group, b: Group) -> Bool {
  a.size > b.size
    or (a.size == b.size
      and (a.reply.exact < b.reply.exact
        or (a.reply.exact == b.reply.exact and a.reply.misplaced < b.reply.misplaced)))
}

// The key that puts the largest group first, and breaks ties.
pub inline fn Group.rank(self) -> (Int, Int, Int) { (-@size, @reply.exact, @reply.misplaced) }

// Whether this is the largest of the groups, and the first in the order for ties.
pub spec fn is_choice(groups: [Group], chosen: Group) -> Bool {
  groups.has(chosen) and every group in groups {
    group.size < chosen.size
      or (group.size == chosen.size
        and (chosen.reply.exact < group.reply.exact
          or (chosen.reply.exact == group.reply.exact
            and chosen.reply.misplaced <= group.reply.misplaced)))
  }
}

// Whether choosing among these groups gives the plain host's reply, and the size of its group.
pub spec fn leads_to_best(groups: [Group], secrets: [List<Color>], guess: [Color]) -> Bool {
  groups.size > 0 and every chosen in groups {
    if is_choice(groups, chosen) {
      is_best_reply(secrets, guess, chosen.reply.exact, chosen.reply.misplaced)
        and chosen.size == group_size(secrets, guess, chosen.reply.exact, chosen.reply.misplaced)
    }
  }
}

// A tally that's complete or decided gives the choice that all of the groups would, even in a tie.
pub proof fn decided_tally_leads_to_best(
  tally: Tally,
  below: Int,
  groups: [Group],
  secrets: [List<Color>],
  guess: [Color],
) {
  require secrets.size > 0, tally.is_complete_below(below, secrets, guess)
  require below > tally.pegs or tally.has_lead(below, secrets.size)
  require tally.is_listed(below, groups)

  claim leads_to_best(groups, secrets, guess)

  (first_exact, first_matched) = (exact_pegs(secrets[0], guess), matched_pegs(secrets[0], guess))
  rules.exact_within_matched(secrets[0], guess)
  prove gives(secrets[0], guess, first_exact, first_matched - first_exact)
  later_groups_lose(tally, groups, secrets, guess, below, first_exact, first_matched - first_exact)
  prove every group in groups {
    group.size == group_size(secrets, guess, group.reply.exact, group.reply.misplaced) > 0
  }

  prove every exact in 0..=guess.size {
    every misplaced in 0..=guess.size {
      if group_size(secrets, guess, exact, misplaced) > 0 {
        any group in groups {
          group.size >= group_size(secrets, guess, exact, misplaced)
            and (group.reply.exact < exact
              or group.reply.exact == exact and group.reply.misplaced == misplaced)
        }
      }
    }
  } by {
    later_groups_lose(tally, groups, secrets, guess, below, exact, misplaced)
  }
}

// Returns the largest group. A tie goes to the fewest exact pegs, and then the fewest misplaced.
pub fn choose_group(groups: [Group]) -> Group {
  require not groups.is_empty()

  claim groups.has(result)
  claim is_choice(groups, result)
  claim every group in groups { group.size <= result.size }
  claim every group in groups {
    if group.size == result.size {
      result.reply.exact < group.reply.exact
        or (result.reply.exact == group.reply.exact
          and result.reply.misplaced <= group.reply.misplaced)
    }
  }

  claim never panics
  claim terminates

  groups.min_by(group => group.rank()) else panic("there is at least one group")
}
