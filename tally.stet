// Counts the secrets that give each reply to a guess, and lists their groups.

part proofs/tally

import ./board { Color, PegCount, max_pegs, max_secrets }
import ./groups { Group, has_reply, is_in_order, is_split, leads_to_best }
import ./proofs/sums
import ./reply { Reply }
import ./rules { exact_pegs, gives, group_size, matched_pegs }

// Counts secrets by their exact and matched pegs.
pub type Tally { pub readonly pegs: PegCount, sizes: List<Size> }
  claim @sizes.size == (@pegs + 1) * (@pegs + 1)

pub spec fn Tally.at(self, exact: Int, matched: Int) -> Int {
  @sizes.get(exact * (@pegs + 1) + matched) else 0
}

pub spec fn Tally.is_within(self, most: Int) -> Bool {
  every exact in 0..=@pegs {
    every matched in 0..=@pegs { @at(exact, matched) <= most }
  }
}

// Whether the groups with fewer exact pegs than `below` are counted in full, and the rest in part.
pub spec fn Tally.is_complete_below(
  self,
  below: Int,
  secrets: [List<Color>],
  guess: [Color],
) -> Bool {
  guess.size == @pegs
    and (every secret in secrets { secret.size == @pegs })
    and every exact in 0..=@pegs {
      every matched in 0..=@pegs {
        size = group_size(secrets, guess, exact, matched - exact)
        if exact < below { @at(exact, matched) == size } else { @at(exact, matched) <= size }
      }
    }
}

pub fn Tally.new(pegs: PegCount) -> Tally {
  claim result.pegs == pegs
  claim every exact in 0..=pegs {
    every matched in 0..=pegs { result.at(exact, matched) == 0 }
  }

  Tally { pegs, sizes: List.filled((pegs + 1) * (pegs + 1), 0) }
}

internal inline fn Tally.add(edit self, exact: Size, matched: Size, secrets: Size) {
  proved require exact <= @pegs and matched <= @pegs
  proved require @at(exact, matched) + secrets < 1 << 56

  claim @pegs == old @pegs
  claim every row in 0..=@pegs {
    every column in 0..=@pegs {
      @at(row, column)
        == (old self).at(row, column) + if row == exact and column == matched { secrets } else { 0 }
    }
  }

  claim never panics

  prove every row in 0..=@pegs {
    every column in 0..=@pegs {
      if row * (@pegs + 1) + column == exact * (@pegs + 1) + matched { row == exact }
    }
  } by {
    scaling_keeps_order(row, exact, @pegs + 1)
  }

  proof sums.table_index(exact, matched, @pegs + 1, @pegs + 1)
  @sizes[exact * (@pegs + 1) + matched] += secrets
}

// Whether a group with fewer exact pegs than `below` is as large as any other could become.
pub spec fn Tally.has_lead(self, below: Int, total: Int) -> Bool {
  any lead_exact in 0..min(below, @pegs + 1) {
    any lead_matched in 0..=@pegs {
      every exact in below..=@pegs {
        every matched in 0..=@pegs {
          @at(exact, matched) + total - @sizes.sum() <= @at(lead_exact, lead_matched)
        }
      }
    }
  }
}

// Says whether the rest of a count can be skipped, because `choose_group` would pick a group with
// fewer exact pegs than `below` wherever the other secrets fell. Those groups have to be complete.
internal fn Tally.is_decided(self, below: Size, total: Size) -> Bool {
  proved require @is_within(max_secrets) and below <= 2 * max_pegs

  claim if result and below > 0 { @has_lead(below, total) }
  claim never panics

  proof cells_are_within(self, max_secrets)
  complete = @sizes.first_items(below * (@pegs + 1))
  rival = @sizes[complete.size..].max() else 0
  proof if below > 0 {
    width = @pegs + 1
    lead = complete.find_where(size => size == (complete.max() else 0)) else 0
    prove complete.size == min(below, width) * width
    prove 0 <= lead / width < min(below, width) and lead == lead / width * width + lead % width
    prove @at(lead / width, lead % width) == (complete.max() else 0)
    prove every exact in below..=@pegs {
      every matched in 0..=@pegs { @at(exact, matched) <= rival }
    } by {
      sums.table_index(exact, matched, width, width)
      prove exact * width + matched >= complete.size
      prove @sizes[complete.size..][exact * width + matched - complete.size] == @at(exact, matched)
    }
  }

  // This isn't `sum`, whose guard a program that says `must not panic` can't rule out.
  var counted = 0
  for at, size in @sizes {
    invariant counted == @sizes[..at].sum() and 0 <= counted <= at * max_secrets

    counted += size
  }

  rival + (total - counted) <= (complete.max() else 0)
}

// Whether these are the groups that were counted with fewer exact pegs than `below`.
pub spec fn Tally.is_listed(self, below: Int, groups: [Group]) -> Bool {
  (every group in groups { @has_group(group) and group.reply.exact < below })
    and every exact in 0..min(below, @pegs + 1) {
      every matched in exact..=@pegs {
        @at(exact, matched) == 0 or has_reply(groups, exact, matched - exact)
      }
    }
}

spec fn Tally.has_group(self, group: Group) -> Bool {
  matched = group.reply.exact + group.reply.misplaced
  matched <= @pegs and group.size == @at(group.reply.exact, matched) > 0
}

// Returns a group for each reply that was counted, and has fewer exact pegs than `below`.
pub fn Tally.groups(self, below: Size) -> List<Group> {
  claim @is_listed(below, result) and is_in_order(result)
  claim never panics

  var groups = List<Group>()
  groups.reserve(@sizes.size)
  for exact in 0..min(below, @pegs + 1) {
    invariant @is_listed(exact, groups) and is_in_order(groups)

    proof sums.table_index(exact, @pegs, @pegs + 1, @pegs + 1)
    for misplaced, size in @sizes[exact * (@pegs + 1)..][exact..=@pegs] {
      invariant every group in groups { @has_group(group) and group.reply.exact <= exact }
      invariant is_in_order(groups)
      invariant every group in groups {
        group.reply.exact < exact or group.reply.misplaced < misplaced
      }

      invariant every row in 0..=exact {
        every matched in row..=@pegs {
          if row < exact or matched < exact + misplaced {
            @at(row, matched) == 0 or has_reply(groups, row, matched - row)
          }
        }
      }

      spec before = groups
      prove size == @at(exact, exact + misplaced)

      // Which groups are empty is hard to predict, so they're dropped without a branch.
      groups.push(Group { reply: Reply { exact, misplaced }, size })
      groups.truncate(groups.size - Int(size == 0))
      prove groups[..before.size] == before
        and (size == 0 or groups[before.size].reply.misplaced == misplaced)
      prove size == 0 or has_reply(groups, exact, misplaced)
    }
  }

  groups
}
