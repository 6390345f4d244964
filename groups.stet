// The groups that a guess splits the secrets into, and how they rank.

part proofs/groups

import ./board { Color }
import ./proofs/sums
import ./reply { Reply }
import ./rules { exact_pegs, gives, group_size, is_best_reply, matched_pegs }

// The number of secrets that would give one reply.
pub data Group { reply: Reply, size: Size }

pub spec fn has_reply(groups: [Group], exact: Int, misplaced: Int) -> Bool {
  any group in groups {
    group.reply.exact == exact and group.reply.misplaced == misplaced
  }
}

// Whether these are all of the groups that a guess splits the secrets into, each with its true
// size.
pub spec fn are_groups(groups: [Group], secrets: [List<Color>], guess: [Color]) -> Bool {
  (every group in groups {
    group.size == group_size(secrets, guess, group.reply.exact, group.reply.misplaced) > 0
  })
    and every secret in secrets {
      exact = exact_pegs(secret, guess)
      has_reply(groups, exact, matched_pegs(secret, guess) - exact)
    }
}

// Whether the replies rise, by their exact pegs and then their misplaced. None is then listed
// twice.
pub spec fn is_in_order(groups: [Group]) -> Bool {
  every later in 0..groups.size {
    every earlier in 0..later {
      (a, b) = (groups[earlier].reply, groups[later].reply)
      a.exact < b.exact or (a.exact == b.exact and a.misplaced < b.misplaced)
    }
  }
}

// Whether these are all of the groups, in that order.
pub spec fn is_split(groups: [Group], secrets: [List<Color>], guess: [Color]) -> Bool {
  opaque
  are_groups(groups, secrets, guess)
    and is_in_order(groups)
    and every secret in secrets { secret.size == guess.size }
}

// Whether the first group is larger, or as large with fewer exact pegs, or else fewer misplaced.
pub spec fn ranks_before(a: Group, b: Group) -> Bool {
  a.size > b.size
    or (a.size == b.size
      and (a.reply.exact < b.reply.exact
        or (a.reply.exact == b.reply.exact and a.reply.misplaced < b.reply.misplaced)))
}

// The key that puts the largest group first, and breaks ties.
pub inline fn Group.rank(self) -> (Int, Int, Int) { (-@size, @reply.exact, @reply.misplaced) }

// Whether this is the largest of the groups, and the first in the order for ties.
pub spec fn is_choice(groups: [Group], chosen: Group) -> Bool {
  groups.has(chosen) and every group in groups {
    group.size < chosen.size
      or (group.size == chosen.size
        and (chosen.reply.exact < group.reply.exact
          or (chosen.reply.exact == group.reply.exact
            and chosen.reply.misplaced <= group.reply.misplaced)))
  }
}

// Whether choosing among these groups gives the plain host's reply, and the size of its group.
pub spec fn leads_to_best(groups: [Group], secrets: [List<Color>], guess: [Color]) -> Bool {
  groups.size > 0 and every chosen in groups {
    if is_choice(groups, chosen) {
      is_best_reply(secrets, guess, chosen.reply.exact, chosen.reply.misplaced)
        and chosen.size == group_size(secrets, guess, chosen.reply.exact, chosen.reply.misplaced)
    }
  }
}

// Returns the largest group. A tie goes to the fewest exact pegs, and then the fewest misplaced.
pub fn choose_group(groups: [Group]) -> Group {
  require not groups.is_empty()

  claim is_choice(groups, result)
  claim never panics
  claim terminates

  groups.min_by(group => group.rank()) else panic("there is at least one group")
}
