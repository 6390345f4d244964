// Which group a host keeps: the largest in an ordinary round, and one that's drawn in a varied one.

part proofs/policy

import ./board { Color }
import ./draw { Draw, Variation }
import ./groups {
  Group, choose_group, first_groups_add_up, groups_add_up, has_reply, is_choice, is_split,
  leads_to_best,
}
import ./reply { Reply }
import ./rules {
  allowed_before, exact_pegs, gives, group_size, is_allowed_reply, is_best_reply, is_drawn_reply,
  matched_pegs,
}

pub type Policy = largest | drawn(Draw)

// How the host chooses its reply to the guess that follows this many turns.
pub inline fn policy_after(variation: Variation?, turns: Size) -> Policy {
  if variation is some(varied) { :drawn(Draw.new(varied, turns)) } else { :largest }
}

// Whether the plain host gives this reply under the policy.
pub spec fn Policy.gives(self, secrets: [List<Color>], guess: [Color], answer: Reply) -> Bool {
  opaque
  match self {
    :largest => is_best_reply(secrets, guess, answer.exact, answer.misplaced)
    :drawn(draw) =>
      is_drawn_reply(secrets, guess, draw.strictness, draw.number, answer.exact, answer.misplaced)
  }
}

// Whether a caller has to see every group, or may be spared some that `choose_group` wouldn't pick.
pub type Needed = every_group | largest_group

pub inline fn Policy.needed(self) -> Needed {
  match self {
    :largest => :largest_group
    :drawn(_) => :every_group
  }
}

pub spec fn Policy.can_choose(self, groups: [Group], pegs: Int) -> Bool {
  opaque
  match self {
    :largest => groups.size > 0
    :drawn(draw) => draw.can_choose(groups, pegs)
  }
}

pub spec fn Policy.chooses(self, groups: [Group], pegs: Int, chosen: Group) -> Bool {
  opaque
  match self {
    :largest => is_choice(groups, chosen)
    :drawn(draw) => any at, group in groups { group == chosen and draw.falls_in(groups, pegs, at) }
  }
}

internal fn choose_by(groups: [Group], policy: Policy, pegs: Int) -> Group {
  proved require policy.can_choose(groups, pegs)

  claim policy.chooses(groups, pegs, result)
  claim never panics
  claim terminates

  match policy {
    :largest => choose_group(groups)
    :drawn(draw) => draw.choose(groups, pegs)
  }
}
