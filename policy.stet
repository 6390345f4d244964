// Which group a host keeps: the largest in an ordinary round, and one that's drawn in a varied one.

import ./board { Color }
import ./draw { Draw }
import ./reply { Group, Needed, Reply, choose_group }
import ./rules { is_best_reply, is_drawn_reply }

pub type Policy = largest | drawn(Draw)

// Whether the plain host gives this reply under the policy.
pub spec fn Policy.gives(self, secrets: [List<Color>], guess: [Color], answer: Reply) -> Bool {
  match self {
    :largest => is_best_reply(secrets, guess, answer.exact, answer.misplaced)
    :drawn(draw) =>
      is_drawn_reply(secrets, guess, draw.strictness, draw.number, answer.exact, answer.misplaced)
  }
}

pub inline fn Policy.needed(self) -> Needed {
  match self {
    :largest => :largest_group
    :drawn(_) => :every_group
  }
}

internal fn choose_by(groups: [Group], policy: Policy, pegs: Int) -> Group {
  match policy {
    :largest => choose_group(groups)
    :drawn(draw) => draw.choose(groups, pegs)
  }
}
