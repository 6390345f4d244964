// Why choosing among a guess's groups gives the plain host's reply, under either policy.

part of policy

// Whether these are the groups that the policy needs, of secrets that don't have the guess twice.
pub spec fn Policy.is_ready(self, groups: [Group], secrets: [List<Color>], guess: [Color]) -> Bool {
  leads_to_best(groups, secrets, guess)
    and (self is :largest or is_split(groups, secrets, guess))
    and secrets.size <= 1 << 56
    and secrets.count(secret => secret == guess) <= 1
}

pub proof fn has_a_choice(policy: Policy, groups: [Group], secrets: [List<Color>], guess: [Color]) {
  require policy.is_ready(groups, secrets, guess)

  claim policy.can_choose(groups, guess.size)

  if policy is :drawn(draw) {
    places_are_secrets(draw, groups, secrets, guess, groups.size, guess.size + 1, 0)
    some_group_is_allowed(draw, groups, secrets, guess)
  }
}

pub proof fn choice_is_plain(
  policy: Policy,
  groups: [Group],
  secrets: [List<Color>],
  guess: [Color],
  chosen: Group,
) {
  require policy.is_ready(groups, secrets, guess), policy.chooses(groups, guess.size, chosen)

  claim policy.gives(secrets, guess, chosen.reply)
  claim chosen.size == group_size(secrets, guess, chosen.reply.exact, chosen.reply.misplaced) > 0

  if policy is :drawn(draw) {
    prove every at, group in groups {
      if draw.falls_in(groups, guess.size, at) {
        is_drawn_reply(
          secrets, guess, draw.strictness, draw.number, group.reply.exact, group.reply.misplaced,
        ) and group.size == group_size(secrets, guess, group.reply.exact, group.reply.misplaced)
      }
    } by {
      if draw.falls_in(groups, guess.size, at) { draw_is_plain(draw, groups, secrets, guess, at) }
    }
  }
}

// A policy never gives two replies.
pub proof fn one_reply(policy: Policy, secrets: [List<Color>], guess: [Color], a: Reply, b: Reply) {
  require every secret in secrets { secret.size == guess.size }
  require policy.gives(secrets, guess, a), policy.gives(secrets, guess, b)

  claim a == b

  if policy is :drawn(draw) {
    rules.one_reply_is_drawn(
      secrets, guess, draw.strictness, draw.number, a.exact, a.misplaced, b.exact, b.misplaced,
    )
  } else {
    rules.group_is_possible(secrets, guess, a.exact, a.misplaced)
    rules.group_is_possible(secrets, guess, b.exact, b.misplaced)
  }
}

proof fn draw_is_plain(
  draw: Draw,
  groups: [Group],
  secrets: [List<Color>],
  guess: [Color],
  at: Int,
) {
  require is_split(groups, secrets, guess), secrets.count(secret => secret == guess) <= 1
  require 0 <= at < groups.size, draw.falls_in(groups, guess.size, at)

  spec (exact, misplaced) = (groups[at].reply.exact, groups[at].reply.misplaced)

  claim is_drawn_reply(secrets, guess, draw.strictness, draw.number, exact, misplaced)
  claim groups[at].size == group_size(secrets, guess, exact, misplaced)

  places_are_secrets(draw, groups, secrets, guess, groups.size, guess.size + 1, 0)
  places_are_secrets(draw, groups, secrets, guess, at, exact, misplaced)
  allows_as_rules_do(draw, groups, secrets, guess, at)
}

// The places of the first few groups are those of the secrets whose replies come before the next.
proof fn places_are_secrets(
  draw: Draw,
  groups: [Group],
  secrets: [List<Color>],
  guess: [Color],
  count: Int,
  exact: Int,
  misplaced: Int,
) {
  require is_split(groups, secrets, guess), secrets.count(secret => secret == guess) <= 1
  require 0 <= count <= groups.size
  require if groups.get(count) is some(next) {
    exact == next.reply.exact and misplaced == next.reply.misplaced
  } else {
    exact > guess.size
  }

  claim draw.places(groups, guess.size, count)
    == allowed_before(secrets, guess, draw.strictness, exact, misplaced)

  prove every at, group in groups {
    draw.allows(groups, guess.size, group) == is_allowed_reply(
      secrets, guess, draw.strictness, group.reply.exact, group.reply.misplaced,
    ) and group.reply.exact <= guess.size
  } by {
    allows_as_rules_do(draw, groups, secrets, guess, at)
  }

  first_groups_add_up(
    groups,
    secrets,
    guess,
    count,
    group => draw.allows(groups, guess.size, group),
    secret => {
      its_exact = exact_pegs(secret, guess)
      its_misplaced = matched_pegs(secret, guess) - its_exact
      is_allowed_reply(secrets, guess, draw.strictness, its_exact, its_misplaced)
        and (its_exact < exact or (its_exact == exact and its_misplaced < misplaced))
    },
  )
}

// The winning group is the guess alone, so it's the only group just when that's the last secret.
proof fn winning_group(groups: [Group], secrets: [List<Color>], guess: [Color], at: Int) {
  require is_split(groups, secrets, guess), secrets.count(secret => secret == guess) <= 1
  require 0 <= at < groups.size, groups[at].reply.exact == guess.size

  claim groups[at].size == 1 and groups[at].reply.misplaced == 0
  claim (groups.size == 1) == (secrets == [guess])

  unfold is_split(groups, secrets, guess)
  rules.group_is_possible(secrets, guess, guess.size, groups[at].reply.misplaced)

  groups_add_up(groups, secrets, guess)
}

proof fn allows_as_rules_do(
  draw: Draw,
  groups: [Group],
  secrets: [List<Color>],
  guess: [Color],
  at: Int,
) {
  require is_split(groups, secrets, guess), secrets.count(secret => secret == guess) <= 1
  require 0 <= at < groups.size

  spec (exact, misplaced) = (groups[at].reply.exact, groups[at].reply.misplaced)

  claim draw.allows(groups, guess.size, groups[at])
    == is_allowed_reply(secrets, guess, draw.strictness, exact, misplaced)

  unfold is_split(groups, secrets, guess)
  unfold is_allowed_reply(secrets, guess, draw.strictness, exact, misplaced)
  if exact == guess.size { winning_group(groups, secrets, guess, at) }
  prove every other in groups { other.reply.exact + other.reply.misplaced <= guess.size }

  prove every other_exact in 0..=guess.size {
    every other_misplaced in 0..=guess.size {
      group_size(secrets, guess, other_exact, other_misplaced) == 0
        or has_reply(groups, other_exact, other_misplaced)
    }
  }
}

// This isn't `find_max_by`, which a program that imports the package can't use on a proof's list.
spec fn position_of_largest(groups: [Group]) -> Int {
  require groups.size > 0
  decreases groups.size

  claim 0 <= result < groups.size
  claim every group in groups { group.size <= groups[result].size }

  last = groups.size - 1
  if last == 0 { return 0 }
  earlier = position_of_largest(groups[..last])
  if groups[last].size > groups[earlier].size { last } else { earlier }
}

// The largest group is allowed, unless it's the winning one. Every other group then ties with it.
proof fn some_group_is_allowed(
  draw: Draw,
  groups: [Group],
  secrets: [List<Color>],
  guess: [Color],
) {
  require is_split(groups, secrets, guess), secrets.count(secret => secret == guess) <= 1
  require groups.size > 0

  claim draw.places(groups, guess.size, groups.size) > 0

  unfold is_split(groups, secrets, guess)
  largest = position_of_largest(groups)
  if groups[largest].reply.exact == guess.size and groups.size > 1 {
    winning_group(groups, secrets, guess, largest)

    // The largest has one secret, so any other group is as large.
    prove draw.allows(groups, guess.size, groups[if largest == 0 { 1 } else { 0 }])
  } else {
    prove draw.allows(groups, guess.size, groups[largest])
  }
}
