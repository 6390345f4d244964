// Why the sizes of a guess's groups add up, in any order.

part of groups

// Some of the first few groups hold as many secrets as give their replies.
pub proof fn first_groups_add_up(
  groups: [Group],
  secrets: [List<Color>],
  guess: [Color],
  count: Int,
  is_kept: fn(Group) -> Bool,
  is_counted: fn([Color]) -> Bool,
) {
  require is_split(groups, secrets, guess), 0 <= count <= groups.size
  require every secret in secrets {
    every at, group in groups {
      if gives(secret, guess, group.reply.exact, group.reply.misplaced) {
        is_counted(secret) == (at < count and is_kept(group))
      }
    }
  }

  claim groups[..count].sum(group => if is_kept(group) { group.size } else { 0 })
    == secrets.count(secret => is_counted(secret))

  some_groups_add_up(groups[..count], secrets, guess, is_kept)
}

spec fn is_in_some(
  groups: [Group],
  secret: [Color],
  guess: [Color],
  is_kept: fn(Group) -> Bool,
) -> Bool {
  any group in groups {
    is_kept(group) and gives(secret, guess, group.reply.exact, group.reply.misplaced)
  }
}

proof fn some_groups_add_up(
  groups: [Group],
  secrets: [List<Color>],
  guess: [Color],
  is_kept: fn(Group) -> Bool,
) {
  require is_in_order(groups)
  require every group in groups {
    group.size == group_size(secrets, guess, group.reply.exact, group.reply.misplaced)
  }

  claim groups.sum(group => if is_kept(group) { group.size } else { 0 })
    == secrets.count(secret => is_in_some(groups, secret, guess, is_kept))

  if groups.last() is some(last) {
    start = groups[..groups.size - 1]
    some_groups_add_up(start, secrets, guess, is_kept)
    sums.count_of_either(
      secrets,
      secret => is_in_some(start, secret, guess, is_kept),
      secret => is_kept(last) and gives(secret, guess, last.reply.exact, last.reply.misplaced),
      secret => is_in_some(groups, secret, guess, is_kept),
    )
  }
}

pub proof fn groups_add_up(groups: [Group], secrets: [List<Color>], guess: [Color]) {
  require is_split(groups, secrets, guess)

  claim groups.sum(group => group.size) == secrets.size

  first_groups_add_up(groups, secrets, guess, groups.size, _ => true, _ => true)
}

// Sorting the groups by rank loses none of them, and leaves no two level.
pub proof fn ranked_groups(
  groups: [Group],
  ranked: [Group],
  secrets: [List<Color>],
  guess: [Color],
) {
  require is_split(groups, secrets, guess), is_permutation(ranked, groups)
  require every at in 1..ranked.size { not ranks_before(ranked[at], ranked[at - 1]) }

  claim are_groups(ranked, secrets, guess)
  claim ranked.sum(group => group.size) == secrets.size
  claim every at in 1..ranked.size { ranks_before(ranked[at - 1], ranked[at]) }

  unfold is_split(groups, secrets, guess)
  groups_add_up(groups, secrets, guess)
}
