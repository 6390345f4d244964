// Why sorting the heads, and then each head's secrets, gives them all in dictionary order.

part of grid

spec fn Grid.are_sorted_heads(self, heads: [Head]) -> Bool {
  @lists_heads(heads) and every later in 0..heads.size {
    every earlier in 0..later { heads[earlier].code <= heads[later].code }
  }
}

// The number of secrets that some heads give.
spec fn Grid.given_by(self, heads: [Head]) -> Int {
  opaque
  @all_codes().sum(secret => @copies(heads, secret))
}

proof fn none_or_all_given(grid: Grid, heads: [Head]) {
  require grid.lists_heads(heads)

  claim grid.given_by(heads[..0]) == 0 and grid.given_by(heads) == grid.members().size

  unfold grid.given_by(heads[..0])
  unfold grid.given_by(heads)
  codes.all_codes_has_each(grid.packing.pegs, grid.packing.colors)
  prove every secret in grid.all_codes() {
    grid.copies(heads, secret) == Int(grid.has(secret))
  } by {
    in_one_part(grid, secret)
  }

  sums.count_as_sum(
    grid.all_codes(),
    secret => grid.has(secret),
    secret => grid.copies(heads, secret),
  )
  filter_is(grid.all_codes(), secret => grid.has(secret))
}

// A list's secrets can be counted among the board's codes.
proof fn count_listed(grid: Grid, secrets: [u64], heads: [Head], below: Int) {
  require grid.lists_secrets(secrets, heads)

  claim secrets.count(packed => packed < below)
    == grid.all_codes().sum(secret => if grid.packing.packed(secret) < below {
      grid.copies(heads, secret)
    } else {
      0
    })

  (all, packing) = (grid.all_codes(), grid.packing)
  prove every packed in secrets {
    all.sum(secret => Int(packing.packed(secret) < below and packing.unpacked(packed) == secret))
      == Int(packed < below)
  } by {
    codes.listed_once(packing.unpacked(packed), packing.pegs, packing.colors)
    sums.count_as_sum(
      all,
      secret => packed < below and secret == packing.unpacked(packed),
      secret => Int(packing.packed(secret) < below and packing.unpacked(packed) == secret),
    )
  }

  prove every secret in all {
    secrets.sum(
      packed => Int(packing.packed(secret) < below and packing.unpacked(packed) == secret)
    ) == if packing.packed(secret) < below { grid.copies(heads, secret) } else { 0 }
  } by {
    sums.count_as_sum(
      secrets,
      packed => packing.packed(secret) < below and packing.unpacked(packed) == secret,
      packed => Int(packing.packed(secret) < below and packing.unpacked(packed) == secret),
    )
  }

  sums.count_as_sum(secrets, packed => packed < below, packed => Int(packed < below))
  sum_by_rows_or_columns(
    secrets,
    all,
    (packed, secret) => Int(packing.packed(secret) < below and packing.unpacked(packed) == secret),
    packed => Int(packed < below),
    secret => if packing.packed(secret) < below { grid.copies(heads, secret) } else { 0 },
  )
}

proof fn head_is_given(grid: Grid, heads: [Head], at: Int, head: Head, secrets: [u64]) {
  require 0 <= at < heads.size, head == heads[at], grid.lists_secrets(secrets, [head])

  claim grid.given_by(heads[..at + 1]) == grid.given_by(heads[..at]) + secrets.size

  (before, after) = (heads[..at], heads[..at + 1])
  unfold grid.given_by(before)
  unfold grid.given_by(after)
  codes.all_codes_has_each(grid.packing.pegs, grid.packing.colors)
  count_listed(grid, secrets, [head], 1 << 64)
  prove every secret in grid.all_codes() { grid.packing.packed(secret) < 1 << 64 } by {
    packing.packs_any_code(grid.packing, secret)
  }

  sums.sum_of_both(
    grid.all_codes(),
    secret => grid.copies(before, secret),
    secret => if grid.packing.packed(secret) < 1 << 64 { grid.copies([head], secret) } else { 0 },
    secret => grid.copies(after, secret),
  )
}

// Only one head leads to a secret.
proof fn given_once(grid: Grid, heads: [Head], at: Int, secret: [Color]) {
  require grid.lists_heads(heads),
    0 <= at < heads.size,
    is_code(secret, grid.packing.pegs, grid.packing.colors)

  claim Int(grid.has(secret))
    == grid.copies(heads[..at], secret)
      + grid.copies([heads[at]], secret)
      + grid.copies(heads[at + 1..], secret)

  codes.is_listed(secret, grid.packing.pegs, grid.packing.colors)
  in_one_part(grid, secret)
  prove identical(heads, heads[..at] + [heads[at]] + heads[at + 1..])
}

// Any head with a secret's own code leads to it.
proof fn leads_by_code(grid: Grid, head: Head, secret: [Color]) {
  require grid.is_head(head),
    is_code(secret, grid.packing.pegs, grid.packing.colors),
    grid.has(secret)

  claim grid.head_leads_to(head, secret) == (head.code == grid.start_of(grid.head_of(secret)))

  secret_has_places(grid, secret)
  if head.code == grid.start_of(grid.head_of(secret)) {
    tail_in_its_part(grid, head.part, grid.head_of(secret), grid.tail_of(secret))
  }
}

proof fn heads_decide_order(grid: Grid, a: [Color], b: [Color]) {
  require is_code(a, grid.packing.pegs, grid.packing.colors),
    is_code(b, grid.packing.pegs, grid.packing.colors)

  claim if grid.start_of(grid.head_of(a)) < grid.start_of(grid.head_of(b)) {
    grid.packing.packed(a) < grid.packing.packed(b)
  }

  base = grid.packing.base()
  secret_has_places(grid, a)
  secret_has_places(grid, b)
  codes.number_by_halves(grid.head_of(a), grid.tail_of(a), base)
  codes.number_by_halves(grid.head_of(b), grid.tail_of(b), base)
  codes.number_round_trip(grid.tail_of(a), base)
  codes.number_round_trip(grid.tail_of(b), base)
  scaling_keeps_order(
    number_of(grid.head_of(a), base),
    number_of(grid.head_of(b), base),
    base.power(grid.tails.pegs),
  )
}

// The secrets before one are those of the earlier heads, and some of its own head's.
proof fn comes_before_by_head(grid: Grid, heads: [Head], at: Int, next: [Color], secret: [Color]) {
  require grid.are_sorted_heads(heads), 0 <= at < heads.size, grid.copies([heads[at]], next) > 0
  require is_code(next, grid.packing.pegs, grid.packing.colors),
    is_code(secret, grid.packing.pegs, grid.packing.colors)

  spec is_lower = grid.packing.packed(secret) < grid.packing.packed(next)

  claim Int(grid.has(secret) and is_lower)
    == grid.copies(heads[..at], secret)
      + if is_lower { grid.copies([heads[at]], secret) } else { 0 }

  given_once(grid, heads, at, secret)
  heads_decide_order(grid, secret, next)
  heads_decide_order(grid, next, secret)
  prove heads[at].code == grid.start_of(grid.head_of(next))
  if grid.has(secret) {
    leads_by_code(grid, heads[at], secret)
    if heads[..at].first_where(head => grid.head_leads_to(head, secret)) is some(earlier) {
      prove earlier.code < heads[at].code
    }

    if heads[at + 1..].first_where(head => grid.head_leads_to(head, secret)) is some(later) {
      prove later.code > heads[at].code
    }
  }
}

proof fn is_next_in_order(
  grid: Grid,
  heads: [Head],
  at: Int,
  head: Head,
  secrets: [u64],
  done: Int,
) {
  require grid.are_sorted_heads(heads),
    0 <= at < heads.size,
    head == heads[at],
    grid.lists_secrets(secrets, [head])
  require 0 <= done < secrets.size, every i in 1..secrets.size { secrets[i - 1] <= secrets[i] }

  claim grid.members().get(grid.given_by(heads[..at]) + done)
    == grid.packing.unpacked(secrets[done])

  (packed, before, all) = (secrets[done], heads[..at], grid.all_codes())
  next = grid.packing.unpacked(packed)
  codes.all_codes_has_each(grid.packing.pegs, grid.packing.colors)
  codes.is_listed(next, grid.packing.pegs, grid.packing.colors)
  given_once(grid, heads, at, next)
  prove 1 <= secrets.count(each => grid.packing.unpacked(each) == next) == grid.copies([head], next)
  prove grid.has(next) and secrets.count(each => each == packed) <= 1
  prove every later in 0..secrets.size {
    every earlier in 0..later { secrets[earlier] <= secrets[later] }
  }

  prove every i, each in secrets { (each < packed) == (i < done) } by {
    if i < done and each == packed { count_of_repeated(secrets, i, done) }
  }

  sums.count_of_start(secrets, each => each < packed, done)
  count_listed(grid, secrets, [head], packed)

  prove every secret in all {
    Int(grid.has(secret) and grid.packing.packed(secret) < packed)
      == grid.copies(before, secret)
        + if grid.packing.packed(secret) < packed { grid.copies([head], secret) } else { 0 }
  } by {
    comes_before_by_head(grid, heads, at, next, secret)
  }

  unfold grid.given_by(before)
  sums.sum_of_both(
    all,
    secret => grid.copies(before, secret),
    secret => if grid.packing.packed(secret) < packed { grid.copies([head], secret) } else { 0 },
    secret => Int(grid.has(secret) and grid.packing.packed(secret) < packed),
  )
  sums.count_as_sum(
    all,
    secret => grid.has(secret) and grid.packing.packed(secret) < packed,
    secret => Int(grid.has(secret) and grid.packing.packed(secret) < packed),
  )
  prove grid.members().count(secret => grid.packing.packed(secret) < packed)
    == grid.given_by(before) + done
  member_at_position(grid, next)
}

proof fn member_at_position(grid: Grid, secret: [Color]) {
  require grid.all_codes().has(secret), grid.has(secret)

  spec members = grid.members()

  claim members.get(members.count(each => grid.packing.packed(each) < grid.packing.packed(secret)))
    == secret

  members_rise(grid)
  prove members.has(secret)
  if members.find_where(each => each == secret) is some(at) {
    prove every i, each in members {
      (grid.packing.packed(each) < grid.packing.packed(secret)) == (i < at)
    }

    sums.count_of_start(
      members,
      each => grid.packing.packed(each) < grid.packing.packed(secret),
      at,
    )
  }
}
