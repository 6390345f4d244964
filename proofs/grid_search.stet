// Why finding a head and then a tail gives the secret at a position.

part of grid

// The secrets that a head has in the first few parts.
spec fn Grid.secrets_with(self, head: [Color], parts: Int) -> Int {
  @tails.all_codes().sum(tail => if @is_paired_code(head + tail) {
    parts_with(@parts.first_items(max(parts, 0)), @heads, @tails, head + tail)
  } else {
    0
  })
}

proof fn partners_are_secrets(grid: Grid, head: [Color], at: Int, part: Part) {
  require grid.is_valid(),
    is_code(head, grid.heads.pegs, grid.heads.colors),
    0 <= at < grid.parts.size

  require identical(part, grid.parts[at])

  spec bundle = grid.heads.bundle_of(head)

  claim grid.secrets_with(head, at + 1)
    == grid.secrets_with(head, at)
      + if grid.heads.has(part.heads, head) { part.partners.get(bundle) else 0 } else { 0 }

  (all, width) = (grid.tails.all_codes(), grid.heads.rows * lanes)
  prove every tail in all {
    (head + tail)[..grid.heads.pegs] == head and (head + tail)[grid.heads.pegs..] == tail
  }

  sums.sum_of_both(
    all,
    tail => if grid.is_paired_code(head + tail) {
      parts_with(grid.parts.first_items(max(at, 0)), grid.heads, grid.tails, head + tail)
    } else {
      0
    },
    tail => Int(grid.is_paired_code(head + tail) and part.has(grid.heads, grid.tails, head + tail)),
    tail => if grid.is_paired_code(head + tail) {
      parts_with(grid.parts.first_items(max(at + 1, 0)), grid.heads, grid.tails, head + tail)
    } else {
      0
    },
  )
  if grid.heads.has(part.heads, head) {
    unfold part.is_indexed(grid.pairs)
    unfold partner_count(part.tails, grid.pairs, width, bundle)
    prove part.partners[bundle] == partner_count(part.tails, grid.pairs, width, bundle)
    half.sum_by_bundles(
      grid.tails,
      tail => lane_of(part.tails, tail),
      tail => Int(is_paired(grid.pairs, width, bundle, tail)),
    )
    sum_same(
      all,
      tail => Int(
        grid.is_paired_code(head + tail) and part.has(grid.heads, grid.tails, head + tail)
      ),
      tail => if has_bit(lane_of(part.tails, grid.tails.bundle_of(tail)), order_of(tail)) {
        Int(is_paired(grid.pairs, width, bundle, grid.tails.bundle_of(tail)))
      } else {
        0
      },
    )
    sum_same(
      range_list(0, grid.tails.rows * lanes),
      tail => lane_of(part.tails, tail).count_ones()
        * Int(is_paired(grid.pairs, width, bundle, tail)),
      tail => if is_paired(grid.pairs, width, bundle, tail) {
        size_of(part.tails, tail)
      } else {
        0
      },
    )
  } else {
    sum_bounds(
      all,
      tail => Int(
        grid.is_paired_code(head + tail) and part.has(grid.heads, grid.tails, head + tail)
      ),
      0,
      0,
    )
  }
}

// Whether the candidates are the heads of the first few parts, and the first few rows of the next.
spec fn Grid.offers_heads(self, heads: Candidates, parts: Int, rows: Int) -> Bool {
  heads.is_of(@heads) and every head in @heads.all_codes() {
    heads.weight_of(@heads, head) == @secrets_with(
      head,
      if @heads.bundle_of(head) / lanes < rows { parts + 1 } else { parts },
    )
      and every at: Size {
        if heads.has_in(at, @heads, head) {
          @parts.get(at) is some(part) and @heads.has(part.heads, head)
        }
      }
  }
}

proof fn heads_have_rows(grid: Grid) {
  claim every head in grid.heads.all_codes() {
    is_code(head, grid.heads.pegs, grid.heads.colors)
      and 0 <= grid.heads.bundle_of(head) < grid.heads.rows * lanes
      and grid.secrets_with(head, 0) == 0
  } by {
    codes.all_codes_has_each(grid.heads.pegs, grid.heads.colors)
    half.has_each_code_once(grid.heads, head, grid.heads.bundle_of(head), order_of(head))
    sum_bounds(
      grid.tails.all_codes(),
      tail => if grid.is_paired_code(head + tail) {
        parts_with(grid.parts.first_items(max(0, 0)), grid.heads, grid.tails, head + tail)
      } else {
        0
      },
      0,
      0,
    )
  }
}

proof fn tails_have_rows(grid: Grid) {
  claim every tail in grid.tails.all_codes() {
    is_code(tail, grid.tails.pegs, grid.tails.colors)
      and 0 <= grid.tails.bundle_of(tail) < grid.tails.rows * lanes
  } by {
    codes.all_codes_has_each(grid.tails.pegs, grid.tails.colors)
    half.has_each_code_once(grid.tails, tail, grid.tails.bundle_of(tail), order_of(tail))
  }
}

proof fn set_has_rows(among: Half, set: [Row], row: Int) {
  require among.is_set(set), 0 <= row < set.size

  claim is_row_of(set[row], row, among)

  prove every k in 0..lanes { lane_of(set, row * lanes + k) == set[row][k] }
}

// Whether the candidates are the first few rows of the tails that go with a head.
spec fn Grid.offers_tails(self, tails: Candidates, head: [Color], rows: Int) -> Bool {
  tails.is_of(@tails) and every tail in @tails.all_codes() {
    tails.weight_of(@tails, tail)
      == Int(@tails.bundle_of(tail) / lanes < rows and @has(head + tail))
  }
}

// No other part has the head.
proof fn tail_in_its_part(grid: Grid, at: Int, head: [Color], tail: [Color]) {
  require is_code(head, grid.heads.pegs, grid.heads.colors),
    0 <= at < grid.parts.size,
    grid.heads.has(grid.parts[at].heads, head)

  claim grid.has(head + tail)
    == (grid.tails.has(grid.parts[at].tails, tail)
      and is_paired(
        grid.pairs,
        grid.heads.rows * lanes,
        grid.heads.bundle_of(head),
        grid.tails.bundle_of(tail),
      ))

  (bundle, order) = (grid.heads.bundle_of(head), order_of(head))
  prove (head + tail)[..grid.heads.pegs] == head and (head + tail)[grid.heads.pegs..] == tail
  half.has_each_code_once(grid.heads, head, bundle, order)
  prove parts_with_head(grid.parts, bundle, order) <= 1
  prove every other, part in grid.parts { other == at or not grid.heads.has(part.heads, head) } by {
    prove parts_with_head(grid.parts.without(at), bundle, order) == 0
    prove other == at
      or identical(grid.parts.without(at)[if other < at { other } else { other - 1 }], part)
  }
}

proof fn secrets_of_head(grid: Grid, head: [Color]) {
  require is_code(head, grid.heads.pegs, grid.heads.colors)

  claim grid.secrets_with(head, grid.parts.size)
    == grid.tails.all_codes().sum(tail => Int(grid.has(head + tail)))

  tails_have_rows(grid)
  prove every tail in grid.tails.all_codes() {
    parts_with(grid.parts, grid.heads, grid.tails, head + tail) <= 1
  } by {
    in_one_part(grid, head + tail)
  }

  sum_same(
    grid.tails.all_codes(),
    tail => if grid.is_paired_code(head + tail) {
      parts_with(
        grid.parts.first_items(max(grid.parts.size, 0)),
        grid.heads,
        grid.tails,
        head + tail,
      )
    } else {
      0
    },
    tail => Int(grid.has(head + tail)),
  )
}

// The weights of the heads add up to the grid's size.
proof fn heads_weigh_size(grid: Grid, heads: Candidates) {
  require grid.offers_heads(heads, grid.parts.size, 0)

  claim every head in grid.heads.all_codes() {
    heads.weight_of(grid.heads, head)
      == grid.tails.all_codes().sum(tail => Int(grid.has(head + tail)))
  }

  claim heads.total(grid.heads) == grid.members().size

  heads_have_rows(grid)
  prove every head in grid.heads.all_codes() {
    heads.weight_of(grid.heads, head)
      == grid.tails.all_codes().sum(tail => Int(grid.has(head + tail)))
  } by {
    secrets_of_head(grid, head)
  }

  filter_is(grid.all_codes(), secret => grid.has(secret))
  sums.count_as_sum(grid.all_codes(), secret => grid.has(secret), secret => Int(grid.has(secret)))
  codes.sum_by_halves(
    grid.heads.pegs,
    grid.tails.pegs,
    grid.heads.colors,
    secret => Int(grid.has(secret)),
  )
  sum_same(
    grid.heads.all_codes(),
    head => heads.weight_of(grid.heads, head),
    head => grid.tails.all_codes().sum(tail => Int(grid.has(head + tail))),
  )
}

proof fn tails_weigh_head(grid: Grid, heads: Candidates, tails: Candidates, head: [Color]) {
  require grid.offers_heads(heads, grid.parts.size, 0),
    grid.offers_tails(tails, head, grid.tails.rows)
  require is_code(head, grid.heads.pegs, grid.heads.colors)

  claim tails.total(grid.tails) == heads.weight_of(grid.heads, head)
  claim tails.total(grid.tails) <= board.max_secrets

  heads_weigh_size(grid, heads)
  tails_have_rows(grid)
  halves_are_small(grid.packing.pegs, grid.packing.colors, grid.tails.pegs)
  sum_bounds(grid.tails.all_codes(), tail => Int(grid.has(head + tail)), 0, 1)
  codes.is_listed(head, grid.heads.pegs, grid.heads.colors)
  sum_same(
    grid.tails.all_codes(),
    tail => tails.weight_of(grid.tails, tail),
    tail => Int(grid.has(head + tail)),
  )
}

spec fn Grid.is_before(self, other: [Color], secret: [Color]) -> Bool {
  @has(other) and number_of(other, @heads.colors) < number_of(secret, @heads.colors)
}

proof fn before_with_head(
  grid: Grid,
  heads: Candidates,
  tails: Candidates,
  head: [Color],
  tail: [Color],
  other: [Color],
) {
  spec (colors, all) = (grid.heads.colors, grid.tails.all_codes())

  require grid.offers_tails(tails, head, grid.tails.rows)
  require is_code(head, grid.heads.pegs, colors),
    is_code(tail, grid.tails.pegs, colors),
    is_code(other, grid.heads.pegs, colors)
  require heads.weight_of(grid.heads, other) == all.sum(each => Int(grid.has(other + each)))

  claim all.sum(each => Int(grid.is_before(other + each, head + tail)))
    == (if number_of(other, colors) < number_of(head, colors) {
      heads.weight_of(grid.heads, other)
    } else {
      0
    })
      + if number_of(other, colors) == number_of(head, colors) {
        tails.weight_before(grid.tails, tail)
      } else {
        0
      }

  tails_have_rows(grid)
  prove every each in all {
    (number_of(other + each, colors) < number_of(head + tail, colors))
      == (number_of(other, colors) < number_of(head, colors)
        or (number_of(other, colors) == number_of(head, colors)
          and number_of(each, colors) < number_of(tail, colors)))
  } by {
    codes.number_by_halves(other, each, colors)
    codes.number_by_halves(head, tail, colors)
    codes.number_round_trip(each, colors)
    codes.number_round_trip(tail, colors)
    scaling_keeps_order(
      number_of(other, colors),
      number_of(head, colors),
      colors.power(grid.tails.pegs),
    )
  }

  if number_of(other, colors) < number_of(head, colors) {
    sum_same(
      all,
      each => Int(grid.is_before(other + each, head + tail)),
      each => Int(grid.has(other + each)),
    )
  } else if number_of(other, colors) == number_of(head, colors) {
    codes.number_round_trip(other, colors)
    codes.number_round_trip(head, colors)
    prove other == head
    sum_same(
      all,
      each => Int(grid.is_before(other + each, head + tail)),
      each => if number_of(each, colors) < number_of(tail, colors) {
        tails.weight_of(grid.tails, each)
      } else {
        0
      },
    )
  } else {
    sum_bounds(all, each => Int(grid.is_before(other + each, head + tail)), 0, 0)
  }
}

// The secrets before one have an earlier head, or else its head and an earlier tail.
proof fn secrets_before(
  grid: Grid,
  heads: Candidates,
  tails: Candidates,
  head: [Color],
  tail: [Color],
) {
  spec colors = grid.heads.colors

  require grid.offers_heads(heads, grid.parts.size, 0),
    grid.offers_tails(tails, head, grid.tails.rows)
  require is_code(head, grid.heads.pegs, colors), is_code(tail, grid.tails.pegs, colors)

  spec secret = head + tail

  claim grid.heads.all_codes()
      .sum(other => grid.tails.all_codes().sum(each => Int(grid.is_before(other + each, secret))))
    == heads.weight_before(grid.heads, head) + tails.weight_before(grid.tails, tail)

  heads_weigh_size(grid, heads)
  heads_have_rows(grid)
  prove every other in grid.heads.all_codes() {
    grid.tails.all_codes().sum(each => Int(grid.is_before(other + each, secret)))
      == (if number_of(other, colors) < number_of(head, colors) {
        heads.weight_of(grid.heads, other)
      } else {
        0
      })
        + if number_of(other, colors) == number_of(head, colors) {
          tails.weight_before(grid.tails, tail)
        } else {
          0
        }
  } by {
    before_with_head(grid, heads, tails, head, tail, other)
  }

  sums.sum_of_both(
    grid.heads.all_codes(),
    other => if number_of(other, colors) < number_of(head, colors) {
      heads.weight_of(grid.heads, other)
    } else {
      0
    },
    other => if number_of(other, colors) == number_of(head, colors) {
      tails.weight_before(grid.tails, tail)
    } else {
      0
    },
    other => grid.tails.all_codes().sum(each => Int(grid.is_before(other + each, secret))),
  )
  codes.sum_of_one(head, grid.heads.pegs, colors, _ => tails.weight_before(grid.tails, tail))
}

proof fn secret_is_found(
  grid: Grid,
  heads: Candidates,
  tails: Candidates,
  head: [Color],
  tail: [Color],
) {
  spec colors = grid.heads.colors

  require grid.offers_heads(heads, grid.parts.size, 0),
    grid.offers_tails(tails, head, grid.tails.rows)
  require is_code(head, grid.heads.pegs, colors),
    is_code(tail, grid.tails.pegs, colors),
    tails.weight_of(grid.tails, tail) > 0

  claim grid.members()
      .get(heads.weight_before(grid.heads, head) + tails.weight_before(grid.tails, tail))
    == head + tail

  secret = head + tail
  prove grid.has(secret) by { codes.is_listed(tail, grid.tails.pegs, colors) }
  prove grid.all_codes()
        .count(each => grid.has(each) and number_of(each, colors) < number_of(secret, colors))
      == heads.weight_before(grid.heads, head) + tails.weight_before(grid.tails, tail) by {
    sums.count_as_sum(
      grid.all_codes(),
      each => grid.has(each) and number_of(each, colors) < number_of(secret, colors),
      each => Int(grid.is_before(each, secret)),
    )
    codes.sum_by_halves(
      grid.heads.pegs,
      grid.tails.pegs,
      colors,
      each => Int(grid.is_before(each, secret)),
    )
    secrets_before(grid, heads, tails, head, tail)
  }

  codes.position_among(secret, grid.packing.pegs, colors, each => grid.has(each))
}
