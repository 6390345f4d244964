// Why a grid's counts fit their types.

part of grid

// A tail has at most half of the pegs, and a head has at most one more.
proof fn halves_are_small(pegs: Int, colors: Int, tail_pegs: Int) {
  require 1 <= colors <= 256, colors.power(pegs) <= 1 << 32, 0 <= 2 * tail_pegs <= pegs

  claim colors.power(tail_pegs) <= 1 << 16 and colors.power(tail_pegs + 1) <= 1 << 24

  power_of_sum(colors, tail_pegs, tail_pegs)
  power_grows_with_exponent(colors, 2 * tail_pegs, pegs)
  scaling_keeps_order(1 << 16, colors.power(tail_pegs), colors.power(tail_pegs))
  scaling_keeps_order(colors.power(tail_pegs), 1 << 16, colors)
}

proof fn layers_are_there(grid: Grid, scores: Scores, in_head: Int, in_tail: Int) {
  require scores.is_for(grid.heads, grid.tails),
    0 <= in_head <= grid.heads.pegs,
    0 <= in_tail <= grid.tails.pegs

  claim (in_head + 1) * grid.heads.rows <= scores.heads_by_exact.size
  claim (in_tail + 1) * grid.tails.rows <= scores.tails_by_exact.size

  unfold grid.heads.is_by_exact(scores.heads_by_exact, scores.matches.guess[..grid.heads.pegs])
  unfold grid.tails.is_by_exact(scores.tails_by_exact, scores.matches.guess[grid.heads.pegs..])
  scaling_keeps_order(in_head, grid.heads.pegs, grid.heads.rows)
  scaling_keeps_order(in_tail, grid.tails.pegs, grid.tails.rows)
}

spec fn set_size(set: [Row]) -> Int {
  opaque
  range_list(0, set.size * lanes).sum(bundle => size_of(set, bundle))
}

proof fn partners_within_set(tails: [Row], pairs: [Mask], heads: Int, head: Int, batches: Int) {
  require tails.size % batch_rows == 0, batches <= tails.size / batch_rows

  claim partners_so_far(tails, pairs, heads, head, batches) <= set_size(tails)

  partners_by_batch(tails, pairs, heads, head)
  prove every batch in 0..tails.size / batch_rows {
    batch_count(pair_mask(pairs, heads, batch, head), tails, batch) >= 0
  } by {
    unfold batch_count(pair_mask(pairs, heads, batch, head), tails, batch)
  }

  sums.sum_grows(
    batches,
    tails.size / batch_rows,
    batch => batch_count(pair_mask(pairs, heads, batch, head), tails, batch),
  )
  unfold partner_count(tails, pairs, heads, head)
  unfold set_size(tails)
  sum_le(
    range_list(0, tails.size * lanes),
    tail => if is_paired(pairs, heads, head, tail) { size_of(tails, tail) } else { 0 },
    tail => size_of(tails, tail),
  )
}

// A board can have 65,536 tails, but a part's all have the same exact pegs, so it lacks some.
proof fn partners_fit_16_bits(grid: Grid, part: Part, scores: Scores, exact: Int, tails: [Row]) {
  require scores.is_for(grid.heads, grid.tails),
    is_code(scores.matches.guess, grid.packing.pegs, grid.packing.colors)
  require grid.tails.is_set(part.tails), 0 <= exact <= grid.tails.pegs
  require is_common(tails, part.tails, grid.tails.layer(scores.tails_by_exact, exact))

  claim set_size(tails) <= u16.max_value()

  (all, guess) = (grid.tails.all_codes(), scores.matches.guess[grid.heads.pegs..])
  halves_are_small(grid.packing.pegs, grid.packing.colors, grid.tails.pegs)
  unfold set_size(tails)
  half.sum_by_bundles(grid.tails, bundle => lane_of(tails, bundle), _ => 1)
  sums.count_as_sum(
    all,
    code => grid.tails.has(tails, code),
    code => if has_bit(lane_of(tails, grid.tails.bundle_of(code)), order_of(code)) { 1 } else { 0 },
  )
  prove set_size(tails) == all.count(code => grid.tails.has(tails, code))
  if grid.tails.colors == 1 {
    prove every pegs in 0..=16 { Int(1).power(pegs) == 1 }
    return
  }

  missing = if exact == guess.size {
    guess.with_item_at(0, if guess[0] == 0 { 1 } else { 0 })
  } else {
    guess
  }

  prove is_code(missing, grid.tails.pegs, grid.tails.colors)
  rules.exact_within_matched(missing, guess)
  prove exact_pegs(missing, guess) != exact by {
    prove exact != guess.size or missing[0] != guess[0]
  }

  half.layer_has(grid.tails, scores.tails_by_exact, guess, exact, missing)
  prove not grid.tails.has(tails, missing)
  codes.is_listed(missing, grid.tails.pegs, grid.tails.colors)
  count_with(
    all,
    number_of(missing, grid.tails.colors),
    missing,
    code => grid.tails.has(tails, code),
  )
  prove all.without(number_of(missing, grid.tails.colors))
      .count(code => grid.tails.has(tails, code))
    == set_size(tails)
}

// Each part has a head of its own.
proof fn few_parts(grid: Grid) {
  require grid.is_valid()

  claim grid.parts.size <= 1 << 28 and grid.parts.size * grid.heads.rows <= 1 << 47

  places = grid.heads.rows * lanes * 8
  prove every part in grid.parts {
    range_list(0, places).sum(place => Int(has_place(part, place))) >= 1
  } by {
    unfold part.is_indexed(grid.pairs)
    if range_list(0, part.heads.size * lanes).first_where(head => lane_of(part.heads, head) != 0)
        is some(head) {
      order = masks.first_set_bit(lane_of(part.heads, head))
      prove has_bit(lane_of(part.heads, head), order) and order < 8
      prove has_place(part, head * 8 + order)
      sums.term_within_sum(places, head * 8 + order, place => Int(has_place(part, place)))
    }
  }

  prove every place in 0..places { grid.parts.sum(part => Int(has_place(part, place))) <= 1 } by {
    sums.count_as_sum(
      grid.parts,
      part => has_place(part, place),
      part => Int(has_place(part, place)),
    )
    prove grid.parts.count(part => has_place(part, place))
      == parts_with_head(grid.parts, place / 8, place % 8)
    if place / 8 >= grid.heads.bundles or place % 8 >= 6 {
      prove every part in grid.parts { not has_place(part, place) }
    }
  }

  sum_by_rows_or_columns(
    grid.parts,
    range_list(0, places),
    (part, place) => Int(has_place(part, place)),
    part => range_list(0, places).sum(place => Int(has_place(part, place))),
    place => grid.parts.sum(part => Int(has_place(part, place))),
  )
  sum_le(
    grid.parts,
    _ => 1,
    part => range_list(0, places).sum(place => Int(has_place(part, place))),
  )
  sum_le(
    range_list(0, places),
    place => grid.parts.sum(part => Int(has_place(part, place))),
    _ => 1,
  )
  prove grid.parts.size <= places
  scaling_keeps_order(grid.parts.size, 1 << 28, grid.heads.rows)
}

spec fn has_place(part: Part, place: Int) -> Bool {
  has_bit(lane_of(part.heads, place / 8), place % 8)
}
