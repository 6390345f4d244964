// Lemmas about the vector code that reads a half.

part of half

// The byte that `Half.all` gives a bundle.
spec fn Half.whole(self, bundle: Int) -> u8 {
  usable: u8 = if bundle >= @bundles {
    0
  } else if @pegs >= 3 {
    all_orders
  } else if @pegs == 2 {
    3
  } else {
    1
  }

  once = if slot_at(@slots, bundle, 0) == slot_at(@slots, bundle, 1) {
    usable & orders_keeping[0]
  } else {
    usable
  }

  if slot_at(@slots, bundle, 1) == slot_at(@slots, bundle, 2) {
    once & orders_keeping[1]
  } else {
    once
  }
}

proof fn whole_is_used(half: Half, bundle: Int) {
  require bundle >= 0

  claim half.is_whole(half.whole(bundle), bundle)
}

// The exact pegs of a code, among its first few.
spec fn Half.exact_so_far(self, guess: [Color], bundle: Int, order: Int, pegs: Int) -> Int {
  range_list(0, pegs).count(peg => guess.get(peg) == @color_at(bundle, order, peg))
}

spec fn Half.row_in(self, sets: [Row], exact: Int, row: Int) -> Row {
  sets.get(exact * @rows + row) else [0; lanes]
}

spec fn Half.is_exact_row(
  self,
  bits: Row,
  guess: [Color],
  row: Int,
  pegs: Int,
  exact: Int,
) -> Bool {
  opaque
  every k in 0..lanes {
    every order in 0..6 {
      has_bit(bits[k], order) == (@exact_so_far(guess, row * lanes + k, order, pegs) == exact)
    }
  }
}

// Whether these are the codes that this peg moves up to a set.
spec fn Half.is_moving(self, bits: Row, guess: [Color], row: Int, peg: Int, exact: Int) -> Bool {
  every k in 0..lanes {
    every order in 0..6 {
      has_bit(bits[k], order)
        == (@exact_so_far(guess, row * lanes + k, order, peg) == exact - 1
          and guess.get(peg) == @color_at(row * lanes + k, order, peg))
    }
  }
}

// Whether the first rows of each set are done, and the rest are empty.
spec fn Half.has_sorted(self, sets: [Row], guess: [Color], done: Int) -> Bool {
  sets.size == (@pegs + 1) * @rows and every exact in 0..=@pegs {
    every row in 0..@rows {
      if row < done {
        @is_exact_row(@row_in(sets, exact, row), guess, row, @pegs, exact)
      } else {
        @row_in(sets, exact, row) == [0; lanes]
      }
    }
  }
}

spec fn Half.differs_in_row(self, sets: [Row], others: [Row], row: Int) -> Bool {
  sets.size == others.size and every exact in 0..=@pegs {
    every other in 0..@rows {
      other == row or @row_in(sets, exact, other) == @row_in(others, exact, other)
    }
  }
}

proof fn row_written(half: Half, before: [Row], after: [Row], others: [Row], exact: Int, row: Int) {
  require 0 <= row < half.rows, 0 <= exact * half.rows + row < before.size == after.size
  require after == before.with_item_at(exact * half.rows + row, after[exact * half.rows + row])
  require half.differs_in_row(before, others, row)

  claim half.differs_in_row(after, others, row)
  claim every each in 0..=half.pegs {
    each == exact or half.row_in(after, each, row) == half.row_in(before, each, row)
  }

  prove every each in 0..=half.pegs {
    every other in 0..half.rows {
      (each == exact and other == row)
        or half.row_in(after, each, other) == half.row_in(before, each, other)
    }
  } by {
    scaling_keeps_order(each, exact, half.rows)
  }
}

proof fn start_row(half: Half, sets: [Row], guess: [Color], row: Int) {
  require 0 <= row < half.rows, half.has_sorted(sets, guess, row)

  spec started = sets.with_item_at(row, [all_orders; lanes])

  claim half.differs_in_row(started, sets, row)
  claim every exact in 0..=half.pegs {
    half.is_exact_row(half.row_in(started, exact, row), guess, row, 0, exact)
  }

  row_written(half, sets, started, sets, 0, row)
  prove half.is_exact_row([all_orders; lanes], guess, row, 0, 0)
  prove every exact in 1..=half.pegs { half.is_exact_row([0; lanes], guess, row, 0, exact) }
}

proof fn move_up(
  half: Half,
  guess: [Color],
  row: Int,
  peg: Int,
  exact: Int,
  hits: Row,
  before: Row,
  moved: Row,
  after: Row,
  moving: Row,
) {
  require 0 <= peg < guess.size,
    half.is_exact_row(before, guess, row, peg, exact),
    half.is_moving(moved, guess, row, peg, exact)
  require every k in 0..lanes {
    every order in 0..6 {
      has_bit(hits[k], order) == (half.color_at(row * lanes + k, order, peg) == guess[peg])
    }
  }

  require every k in 0..lanes {
    after[k] == before[k] & ~hits[k] | moved[k] and moving[k] == before[k] & hits[k]
  }

  claim half.is_exact_row(after, guess, row, peg + 1, exact)
    and half.is_moving(moving, guess, row, peg, exact + 1)

  unfold half.is_exact_row(before, guess, row, peg, exact)
  unfold half.is_exact_row(after, guess, row, peg + 1, exact)
  prove every k in 0..lanes {
    every order in 0..6 {
      has_bit(after[k], order)
          == (has_bit(before[k], order) and not has_bit(hits[k], order) or has_bit(moved[k], order))
        and has_bit(moving[k], order) == (has_bit(before[k], order) and has_bit(hits[k], order))
    }
  }
}

proof fn stays_empty(half: Half, guess: [Color], row: Int, peg: Int, exact: Int, bits: Row) {
  require 0 <= peg < exact - 1, half.is_exact_row(bits, guess, row, peg, exact)

  claim half.is_exact_row(bits, guess, row, peg + 1, exact)

  unfold half.is_exact_row(bits, guess, row, peg, exact)
  unfold half.is_exact_row(bits, guess, row, peg + 1, exact)
}

proof fn finish_row(half: Half, sets: [Row], others: [Row], guess: [Color], row: Int) {
  require half.has_sorted(others, guess, row), half.differs_in_row(sets, others, row)
  require every exact in 0..=half.pegs {
    half.is_exact_row(half.row_in(sets, exact, row), guess, row, half.pegs, exact)
  }

  claim half.has_sorted(sets, guess, row + 1)
}

proof fn finish_sorting(half: Half, sets: [Row], guess: [Color]) {
  require guess.size == half.pegs, half.has_sorted(sets, guess, half.rows)

  claim half.is_by_exact(sets, guess)

  unfold half.is_by_exact(sets, guess)
  prove every exact in 0..=half.pegs {
    every bundle in 0..half.rows * lanes {
      every order in 0..6 {
        has_bit(lane_of(half.layer(sets, exact), bundle), order)
          == (exact_pegs(half.code_at(bundle, order), guess) == exact)
      }
    }
  } by {
    (row, k) = (bundle / lanes, bundle % lanes)
    prove half.is_exact_row(half.row_in(sets, exact, row), guess, row, half.pegs, exact)
    unfold half.is_exact_row(half.row_in(sets, exact, row), guess, row, half.pegs, exact)
    prove lane_of(half.layer(sets, exact), bundle) == half.row_in(sets, exact, row)[k]
    prove half.exact_so_far(guess, row * lanes + k, order, half.pegs)
      == exact_pegs(half.code_at(bundle, order), guess)
  }
}

spec fn Half.in_slots(self, bundle: Int, color: Int, slots: Int) -> Int {
  Int(slots > 0 and @pegs >= 3 and slot_at(@slots, bundle, 0) == color)
    + Int(slots > 1 and @pegs >= 2 and slot_at(@slots, bundle, 1) == color)
    + Int(slots > 2 and slot_at(@slots, bundle, 2) == color)
}

spec fn Half.in_fixed(self, bundle: Int, color: Int, pegs: Int) -> Int {
  range_list(0, pegs).count(peg => fixed_at(@fixed, @fixed_count(), bundle, peg) == color)
}

proof fn colors_of_bundle(half: Half, bundle: Int, order: Int, color: Int) {
  require 0 <= order < (if half.pegs >= 3 { 6 } else { half.pegs })

  claim pegs_of(half.code_at(bundle, order), color)
    == half.in_slots(bundle, color, 3) + half.in_fixed(bundle, color, half.fixed_count())

  (code, fixed) = (half.code_at(bundle, order), half.fixed_count())
  prove every pegs in 0..=fixed {
    pegs_of(code[..pegs], color) == half.in_fixed(bundle, color, pegs)
  }

  prove pegs_of(code[..fixed + 1], color)
    == pegs_of(code[..fixed], color) + Int(code[fixed] == color)
  if half.pegs >= 2 {
    prove pegs_of(code[..fixed + 2], color)
      == pegs_of(code[..fixed + 1], color) + Int(code[fixed + 1] == color)
  }

  if half.pegs >= 3 {
    prove pegs_of(code[..fixed + 3], color)
      == pegs_of(code[..fixed + 2], color) + Int(code[fixed + 2] == color)
  }

  cases order
}

spec fn Half.fixed_colors(self, bundle: Int, pegs: Int) -> [Color] {
  range_list(0, pegs).map(peg => fixed_at(@fixed, @fixed_count(), bundle, peg))
}

proof fn fixed_is_code(half: Half, bundle: Int) {
  require 0 <= bundle < half.bundles

  claim is_code(half.fixed_colors(bundle, half.fixed_count()), half.fixed_count(), half.colors)

  prove half.is_used(bundle, 0)

  place_round_trip(half, bundle, 0)
  prove half.fixed_colors(bundle, half.fixed_count())
    == half.code_at(bundle, 0)[..half.fixed_count()]
}

spec fn Half.packed_end(self, packing: Packing, bundle: Int, order: Int) -> Int {
  require 0 <= order < 6

  (
    slot_at(@slots, bundle, orders[order][0]) * packing.base()
      + slot_at(@slots, bundle, orders[order][1])
  ) * packing.base() + slot_at(@slots, bundle, orders[order][2])
}

proof fn code_in_two(half: Half, packing: Packing, bundle: Int, order: Int) {
  require half.is_used(bundle, order), packing.colors == half.colors

  spec start = half.fixed_colors(bundle, half.fixed_count())

  claim is_code(start, start.size, half.colors) and packing.packed(start) >= 0
  claim half.packed_end(packing, bundle, order) < packing.base().power(3)
  claim packing.packed(half.code_at(bundle, order))
    == packing.packed(start) * packing.base().power(3) + half.packed_end(packing, bundle, order)

  code = half.code_at(bundle, order)
  end = [
    slot_at(half.slots, bundle, orders[order][0]),
    slot_at(half.slots, bundle, orders[order][1]),
    slot_at(half.slots, bundle, orders[order][2]),
  ]
  place_round_trip(half, bundle, order)
  prefix_of_bundle(half, bundle, order)
  prove start == code[..start.size]
  codes.number_round_trip(start, packing.base())
  codes.number_round_trip(end, packing.base())
  prove number_of(end, packing.base()) == half.packed_end(packing, bundle, order) by {
    unfold number_of(end, packing.base()) 4
  }

  if half.pegs >= 3 {
    prove code == start + end
    codes.number_by_halves(start, end, packing.base())
  } else {
    unfold number_of(code, packing.base()) 3
    cases order
  }
}

pub proof fn layer_has(half: Half, sets: [Row], guess: [Color], exact: Int, code: [Color]) {
  require half.is_by_exact(sets, guess),
    0 <= exact <= half.pegs,
    is_code(code, half.pegs, half.colors)

  claim half.has(half.layer(sets, exact), code) == (exact_pegs(code, guess) == exact)

  unfold half.is_by_exact(sets, guess)
  code_round_trip(half, code)
}

// A bundle has at most six codes.
pub proof fn set_is_small(half: Half, set: [Row], bundle: Int) {
  require half.is_set(set)

  claim lane_of(set, bundle) < 64 and size_of(set, bundle) <= 6

  prove not has_bit(lane_of(set, bundle), 6) and not has_bit(lane_of(set, bundle), 7)
}

spec fn four_products(counts: Row, sizes: Sizes, k: Int) -> Int {
  if not (0 <= k < lanes / 4) { return 0 }
  counts[4 * k] * sizes[4 * k]
    + counts[4 * k + 1] * sizes[4 * k + 1]
    + counts[4 * k + 2] * sizes[4 * k + 2]
    + counts[4 * k + 3] * sizes[4 * k + 3]
}

proof fn dot_is_added(before: Sums, after: Sums, counts: Row, sizes: Sizes) {
  require every k in 0..lanes / 4 { after[k] == before[k] + four_products(counts, sizes, k) }

  claim total_of(after) == total_of(before) + row_dot(counts, sizes)

  unfold total_of(after)
  unfold total_of(before)
  unfold row_dot(counts, sizes)
  prove every n in 0..=lanes / 4 {
    range_list(0, n).sum(k => after[k])
      == range_list(0, n).sum(k => before[k]) + range_list(0, 4 * n).sum(k => counts[k] * sizes[k])
  }
}

pub proof fn no_total() { claim total_of([0; lanes / 4]) == 0 }

proof fn one_code_at(half: Half, bundle: Int, order: Int) {
  require half.is_used(bundle, order)

  spec all = codes.all_codes(half.pegs, half.colors)

  claim all.count(code => half.bundle_of(code) == bundle and order_of(code) == order) == 1

  codes.all_codes_has_each(half.pegs, half.colors)
  place_round_trip(half, bundle, order)
  codes.listed_once(half.code_at(bundle, order), half.pegs, half.colors)
  prove every code in all {
    (half.bundle_of(code) == bundle and order_of(code) == order)
      == (code == half.code_at(bundle, order))
  } by {
    code_round_trip(half, code)
  }
}

proof fn codes_of_bundle(half: Half, bits: fn(Int) -> u8, bundle: Int) {
  require every order in 0..8 {
    if has_bit(bits(bundle), order) { half.is_used(bundle, order) }
  }

  spec all = codes.all_codes(half.pegs, half.colors)

  claim all.count(
    code => has_bit(bits(half.bundle_of(code)), order_of(code)) and half.bundle_of(code) == bundle
  ) == bits(bundle).count_ones()

  codes.all_codes_has_each(half.pegs, half.colors)
  prove every code in all { 0 <= order_of(code) < 8 } by { code_round_trip(half, code) }
  prove every order in 0..8 {
    if has_bit(bits(bundle), order) {
      all.count(code => half.bundle_of(code) == bundle and order_of(code) == order) == 1
    }
  } by {
    if has_bit(bits(bundle), order) { one_code_at(half, bundle, order) }
  }

  sums.count_by_bits(
    all,
    code => half.bundle_of(code) == bundle,
    code => order_of(code),
    bits(bundle),
    code => has_bit(bits(half.bundle_of(code)), order_of(code)) and half.bundle_of(code) == bundle,
  )
}

// A sum over a set's codes can be taken a bundle at a time.
pub proof fn sum_by_bundles(half: Half, bits: fn(Int) -> u8, term: fn(Int) -> Int) {
  require every bundle in 0..half.rows * lanes {
    every order in 0..8 {
      if has_bit(bits(bundle), order) { half.is_used(bundle, order) }
    }
  }

  spec all = codes.all_codes(half.pegs, half.colors)

  claim all.sum(code => if has_bit(bits(half.bundle_of(code)), order_of(code)) {
    term(half.bundle_of(code))
  } else {
    0
  }) == range_list(0, half.rows * lanes).sum(bundle => bits(bundle).count_ones() * term(bundle))

  codes.all_codes_has_each(half.pegs, half.colors)
  prove every code in all { 0 <= half.bundle_of(code) < half.rows * lanes } by {
    code_round_trip(half, code)
  }

  sums.sum_by_key(
    all,
    code => has_bit(bits(half.bundle_of(code)), order_of(code)),
    code => half.bundle_of(code),
    half.rows * lanes,
    term,
  )
  prove every bundle in 0..half.rows * lanes {
    all.count(
      code => has_bit(bits(half.bundle_of(code)), order_of(code)) and half.bundle_of(code) == bundle
    ) == bits(bundle).count_ones()
  } by {
    codes_of_bundle(half, bits, bundle)
  }
}
