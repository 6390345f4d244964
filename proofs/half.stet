// Why a half has each code in just one place.

part of half

// A triple is the colors of a bundle's three slots. These count the triples that come before one.
spec fn first_colors(pegs: Int, colors: Int) -> Int {
  if pegs >= 3 { colors } else { 1 }
}

spec fn second_colors(pegs: Int, colors: Int) -> Int {
  if pegs >= 2 { colors } else { 1 }
}

spec fn before_second(colors: Int, first: Int, second: Int) -> Int {
  decreases second - first

  if second <= first {
    0
  } else {
    before_second(colors, first, second - 1) + colors - (second - 1)
  }
}

spec fn before_first(pegs: Int, colors: Int, first: Int) -> Int {
  decreases first

  if first <= 0 { return 0 }
  before_first(pegs, colors, first - 1)
    + before_second(colors, first - 1, second_colors(pegs, colors))
}

spec fn triple_count(pegs: Int, colors: Int) -> Int {
  opaque
  before_first(pegs, colors, first_colors(pegs, colors))
}

spec fn rank(pegs: Int, colors: Int, first: Int, second: Int, third: Int) -> Int {
  before_first(pegs, colors, first) + before_second(colors, first, second) + third - second
}

spec fn is_triple(pegs: Int, colors: Int, first: Int, second: Int, third: Int) -> Bool {
  0 <= first <= second <= third < colors
    and first < first_colors(pegs, colors)
    and second < second_colors(pegs, colors)
}

proof fn before_second_is(colors: Int, first: Int, second: Int) {
  require first <= second
  decreases second - first

  claim 2 * before_second(colors, first, second)
    == (second - first) * (2 * colors - second - first + 1)

  if second > first { before_second_is(colors, first, second - 1) }
}

proof fn before_first_is(pegs: Int, colors: Int, first: Int) {
  require pegs >= 3, 0 <= first <= colors
  decreases first

  claim 6 * before_first(pegs, colors, first)
    == colors * (colors + 1) * (colors + 2)
      - (colors - first) * (colors - first + 1) * (colors - first + 2)

  if first > 0 {
    before_first_is(pegs, colors, first - 1)
    before_second_is(colors, first - 1, colors)
  }
}

proof fn triple_count_is(pegs: Int, colors: Int) {
  require pegs >= 1, colors >= 1

  claim triple_count(pegs, colors) >= 1
  claim if pegs == 1 { triple_count(pegs, colors) == colors }
  claim if pegs == 2 { 2 * triple_count(pegs, colors) == colors * (colors + 1) }
  claim if pegs >= 3 {
    6 * triple_count(pegs, colors) == colors * (colors + 1) * (colors + 2)
  }

  unfold triple_count(pegs, colors)
  before_second_is(colors, 0, second_colors(pegs, colors))
  if pegs >= 3 { before_first_is(pegs, colors, colors) }
}

// A half has no more bundles than codes.
proof fn bundles_within_codes(pegs: Int, colors: Int) {
  require pegs >= 1, colors >= 1

  spec prefixes = colors.power(max(pegs - 3, 0))

  claim 1 <= prefixes <= prefixes * triple_count(pegs, colors) <= colors.power(pegs)

  triple_count_is(pegs, colors)
  power_grows_with_exponent(colors, 0, max(pegs - 3, 0))
  power_of_sum(colors, max(pegs - 3, 0), min(pegs, 3))
  prove triple_count(pegs, colors) <= colors.power(min(pegs, 3)) by { cases min(pegs, 3) }
  scaling_keeps_order(triple_count(pegs, colors), colors.power(min(pegs, 3)), prefixes)
}

proof fn run_divides(triples: Int, colors: Int, fixed_pegs: Int, peg: Int) {
  require triples >= 1, colors >= 1, 0 <= peg < fixed_pegs

  spec run = triples * colors.power(fixed_pegs - 1 - peg)

  claim triples * colors.power(fixed_pegs) == colors.power(peg + 1) * run
  claim 1 <= run <= run * colors <= colors.power(peg + 1) * run

  power_of_sum(colors, peg + 1, fixed_pegs - 1 - peg)
  power_grows_with_exponent(colors, 0, fixed_pegs - 1 - peg)
  power_grows_with_exponent(colors, 1, peg + 1)
  scaling_keeps_order(colors, colors.power(peg + 1), run)
}

proof fn before_second_grows(colors: Int, first: Int, low: Int, high: Int) {
  require low <= high <= colors
  decreases high - low

  claim 0 <= before_second(colors, first, low) <= before_second(colors, first, high)

  if low < high { before_second_grows(colors, first, low, high - 1) }
}

proof fn before_first_grows(pegs: Int, colors: Int, low: Int, high: Int) {
  require low <= high, colors >= 1
  decreases high - low

  claim before_first(pegs, colors, low) <= before_first(pegs, colors, high)

  if low < high {
    before_first_grows(pegs, colors, low, high - 1)
    before_second_grows(colors, high - 1, 0, second_colors(pegs, colors))
  }
}

proof fn rank_in_range(pegs: Int, colors: Int, first: Int, second: Int, third: Int) {
  require is_triple(pegs, colors, first, second, third)

  claim 0 <= before_first(pegs, colors, first) <= rank(pegs, colors, first, second, third)
  claim rank(pegs, colors, first, second, third)
    < before_first(pegs, colors, first + 1)
    <= triple_count(pegs, colors)

  unfold triple_count(pegs, colors)
  before_first_grows(pegs, colors, 0, first)
  before_first_grows(pegs, colors, first + 1, first_colors(pegs, colors))
  before_second_grows(colors, first, second, second)
  before_second_grows(colors, first, second + 1, second_colors(pegs, colors))
}

proof fn rank_is_unique(pegs: Int, colors: Int, a: (Int, Int, Int), b: (Int, Int, Int)) {
  require is_triple(pegs, colors, a.0, a.1, a.2), is_triple(pegs, colors, b.0, b.1, b.2)
  require rank(pegs, colors, a.0, a.1, a.2) == rank(pegs, colors, b.0, b.1, b.2)

  claim a == b

  rank_in_range(pegs, colors, a.0, a.1, a.2)
  rank_in_range(pegs, colors, b.0, b.1, b.2)
  if a.0 != b.0 {
    before_first_grows(pegs, colors, min(a.0, b.0) + 1, max(a.0, b.0))
  }

  prove a.0 == b.0
  if a.1 != b.1 {
    before_second_grows(colors, a.0, min(a.1, b.1) + 1, max(a.1, b.1))
  }
}

// The slots go through the triples in order, once for each way of coloring the fixed pegs.
spec fn has_triple(slots: [[Row; 3]], bundle: Int, pegs: Int, colors: Int) -> Bool {
  (first, second, third) =
    (slot_at(slots, bundle, 0), slot_at(slots, bundle, 1), slot_at(slots, bundle, 2))
  is_triple(pegs, colors, first, second, third)
    and rank(pegs, colors, first, second, third) == bundle % max(triple_count(pegs, colors), 1)
}

// A fixed peg's color is one digit of the bundle's number.
spec fn digit(bundle: Int, run: Int, colors: Int) -> Int {
  opaque
  bundle / max(run, 1) % max(colors, 1)
}

spec fn has_digits(
  fixed: [Row],
  fixed_pegs: Int,
  peg: Int,
  bundles: Int,
  triples: Int,
  colors: Int,
) -> Bool {
  every bundle in 0..bundles {
    fixed_at(fixed, fixed_pegs, bundle, peg)
      == digit(bundle, triples * colors.power(fixed_pegs - 1 - peg), colors)
  }
}

spec fn Half.is_laid_out(self) -> Bool {
  opaque
  triples = triple_count(@pegs, @colors)
  @bundles == @colors.power(@fixed_count()) * triples
    and (every bundle in 0..@bundles { has_triple(@slots, bundle, @pegs, @colors) })
    and every peg in 0..@fixed_count() {
      has_digits(@fixed, @fixed_count(), peg, @bundles, triples, @colors)
    }
}

proof fn fixed_written(
  before: [Row],
  after: [Row],
  fixed_pegs: Int,
  at: Int,
  peg: Int,
  color: Color,
) {
  require 0 <= peg < fixed_pegs, at >= 0, at / lanes * fixed_pegs + peg < before.size == after.size
  require every index in 0..before.size {
    every k in 0..lanes {
      after[index][k]
        == if index == at / lanes * fixed_pegs + peg and k == at % lanes {
          color
        } else {
          before[index][k]
        }
    }
  }

  claim every bundle in 0..1 << 62 {
    every other in 0..fixed_pegs {
      fixed_at(after, fixed_pegs, bundle, other)
        == if bundle == at and other == peg {
          color
        } else {
          fixed_at(before, fixed_pegs, bundle, other)
        }
    }
  } by {
    scaling_keeps_order(bundle / lanes, at / lanes, fixed_pegs)
  }
}

proof fn digit_of_code(number: Int, pegs: Int, colors: Int, peg: Int) {
  require number >= 0, 1 <= colors <= 256, 0 <= peg < pegs
  decreases pegs

  claim colors.power(pegs - 1 - peg) >= 1
  claim code_of(number, pegs, colors)[peg] == number / colors.power(pegs - 1 - peg) % colors

  if peg < pegs - 1 {
    digit_of_code(number / colors, pegs - 1, colors, peg)
    sums.divide_twice(number, colors, colors.power(pegs - 2 - peg))
  }
}

proof fn prefix_of_bundle(half: Half, bundle: Int, order: Int) {
  require 0 <= bundle < half.bundles

  claim triple_count(half.pegs, half.colors) >= 1
    and has_triple(half.slots, bundle, half.pegs, half.colors)
  claim 0 <= bundle / triple_count(half.pegs, half.colors) < half.colors.power(half.fixed_count())
  claim half.code_at(bundle, order)[..half.fixed_count()]
    == code_of(bundle / triple_count(half.pegs, half.colors), half.fixed_count(), half.colors)

  (triples, fixed) = (triple_count(half.pegs, half.colors), half.fixed_count())
  unfold half.is_laid_out()
  triple_count_is(half.pegs, half.colors)
  prove every peg in 0..fixed {
    half.code_at(bundle, order)[peg] == code_of(bundle / triples, fixed, half.colors)[peg]
  } by {
    run = half.colors.power(fixed - 1 - peg)
    digit_of_code(bundle / triples, fixed, half.colors, peg)
    sums.divide_twice(bundle, triples, run)
    prove has_digits(half.fixed, fixed, peg, half.bundles, triples, half.colors)
    prove fixed_at(half.fixed, fixed, bundle, peg) == digit(bundle, triples * run, half.colors)
    unfold digit(bundle, triples * run, half.colors)
  }
}

// One of a code's last three pegs. A shorter code has color 0 before its start.
spec fn end_peg(code: [Color], at: Int) -> Int { code.get(code.size - 3 + at) else 0 }

spec fn sorted_end(code: [Color]) -> (Int, Int, Int) {
  (x, y, z) = (end_peg(code, 0), end_peg(code, 1), end_peg(code, 2))
  (low, high) = (min(x, min(y, z)), max(x, max(y, z)))
  (low, x + y + z - low - high, high)
}

proof fn end_of_bundle(half: Half, bundle: Int, order: Int) {
  require half.is_used(bundle, order)

  claim sorted_end(half.code_at(bundle, order))
    == (
      Int(slot_at(half.slots, bundle, 0)),
      Int(slot_at(half.slots, bundle, 1)),
      Int(slot_at(half.slots, bundle, 2)),
    )
  claim order_of(half.code_at(bundle, order)) == order

  code = half.code_at(bundle, order)
  prefix_of_bundle(half, bundle, order)
  unfold order_of(code)
  prove every at in 0..3 {
    end_peg(code, at) == slot_at(half.slots, bundle, orders[order][at])
  } by {
    cases at, order
  }

  cases order
}

proof fn place_round_trip(half: Half, bundle: Int, order: Int) {
  require half.is_used(bundle, order)

  claim is_code(half.code_at(bundle, order), half.pegs, half.colors)
  claim half.bundle_of(half.code_at(bundle, order)) == bundle
    and order_of(half.code_at(bundle, order)) == order

  (code, fixed) = (half.code_at(bundle, order), half.fixed_count())
  prefix_of_bundle(half, bundle, order)
  end_of_bundle(half, bundle, order)
  codes.code_round_trip(bundle / triple_count(half.pegs, half.colors), fixed, half.colors)
  prove every peg in 0..fixed { code[peg] == code[..fixed][peg] }
  unfold half.bundle_of(code)
}

proof fn code_round_trip(half: Half, code: [Color]) {
  require is_code(code, half.pegs, half.colors)

  claim half.is_used(half.bundle_of(code), order_of(code))
  claim half.code_at(half.bundle_of(code), order_of(code)) == code

  (bundle, order, end) = (half.bundle_of(code), order_of(code), sorted_end(code))
  (triples, fixed) = (triple_count(half.pegs, half.colors), half.fixed_count())
  prefix = number_of(code[..fixed], half.colors)
  prove half.bundles == half.colors.power(fixed) * triples by { unfold half.is_laid_out() }
  prove is_triple(half.pegs, half.colors, end.0, end.1, end.2)
  rank_in_range(half.pegs, half.colors, end.0, end.1, end.2)
  codes.number_round_trip(code[..fixed], half.colors)
  prove bundle == prefix * triples + rank(half.pegs, half.colors, end.0, end.1, end.2) by {
    unfold half.bundle_of(code)
  }

  sums.table_index(
    prefix,
    rank(half.pegs, half.colors, end.0, end.1, end.2),
    triples,
    half.colors.power(fixed),
  )
  prefix_of_bundle(half, bundle, order)
  rank_is_unique(
    half.pegs,
    half.colors,
    end,
    (
      slot_at(half.slots, bundle, 0),
      slot_at(half.slots, bundle, 1),
      slot_at(half.slots, bundle, 2),
    ),
  )
  unfold order_of(code)
  prove 0 <= order < 6
  prove every at in 0..3 {
    end_peg(code, at) == slot_at(half.slots, bundle, orders[order][at])
  } by {
    cases at, order
  }

  prove half.is_used(bundle, order) by { cases order }
  prove every peg in 0..half.pegs { half.code_at(bundle, order)[peg] == code[peg] } by {
    if peg < fixed {
      prove half.code_at(bundle, order)[..fixed][peg] == code[..fixed][peg]
    } else {
      prove end_peg(code, peg + 3 - half.pegs) == code[peg]
    }
  }
}
