// Why the search finds the code at a position.
//
// Each code of a half has a weight, which is the number of secrets that it stands for. The search
// fixes one peg at a time, and passes over the weight of the codes that are lower at that peg.

part of search

spec fn Codes.weight(self, k: Int) -> Int {
  if 0 <= k < lanes { @low_weights[k] + 256 * @high_weights[k] } else { 0 }
}

spec fn Candidates.holds(self, at: Int, among: Half, code: [Color]) -> Bool {
  @codes.get(at) is some(entry)
    and @origins.get(at) is some(origin)
    and is_in_row(entry.members, origin.row, among, code)
}

spec fn Candidates.entry_weight(self, at: Int, among: Half, code: [Color]) -> Int {
  if @codes.get(at) is some(entry) and @holds(at, among, code) {
    entry.weight(among.bundle_of(code) % lanes)
  } else {
    0
  }
}

spec fn is_at_most(code: [Color], peg: Int, most: Int) -> Bool {
  code.get(peg) is some(color) and color <= most
}

spec fn Candidates.entry_up_to(self, at: Int, among: Half, peg: Int, most: Int) -> Int {
  opaque
  among.all_codes()
    .sum(code => if is_at_most(code, peg, most) { @entry_weight(at, among, code) } else { 0 })
}

spec fn Candidates.entries_up_to(self, count: Int, among: Half, peg: Int, most: Int) -> Int {
  range_list(0, count).sum(at => @entry_up_to(at, among, peg, most))
}

// The weight of the codes whose color at this peg is at most this one.
spec fn Candidates.up_to(self, among: Half, peg: Int, most: Int) -> Int {
  opaque
  among.all_codes()
    .sum(code => if is_at_most(code, peg, most) { @weight_of(among, code) } else { 0 })
}

proof fn entries_add_up(all: Candidates, among: Half, peg: Int, most: Int) {
  claim all.entries_up_to(all.codes.size, among, peg, most) == all.up_to(among, peg, most)

  unfold all.up_to(among, peg, most)
  prove every at in 0..all.codes.size {
    all.entry_up_to(at, among, peg, most)
      == among.all_codes().sum(code => if is_at_most(code, peg, most) {
        all.entry_weight(at, among, code)
      } else {
        0
      })
  } by {
    unfold all.entry_up_to(at, among, peg, most)
  }

  prove every code in among.all_codes() {
    range_list(0, all.codes.size)
        .sum(at => if is_at_most(code, peg, most) { all.entry_weight(at, among, code) } else { 0 })
      == if is_at_most(code, peg, most) { all.weight_of(among, code) } else { 0 }
  } by {
    unfold all.weight_of(among, code)
  }

  sum_by_rows_or_columns(
    range_list(0, all.codes.size),
    among.all_codes(),
    (at, code) => if is_at_most(code, peg, most) { all.entry_weight(at, among, code) } else { 0 },
    at => all.entry_up_to(at, among, peg, most),
    code => if is_at_most(code, peg, most) { all.weight_of(among, code) } else { 0 },
  )
}

spec fn common_bits(members: Row, kept: Row, row: Int, bundle: Int) -> u8 {
  if bundle >= 0 and bundle / lanes == row {
    members[bundle % lanes] & kept[bundle % lanes]
  } else {
    0
  }
}

proof fn entry_is_counted(
  all: Candidates,
  at: Int,
  entry: Codes,
  row: Int,
  among: Half,
  peg: Int,
  most: Color,
  kept: Row,
  sizes: Sizes,
) {
  require all.is_of(among), 0 <= at < all.codes.size, 0 <= peg < among.pegs

  require identical(entry, all.codes[at]), row == all.origins[at].row
  require every k in 0..lanes {
    every order in 0..8 {
      has_bit(kept[k], order) == (order < 6 and among.color_at(row * lanes + k, order, peg) <= most)
    }
  }

  require every k in 0..lanes { sizes[k] == (entry.members[k] & kept[k]).count_ones() }

  claim all.entry_up_to(at, among, peg, most)
    == row_dot(entry.low_weights, sizes) + 256 * row_dot(entry.high_weights, sizes)

  unfold all.entry_up_to(at, among, peg, most)
  unfold row_dot(entry.low_weights, sizes)
  unfold row_dot(entry.high_weights, sizes)
  codes.all_codes_has_each(among.pegs, among.colors)
  prove is_row_of(entry.members, row, among)
  prove every bundle in 0..among.rows * lanes {
    every order in 0..8 {
      if has_bit(common_bits(entry.members, kept, row, bundle), order) {
        among.is_used(bundle, order)
      }
    }
  } by {
    prove bundle / lanes * lanes + bundle % lanes == bundle
  }

  half.sum_by_bundles(
    among,
    bundle => common_bits(entry.members, kept, row, bundle),
    bundle => entry.weight(bundle % lanes),
  )
  prove every code in among.all_codes() {
    has_bit(common_bits(entry.members, kept, row, among.bundle_of(code)), order_of(code))
      == (is_at_most(code, peg, most) and all.holds(at, among, code))
  } by {
    half.has_each_code_once(among, code, among.bundle_of(code), order_of(code))
    prove among.bundle_of(code) / lanes * lanes + among.bundle_of(code) % lanes
      == among.bundle_of(code)
    prove code[peg] == among.color_at(among.bundle_of(code), order_of(code), peg)
  }

  sum_same(
    among.all_codes(),
    code => if is_at_most(code, peg, most) { all.entry_weight(at, among, code) } else { 0 },
    code => if has_bit(
      common_bits(entry.members, kept, row, among.bundle_of(code)),
      order_of(code),
    ) {
      entry.weight(among.bundle_of(code) % lanes)
    } else {
      0
    },
  )
  sums.sum_of_window(
    among.rows * lanes,
    row * lanes,
    lanes,
    bundle => common_bits(entry.members, kept, row, bundle).count_ones()
      * entry.weight(bundle % lanes),
  )
  prove every k in 0..lanes {
    common_bits(entry.members, kept, row, row * lanes + k).count_ones() == sizes[k]
      and entry.weight((row * lanes + k) % lanes) == entry.weight(k)
  }

  sums.sum_of_multiples(
    lanes,
    1,
    k => if 0 <= k < lanes { entry.low_weights[k] * sizes[k] } else { 0 },
    256,
    k => if 0 <= k < lanes { entry.high_weights[k] * sizes[k] } else { 0 },
    k => common_bits(entry.members, kept, row, row * lanes + k).count_ones()
      * entry.weight((row * lanes + k) % lanes),
  )
}

// The number that a code's first few pegs spell.
spec fn lead_of(code: [Color], pegs: Int, colors: Int) -> Int {
  number_of(code.first_items(max(pegs, 0)), colors)
}

proof fn lead_grows(code: [Color], peg: Int, colors: Int, lead: Int, found: Int) {
  require 0 <= peg < code.size, code[peg] < colors, 0 <= found < colors

  spec (before, after) = (lead_of(code, peg, colors), lead_of(code, peg + 1, colors))

  claim (after == lead * colors + found) == (before == lead and code[peg] == found)
  claim (after < lead * colors + found) == (before < lead or (before == lead and code[peg] < found))

  prove code[..peg + 1][..peg] == code[..peg]
  prove after == before * colors + code[peg]
  scaling_keeps_order(before, lead, colors)
}

spec fn is_cut_down(
  entry: Codes,
  start: Codes,
  row: Int,
  among: Half,
  pegs: Int,
  lead: Int,
) -> Bool {
  opaque
  entry.low_weights == start.low_weights
    and entry.high_weights == start.high_weights
    and every k in 0..lanes {
      every order in 0..8 {
        has_bit(entry.members[k], order)
          == (has_bit(start.members[k], order)
            and lead_of(among.code_at(row * lanes + k, order), pegs, among.colors) == lead)
      }
    }
}

// Whether the codes that are left are those that start with the pegs found so far.
spec fn Candidates.is_narrowed(self, start: Candidates, among: Half, pegs: Int, lead: Int) -> Bool {
  identical(@origins, start.origins)
    and @codes.size == start.codes.size == @origins.size
    and every at, entry in @codes {
      is_cut_down(entry, start.codes[at], @origins[at].row, among, pegs, lead)
    }
}

proof fn none_narrowed(all: Candidates, among: Half) {
  require all.is_of(among)

  claim all.is_narrowed(all, among, 0, 0)
  claim all.with_lead(among, 0, 0) == all.total(among) and all.before_lead(among, 0, 0) == 0

  prove every at, entry in all.codes {
    is_cut_down(entry, entry, all.origins[at].row, among, 0, 0)
  } by {
    unfold is_cut_down(entry, entry, all.origins[at].row, among, 0, 0)
  }

  sum_bounds(
    among.all_codes(),
    code => if lead_of(code, 0, among.colors) < 0 { all.weight_of(among, code) } else { 0 },
    0,
    0,
  )
}

proof fn cut_further(
  before: Codes,
  after: Codes,
  start: Codes,
  row: Int,
  among: Half,
  peg: Int,
  lead: Int,
  found: Color,
  kept: Row,
) {
  require is_row_of(start.members, row, among), is_cut_down(before, start, row, among, peg, lead)
  require 0 <= peg < among.pegs, found < among.colors
  require after.low_weights == before.low_weights, after.high_weights == before.high_weights
  require every k in 0..lanes { after.members[k] == before.members[k] & kept[k] }
  require every k in 0..lanes {
    every order in 0..8 {
      has_bit(kept[k], order)
        == (order < 6 and among.color_at(row * lanes + k, order, peg) == found)
    }
  }

  claim is_cut_down(after, start, row, among, peg + 1, lead * among.colors + found)

  unfold is_cut_down(before, start, row, among, peg, lead)
  unfold is_cut_down(after, start, row, among, peg + 1, lead * among.colors + found)
  prove every k in 0..lanes {
    every order in 0..8 {
      has_bit(after.members[k], order)
        == (has_bit(start.members[k], order)
          and lead_of(among.code_at(row * lanes + k, order), peg + 1, among.colors)
            == lead * among.colors + found)
    }
  } by {
    prove has_bit(after.members[k], order)
      == (has_bit(before.members[k], order) and has_bit(kept[k], order))
    if has_bit(start.members[k], order) {
      half.has_each_code_once(among, among.code_at(row * lanes + k, order), row * lanes + k, order)
      lead_grows(among.code_at(row * lanes + k, order), peg, among.colors, lead, found)
    }
  }
}

proof fn narrowed_is_of(all: Candidates, start: Candidates, among: Half, pegs: Int, lead: Int) {
  require start.is_of(among), all.is_narrowed(start, among, pegs, lead)

  claim all.is_of(among)

  prove every at, entry in all.codes { is_row_of(entry.members, all.origins[at].row, among) } by {
    unfold is_cut_down(entry, start.codes[at], all.origins[at].row, among, pegs, lead)
    prove is_row_of(start.codes[at].members, all.origins[at].row, among)
  }
}

proof fn narrowed_weight(
  all: Candidates,
  start: Candidates,
  among: Half,
  pegs: Int,
  lead: Int,
  code: [Color],
) {
  require all.is_narrowed(start, among, pegs, lead), is_code(code, among.pegs, among.colors)

  claim all.weight_of(among, code)
    == if lead_of(code, pegs, among.colors) == lead { start.weight_of(among, code) } else { 0 }

  unfold all.weight_of(among, code)
  unfold start.weight_of(among, code)
  half.has_each_code_once(among, code, among.bundle_of(code), order_of(code))
  prove among.bundle_of(code) / lanes * lanes + among.bundle_of(code) % lanes
    == among.bundle_of(code)
  prove every at in 0..all.codes.size {
    all.entry_weight(at, among, code)
      == if lead_of(code, pegs, among.colors) == lead {
        start.entry_weight(at, among, code)
      } else {
        0
      }
  } by {
    unfold is_cut_down(all.codes[at], start.codes[at], all.origins[at].row, among, pegs, lead)
  }

  if lead_of(code, pegs, among.colors) != lead {
    sum_bounds(range_list(0, all.codes.size), at => all.entry_weight(at, among, code), 0, 0)
  }
}

spec fn Candidates.with_lead(self, among: Half, pegs: Int, lead: Int) -> Int {
  among.all_codes().sum(code => if lead_of(code, pegs, among.colors) == lead {
    @weight_of(among, code)
  } else {
    0
  })
}

spec fn Candidates.before_lead(self, among: Half, pegs: Int, lead: Int) -> Int {
  among.all_codes()
    .sum(code => if lead_of(code, pegs, among.colors) < lead { @weight_of(among, code) } else { 0 })
}

proof fn every_color(all: Candidates, start: Candidates, among: Half, peg: Int, lead: Int) {
  require all.is_narrowed(start, among, peg, lead), 0 <= peg < among.pegs

  claim all.up_to(among, peg, -1) == 0
    and all.up_to(among, peg, among.colors - 1) == start.with_lead(among, peg, lead)

  unfold all.up_to(among, peg, -1)
  unfold all.up_to(among, peg, among.colors - 1)
  codes.all_codes_has_each(among.pegs, among.colors)
  sum_bounds(
    among.all_codes(),
    code => if is_at_most(code, peg, -1) { all.weight_of(among, code) } else { 0 },
    0,
    0,
  )
  prove every code in among.all_codes() {
    is_at_most(code, peg, among.colors - 1)
      and all.weight_of(among, code)
        == if lead_of(code, peg, among.colors) == lead { start.weight_of(among, code) } else { 0 }
  } by {
    narrowed_weight(all, start, among, peg, lead, code)
  }
}

proof fn peg_is_found(
  all: Candidates,
  start: Candidates,
  among: Half,
  peg: Int,
  lead: Int,
  found: Int,
) {
  require all.is_narrowed(start, among, peg, lead), 0 <= peg < among.pegs, 0 <= found < among.colors

  spec next = lead * among.colors + found

  claim start.before_lead(among, peg + 1, next)
    == start.before_lead(among, peg, lead) + all.up_to(among, peg, found - 1)
  claim all.up_to(among, peg, found)
    == start.with_lead(among, peg + 1, next) + all.up_to(among, peg, found - 1)

  unfold all.up_to(among, peg, found)
  unfold all.up_to(among, peg, found - 1)
  codes.all_codes_has_each(among.pegs, among.colors)
  prove every code in among.all_codes() {
    (before, after) = (lead_of(code, peg, among.colors), lead_of(code, peg + 1, among.colors))
    code.size > peg
      and (after == next) == (before == lead and code[peg] == found)
      and (after < next) == (before < lead or (before == lead and code[peg] < found))
      and all.weight_of(among, code)
        == if before == lead { start.weight_of(among, code) } else { 0 }
  } by {
    narrowed_weight(all, start, among, peg, lead, code)
    lead_grows(code, peg, among.colors, lead, found)
  }

  sums.sum_of_both(
    among.all_codes(),
    code => if lead_of(code, peg, among.colors) < lead { start.weight_of(among, code) } else { 0 },
    code => if is_at_most(code, peg, found - 1) { all.weight_of(among, code) } else { 0 },
    code => if lead_of(code, peg + 1, among.colors) < next {
      start.weight_of(among, code)
    } else {
      0
    },
  )
  sums.sum_of_both(
    among.all_codes(),
    code => if lead_of(code, peg + 1, among.colors) == next {
      start.weight_of(among, code)
    } else {
      0
    },
    code => if is_at_most(code, peg, found - 1) { all.weight_of(among, code) } else { 0 },
    code => if is_at_most(code, peg, found) { all.weight_of(among, code) } else { 0 },
  )
}

proof fn code_is_found(start: Candidates, among: Half, code: [Color]) {
  require is_code(code, among.pegs, among.colors)

  spec lead = number_of(code, among.colors)

  claim start.with_lead(among, among.pegs, lead) == start.weight_of(among, code)
  claim start.before_lead(among, among.pegs, lead) == start.weight_before(among, code)

  codes.all_codes_has_each(among.pegs, among.colors)
  prove every each in among.all_codes() {
    lead_of(each, among.pegs, among.colors) == number_of(each, among.colors)
  }

  codes.sum_of_one(code, among.pegs, among.colors, each => start.weight_of(among, each))
}

// Some code is left, since its weight is more than what there is to skip.
proof fn some_code_is_left(all: Candidates, start: Candidates, among: Half, code: [Color]) {
  require is_code(code, among.pegs, among.colors), start.weight_of(among, code) > 0
  require all.is_narrowed(start, among, among.pegs, number_of(code, among.colors))

  claim any entry in all.codes {
    any k in 0..lanes { entry.members[k] != 0 }
  }

  narrowed_weight(all, start, among, among.pegs, number_of(code, among.colors), code)
  unfold all.weight_of(among, code)
  if range_list(0, all.codes.size).first_where(at => all.holds(at, among, code)) is some(at) {
    prove all.codes[at].members[among.bundle_of(code) % lanes] != 0
  } else {
    sum_bounds(range_list(0, all.codes.size), at => all.entry_weight(at, among, code), 0, 0)
  }
}

proof fn only_code_left(
  all: Candidates,
  start: Candidates,
  among: Half,
  code: [Color],
  at: Int,
  lane: Int,
) {
  require start.is_of(among), is_code(code, among.pegs, among.colors)
  require all.is_narrowed(start, among, among.pegs, number_of(code, among.colors))
  require 0 <= at < all.codes.size, 0 <= lane < lanes, all.codes[at].members[lane] != 0

  spec origin = all.origins[at]

  claim among.bundle_of(code) == origin.row * lanes + lane
    and start.has_in(origin.part, among, code)

  (bundle, order) = (origin.row * lanes + lane, masks.first_set_bit(all.codes[at].members[lane]))
  unfold is_cut_down(
    all.codes[at],
    start.codes[at],
    origin.row,
    among,
    among.pegs,
    number_of(code, among.colors),
  )
  prove has_bit(all.codes[at].members[lane], order) and order < 8
  prove is_row_of(start.codes[at].members, origin.row, among) and among.is_used(bundle, order)
  half.has_each_code_once(among, among.code_at(bundle, order), bundle, order)
  codes.number_round_trip(among.code_at(bundle, order), among.colors)
  codes.number_round_trip(code, among.colors)
  prove among.code_at(bundle, order) == code
  prove start.holds(at, among, code)
}

proof fn entry_is_added(before: Candidates, after: Candidates, among: Half, code: [Color]) {
  require before.codes.size == before.origins.size,
    after.codes.size == after.origins.size == before.codes.size + 1
  require identical(after.codes[..before.codes.size], before.codes),
    identical(after.origins[..before.codes.size], before.origins)

  spec last = before.codes.size

  claim after.weight_of(among, code)
    == before.weight_of(among, code) + after.entry_weight(last, among, code)
  claim every part: Size {
    after.has_in(part, among, code)
      == (before.has_in(part, among, code)
        or (after.origins[last].part == part and after.holds(last, among, code)))
  }

  unfold after.weight_of(among, code)
  unfold before.weight_of(among, code)
  prove every at in 0..last {
    identical(after.codes[at], before.codes[at])
      and identical(after.origins[at], before.origins[at])
      and after.holds(at, among, code) == before.holds(at, among, code)
      and after.entry_weight(at, among, code) == before.entry_weight(at, among, code)
  }
}

proof fn lead_within_total(start: Candidates, among: Half, pegs: Int, lead: Int) {
  claim start.with_lead(among, pegs, lead) <= start.total(among)

  sum_le(
    among.all_codes(),
    code => if lead_of(code, pegs, among.colors) == lead {
      start.weight_of(among, code)
    } else {
      0
    },
    code => start.weight_of(among, code),
  )
}

proof fn entries_within_all(all: Candidates, count: Int, among: Half, peg: Int, most: Int) {
  require count <= all.codes.size, most < among.colors

  claim 0 <= all.entries_up_to(count, among, peg, most) <= all.up_to(among, peg, among.colors - 1)

  entries_add_up(all, among, peg, most)
  prove every at in 0..all.codes.size { all.entry_up_to(at, among, peg, most) >= 0 } by {
    unfold all.entry_up_to(at, among, peg, most)
  }

  sums.sum_grows(count, all.codes.size, at => all.entry_up_to(at, among, peg, most))
  unfold all.up_to(among, peg, most)
  unfold all.up_to(among, peg, among.colors - 1)
  sum_le(
    among.all_codes(),
    code => if is_at_most(code, peg, most) { all.weight_of(among, code) } else { 0 },
    code => if is_at_most(code, peg, among.colors - 1) { all.weight_of(among, code) } else { 0 },
  )
}
