// Why listing a grid gives each of its secrets once.
//
// Each stage has a list of entries. The proof follows any one secret, and shows that the entries
// which lead to it are as many at each stage.

part of grid

// A head, packed as the start of a whole code.
spec fn Grid.start_of(self, head: [Color]) -> Int {
  @packing.packed(head) * @packing.base().power(@tails.pegs)
}

spec fn Grid.head_in(self, start: Int) -> [Color] {
  opaque
  codes.code_of(start / max(@packing.base().power(@tails.pegs), 1), @heads.pegs, @packing.base())
}

spec fn Grid.is_start(self, start: Int) -> Bool {
  is_code(@head_in(start), @heads.pegs, @heads.colors) and @start_of(@head_in(start)) == start
}

proof fn start_round_trip(grid: Grid, head: [Color]) {
  require is_code(head, grid.heads.pegs, grid.heads.colors)

  claim grid.head_in(grid.start_of(head)) == head and grid.is_start(grid.start_of(head))

  place = grid.packing.base().power(grid.tails.pegs)
  power_grows_with_exponent(grid.packing.base(), 0, grid.tails.pegs)
  codes.number_round_trip(head, grid.packing.base())
  division_is_unique(grid.start_of(head), place, grid.packing.packed(head), 0)
  unfold grid.head_in(grid.start_of(head))
}

spec fn Grid.head_of(self, secret: [Color]) -> [Color] { secret.first_items(@heads.pegs) }

spec fn Grid.tail_of(self, secret: [Color]) -> [Color] { secret[min(@heads.pegs, secret.size)..] }

spec fn Grid.head_bundle(self, secret: [Color]) -> Int { @heads.bundle_of(@head_of(secret)) }

spec fn Grid.tail_bundle(self, secret: [Color]) -> Int { @tails.bundle_of(@tail_of(secret)) }

spec fn Grid.has_tail(self, part: Int, secret: [Color]) -> Bool {
  @parts.get(part) is some(found) and @tails.has(found.tails, @tail_of(secret))
}

proof fn secret_has_places(grid: Grid, secret: [Color]) {
  require is_code(secret, grid.packing.pegs, grid.packing.colors)

  spec (head, tail) = (grid.head_of(secret), grid.tail_of(secret))

  claim head + tail == secret
    and head == secret[..grid.heads.pegs]
    and tail == secret[grid.heads.pegs..]
  claim is_code(head, grid.heads.pegs, grid.heads.colors)
    and is_code(tail, grid.tails.pegs, grid.tails.colors)
  claim 0 <= grid.head_bundle(secret) < grid.heads.rows * lanes and 0 <= order_of(head) < 6
  claim 0 <= grid.tail_bundle(secret) < grid.tails.rows * lanes and 0 <= order_of(tail) < 6
  claim grid.head_in(grid.start_of(head)) == head

  halves_have_places(grid, secret)
  start_round_trip(grid, head)
}

// Stage 1: the bundles of heads, tagged with their parts.

spec fn Grid.is_head_bit(self, tag: (u32, u32), order: Int) -> Bool {
  @parts.get(tag.0) is some(part)
    and has_bit(lane_of(part.heads, tag.1), order)
    and @heads.is_used(tag.1, order)
}

spec fn Grid.bundle_leads_to(self, tag: (u32, u32), secret: [Color]) -> Bool {
  tag.1 == @head_bundle(secret) and @has_tail(tag.0, secret)
}

// Whether these are the bundles of the first few parts, and the first few of the next.
spec fn Grid.lists_bundles(self, items: [(u64, (u32, u32))], parts: Int, bundles: Int) -> Bool {
  opaque
  (every item in items {
    every order in 0..64 {
      if has_bit(item.0, order) { @is_head_bit(item.1, order) }
    }
  })
    and every secret in @all_codes() {
      items.count(
        item => has_bit(item.0, order_of(@head_of(secret))) and @bundle_leads_to(item.1, secret)
      )
        == parts_with(@parts.first_items(max(parts, 0)), @heads, @tails, secret) + Int(
          @head_bundle(secret) < bundles
            and @parts.get(parts) is some(part)
            and part.has(@heads, @tails, secret)
        )
    }
}

proof fn no_bundles(grid: Grid, items: [(u64, (u32, u32))]) {
  require items.size == 0

  claim grid.lists_bundles(items, 0, 0)

  unfold grid.lists_bundles(items, 0, 0)
  codes.all_codes_has_each(grid.packing.pegs, grid.packing.colors)
  prove every secret in grid.all_codes() { grid.head_bundle(secret) >= 0 } by {
    secret_has_places(grid, secret)
  }
}

proof fn skip_bundles(grid: Grid, items: [(u64, (u32, u32))], part: Int, from: Int, to: Int) {
  require 0 <= part < grid.parts.size, grid.lists_bundles(items, part, from), from <= to
  require every bundle in from..to { lane_of(grid.parts[part].heads, bundle) == 0 }

  claim grid.lists_bundles(items, part, to)

  unfold grid.lists_bundles(items, part, from)
  unfold grid.lists_bundles(items, part, to)
  prove every secret in grid.all_codes() {
    if from <= grid.head_bundle(secret) < to {
      not grid.parts[part].has(grid.heads, grid.tails, secret)
    }
  } by {
    prove secret.size < grid.heads.pegs or grid.head_of(secret) == secret[..grid.heads.pegs]
  }
}

proof fn add_bundle(grid: Grid, items: [(u64, (u32, u32))], part: u32, bundle: u32, bits: u64) {
  require part < grid.parts.size,
    grid.lists_bundles(items, part, bundle),
    bits == lane_of(grid.parts[part].heads, bundle)

  spec more = items + [(bits, (part, bundle))]

  claim grid.lists_bundles(more, part, bundle + 1)

  unfold grid.lists_bundles(items, part, bundle)
  unfold grid.lists_bundles(more, part, bundle + 1)
  codes.all_codes_has_each(grid.packing.pegs, grid.packing.colors)
  prove every order in 0..64 {
    if has_bit(bits, order) { order < 8 and grid.is_head_bit((part, bundle), order) }
  }

  prove every secret in grid.all_codes() {
    (has_bit(bits, order_of(grid.head_of(secret))) and grid.bundle_leads_to((part, bundle), secret))
      == (grid.head_bundle(secret) == bundle
        and grid.parts[part].has(grid.heads, grid.tails, secret))
  } by {
    secret_has_places(grid, secret)
  }
}

proof fn next_part(grid: Grid, items: [(u64, (u32, u32))], part: Int) {
  require 0 <= part < grid.parts.size, grid.lists_bundles(items, part, grid.heads.rows * lanes)

  claim grid.lists_bundles(items, part + 1, 0)

  unfold grid.lists_bundles(items, part, grid.heads.rows * lanes)
  unfold grid.lists_bundles(items, part + 1, 0)
  codes.all_codes_has_each(grid.packing.pegs, grid.packing.colors)
  prove every secret in grid.all_codes() {
    0 <= grid.head_bundle(secret) < grid.heads.rows * lanes
  } by {
    secret_has_places(grid, secret)
  }
}

// Stage 2: the heads.

spec fn Grid.is_head(self, head: Head) -> Bool {
  head.part < @parts.size
    and @is_start(head.code)
    and @heads.has(@parts[head.part].heads, @head_in(head.code))
    and head.bundle == @heads.bundle_of(@head_in(head.code)) < @heads.bundles
}

spec fn Grid.head_leads_to(self, head: Head, secret: [Color]) -> Bool {
  head.code == @start_of(@head_of(secret)) and @has_tail(head.part, secret)
}

spec fn Grid.lists_heads(self, heads: [Head]) -> Bool {
  (every head in heads { @is_head(head) }) and every secret in @all_codes() {
    heads.count(head => @head_leads_to(head, secret)) == parts_with(@parts, @heads, @tails, secret)
  }
}

spec fn Grid.is_made_head(self, head: Head, tag: (u32, u32), order: Int) -> Bool {
  head.part == tag.0
    and head.bundle == tag.1
    and if @heads.is_used(tag.1, order) {
      head.code == @start_of(@heads.code_at(tag.1, order))
    } else {
      true
    }
}

proof fn heads_are_listed(
  grid: Grid,
  items: [(u64, (u32, u32))],
  visits: [((u32, u32), masks.Lane64)],
  heads: [Head],
) {
  require grid.lists_bundles(items, grid.parts.size, 0),
    visits_each(visits, items),
    heads.size == visits.size
  require every at, visit in visits { grid.is_made_head(heads[at], visit.0, visit.1) }

  claim grid.lists_heads(heads)

  unfold grid.lists_bundles(items, grid.parts.size, 0)
  codes.all_codes_has_each(grid.packing.pegs, grid.packing.colors)
  bit_lists.visits_are_set(visits, items, (tag, order) => grid.is_head_bit(tag, order))
  prove every at, head in heads {
    grid.is_head(head)
      and grid.head_in(head.code) == grid.heads.code_at(visits[at].0.1, visits[at].1)
  } by {
    half.has_each_code_once(
      grid.heads,
      grid.heads.code_at(visits[at].0.1, visits[at].1),
      visits[at].0.1,
      visits[at].1,
    )
    start_round_trip(grid, grid.heads.code_at(visits[at].0.1, visits[at].1))
  }

  prove every secret in grid.all_codes() {
    heads.count(head => grid.head_leads_to(head, secret))
      == parts_with(grid.parts, grid.heads, grid.tails, secret)
  } by {
    order = order_of(grid.head_of(secret))
    secret_has_places(grid, secret)
    bit_lists.count_visits(visits, items, order, tag => grid.bundle_leads_to(tag, secret))
    prove every at, visit in visits {
      grid.head_leads_to(heads[at], secret)
        == (visit.1 == order and grid.bundle_leads_to(visit.0, secret))
    } by {
      half.has_each_code_once(grid.heads, grid.head_of(secret), visit.0.1, visit.1)
      prove grid.is_head_bit(visit.0, visit.1) and grid.is_made_head(heads[at], visit.0, visit.1)
    }

    sums.count_side_by_side(
      heads,
      head => grid.head_leads_to(head, secret),
      visits,
      visit => visit.1 == order and grid.bundle_leads_to(visit.0, secret),
    )
  }
}

// Stage 3: the rows of tails that go with each head.

spec fn Grid.tail_bits(self, part: Int, bundle: Int) -> u8 {
  if @parts.get(part) is some(found) { lane_of(found.tails, bundle) } else { 0 }
}

spec fn Grid.is_row_bit(self, tag: (u64, u32, u32), lane: Int) -> Bool {
  @is_start(tag.0) and @tail_bits(tag.1, tag.2 * lanes + lane) != 0
}

spec fn Grid.row_leads_to(self, tag: (u64, u32, u32), secret: [Color]) -> Bool {
  tag.0 == @start_of(@head_of(secret))
    and tag.2 == @tail_bundle(secret) / lanes
    and @has_tail(tag.1, secret)
}

// Whether these are the rows of the first few heads, and the first few of the next.
spec fn Grid.lists_rows(
  self,
  items: [(u64, (u64, u32, u32))],
  heads: [Head],
  done: Int,
  rows: Int,
) -> Bool {
  opaque
  (every item in items {
    every lane in 0..64 {
      if has_bit(item.0, lane) { @is_row_bit(item.1, lane) }
    }
  })
    and every secret in @all_codes() {
      items.count(
        item => has_bit(item.0, @tail_bundle(secret) % lanes) and @row_leads_to(item.1, secret)
      )
        == if @is_paired_code(secret) {
          heads.first_items(max(done, 0)).count(head => @head_leads_to(head, secret)) + Int(
            @tail_bundle(secret) / lanes < rows
              and heads.get(done) is some(next)
              and @head_leads_to(next, secret)
          )
        } else {
          0
        }
    }
}

proof fn no_rows(grid: Grid, items: [(u64, (u64, u32, u32))], heads: [Head]) {
  require items.size == 0

  claim grid.lists_rows(items, heads, 0, 0)

  unfold grid.lists_rows(items, heads, 0, 0)
  codes.all_codes_has_each(grid.packing.pegs, grid.packing.colors)
  prove every secret in grid.all_codes() { grid.tail_bundle(secret) >= 0 } by {
    secret_has_places(grid, secret)
  }
}

proof fn add_row(
  grid: Grid,
  items: [(u64, (u64, u32, u32))],
  heads: [Head],
  done: Int,
  row: u32,
  bits: u64,
) {
  require 0 <= done < heads.size,
    grid.is_head(heads[done]),
    grid.lists_rows(items, heads, done, row)
  require every lane in 0..lanes {
    has_bit(bits, lane)
      == (grid.tail_bits(heads[done].part, row * lanes + lane) != 0
        and is_paired(grid.pairs, grid.heads.rows * lanes, heads[done].bundle, row * lanes + lane))
  }

  spec tag = (heads[done].code, heads[done].part, row)
  spec more = if bits == 0 { items } else { items + [(bits, tag)] }

  claim grid.lists_rows(more, heads, done, row + 1)

  unfold grid.lists_rows(items, heads, done, row)
  unfold grid.lists_rows(more, heads, done, row + 1)
  codes.all_codes_has_each(grid.packing.pegs, grid.packing.colors)
  prove every secret in grid.all_codes() {
    (has_bit(bits, grid.tail_bundle(secret) % lanes) and grid.row_leads_to(tag, secret))
      == (grid.is_paired_code(secret)
        and grid.tail_bundle(secret) / lanes == row
        and grid.head_leads_to(heads[done], secret))
  } by {
    secret_has_places(grid, secret)
    if grid.row_leads_to(tag, secret) {
      prove row * lanes + grid.tail_bundle(secret) % lanes == grid.tail_bundle(secret)
      prove heads[done].bundle == grid.head_bundle(secret)
      prove grid.tail_bits(heads[done].part, grid.tail_bundle(secret)) != 0
    }
  }
}

proof fn next_head(grid: Grid, items: [(u64, (u64, u32, u32))], heads: [Head], done: Int) {
  require 0 <= done < heads.size, grid.lists_rows(items, heads, done, grid.tails.rows)

  claim grid.lists_rows(items, heads, done + 1, 0)

  unfold grid.lists_rows(items, heads, done, grid.tails.rows)
  unfold grid.lists_rows(items, heads, done + 1, 0)
  codes.all_codes_has_each(grid.packing.pegs, grid.packing.colors)
  prove every secret in grid.all_codes() {
    0 <= grid.tail_bundle(secret) < grid.tails.rows * lanes
  } by {
    secret_has_places(grid, secret)
  }
}

// Stage 4: the bundles of tails that go with each head.

spec fn Grid.is_tail_bit(self, tag: (u64, Size), order: Int) -> Bool {
  @is_start(tag.0) and @tails.is_used(tag.1, order)
}

spec fn Grid.pair_leads_to(self, tag: (u64, Size), secret: [Color]) -> Bool {
  tag.0 == @start_of(@head_of(secret)) and tag.1 == @tail_bundle(secret)
}

// How many times some heads give a secret.
spec fn Grid.copies(self, heads: [Head], secret: [Color]) -> Int {
  if @is_paired_code(secret) { heads.count(head => @head_leads_to(head, secret)) } else { 0 }
}

spec fn Grid.lists_pairs(self, items: [(u64, (u64, Size))], heads: [Head]) -> Bool {
  (every item in items {
    item.0 != 0 and every order in 0..64 {
      if has_bit(item.0, order) { @is_tail_bit(item.1, order) }
    }
  })
    and every secret in @all_codes() {
      items.count(
        item => has_bit(item.0, order_of(@tail_of(secret))) and @pair_leads_to(item.1, secret)
      ) == @copies(heads, secret)
    }
}

spec fn Grid.is_made_pair(self, item: (u64, (u64, Size)), tag: (u64, u32, u32), lane: Int) -> Bool {
  item.1.0 == tag.0 and item.1.1 == tag.2 * lanes + lane and item.0 == @tail_bits(tag.1, item.1.1)
}

proof fn pairs_are_listed(
  grid: Grid,
  rows: [(u64, (u64, u32, u32))],
  heads: [Head],
  visits: [((u64, u32, u32), masks.Lane64)],
  items: [(u64, (u64, Size))],
) {
  require grid.lists_rows(rows, heads, heads.size, 0),
    visits_each(visits, rows),
    items.size == visits.size
  require every at, visit in visits { grid.is_made_pair(items[at], visit.0, visit.1) }

  claim grid.lists_pairs(items, heads)

  unfold grid.lists_rows(rows, heads, heads.size, 0)
  codes.all_codes_has_each(grid.packing.pegs, grid.packing.colors)
  bit_lists.visits_are_set(visits, rows, (tag, lane) => grid.is_row_bit(tag, lane))
  prove every at, item in items {
    item.0 != 0 and every order in 0..64 {
      if has_bit(item.0, order) { order < 8 and grid.is_tail_bit(item.1, order) }
    }
  } by {
    prove grid.is_row_bit(visits[at].0, visits[at].1)
      and grid.is_made_pair(item, visits[at].0, visits[at].1)
    prove grid.tails.is_set(grid.parts[visits[at].0.1].tails)
  }

  prove every secret in grid.all_codes() {
    items.count(
      item => has_bit(item.0, order_of(grid.tail_of(secret))) and grid.pair_leads_to(item.1, secret)
    ) == grid.copies(heads, secret)
  } by {
    lane = grid.tail_bundle(secret) % lanes
    secret_has_places(grid, secret)
    bit_lists.count_visits(visits, rows, lane, tag => grid.row_leads_to(tag, secret))
    prove every at, visit in visits {
      (has_bit(items[at].0, order_of(grid.tail_of(secret)))
          and grid.pair_leads_to(items[at].1, secret))
        == (visit.1 == lane and grid.row_leads_to(visit.0, secret))
    }

    sums.count_side_by_side(
      items,
      item => has_bit(item.0, order_of(grid.tail_of(secret)))
        and grid.pair_leads_to(item.1, secret),
      visits,
      visit => visit.1 == lane and grid.row_leads_to(visit.0, secret),
    )
  }
}

// Stage 5: the packed secrets.

spec fn Grid.lists_secrets(self, secrets: [u64], heads: [Head]) -> Bool {
  (every packed in secrets { @packing.is_packed(packed) }) and every secret in @all_codes() {
    secrets.count(packed => @packing.unpacked(packed) == secret) == @copies(heads, secret)
  }
}

spec fn Grid.is_made_secret(self, packed: u64, tag: (u64, Size), order: Int) -> Bool {
  not @is_tail_bit(tag, order)
    or packed == @packing.packed(@head_in(tag.0) + @tails.code_at(tag.1, order))
}

proof fn halves_join(grid: Grid, start: u64, tail: [Color], end: u64) {
  require grid.is_start(start),
    is_code(tail, grid.tails.pegs, grid.tails.colors),
    end == grid.packing.packed(tail)

  claim start | end == grid.packing.packed(grid.head_in(start) + tail)

  codes.number_round_trip(tail, grid.packing.base())
  codes.number_round_trip(grid.head_in(start), grid.packing.base())
  codes.number_by_halves(grid.head_in(start), tail, grid.packing.base())
  packing.joins(grid.packing, grid.packing.packed(grid.head_in(start)), end, grid.tails.pegs)
}

proof fn secret_is_made(grid: Grid, packed: u64, tag: (u64, Size), order: Int, secret: [Color]) {
  require grid.is_tail_bit(tag, order), grid.is_made_secret(packed, tag, order)

  claim grid.packing.is_packed(packed)
  claim if is_code(secret, grid.packing.pegs, grid.packing.colors) {
    (grid.packing.unpacked(packed) == secret)
      == (order == order_of(grid.tail_of(secret)) and grid.pair_leads_to(tag, secret))
  }

  (head, tail) = (grid.head_in(tag.0), grid.tails.code_at(tag.1, order))
  half.has_each_code_once(grid.tails, tail, tag.1, order)
  packing.packs_any_code(grid.packing, head + tail)
  prove grid.head_of(head + tail) == head and grid.tail_of(head + tail) == tail
  if is_code(secret, grid.packing.pegs, grid.packing.colors) {
    secret_has_places(grid, secret)
    half.has_each_code_once(grid.tails, grid.tail_of(secret), tag.1, order)
  }
}

proof fn secrets_are_listed(
  grid: Grid,
  items: [(u64, (u64, Size))],
  heads: [Head],
  visits: [((u64, Size), masks.Lane64)],
  secrets: [u64],
) {
  require grid.lists_pairs(items, heads), visits_each(visits, items), secrets.size == visits.size
  require every at, visit in visits { grid.is_made_secret(secrets[at], visit.0, visit.1) }

  claim grid.lists_secrets(secrets, heads)

  codes.all_codes_has_each(grid.packing.pegs, grid.packing.colors)
  bit_lists.visits_are_set(visits, items, (tag, order) => grid.is_tail_bit(tag, order))
  prove every at, packed in secrets { grid.packing.is_packed(packed) } by {
    secret_is_made(grid, packed, visits[at].0, visits[at].1, [])
  }

  prove every secret in grid.all_codes() {
    secrets.count(packed => grid.packing.unpacked(packed) == secret) == grid.copies(heads, secret)
  } by {
    order = order_of(grid.tail_of(secret))
    secret_has_places(grid, secret)
    bit_lists.count_visits(visits, items, order, tag => grid.pair_leads_to(tag, secret))
    prove every at, visit in visits {
      (grid.packing.unpacked(secrets[at]) == secret)
        == (visit.1 == order and grid.pair_leads_to(visit.0, secret))
    } by {
      secret_is_made(grid, secrets[at], visit.0, visit.1, secret)
    }

    sums.count_side_by_side(
      secrets,
      packed => grid.packing.unpacked(packed) == secret,
      visits,
      visit => visit.1 == order and grid.pair_leads_to(visit.0, secret),
    )
  }
}

proof fn lists_join(
  grid: Grid,
  secrets: [u64],
  heads: [Head],
  more_secrets: [u64],
  more_heads: [Head],
) {
  require grid.lists_secrets(secrets, heads), grid.lists_secrets(more_secrets, more_heads)

  claim grid.lists_secrets(secrets + more_secrets, heads + more_heads)
}

proof fn list_is_members(grid: Grid, secrets: [u64], heads: [Head]) {
  require grid.lists_heads(heads), grid.lists_secrets(secrets, heads)

  spec listed = secrets.map(packed => grid.packing.unpacked(packed))

  claim is_permutation(listed, grid.members())

  codes.all_codes_has_each(grid.packing.pegs, grid.packing.colors)
  prove every secret in listed + grid.members() {
    is_code(secret, grid.packing.pegs, grid.packing.colors)
  }

  prove every secret in listed + grid.members() {
    listed.count_of(secret) == grid.members().count_of(secret)
  } by {
    codes.listed_once(secret, grid.packing.pegs, grid.packing.colors)
    in_one_part(grid, secret)
    prove grid.all_codes().has(secret)
    prove listed.count_of(secret)
      == secrets.count(packed => grid.packing.unpacked(packed) == secret)
    prove grid.members().count_of(secret)
      == if grid.has(secret) { grid.all_codes().count(each => each == secret) } else { 0 }
  }
}

pub proof fn members_rise(grid: Grid) {
  claim roster.is_rising(grid.members(), grid.packing)

  roster.some_codes_rise(grid.packing, secret => grid.has(secret))
}
