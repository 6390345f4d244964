// A large set of secrets, kept as the heads and tails that they're made of.
//
// A reply says two things. How many pegs match depends only on a secret's colors, so a bit for each
// pair of a head's bundle and a tail's bundle records that. How many are exact is a sum over the
// head and the tail, so the set falls into parts, with one for each way of sharing out the sums.
// A secret is in the set if one part has both of its halves, and their bundles are paired.

part proofs/grid
part proofs/grid_bounds
part proofs/grid_each
part proofs/grid_groups
part proofs/grid_list
part proofs/grid_search

import masks
import sorted/numbers

import ./bit_lists { BitLists, visits_each }
import ./board { Board, Color, offer }
import ./census { Census, Pass, Scores }
import ./codes { is_code, number_of }
import ./groups { Group, is_split, leads_to_best }
import ./half { Half, Row, batch_rows, lane_of, lanes, order_of, size_of }
import ./matches { Mask, Matches, batch_lanes, full_mask, has_lane }
import ./packing { Packing, start_fits }
import ./pairs { is_paired, pair_mask, partner_count }
import ./policy { Needed, Policy, choice_is_plain, has_a_choice }
import ./proofs/sums
import ./reply { Reply }
import ./roster
import ./rules { exact_pegs, gives, group_size, matched_pegs }
import ./search { Candidates, is_in_row, is_row_of }
import ./tally { Tally, decided_tally_leads_to_best, full_tally_is_split }

// No head or tail is in two parts.
type Part {
  heads: List<Row>,
  tails: List<Row>,
  tail_bundles: List<Mask>,  // For each batch, the bundles that have some of these tails.
  partners: List<u16>,  // For each bundle of these heads, how many of these tails it's paired with.
}

pub type Grid {
  pub readonly packing: Packing,
  heads: Half,
  tails: Half,
  pairs: List<Mask>,  // For each batch of tails, a mask for each bundle of heads.
  parts: List<Part>,
  pub readonly size: Size,
}
  claim @heads.pegs + @tails.pegs == @packing.pegs
    and @heads.colors == @tails.colors == @packing.colors
  claim @pairs.size == @tails.rows / batch_rows * (@heads.rows * lanes)
  claim are_parts(@parts, @heads, @tails)
  claim @packing.colors.power(@packing.pegs) <= 1 << 32 and @tails.pegs <= @heads.pegs

spec fn Part.has(self, heads: Half, tails: Half, secret: [Color]) -> Bool {
  secret.size >= heads.pegs
    and heads.has(@heads, secret[..heads.pegs])
    and tails.has(@tails, secret[heads.pegs..])
}

spec fn parts_with(parts: [Part], heads: Half, tails: Half, secret: [Color]) -> Int {
  parts.count(part => part.has(heads, tails, secret))
}

spec fn parts_with_head(parts: [Part], bundle: Int, order: Int) -> Int {
  parts.count(part => has_bit(lane_of(part.heads, bundle), order))
}

spec fn Grid.is_paired_code(self, secret: [Color]) -> Bool {
  secret.size >= @heads.pegs
    and is_paired(
      @pairs,
      @heads.rows * lanes,
      @heads.bundle_of(secret[..@heads.pegs]),
      @tails.bundle_of(secret[@heads.pegs..]),
    )
}

spec fn Grid.all_codes(self) -> [List<Color>] { codes.all_codes(@packing.pegs, @packing.colors) }

spec fn Grid.has(self, secret: [Color]) -> Bool {
  @is_paired_code(secret) and parts_with(@parts, @heads, @tails, secret) > 0
}

// The secrets that a grid stands for, in dictionary order.
pub spec fn Grid.members(self) -> [List<Color>] { @all_codes().filter(secret => @has(secret)) }

// Whether the size, which comes from the tally, is the number of the grid's secrets.
pub spec fn Grid.is_counted(self) -> Bool { @size == @members().size > 0 }

// Whether it's also ready to be searched and listed, as it is after any guess.
pub spec fn Grid.is_valid(self) -> Bool {
  @is_counted() and every part in @parts { part.is_indexed(@pairs) }
}

spec fn Grid.has_layout_of(self, other: Grid) -> Bool {
  identical(@packing, other.packing)
    and identical(@heads, other.heads)
    and identical(@tails, other.tails)
}

// Whether the parts are sets of codes, and no head is in two of them.
spec fn are_parts(parts: [Part], heads: Half, tails: Half) -> Bool {
  (every part in parts { heads.is_set(part.heads) and tails.is_set(part.tails) })
    and every bundle in 0..heads.bundles {
      every order in 0..6 { parts_with_head(parts, bundle, order) <= 1 }
    }
}

// Whether a part has some heads, and its last two fields agree with its first two.
spec fn Part.is_indexed(self, pairs: [Mask]) -> Bool {
  opaque
  (any head in 0..@heads.size * lanes { lane_of(@heads, head) != 0 })
    and @partners.size == @heads.size * lanes
    and (every head, count in @partners {
      lane_of(@heads, head) == 0 or count == partner_count(@tails, pairs, @partners.size, head)
    })
    and @tail_bundles.size * batch_rows == @tails.size
    and every tail in 0..@tails.size * lanes {
      has_lane(@tail_bundles[tail / batch_lanes], tail % batch_lanes)
        == (lane_of(@tails, tail) != 0)
    }
}

// Returns all of a board's secrets. They can be split or narrowed, but not yet searched or listed.
internal fn Grid.all(board: Board) -> Grid {
  require board.pegs >= 2

  claim result.packing.pegs == board.pegs and result.packing.colors == board.colors
  claim result.is_counted() and result.members() == codes.all_codes(board.pegs, board.colors)
  claim never panics
  claim terminates

  head_pegs = board.pegs.ceil_div(2)
  proof halves_are_small(board.pegs, board.colors, board.pegs - head_pegs)
  heads = Half.new(head_pegs, board.colors)
  tails = if board.pegs % 2 == 0 { copy heads } else { Half.new(head_pegs - 1, board.colors) }
  pairs = List.filled(heads.rows * lanes * tails.rows / batch_rows, full_mask)

  // Narrowing only reads a part's heads and tails. Before it, a u16 might not hold the partners.
  parts: List<Part> = [
    Part { heads: heads.all(), tails: tails.all(), tail_bundles: [], partners: [] },
  ]
  size = board.code_count
  grid = Grid { packing: Packing.new(board), heads, tails, pairs, parts, size }
  prove every secret in grid.all_codes() { grid.has(secret) } by {
    codes.all_codes_has_each(board.pegs, board.colors)
    halves_have_places(grid, secret)
    sums.table_index(
      grid.tails.bundle_of(secret[head_pegs..]) / batch_lanes,
      grid.heads.bundle_of(secret[..head_pegs]),
      grid.heads.rows * lanes,
      grid.tails.rows / batch_rows,
    )
  }

  prove grid.members() == grid.all_codes()
  grid
}

// Narrows all of a board's secrets by a first guess, as `narrow` does.
internal fn Grid.open(
  board: Board,
  guess: [Color],
  policy: Policy,
  choose: fn([Group], Policy, Int) -> Group,
) -> (Grid, Reply) {
  require guess.size == board.pegs >= 2
  proved require is_code(guess, board.pegs, board.colors)

  claim result.0.packing.pegs == board.pegs and result.0.packing.colors == board.colors
  claim result.0.is_valid()
  claim policy.gives(codes.all_codes(board.pegs, board.colors), guess, result.1)
  claim result.0.members() == codes.all_codes(board.pegs, board.colors)
    .filter(secret => gives(secret, guess, result.1.exact, result.1.misplaced))
  claim never panics
  claim terminates

  var grid = Grid.all(board)
  first_reply = grid.narrow(guess, policy, choose)
  (grid, first_reply)
}

// Whether a list of the secrets would be quicker to narrow. A part costs about as much as a secret
// for each lane that it has.
internal fn Grid.is_sparse(self) -> Bool {
  proved require @is_valid()

  claim never panics

  proof few_parts(self)
  @size <= @parts.size * @heads.rows * lanes
}

// Groups the secrets by their replies to the guess.
internal fn Grid.split(self, guess: [Color]) -> List<Group> {
  require guess.size == @packing.pegs
  proved require is_code(guess, @packing.pegs, @packing.colors)
  proved require @is_counted()

  claim is_split(result, @members(), guess)
  claim never panics
  claim terminates

  @groups(Scores.new(@heads, @tails, guess), :every_group)
}

// Groups the secrets by their replies to the guess, and keeps the group that's chosen.
internal fn Grid.narrow(
  edit self,
  guess: [Color],
  policy: Policy,
  choose: fn([Group], Policy, Int) -> Group,
) -> Reply {
  require guess.size == @packing.pegs
  proved require is_code(guess, @packing.pegs, @packing.colors)
  proved require @is_counted()

  claim @is_valid() and policy.gives((old self).members(), guess, result)

  claim @has_layout_of(old self)
  claim @members()
    == (old self).members().filter(secret => gives(secret, guess, result.exact, result.misplaced))
  claim never panics
  claim terminates

  scores = Scores.new(@heads, @tails, guess)
  groups = @groups(scores, policy.needed())
  prove @members().count(secret => secret == guess) <= 1 by {
    codes.listed_once(guess, @packing.pegs, @packing.colors)
    prove @members().count(secret => secret == guess)
      <= @all_codes().count(secret => secret == guess)
  }

  proof has_a_choice(policy, groups, @members(), guess)
  chosen = choose(groups, policy, guess.size)
  proof choice_is_plain(policy, groups, @members(), guess, chosen)
  prove chosen.reply.exact + chosen.reply.misplaced <= guess.size by {
    codes.all_codes_has_each(@packing.pegs, @packing.colors)
    rules.group_is_possible(@members(), guess, chosen.reply.exact, chosen.reply.misplaced)
  }

  @keep_matched(scores.matches, chosen.reply.exact + chosen.reply.misplaced)
  @keep_exact(scores, chosen.reply.exact)
  @size = chosen.size
  prove every secret in @all_codes() {
    @has(secret)
      == ((old self).has(secret)
        and gives(secret, guess, chosen.reply.exact, chosen.reply.misplaced))
  } by {
    codes.all_codes_has_each(@packing.pegs, @packing.colors)
    halves_have_places(self, secret)
    matches.matched_by_bundles(scores.matches, secret[..@heads.pegs], secret[@heads.pegs..])
  }

  proof sums.filter_twice(
    @all_codes(),
    secret => (old self).has(secret),
    secret => gives(secret, guess, chosen.reply.exact, chosen.reply.misplaced),
    secret => @has(secret),
  )
  proof filter_is(
    (old self).members(),
    secret => gives(secret, guess, chosen.reply.exact, chosen.reply.misplaced),
  )
  prove chosen.size
    == group_size((old self).members(), guess, chosen.reply.exact, chosen.reply.misplaced)
    > 0

  prove @members() == (old self).members()
    .filter(secret => gives(secret, guess, chosen.reply.exact, chosen.reply.misplaced))
  chosen.reply
}

fn Grid.groups(self, scores: Scores, needed: Needed) -> List<Group> {
  proved require scores.is_for(@heads, @tails)

  spec guess = scores.matches.guess

  claim if @is_counted() { leads_to_best(result, @members(), guess) }
  claim if needed == :every_group { is_split(result, @members(), guess) }
  claim never panics
  claim terminates

  var counted = Census.new(@heads, @tails, scores)
  proof nothing_tallied(self, counted.tally, guess)
  for exact in 0..=@heads.pegs by 2 {
    invariant counted.is_ready(scores, exact) and @has_tallied(counted.tally, guess, exact, 0)

    for at, part in @parts {
      invariant counted.is_ready(scores, exact) and @has_tallied(counted.tally, guess, exact, at)

      spec pass = Pass {
        scores,
        low: exact,
        heads: part.heads,
        tails: part.tails,
        pairs: @pairs,
        before: counted.tally,
      }

      proof tally_is_small(self, counted.tally, guess, exact, at)
      counted.count(scores, exact, part.heads, part.tails, @pairs)
      proof part_is_tallied(self, pass, counted.tally, at)
    }

    proof pass_is_tallied(self, counted.tally, guess, exact)
    proof tally_is_small(self, counted.tally, guess, exact + 2, 0)

    // Few heads have many exact pegs, so the first pass usually settles it.
    if needed == :largest_group and counted.tally.is_decided(exact + 2, @size) {
      return @groups_below(counted.tally, exact + 2, proof_only(guess))
    }
  }

  @groups_below(counted.tally, @packing.pegs + 1, proof_only(guess))
}

inline fn Grid.groups_below(
  self,
  tally: Tally,
  below: Size,
  guess: ProofOnly<List<Color>>,
) -> List<Group> {
  proved require tally.is_complete_below(below, @members(), guess)
  proved require below > tally.pegs or tally.has_lead(below, @size)

  claim if @is_counted() { leads_to_best(result, @members(), guess) }
  claim if below > tally.pegs { is_split(result, @members(), guess) }

  groups = tally.groups(below)
  proof if below > tally.pegs { full_tally_is_split(tally, below, groups, @members(), guess) }

  proof if @is_counted() {
    decided_tally_leads_to_best(tally, below, groups, @members(), guess)
  }

  groups
}

simd fn Grid.keep_matched(edit self, matches: Matches, matched: Size) {
  proved require identical(matches.of_heads, @heads) and identical(matches.of_tails, @tails)

  claim identical(self, Grid { ..old self, pairs: @pairs })
  claim every head in 0..@heads.bundles {
    every tail in 0..@tails.rows * lanes {
      is_paired(@pairs, @heads.rows * lanes, head, tail)
        == (is_paired(old @pairs, @heads.rows * lanes, head, tail)
          and matches.matched(head, tail) == matched)
    }
  } by {
    kept_mask_has(old @pairs, matches, matched, head, tail)
  }

  claim never panics
  claim terminates

  spec width = matches.rest_of.size
  var wanted = List.filled(matches.by_head.size, [u64(0); batch_rows])
  for batch in 0..@tails.rows / batch_rows {
    invariant identical(self, Grid { ..old self, pairs: @pairs }) and @pairs.size == old @pairs.size
    invariant wanted.size == matches.by_head.size
    invariant every rest, mask in wanted {
      0 <= matched - matches.by_head[rest] <= matches.tail_pegs or mask == [0; batch_rows]
    }

    invariant every at in batch * width..@pairs.size { @pairs[at] == (old @pairs)[at] }
    invariant every done in 0..batch {
      every head in 0..@heads.bundles {
        pair_mask(@pairs, width, done, head) == kept_mask(old @pairs, matches, matched, done, head)
      }
    }

    // If the head leaves too many pegs to match, or too few, no tail is wanted.
    for rest, by_head in matches.by_head {
      invariant wanted.size == matches.by_head.size
      invariant every each, mask in wanted {
        0 <= matched - matches.by_head[each] <= matches.tail_pegs or mask == [0; batch_rows]
      }

      invariant every done in 0..rest { wanted[done] == wanted_mask(matches, matched, batch, done) }

      if matches.tails(batch, rest).get(matched - by_head) is some(mask) { wanted[rest] = mask }
    }

    spec before = @pairs
    rest_of = matches.rest_of[..@heads.bundles]
    proof scaling_keeps_order(batch, @tails.rows / batch_rows, width)
    keep_wanted(edit @pairs[batch * matches.rest_of.size..][..rest_of.size], wanted, rest_of)
    prove every head in 0..@heads.bundles {
      pair_mask(@pairs, width, batch, head) == kept_mask(old @pairs, matches, matched, batch, head)
    } by {
      prove @pairs[batch * width..][..rest_of.size][head]
        == both(before[batch * width + head], wanted[rest_of[head]])
    }

    prove every done in 0..batch {
      every head in 0..@heads.bundles {
        pair_mask(@pairs, width, done, head) == pair_mask(before, width, done, head)
      }
    } by {
      sums.table_index(done, head, width, batch)
    }
  }
}

inline fn keep_wanted(edit paired: [Mask], wanted: [Mask], rest_of: [u16]) {
  proved require paired.size == rest_of.size and every rest in rest_of { rest < wanted.size }

  claim every bundle, mask in paired {
    rest_of.get(bundle) is some(rest)
      and wanted.get(rest) is some(kept)
      and mask == both((old paired)[bundle], kept)
  }

  claim never panics

  for bundle, edit mask in paired {
    kept = wanted[rest_of[bundle]]
    for r in 0..batch_rows { mask[r] &= kept[r] }
  }
}

fn Grid.keep_exact(edit self, scores: Scores, exact: Size) {
  proved require scores.is_for(@heads, @tails)
  proved require is_code(scores.matches.guess, @packing.pegs, @packing.colors)

  spec guess = scores.matches.guess

  claim @has_layout_of(old self) and @pairs == old @pairs
  claim every part in @parts { part.is_indexed(@pairs) }
  claim every secret in @all_codes() {
    @has(secret) == ((old self).has(secret) and exact_pegs(secret, guess) == exact)
  }

  claim never panics
  claim terminates

  for at, part in take replace(edit @parts, []) {
    invariant @has_layout_of(old self)
      and @pairs == old @pairs
      and are_parts(@parts, @heads, @tails)
    invariant has_shared(self, (old @parts)[..at], none, 0, guess, exact)

    spec done = (old @parts)[..at]
    proof start_part(self, done, part, guess, exact)
    for in_head in max(exact - @tails.pegs, 0)..min(exact, @heads.pegs) + 1 {
      invariant @has_layout_of(old self)
        and @pairs == old @pairs
        and are_parts(@parts, @heads, @tails)
      invariant has_shared(self, done, part, in_head, guess, exact)

      proof layers_are_there(self, scores, in_head, exact - in_head)
      heads = intersect(part.heads, scores.heads_by_exact.chunk(in_head, @heads.rows))
      tails = intersect(part.tails, scores.tails_by_exact.chunk(exact - in_head, @tails.rows))
      prove scores.heads_by_exact.chunk(in_head, @heads.rows)
        == @heads.layer(scores.heads_by_exact, in_head)
      prove scores.tails_by_exact.chunk(exact - in_head, @tails.rows)
        == @tails.layer(scores.tails_by_exact, exact - in_head)
      prove every tail in 0..tails.size * lanes { lane_of(tails, tail) < 64 } by {
        half.set_is_small(@tails, part.tails, tail)
      }

      proof partners_fit_16_bits(self, part, scores, exact - in_head, tails)
      spec (before, cut_heads, cut_tails) = (self, heads, tails)
      cut = Part.new(heads, tails, @pairs)
      spec made = cut
      prove is_cut(before, part, scores, exact, in_head, cut_heads, cut_tails, made)
      proof piece_fits(before, old @parts, at, scores, exact, in_head, cut_heads, cut_tails, made)
      if take cut is some(piece) { @parts.push(piece) }
      proof add_piece(before, self, done, part, scores, exact, in_head, cut_heads, cut_tails, made)
    }

    proof finish_part(
      self,
      done,
      part,
      max(max(exact - @tails.pegs, 0), min(exact, @heads.pegs) + 1),
      guess,
      exact,
    )
    prove done + [part] == (old @parts)[..at + 1]
  }

  proof unfold has_shared(self, (old @parts)[..old @parts.size], none, 0, guess, exact)
}

simd fn intersect(a: [Row], b: [Row]) -> List<Row> {
  proved require a.size == b.size

  claim is_common(result, a, b)
  claim never panics

  var rows = copy a
  for row, edit bits in rows {
    invariant every done in 0..row {
      every k in 0..lanes { done < b.size and rows[done][k] == a[done][k] & b[done][k] }
    }

    other = b[row]
    for k in 0..lanes { bits[k] &= other[k] }
  }

  rows
}

// Leaves out the heads that have no partner, and returns none if that's all of them.
simd fn Part.new(take heads: List<Row>, take tails: List<Row>, pairs: [Mask]) -> Part? {
  proved require tails.size % batch_rows == 0
  proved require every tail in 0..tails.size * lanes { lane_of(tails, tail) < 64 }
  proved require heads.size <= 1 << 19
    and pairs.size == tails.size / batch_rows * (heads.size * lanes)
  proved require set_size(tails) <= u16.max_value()

  claim is_piece(result, heads, tails, pairs)
  claim never panics
  claim terminates

  spec width = heads.size * lanes
  var partners = List.filled(heads.size * lanes, u16(0))
  var tail_bundles = List.filled(tails.size / batch_rows, [u64(0); batch_rows])
  for batch, edit occupied in tail_bundles {
    invariant partners.size == width
    invariant every head, count in partners {
      count <= partners_so_far(tails, pairs, width, head, batch)
    }

    invariant every head, count in partners {
      lane_of(heads, head) == 0 or count == partners_so_far(tails, pairs, width, head, batch)
    }

    invariant every tail in 0..batch * batch_lanes {
      has_lane(tail_bundles[tail / batch_lanes], tail % batch_lanes) == (lane_of(tails, tail) != 0)
    }

    // The number of tails in each bundle, as three binary digits.
    var digits = [full_mask; 3]
    for r in 0..batch_rows {
      invariant every done in 0..r { has_digits(digits, done, tails[batch * batch_rows + done]) }
      invariant every lane in 0..r * lanes {
        has_lane(occupied, lane) == (lane_of(tails, batch * batch_lanes + lane) != 0)
      }

      members = tails[batch * batch_rows + r]
      prove every k in 0..lanes {
        members[k] == lane_of(tails, (batch * batch_rows + r) * lanes + k)
      }

      occupied[r] = half.occupied(members)
      write_digits(edit digits, r, members)
    }

    spec before = partners
    proof scaling_keeps_order(batch, tails.size / batch_rows, width)
    prove every head in 0..width {
      partners_so_far(tails, pairs, width, head, batch)
          + mask_count(pair_mask(pairs, width, batch, head), digits)
        == partners_so_far(tails, pairs, width, head, batch + 1)
        <= set_size(tails)
    } by {
      mask_count_is(pair_mask(pairs, width, batch, head), digits, tails, batch)
      partners_within_set(tails, pairs, width, head, batch + 1)
    }

    prove every head in 0..width {
      pairs[batch * heads.size * lanes..][head] == pair_mask(pairs, width, batch, head)
    }

    add_partners(edit partners, heads, pairs[batch * heads.size * lanes..], digits)
    prove every head, count in partners {
      lane_of(heads, head) == 0 or count == partners_so_far(tails, pairs, width, head, batch + 1)
    } by {
      mask_count_is(pair_mask(pairs, width, batch, head), digits, tails, batch)
    }
  }

  prove every head, count in partners {
    lane_of(heads, head) == 0 or count == partner_count(tails, pairs, width, head)
  } by {
    partners_by_batch(tails, pairs, width, head)
  }

  survivors = drop_unpartnered(edit heads, partners)
  if survivors == 0 { none } else { Part { heads, tails, tail_bundles, partners } }
}

inline fn write_digits(edit digits: [Mask; 3], r: Size, members: Row) {
  proved require r < batch_rows and every bits in members { bits < 64 }

  claim has_digits(digits, r, members)
  claim every place in 0..3 {
    every other in 0..batch_rows {
      other == r or digits[place][other] == (old digits)[place][other]
    }
  }

  claim never panics

  sizes = half.count_common(members, members)
  prove every k in 0..lanes { sizes[k] == members[k].count_ones() <= 6 }
  for place in 0..3 {
    invariant every each in 0..3 {
      every other in 0..batch_rows {
        other == r or digits[each][other] == (old digits)[each][other]
      }
    }

    invariant every done in 0..place {
      every k in 0..lanes {
        has_bit(digits[done][r], k) == (sizes[k] & (i8(1) << done) != 0)
      }
    }

    digits[place][r] = masks.bitmask_x64(k => sizes[k] & (i8(1) << place) != 0)
  }
}

// Adds a batch's tails to the count of each bundle that has some heads.
inline fn add_partners(edit partners: [u16], heads: [Row], pairs: [Mask], digits: [Mask; 3]) {
  proved require partners.size == heads.size * lanes <= pairs.size
  proved require every head, count in partners {
    count + mask_count(pairs[head], digits) <= u16.max_value()
  }

  claim every head, count in partners {
    lane_of(heads, head) == 0
      or count == (old partners)[head] + mask_count(pairs.get(head) else [0; batch_rows], digits)
  }

  claim every head, count in partners {
    count <= (old partners)[head] + mask_count(pairs[head], digits)
  }

  claim never panics

  for row, members in heads {
    invariant every head, count in partners {
      count <= (old partners)[head] + mask_count(pairs[head], digits)
    }

    invariant every head, count in partners {
      if head >= row * lanes {
        count == (old partners)[head]
      } else {
        lane_of(heads, head) == 0
          or count
            == (old partners)[head] + mask_count(pairs.get(head) else [0; batch_rows], digits)
      }
    }

    add_row_partners(
      edit partners[row * lanes..][..lanes],
      members,
      pairs[row * lanes..][..lanes],
      digits,
    )
  }
}

inline fn add_row_partners(edit counts: [u16], members: Row, paired: [Mask], digits: [Mask; 3]) {
  require counts.size == lanes and paired.size == lanes
  proved require every k in 0..lanes {
    counts[k] + mask_count(paired[k], digits) <= u16.max_value()
  }

  claim every k in 0..lanes {
    members[k] == 0 or counts[k] == (old counts)[k] + mask_count(paired[k], digits)
  }

  claim every k in 0..lanes { counts[k] <= (old counts)[k] + mask_count(paired[k], digits) }
  claim never panics

  width = half.occupied(members).bit_width()
  prove every k in 0..lanes { members[k] == 0 or k < width }
  for first in 0..width by 8 {
    invariant first % 8 == 0
    invariant every k in 0..lanes {
      counts[k] == (old counts)[k] + if k < first { mask_count(paired[k], digits) } else { 0 }
    }

    more = count_paired(paired[first..][..8], digits)
    for k in 0..8 {
      invariant every lane in 0..lanes {
        counts[lane]
          == (old counts)[lane]
            + if lane < first + k { mask_count(paired[lane], digits) } else { 0 }
      }

      prove more[k] == mask_count(paired[first + k], digits)
      counts[first + k] += more[k]
    }
  }
}

// Counts a batch's tails for each of eight bundles of heads.
inline fn count_paired(paired: [Mask], digits: [Mask; 3]) -> [u16; 8] {
  require paired.size == 8

  claim every k in 0..8 { result[k] == mask_count(paired[k], digits) }

  var by_place = [[0; 8]; 3], counts = [u16(0); 8]
  for r in 0..batch_rows {
    invariant every place in 0..3 {
      every k in 0..8 {
        by_place[place][k] == ones_so_far(paired[k], digits[place], r)
      }
    }

    var bits = [u64(0); 8]
    for k in 0..8 { bits[k] = paired[k][r] }
    for place in 0..3 {
      invariant every each in 0..3 {
        every k in 0..8 {
          by_place[each][k]
            == ones_so_far(paired[k], digits[each], if each < place { r + 1 } else { r })
        }
      }

      for k in 0..8 {
        by_place[place][k] += (bits[k] & digits[place][r]).count_ones()
      }
    }
  }

  for k in 0..8 {
    counts[k] = u16(by_place[0][k] + 2 * by_place[1][k] + 4 * by_place[2][k])
  }

  counts
}

// Empties each bundle that has no partner, and returns 0 if no head is left.
inline fn drop_unpartnered(edit heads: [Row], partners: [u16]) -> u64 {
  proved require partners.size == heads.size * lanes

  claim every head in 0..heads.size * lanes {
    lane_of(heads, head) == if partners.get(head) == 0 { 0 } else { lane_of(old heads, head) }
  }

  claim (result == 0) == every head in 0..heads.size * lanes { lane_of(heads, head) == 0 }
  claim never panics

  var survivors = u64(0)
  for row, edit members in heads {
    invariant every head in 0..row * lanes {
      lane_of(heads, head) == if partners.get(head) == 0 { 0 } else { lane_of(old heads, head) }
    }

    invariant (survivors == 0) == every head in 0..row * lanes { lane_of(heads, head) == 0 }

    counts = partners[row * lanes..][..lanes]
    for k in 0..lanes {
      members[k] = if counts[k] == 0 { 0 } else { members[k] }
    }

    survivors |= half.occupied(members)
    spec first = masks.first_set_bit(half.occupied(members))
    prove half.occupied(members) == 0 or lane_of(heads, row * lanes + first) != 0
  }

  survivors
}

// Returns the bundles of one batch of tails that are paired with this bundle of heads.
inline fn Grid.paired(self, bundle: Size, batch: Size) -> Mask {
  proved require bundle < @heads.rows * lanes and batch < @tails.rows / batch_rows

  claim never panics

  proof sums.table_index(batch, bundle, @heads.rows * lanes, @tails.rows / batch_rows)
  @pairs[batch * @heads.rows * lanes + bundle]
}

// Returns the secret at this position in dictionary order.
internal simd fn Grid.at(self, index: Size) -> List<Color> {
  proved require @is_valid() and index < @size

  claim result == @members()[index]
  claim never panics
  claim terminates

  var secret = List.filled(@packing.pegs, Color(0))
  heads = @head_candidates()
  spec all_heads = heads
  proof heads_weigh_size(self, heads)
  head = heads.find(@heads, index, edit secret[..@heads.pegs])

  spec head_code = secret[..@heads.pegs]
  proof codes.is_listed(head_code, @heads.pegs, @heads.colors)
  tails = @tail_candidates(head.part, head.bundle, proof_only(head_code))
  spec all_tails = tails
  proof tails_weigh_head(self, all_heads, tails, head_code)
  _ = tails.find(@tails, head.index, edit secret[@heads.pegs..])

  spec tail_code = secret[@heads.pegs..]
  prove secret == head_code + tail_code
  proof codes.is_listed(tail_code, @tails.pegs, @tails.colors)
  proof secret_is_found(self, all_heads, all_tails, head_code, tail_code)
  secret
}

// Returns every head, weighed by its partners.
inline fn Grid.head_candidates(self) -> Candidates {
  proved require @is_valid()

  claim @offers_heads(result, @parts.size, 0)
  claim never panics

  proof heads_have_rows(self)
  proof few_parts(self)
  var heads = Candidates.new(@parts.size * @heads.rows)
  for at, part in @parts {
    invariant @offers_heads(heads, at, 0)

    proof unfold part.is_indexed(@pairs)
    for row, members in part.heads {
      invariant @offers_heads(heads, at, row)

      partners = part.partners[row * lanes..][..lanes]
      proof set_has_rows(@heads, part.heads, row)
      prove every head in @heads.all_codes() {
        bundle = @heads.bundle_of(head)
        is_in_row(members, row, @heads, head)
            == (bundle / lanes == row and @heads.has(part.heads, head))
          and (bundle / lanes != row
            or @secrets_with(head, at + 1)
              == @secrets_with(head, at)
                + if @heads.has(part.heads, head) { partners[bundle % lanes] } else { 0 })
      } by {
        partners_are_secrets(self, head, at, part)
      }

      heads.add(at, row, members, partners, proof_only(@heads))
    }
  }

  heads
}

// Returns the tails that go with one head.
inline fn Grid.tail_candidates(
  self,
  part: Size,
  bundle: Size,
  head: ProofOnly<List<Color>>,
) -> Candidates {
  proved require is_code(head, @heads.pegs, @heads.colors) and bundle == @heads.bundle_of(head)
  proved require part < @parts.size and @heads.has(@parts[part].heads, head)

  claim @offers_tails(result, head, @tails.rows)
  claim never panics

  proof tails_have_rows(self)
  var tails = Candidates.new(@tails.rows)
  for row, members in @parts[part].tails {
    invariant @offers_tails(tails, head, row)

    paired = @paired(bundle, row / batch_rows)[row % batch_rows]
    var fitting = [u8(0); lanes]
    for k in 0..lanes {
      fitting[k] = if (paired >> k) & 1 != 0 { members[k] } else { 0 }
    }

    proof set_has_rows(@tails, @parts[part].tails, row)
    prove every k in 0..lanes {
      fitting[k]
        == if is_paired(@pairs, @heads.rows * lanes, bundle, row * lanes + k) {
          members[k]
        } else {
          0
        }
    }

    prove every tail in @tails.all_codes() {
      is_in_row(fitting, row, @tails, tail)
        == (@tails.bundle_of(tail) / lanes == row and @has(head + tail))
    } by {
      tail_in_its_part(self, part, head, tail)
      prove @tails.bundle_of(tail) / lanes * lanes + @tails.bundle_of(tail) % lanes
        == @tails.bundle_of(tail)
    }

    tails.add(part, row, fitting, [1; lanes], proof_only(@tails))
  }

  tails
}

// One head, packed as the start of a whole code.
data Head { code: u64, part: u32, bundle: u32 }

// Returns every head that some secret has, in no particular order.
simd fn Grid.list_heads(self) -> List<Head> {
  proved require @is_valid()

  claim @lists_heads(result)
  claim never panics
  claim terminates

  proof few_parts(self)
  var bundles = BitLists<(u32, u32)>.new(@parts.size * @heads.rows * 16)
  proof no_bundles(self, bundles.items)
  for at, part in @parts {
    invariant @lists_bundles(bundles.items, at, 0)

    for row, members in part.heads {
      invariant @lists_bundles(bundles.items, at, row * lanes)

      spec var next = 0
      var left = half.occupied(members)
      while left != 0 {
        decreases left
        invariant 0 <= next <= lanes and @lists_bundles(bundles.items, at, row * lanes + next)
        invariant every k in 0..lanes { has_bit(left, k) == (k >= next and members[k] != 0) }

        lane = masks.first_set_bit(left)
        (part_number, bundle) = (u32(at), u32(row * lanes + lane))
        proof skip_bundles(self, bundles.items, at, row * lanes + next, bundle)
        proof add_bundle(self, bundles.items, part_number, bundle, members[lane])
        bundles.add(members[lane], (part_number, bundle))
        left = masks.clear_first_set_bit(left)
        spec next = lane + 1
      }

      proof skip_bundles(self, bundles.items, at, row * lanes + next, (row + 1) * lanes)
    }

    proof next_part(self, bundles.items, at)
  }

  spec items = bundles.items
  visits = bundles.set_bits()
  proof unfold @lists_bundles(items, @parts.size, 0)
  proof bit_lists.visits_are_set(visits, items, (tag, order) => @is_head_bit(tag, order))
  heads = visits.map(visit => @make_head(visit.0, visit.1))
  proof heads_are_listed(self, items, visits, heads)
  heads
}

inline fn Grid.make_head(self, tag: (u32, u32), order: Size) -> Head {
  proved require @is_head_bit(tag, order)

  claim @is_made_head(result, tag, order)

  (part, bundle) = tag
  proof half.has_each_code_once(@heads, @heads.code_at(bundle, order), bundle, order)
  proof start_fits(@packing, @heads.code_at(bundle, order), @tails.pegs)
  Head { code: @packing.shift(@heads.code(@packing, bundle, order), @tails.pegs), part, bundle }
}

// Adds every packed secret that has one of these heads to a list, in no particular order.
simd fn Grid.complete(self, heads: [Head], edit secrets: List<u64>) {
  proved require @is_valid() and every head in heads { @is_head(head) }
  proved require heads.size <= 256

  claim (old secrets).is_prefix_of(secrets) and @lists_secrets(secrets[old secrets.size..], heads)
  claim never panics
  claim terminates

  rows = @rows_of_tails(heads)
  spec row_items = rows.items
  row_visits = rows.set_bits()
  proof unfold @lists_rows(row_items, heads, heads.size, 0)
  proof bit_lists.visits_are_set(row_visits, row_items, (tag, lane) => @is_row_bit(tag, lane))
  bundles = row_visits.map(visit => @make_pair(visit.0, visit.1))
  proof pairs_are_listed(self, row_items, heads, row_visits, bundles)

  spec items = bundles
  visits = BitLists.of(bundles).set_bits()
  proof bit_lists.visits_are_set(visits, items, (tag, order) => @is_tail_bit(tag, order))
  secrets.extend(visits.map(visit => @make_secret(visit.0, visit.1)))
  proof secrets_are_listed(self, items, heads, visits, secrets[old secrets.size..])
}

// Returns, for each head and each row of tails, the bundles that go with it.
inline fn Grid.rows_of_tails(self, heads: [Head]) -> BitLists<(u64, u32, u32)> {
  proved require @is_valid() and every head in heads { @is_head(head) }
  proved require heads.size <= 256

  claim @lists_rows(result.items, heads, heads.size, 0)
  claim never panics

  var rows = BitLists<(u64, u32, u32)>.new(batch_rows * heads.size)
  proof no_rows(self, rows.items, heads)
  for at, head in heads {
    invariant @lists_rows(rows.items, heads, at, 0)

    proof unfold @parts[head.part].is_indexed(@pairs)
    for batch, occupied in @parts[head.part].tail_bundles {
      invariant @lists_rows(rows.items, heads, at, batch * batch_rows)

      paired = @paired(head.bundle, batch)
      for r in 0..batch_rows {
        invariant @lists_rows(rows.items, heads, at, batch * batch_rows + r)

        row = u32(batch * batch_rows + r)
        prove every lane in 0..lanes {
          has_bit(occupied[r], lane) == (@tail_bits(head.part, row * lanes + lane) != 0)
            and has_bit(paired[r], lane)
              == is_paired(@pairs, @heads.rows * lanes, head.bundle, row * lanes + lane)
        }

        proof add_row(self, rows.items, heads, at, row, occupied[r] & paired[r])
        rows.add(occupied[r] & paired[r], (head.code, head.part, row))
      }
    }

    proof next_head(self, rows.items, heads, at)
  }

  rows
}

inline fn Grid.make_pair(self, tag: (u64, u32, u32), lane: masks.Lane64) -> (u64, (u64, Size)) {
  proved require @is_row_bit(tag, lane)

  claim @is_made_pair(result, tag, lane)

  (head, part, row) = tag
  (@parts[part].tails[row][lane], (head, Int(row) * lanes + lane))
}

inline fn Grid.make_secret(self, tag: (u64, Size), order: Size) -> u64 {
  proved require @is_tail_bit(tag, order)

  claim @is_made_secret(result, tag, order)

  (head, bundle) = tag
  tail = @tails.code(@packing, bundle, order)
  proof half.has_each_code_once(@tails, @tails.code_at(bundle, order), bundle, order)
  proof halves_join(self, head, @tails.code_at(bundle, order), tail)
  head | tail
}

// Returns every packed secret, in no particular order.
internal fn Grid.list(self) -> List<u64> {
  proved require @is_valid()

  claim every packed in result { @packing.is_packed(packed) }
  claim is_permutation(result.map(packed => @packing.unpacked(packed)), @members())
  claim never panics
  claim terminates

  var secrets = List<u64>()
  secrets.reserve(@size.round_up(roster.lanes))

  // Taking a few heads at a time keeps the scratch space small on a large board.
  heads = @list_heads()
  var done = 0
  while done < heads.size {
    invariant 0 <= done <= heads.size and @lists_secrets(secrets, heads[..done])

    some_heads = heads[done..].first_items(256)
    spec before = secrets
    @complete(some_heads, edit secrets)
    proof lists_join(self, before, heads[..done], secrets[before.size..], some_heads)
    prove before + secrets[before.size..] == secrets
      and identical(heads[..done] + some_heads, heads[..done + some_heads.size])
    done += some_heads.size
  }

  proof list_is_members(self, secrets, heads)
  secrets
}

// Calls visit with each secret in dictionary order, and stops if it fails.
internal fn Grid.each<E>(self, visit: fn([Color]) fails E) fails E {
  proved require @is_valid()

  claim before offer(code, _) { @members().get(offer.calls.size) == code } except [visit]
  claim if succeeds { offer.calls.size == @members().size } except [visit]

  heads = @sorted_heads()
  proof none_or_all_given(self, heads)
  var secrets = List<u64>(), secret = List.filled(@packing.pegs, Color(0))
  for at, head in heads {
    invariant offer.calls.size == @given_by(heads[..at]) and secret.size == @packing.pegs

    @sorted_secrets(head, edit secrets)
    proof head_is_given(self, heads, at, head, secrets)
    for done, packed in secrets {
      invariant offer.calls.size == @given_by(heads[..at]) + done and secret.size == @packing.pegs

      proof is_next_in_order(self, heads, at, head, secrets, done)
      @packing.unpack(packed, edit secret)
      offer(secret, visit)
    }
  }
}

fn Grid.sorted_heads(self) -> List<Head> {
  proved require @is_valid()

  claim @are_sorted_heads(result)
  claim never panics

  var heads = @list_heads()
  heads.sort_by(head => head.code)
  heads
}

// Replaces a list with one head's packed secrets, in order.
fn Grid.sorted_secrets(self, head: Head, edit secrets: List<u64>) {
  proved require @is_valid() and @is_head(head)

  claim @lists_secrets(secrets, [head]) and secrets.is_sorted()
  claim never panics

  secrets.clear()
  @complete([head], edit secrets)
  numbers.sort_u64s(edit secrets)
}
