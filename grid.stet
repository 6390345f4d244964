// A large set of secrets, kept as the heads and tails that they're made of.
//
// A reply says two things. How many pegs match depends only on a secret's colors, so a bit for each
// pair of a head's bundle and a tail's bundle records that. How many are exact is a sum over the
// head and the tail, so the set falls into parts, with one for each way of sharing out the sums.
// A secret is in the set if one part has both of its halves, and their bundles are paired.

import masks
import sorted/numbers

import ./bit_lists { BitLists }
import ./board { Board, Color }
import ./census { Census, Scores }
import ./half { Half, Row, batch_rows, lanes }
import ./matches { Mask, Matches, full_mask }
import ./packing { Packing }
import ./reply { Group, Needed, Reply }
import ./roster
import ./search { Candidates }

// No head or tail is in two parts.
type Part {
  heads: List<Row>,
  tails: List<Row>,
  tail_bundles: List<Mask>,  // For each batch, the bundles that have some of these tails.
  partners: List<u16>,  // For each bundle of these heads, how many of these tails it's paired with.
}

pub type Grid {
  pub readonly packing: Packing,
  heads: Half,
  tails: Half,
  pairs: List<Mask>,  // For each batch of tails, a mask for each bundle of heads.
  parts: List<Part>,
  pub readonly size: Size,
}

// Narrows all of a board's secrets by a first guess, as `narrow` does.
pub fn Grid.open(
  board: Board,
  guess: [Color],
  needed: Needed,
  choose: fn([Group]) -> Group,
) -> (Grid, Reply) {
  require guess.size == board.pegs >= 2

  head_pegs = board.pegs.ceil_div(2)
  heads = Half.new(head_pegs, board.colors)
  tails = if board.pegs % 2 == 0 { copy heads } else { Half.new(head_pegs - 1, board.colors) }
  pairs = List.filled(heads.rows * lanes * tails.rows / batch_rows, full_mask)

  // Narrowing only reads a part's heads and tails. Before it, a u16 might not hold the partners.
  parts: List<Part> = [
    Part { heads: heads.all(), tails: tails.all(), tail_bundles: [], partners: [] },
  ]
  size = board.code_count
  var grid = Grid { packing: Packing.new(board), heads, tails, pairs, parts, size }
  reply = grid.narrow(guess, needed, choose)
  (grid, reply)
}

// Whether a list of the secrets would be quicker to narrow. A part costs about as much as a secret
// for each lane that it has.
pub fn Grid.is_sparse(self) -> Bool { @size <= @parts.size * @heads.rows * lanes }

// Groups the secrets by their replies to the guess, and keeps the group that's chosen.
pub fn Grid.narrow(
  edit self,
  guess: [Color],
  needed: Needed,
  choose: fn([Group]) -> Group,
) -> Reply {
  require guess.size == @packing.pegs

  scores = Scores.new(@heads, @tails, guess)
  chosen = choose(@groups(scores, needed))
  @keep_matched(scores.matches, chosen.reply.exact + chosen.reply.misplaced)
  @keep_exact(scores, chosen.reply.exact)
  @size = chosen.size
  chosen.reply
}

fn Grid.groups(self, scores: Scores, needed: Needed) -> List<Group> {
  var counted = Census.new(@heads, @tails, scores)
  for exact in 0..=@heads.pegs by 2 {
    for part in @parts { counted.count(scores, exact, part.heads, part.tails, @pairs) }

    // Few heads have many exact pegs, so the first pass usually settles it.
    if needed == :largest_group and counted.tally.is_decided(exact + 2, @size) {
      return counted.tally.groups(exact + 2)
    }
  }

  counted.tally.groups(@packing.pegs + 1)
}

simd fn Grid.keep_matched(edit self, matches: Matches, matched: Size) {
  var wanted = List.filled(matches.by_head.size, [u64(0); batch_rows])
  for batch in 0..@tails.rows / batch_rows {
    // If the head leaves too many pegs to match, or too few, no tail is wanted.
    for rest, by_head in matches.by_head {
      if matches.tails(batch, rest).get(matched - by_head) is some(mask) { wanted[rest] = mask }
    }

    rest_of = matches.rest_of[..@heads.bundles]
    for bundle, edit mask in @pairs[batch * matches.rest_of.size..][..rest_of.size] {
      kept = wanted[rest_of[bundle]]
      for r in 0..batch_rows { mask[r] &= kept[r] }
    }
  }
}

fn Grid.keep_exact(edit self, scores: Scores, exact: Size) {
  for part in take replace(edit @parts, []) {
    for in_head in max(exact - @tails.pegs, 0)..=min(exact, @heads.pegs) {
      heads = intersect(part.heads, scores.heads_by_exact.chunk(in_head, @heads.rows))
      tails = intersect(part.tails, scores.tails_by_exact.chunk(exact - in_head, @tails.rows))
      if Part.new(heads, tails, @pairs) is some(piece) { @parts.push(piece) }
    }
  }
}

simd fn intersect(a: [Row], b: [Row]) -> List<Row> {
  var rows = copy a
  for row, edit bits in rows {
    other = b[row]
    for k in 0..lanes { bits[k] &= other[k] }
  }

  rows
}

// Leaves out the heads that have no partner, and returns none if that's all of them.
simd fn Part.new(take heads: List<Row>, take tails: List<Row>, pairs: [Mask]) -> Part? {
  var partners = List.filled(heads.size * lanes, u16(0))
  var tail_bundles = List.filled(tails.size / batch_rows, [u64(0); batch_rows])
  for batch, edit occupied in tail_bundles {
    // The number of tails in each bundle, as three binary digits.
    var digits = [full_mask; 3]
    for r in 0..batch_rows {
      members = tails[batch * batch_rows + r]
      occupied[r] = half.occupied(members)
      sizes = half.count_common(members, members)
      for place in 0..3 {
        digits[place][r] = masks.bitmask_x64(k => sizes[k] & (i8(1) << place) != 0)
      }
    }

    for row, members in heads {
      paired = pairs[(batch * heads.size + row) * lanes..][..lanes]
      edit counts = partners[row * lanes..][..lanes]
      for first in 0..half.occupied(members).bit_width() by 8 {
        more = count_paired(paired[first..][..8], digits)
        for k in 0..8 { counts[first + k] += more[k] }
      }
    }
  }

  var survivors = u64(0)
  for row, edit members in heads {
    counts = partners[row * lanes..][..lanes]
    for k in 0..lanes {
      members[k] = if counts[k] == 0 { 0 } else { members[k] }
    }

    survivors |= half.occupied(members)
  }

  if survivors == 0 { none } else { Part { heads, tails, tail_bundles, partners } }
}

// Counts a batch's tails for each of eight bundles of heads.
inline fn count_paired(paired: [Mask], digits: [Mask; 3]) -> [u16; 8] {
  var by_place = [[0; 8]; 3], counts = [u16(0); 8]
  for r in 0..batch_rows {
    var bits = [u64(0); 8]
    for k in 0..8 { bits[k] = paired[k][r] }
    for place in 0..3 {
      for k in 0..8 {
        by_place[place][k] += (bits[k] & digits[place][r]).count_ones()
      }
    }
  }

  for k in 0..8 {
    counts[k] = u16(by_place[0][k] + 2 * by_place[1][k] + 4 * by_place[2][k])
  }

  counts
}

// Returns the bundles of one batch of tails that are paired with this bundle of heads.
inline fn Grid.paired(self, bundle: Size, batch: Size) -> Mask {
  @pairs[batch * @heads.rows * lanes + bundle]
}

// Returns the secret at this position in dictionary order.
pub simd fn Grid.at(self, index: Size) -> List<Color> {
  var secret = List.filled(@packing.pegs, Color(0))
  var heads = Candidates.new(@parts.size * @heads.rows)
  for at, part in @parts {
    for row, members in part.heads {
      partners = part.partners[row * lanes..][..lanes]
      heads.add(at, row, members, k => partners[k])
    }
  }

  head = heads.find(@heads, index, edit secret[..@heads.pegs])
  var tails = Candidates.new(@tails.rows)
  for row, members in @parts[head.part].tails {
    paired = @paired(head.bundle, row / batch_rows)[row % batch_rows]
    var fitting = [u8(0); lanes]
    for k in 0..lanes {
      fitting[k] = if (paired >> k) & 1 != 0 { members[k] } else { 0 }
    }

    tails.add(head.part, row, fitting, _ => 1)
  }

  _ = tails.find(@tails, head.index, edit secret[@heads.pegs..])
  secret
}

// One head, packed as the start of a whole code.
data Head { code: u64, part: u32, bundle: u32 }

// Returns every head that some secret has, in no particular order.
simd fn Grid.list_heads(self) -> List<Head> {
  var bundles = BitLists<(u32, u32)>.new(@parts.size * @heads.rows * 16)
  for at, part in @parts {
    for row, members in part.heads {
      half.each_bit(half.occupied(members), lane => {
        bundles.add(members[lane], (u32(at), u32(row * lanes + lane)))
      })
    }
  }

  var heads = List<Head>()
  heads.reserve(2 * bundles.size())
  bundles.each_bit(((part, bundle), order) => {
    code = @packing.shift(@heads.code(@packing, bundle, order), @tails.pegs)
    heads.push(Head { code, part, bundle })
  })

  heads
}

// Adds every packed secret that has one of these heads to a list, in no particular order.
simd fn Grid.complete(self, heads: [Head], edit secrets: List<u64>) {
  var rows = BitLists<(u64, u32, u32)>.new(batch_rows * heads.size)
  for head in heads {
    for batch, occupied in @parts[head.part].tail_bundles {
      paired = @paired(head.bundle, batch)
      for r in 0..batch_rows {
        rows.add(occupied[r] & paired[r], (head.code, head.part, u32(batch * batch_rows + r)))
      }
    }
  }

  var bundles = BitLists<(u64, Size)>.new(2 * rows.size())
  rows.each_bit(((head, part, row), lane) => {
    bundles.add(@parts[part].tails[row][lane], (head, Int(row) * lanes + lane))
  })

  bundles.each_bit(((head, bundle), order) => {
    secrets.push(head | @tails.code(@packing, bundle, order))
  })
}

// Returns every packed secret, in no particular order.
pub fn Grid.list(self) -> List<u64> {
  var secrets = List<u64>()
  secrets.reserve(@size.round_up(roster.lanes))

  // Taking a few heads at a time keeps the scratch space small on a large board.
  heads = @list_heads()
  for some_heads in heads.chunks(256) { @complete(some_heads, edit secrets) }
  secrets
}

// Calls visit with each packed secret in dictionary order, and stops if it fails.
pub fn Grid.each<E>(self, visit: fn(u64) fails E) fails E {
  var heads = @list_heads(), secrets = List<u64>()
  heads.sort_by(head => head.code)
  for head in heads {
    secrets.clear()
    @complete([head], edit secrets)
    numbers.sort_u64s(edit secrets)
    for secret in secrets { visit(secret) }
  }
}
