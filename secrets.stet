// A set of secrets, at one bit each.
//
// A secret is cut into a head, which is its first pegs, and a tail. Heads and tails are each
// numbered in dictionary order. The tails' colors are stored once, in batches of 64, and every head
// shares them. So a block, which is one head with one batch of tails, only needs a mask to say
// which of its 64 secrets are in the set. A million secrets take 256 KB.

import masks

import ./board { Board, Color, max_pegs }
import ./reply { Group, Reply }
import ./scorer { HeadScore, Row, Scorer, lanes }

// A tail gets pegs until there are this many tails, so that the work on a head is shared widely.
const enough_tails = 512

// Bit k of members stands for this head followed by tail k of this batch.
type Block { head: u32, batch: u32, members: u64 }

pub type SecretSet {
  board: Board,
  tail_pegs: Size,
  tail_colors: List<Row>,  // For each batch, a row for each peg of the tail.
  blocks: List<Block>,     // In dictionary order, and none is empty.
  pub readonly size: Size,
}

// Returns every secret that the board allows.
pub fn SecretSet.all(board: Board) -> SecretSet {
  var tail_pegs = 1
  while tail_pegs < board.pegs and board.colors.pow(tail_pegs) < enough_tails { tail_pegs += 1 }

  heads = board.colors.pow(board.pegs - tail_pegs)
  tails = board.colors.pow(tail_pegs)
  batches = tails.ceil_div(lanes)

  var blocks = List<Block>()
  blocks.reserve(heads * batches)
  for head in 0..heads {
    for batch in 0..batches {
      // The last batch may not be full.
      unused_lanes = max((batch + 1) * lanes - tails, 0)
      members = u64.max_value() >> unused_lanes
      blocks.push(Block { head: u32(head), batch: u32(batch), members })
    }
  }

  tail_colors = lay_out_tails(tails, tail_pegs, board.colors)
  SecretSet { board, tail_pegs, tail_colors, blocks, size: heads * tails }
}

fn lay_out_tails(tails: Size, tail_pegs: Size, colors: Int) -> List<Row> {
  var rows = List.filled(tails.ceil_div(lanes) * tail_pegs, [u8(0); lanes])
  var code = List.filled(tail_pegs, Color(0))
  for tail in 0..tails {
    spell(tail, colors, edit code)
    for peg, color in code { rows[tail / lanes * tail_pegs + peg][tail % lanes] = color }
  }

  rows
}

// Fills in the code that has this number in dictionary order.
fn spell(number: Size, colors: Int, edit code: [Color]) {
  var rest = number
  for peg in reverse 0..code.size {
    code[peg] = Color(rest % colors)
    rest /= colors
  }
}

fn SecretSet.head_pegs(self) -> Size { @board.pegs - @tail_pegs }

// Fills in the secret for the lowest bit of members, which is part of the block's mask.
fn SecretSet.spell_first(self, block: Block, members: u64, edit secret: [Color]) {
  head_pegs = @head_pegs()
  spell(block.head, @board.colors, edit secret[..head_pegs])
  tail = Int(block.batch) * lanes + masks.first_set_bit(members)
  spell(tail, @board.colors, edit secret[head_pegs..])
}

// Returns the secret at this position in dictionary order.
pub fn SecretSet.at(self, index: Size) -> List<Color> {
  require index < @size

  var to_skip = index
  for block in @blocks {
    if to_skip >= block.members.count_ones() {
      to_skip -= block.members.count_ones()
      continue
    }

    var members = block.members, secret = List.filled(@board.pegs, Color(0))
    for _ in 0..to_skip { members = masks.clear_first_set_bit(members) }
    @spell_first(block, members, edit secret)
    return secret
  }

  panic("the blocks hold as many secrets as the set's size")
}

// Calls visit with each secret in dictionary order, and stops if it fails.
pub fn SecretSet.each<E>(self, visit: fn([Color]) fails E) fails E {
  var secret = List.filled(@board.pegs, Color(0))
  for block in @blocks {
    var members = block.members
    while members != 0 {
      decreases members

      @spell_first(block, members, edit secret)
      visit(secret)
      members = masks.clear_first_set_bit(members)
    }
  }
}

pub fn SecretSet.scorer_for(self, guess: [Color]) -> Scorer {
  require guess.size == @board.pegs

  Scorer.new(guess, @tail_pegs, @tail_colors)
}

fn SecretSet.score_head(self, scorer: Scorer, head: u32) -> HeadScore {
  var code = [Color(0); max_pegs]
  spell(head, @board.colors, edit code[..@head_pegs()])
  scorer.score_head(code[..@head_pegs()])
}

// The number of secrets, by their exact pegs and then their matched pegs.
type Tally = [[Int; max_pegs + 1]; max_pegs + 1]

// Returns a group for each reply that some secret gives to the scorer's guess.
pub fn SecretSet.groups(self, scorer: Scorer) -> List<Group> {
  var tally: Tally = [[0; max_pegs + 1]; max_pegs + 1]
  for blocks in @blocks.chunks_by(block => block.head) {
    head = @score_head(scorer, blocks[0].head)
    if @tail_pegs < short_tail_scores {
      tally_by_reply(scorer, head, blocks, edit tally)
    } else {
      tally_by_secret(scorer, head, blocks, edit tally)
    }
  }

  var groups = List<Group>()
  for exact in 0..=@board.pegs {
    for matched in exact..=@board.pegs {
      size = tally[exact][matched]
      if size > 0 {
        groups.push(Group { reply: Reply { exact, misplaced: matched - exact }, size })
      }
    }
  }

  groups
}

// A tail of up to three pegs, as with eight colors or more, adds 0 to 3 to each of a head's scores.
const short_tail_scores = 4

// Adds one head's blocks to the tally, if tails are short. A block then has at most 16 replies, and
// counting a mask for each is about three times as fast as visiting its secrets.
simd fn tally_by_reply(scorer: Scorer, head: HeadScore, blocks: [Block], edit tally: Tally) {
  // By what the tail adds to each score. These can't wrap, as the whole set fits in an Int.
  var sizes = [[0; short_tail_scores]; short_tail_scores]
  for block in blocks {
    scores = scorer.score_batch(head, block.batch)
    var with_matched = [u64(0); short_tail_scores]
    for m in 0..short_tail_scores {
      with_matched[m] = block.members & lanes_equal(scores.matched, head.matched + u8(m))
    }

    for e in 0..short_tail_scores {
      with_exact = lanes_equal(scores.exact, head.exact + u8(e))
      for m in 0..short_tail_scores {
        sizes[e][m] = sizes[e][m] +% (with_exact & with_matched[m]).count_ones()
      }
    }
  }

  for e, row in sizes {
    for m, size in row { tally[Int(head.exact) + e][Int(head.matched) + m] += size }
  }
}

inline fn lanes_equal(row: Row, value: u8) -> u64 { masks.bitmask_x64(k => row[k] == value) }

// The same for any tails. Longer ones have too many replies for a mask each to pay.
simd fn tally_by_secret(scorer: Scorer, head: HeadScore, blocks: [Block], edit tally: Tally) {
  for block in blocks {
    scores = scorer.score_batch(head, block.batch)
    var members = block.members
    while members != 0 {
      decreases members

      lane = masks.first_set_bit(members)
      tally[scores.exact[lane]][scores.matched[lane]] += 1
      members = masks.clear_first_set_bit(members)
    }
  }
}

// Removes every secret that gives another reply to the scorer's guess.
pub fn SecretSet.keep(edit self, scorer: Scorer, reply: Reply) {
  var start = 0
  while start < @blocks.size {
    head = @blocks[start].head
    var end = start + 1
    while end < @blocks.size and @blocks[end].head == head { end += 1 }
    narrow_blocks(scorer, @score_head(scorer, head), reply, edit @blocks[start..end])
    start = end
  }

  @blocks.retain(block => block.members != 0)
  @size = @blocks.sum(block => block.members.count_ones())
}

simd fn narrow_blocks(scorer: Scorer, head: HeadScore, reply: Reply, edit blocks: [Block]) {
  exact = u8(reply.exact)
  matched = u8(reply.exact + reply.misplaced)
  for edit block in blocks {
    scores = scorer.score_batch(head, block.batch)
    block.members &= lanes_equal(scores.exact, exact) & lanes_equal(scores.matched, matched)
  }
}
