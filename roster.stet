// A set of secrets that's small enough to list, each packed into one number.
//
// A guess is scored against eight secrets at a time, with a secret in each lane of a vector.

import sorted/numbers

import ./board { Board, Color }
import ./packing { Packing }
import ./reply { ColorUses, Group, Reply, Tally }

pub const lanes = 8

pub type Roster {
  pub readonly packing: Packing,
  codes: List<u64>,  // The secrets in dictionary order, and then filler up to a whole vector.
  pub readonly size: Size,
}

// The codes can be in any order.
pub fn Roster.new(packing: Packing, take codes: List<u64>) -> Roster {
  numbers.sort_u64s(edit codes)
  Roster.of_sorted(packing, codes)
}

fn Roster.of_sorted(packing: Packing, take codes: List<u64>) -> Roster {
  size = codes.size
  codes.grow_to(size.round_up(lanes), 0)
  Roster { packing, codes, size }
}

pub fn Roster.all(board: Board) -> Roster {
  packing = Packing.new(board)
  var codes = List<u64>()
  codes.reserve(board.code_count.round_up(lanes))

  // allow(slow-guard): a code has at most 32 pegs.
  board.each_code(code => codes.push(packing.pack(code)))
  Roster.of_sorted(packing, codes)
}

// Returns the packed secrets, in dictionary order.
pub fn Roster.secrets(self) -> [u64] { @codes[..@size] }

// Returns the secret at this position in dictionary order.
pub fn Roster.at(self, index: Size) -> List<Color> {
  var secret = List.filled(@packing.pegs, Color(0))
  @packing.unpack(@secrets()[index], edit secret)
  secret
}

// Groups the secrets by their replies to the guess, and keeps the group that's chosen.
pub fn Roster.narrow(edit self, guess: [Color], choose: fn([Group]) -> Group) -> Reply {
  scores = @score_all(guess)
  var tally = Tally.new(@packing.pegs)
  for score in scores[..@size] { tally.add(Int(score >> 8), Int(score & 0xff), 1) }

  reply = choose(tally.groups(@packing.pegs + 1)).reply
  wanted = (reply.exact << 8) | (reply.exact + reply.misplaced)
  var kept = 0
  for i, score in scores[..@size] {
    @codes[kept] = @codes[i]
    kept += Int(score == wanted)
  }

  @size = kept
  @codes.truncate(kept.round_up(lanes))
  reply
}

// Returns a score for each code, with its exact pegs in the high byte and its matched in the low.
simd fn Roster.score_all(self, guess: [Color]) -> List<u16> {
  packing = copy @packing

  // allow(slow-guard): a guess has at most 32 pegs.
  packed_guess = packing.pack(guess)
  uses = ColorUses.new(guess)
  var scores = List.filled(@codes.size, u16(0))
  for at in 0..@codes.size by lanes {
    codes = @codes[at..][..lanes]
    var score = [0; lanes]
    for k in 0..lanes {
      score[k] = (packing.pegs - packing.count_unequal(codes[k], packed_guess)) * 256
    }

    for use in uses.list() {
      all_alike = packing.all_of(use.color)
      for k in 0..lanes {
        score[k] += min(packing.pegs - packing.count_unequal(codes[k], all_alike), Int(use.count))
      }
    }

    edit out = scores[at..][..lanes]
    for k in 0..lanes { out[k] = u16(score[k]) }
  }

  scores
}
