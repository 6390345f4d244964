// The colors that a guess uses. Only those can be matched, so the vector code looks at no others.

part proofs/color_uses

import ./board { Color, max_pegs }
import ./proofs/sums
import ./rules { matched_pegs, pegs_of }

pub data ColorUse { color: Color, count: u8 }

// Each color of a guess once, with the number of pegs that have it.
pub type ColorUses { uses: [ColorUse; max_pegs], size: Size } where size <= max_pegs

pub spec fn lists_colors(uses: [ColorUse], guess: [Color]) -> Bool {
  opaque
  (every use in uses { use.count == pegs_of(guess, use.color) }) and every color in 0..256 {
    uses.count(use => use.color == color) == Int(pegs_of(guess, color) > 0)
  }
}

internal fn ColorUses.new(guess: [Color]) -> ColorUses {
  proved require guess.size <= max_pegs

  claim lists_colors(result.list(), guess)
  claim never panics
  claim terminates

  var counts = [u8(0); 256], uses = [ColorUse { color: 0, count: 0 }; max_pegs], size = 0
  for peg, color in guess {
    invariant every each in 0..256 { counts[each] == pegs_of(guess[..peg], each) }

    counts[color] += 1
  }

  for peg, color in guess {
    invariant 0 <= size <= min(peg, max_pegs)
    invariant every use in uses[..size] { use.count == pegs_of(guess, use.color) }
    invariant every each in 0..256 {
      is_listed = pegs_of(guess[..peg], each) > 0
      uses[..size].count(use => use.color == each) == Int(is_listed)
        and counts[each] == if is_listed { 0 } else { pegs_of(guess, each) }
    }

    spec listed = uses[..size]

    // A color that has been listed has a count of 0, and its second entry is written over.
    count = replace(edit counts[color], 0)
    uses[size] = ColorUse { color, count }
    size += Int(count > 0)
    prove pegs_of(guess, color) > 0
    prove uses[..size] == if count > 0 { listed + [ColorUse { color, count }] } else { listed }
  }

  ColorUses { uses, size }
}

pub inline fn ColorUses.list(self) -> [ColorUse] { @uses[..@size] }
