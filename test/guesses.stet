// Random codes, for tests to guess.

import random

pub fn any_code(pegs: Int, colors: Int, edit rng: random.Rng) -> List<u8> {
  List.filled_by(pegs, _ => u8(rng.below(colors)))
}

// A few of a board's colors. Codes that are made from so few often match and repeat them.
pub data Palette { colors: List<u8> }

pub fn Palette.new(most: Int, colors: Int, edit rng: random.Rng) -> Palette {
  size = rng.between(1, most)
  Palette { colors: any_code(size, colors, edit rng) }
}

pub fn Palette.code(self, pegs: Int, edit rng: random.Rng) -> List<u8> {
  List.filled_by(pegs, _ => @colors[rng.below(@colors.size)])
}
