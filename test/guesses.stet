// Random codes, for tests to guess.

import random

import slippery { Color, Round }

pub fn any_code(pegs: Int, colors: Int, edit rng: random.Rng) -> List<Color> {
  List.filled_by(pegs, _ => Color(rng.below(colors)))
}

// Any code of the round's board, with this chance, and otherwise one that fits its replies.
pub fn next_guess(round: Round, edit rng: random.Rng, any_chance: F64 = 0.25) -> List<Color> {
  code = any_code(round.pegs(), round.colors(), edit rng)
  fitting = round.reveal_secret(rng.below(round.remaining()))
  if rng.chance(any_chance) { code } else { fitting }
}

// A few of a board's colors. Codes that are made from so few often match and repeat them.
pub data Palette { colors: List<Color> }

pub fn Palette.new(most: Int, colors: Int, edit rng: random.Rng) -> Palette {
  size = rng.between(1, most)
  Palette { colors: any_code(size, colors, edit rng) }
}

pub fn Palette.code(self, pegs: Int, edit rng: random.Rng) -> List<Color> {
  List.filled_by(pegs, _ => @colors[rng.below(@colors.size)])
}
