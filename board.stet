// The size of a game, and which codes can be played in it.

import ./codes { all_codes, code_of, is_code, number_of }

// A color is a number from 0 up to, but not including, the board's number of colors.
pub type Color = u8

pub const max_colors = 256

// This limits a round's memory, and lets any code be packed into 64 bits.
pub const max_secrets = 1 << 32

// With two colors or more, another peg would make too many secrets.
pub const max_pegs = 32

pub type PegCount = Int where 1 <= it <= max_pegs
pub type ColorCount = Int where 1 <= it <= max_colors

pub type Board {
  pub readonly pegs: PegCount,
  pub readonly colors: ColorCount,
  pub readonly code_count: Size,
}
  claim @code_count == @colors.power(@pegs) and 1 <= @code_count <= max_secrets

pub type BoardError = pegs_out_of_range(Int) | colors_out_of_range(Int) | too_many_secrets

BoardError is Shown {
  fn text(self) -> Text {
    match self {
      :pegs_out_of_range(pegs) => "a game has 1 to {max_pegs} pegs, not {pegs}"
      :colors_out_of_range(colors) => "a game has 1 to {max_colors} colors, not {colors}"
      :too_many_secrets => "a game has at most {max_secrets.with_commas()} possible secrets"
    }
  }
}

pub fn Board.new(pegs: Int, colors: Int) -> Board fails BoardError {
  claim succeeds == (1 <= pegs <= 32 and 1 <= colors <= 256 and colors.power(pegs) <= 1 << 32)
  claim if succeeds { result.pegs == pegs and result.colors == colors }

  peg_count = PegCount.of(pegs) else fail :pegs_out_of_range(pegs)
  color_count = ColorCount.of(colors) else fail :colors_out_of_range(colors)
  secrets = colors.checked_pow(pegs) else fail :too_many_secrets
  if secrets > max_secrets { fail :too_many_secrets }
  Board { pegs: peg_count, colors: color_count, code_count: secrets }
}

// Returns the code at this position in dictionary order.
pub fn Board.code_at(self, index: Size) -> List<Color> {
  require index < @code_count

  claim result == all_codes(@pegs, @colors)[index]
  claim never panics
  claim terminates

  var code = List.filled(@pegs, Color(0)), rest = index
  for peg in reverse 0..@pegs {
    invariant rest >= 0 and code.size == @pegs
    invariant code_of(rest, peg, @colors) + code[peg..] == code_of(index, @pegs, @colors)

    code[peg] = Color(rest % @colors)
    rest /= @colors
  }

  code
}

// Returns the position of one of the board's codes in dictionary order.
pub fn Board.index_of(self, code: [Color]) -> Int {
  require code.size == @pegs and code.all(color => color < @colors)

  claim result == number_of(code, @colors)
  claim never panics
  claim terminates

  var index = 0
  for peg, color in code {
    invariant index == number_of(code[..peg], @colors) and 0 <= index <= max_secrets

    proof codes.start_is_small(code, peg + 1, @colors)
    index = index * @colors + color
  }

  index
}

// Each code goes to a caller's visit through this, so that claims can name those calls.
pub inline fn offer<E>(code: [Color], visit: fn([Color]) fails E) fails E { visit(code) }

// Calls visit with each code in dictionary order, and stops if it fails.
pub fn Board.each_code<E>(self, visit: fn([Color]) fails E) fails E {
  claim before offer(code, _) { all_codes(@pegs, @colors).get(offer.calls.size) == code } except [
    visit,
  ]
  claim if succeeds { offer.calls.size == all_codes(@pegs, @colors).size } except [visit]

  var code = List.filled(@pegs, Color(0))
  proof codes.first_code(code, @colors)
  for number in 0..@code_count {
    invariant offer.calls.size == number
    invariant is_code(code, @pegs, @colors)
      and (number == @code_count or number_of(code, @colors) == number)

    proof codes.number_round_trip(code, @colors)
    offer(code, visit)
    @advance(edit code)
  }
}

// Moves on to the next code in dictionary order, or from the last to the first.
inline fn Board.advance(self, edit code: [Color]) {
  proved require is_code(code, @pegs, @colors)

  claim is_code(code, @pegs, @colors)
  claim number_of(old code, @colors) + 1 == @code_count
    or number_of(code, @colors) == number_of(old code, @colors) + 1

  for peg in reverse 0..@pegs {
    invariant code.size == @pegs and code[..peg] == (old code)[..peg]
    invariant every later in peg..@pegs { (old code)[later] == @colors - 1 and code[later] == 0 }

    if code[peg] < @colors - 1 {
      code[peg] += 1
      proof codes.next_code(old code, code, peg, @colors)
      return
    }

    code[peg] = 0
  }

  proof codes.last_code(old code, @colors)
}

pub type CodeError = wrong_length(expected: Int, found: Int) | unknown_color(peg: Int, color: Color)

CodeError is Shown {
  fn text(self) -> Text {
    match self {
      :wrong_length(expected, found) =>
        "a code needs {expected.with_noun("peg", "pegs")}, not {found}"
      :unknown_color(_, color) => "this game has no color {color}"
    }
  }
}

// Fails unless the code has one of the board's colors for each of its pegs.
pub fn Board.check(self, code: [Color]) fails CodeError {
  claim succeeds == (code.size == @pegs and every color in code { color < @colors })

  if code.size != @pegs { fail :wrong_length(@pegs, code.size) }
  if code.find_where(color => color >= @colors) is some(peg) { fail :unknown_color(peg, code[peg]) }
}
