// Packs a code into one number, so that packed codes sort in dictionary order.
//
// Each peg has a field with a spare bit above its color, and the first peg's field is the highest.
// That fits in 64 bits on every board: the widest is 32 pegs of two colors.

import ./board { Board, Color, ColorCount, PegCount }

type FieldWidth = Int where 1 <= it <= 9

// low_bits has the lowest bit of each field, and spare_bits the highest.
pub type Packing {
  pub readonly pegs: PegCount,
  pub readonly colors: ColorCount,
  width: FieldWidth,
  low_bits: u64,
  spare_bits: u64,
} where low_bits <= spare_bits

pub fn Packing.new(board: Board) -> Packing {
  width = u64(board.colors - 1).bit_width() + 1
  var low_bits = u64(0)
  for _ in 0..board.pegs { low_bits = (low_bits << width) | 1 }
  Packing {
    pegs: board.pegs,
    colors: board.colors,
    width,
    low_bits,
    spare_bits: low_bits << (width - 1),
  }
}

// Moves a packed code up by this many pegs, as if they followed it with color 0.
pub inline fn Packing.shift(self, packed: u64, pegs: Size) -> u64 { packed << (pegs * @width) }

pub inline fn Packing.append(self, packed: u64, color: Color) -> u64 {
  @shift(packed, 1) | u64(color)
}

pub fn Packing.pack(self, code: [Color]) -> u64 {
  require code.size == @pegs and code.all(color => color < @colors)

  var packed = u64(0)
  for color in code { packed = @append(packed, color) }
  packed
}

pub fn Packing.unpack(self, packed: u64, edit code: [Color]) {
  var rest = packed
  for peg in reverse 0..code.size {
    code[peg] = Color(rest & ((u64(1) << @width) - 1))
    rest >>= @width
  }
}

// Returns the packed code that has this color at every peg.
pub inline fn Packing.all_of(self, color: Color) -> u64 { @low_bits * u64(color) }

// Counts the pegs at which two packed codes differ. Taking 1 from a field borrows its spare bit
// just when the rest of the field is 0.
pub inline fn Packing.count_unequal(self, a: u64, b: u64) -> Int {
  ((((a ^ b) | @spare_bits) - @low_bits) & @spare_bits).count_ones()
}
