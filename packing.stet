// Packs a code into one number, so that packed codes sort in dictionary order.
//
// Each peg has a field with a spare bit above its color, and the first peg's field is the highest.
// That fits in 64 bits on every board: the widest is 32 pegs of two colors.

part proofs/packing

import ./board { Board, Color, ColorCount, PegCount }
import ./codes { code_of, is_code, number_of }
import ./rules { exact_pegs }

type FieldWidth = Int where 1 <= it <= 9

// low_bits has the lowest bit of each field, and spare_bits the highest.
pub type Packing {
  pub readonly pegs: PegCount,
  pub readonly colors: ColorCount,
  width: FieldWidth,
  low_bits: u64,
  spare_bits: u64,
} where low_bits <= spare_bits
  claim @colors <= 1 << (@width - 1) and @pegs * @width <= 64
  claim @low_bits == ones(@pegs, 1 << @width) and @spare_bits == @low_bits * (1 << (@width - 1))

// The number that has this many digits, all of them 1.
spec fn ones(digits: Int, base: Int) -> Int {
  decreases digits

  claim if base >= 0 { result >= 0 }

  if digits <= 0 { 0 } else { ones(digits - 1, base) * base + 1 }
}

// A packed code is a number whose digits, in this base, are its pegs.
pub spec fn Packing.base(self) -> Int {
  claim @colors < result <= 512

  1 << @width
}

pub spec fn Packing.packed(self, code: [Color]) -> Int { number_of(code, @base()) }

pub spec fn Packing.unpacked(self, packed: Int) -> [Color] { code_of(packed, @pegs, @base()) }

pub spec fn Packing.is_packed(self, packed: Int) -> Bool {
  is_code(@unpacked(packed), @pegs, @colors) and @packed(@unpacked(packed)) == packed
}

// Every code of every board fits in 64 bits, and unpacks to what it was.
pub proof fn packs_any_code(packing: Packing, code: [Color]) {
  require is_code(code, packing.pegs, packing.colors)

  claim 0 <= packing.packed(code) < 1 << 64
  claim packing.unpacked(packing.packed(code)) == code and packing.is_packed(packing.packed(code))

  codes.number_round_trip(code, packing.base())
  fields_as_shift(packing.width, packing.pegs)
}

pub fn Packing.new(board: Board) -> Packing {
  claim result.pegs == board.pegs and result.colors == board.colors
  claim never panics

  width = u64(board.colors - 1).bit_width() + 1
  prove 1 <= width <= 9
    and board.colors <= 1 << (width - 1)
    and (width == 1 or board.colors > 1 << (width - 2))
  proof every_board_fits(board.pegs, board.colors, width)
  var low_bits = u64(0)
  for peg in 0..board.pegs {
    invariant low_bits == ones(peg, 1 << width)

    proof ones_fit(peg + 1, width)
    proof scaling_keeps_order(peg, board.pegs, width)
    prove low_bits * (1 << width) + 1 < 1 << 64
    prove (low_bits <<% width) | 1 == low_bits * (1 << width) + 1 by { cases width }
    low_bits = (low_bits << width) | 1
  }

  proof ones_fit(board.pegs, width)
  prove low_bits * (1 << (width - 1)) < 1 << 64
  prove low_bits <= u64.max_value() >> (width - 1) by { cases width }
  Packing {
    pegs: board.pegs,
    colors: board.colors,
    width,
    low_bits,
    spare_bits: low_bits << (width - 1),
  }
}

// So does any shorter code, and its pegs can be moved up to the front.
pub proof fn start_fits(packing: Packing, code: [Color], more: Int) {
  require more >= 0, code.size + more <= packing.pegs, is_code(code, code.size, packing.colors)

  claim 0 <= packing.packed(code) * packing.base().power(more) < 1 << 64

  codes.first_code(repeated_byte(0, more), packing.base())
  codes.number_by_halves(code, repeated_byte(0, more), packing.base())
  codes.number_round_trip(code + repeated_byte(0, more), packing.base())
  fields_as_shift(packing.width, code.size + more)
  scaling_keeps_order(code.size + more, packing.pegs, packing.width)
}

// Moves a packed code up by this many pegs, as if they followed it with color 0.
internal inline fn Packing.shift(self, packed: u64, pegs: Size) -> u64 {
  proved require pegs * @width < 64 and packed * @base().power(pegs) < 1 << 64

  claim result == packed * @base().power(pegs)

  proof fields_as_shift(@width, pegs)
  packed << (pegs * @width)
}

// The pegs that follow a shifted code can be put in with an `|`.
pub proof fn joins(packing: Packing, start: Int, end: u64, pegs: Int) {
  require start >= 0, pegs >= 0, end < packing.base().power(pegs)

  claim if u64.of(start * packing.base().power(pegs)) is some(shifted) {
    shifted | end == shifted + end
  }

  fields_as_shift(packing.width, pegs)
  bits = pegs * packing.width
  if u64.of(start * (1 << bits)) is some(shifted) and start > 0 {
    prove bits < 64 by { scaling_keeps_order(1, start, 1 << bits) }
    prove shifted | end == shifted + end by { cases bits }
  }
}

internal inline fn Packing.append(self, packed: u64, color: Color) -> u64 {
  proved require packed * @base() < 1 << 64

  claim if color < @colors { result == packed * @base() + color }

  proof { cases @width }
  @shift(packed, 1) | u64(color)
}

pub fn Packing.pack(self, code: [Color]) -> u64 {
  require code.size == @pegs and code.all(color => color < @colors)

  claim result == @packed(code)
  claim never panics

  var packed = u64(0)
  for peg, color in code {
    invariant packed == @packed(code[..peg])

    proof {
      codes.number_round_trip(code[..peg + 1], @base())
      fields_as_shift(@width, peg + 1)
      scaling_keeps_order(peg, @pegs, @width)
      prove code[..peg + 1][..peg] == code[..peg]
      prove packed * @base() < 1 << 64
    }

    packed = @append(packed, color)
  }

  packed
}

internal fn Packing.unpack(self, packed: u64, edit code: [Color]) {
  proved require @is_packed(packed) and code.size == @pegs

  claim code == @unpacked(packed)
  claim never panics

  spec whole = @unpacked(packed)
  var rest = packed
  for peg in reverse 0..code.size {
    invariant rest == @packed(whole[..peg]) and code[peg..] == whole[peg..]

    proof {
      prove whole[..peg + 1][..peg] == whole[..peg]
      take_field(rest, @packed(whole[..peg]), whole[peg], @width)
      prove rest & ((u64(1) << @width) - 1) == rest % @base() by { cases @width }
    }

    code[peg] = Color(rest & ((u64(1) << @width) - 1))
    rest >>= @width
  }
}

// Returns the packed code that has this color at every peg.
internal inline fn Packing.all_of(self, color: Color) -> u64 {
  proved require color < @colors

  claim result == @packed(repeated_byte(color, @pegs))
  claim never panics

  proof one_color(color, @pegs, @base())
  proof packs_any_code(self, repeated_byte(color, @pegs))
  @low_bits * u64(color)
}

// Counts the pegs at which two packed codes differ. Taking 1 from a field borrows its spare bit
// just when the rest of the field is 0.
pub inline fn Packing.count_unequal(self, a: u64, b: u64) -> Int {
  claim if @is_packed(a) and @is_packed(b) {
    result == @pegs - exact_pegs(@unpacked(a), @unpacked(b))
  }

  claim never panics

  proof if @is_packed(a) and @is_packed(b) {
    differences_counted(@unpacked(a), @unpacked(b), @width, a, b, @low_bits, @spare_bits)
  }

  ((((a ^ b) | @spare_bits) - @low_bits) & @spare_bits).count_ones()
}
