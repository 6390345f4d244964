// A board's codes in dictionary order, as the claims describe them. None of this is compiled.

part proofs/codes

import ./board { Color, ColorCount }
import ./proofs/sums

pub spec fn is_code(code: [Color], pegs: Int, colors: Int) -> Bool {
  code.size == pegs and every color in code { color < colors }
}

// The code whose pegs are the last digits of a number.
pub spec fn code_of(number: Int, pegs: Int, base: Int) -> [Color] {
  require base >= 1
  decreases pegs

  claim result.size == max(pegs, 0)

  if pegs <= 0 {
    []
  } else {
    code_of(number / base, pegs - 1, base) + [Color((number % base).clamp(0, 255))]
  }
}

// The number whose digits are a code's pegs.
pub spec fn number_of(code: [Color], base: Int) -> Int {
  last = code.last() else return 0
  number_of(code[..code.size - 1], base) * base + last
}

pub spec fn all_codes(pegs: Int, colors: Int) -> [List<Color>] {
  opaque

  require pegs >= 0, colors >= 1

  claim result.size == colors.power(pegs) >= 1
  claim every number in 0..result.size { result[number] == code_of(number, pegs, colors) }

  range_list(0, colors.power(pegs)).map(number => code_of(number, pegs, colors))
}

// The list has each of the board's codes, and nothing else.
pub proof fn all_codes_has_each(pegs: Int, colors: Int) {
  require pegs >= 0, 1 <= colors <= 256

  claim every code in all_codes(pegs, colors) { is_code(code, pegs, colors) }
  claim every code: List<Color> {
    if is_code(code, pegs, colors) { all_codes(pegs, colors).has(code) }
  } by {
    if is_code(code, pegs, colors) {
      number_round_trip(code, colors)
      prove all_codes(pegs, colors)[number_of(code, colors)] == code
    }
  }

  prove every number in 0..colors.power(pegs) {
    is_code(code_of(number, pegs, colors), pegs, colors)
  } by {
    code_round_trip(number, pegs, colors)
  }
}

// It's in dictionary order, so it has no code twice.
pub proof fn all_codes_in_order(pegs: Int, colors: Int, earlier: Int, later: Int) {
  require pegs >= 0, 1 <= colors <= 256, 0 <= earlier < later < colors.power(pegs)

  claim comes_before(all_codes(pegs, colors)[earlier], all_codes(pegs, colors)[later])

  codes_rise(earlier, later, pegs, colors)
}

// Whether the first peg at which two codes of one length differ is lower in the first.
pub spec fn comes_before(a: [Color], b: [Color]) -> Bool {
  a.size == b.size and any peg in 0..a.size { a[..peg] == b[..peg] and a[peg] < b[peg] }
}
