// Lemmas about codes and their numbers.

part of codes

pub proof fn code_with_peg(number: Int, color: Color, pegs: Int, base: Int) {
  require number >= 0, color < base, pegs >= 0

  claim code_of(number * base + color, pegs + 1, base) == code_of(number, pegs, base) + [color]

  division_is_unique(number * base + color, base, number, color)
}

pub proof fn number_round_trip(code: [Color], base: Int) {
  require base >= 1, every color in code { color < base }

  claim 0 <= number_of(code, base) < base.power(code.size)
  claim code_of(number_of(code, base), code.size, base) == code

  if code.last() is some(last) {
    start = code[..code.size - 1]
    number_round_trip(start, base)
    code_with_peg(number_of(start, base), last, start.size, base)
    scaling_keeps_order(number_of(start, base), base.power(start.size), base)
    prove start + [last] == code
  }
}

pub proof fn code_round_trip(number: Int, pegs: Int, colors: Int) {
  require pegs >= 0, 1 <= colors <= 256, 0 <= number < colors.power(pegs)
  decreases pegs

  claim is_code(code_of(number, pegs, colors), pegs, colors)
  claim number_of(code_of(number, pegs, colors), colors) == number

  if pegs > 0 {
    code_round_trip(number / colors, pegs - 1, colors)
    prove code_of(number, pegs, colors)[..pegs - 1] == code_of(number / colors, pegs - 1, colors)
  }
}

pub proof fn number_by_halves(head: [Color], tail: [Color], base: Int) {
  claim number_of(head + tail, base)
    == number_of(head, base) * base.power(tail.size) + number_of(tail, base)

  if tail.size > 0 {
    number_by_halves(head, tail[..tail.size - 1], base)
    prove (head + tail)[..head.size + tail.size - 1] == head + tail[..tail.size - 1]
  }
}

proof fn codes_rise(earlier: Int, later: Int, pegs: Int, colors: Int) {
  require pegs >= 0, 1 <= colors <= 256, 0 <= earlier < later < colors.power(pegs)
  decreases pegs

  claim comes_before(code_of(earlier, pegs, colors), code_of(later, pegs, colors))

  (a, b) = (code_of(earlier, pegs, colors), code_of(later, pegs, colors))
  prove pegs > 0
  prove a[..pegs - 1] == code_of(earlier / colors, pegs - 1, colors)
  prove b[..pegs - 1] == code_of(later / colors, pegs - 1, colors)
  if earlier / colors == later / colors {
    prove a[..pegs - 1] == b[..pegs - 1] and a[pegs - 1] < b[pegs - 1]
  } else {
    codes_rise(earlier / colors, later / colors, pegs - 1, colors)
    prove every peg in 0..pegs - 1 {
      a[..pegs - 1][..peg] == a[..peg] and b[..pegs - 1][..peg] == b[..peg]
    }
  }
}

// Codes in dictionary order have rising numbers, in any base that holds their colors.
pub proof fn numbers_rise(a: [Color], b: [Color], base: Int) {
  require comes_before(a, b), every color in a { color < base }

  claim number_of(a, base) < number_of(b, base)

  last = a.size - 1
  if a[..last] != b[..last] {
    prove every peg in 0..last {
      a[..last][..peg] == a[..peg] and b[..last][..peg] == b[..peg]
    }

    numbers_rise(a[..last], b[..last], base)
    scaling_keeps_order(number_of(a[..last], base), number_of(b[..last], base), base)
  } else {
    prove every peg in 0..last { a[peg] == a[..last][peg] and b[peg] == b[..last][peg] }
  }
}

// The next code has one peg raised, and each peg after it wraps around to 0.
pub proof fn next_code(code: [Color], next: [Color], raised: Int, colors: Int) {
  require code.size == next.size, 0 <= raised < code.size, colors >= 1
  require code[..raised] == next[..raised], next[raised] == code[raised] + 1
  require every peg in raised + 1..code.size { code[peg] == colors - 1 and next[peg] == 0 }

  claim number_of(next, colors) == number_of(code, colors) + 1

  last = code.size - 1
  if raised < last {
    prove code[..last][..raised] == code[..raised] and next[..last][..raised] == next[..raised]
    next_code(code[..last], next[..last], raised, colors)
  }
}

// The last code has the last color at every peg.
pub proof fn last_code(code: [Color], colors: Int) {
  require every color in code { color == colors - 1 }

  claim number_of(code, colors) == colors.power(code.size) - 1

  if code.size > 0 { last_code(code[..code.size - 1], colors) }
}

pub proof fn first_code(code: [Color], base: Int) {
  require every color in code { color == 0 }

  claim number_of(code, base) == 0
}
