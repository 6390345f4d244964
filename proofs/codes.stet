// Lemmas about codes and their numbers.

part of codes

pub proof fn code_with_peg(number: Int, color: Color, pegs: Int, base: Int) {
  require number >= 0, color < base, pegs >= 0

  claim code_of(number * base + color, pegs + 1, base) == code_of(number, pegs, base) + [color]

  division_is_unique(number * base + color, base, number, color)
}

pub proof fn number_round_trip(code: [Color], base: Int) {
  require base >= 1, every color in code { color < base }

  claim 0 <= number_of(code, base) < base.power(code.size)
  claim code_of(number_of(code, base), code.size, base) == code

  if code.last() is some(last) {
    start = code[..code.size - 1]
    number_round_trip(start, base)
    code_with_peg(number_of(start, base), last, start.size, base)
    scaling_keeps_order(number_of(start, base), base.power(start.size), base)
    prove start + [last] == code
  }
}

// The first pegs of a code make a number that's no larger than the whole code's.
pub proof fn start_is_small(code: [Color], pegs: Int, base: Int) {
  require base >= 1, 0 <= pegs <= code.size, every color in code { color < base }

  claim 0 <= number_of(code[..pegs], base) <= number_of(code, base) < base.power(code.size)
}

pub proof fn code_round_trip(number: Int, pegs: Int, colors: Int) {
  require pegs >= 0, 1 <= colors <= 256, 0 <= number < colors.power(pegs)
  decreases pegs

  claim is_code(code_of(number, pegs, colors), pegs, colors)
  claim number_of(code_of(number, pegs, colors), colors) == number

  if pegs > 0 {
    code_round_trip(number / colors, pegs - 1, colors)
    prove code_of(number, pegs, colors)[..pegs - 1] == code_of(number / colors, pegs - 1, colors)
  }
}

pub proof fn number_by_halves(head: [Color], tail: [Color], base: Int) {
  claim number_of(head + tail, base)
    == number_of(head, base) * base.power(tail.size) + number_of(tail, base)

  if tail.size > 0 {
    number_by_halves(head, tail[..tail.size - 1], base)
    prove (head + tail)[..head.size + tail.size - 1] == head + tail[..tail.size - 1]
  }
}

proof fn codes_rise(earlier: Int, later: Int, pegs: Int, colors: Int) {
  require pegs >= 0, 1 <= colors <= 256, 0 <= earlier < later < colors.power(pegs)
  decreases pegs

  claim comes_before(code_of(earlier, pegs, colors), code_of(later, pegs, colors))

  (a, b) = (code_of(earlier, pegs, colors), code_of(later, pegs, colors))
  prove pegs > 0
  prove a[..pegs - 1] == code_of(earlier / colors, pegs - 1, colors)
  prove b[..pegs - 1] == code_of(later / colors, pegs - 1, colors)
  if earlier / colors == later / colors {
    prove a[..pegs - 1] == b[..pegs - 1] and a[pegs - 1] < b[pegs - 1]
  } else {
    codes_rise(earlier / colors, later / colors, pegs - 1, colors)
    prove every peg in 0..pegs - 1 {
      a[..pegs - 1][..peg] == a[..peg] and b[..pegs - 1][..peg] == b[..peg]
    }
  }
}

// Codes in dictionary order have rising numbers, in any base that holds their colors.
pub proof fn numbers_rise(a: [Color], b: [Color], base: Int) {
  require comes_before(a, b), every color in a { color < base }

  claim number_of(a, base) < number_of(b, base)

  last = a.size - 1
  if a[..last] != b[..last] {
    prove every peg in 0..last {
      a[..last][..peg] == a[..peg] and b[..last][..peg] == b[..peg]
    }

    numbers_rise(a[..last], b[..last], base)
    scaling_keeps_order(number_of(a[..last], base), number_of(b[..last], base), base)
  } else {
    prove every peg in 0..last { a[peg] == a[..last][peg] and b[peg] == b[..last][peg] }
  }
}

// The next code has one peg raised, and each peg after it wraps around to 0.
pub proof fn next_code(code: [Color], next: [Color], raised: Int, colors: Int) {
  require code.size == next.size, 0 <= raised < code.size, colors >= 1
  require code[..raised] == next[..raised], next[raised] == code[raised] + 1
  require every peg in raised + 1..code.size { code[peg] == colors - 1 and next[peg] == 0 }

  claim number_of(next, colors) == number_of(code, colors) + 1

  last = code.size - 1
  if raised < last {
    prove code[..last][..raised] == code[..raised] and next[..last][..raised] == next[..raised]
    next_code(code[..last], next[..last], raised, colors)
  }
}

// The last code has the last color at every peg.
pub proof fn last_code(code: [Color], colors: Int) {
  require every color in code { color == colors - 1 }

  claim number_of(code, colors) == colors.power(code.size) - 1

  if code.size > 0 { last_code(code[..code.size - 1], colors) }
}

pub proof fn first_code(code: [Color], base: Int) {
  require every color in code { color == 0 }

  claim number_of(code, base) == 0
}

// A sum over the codes is one over their heads, of one over their tails.
pub proof fn sum_by_halves(
  head_pegs: Size,
  tail_pegs: Size,
  colors: ColorCount,
  term: fn([Color]) -> Int,
) {
  spec (heads, tails) = (all_codes(head_pegs, colors), all_codes(tail_pegs, colors))

  claim all_codes(head_pegs + tail_pegs, colors).sum(code => term(code))
    == heads.sum(head => tails.sum(tail => term(head + tail)))

  pegs = head_pegs + tail_pegs
  power_of_sum(colors, head_pegs, tail_pegs)
  sum_by_numbers(pegs, colors, code => term(code))
  sum_by_numbers(head_pegs, colors, head => tails.sum(tail => term(head + tail)))
  sums.sum_by_rows(heads.size, tails.size, number => term(code_of(number, pegs, colors)))
  prove every head in 0..heads.size {
    range_list(0, tails.size).sum(tail => term(code_of(head * tails.size + tail, pegs, colors)))
      == tails.sum(tail => term(code_of(head, head_pegs, colors) + tail))
  } by {
    sum_by_numbers(tail_pegs, colors, tail => term(code_of(head, head_pegs, colors) + tail))
    prove every tail in 0..tails.size {
      code_of(head * tails.size + tail, pegs, colors)
        == code_of(head, head_pegs, colors) + code_of(tail, tail_pegs, colors)
    } by {
      code_by_halves(head, tail, head_pegs, tail_pegs, colors)
    }
  }

  prove all_codes(pegs, colors).sum(code => term(code))
    == range_list(0, heads.size * tails.size).sum(number => term(code_of(number, pegs, colors)))
  sum_same(
    range_list(0, heads.size),
    head => range_list(0, tails.size)
      .sum(tail => term(code_of(head * tails.size + tail, pegs, colors))),
    head => tails.sum(tail => term(code_of(head, head_pegs, colors) + tail)),
  )
}

proof fn sum_by_numbers(pegs: Int, colors: Int, term: fn([Color]) -> Int) {
  require pegs >= 0, colors >= 1

  claim all_codes(pegs, colors).sum(code => term(code))
    == range_list(0, colors.power(pegs)).sum(number => term(code_of(number, pegs, colors)))

  unfold all_codes(pegs, colors)
}

proof fn code_by_halves(head: Int, tail: Int, head_pegs: Int, tail_pegs: Int, colors: Int) {
  require head_pegs >= 0, tail_pegs >= 0, 1 <= colors <= 256
  require 0 <= head < colors.power(head_pegs), 0 <= tail < colors.power(tail_pegs)

  claim code_of(head * colors.power(tail_pegs) + tail, head_pegs + tail_pegs, colors)
    == code_of(head, head_pegs, colors) + code_of(tail, tail_pegs, colors)

  code_round_trip(head, head_pegs, colors)
  code_round_trip(tail, tail_pegs, colors)
  number_by_halves(code_of(head, head_pegs, colors), code_of(tail, tail_pegs, colors), colors)
  number_round_trip(code_of(head, head_pegs, colors) + code_of(tail, tail_pegs, colors), colors)
}

pub proof fn listed_once(code: [Color], pegs: Int, colors: Int) {
  require is_code(code, pegs, colors), 1 <= colors <= 256

  claim all_codes(pegs, colors).count(each => each == code) == 1

  all = all_codes(pegs, colors)
  number_round_trip(code, colors)
  prove every number, each in all { (each == code) == (number == number_of(code, colors)) } by {
    code_round_trip(number, pegs, colors)
  }

  count_differs_at(all, number_of(code, colors), each => each == code, _ => false)
}

pub proof fn is_listed(code: [Color], pegs: Int, colors: Int) {
  require is_code(code, pegs, colors), 1 <= colors <= 256

  claim all_codes(pegs, colors).get(number_of(code, colors)) == code
  claim every number, each in all_codes(pegs, colors) { number_of(each, colors) == number } by {
    code_round_trip(number, pegs, colors)
  }

  number_round_trip(code, colors)
}

pub proof fn sum_of_one(code: [Color], pegs: Int, colors: Int, term: fn([Color]) -> Int) {
  require is_code(code, pegs, colors), 1 <= colors <= 256

  claim all_codes(pegs, colors)
      .sum(each => if number_of(each, colors) == number_of(code, colors) { term(each) } else { 0 })
    == term(code)

  is_listed(code, pegs, colors)
  sum_differs_at(
    all_codes(pegs, colors),
    number_of(code, colors),
    each => if number_of(each, colors) == number_of(code, colors) { term(each) } else { 0 },
    _ => 0,
  )
}

// Among some of the codes, one's position is the number of those before it.
pub proof fn position_among(code: [Color], pegs: Int, colors: Int, is_kept: fn([Color]) -> Bool) {
  require is_code(code, pegs, colors), 1 <= colors <= 256, is_kept(code)

  spec all = all_codes(pegs, colors)

  claim all
      .filter(each => is_kept(each))
      .get(all.count(each => is_kept(each) and number_of(each, colors) < number_of(code, colors)))
    == code

  number = number_of(code, colors)
  is_listed(code, pegs, colors)
  prove all == all[..number] + [code] + all[number + 1..]
  prove every end in 0..=all.size {
    all[..end].count(each => is_kept(each) and number_of(each, colors) < number)
      == all[..min(end, number)].count(each => is_kept(each))
  }

  filter_is(all[..number], each => is_kept(each))
  prove all.filter(each => is_kept(each))
    == all[..number].filter(each => is_kept(each))
      + [code]
      + all[number + 1..].filter(each => is_kept(each))
}
