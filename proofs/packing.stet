// Lemmas about packed codes.

part of packing

// No board needs more than 64 bits.
proof fn every_board_fits(pegs: Int, colors: Int, width: Int) {
  require 1 <= pegs <= 32, 1 <= colors <= 256, colors.power(pegs) <= 1 << 32
  require 1 <= width <= 9, width == 1 or colors > 1 << (width - 2)

  claim pegs * width <= 64

  if width > 2 and pegs * width > 64 {
    (fewest_colors, fewest_pegs) = ((1 << (width - 2)) + 1, 64 / width + 1)
    power_grows_with_base(fewest_colors, colors, pegs)
    power_grows_with_exponent(fewest_colors, fewest_pegs, pegs)
    prove fewest_colors.power(fewest_pegs) > 1 << 32 by { cases width }
  }
}

proof fn fields_as_shift(width: Int, pegs: Int) {
  require width >= 0, pegs >= 0

  claim (1 << width).power(pegs) == 1 << (pegs * width)

  shift_is_power(width)
  shift_is_power(pegs * width)
  power_of_power(2, width, pegs)
}

// A code of one color is a multiple of the one that has 1 at every peg.
proof fn one_color(color: Color, pegs: Int, base: Int) {
  require pegs >= 0
  decreases pegs

  claim number_of(repeated_byte(color, pegs), base) == color * ones(pegs, base)

  if pegs > 0 {
    one_color(color, pegs - 1, base)
    prove repeated_byte(color, pegs)[..pegs - 1] == repeated_byte(color, pegs - 1)
  }
}

proof fn ones_fit(pegs: Int, width: Int) {
  require pegs >= 0, 1 <= width <= 9
  decreases pegs

  claim ones(pegs, 1 << width) * ((1 << width) - 1) + 1 == 1 << (pegs * width)
  claim ones(pegs, 1 << width) <= ones(pegs, 1 << width) * (1 << (width - 1)) < 1 << (pegs * width)

  if pegs > 0 {
    ones_fit(pegs - 1, width)
    shift_of_sum((pegs - 1) * width, width)
    cases width
  }
}

// The spare bits of the fields at which two codes differ.
spec fn differences(a: u64, b: u64, low: u64, spare: u64) -> u64 {
  (((a ^ b) | spare) -% low) & spare
}

proof fn last_field(a: u64, b: u64, low: u64, spare: u64, width: Int) {
  require 1 <= width <= 9, low % (1 << width) == 1, spare % (1 << width) == 1 << (width - 1)
  require low <= spare, a % (1 << width) < 1 << (width - 1), b % (1 << width) < 1 << (width - 1)

  claim differences(a, b, low, spare).count_ones()
    == differences(a >> width, b >> width, low >> width, spare >> width).count_ones()
      + Int(a % (1 << width) != b % (1 << width))

  all = differences(a, b, low, spare)
  prove all >> width == differences(a >> width, b >> width, low >> width, spare >> width) by {
    cases width
  }

  prove (all & ((u64(1) << width) - 1)).count_ones()
      == Int(a % (1 << width) != b % (1 << width)) by {
    cases width
  }

  prove all.count_ones()
      == (all >> width).count_ones() + (all & ((u64(1) << width) - 1)).count_ones() by {
    cases width
  }
}

proof fn differences_counted(
  first: [Color],
  second: [Color],
  width: Int,
  a: u64,
  b: u64,
  low: u64,
  spare: u64,
) {
  require 1 <= width <= 9, first.size == second.size
  require every color in first { color < 1 << (width - 1) }
  require every color in second { color < 1 << (width - 1) }
  require a == number_of(first, 1 << width), b == number_of(second, 1 << width)
  require low == ones(first.size, 1 << width), spare == low * (1 << (width - 1))
  decreases first.size

  claim differences(a, b, low, spare).count_ones() == first.size - exact_pegs(first, second)

  if first.size > 0 {
    last = first.size - 1
    base = 1 << width
    codes.number_round_trip(first[..last], base)
    codes.number_round_trip(second[..last], base)
    take_field(a, number_of(first[..last], base), first[last], width)
    take_field(b, number_of(second[..last], base), second[last], width)
    take_field(low, ones(last, base), 1, width)
    prove spare == ones(last, base) * (1 << (width - 1)) * base + (1 << (width - 1)) by {
      cases width
    }

    take_field(spare, ones(last, base) * (1 << (width - 1)), 1 << (width - 1), width)
    prove low <= spare by { cases width }
    differences_counted(
      first[..last],
      second[..last],
      width,
      a >> width,
      b >> width,
      low >> width,
      spare >> width,
    )
    last_field(a, b, low, spare, width)
    rules.exact_by_halves(first[..last], [first[last]], second[..last], [second[last]])
    prove first[..last] + [first[last]] == first and second[..last] + [second[last]] == second
  }
}

proof fn take_field(packed: u64, rest: Int, field: Int, width: Int) {
  require 1 <= width <= 9, 0 <= field < 1 << width, packed == rest * (1 << width) + field

  claim packed >> width == rest and packed % (1 << width) == field

  cases width
}
