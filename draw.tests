import ./helpers { group }

// The groups that the numbers from 0 choose, on a board of two pegs.
fn chosen(groups: [Group], strictness: Strictness, numbers: Size) -> List<Group> {
  List.filled_by(numbers, number => Draw { strictness, number: u64(number) }.choose(groups, 2))
}

test "each allowed group gets as many numbers as it has secrets" {
  (a, b, c, win) = (group(0, 0, 1), group(0, 1, 2), group(1, 0, 4), group(2, 0, 1))
  expect chosen([a, b, c, win], each(0, 25), 8) == [a, b, b, c, c, c, c, a]
  expect chosen([a, b, c, win], each(26, 50), 7) == [b, b, c, c, c, c, b]
  expect chosen([a, b, c, win], each(51, 100), 5) == [c, c, c, c, c]
}

test "the winning reply is only drawn when it's the only one" {
  (other, win) = (group(0, 2, 1), group(2, 0, 1))
  strictness = each(0, 100)
  expect chosen([other, win], strictness, 2) == [other, other]
  expect chosen([win], strictness, 2) == [win, win]
}

test "a group that's one secret short of the strictness isn't allowed, however large" {
  (short, half, largest) =
    (group(0, 0, 999_999_999), group(0, 1, 1_000_000_000), group(1, 0, 2_000_000_000))
  expect Draw { strictness: 50, number: 0 }.choose([short, half, largest], 2) == half
  expect Draw { strictness: 50, number: u64.max_value() }.choose([short, half, largest], 2) == half
  expect Draw { strictness: 50, number: 2_999_999_999 }.choose([short, half, largest], 2) == largest
}

fn number(seed: u64, turns: Size) -> u64 {
  Draw.new(Variation { seed, strictness: 0 }, turns).number
}

// Saved rounds depend on these. The first two are SplitMix64's published outputs for a state of 0.
test number {
  0, 0                     => 0xe220_a839_7b1d_cdaf
  0, 1                     => 0x6e78_9e6a_a1b9_65f4
  20270107, 0              => 0x42b6_4a79_6b0d_62d4
  20270107, 9              => 0xcaa4_c823_8f31_390e
  0xffff_ffff_ffff_ffff, 0 => 0xa577_782b_c52a_9f5a
}

// Whether the pairs' remainders fall evenly into a table of 6 by 6. With 35 degrees of freedom,
// chance alone gives a chi-square over 75 once in ten thousand times.
fn are_unrelated(pairs: [(u64, u64)]) -> Bool {
  var cells = [0; 36]
  for (a, b) in pairs { cells[Int(a % 6 * 6 + b % 6)] += 1 }
  expected = pairs.size / 36
  cells.sum(count => (count - expected).pow(2)) <= 75 * expected
}

test "neighboring seeds and turns draw unrelated numbers" {
  (seeds_on, turns_on) = each((1, 0), (0, 1), (1, 1), (1, -1), (100, 0), (0, 2))
  first = each(0, 20270107)
  expect are_unrelated(List.filled_by(7200, at => {
    (number(u64(first + at), 1), number(u64(first + at + seeds_on), 1 + turns_on))
  }))
}
