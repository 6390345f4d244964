import ./test/plain

test "packed codes are in dictionary order, and unpack to what they were" {
  (pegs, colors) = each((1, 256), (3, 1), (3, 4), (3, 5), (7, 2))
  packing = Packing.new(Board.new(pegs, colors))
  codes = plain.all_codes(pegs, colors)
  expect codes.map(code => packing.pack(code)).is_sorted()

  var unpacked = List.filled(pegs, Color(0))
  for code in codes {
    packing.unpack(packing.pack(code), edit unpacked)
    expect unpacked == code
  }
}

test "the largest code of every board can be packed and compared" {
  for colors in 1..=256 {
    var pegs = 1
    while pegs < 32 and colors.pow(pegs + 1) <= 1 << 32 { pegs += 1 }

    packing = Packing.new(Board.new(pegs, colors))
    last = Color(colors - 1)
    packed = packing.pack(List.filled(pegs, last))
    expect packed == packing.all_of(last)
    expect packing.count_unequal(packed, packed) == 0
    if colors > 1 {
      expect packing.count_unequal(packed, packing.shift(last, pegs - 1)) == pegs - 1
    }
  }
}
