import ./board { Board }
import ./helpers { codes_by_bundle }
import ./test/plain

// These have one, two and three slots, pegs before the slots, and more than one batch of rows.
const shapes: List<(Int, Int)> = [(1, 1), (1, 256), (2, 30), (3, 1), (3, 10), (4, 5), (9, 2)]

// Returns a set's codes in dictionary order.
fn Half.list(self, colors: Int, members: [Row]) -> List<List<Color>> {
  packing = Packing.new(Board.new(@pegs, colors))
  codes_by_bundle(self, packing, members).flatten().sorted().map(number => {
    var code = List.filled(@pegs, Color(0))
    packing.unpack(number, edit code)
    code
  })
}

test "a half has every code once" {
  (pegs, colors) = shapes[each(0..shapes.size)]
  half = Half.new(pegs, colors)
  expect half.list(colors, half.all()) == plain.all_codes(pegs, colors)
}

test "three pegs of ten colors fit in one batch" {
  half = Half.new(3, 10)
  expect half.bundles == 220 and half.rows == batch_rows
}

test "codes are sorted by their exact pegs as the plain version scores them" (seed: u16) {
  (pegs, colors) = shapes[each(0..shapes.size)]
  codes = plain.all_codes(pegs, colors)
  guess = codes[seed % codes.size]
  half = Half.new(pegs, colors)
  sets = half.by_exact(guess)
  for exact in 0..=pegs {
    var members = half.all()
    for row in 0..half.rows {
      for k in 0..lanes { members[row][k] &= sets[exact * half.rows + row][k] }
    }

    expect half.list(colors, members) == codes.filter(code => plain.score(code, guess).0 == exact)
  }
}
