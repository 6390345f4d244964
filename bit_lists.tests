test "each set bit is visited once, with its mask's tag" (all_bits: List<u64>) {
  var lists = BitLists<Int>.new(0), expected = List<(Int, Int)>()
  for tag, bits in all_bits {
    lists.add(bits, tag)
    for bit in 0..64 {
      if (bits >> bit) & 1 == 1 { expected.push((tag, bit)) }
    }
  }

  visited = lists.set_bits().map(((tag, bit)) => (tag, Int(bit)))
  expect visited.sorted() == expected
}
