import ./helpers { group }

test "a count can stop once no other group could be chosen" {
  var tally = Tally.new(4)
  tally.add(exact: 1, matched: 2, secrets: 10)
  tally.add(exact: 2, matched: 2, secrets: 4)

  // Six more secrets could only make a tie, which goes to fewer exact pegs. Seven could win.
  expect tally.is_decided(below: 2, total: 20)
  expect not tally.is_decided(below: 2, total: 21)
  expect not tally.is_decided(below: 1, total: 14)
  expect tally.groups(below: 2) == [group(1, 1, 10)]
}
