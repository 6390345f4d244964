test "the largest boards are accepted" {
  (pegs, colors) = each((32, 2), (32, 1), (16, 4), (9, 11), (4, 256))
  expect Board.new(pegs, colors) succeeds
}

test "a board that's out of range is refused, with the reason" {
  expect Board.new(0, 6) fails :pegs_out_of_range(0)
  expect Board.new(33, 1) fails :pegs_out_of_range(33)
  expect Board.new(4, -1) fails :colors_out_of_range(-1)
  expect Board.new(1, 257) fails :colors_out_of_range(257)
  expect Board.new(10, 10) fails :too_many_secrets
  expect Board.new(32, 256) fails :too_many_secrets
}

test "a code has to fit the board" {
  board = Board.new(3, 6)
  expect board.check([0, 5, 5]) succeeds
  expect board.check([]) fails :wrong_length(3, 0)
  expect board.check([0, 1, 2, 3]) fails :wrong_length(3, 4)
  expect board.check([0, 6, 7]) fails :unknown_color(1, 6)
}

test "a refusal says what was wrong" {
  expect "{BoardError.pegs_out_of_range(0)}" == "a game has 1 to 32 pegs, not 0"
  expect "{BoardError.colors_out_of_range(300)}" == "a game has 1 to 256 colors, not 300"
  expect "{BoardError.too_many_secrets}" == "a game has at most 4,294,967,296 possible secrets"
  expect "{CodeError.wrong_length(4, 3)}" == "a code needs 4 pegs, not 3"
  expect "{CodeError.unknown_color(2, 7)}" == "this game has no color 7"
}

test "a code's index is its position in dictionary order" {
  (pegs, colors) = each((1, 1), (3, 6), (32, 2), (4, 256))
  board = Board.new(pegs, colors)
  index = each(0, board.code_count / 3, board.code_count - 1)
  expect board.index_of(board.code_at(index)) == index
}
