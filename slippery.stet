// A host for colored-peg guessing games that puts off choosing its secret for as long as it can.

pub module

import ./board
import ./reply

pub type Color = board.Color
pub type Reply = reply.Reply
pub type BoardError = board.BoardError
pub type CodeError = board.CodeError
