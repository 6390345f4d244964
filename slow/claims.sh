#!/bin/sh
# A program that has a claim of its own proves the package again, for just the calls that it makes,
# and without proofs/found. A proof that passes in this folder can still fail there.
#
# This takes minutes, so the gate doesn't run it. Run it from the package's folder, after any change
# to a .stet file of the package.
set -e
. test/importing.inc
. test/programs.inc

# What's proved for one program mustn't help the next.
new_cold_program() {
  STET_CACHE="$scratch/cache-$1"
  new_program "$1"
}

new_cold_program relies_on_claims <<'END'
must only panic explicitly

import games/slippery { Color, Group, Reply, Round, fits }

fn opened(pegs: Int, colors: Int, code: [Color]) -> Round {
  claim if succeeds { result.turns.size == 1 and result.pegs() == pegs }
  claim never panics
  claim terminates

  var round = Round.new(pegs, colors)
  _ = round.guess(code)
  round
}

fn last_secret(round: Round) -> List<Color> {
  claim fits(result, round.turns) and result == round.fitting()[round.fitting().size - 1]
  claim never panics
  claim terminates

  round.reveal_secret(round.remaining() - 1)
}

fn first_preview(seed: u64, code: [Color]) -> List<Group> {
  claim if succeeds { result.sum(group => group.size) == 1296 }
  claim never panics
  claim terminates

  Round.varied(4, 6, seed, 50).preview(code)
}

fn guessed_twice(code: [Color]) -> Round {
  claim if succeeds { result.score() == 1 and result.tried_as(code) is not none }
  claim never panics
  claim terminates

  var round = Round.new(4, 6)
  _ = round.guess(code)
  _ = round.guess(code)
  round
}

fn take_back(edit round: Round, code: [Color]) {
  claim if succeeds { round.turns == old round.turns and round.score() == (old round).score() }
  claim never panics
  claim terminates

  _ = round.guess(code)
  _ = round.undo()
}

// This handles repeats as README.md shows.
fn submit(edit round: Round, code: [Color]) -> Reply {
  claim if round.score() == (old round).score() { identical(round, old round) }
  claim never panics
  claim terminates

  round.earlier_reply(code) else round.guess(code)
}

fn main() {
  round = opened(4, 6, [0, 0, 1, 1])
  var seen = 0
  round.each_secret(_ => { seen += 1 })
  Console.print("{seen} seen, up to {last_secret(round).map(color => Int(color))}")
  Console.print("{round.colors()} colors, won: {round.is_won()}")
  Console.print("{first_preview(1, [0, 0, 1, 1]).size} groups")
  var twice = guessed_twice([0, 0, 1, 1])
  Console.print("score {twice.score()}, tried first: {twice.tried_as([0, 0, 1, 1]) == 1}")
  _ = submit(edit twice, [0, 0, 1, 1])
  take_back(edit twice, [2, 2, 3, 3])
  Console.print("{twice.turns.size} turns")
}
END
expect_every_call
expect_release "256 seen, up to [5, 5, 5, 5]" "6 colors, won: false" "13 groups" \
  "score 1, tried first: true" "2 turns"

new_cold_program only_guesses <<'END'
import games/slippery { Reply, Round }

fn points(reply: Reply) -> Int {
  claim result >= reply.exact

  2 * reply.exact + reply.misplaced
}

fn main() {
  var round = Round.new(pegs: 4, colors: 6)
  Console.print("{points(round.guess([0, 0, 1, 1]))} points, {round.remaining()} left")
}
END
expect_release "0 points, 256 left"

# These two lines cover all that a program calls, so this fails for any guard or loop of the
# package's that an importer can't prove. Proving them in this folder doesn't show that.
new_cold_program strictest <<END
must not panic
must terminate

$every_call
END
expect_every_call
expect_release "$every_call_output"

new_cold_program guesses_without_panics <<END
must not panic

$one_guess
END
expect_release "$one_guess_output"

new_cold_program only_undoes <<'END'
must not panic

import games/slippery { Round }

fn main() {
  var round = Round.new(pegs: 4, colors: 6)
  Console.print("nothing to undo: {round.undo() is none}")
}
END
expect_release "nothing to undo: true"

new_cold_program only_previews <<'END'
must not panic

import games/slippery { Round }

fn main() {
  round = Round.new(pegs: 4, colors: 6)
  Console.print("{round.preview([0, 0, 1, 1]).size} groups")
}
END
expect_release "13 groups"

new_cold_program only_reveals <<'END'
import games/slippery { Color, Round, fits }

fn first_secret(round: Round) -> List<Color> {
  claim fits(result, round.turns)

  round.reveal_secret()
}

fn main() {
  Console.print("{first_secret(Round.new(pegs: 4, colors: 6)).map(color => Int(color))}")
}
END
expect_release "[0, 0, 0, 0]"

# `stet add` suggests this command, for a user who wants all of the package's claims checked.
quietly stet prove deps
