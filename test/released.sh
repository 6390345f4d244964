#!/bin/sh
# New programs that add the package have to be released, and give the right answers.
set -e
. test/importing.inc

# A program with no claims mustn't wait minutes for the package's to be proved again.
expect_quick_release() {
  expect_release "$@"
  if ! grep -q '^claims: .*not proved here, because they all belong to packages' out/main.report; then
    echo "its release had to prove the package's claims. Has a pub function a proved require?"
    exit 1
  fi
}

# Starts a program whose source is the example in this section of README.md.
new_readme_program() {
  awk -v heading="## $2" '
    /^## / { is_wanted = $0 == heading }
    /^```/ { is_code = $0 == "```stet"; next }
    is_wanted && is_code
  ' "$package/README.md" >"$scratch/$1.stet"
  new_program "$1" <"$scratch/$1.stet"
}

new_readme_program readme "Using it"
expect_quick_release "0 exact, 1 misplaced, 201684 left" \
  "It was [9, 7, 9, 8, 0, 4], after 11 guesses"

new_readme_program repeats "Repeats"
expect_quick_release "0 exact, 1 misplaced, 256 left" "0 exact, 1 misplaced, 256 left" \
  "1 exact, 0 misplaced, 48 left" "Your score is 2"

new_readme_program undo "Undoing a guess"
expect_quick_release "46 left, score 2" "256 left, score 1" "1296 left, score 0"

new_program only_guesses <<'END'
import games/slippery { Round }

fn main() {
  var round = Round.new(pegs: 4, colors: 6)
  reply = round.guess([0, 0, 1, 1])
  Console.print("{reply.exact} exact, {reply.misplaced} misplaced, {round.remaining()} left")
}
END
expect_quick_release "0 exact, 0 misplaced, 256 left"

new_program only_reveals <<'END'
import games/slippery { Round }

fn main() {
  round = Round.new(pegs: 4, colors: 6)
  Console.print("{round.reveal_secret(1295).map(color => Int(color))}")
}
END
expect_quick_release "[5, 5, 5, 5]"

new_program visits <<'END'
import games/slippery { Round, fits }

fn main() {
  var round = Round.new(pegs: 4, colors: 6)
  _ = round.guess([0, 0, 1, 1])
  var seen = List<List<Int>>(), fitting = 0
  round.each_secret(secret => {
    seen.push(secret.map(color => Int(color)))
    if fits(secret, round.turns) { fitting += 1 }
  })

  Console.print("{seen.size} secrets, from {seen[0]} to {seen[seen.size - 1]}, and {fitting} fit")
}
END
expect_quick_release "256 secrets, from [2, 2, 2, 2] to [5, 5, 5, 5], and 256 fit"

sed 's|^import slippery|import games/slippery|' "$package/bench/main.stet" >"$scratch/bench.stet"
new_program bench <"$scratch/bench.stet"
expect_quick_release "5000 games, 54035 guesses" \
  "In all: 62809 exact, 111301 misplaced, 1280330989 remaining"

new_program every_call <<'END'
import games/slippery { Round, fits }

fn main() {
  var round = Round.new(pegs: 6, colors: 10)
  _ = round.guess([0, 0, 1, 1, 2, 2])
  var seen = 0
  round.each_secret(_ => { seen += 1 })
  Console.print("{round.pegs()} by {round.colors()}, {round.remaining()} left, {seen} seen")
  Console.print("fits: {fits(round.reveal_secret(), round.turns)}, won: {round.is_won()}")

  var varied = Round.varied(pegs: 2, colors: 3, seed: 1, strictness: 0)
  sizes = varied.preview([0, 1]).map(group => group.size)
  _ = varied.guess([0, 1])
  Console.print("{varied.remaining()} left of {sizes}")

  _ = varied.guess([0, 1])
  Console.print("score {varied.score()}, tried first: {varied.tried_as([0, 1]) == 1}")
  Console.print("same reply: {varied.earlier_reply([0, 1]) == varied.turns[1].reply}")

  _ = varied.undo()
  Console.print("{varied.turns.size} turn, {varied.remaining()} left")
}
END
expect_every_call
expect_quick_release "6 by 10, 201684 left, 201684 seen" "fits: true, won: false" \
  "2 left of [4, 2, 1, 1, 1]" "score 1, tried first: true" "same reply: true" "1 turn, 2 left"
