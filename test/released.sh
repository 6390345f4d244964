#!/bin/sh
# New programs that add the package have to be released, and give the right answers.
set -e
. test/importing.inc
. test/programs.inc

# A program with no claims mustn't wait minutes for the package's to be proved again.
expect_quick_release() {
  expect_release "$@"
  if ! grep -q '^claims: .*not proved here, because they all belong to packages' out/main.report; then
    echo "its release had to prove the package's claims. Has a pub function a proved require?"
    exit 1
  fi
}

# Starts a program whose source is the example in this section of README.md.
new_readme_program() {
  awk -v heading="## $2" '
    /^## / { is_wanted = $0 == heading }
    /^```/ { is_code = $0 == "```stet"; next }
    is_wanted && is_code
  ' "$package/README.md" >"$scratch/$1.stet"
  new_program "$1" <"$scratch/$1.stet"
}

new_readme_program readme "Using it"
expect_quick_release "0 exact, 1 misplaced, 201684 left" \
  "It was [9, 7, 9, 8, 0, 4], after 11 guesses"

new_readme_program repeats "Repeats"
expect_quick_release "0 exact, 1 misplaced, 256 left" "0 exact, 1 misplaced, 256 left" \
  "1 exact, 0 misplaced, 48 left" "Your score is 2"

new_readme_program undo "Undoing a guess"
expect_quick_release "46 left, score 2" "256 left, score 1" "1296 left, score 0"

new_program only_guesses <<END
$one_guess
END
expect_quick_release "$one_guess_output"

new_program only_reveals <<'END'
import games/slippery { Round }

fn main() {
  round = Round.new(pegs: 4, colors: 6)
  Console.print("{round.reveal_secret(1295).map(color => Int(color))}")
}
END
expect_quick_release "[5, 5, 5, 5]"

new_program visits <<'END'
import games/slippery { Round, fits }

fn main() {
  var round = Round.new(pegs: 4, colors: 6)
  _ = round.guess([0, 0, 1, 1])
  var seen = List<List<Int>>(), fitting = 0
  round.each_secret(secret => {
    seen.push(secret.map(color => Int(color)))
    if fits(secret, round.turns) { fitting += 1 }
  })

  Console.print("{seen.size} secrets, from {seen[0]} to {seen[seen.size - 1]}, and {fitting} fit")
}
END
expect_quick_release "256 secrets, from [2, 2, 2, 2] to [5, 5, 5, 5], and 256 fit"

new_program bench <<END
$benchmark
END
expect_quick_release "$benchmark_output"

new_program every_call <<END
$every_call
END
expect_every_call
expect_quick_release "$every_call_output"
