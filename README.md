# slippery
A Stet package that hosts colored-peg guessing games, and puts off choosing its secret. It keeps
every secret that fits what it has said, groups them by the reply that each would give to your
guess, and keeps the largest group. It never lies, and you only win by guessing the last one left.

## Using it
Add it to a program with `stet add PATH/TO/THIS/FOLDER games/slippery`.

```stet
import games/slippery { Round }

fn main() {
  var round = Round.new(pegs: 6, colors: 10)
  reply = round.guess([0, 0, 1, 1, 2, 2])
  Console.print("{reply.exact} exact, {reply.misplaced} misplaced, {round.remaining()} left")

  while not round.is_won() { _ = round.guess(round.reveal_secret()) }
  secret = round.reveal_secret().map(color => Int(color))
  Console.print("It was {secret}, after {round.turns.size} guesses")
}
```

A code is a list of colors, which are bytes numbered from 0 and may repeat.

| Call | What it does |
|-|-|
| `Round.new(pegs, colors)` | Starts a round. It fails with a `BoardError` unless there are 1 to 32 pegs, 1 to 256 colors and at most 2^32 secrets. |
| `round.guess(code)` | Returns the `Reply`, with its `exact` and `misplaced` pegs. It fails with a `CodeError` for the wrong length or an unknown color, and with `RoundOver` after a win. |
| `round.remaining()` | Says how many secrets still fit. |
| `round.is_won()` | Says whether the host has admitted defeat. |
| `round.reveal_secret(index = 0)` | Returns a secret that fits, without binding the host. The index counts in dictionary order, and panics unless it's below `remaining()`. |
| `round.each_secret(visit)` | Visits every secret that fits, in dictionary order. |
| `round.turns`, `round.pegs()`, `round.colors()` | Give the guesses and replies so far, and the size of the game. |
| `fits(secret, turns)` | Says whether a secret would have given all of those replies, so a player can check the host. |

When groups tie, the host gives the reply with the fewest exact pegs, and then the fewest misplaced.
A copy of a round plays on by itself, so keep one to undo a guess.

## Playing it
    stet build demo/main.stet -o tmp/demo
    tmp/demo --pegs 4 --colors 6

Type a guess such as `0011`, or `?` to see a secret that fits.

## Speed
    stet build bench/main.stet -o tmp/bench
    tmp/bench --pegs 6 --colors 10 --games 5000

Those 5,000 games, each from a million secrets, take about 0.14 s on one core of a recent Xeon with
AVX-512, and 0.3 s with AVX2. Between guesses, such a round holds about 15 KB. A game on
the largest boards takes up to about 5 s and 400 MB.

## How it works
A secret is cut into a head and a tail. Halves that differ only in the order of their last three
pegs make a bundle, so a million secrets are 220 bundles of heads by 220 of tails. Vector
instructions count the exact and matched pegs of 64 bundles at a time.

| File | What it does |
|-|-|
| secrets.stet | Keeps the remaining secrets as a grid, and as a roster once a few hundred are left. |
| grid.stet | Records which heads go with which tails. |
| half.stet, matches.stet | Lay out the bundles, and count their exact and matched pegs. |
| census.stet | Tallies the replies of all the pairs, without visiting them. |
| search.stet, bit_lists.stet | Find one of a grid's secrets by its position, and help to list them all. |
| roster.stet, packing.stet | List secrets as numbers, and score eight at a time. |

## What's proved, and what isn't
Proved, for calls that return:
- A board or a guess is refused exactly when the table above says so. A refused guess changes
  nothing, and one that's accepted is added to `turns` with the reply that it got.
- A round counts as won just when the host has replied that every peg is exact.
- Of the groups that were tallied, the largest is chosen, and ties are broken as above. A winning
  group of one secret is never chosen while there's another group. The tallying is only tested, and
  so is the rule that ends it early once no other group could be the largest.

Checked on every call: `reveal_secret` scores its secret against every turn, one peg at a time, and
would panic rather than return one that doesn't fit.

Only tested: the scoring, the vector code and the set of secrets, and so that the right secrets
remain, that one always does, and that you win just when you guess the last. Replies and surviving
secrets are compared with those of a plain host (test/plain.stet) in every position of five small
boards, in random games, and in games from a million secrets. test/compare.sh does so on optimized
builds, with the real instructions. On boards too large for the plain host, test/totals.sh compares
whole games with totals from an earlier version that scored every secret. Nothing is proved about
panics.
