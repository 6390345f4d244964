# slippery
This Stet package hosts colored-peg guessing games, for authors who want an opponent that's hard to
beat and never lies. A player guesses a row of colored pegs, and the host says how many have the
right color in the right place (exact), and how many more have it in the wrong place (misplaced).

The host puts off choosing its secret. It keeps every secret that fits what it has said, groups them
by the reply that each would give to your guess, and keeps the largest group. So you only win by
guessing the last one left. In a varied round it draws its group from a seed instead, so that no
game can be learned by heart.

## Playing the demo
Run these commands in this folder, and type a digit for each peg.

    stet build demo/main.stet -o tmp/demo
    tmp/demo --pegs 4 --colors 6

Here is a whole game, with the player's lines between the host's.

    I'm thinking of one of 1,296 secrets. Honestly.
    Guess 4 digits from 0 to 5, or type ? to see a secret that fits. Put ? before a guess to preview it.
    4545
    0 exact, 0 misplaced. 256 secrets left.
    0232
    1 exact, 1 misplaced. 46 secrets left.
    1030
    1 exact, 1 misplaced. 7 secrets left.
    2133
    0 exact, 2 misplaced. 1 secret left.
    1201
    You've cornered me, in 5 guesses.

The demo takes at most ten colors. It points out a repeated guess, and goes on as if that hadn't
been typed. End your input to give up, and it shows one of the remaining secrets at random.

For a varied round, run `tmp/demo --seed 20270107 --strictness 30`. With just one of those options,
the strictness is 50 or the seed is drawn at random. The demo prints both at the start.

## Using it
Make a program with `stet new game tool empty`. In its folder, add this package with
`stet add PATH/TO/THIS/FOLDER games/slippery`, put this in src/main.stet, and type `stet run`.

```stet
import games/slippery { Round }

fn main() {
  var round = Round.new(pegs: 6, colors: 10)
  reply = round.guess([0, 0, 1, 1, 2, 2])
  Console.print("{reply.exact} exact, {reply.misplaced} misplaced, {round.remaining()} left")

  while not round.is_won() { _ = round.guess(round.reveal_secret()) }
  secret = round.reveal_secret().map(color => Int(color))
  Console.print("It was {secret}, after {round.score()} guesses")
}
```

It prints these lines.

    0 exact, 1 misplaced, 201684 left
    It was [9, 7, 9, 8, 0, 4], after 11 guesses

To ship your game, run `stet release`, with nothing else to set up. That takes seconds. If your
program has a claim, or a `must` line that needs one of the package's, its first release proves the
package again, which takes a few minutes. A game can say `must not panic` and `must terminate`,
whichever calls it makes.

## What's proved, and what's only tested
These rules are proved on every board, for any guesses and seed, and the proofs cover the vector
code. Most of the claims are in slippery.stet. They compare a round with a plain list of codes,
which is scored by the rules in rules.stet.
- **The host never lies, and forgets nothing.** It keeps exactly the codes that fit all of its
  replies, and there's always one. It counts them rightly, and shows them in dictionary order.
- **You win when you guess the last secret, and in no other way.** If you guess one of several
  remaining secrets, fewer remain afterward, so the host can't stall you.
- **A reply means what you'd expect.** Its exact pegs have the right color in the right place, and
  its misplaced ones are the most that you could add to those by rearranging your guess. `fits` is
  true just when a secret gives every turn's reply.
- **An ordinary round keeps the largest group.** A tie goes to the fewest exact pegs, and then the
  fewest misplaced.
- **A varied round gives only allowed replies.** It picks among them as "The draw" says, except that
  the formula for its random number is only tested.
- **A round can be replayed.** Two rounds with the same board, seed, strictness and turns answer the
  next guess alike. A round keeps its board, seed and strictness, and records each accepted guess.
- **A preview is exact.** It lists each reply that a remaining secret would give, once, with the
  number of those secrets, in the order that "The calls" gives.
- **Your score is the number of different guesses that were accepted.** `tried_as` numbers those in
  the order that you first made them, and `earlier_reply` returns the reply that each got.
- **A repeat gets its earlier reply,** and changes neither your score nor the secrets that remain.
  In the demo, any line that you aren't charged for leaves the round as it was.
- **An undo takes back just the last turn,** and the round then answers as it would have before that
  guess. With no turns, an undo changes nothing.
- **A board, a strictness, a guess or a preview is refused exactly when "The calls" says so,** with
  an error that names what was wrong. A refused guess changes nothing.
- **`Round.new`, `Round.varied`, `guess`, `undo`, `preview`, `tried_as`, `earlier_reply`, `fits` and
  `reveal_secret` always return, and never panic,** given an index below `remaining()`.

These things are only tested, as "Checking a change" describes.
- Time and memory are only tested, including a repeat's speed and the memory that undoing needs. A
  round can run out of memory.
- That the draw's random number follows its formula is only tested. So is what depends on it: that
  replies come as often as they should, and that different seeds and turns give unrelated draws.
- That `each_secret` stops when your `visit` fails is only tested. That it hands over every secret,
  and ends without a panic, is proved for a `visit` that collects them.
- The text of an error is only tested. So are the benchmark, and all else about the demo.
- The proofs trust the compiler, the processor and Stet's own library, so that a build's vector
  instructions do what the source says is only tested. In case they don't, `reveal_secret` checks
  its secret against every turn on each call, and would panic rather than lie.

`stet add` reports about a hundred unproved guards and two loops, since it doesn't run the proofs.
Nor does the release of a program with no claims. To run them all, use `stet prove` in this folder.
`stet prove deps` in your program leaves out those about replaying a round and collecting its
secrets, since `stet add` doesn't copy them.

## The calls
A code is a list of colors, which are bytes numbered from 0 and may repeat.

| Call | What it does |
|-|-|
| `Round.new(pegs, colors)` | Starts an ordinary round. It fails with a `BoardError` unless there are 1 to 32 pegs, 1 to 256 colors and at most 2^32 secrets. |
| `Round.varied(pegs, colors, seed, strictness)` | Starts a varied round. The seed is any `u64`. It fails as `Round.new` does, or else with a `StrictnessError` unless the strictness is 0 to 100. |
| `round.guess(code)` | Returns the `Reply`, with its `exact` and `misplaced` pegs. It fails with a `CodeError` for the wrong length or an unknown color, and with `RoundOver` after a win. |
| `round.undo()` | Takes back the last accepted guess, even a repeat or the winning one, and returns its `Turn`. With nothing to take back, it returns none and changes nothing. |
| `round.preview(code)` | Says how a guess would split the remaining secrets, without making it. It returns a `Group`, with its `reply` and `size`, for each reply that some secret would give, allowed or not. The largest is first. It fails just as that guess would. |
| `round.remaining()` | Says how many secrets still fit. |
| `round.score()` | Says how many guesses the player has been charged for. That's every accepted guess but the repeats. |
| `round.tried_as(code)` | Says which charged guess a code was, counting from 1, or none if it wasn't one. It takes any code, even after a win, and never fails. |
| `round.earlier_reply(code)` | Returns the reply that a code got, or none if it hasn't been tried. It isn't a turn. It too takes any code, even after a win, and never fails. |
| `round.is_won()` | Says whether the host has admitted defeat. |
| `round.reveal_secret(index = 0)` | Returns a secret that fits, without binding the host. The index counts in dictionary order, and panics unless it's below `remaining()`. |
| `round.each_secret(visit)` | Visits every secret that fits, in dictionary order. |
| `round.turns`, `round.pegs()`, `round.colors()` | Give the guesses and replies so far, repeats included, and the size of the game. |
| `round.variation` | Has a varied round's `seed` and `strictness`, and is none in an ordinary one. |
| `fits(secret, turns)` | Says whether a secret would have given all of those replies, so a player can check the host. It doesn't know the board, so check the secret's colors yourself. |

When groups tie, an ordinary round gives the reply with the fewest exact pegs, and then the fewest
misplaced. A preview lists tied groups in that order too.

## Repeats
A repeat has the same colors, in the same order, as an earlier accepted guess of its round. It's
free: it gets its earlier reply, and changes neither the score nor the secrets that remain. It's
answered at once on any board, and so is its preview. To point one out to a player, call `tried_as`
first.

Answer a repeat with `earlier_reply`, and only call `guess` if there's none. Then the same board,
seed, strictness and charged guesses give the same replies, whatever is repeated between them.

```stet
import games/slippery { Color, Round }

fn submit(edit round: Round, code: [Color]) {
  reply = round.earlier_reply(code) else round.guess(code)
  Console.print("{reply.exact} exact, {reply.misplaced} misplaced, {round.remaining()} left")
}

fn main() {
  var round = Round.varied(pegs: 4, colors: 6, seed: 3, strictness: 50)
  submit(edit round, [0, 0, 1, 1])  // 0 exact, 1 misplaced, 256 left
  submit(edit round, [0, 0, 1, 1])  // The same, and the round is untouched.
  submit(edit round, [2, 2, 3, 3])  // 1 exact, 0 misplaced, 48 left
  Console.print("Your score is {round.score()}")  // Your score is 2
}
```

**A repeat that you pass to `guess` is a turn, and counts in a varied round's draw.** That's how
rounds that were saved with repeats still replay. But it has two effects on a game that plays so:
- **A double click changes the rest of the game.** Above, 2233 would get 2 exact and leave 28
  secrets. So two players who are charged for the same guesses can get different replies.
- **Repeats can spoil scores.** Each moves the draw on for free, so a player can repeat until it
  suits them. On that board, with the seed 20270107 and a strictness of 0, guessing 0011 258 times
  and then 2233 and 3322 wins with a score of 3. Without the repeats, 16 secrets remain.

## Undoing a guess
After `undo`, a round is as it was before its last accepted guess, and answers every later call as
it would have then. That works on every board, in ordinary and varied rounds, and back to the start.

```stet
import games/slippery { Round }

fn show(round: Round) { Console.print("{round.remaining()} left, score {round.score()}") }

fn main() {
  var round = Round.new(pegs: 4, colors: 6)
  _ = round.guess([4, 5, 4, 5])
  _ = round.guess([0, 2, 3, 2])
  show(round)  // 46 left, score 2

  _ = round.undo()
  show(round)  // 256 left, score 1

  while round.undo() is not none {}
  show(round)  // 1296 left, score 0
}
```

Undoing keeps nothing but the turns, and plays the earlier guesses again. So a game's peak memory is
about the same with it as without, but **each undo takes about as long as the guesses before it
did.** That's under a millisecond on six pegs and ten colors, and seconds on the largest boards.

**An undone guess is no longer charged,** so a player who can undo can try guesses for free. Think
twice about undo where scores are compared.

A copy of a round plays on by itself, so you can also go back to one at once. But **each copy takes
as much memory as its round holds.** A copy before every guess took 50 KB in a random game of six
pegs and ten colors, 440 MB in one of 32 pegs and 2 colors, and 7.8 GB in sixty guesses on 4 pegs
and 256 colors.

## Varied rounds
A varied host draws each reply from those that are allowed, with chances in proportion to their
groups' sizes. At a strictness of 0 it's gentlest, and may give any true reply but the winning one.
At 100 it only draws among the largest groups, so its games differ only where those tie.

To save or share a round, keep its board, seed, strictness and accepted guesses. Playing them again
gives the same replies on any machine. Previews, revealed secrets, and refused or undone guesses
don't count. Repeats that were passed to `guess` do, although they're free. So save all of `turns`,
and replay every one of them with `guess`.

**Where scores are compared, players mustn't learn the seed beforehand,** since with it they can
work out every reply. That's so however you handle repeats.

### The draw
The host answers the round's nth accepted guess like this, where n counts from 1, repeats included.
1. Group the remaining secrets by their replies to the guess.
2. A reply is allowed if its group isn't empty, and `100 * size >= strictness * largest`, where
   `largest` is the size of the largest group. But the winning reply is allowed only if the guess is
   the last secret left.
3. List the allowed replies by their exact pegs, and then their misplaced, with the fewest first.
   Let `total` be the sum of their groups' sizes.
4. Let `place` be `mix(mix(seed) + n * 0x9e3779b97f4a7c15) % total`.
5. Go down the list, adding up the sizes. Give the first reply at which the sum is more than `place`,
   and keep its whole group.

In step 4 and in `mix`, which is SplitMix64's, numbers are unsigned, sums and products wrap at 2^64,
and `^` is exclusive or.

    mix(z):
      z = (z ^ (z >> 30)) * 0xbf58476d1ce4e5b9
      z = (z ^ (z >> 27)) * 0x94d049bb133111eb
      return z ^ (z >> 31)

For example, take 2 pegs, 3 colors, the seed 20270107 and a strictness of 0. For a first guess of 01,
the allowed replies are (0, 0), (0, 1), (0, 2) and (1, 0), with 1, 2, 1 and 4 secrets. The place is
4807111537612120788 % 8, which is 4, so the reply is (1, 0).

Taking a remainder leaves each chance off by less than one part in 2^32. The draw isn't
cryptographic, and a player who knows the seed can work out every reply.

## Choosing a board
Small boards cost almost nothing. The largest cost far more, and it depends on the guesses. These
games were measured on one core of a recent Xeon with AVX-512. They aren't limits, and other guesses
may take longer, or need more memory.

| Pegs | Colors | Guesses | Time for a game | Peak memory |
|-|-|-|-|-|
| 6 | 10 | Random | 0.03 ms, or twice that with AVX2 | About 15 KB between guesses |
| 8 | 16 | Random | 0.2 s | 25 MB |
| 20 | 3 | Random | 3 s | 100 MB |
| 4 | 256 | Random | 4 s | 135 MB |
| 32 | 2 | Random | 6 to 10 s | 290 MB |
| 32 | 2 | Twelve striped ones (test/stripes.sh) | 16 s | 540 MB |

A varied game costs about the same. A preview costs about as much as a guess, and keeps nothing, so
that guess is no quicker afterward.

A game's time has no limit, since each new guess is counted against the secrets that remain, even if
it tells nothing new. Each turn takes a little memory too, even a repeat. So **a program that takes
boards and guesses from strangers should set its own limit on the board.**

To time a board on your own machine, run the benchmark. Add `--strictness 50` for varied rounds.

    stet build bench/main.stet -o tmp/bench
    tmp/bench --pegs 6 --colors 10 --games 5000

## How it works
A secret is cut into a head and a tail. Halves that differ only in the order of their last three
pegs make a bundle, so a million secrets are 220 bundles of heads by 220 of tails. Vector
instructions count the exact and matched pegs of 64 bundles at a time.

| File | What it does |
|-|-|
| slippery.stet | Has `Round`, all of the calls, and the claims that a game relies on. |
| board.stet | Sets the limits on a game's size, and checks and numbers its codes. |
| reply.stet | Scores one secret against a guess. |
| policy.stet, draw.stet | Choose the group to keep, and make a varied round's draw. Start here to see how the host picks its reply. |
| tally.stet, groups.stet | Count the secrets that give each reply, and rank those groups. |
| secrets.stet | Keeps the remaining secrets as a grid, and as a roster once that's quicker. From a million secrets, that's at a few hundred. |
| grid.stet | Records which heads go with which tails. |
| half.stet, matches.stet | Lay out the bundles, and count their exact and matched pegs. |
| color_uses.stet | Lists a guess's colors, for the vector code. |
| census.stet | Tallies the replies of all the pairs, without visiting them. |
| search.stet, bit_lists.stet | Find one of a grid's secrets by its position, and help to list them all. |
| roster.stet, packing.stet | List secrets as numbers, and score them, eight at a time if there's AVX-512. |
| rules.stet, codes.stet | State the game's rules and dictionary order, for the claims. They aren't compiled. |
| pairs.stet, proofs/ | Hold the other definitions and lemmas that the proofs use. proofs/found is written by `stet prove`. |

Much of each file is proof. `stet doc grid.stet --code` prints just the code that runs.

## Checking a change
Run `stet prove --thorough`, `stet test --thorough --scripts` and the scripts in slow/. The tests
share no code with rules.stet, so they would also catch a rule that's stated wrongly.

| Where | What it checks |
|-|-|
| The .tests files | Replies and survivors are those of a plain host (test/plain.stet), in every position of five small boards, in random games, and in a game from a million secrets. So are previews, scores, and the replies of random varied games, which that host draws by the steps above, and games with undos or with repeats that are looked up. Over many seeds, replies come as often as they should, and neighboring seeds and turns are unrelated. |
| test/compare.sh | The same in optimized builds, with and without AVX-512. |
| test/largest.sh, test/stripes.sh | Whole games of 32 pegs and 2 colors, 20 and 3, and 4 and 256, and the striped guesses, agree with a separate count (test/counting.stet). |
| test/varied.sh | Varied games and their previews on those three boards agree with that count. Two more, of 4 pegs and 256 colors and of 8 and 16, agree with their own previews. |
| test/totals.sh | Games on nine boards give the totals of an earlier version that scored every secret. |
| test/held.sh | On six boards, ordinary and varied rounds that are down to 1,000 secrets or fewer hold about 16 KB each at most, and 8 bytes a secret. |
| test/speed.sh | 48 games from a million secrets take under 5 s, and so do 1,000 varied ones. |
| test/repeats.sh | On four of the largest boards, 1,000 repeats and their previews take under a second. A round of 300,000 different guesses, and a repeat of each, takes under 5 s. |
| test/undo.sh, slow/undo.sh | On four of the largest boards, an ordinary and a varied game with undos fit in twice the memory that they need without. Sixty guesses and three undos on 4 pegs and 256 colors fit in 300 MB. |
| test/imported.sh | The benchmark takes at most 1.75 times as long in a program that imports the package. |
| test/released.sh | Eight new programs that add the package pass their proof checks, are released without proving it again, and give the right answers. Three are this page's examples, and one makes every call. |
| slow/claims.sh | Seven new programs with claims or `must` lines of their own are released, each from an empty cache. It takes twenty to twenty-five minutes, so `--scripts` doesn't run it. |
