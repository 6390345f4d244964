# slippery
A Stet package that hosts colored-peg guessing games, and puts off choosing its secret. It keeps
every secret that fits what it has said, groups them by the reply that each would give to your
guess, and keeps the largest group. It never lies, and you only win by guessing the last one left.
In a varied round it draws its group from a seed instead, so that no game can be learned by heart.

## Using it
Add it to a program with `stet add PATH/TO/THIS/FOLDER games/slippery`.

```stet
import games/slippery { Round }

fn main() {
  var round = Round.new(pegs: 6, colors: 10)
  reply = round.guess([0, 0, 1, 1, 2, 2])
  Console.print("{reply.exact} exact, {reply.misplaced} misplaced, {round.remaining()} left")

  while not round.is_won() { _ = round.guess(round.reveal_secret()) }
  secret = round.reveal_secret().map(color => Int(color))
  Console.print("It was {secret}, after {round.score()} guesses")
}
```

A code is a list of colors, which are bytes numbered from 0 and may repeat.

| Call | What it does |
|-|-|
| `Round.new(pegs, colors)` | Starts an ordinary round. It fails with a `BoardError` unless there are 1 to 32 pegs, 1 to 256 colors and at most 2^32 secrets. |
| `Round.varied(pegs, colors, seed, strictness)` | Starts a varied round. The seed is any `u64`. It fails as `Round.new` does, or else with a `StrictnessError` unless the strictness is 0 to 100. |
| `round.guess(code)` | Returns the `Reply`, with its `exact` and `misplaced` pegs. It fails with a `CodeError` for the wrong length or an unknown color, and with `RoundOver` after a win. |
| `round.undo()` | Takes back the last accepted guess, even a repeat or the winning one, and returns its `Turn`. With nothing to take back, it returns none and changes nothing. |
| `round.preview(code)` | Says how a guess would split the remaining secrets, without making it. It returns a `Group`, with its `reply` and `size`, for each reply that some secret would give, allowed or not. The largest is first. It fails just as that guess would. |
| `round.remaining()` | Says how many secrets still fit. |
| `round.score()` | Says how many guesses the player has been charged for. That's every accepted guess but the repeats. |
| `round.tried_as(code)` | Says which charged guess a code was, counting from 1, or none if it wasn't one. It takes any code, even after a win, and never fails. |
| `round.earlier_reply(code)` | Returns the reply that a code got, or none if it hasn't been tried. It isn't a turn. It too takes any code, even after a win, and never fails. |
| `round.is_won()` | Says whether the host has admitted defeat. |
| `round.reveal_secret(index = 0)` | Returns a secret that fits, without binding the host. The index counts in dictionary order, and panics unless it's below `remaining()`. |
| `round.each_secret(visit)` | Visits every secret that fits, in dictionary order. |
| `round.turns`, `round.pegs()`, `round.colors()` | Give the guesses and replies so far, repeats included, and the size of the game. |
| `round.variation` | Has a varied round's `seed` and `strictness`, and is none in an ordinary one. |
| `fits(secret, turns)` | Says whether a secret would have given all of those replies, so a player can check the host. It doesn't know the board, so check the secret's colors yourself. |

When groups tie, an ordinary round gives the reply with the fewest exact pegs, and then the fewest
misplaced. A preview lists tied groups in that order too.

## Repeats
A repeat has the same colors, in the same order, as an earlier accepted guess of its round. It's
free: it gets its earlier reply, and changes neither the score nor the secrets that remain. It's
answered at once on any board, and so is its preview. To point one out to a player, call `tried_as`
first.

Answer a repeat with `earlier_reply`, and only call `guess` if there's none. Then the same board,
seed, strictness and charged guesses give the same replies, whatever is repeated between them.

```stet
import games/slippery { Color, Round }

fn submit(edit round: Round, code: [Color]) {
  reply = round.earlier_reply(code) else round.guess(code)
  Console.print("{reply.exact} exact, {reply.misplaced} misplaced, {round.remaining()} left")
}

fn main() {
  var round = Round.varied(pegs: 4, colors: 6, seed: 3, strictness: 50)
  submit(edit round, [0, 0, 1, 1])  // 0 exact, 1 misplaced, 256 left
  submit(edit round, [0, 0, 1, 1])  // The same, and the round is untouched.
  submit(edit round, [2, 2, 3, 3])  // 1 exact, 0 misplaced, 48 left
  Console.print("Your score is {round.score()}")  // Your score is 2
}
```

**A repeat that you pass to `guess` is a turn, and counts in a varied round's draw.** That's how
rounds that were saved with repeats still replay. But it has two effects on a game that plays so:
- **A double click changes the rest of the game.** Above, 2233 would get 2 exact and leave 28
  secrets. So two players who are charged for the same guesses can get different replies.
- **Repeats can spoil scores.** Each moves the draw on for free, so a player can repeat until it
  suits them. On that board, with the seed 20270107 and a strictness of 0, guessing 0011 258 times
  and then 2233 and 3322 wins with a score of 3. Without the repeats, 16 secrets remain.

## Undoing a guess
After `undo`, a round is as it was before its last accepted guess, and answers every later call as
it would have then. That works on every board, in ordinary and varied rounds, and back to the start.

```stet
import games/slippery { Round }

fn show(round: Round) { Console.print("{round.remaining()} left, score {round.score()}") }

fn main() {
  var round = Round.new(pegs: 4, colors: 6)
  _ = round.guess([4, 5, 4, 5])
  _ = round.guess([0, 2, 3, 2])
  show(round)  // 46 left, score 2

  _ = round.undo()
  show(round)  // 256 left, score 1

  while round.undo() is not none {}
  show(round)  // 1296 left, score 0
}
```

Undoing keeps nothing but the turns, and plays the earlier guesses again. So a game's peak memory is
about the same with it as without, but **each undo takes about as long as the guesses before it
did.** That's under a millisecond on six pegs and ten colors, and seconds on the largest boards (see
"Speed"). An undone guess leaves the score too, so think twice about undo where scores are compared.

A copy of a round plays on by itself, so you can also go back to one at once. But **each copy takes
as much memory as its round holds.** These are measurements, and other guesses may need more.

| Pegs | Colors | Guesses | The largest copy | A copy before every guess |
|-|-|-|-|-|
| 6 | 10 | A random game | 12 KB | 50 KB |
| 8 | 16 | A random game | 21 MB | 130 MB |
| 20 | 3 | A random game | 61 MB | 125 MB |
| 32 | 2 | A random game | 165 MB | 440 MB |
| 32 | 2 | Twelve striped guesses | 210 MB | 750 MB |
| 4 | 256 | Sixty that each rule out four colors | 133 MB | 7.8 GB |

A copy is small before the first guess, and once few secrets remain. On 4 pegs and 256 colors, every
copy in between is that large.

## Varied rounds
A varied host draws each reply from those that are allowed, with chances in proportion to their
groups' sizes. At a strictness of 0 it's gentlest, and may give any true reply but the winning one.
At 100 it only draws among the largest groups, so its games differ only where those tie.

To save or share a round, keep its board, seed, strictness and accepted guesses. Playing them again
gives the same replies on any machine. Previews, revealed secrets, and refused or undone guesses
don't count. Repeats that were passed to `guess` do, although they're free. So save all of `turns`,
and replay every one of them with `guess`.

**Where scores are compared, players mustn't learn the seed beforehand,** since with it they can
work out every reply. That's so however you handle repeats.

### The draw
The host answers the round's nth accepted guess like this, where n counts from 1, repeats included.
1. Group the remaining secrets by their replies to the guess.
2. A reply is allowed if its group isn't empty, and `100 * size >= strictness * largest`, where
   `largest` is the size of the largest group. But the winning reply is allowed only if the guess is
   the last secret left.
3. List the allowed replies by their exact pegs, and then their misplaced, with the fewest first.
   Let `total` be the sum of their groups' sizes.
4. Let `place` be `mix(mix(seed) + n * 0x9e3779b97f4a7c15) % total`.
5. Go down the list, adding up the sizes. Give the first reply at which the sum is more than `place`,
   and keep its whole group.

In step 4 and in `mix`, which is SplitMix64's, numbers are unsigned, sums and products wrap at 2^64,
and `^` is exclusive or.

    mix(z):
      z = (z ^ (z >> 30)) * 0xbf58476d1ce4e5b9
      z = (z ^ (z >> 27)) * 0x94d049bb133111eb
      return z ^ (z >> 31)

For example, take 2 pegs, 3 colors, the seed 20270107 and a strictness of 0. For a first guess of 01,
the allowed replies are (0, 0), (0, 1), (0, 2) and (1, 0), with 1, 2, 1 and 4 secrets. The place is
4807111537612120788 % 8, which is 4, so the reply is (1, 0).

Taking a remainder leaves each chance off by less than one part in 2^32. The draw isn't
cryptographic, and a player who knows the seed can work out every reply.

## Releasing your game
Run `stet release` in your program, with nothing else to set up. These times were measured on four
cores of a Xeon, each from an empty cache. The `stet add` before them takes 12 to 18 s.

| Your program | Its first release |
|-|-|
| The first example | 6 s, and `stet prove` takes under a second |
| The benchmark | 10 s |
| A game that guesses, and has a claim of its own | 110 s |
| One that makes every call, and whose claims rely on the package's | 170 s |

Once your program has a claim, or a `must` line that needs one of the package's, Stet proves the
package again for the calls that you make. Later releases reuse those proofs. A game can say
`must not panic` and `must terminate`, whichever calls it makes.

## Playing it
    stet build demo/main.stet -o tmp/demo
    tmp/demo --pegs 4 --colors 6
    tmp/demo --seed 20270107 --strictness 30

Type a guess such as `0011`, `?0011` to preview it, or `?` to see a secret that fits. With `--seed`
or `--strictness`, the demo plays a varied round, and prints both at the start. The strictness is 50
unless it's given, and a missing seed is drawn at random. The demo points out a repeat, and the
game goes on as if it hadn't been typed. Its winning line gives your score.

## Speed
    stet build bench/main.stet -o tmp/bench
    tmp/bench --pegs 6 --colors 10 --games 5000

Those 5,000 games, each from a million secrets, take about 0.14 s on one core of a recent Xeon with
AVX-512, and 0.3 s with AVX2. Between guesses, such a round holds about 15 KB. With
`--strictness 50`, the benchmark plays varied rounds, and a thousand of those take about 0.05 s.

The largest boards cost far more, and it depends on the guesses. These are measurements with
AVX-512, and not limits: other guesses may take longer, or need more memory.

| Pegs | Colors | Guesses | Time | Peak memory |
|-|-|-|-|-|
| 8 | 16 | A random game | 0.2 s | 25 MB |
| 20 | 3 | A random game | 3 s | 100 MB |
| 4 | 256 | A random game | 4 s | 135 MB |
| 32 | 2 | A random game | 6 to 10 s | 290 MB |
| 32 | 2 | The benchmark's first three games | 22 s | 260 MB |
| 32 | 2 | Twelve striped guesses | 16 s, with 9 s for the fifth | 540 MB |

Peg k of striped guess i is the number of set bits in `k & i`, modulo 2 (test/stripes.sh). A game's
time has no limit, since each new guess is counted against the secrets that remain, even if it tells
nothing new. So a program that takes boards and guesses from strangers should set its own limit on
the board. A repeat isn't counted again: a thousand of them, each previewed first, take under a
millisecond on any of these boards. Each still adds a turn to the round's memory.

Varied rounds and previews count every group, where an ordinary guess can stop early, but they cost
about the same. These were measured in the same way, at strictnesses from 0 to 100. A preview gives
back the memory that it works in, and a new guess counts again even if it has just been previewed.

| Pegs | Colors | Guesses | A varied game | Its peak memory | A new round's preview | The slowest preview |
|-|-|-|-|-|-|-|
| 8 | 16 | Random | 0.1 s | 25 MB | 0.02 s, 22 MB | 0.03 s |
| 20 | 3 | Random | 2 s | 100 MB | 0.2 s, 75 MB | 0.7 s |
| 4 | 256 | Random | 2 to 3 s | 135 MB | 0.07 s, 130 MB | 0.07 s |
| 32 | 2 | Random | 4 to 6 s | 225 MB | 0.3 s, 150 MB | 1.8 s |
| 32 | 2 | Twelve striped | 5 to 14 s | 240 to 540 MB | | 2.8 s |

## How it works
A secret is cut into a head and a tail. Halves that differ only in the order of their last three
pegs make a bundle, so a million secrets are 220 bundles of heads by 220 of tails. Vector
instructions count the exact and matched pegs of 64 bundles at a time.

| File | What it does |
|-|-|
| secrets.stet | Keeps the remaining secrets as a grid, and as a roster once that's quicker. From a million secrets, that's at a few hundred. |
| policy.stet, draw.stet | Choose the group to keep, and make a varied round's draw. |
| grid.stet | Records which heads go with which tails. |
| half.stet, matches.stet | Lay out the bundles, and count their exact and matched pegs. |
| census.stet | Tallies the replies of all the pairs, without visiting them. |
| search.stet, bit_lists.stet | Find one of a grid's secrets by its position, and help to list them all. |
| roster.stet, packing.stet | List secrets as numbers, and score them, eight at a time if there's AVX-512. |
| rules.stet, codes.stet | State the game's rules and dictionary order, for the claims. They aren't compiled. |
| pairs.stet, proofs/ | Hold the other definitions and lemmas that the proofs use. proofs/found is written by `stet prove`. |

Much of each file is proof. `stet doc grid.stet --code` prints just the code that runs.

## What's proved, and what isn't
Run `stet prove --thorough`, `stet test --thorough --scripts` and the scripts in slow/ to check all
of this.

### Proved
These hold on every board, for any guesses and seed, and the proofs cover the vector code. Most of
the claims are in slippery.stet. They compare a round with a plain list of codes, which is scored by
the rules in rules.stet.
- **The host never lies, and forgets nothing.** It keeps exactly the codes that fit all of its
  replies, and there's always one. `remaining()` is their number, `reveal_secret` returns the one at
  its index in dictionary order, and `each_secret` visits each once, in that order.
- **A guess rules out just the secrets that would have given another reply.**
- **Your score is the number of different guesses that were accepted.** `tried_as` numbers those
  from 1, in the order that you first made them, and returns none for any other code.
- **A repeat gets its earlier reply,** and changes neither your score nor the secrets that remain.
  Any other accepted guess adds one to the score. A repeat that's passed to `guess` is still a turn,
  so it can change a varied round's later replies.
- **A repeat that's answered by `earlier_reply` changes nothing.** That call only reads the round.
  It returns the reply that a code got, and none just when the code hasn't been tried. In the demo,
  any line that you aren't charged for leaves the round as it was.
- **An undo takes back just the last turn,** and returns it. The board, seed, strictness and earlier
  turns stay as they were, and the round isn't won. Those decide what every call answers, so it
  answers as it would have before that guess. With no turns, an undo changes nothing.
- **An ordinary round keeps the largest group,** and a tie goes to the fewest exact pegs, and then
  the fewest misplaced.
- **A varied round gives only allowed replies.** It picks among them as "The draw" says, except that
  the formula for its random number is only tested.
- **A round can be replayed.** Two rounds with the same board, seed, strictness and turns, repeats
  included, answer the next guess alike (proofs/replaying.stet). A round keeps the seed and
  strictness that it was started with.
- **A preview is exact.** It lists each reply that a remaining secret would give, once, with the
  number of those secrets. The largest group is first, and ties are broken as in an ordinary round.
  The numbers add up to `remaining()`.
- **You win when you guess the last secret, and in no other way.** If you guess one of several
  remaining secrets, fewer remain afterward, so the host can't stall you.
- **A reply means what you'd expect.** `exact` counts the pegs with the right color in the right
  place. `misplaced` is the most that you could add to that by rearranging your guess. `fits` is
  true just when the secret gives every turn's reply, even if its colors aren't on the board.
- **A board, a strictness, a guess or a preview is refused exactly when the table of calls says
  so,** with an error that names what was wrong. A preview gets the same error as its guess. A
  refused guess changes nothing, and one that's accepted is added to `turns` with its reply.
- **`Round.new`, `Round.varied`, `guess`, `undo`, `preview`, `tried_as`, `earlier_reply`, `fits` and
  `reveal_secret` always return, and never panic,** given an index below `remaining()`. So no
  counter overflows and no index is out of range.

### Where the proofs stop
- They say nothing of time or memory, and a round can run out of memory. That a repeat is answered
  at once is only tested, and so is the memory that undoing needs.
- They trust the compiler, the processor and Stet's own library. That a build's vector instructions
  do what the source says is only tested.
- That `each_secret` hands over every secret, and ends without a panic, is proved for a `visit` that
  collects them (proofs/visiting.stet). That it stops when your `visit` fails is only tested.
- The draw's random number is `mix(mix(seed) + n * 0x9e3779b97f4a7c15)`. That the code follows this
  formula is only tested. So is what depends on it: that replies come as often as they should, and
  that different seeds and turns give unrelated draws.
- The text of an error is only tested. So are the benchmark, and all else about the demo.
- `stet add` reports about a hundred unproved guards and two loops, since it doesn't run the proofs.
  Nor does the release of a program with no claims. To check the claims above, run `stet prove` in
  this folder, which takes about three minutes. `stet prove deps` in your program leaves out the
  proofs about replaying a round and collecting its secrets, since `stet add` doesn't copy them.

### Checked at run time
`reveal_secret` checks its index. It also scores its secret against every turn, one peg at a time,
and would panic rather than return one that doesn't fit. That's proved never to happen, and is kept
in case a build is at fault. `undo` would panic if a guess that it plays again were refused, which
is also proved never to happen.

### Tested
The tests share no code with rules.stet, so they would also catch a rule that's stated wrongly.

| Where | What it checks |
|-|-|
| The .tests files | Replies and survivors are those of a plain host (test/plain.stet), in every position of five small boards, in random games, and in a game from a million secrets. So are previews, scores, and the replies of random varied games, which that host draws by the steps above, and games with undos or with repeats that are looked up. Over many seeds, replies come as often as they should, and neighboring seeds and turns are unrelated. |
| test/compare.sh | The same in optimized builds, with and without AVX-512. |
| test/largest.sh, test/stripes.sh | Whole games of 32 pegs and 2 colors, 20 and 3, and 4 and 256, and the striped guesses, agree with a separate count (test/counting.stet). |
| test/varied.sh | Varied games and their previews on those three boards agree with that count. Two more, of 4 pegs and 256 colors and of 8 and 16, agree with their own previews. |
| test/totals.sh | Games on nine boards give the totals of an earlier version that scored every secret. |
| test/held.sh | On six boards, ordinary and varied rounds that are down to 1,000 secrets or fewer hold about 16 KB each at most, and 8 bytes a secret. |
| test/speed.sh | 48 games from a million secrets take under 5 s, and so do 1,000 varied ones. |
| test/repeats.sh | On four of the largest boards, 1,000 repeats and their previews take under a second. A round of 300,000 different guesses, and a repeat of each, takes under 5 s. |
| test/undo.sh, slow/undo.sh | On four of the largest boards, an ordinary and a varied game with undos fit in twice the memory that they need without. Sixty guesses and three undos on 4 pegs and 256 colors fit in 300 MB. |
| test/imported.sh | The benchmark takes at most 1.75 times as long in a program that imports the package. |
| test/released.sh | Eight new programs that add the package pass their proof checks, are released without proving it again, and give the right answers. Three are this page's examples, and one makes every call. |
| slow/claims.sh | Seven new programs with claims or `must` lines of their own are released, each from an empty cache. It takes twenty to twenty-five minutes, so `--scripts` doesn't run it. |
