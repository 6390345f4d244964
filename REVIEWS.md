# Reviews

## 2027-01-07, at b62672d
I found no bug. I looked where the review below didn't, and its two questions are still open.

### For the owner to decide
1. **Undoing by copies can take gigabytes.** README.md says to keep a copy to undo a guess, and that
   a round can run out of memory, but not what a copy costs. I kept one before each guess of a game
   whose guesses were random remaining secrets. On 4 pegs and 256 colors, its 74 guesses took 8.2 GB,
   against 133 MB with no copies. It took 722 MB on 32 pegs and 2 colors, and 13 MB on 6 and 10.
2. **A wrapper can't pass the package's types to Python.** An `export fn` that returns a `Reply`, or
   fails with a `BoardError`, is refused by `stet release --lib python`, because those types are in
   private modules. Only callers in Stet are promised today.

### What I tried
- **A new brute-force host on 94 boards of 3 million to 2^32 secrets,** including the largest for
  each number of pegs from 3 to 32. It was written in C, and keeps a bit for each secret. It agreed,
  with and without AVX-512, on 2,336 ordinary and varied guesses and their previews, 14,016 revealed
  secrets, and a hash of all that `each_secret` visits whenever under 100 million remained. Eighty
  of the games went on to a win. A native release and a Wasm one agreed on 14 of the largest.
- **Other builds.** Wasm, JavaScript, `--dev` and `--min` agreed with that host in 502 games on 251
  smaller boards. Three dozen games from a million secrets take 0.06 s in Wasm, 0.2 s with `--dev`
  and 1.6 s in JavaScript. An arm64 release builds, but I couldn't run it. Node 22's own WASI crashed
  on the largest boards, but the same Wasm file was right under a plain host, and under Node with
  `--no-turbo-fast-api-calls`.
- **Other kinds of importer.** Each of these was released and gave the right answers:
  - a web page, with and without a claim of its own
  - a server, where 20 callers guessed in one round at once
  - a program that gets the package both directly and inside another package
  - one that saves a varied round as JSON, with a repeat and the greatest seed, and replays it
  - one that makes a round at build time, and plays 400 copies of another in tasks
  - a solver under `must not panic`, which guesses and visits again from inside `each_secret`
- **The package's own `stet release` and `stet publish`.** Both pass. The second says that importers
  will have to prove the claims that they rely on, as README.md does.
- **A search for slow guesses,** over about 1,400 lists of ten, on seven of the largest boards. The
  worst took 11 s, and the most memory was 347 MB, so none beat README.md's striped guesses.
- **Seeds in patterns,** such as one for each day's timestamp, or ones that differ only in their top
  bits. Over 30,000 of each, first replies came as often as they should.
- **The demo at a terminal, and driven through pipes a line at a time.** All 200 random seeds that it
  printed replayed their games.

## 2027-01-07, at c46e485
I found no bug.

### For the owner to decide
Both come from the open question in NOTES.md: a repeat is free, but still counts as a turn in a
varied round's draw. README.md says so, and changing it would break rounds saved with repeats.

1. **A double click changes the rest of a varied game.** With `demo --seed 3`, the guesses 0011 and
   2233 end with (1, 0) and 48 secrets. The guesses 0011, 0011 and 2233 end with (2, 0) and 28. That
   repeat changed the next reply for 746 of the seeds from 0 to 999. So two players who share a seed
   and are charged for the same guesses can get different games. So can a replay that leaves out the
   repeats, and nothing warns of it.
2. **A player who knows the seed can pick a reply at no charge,** and the demo prints the seed. With
   `demo --seed 20270107 --strictness 0`, type 0011 258 times, and then 2233 and 3322. It says
   "You've cornered me, in 3 guesses." Without the repeats, every second guess leaves at least 16
   secrets. This matters if scores are compared.

The owner has already settled two other gaps, and both are as described. After 0011 gets (0, 0) on
six colors, `fits` accepts 9999. On 32 pegs and 2 colors, a new guess that tells nothing still takes
about half a second, or more.

### What I tried
- **A separate brute-force host,** written in C from README.md, against a program that adds the
  package, with and without AVX-512. They agreed on 15,904 ordinary and varied games, on all 787
  boards of up to 3 million secrets and 7 larger ones. That covered replies, ties, previews, scores,
  `tried_as`, revealed and visited secrets, copies, repeats, refusals, calls after a win, the least
  and greatest seeds, and strictnesses from 0 to 100.
- **224 games on 14 of the largest boards,** with random and patterned guesses, and a previewed repeat
  after each. Previews added up and matched their guesses, and revealed secrets fitted. The worst
  took 19 s, and the most memory was 369 MB. No repeat took over 6 ms, through a pipe.
- **Long rounds.** Two million repeats took 0.5 s. 65,536 different guesses took no longer when they
  were spaced to collide in a hash table. Games without repeats are within 3% of their speed before
  the ticket, on three boards.
- **Nine new programs, each released from an empty cache,** with different sets of calls under
  `must not panic`, `must terminate` or claims of their own. All passed and ran.
- **A visitor that fails** stopped `each_secret` at once, at every turn of a game from a million
  secrets.
- **The demo,** with the ticket's cases 2 and 5, blank lines, CR LF, spaces, bytes that aren't UTF-8,
  a 50 MB line, closed input, the smallest board, and options at and past their limits.
