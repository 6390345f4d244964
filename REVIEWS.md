# Reviews

## 2027-01-07, at c46e485
I found no bug.

### For the owner to decide
Both come from the open question in NOTES.md: a repeat is free, but still counts as a turn in a
varied round's draw. README.md says so, and changing it would break rounds saved with repeats.

1. **A double click changes the rest of a varied game.** With `demo --seed 3`, the guesses 0011 and
   2233 end with (1, 0) and 48 secrets. The guesses 0011, 0011 and 2233 end with (2, 0) and 28. That
   repeat changed the next reply for 746 of the seeds from 0 to 999. So two players who share a seed
   and are charged for the same guesses can get different games. So can a replay that leaves out the
   repeats, and nothing warns of it.
2. **A player who knows the seed can pick a reply at no charge,** and the demo prints the seed. With
   `demo --seed 20270107 --strictness 0`, type 0011 258 times, and then 2233 and 3322. It says
   "You've cornered me, in 3 guesses." Without the repeats, every second guess leaves at least 16
   secrets. This matters if scores are compared.

The owner has already settled two other gaps, and both are as described. After 0011 gets (0, 0) on
six colors, `fits` accepts 9999. On 32 pegs and 2 colors, a new guess that tells nothing still takes
about half a second, or more.

### What I tried
- **A separate brute-force host,** written in C from README.md, against a program that adds the
  package, with and without AVX-512. They agreed on 15,904 ordinary and varied games, on all 787
  boards of up to 3 million secrets and 7 larger ones. That covered replies, ties, previews, scores,
  `tried_as`, revealed and visited secrets, copies, repeats, refusals, calls after a win, the least
  and greatest seeds, and strictnesses from 0 to 100.
- **224 games on 14 of the largest boards,** with random and patterned guesses, and a previewed repeat
  after each. Previews added up and matched their guesses, and revealed secrets fitted. The worst
  took 19 s, and the most memory was 369 MB. No repeat took over 6 ms, through a pipe.
- **Long rounds.** Two million repeats took 0.5 s. 65,536 different guesses took no longer when they
  were spaced to collide in a hash table. Games without repeats are within 3% of their speed before
  the ticket, on three boards.
- **Nine new programs, each released from an empty cache,** with different sets of calls under
  `must not panic`, `must terminate` or claims of their own. All passed and ran.
- **A visitor that fails** stopped `each_secret` at once, at every turn of a game from a million
  secrets.
- **The demo,** with the ticket's cases 2 and 5, blank lines, CR LF, spaces, bytes that aren't UTF-8,
  a 50 MB line, closed input, the smallest board, and options at and past their limits.
