# Notes

## Open questions
- **Should `fits` refuse a color that the game doesn't have?** It's given only the turns, so it
  doesn't. With 6 colors, after 0011 gets no match, it accepts [200, 200, 200, 200]. The host never
  reveals such a code. The alternative is a `round.fits(secret)` that checks the board too.
- **Should a round limit its guesses, or their cost?** It doesn't. On 32 pegs of 2 colors, a player
  can repeat a guess forever at over 4 s each. Remembering replies wouldn't stop that, since other
  guesses teach nothing either. The alternative is a limit on turns, or a smaller largest board.
- **Is it enough that only the grid uses vectors without AVX-512?** A roster is then scored one secret
  at a time. From a million secrets, that's the last few hundred. The alternative is to count its
  bits by a table of shuffles, which would need new proofs.

## Rules that must always hold
1. The host never lies. At any point it can show a secret that fits every reply it has given.
2. The host forgets nothing. The secrets that remain are exactly those that fit its replies, and
   the count that it reports is their number.
3. The host dodges as well as it can. No other reply to a guess would have left more secrets.
4. I win when my guess is the last secret left, and never before.
5. Replies and surviving secrets are those of a plain one-at-a-time host, even when colors repeat
   or groups tie.
6. A guess that's refused costs me nothing: the round stays as it was.
7. The host takes any game of up to 32 pegs, 256 colors and 2^32 secrets, and refuses anything
   larger by name.
8. Revealing a secret doesn't bind the host: the round goes on with every secret that it had.
9. A program that adds the package as README.md says, and uses it rightly, passes its proof check
   and can be released, whichever calls it makes, even if it says `must not panic`. That works the
   first time, on a machine that has never proved the package, with nothing to copy or edit by hand.

## Other rules
- A player who has cornered the host still has to guess the last secret, and that guess counts.
- A guess may repeat an earlier one, or contradict the replies. It's answered like any other.
- After a win, every guess is refused as `RoundOver`, even one that's malformed.
- A round that's down to a few secrets holds only a few KB besides its turns, on any board.
- The demo writes colors as digits, so it takes at most ten. Ending its input gives up, and it then
  shows one of the remaining secrets at random.
