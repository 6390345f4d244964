# Notes

## Open questions
None.

## Rules that must always hold
1. The host never lies. At any point it can show a secret that fits every reply it has given.
2. The host forgets nothing. The secrets that remain are exactly those that fit its replies, and
   the count that it reports is their number.
3. The host dodges as well as it can. No other reply to a guess would have left more secrets.
4. I win when my guess is the last secret left, and never before.
5. Replies and surviving secrets are those of a plain one-at-a-time host, even when colors repeat
   or groups tie.
6. A guess that's refused costs me nothing: the round stays as it was.
7. The host takes any game of up to 32 pegs, 256 colors and 2^32 secrets, and refuses anything
   larger by name.
8. Revealing a secret doesn't bind the host: the round goes on with every secret that it had.
9. A program that adds the package as README.md says, and uses it rightly, passes its proof check
   and can be released, whichever calls it makes, even if it says `must not panic`. That works the
   first time, on a machine that has never proved the package, with nothing to copy or edit by hand.

## Other rules
- A player who has cornered the host still has to guess the last secret, and that guess counts.
- A guess may repeat an earlier one, or contradict the replies. It's answered like any other.
- After a win, every guess is refused as `RoundOver`, even one that's malformed.
- A round that's down to a few secrets holds only a few KB besides its turns, on any board.
- The demo writes colors as digits, so it takes at most ten. Ending its input gives up, and it then
  shows one of the remaining secrets at random.
