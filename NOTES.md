# Notes

## Open questions
- **How large a game must the host take?** The spec only names six pegs and ten colors. A color is
  a byte and a round's memory grows with its secrets, so the host takes up to 256 colors, 32 pegs
  and 2^32 secrets, and refuses anything larger by name.
- **Does revealing a secret bind the host?** The spec says that it can reveal one "at any point",
  so here it doesn't: the round goes on with every secret that it had.

## Rules that must always hold
1. The host never lies. At any point it can show a secret that fits every reply it has given.
2. The host forgets nothing. The secrets that remain are exactly those that fit its replies, and
   the count that it reports is their number.
3. The host dodges as well as it can. No other reply to a guess would have left more secrets.
4. I win when my guess is the last secret left, and never before.
5. Replies and surviving secrets are those of a plain one-at-a-time host, even when colors repeat
   or groups tie.
6. A guess that's refused costs me nothing: the round stays as it was.

## Other rules
- A player who has cornered the host still has to guess the last secret, and that guess counts.
- A guess may repeat an earlier one, or contradict the replies. It's answered like any other.
- After a win, every guess is refused as `RoundOver`, even one that's malformed.
- The demo writes colors as digits, so it takes at most ten. Ending its input gives up, and it then
  shows one of the remaining secrets at random.
