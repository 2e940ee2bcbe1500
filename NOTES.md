# Notes

## Open questions
- **Which exact sum did the magazine use?** The spec names only "simple" and "position-weighted".
  Here a sum covers the whole line with its number, uses ASCII codes (Unicode beyond them), weights
  from 1, and is printed in decimal. The modulus (256 at first) and whether spaces count (at first
  they don't) can be set. Sums over tokenized BASIC, and checks printed as letters, won't match.
- **Is a line verified once a reading is chosen for its smudge?** Here it isn't. The check value was
  used up in finding the character, so the line counts as "deduced". A line whose typing slip was
  repaired does count as verified, and the repair stays on record.

## Rules that must always hold
1. Every repair that I'm offered produces the printed check value.
2. When several readings pass, I'm shown all that were found, and none is chosen for me.
3. A line with an unreadable character is never counted as verified, and nor is one that doesn't
   add up to its printed check value.
4. A line that I've entered is never lost or changed unless I ask, and what I first typed stays on
   record after a repair.
5. I'm told of every jump to a plain line number that I haven't entered yet.

## Other rules
