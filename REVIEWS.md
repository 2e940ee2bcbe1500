# Reviews

## 2027-01-09, after "Capitals only"
**No bug was found.**

### What was tried
All of it was on the built program, with keys sent to a real terminal.
- The ticket's cases and the README's examples. Long lines, eight smudges and windows from 20×5 up.
  Choosing again, taking a choice back, and ticking the box over old lines, clues and choices.
- 2,830 drawn lines against a separate model of the search, under both sums, three moduli, and spaces
  and capitals on and off. The readings were the same for every line.
- 400 sessions of random keys and pastes, once in small letters and once in capitals, which saved the
  same listings. Another 400 with the mouse too, in which nothing panicked.
- 92 lines of BASIC with jumps, in several dialects and beside strings, comments and smudges.
- A file that's cut short, empty, doubled, not a listing, behind a link, or moved or replaced while in
  use. A missing folder, two editors, a closed terminal, and a printout piped back in. No entered line
  was lost, and no other file was overwritten.
- The record of 2,000 long failing lines, or of 300 with two smudges each, takes under a second. A
  30 MB listing saves and opens.

### For the owner to decide
These follow from rules in NOTES.md, but could hurt. The sum is simple, modulo 256, ignoring spaces.
In 1 to 3, the line is entered with "Capitals only" clear, and the box is then ticked.

1. **An old line's right reading can give way to its capitals.** `5O PRINT "Hello World"`, check 50,
   has the reading `50 PRINT "Hello World"`. With the box ticked, its only reading is
   `50 PRINT "HELLO WORLD"`, and choosing that makes it verified. Any line with 8, 16 or 24 small
   letters adds up the same in capitals. The ticket asks for readings in capitals, but with 7 or 9
   small letters the line keeps them. Should such a line be offered both ways?
2. **"No character fits" is said when a small letter does.** Enter `50 PRINT "H▒"`, check 231, and
   choose `50 PRINT "Hi"`. With the box ticked it's still deduced, but the screen and the record say
   "No character fits, so there's probably a slip as well". Nothing points to the box, and Ctrl-R and
   Enter then take the choice back. This belongs with the open question in NOTES.md.
3. **A smudged line that was typed without Caps Lock isn't tried in capitals.** For `20 X=O`, check
   70, type `20 x=▒`. With the box ticked, the one reading is `20 x=/`, which is wrong and has a small
   letter. `20 X=O` isn't offered. `10 en▒`, check 56, gets no reading at all.
4. **Some jumps on verified lines get no warning,** beyond those that the known limits name:
   `IFA=1RUN100`, `IF A RESTORE100`, `ON ERROR 100` and `GOTO X OF 100,200`.
5. **A slip in a line's number can hide a missing line.** `1O0 END`, with a letter O and check 104,
   counts as line 1. So the warning on `50 GOTO 1` goes away until that failing line is repaired.
