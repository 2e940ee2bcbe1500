# Reviews

## 2027-01-09, after "Capitals only"
**No bug was found.**

### What was tried
All of it was on the built program, with keys sent to a real terminal.
- The ticket's cases and the README's examples. Long lines, eight smudges and windows from 20×5 up.
  Choosing again, taking a choice back, and ticking the box over old lines, clues and choices.
- 2,830 drawn lines against a separate model of the search, under both sums, three moduli, and spaces
  and capitals on and off. The readings were the same for every line.
- 400 sessions of random keys and pastes, once in small letters and once in capitals, which saved the
  same listings. Another 400 with the mouse too, in which nothing panicked.
- 92 lines of BASIC with jumps, in several dialects and beside strings, comments and smudges.
- A file that's cut short, empty, doubled, not a listing, behind a link, or moved or replaced while in
  use. A missing folder, two editors, a closed terminal, and a printout piped back in. No entered line
  was lost, and no other file was overwritten.
- The record of 2,000 long failing lines, or of 300 with two smudges each, takes under a second. A
  30 MB listing saves and opens.

### For the owner to decide
These follow from rules in NOTES.md, but could hurt. The sum is simple, modulo 256, ignoring spaces.
In 1 to 3, the line is entered with "Capitals only" clear, and the box is then ticked.

1. **An old line's right reading can give way to its capitals.** `5O PRINT "Hello World"`, check 50,
   has the reading `50 PRINT "Hello World"`. With the box ticked, its only reading is
   `50 PRINT "HELLO WORLD"`, and choosing that makes it verified. Any line with 8, 16 or 24 small
   letters adds up the same in capitals. The ticket asks for readings in capitals, but with 7 or 9
   small letters the line keeps them. Should such a line be offered both ways?
2. **"No character fits" is said when a small letter does.** Enter `50 PRINT "H▒"`, check 231, and
   choose `50 PRINT "Hi"`. With the box ticked it's still deduced, but the screen and the record say
   "No character fits, so there's probably a slip as well". Nothing points to the box, and Ctrl-R and
   Enter then take the choice back. This belongs with the open question in NOTES.md.
3. **A smudged line that was typed without Caps Lock isn't tried in capitals.** For `20 X=O`, check
   70, type `20 x=▒`. With the box ticked, the one reading is `20 x=/`, which is wrong and has a small
   letter. `20 X=O` isn't offered. `10 en▒`, check 56, gets no reading at all.
4. **Some jumps on verified lines get no warning,** beyond those that the known limits name:
   `IFA=1RUN100`, `IF A RESTORE100`, `ON ERROR 100` and `GOTO X OF 100,200`.
5. **A slip in a line's number can hide a missing line.** `1O0 END`, with a letter O and check 104,
   counts as line 1. So the warning on `50 GOTO 1` goes away until that failing line is repaired.

## 2027-01-09, a second look
**One small bug was found, in short windows.** It lost no work.

### What was tried
All of it was on the built program, in places that the review above doesn't cover.
- 4,319 random commands against a separate model of adding, correcting, choosing and deleting, with a
  restart after each. The lines had accents, wide and invisible characters, and backslashes. The right
  line always changed, its earlier forms were kept, and the numbers stayed in order.
- 62 keys and pastes in the clue dialog, with "Capitals only" ticked and clear, which gave the same
  clues. Clicks and the wheel behind a dialog, 59 lines typed at once, and a paste of two lines.
- A file saved by the version from before clues, a rescued copy, and a second editor during Ctrl-Z.
  Files in another folder, odd names and arguments, and a printout to a full disk.
- A change of sum after a choice, smudged line numbers, spaces that count, and windows of 10 to 16
  rows. Two smudges in a long line take under a tenth of a second, even modulo 2.

### The bug
1. **In a short window, a failed save isn't shown.** In a window of 80×12, such as a code editor's
   terminal panel, start a listing and enter `10 GOTO 50`, check 255. Add a space to the file from
   another program, and enter `20 END`, check 57.
   - Right: the screen says "Not saved", since NOTES.md says that a failed save is shown, and no
     smallest window is given.
   - What it did: it showed "2 lines: 2 verified" and three blank rows, and no "Not saved". The typist
     learns of it only on quitting, when the listing is rescued as it should be.
   - With the same line, the Check field is also hidden at 14 rows or fewer, so check values are typed
     unseen. At 15 rows both are shown.

### For the owner to decide
None of these breaks a rule in NOTES.md, but they could hurt. The sum is simple, modulo 256, ignoring
spaces, unless it says otherwise.

1. **A swap that was chosen under the wrong sum stays verified under the right one.** With the weighted
   sum set by mistake, enter `130 PRINT A;B`, check 223, and choose `130 PRINT AB;`. Change to the simple
   sum, under which the line was right as typed. `130 PRINT AB;` is still verified, Ctrl-N says "No line
   is in doubt", and `--print listing` prints it with no warning. Only the record and that line's details
   say "It passes as it was typed". Should such a line be in doubt?
2. **A correction can move clues to other smudges without a word.** For `10 A=3:C=X:D=5`, check 20, enter
   `10 A=▒:C=▒:D=7` with the clues `0-9` and `X-Z`. Correct it to `10 A=3:C=▒:D=▒`. There are still two
   smudges, so C gets the clue `0-9` and D gets `X-Z`. Three wrong readings are offered, and the right
   one isn't.
3. **A line with a smudged number can land in the wrong place, and no key moves it.** Enter `10 END`,
   `20 X=O+O` and `30 END`. Go back and repair line 20, and then type the page's next line, `4▒ END`.
   It goes after the selected line, so it's listed and printed before line 30. It stays there until its
   number is settled, or it's deleted and typed again.
4. **Spaces can't be seen where a line wraps.** With "Spaces count" in an 80-column window, enter
   `10 PRINT "PRESS ANY KEY TO START THE GAME, OR Q TO QUIT`, 12 spaces and `OK"`. It looks just the same
   in the listing with 13 or 14 spaces, so a miscount fails with nothing to see.
5. **Two more jumps get no warning on verified lines:** the BBC Micro's `P."A"'"B":GOTO 300`, and the
   Sinclair machines' `GOTO VAL "100"`, which NOTES.md would count as computed.
