# Notes

## Open questions
- May a clue's field behave in one way whether or not "Capitals only" is ticked? With the box clear,
  a clue that's too long for its field scrolls sideways, and a paste brings a field that was scrolled
  away back into sight. With it ticked, the clue is shown a row at a time, and the field stays out of
  sight. One input could serve for both if the second way were acceptable. Until then there are two.

## Rules that must always hold
1. Every reading that I'm offered produces the printed check value, and goes against no clue.
2. I'm shown every reading that's searched for, passes and agrees with my clues, once, unless
   "Capitals only" rules it out. None is chosen for me, even if there's only one.
3. A line with an unreadable character is never counted as verified, and nor is one that doesn't
   add up to its printed check value. No clue ever makes a line verified.
4. A line that I've entered is never lost or changed unless I ask, and what I first typed stays on
   record after a repair.
5. I'm told of every jump to a plain line number that I haven't entered yet.
6. If my repair has replaced a line that passes as I typed it, I'm warned.
7. While "Capitals only" is ticked, typing a line in small letters gives just what typing it in
   capitals gives.
8. Ticking or clearing "Capitals only" changes no line, and no line's status. Ticking it takes no
   reading away from a line that has a small letter in what I typed or in a clue.
9. In a window of 40×10 or more, a failed save is shown whenever no dialog is open.

## Other rules and limits

### Lines
- A line has to start with a digit or a smudge, and can't hold control characters. Spaces at its
  ends are dropped.
- Entering a number that's already there doesn't replace that line. Both stay, with a warning.
- A line whose number touches a smudge goes after the selected line, even if that's out of order. It
  stays there, and isn't a jump's target, until its number is settled.
- Typing over a deduced line's smudges counts as reading the page, so the line can then be verified.
  Its earlier form stays on record.
- Deleting a line deletes its record, and asks first.

### Sums and readings
- A sum uses ASCII codes, or Unicode beyond them, and is printed in decimal. Sums over tokenized
  BASIC, and checks printed as letters, won't match.
- A reading has to start with a digit, and none is offered unless the whole check value is legible.
- The search never assumes two separate slips, because chance matches would bury the right reading.
- When a slip is tried beside smudges, a smudge ends a run, whatever fills it, and is never swapped.
  Such a reading shows both changes.
- If a smudged line has too many ways, I'm told that clues would help. If nothing passes, I'm told
  that a clue may be wrong, or with no clues that there's probably a slip. If "Capitals only" is to
  blame, I'm told that instead, in the clue dialog too.
- A choice stays until I change it, even through a change of sum. It shows as failing if it no longer
  adds up, and is still deduced if it only goes against a clue.
- The screen, the record and Ctrl-R give the readings that pass now. Ctrl-R starts on my choice if
  that's among them, and otherwise on "keep as typed".
- The warning of a needless repair leaves the line's choice and status as they are.

### Clues
- Ctrl-G takes clues for the smudges that I typed in the selected line, and not in its check value.
  While any clue is refused, Enter keeps none of them.
- A clue's spaces count even at its ends, and an empty clue counts as no clue.
- A range's last character doesn't start another, so `a-c-e` is a, b, c, a hyphen and e. A backward
  pair uses nothing up, so `9-0-2` is 9, a hyphen and 0 to 2.
- Clues survive a change of sum. To see whether a correction has moved a smudge, the first is compared
  with the first, and so on, and spaces count as characters.
- The record gives the clues under which each choice was made. It says "no clues" for a choice only
  if the line has clues, or had them for another choice. Clues that were replaced or dropped, with
  no choice made under them, aren't on record.

### Capitals only
- The box follows "Spaces count" in the sum's dialog. It's clear in a new listing, and in a file that
  doesn't mention it. While it's ticked, the listing's heading and the record's first line end with
  ", capitals only".
- Small letters stay small in a half-typed line, and when undo or Ctrl-Y brings them back.
- An empty clue counts as 95 ways even while the box is ticked.
- A line that was typed in small letters isn't searched in capitals. So `20 x=▒`, check 70, gets
  `20 x=/` and not `20 X=O`, and `10 en▒`, check 56, gets nothing.
- A reading that fills a smudge, and turns the line's own small letters to capitals, is said to
  assume a slip as well.

### Jumps
- A jump is a plain number after GOTO, GOSUB, THEN, ELSE, RESTORE, RESUME, RETURN, RUN or TRAP, or
  in ON's list, outside strings, DATA and comments. Computed targets are left out, as is the 0 of
  ON ERROR GOTO and RESUME. Atari's `TRAP 40000`, which turns trapping off, gets a needless warning.
- A smudged keyword or target isn't guessed at, even if spaces come between the target and the
  smudge. So `GO▒O 100` and `GOSUB 100 ▒ END` give no warning until the smudge is settled, and the
  line is in doubt until then.
- RESTORE, RESUME, RETURN, RUN and TRAP need a space after them unless they begin a statement, since
  `RUN2` may be a variable. Only a colon, THEN or ELSE begins a new statement, even inside a name.
- An apostrophe starts a comment, except in DATA and after PRINT or INPUT. It never starts a string.
- A statement that begins with REM or DATA is a variable's assignment if the word runs on, with no
  space, into a name that's followed by `=` or `(`. So `REMAIN=5:GOTO 112` has a jump, since a
  needless warning does less harm than a missed one. Otherwise REM starts a comment, even in
  `REMOVE A`.
- There's no setting for the dialect, so these are missed, on lines that can be verified:
  abbreviations such as `G.100`, `GOTO (100)`, `GOTO 1E3` (which is read as line 1), `IFA=1RUN100`,
  `IF A RESTORE100`, `ON ERROR 100`, `GOTO X OF 100,200`, `P."A"'"B":GOTO 300`, `GOTO VAL "100"`,
  and jumps after `REMAIN+=1` or `?A'B`, which are read as comments.
- A slip in a line's number can hide a missing line. `1O0 END`, with a letter O, counts as line 1, so
  `GOTO 1` gets no warning until that failing line is repaired.

### The file
- A file that isn't a listing is refused and left alone. One that something else has changed isn't
  overwritten.
- A link in the working folder that leads out of it is refused, so give the file's real path.
- A failed save is retried. If it still fails at exit, the listing goes to typist-rescued-TIME.json
  in the working folder, or else to standard output, and the exit code is 1.
- A half-typed line isn't saved. Ctrl-Q refuses to leave it. Ctrl-C prints it, and exits with 130.

### The screen
- In a short window, once the listing and the details have given way, the key help does, and then all
  but one row of a long line that I'm typing. If "Not saved" still doesn't fit, it loses the start of
  the file's path. Dialogs aren't rearranged, and may have to be scrolled.
- Previews and the clue dialog leave out parts of a long line, to show the places that they're about.
  If those don't all fit, the places that tell the previews apart come first.
- Spaces can't be seen where a line wraps, so with "Spaces count" a miscount there fails with nothing
  to see.
- While a dialog is open, only its own keys, Ctrl-C and Ctrl-Z work. Ctrl-S never does more than say
  that saving is automatic.
