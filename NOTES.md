# Notes

## Open questions
- **Which exact sum did the magazine use?** The spec names only "simple" and "position-weighted".
  Here a sum covers the whole line with its number, uses ASCII codes (Unicode beyond them), weights
  from 1, and is printed in decimal. The modulus (256 at first) and whether spaces count (at first
  they don't) can be set. Sums over tokenized BASIC, and checks printed as letters, won't match.
- **Is a line verified once a reading is chosen for its smudge?** Here it isn't. The check value was
  used up in finding the character, so the line counts as "deduced". A line whose typing slip was
  repaired does count as verified, and the repair stays on record.
- **Which dialect of BASIC is it?** The spec names none, and they disagree. `REMAIN=5:GOTO 112` is a
  comment to some and a jump to others. Here it's a jump, since a needless warning does less harm
  than a missed one. Still missed, on lines that can be verified: abbreviations such as `G.100`,
  `GOTO (100)`, `GOTO 1E3` (which is read as line 1), and jumps after `REMAIN+=1` or `?A'B`, which are
  read as comments. A setting for the dialect would settle these.
- **Should a jump next to a smudge be guessed at?** Here it isn't, so `GO▒O 100` and `GOSUB 100 ▒ END`
  give no warning until the smudge is settled. The line stays in doubt until then.

## Rules that must always hold
1. Every repair that I'm offered produces the printed check value.
2. When several readings pass, I'm shown all that were found, and none is chosen for me.
3. A line with an unreadable character is never counted as verified, and nor is one that doesn't
   add up to its printed check value.
4. A line that I've entered is never lost or changed unless I ask, and what I first typed stays on
   record after a repair.
5. I'm told of every jump to a plain line number that I haven't entered yet.

## Other rules
- A line has to start with a digit or a smudge, and can't hold control characters. Spaces at its
  ends are dropped. A reading has to start with a digit.
- Entering a number that's already there doesn't replace that line. Both stay, with a warning.
- A line whose number touches a smudge goes after the selected line, and isn't a jump's target
  until a reading settles its number.
- The search assumes one kind of fault. It doesn't combine a smudge with a slip, or two separate
  slips, and it gives up on three smudges, because chance matches would bury the right reading.
- No readings are offered unless the whole check value is legible.
- Editing a deduced line brings its smudges back. Typing over them counts as reading the page, so
  the line can then be verified, and its earlier form stays on record.
- Changing the sum keeps every choice. One that no longer adds up shows as failing, and Ctrl-R then
  starts on "keep as typed". The screen and the record go on to give the readings that pass now.
- Deleting a line deletes its record, and asks first.
- A jump is a plain number after GOTO, GOSUB, THEN, ELSE, RESTORE, RESUME, RETURN, RUN or TRAP, or
  in ON's list, outside strings, DATA and comments. Computed and smudged targets are left out, as is
  the 0 of ON ERROR GOTO and RESUME. A target counts as smudged even if spaces come between it and
  the smudge. Atari's `TRAP 40000`, which turns trapping off, gets a needless warning.
- Other words aren't followed, such as `G.` or a smudged keyword.
- RESTORE, RESUME, RETURN, RUN and TRAP need a space after them unless they begin a statement, since
  `RUN2` may be a variable. Only a colon, THEN or ELSE begins a new statement, even inside a name.
- An apostrophe starts a comment, except in DATA and after PRINT or INPUT. It never starts a string.
- A statement that begins with REM or DATA is a variable's assignment if the word runs on, with no
  space, into a name that's followed by `=` or `(`, as in `REMAIN=5`. Otherwise REM starts a comment,
  even in `REMOVE A`.
- A file that isn't a listing is refused and left alone. One that something else has changed isn't
  overwritten.
- A link in the working folder that leads out of it is refused, so give the file's real path.
- A failed save is shown and retried. If it still fails at exit, the listing goes to
  typist-rescued-TIME.json in the working folder, or else to standard output, and the exit code is 1.
- While a dialog is open, only its own keys, Ctrl-C and Ctrl-Z work. Ctrl-S never does more than say
  that saving is automatic.
- A half-typed line isn't saved. Ctrl-Q refuses to leave it. Ctrl-C prints it, and exits with 130.
