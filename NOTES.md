# Notes

## Open questions
None.

## Rules that must always hold
1. Every repair that I'm offered produces the printed check value.
2. When several readings pass, I'm shown all that were found, and none is chosen for me, even if my
   clues leave only one.
3. A line with an unreadable character is never counted as verified, and nor is one that doesn't
   add up to its printed check value. No clue ever makes a line verified.
4. A line that I've entered is never lost or changed unless I ask, and what I first typed stays on
   record after a repair.
5. I'm told of every jump to a plain line number that I haven't entered yet.
6. No reading that I'm offered goes against a clue, and none is left out that passes, agrees with my
   clues and is searched for.
7. While "Capitals only" is ticked, typing a line in small letters gives just what typing it in
   capitals gives.
8. Ticking or clearing "Capitals only" changes no line, and no line's status.
9. If my repair has replaced a line that passes as I typed it, I'm warned.
10. Ticking "Capitals only" takes no reading away from a line that has a small letter in what I typed
    or in a clue.
11. In a window of 40×10 or more, a failed save is shown whenever no dialog is open.

## Other rules
- A line has to start with a digit or a smudge, and can't hold control characters. Spaces at its
  ends are dropped. A reading has to start with a digit.
- Entering a number that's already there doesn't replace that line. Both stay, with a warning.
- A line whose number touches a smudge goes after the selected line, and isn't a jump's target
  until a reading settles its number.
- The search fills each smudge with what its clue allows. It tries all the ways if there are at most
  10,000, and otherwise none, and says that clues would help.
- If no filling passes, every smudge has a clue and there are at most 100 ways, each is tried with
  one slip among the legible characters. A smudge ends a run, whatever fills it, and is never
  swapped. Such readings are said to assume a slip as well, and show both changes.
- If nothing passes, I'm told that a clue may be wrong, or with no clues that there's probably a slip.
  But if something would pass with "Capitals only" clear, the details, the clue dialog and the record
  say instead that only readings with small letters pass.
- A clue lists printable ASCII characters and ranges, and its spaces count, even at its ends. A
  range's last character doesn't start another, so `a-c-e` is a, b, c, a hyphen and e. A backward
  pair uses nothing up, so `9-0-2` is 9, a hyphen and 0 to 2. An empty clue is no clue.
- Ctrl-G takes clues for the smudges that I typed in the selected line, and not in its check value.
  While any clue is refused, Enter keeps none of them.
- Changing a clue keeps my choice. One that goes against a clue is still deduced, but gets a warning,
  and Ctrl-R then starts on "keep as typed".
- Clues are saved, and survive a change of sum. A correction keeps or drops them all, as README.md
  says. It compares the first smudge with the first, and so on, and spaces count as characters.
- The record gives a line's clues, and those under which each choice was made. It says "no clues"
  for a choice only if the line has clues, or had them for another choice. Clues that were replaced
  or dropped, with no choice made under them, aren't on record.
- Previews and the clue dialog leave out parts of a long line, to show the places that they're about.
  If those don't all fit, the places that tell the previews apart come first.
- No readings are offered unless the whole check value is legible.
- Editing a deduced line brings its smudges back. Typing over them counts as reading the page, so
  the line can then be verified, and its earlier form stays on record.
- Changing the sum keeps every choice. One that no longer adds up shows as failing, and Ctrl-R then
  starts on "keep as typed". The screen and the record go on to give the readings that pass now.
- A line with a chosen reading gets a warning for as long as what I typed has no smudge and passes
  under the present sum. Its choice and status stay, but it's in doubt, as with any warning.
- "Capitals only" follows "Spaces count" in the sum's dialog, and is saved. It's clear in a new
  listing and in an older one. While it's ticked, the listing's heading and the record's first line
  end with ", capitals only".
- While it's ticked, a to z become capitals as I type or paste them in a line or a clue. What's
  already there keeps its small letters, even in a half-typed line, or when undo or Ctrl-Y brings it
  back.
- While it's ticked, each reading is put in capitals, and offered if it then passes and agrees with my
  clues. It's offered as it was found too, if what I typed or a clue has a small letter. Nothing is
  listed twice. An empty clue still counts as 95 ways.
- A reading that fills a smudge, and turns the line's own small letters to capitals, is said to
  assume a slip as well.
- Deleting a line deletes its record, and asks first.
- A jump is a plain number after GOTO, GOSUB, THEN, ELSE, RESTORE, RESUME, RETURN, RUN or TRAP, or
  in ON's list, outside strings, DATA and comments. Computed and smudged targets are left out, as is
  the 0 of ON ERROR GOTO and RESUME. A target counts as smudged even if spaces come between it and
  the smudge. Atari's `TRAP 40000`, which turns trapping off, gets a needless warning.
- Other words aren't followed, such as `G.` or a smudged keyword.
- RESTORE, RESUME, RETURN, RUN and TRAP need a space after them unless they begin a statement, since
  `RUN2` may be a variable. Only a colon, THEN or ELSE begins a new statement, even inside a name.
- An apostrophe starts a comment, except in DATA and after PRINT or INPUT. It never starts a string.
- A statement that begins with REM or DATA is a variable's assignment if the word runs on, with no
  space, into a name that's followed by `=` or `(`, as in `REMAIN=5`. Otherwise REM starts a comment,
  even in `REMOVE A`.
- A file that isn't a listing is refused and left alone. One that something else has changed isn't
  overwritten.
- A link in the working folder that leads out of it is refused, so give the file's real path.
- A failed save is shown and retried. If it still fails at exit, the listing goes to
  typist-rescued-TIME.json in the working folder, or else to standard output, and the exit code is 1.
- In a short window, the listing and the details give way first, then the key help, and then all but
  one row of a long line that I'm typing. If "Not saved" still doesn't fit, it loses the start of the
  file's path. Dialogs aren't rearranged, and may have to be scrolled.
- While a dialog is open, only its own keys, Ctrl-C and Ctrl-Z work. Ctrl-S never does more than say
  that saving is automatic.
- A half-typed line isn't saved. Ctrl-Q refuses to leave it. Ctrl-C prints it, and exits with 130.

## Known limits
The owner has settled these as they are.
- A sum covers the whole line with its number, uses ASCII codes (Unicode beyond them), weights from
  1, and is printed in decimal. Sums over tokenized BASIC, and checks printed as letters, won't match.
- A line whose smudge was filled is only deduced, since the check value was used up in finding the
  character. One with no smudge whose slip was repaired is verified, and the repair stays on record.
- There's no setting for the dialect. `REMAIN=5:GOTO 112` counts as a jump, since a needless warning
  does less harm than a missed one. These are missed, on lines that can be verified: abbreviations
  such as `G.100`, `GOTO (100)`, `GOTO 1E3` (which is read as line 1), and jumps after `REMAIN+=1` or
  `?A'B`, which are read as comments. Other dialects' jumps are missed too: `IFA=1RUN100`,
  `IF A RESTORE100`, `ON ERROR 100`, `GOTO X OF 100,200`, `P."A"'"B":GOTO 300` and
  `GOTO VAL "100"`.
- A slip in a line's number can hide a missing line. `1O0 END`, with a letter O, counts as line 1, so
  `GOTO 1` gets no warning until that failing line is repaired.
- A jump beside a smudge isn't guessed at, so `GO▒O 100` and `GOSUB 100 ▒ END` give no warning until
  the smudge is settled. The line stays in doubt until then.
- Ctrl-R lists only what the search finds now. A choice that it no longer finds stays until I change
  it, and Ctrl-R then starts on "keep as typed".
- The search never assumes two separate slips, because chance matches would bury the right reading.
- With "Capitals only", capitals that fail or go against a clue are never offered. So `10 EN▒`, check
  88, has no reading: `10 END` fails, and the machine couldn't have printed `10 ENd`.
- A line that was typed in small letters isn't searched in capitals. With "Capitals only", `20 x=▒`,
  check 70, gets `20 x=/` and not `20 X=O`, and `10 en▒`, check 56, gets nothing.
- A line with a smudged number goes after the selected line, so it lands out of order if I've gone back
  to repair another. It stays there until its number is settled, or I delete it and type it again.
- Spaces can't be seen where a line wraps, so with "Spaces count" a miscount there fails with nothing
  to see.
