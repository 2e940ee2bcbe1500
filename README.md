# typist

A full-screen editor for retyping program listings from old magazines. It tests each line against
the check value printed beside it, suggests what a failing or smudged line may really say, points
out jumps to lines that you haven't entered, and keeps a record of every uncertain reading.

    stet build                            # writes tmp/main
    tmp/main game.json                    # starts a listing, or carries on with it
    tmp/main game.json --print listing    # prints the bare program
    tmp/main game.json --print record     # prints what is or was uncertain

A new listing first asks which sum the magazine uses. Then type a line with its number, Enter, its
check value, and Enter again. The file is saved after every change.

The window should be at least 40 columns by 10 rows. Both fields and any message are then shown,
unless a dialog covers them, and the listing and the selected line's details give way.

To try it, press Enter for the simple sum, and type these. Ctrl-X types the `▒`.

| Line | Check | What happens |
|-|-|-|
| `10 END` | 56 | It's verified. |
| `20 X=O+O` | 161 | It fails, and both `20 X=0+O` and `20 X=O+0` would pass. |
| `30 GOTO 5▒` | 1 | `30 GOTO 50` passes. Choose it with Ctrl-R, and line 50 is reported missing. |
| `900 DATA 1▒▒` | 79 | 44 readings pass. Give the clues `38` and `0-9` with Ctrl-G, and two are left. |

| Key | What it does |
|-|-|
| Ctrl-X | Types `▒` for one unreadable character, in the line or in its check value |
| Tab, Esc | Switches between the two fields, or drops what you're typing |
| ↑ ↓ PgUp PgDn | Selects a line |
| Ctrl-N | Selects the next line that isn't verified or has a warning |
| Ctrl-G | Takes a clue for each smudge in the selected line |
| Ctrl-R | Lists all the selected line's readings, to choose one or take a choice back |
| Ctrl-E, Ctrl-D | Edits or deletes the selected line |
| Ctrl-T | Changes the sum or "Capitals only", and shows how many lines the sum would verify |
| Ctrl-Q | Quits |

| A line is | If |
|-|-|
| ✓ verified | it adds up to its check value, and nothing in either was unreadable |
| ~ deduced | it adds up, with characters that you chose for its smudges |
| ✗ failing | it doesn't add up |
| ? unreadable | it or its check value still has a `▒` |
| - unchecked | you gave no check value |

## Sums and readings
The **simple sum** adds the character codes of the whole line, including its number. The **weighted
sum** first multiplies each by its position, counting from 1. The check value is the remainder by
the modulus, which is 256 unless you change it. Spaces have no code or position unless you say that
they count.

For a failing line, the editor tries each lookalike (O and 0, l and 1, `:` and `;` …) in one place
or in one run such as `OO`, and each swap of two neighbors. For a smudge, it tries each character
that its clue allows. Readings that spell BASIC are listed first.

A check value is small, so a wrong line or reading can pass by chance, and a simple sum can't
notice a swap at all. Compare a reading with the page before you choose it. If you change the
sum, and a line that you repaired then passes as you typed it, it gets a warning. Ctrl-R and Enter
take that repair back.

## Clues
A clue lists the printable ASCII characters that a smudge could be, and a space counts as one. Read
from the left, two digits, two capitals or two small letters with a hyphen between them are a range,
unless the second comes before the first. Any other hyphen stands for itself. So `38` is a 3 or an 8,
`0-9.` is a digit or a point, and `+-/` is three characters. An empty clue allows all 95.

Multiply the numbers of characters that a line's smudges allow. Up to 10,000 ways, all are tried, and
beyond that none is. So two smudges need no clues, and three do. If no filling passes, every smudge
has a clue and there are at most 100 ways, each is also tried with one lookalike, run or swap among
the legible characters. Those readings are said to assume a slip as well.

A clue never chooses a reading or changes your choice, but you're warned of a choice that goes against
one. Clues are saved, and the record has them.

A correction keeps the clues only if it leaves as many smudges, and each is as many characters from the
line's start, or from its end, as before. Otherwise it drops them all and says so.

## Capitals only
If the machine had no small letters, tick "Capitals only" in the dialog for the sum. Then a to z
become capitals as you type or paste them in a line or a clue, even in quotes or a REM. No other
character changes, and nor do the lines, clues and choices that are already there. The box is saved
with the listing, and the heading and the record say when it's ticked.

Readings are put in capitals too. A capital has another code than its small letter, so each reading is
tested again. If it then fails or goes against a clue, those capitals aren't offered:

| Line | Check | With the box clear | With it ticked |
|-|-|-|-|
| `10 EN▒` | 56 | `10 END` | `10 END` |
| `10 EN▒` | 88 | `10 ENd` | Nothing, since the machine had no `d` |
| `30 PRINT "Hi▒` | 229 | `30 PRINT "Hi"` | `30 PRINT "Hi"` |
| `5O PRINT "Hello World"` | 50 | `50 PRINT "Hello World"` | That, and `50 PRINT "HELLO WORLD"` |

As the last two rows show, a line that already has a small letter, or whose clue has, keeps every
reading that it has with the box clear. If the box leaves another line with no readings, the screen and
the record say that only readings with small letters pass.

## What's proved, and what's tested
The numbers are those of the rules in NOTES.md. A proof covers every input, but doesn't show that a
command finishes without a crash. The proofs are about what the editor works out and keeps. That the
screen and the printouts show it rightly is only tested, for every rule below.

**1. Repairs produce the check value.**
- Proved: The check value is worked out as described above. Every reading that you're offered
  produces it, since the search checks each guess as it runs. So does your choice, under the sum in
  use when you make it. The readings on offer are always those of the selected line, its clues and
  the present sum. Only the command that sets the sum changes it.
- Only tested: reading the sum from its dialog.

**2. All readings are shown, and you choose.**
- Proved: If what you typed is smudged or doesn't add up, and its check value is legible, the search
  finds every reading of the kinds above that passes and starts with a digit. "Capitals only" can then
  replace or drop some, as 7, 8 and 10 say. A reading is chosen only by Enter. What's kept is the one in
  the cursor's row, along with all the others that were found and the line's clues.
- Only tested: which characters count as lookalikes. That the search finds nothing else, and nothing
  twice. That the cursor starts on your choice if that's still offered, and otherwise on what you
  typed.

**3. A smudge is never verified.**
- Proved: A line is verified exactly when it adds up and there's no `▒` in what you typed, in the
  reading that you chose or in its check value. The count of verified lines counts just those.
  Editing a line that was typed with smudges brings them back, even once it's deduced. Entering a line
  that still has a smudge never verifies it, and nor does choosing a reading for it. Giving clues
  changes no line's status.
- Only tested: that a smudge stays in the line that you're typing until you erase it.

**4. Your work isn't lost.**
- Proved: A line that's accepted goes into the listing, once. A line changes only if you correct it,
  delete it, choose a reading for it or give it clues, and the other lines then stay as they were.
  Only deleting a line loses what you first typed or chose for it, and only Y deletes. Every change
  is marked as needing to be saved.
- Only tested: saving and loading, including through a kill, a power cut, a full disk and two editors
  on one file. Which lines are accepted, and that your keys reach the field that you're in. That the
  line which is corrected or deleted is the one that you meant, and that opening a line and entering
  it unchanged leaves it alone.

**5. Missing lines are reported.**
- Proved: Of the jumps that were found in a line, you're warned of exactly those whose number no
  line has. The list of missing lines has just those numbers.
- Only tested: finding the jumps in BASIC, and reading a line's own number. Some jumps aren't found,
  as NOTES.md says.

**6. Readings agree with your clues.**
- Proved: A clue allows just the characters described above. Every reading fills each smudge with a
  character that its clue allows. None that agrees with your clues is left out, within the limits in
  2, and beyond 10,000 ways there are none. A smudged line's reading changes a legible character only
  under the conditions above for a slip, or to put it in capitals. You're warned that a choice goes
  against a clue exactly when it does.
- Only tested: that a reading assumes at most one slip, of the kinds above. The dialog for clues.
  Which corrections keep the clues.

**7, 8 and 10. Capitals only.**
- Proved: Ticking or clearing the box changes no line, clue or choice, and no line's status. While it's
  ticked, a reading is offered in capitals if they pass and agree with your clues. If what you typed or
  a clue has a small letter, you're also offered every reading that you'd get with the box clear.
  Otherwise no reading has a small letter.
- Only tested: that typing in small letters gives just what typing in capitals gives, in a line and in
  a clue. That's compared on generated keys, with pastes, undo and moves of the cursor. The box in its
  dialog, and saving it. That you're told when it leaves out all of a line's readings.

**9. A needless repair is warned of.**
- Proved: A line has this warning exactly when it has a chosen reading, and what you typed has no `▒`
  and adds up to its check value under the present sum. If the reading differs from what you typed,
  the line then counts as in doubt.
- Only tested: that Ctrl-N and `--print listing` find the lines that are in doubt.

**11. A failed save is shown.**
- Only tested: that both fields and every message are on the screen, in generated windows from 40×10
  up, after generated keys, and with long lines and paths.

The search is also compared with a plain model that has its own list of lookalikes, and the missing
lines with those of programs that are generated with known jumps.

The order of lines and of readings, the warning of a repeated number, and the built program on a
listing of 20,000 lines are only tested too. That a line, a check value, a clue and a modulus are
well formed is checked at run time, whether they're typed or read from the file.
