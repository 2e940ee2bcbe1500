# typist

This is a full-screen editor for retyping program listings from old magazines, which printed a small
check value beside each line. It tests each line against that value as you type. If a line fails, or
has a character that you can't read, it shows you what the page may really say, and you choose. It
also points out jumps to lines that you haven't entered, and keeps a record of all that was
uncertain.

A character that you can't read is called a **smudge**, and is typed as `▒` with Ctrl-X. A line that
the page may say, and that produces the check value, is called a **reading**.

## A first listing
From the top of this project, build the program and start it in an empty folder:

    stet build
    typist="$PWD/tmp/main"
    cd "$(mktemp -d)"
    "$typist" game.json

A new listing first asks which sum the magazine uses. Press Enter for the simple sum. Then type each
line below, Enter, its check value, and Enter again. The second line has the letter O twice.

| Line | Check | What happens, and what to do next |
|-|-|-|
| `10 PRINT X` | 70 | The line is verified. |
| `20 X=O+O` | 161 | It fails, and two readings pass. Press Ctrl-R, ↓ and Enter to choose `20 X=0+O`. |
| `30 GOTO 5▒` | 1 | One reading passes. Choose it in the same way, and line 50 is reported missing. |
| `40 DATA 1▒▒` | 26 | 44 readings pass. Press Ctrl-G, type `38`, Tab, `0-9` and Enter, and two are left. |

Press Ctrl-Q to quit. The file was saved after every change, and starting the editor on it again
carries on where you left off. Now print the bare program:

    $ "$typist" game.json --print listing
    10 PRINT X
    20 X=0+O
    30 GOTO 50
    40 DATA 1▒▒
    typist: some lines are in doubt, and --print record lists them

That last message goes to standard error, so you can send the program to a file. The record has
every line that is or was uncertain:

    $ "$typist" game.json --print record
    Checked by simple sum modulo 256, ignoring spaces
    4 lines: 2 verified, 1 deduced, 1 unreadable

    20 X=0+O
      verified:   adds up to 161, as printed
      typed:      20 X=O+O   (check 161)
      chosen:     20 X=0+O   (letter O → digit 0)
      not chosen: 20 X=O+0   (letter O → digit 0)

    30 GOTO 50
      deduced:    adds up to 1, but only by a guess at what's unreadable
      warning:    line 50 isn't entered yet
      typed:      30 GOTO 5▒   (check 1)
      chosen:     30 GOTO 50   (▒ → digit 0)

    40 DATA 1▒▒
      unreadable: has 2 unreadable characters
      clues:      “38”, “0-9”
      search:     2 readings pass.
      could be:   40 DATA 138   ([▒▒] → [38])
      could be:   40 DATA 183   ([▒▒] → [83])

## Keys and statuses
| Key | What it does |
|-|-|
| Ctrl-X | Types `▒` for one unreadable character, in the line or in its check value |
| Tab, Esc | Switches between the two fields, or drops what you're typing |
| ↑ ↓ PgUp PgDn | Selects a line |
| Ctrl-N | Selects the next line that's in doubt |
| Ctrl-G | Takes a clue for each smudge in the selected line |
| Ctrl-R | Lists all the selected line's readings, to choose one or take a choice back |
| Ctrl-E, Ctrl-D | Edits or deletes the selected line |
| Ctrl-T | Changes the sum or "Capitals only", and shows how many lines the sum would verify |
| Ctrl-Q | Quits |

| A line is | If |
|-|-|
| ✓ verified | it adds up to its check value, and nothing in either was unreadable |
| ~ deduced | it adds up, with characters that you chose for its smudges |
| ✗ failing | it doesn't add up |
| ? unreadable | it or its check value still has a `▒` |
| - unchecked | you gave no check value |

A line whose slip you've repaired is verified. One whose smudge you've filled is only deduced, since
its check value was used up in finding the character. A line is **in doubt** if it isn't verified or
has a warning.

The window should be at least 40 columns by 10 rows. Both fields and any message are then shown,
unless a dialog covers them, and the listing and the selected line's details give way.

## Sums and readings
The **simple sum** adds the character codes of the whole line, including its number. The **weighted
sum** first multiplies each by its position, counting from 1. The check value is the remainder by
the modulus, which is 256 unless you change it. Spaces have no code or position unless you say that
they count.

For a failing line, the editor tries each lookalike (O and 0, l and 1, `:` and `;` …) in one place
or in one run such as `OO`, and each swap of two neighbors. Each of those is called a **slip**. For
a smudge, it tries each character that its clue allows. Readings that spell BASIC are listed first.

A check value is small, so a wrong line or reading can pass by chance, and a simple sum can't notice
a swap at all. Compare a reading with the page before you choose it. If you change the sum, and a
line that you repaired then passes as you typed it, it gets a warning. Ctrl-R and Enter take that
repair back.

## Clues
If you can see part of a smudge, press Ctrl-G and give it a clue.

A clue lists the printable ASCII characters that a smudge could be, and a space counts as one. Read
from the left, two digits, two capitals or two small letters with a hyphen between them are a range,
unless the second comes before the first. Any other hyphen stands for itself. So `38` is a 3 or an
8, `0-9.` is a digit or a point, and `+-/` is three characters. An empty clue allows all 95.

Multiply the numbers of characters that a line's smudges allow. Up to 10,000 ways, all are tried,
and beyond that none is. So two smudges need no clues, and three do. If no filling passes, every
smudge has a clue and there are at most 100 ways, each is also tried with one lookalike, run or swap
among the legible characters. Those readings are said to assume a slip as well.

A clue never chooses a reading or changes your choice, but you're warned of a choice that goes
against one. Clues are saved, and the record has them.

A correction keeps the clues only if it leaves as many smudges, and each is as many characters from
the line's start, or from its end, as before. Otherwise it drops them all and says so.

## Capitals only
If the machine had no small letters, tick "Capitals only" in the dialog for the sum. Then a to z
become capitals as you type or paste them in a line or a clue, even in quotes or a REM. No other
character changes, and nor do the lines, clues and choices that are already there. The box is saved
with the listing, and the heading and the record say when it's ticked.

Readings are put in capitals too. A capital has another code than its small letter, so each reading
is tested again. If it then fails or goes against a clue, those capitals aren't offered:

| Line | Check | With the box clear | With it ticked |
|-|-|-|-|
| `10 EN▒` | 56 | `10 END` | `10 END` |
| `10 EN▒` | 88 | `10 ENd` | Nothing, since the machine had no `d` |
| `30 PRINT "Hi▒` | 229 | `30 PRINT "Hi"` | `30 PRINT "Hi"` |
| `5O PRINT "Hello World"` | 50 | `50 PRINT "Hello World"` | That, and `50 PRINT "HELLO WORLD"` |

As the last two rows show, a line that already has a small letter, or whose clue has, keeps every
reading that it has with the box clear. If the box leaves another line with no readings, the screen
and the record say that only readings with small letters pass.

## What's proved, and what's tested
A proof covers every input, but it doesn't show that a command finishes without a crash. A test
covers only the inputs that it tries. The proofs are about what the editor works out and keeps. That
the screen and the printouts show it rightly is only tested, for everything below.

To run the proofs and the tests, use `stet prove --thorough` and `stet test --thorough --scripts`.

### Every reading produces the check value
It's proved that a check value is worked out as described above, and that every reading that you're
offered produces the printed one, since the search checks each guess as it runs. So does your
choice, under the sum in use when you make it. The readings on offer are proved to be those of the
selected line, its clues and the present sum, whatever you chose before. Only the command that sets
the sum can change the sum.

Reading the sum from its dialog is only tested.

### You see all the readings, and you choose
If what you typed is smudged or doesn't add up, and its check value is legible, the search is proved
to find every reading of the kinds above that passes and starts with a digit. "Capitals only" can
then replace or drop some of them. It's also proved that only Enter chooses a reading. What's kept
is the reading in the cursor's row, along with all the others that were found and the line's clues.

Tests alone check which characters count as lookalikes, and that the search finds nothing else and
nothing twice. They compare it with a plain model that has its own list of lookalikes. The order of
the readings is only tested, and so is the row that the cursor starts on.

### A smudge is never verified
It's proved that a line is verified exactly when it adds up and there's no `▒` in what you typed, in
the reading that you chose or in its check value. The count of verified lines counts just those.
Editing a line that was typed with smudges brings them back, even once it's deduced. Neither
entering a line that still has a smudge nor choosing a reading for it can verify it, and giving
clues changes no line's status.

It's only tested that a smudge stays in the line that you're typing until you erase it.

### Your work isn't lost
It's proved that a line that's accepted goes into the listing, once. A line changes only if you
correct it, delete it, choose a reading for it or give it clues, and the other lines then stay as
they were. Only deleting a line loses what you first typed or chose for it, and only Y deletes.
Every change is marked as needing to be saved.

Saving and loading are only tested, including through a kill, a power cut, a full disk and two
editors on one file. Tests alone also check which lines are accepted, the order that they're kept
in, and that your keys reach the field that you're in. They check that the line which is corrected
or deleted is the one that you meant, and that opening a line and entering it unchanged leaves it
alone.

### Missing lines are reported
Of the jumps that were found in a line, it's proved that you're warned of exactly those whose number
no line has, and that the list of missing lines has just those numbers.

Finding the jumps and reading a line's own number are only tested, on examples and on generated
programs whose jumps are known. Some kinds of jump aren't found, and NOTES.md lists them. The
warning that two lines have one number is only tested too.

### Readings agree with your clues
It's proved that a clue allows just the characters described above, and that every reading fills
each smudge with a character that its clue allows. The search leaves out no reading that agrees with
your clues, up to 10,000 ways, and beyond that it finds none. A smudged line's reading changes a
legible character only under the conditions above for a slip, or to put it in capitals. You're
warned that a choice goes against a clue exactly when it does.

It's only tested that a reading assumes at most one slip, of the kinds above. The dialog for clues
is only tested, and so is which corrections keep the clues.

### "Capitals only" leaves your work as it is
It's proved that ticking or clearing the box changes no line, clue or choice, and no line's status.
While it's ticked, a reading is offered in capitals if they pass and agree with your clues. If what
you typed or a clue has a small letter, you're also offered every reading that you'd get with the
box clear. Otherwise no reading has a small letter.

It's only tested that typing in small letters gives just what typing in capitals gives, in a line
and in a clue. The tests compare the two on generated keys, with pastes, undo and moves of the
cursor. Tests alone also check that the box can be ticked and is saved, and that you're told when it
leaves out all of a line's readings.

### You're warned of a needless repair
It's proved that a line has this warning exactly when it has a chosen reading, and what you typed
has no `▒` and adds up to its check value under the present sum. If the reading differs from what
you typed, the line then counts as in doubt.

It's only tested that Ctrl-N and `--print listing` find the lines that are in doubt.

### The rest is tested, or checked as the program runs
Tests check that both fields and every message, such as that of a failed save, are on the screen.
They use generated keys, long lines and long paths, in generated windows from 40×10 up. The built
program is also tested on a listing of 20,000 lines.

Each line, check value, clue and modulus is checked at run time to be well formed, whether it's
typed or read from the file.
