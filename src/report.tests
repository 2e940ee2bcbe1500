import json
import ./storage

fn sample() -> Listing {
  var listing = Listing.new()
  lines = [
    ("10 END", "56"),
    ("20 X=O+O", "161"),
    ("30 EN▒", "58"),
    ("40 GOTO ▒", "210"),
    ("50 EMD", ""),
  ]
  for (line, check) in lines {
    _ = listing.add(Entry.parse(line, check), listing.lines.size)
  }

  _ = listing.choose(1, 1)
  _ = listing.choose(3, 0)
  _ = listing.revise(4, Entry.parse("50 END", "60"))
  listing
}

test "the program has the chosen readings, and no others" {
  expect program(sample()) == "10 END\n20 X=O+0\n30 EN▒\n40 GOTO 5\n50 END\n"
}

test "the record has every line that is or was uncertain" {
  expect record(Survey.of(sample())) == """
    Checked by simple sum modulo 256, ignoring spaces
    5 lines: 3 verified, 1 deduced, 1 unreadable

    20 X=O+0
      verified:   adds up to 161, as printed
      typed:      20 X=O+O   (check 161)
      chosen:     20 X=O+0   (letter O → digit 0)
      not chosen: 20 X=0+O   (letter O → digit 0)

    30 EN▒
      unreadable: has 1 unreadable character
      search:     1 reading passes.
      could be:   30 END   (▒ → letter D)

    40 GOTO 5
      deduced:    adds up to 210, but only by a guess at what's unreadable
      warning:    line 5 isn't entered yet
      typed:      40 GOTO ▒   (check 210)
      chosen:     40 GOTO 5   (▒ → digit 5)

    50 END
      verified:   adds up to 60, as printed
      earlier:    50 EMD   (no check value)

    """
}

test "a choice that was made under another sum is followed by what passes now" {
  var listing = Listing.new()
  for at, (line, check) in [("100 EN▒", "83"), ("110 END", "85")] {
    _ = listing.choose(listing.add(Entry.parse(line, check), at), 0)
  }

  listing.scheme.sum = :weighted
  expect record(Survey.of(listing)) == """
    Checked by weighted sum modulo 256, ignoring spaces
    2 lines: 0 verified, 2 failing

    100 EN/
      failing:    adds up to 213, not 83
      typed:      100 EN▒   (check 83)
      chosen:     100 EN/   (▒ → /)
      search:     1 reading passes.
      could be:   100 END   (▒ → letter D)

    110 EN0
      failing:    adds up to 221, not 85
      warning:    it passes as it was typed, so the repair may be needless
      typed:      110 END   (check 85)
      chosen:     110 EN0   (letter D → digit 0)
      search:     It passes as it was typed.

    """
}

test "the record has a line's clues and those of each choice, and the program has none" {
  var listing = Listing.new()
  _ = listing.choose(listing.add(Entry.parse("40 A=B▒C", "147"), 0), 0)
  listing.set_clues(0, [`., "`])
  listing.set_clues(listing.add(Entry.parse("900 DATA 1▒▒", "79"), 1), ["3", ""])
  _ = listing.choose(1, 0)
  listing.set_clues(1, ["38", "0-9"])
  _ = listing.choose(1, 0)
  listing.set_clues(1, ["8", "0-9"])
  expect program(listing) == "40 A=B,C\n900 DATA 138\n"
  expect record(Survey.of(listing)) == """
    Checked by simple sum modulo 256, ignoring spaces
    2 lines: 0 verified, 2 deduced

    40 A=B,C
      deduced:    adds up to 147, but only by a guess at what's unreadable
      clues:      “., "”
      typed:      40 A=B▒C   (check 147)
      chosen:     40 A=B,C   (▒ → ,)
      under:      no clues

    900 DATA 138
      deduced:    adds up to 79, but only by a guess at what's unreadable
      warning:    the chosen reading goes against a clue
      clues:      “8”, “0-9”
      typed:      900 DATA 1▒▒   (check 79)
      chosen:     900 DATA 138   ([▒▒] → [38])
      under:      clues “38”, “0-9”
      not chosen: 900 DATA 183   ([▒▒] → [83])
      search:     1 reading passes.
      could be:   900 DATA 183   ([▒▒] → [83])
      earlier:    900 DATA 1▒▒   (check 79)
      chosen:     900 DATA 138   ([▒▒] → [38])
      under:      clues “3”, any

    """
}

test "the record says which readings assume a slip as well, and gives both changes" {
  var listing = Listing.new()
  for at in 0..2 {
    listing.set_clues(listing.add(Entry.parse("60 GOSUB ▒O0", "123"), at), ["56"])
  }

  _ = listing.choose(1, 0)
  printout = record(Survey.of(listing))
  expect printout.contains("""
      could be:   60 GOSUB 500   (▒ → digit 5, letter O → digit 0)
      could be:   60 G0SUB 5O0   (▒ → digit 5, letter O → digit 0)
      note:       These readings assume a slip as well.
    """)
  expect printout.contains("""
      chosen:     60 GOSUB 500   (▒ → digit 5, letter O → digit 0)
      under:      clues “56”
      not chosen: 60 G0SUB 5O0   (▒ → digit 5, letter O → digit 0)
      note:       These readings assume a slip as well.
    """)
}

table Typing | line: Str      | check: Str {
  slip       | "20 X=O+O+O"   | "27"
  smudged    | "▒0 EN▒"       | "56"
  jump       | `30 GOTO 9:?"` | ""
  faded      | "40 END"       | "5▒"
}

// A clue that's given for all of a line's smudges.
table SameClue | clue: Str {
  nothing      | ""
  digit        | "0-9"
  few          | "1D"
}

type Change =
  | add(Typing)
  | revise(u8, Typing)
  | choose(u8, u8)
  | take_back(u8)
  | give_clues(u8, SameClue)
  | other_sum

type Changes = List<Change> where it.size <= 12

// The lines in the record that have this label, without what's said of them in brackets.
fn labeled(printout: Str, label: Str) -> List<Text> {
  rows = printout.lines().filter_map(row => row.strip_prefix("  {label}:"))
  rows.map(row => copy row.cut_text("   (").0.trim()).sorted()
}

test "after any changes and a reload, the record has every reading and all that was typed" (
  changes: Changes,
) {
  var listing = Listing.new(), ever_typed = Set<Text>()
  for change in changes {
    count = listing.lines.size
    match change {
      :add(typing) => {
        _ = listing.add(Entry.parse(typing.line, typing.check), count)
        ever_typed.add(typing.line)
      }
      :revise(at, typing) => if count > 0 {
        _ = listing.revise(at % count, Entry.parse(typing.line, typing.check))
        ever_typed.add(typing.line)
      }
      :choose(at, pick) => if count > 0 {
        offered = listing.search(at % count).readings.size
        if offered > 0 { _ = listing.choose(at % count, pick % offered) }
      }
      :take_back(at) => if count > 0 { _ = listing.choose(at % count, none) }
      :give_clues(at, same) => if count > 0 {
        smudges = listing.lines[at % count].entry.smudge_count()
        listing.set_clues(at % count, List.filled(smudges, clue.Clue(same.clue)))
      }
      :other_sum => listing.scheme.sum = if listing.scheme.sum is :simple {
        :weighted
      } else {
        :simple
      }
    }
  }

  reloaded = json.decode_saved<Listing>(storage.encode(listing))
  expect reloaded == listing
  printout = record(Survey.of(reloaded))
  expect ever_typed.all(line => printout.contains(line))

  choices =
    listing.lines.flat_map(line => line.earlier + [line.entry]).filter_map(entry => entry.choice)
  expect labeled(printout, "chosen") == choices.map(choice => copy choice.reading.trim()).sorted()
  expect labeled(printout, "not chosen")
    == choices.flat_map(choice => choice.rivals).map(rival => copy rival.trim()).sorted()

  clued = choices.filter(choice => not choice.clues.is_empty())
  expect labeled(printout, "under").filter(row => row != "no clues")
    == clued.map(choice => "clues {clue.describe(choice.clues)}").sorted()
  expect labeled(printout, "clues").size == listing.lines.count(line => not line.clues.is_empty())

  // What passes now is listed for every line, unless its choice and rivals are that very list.
  found = listing.lines.flat_map(line => {
    passing = readings.find(listing.scheme, line.entry, line.clues).readings.sorted()
    on_record = line.entry.choice.map(choice => (choice.rivals + [choice.reading]).sorted())
    if on_record == passing { List<Text>() } else { passing }
  })

  expect labeled(printout, "could be") == found.map(reading => copy reading.trim()).sorted()
}
