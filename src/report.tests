fn sample() -> Listing {
  var listing = Listing.new()
  lines = [
    ("10 END", "56"),
    ("20 X=O+O", "161"),
    ("30 EN▒", "58"),
    ("40 GOTO ▒", "210"),
    ("50 EMD", ""),
  ]
  for (line, check) in lines {
    _ = listing.add(Entry.parse(line, check), listing.lines.size)
  }

  _ = listing.choose(1, 1)
  _ = listing.choose(3, 0)
  _ = listing.revise(4, Entry.parse("50 END", "60"))
  listing
}

test "the program has the chosen readings, and no others" {
  expect program(sample()) == "10 END\n20 X=O+0\n30 EN▒\n40 GOTO 5\n50 END\n"
}

test "the record has every line that is or was uncertain" {
  expect record(Survey.of(sample())) == """
    Checked by simple sum modulo 256, ignoring spaces
    5 lines: 3 verified, 1 deduced, 1 unreadable

    20 X=O+0
      verified:   adds up to 161, as printed
      typed:      20 X=O+O   (check 161)
      chosen:     20 X=O+0   (letter O → digit 0)
      not chosen: 20 X=0+O   (letter O → digit 0)

    30 EN▒
      unreadable: has 1 unreadable character
      search:     1 reading passes.
      could be:   30 END   (▒ → letter D)

    40 GOTO 5
      deduced:    adds up to 210, but only by a guess at what's unreadable
      warning:    line 5 isn't entered yet
      typed:      40 GOTO ▒   (check 210)
      chosen:     40 GOTO 5   (▒ → digit 5)

    50 END
      verified:   adds up to 60, as printed
      earlier:    50 EMD   (no check value)

    """
}
