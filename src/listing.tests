// Enters each line after the one before, as the editor does.
fn typed_in(lines: [Str]) -> Listing {
  var listing = Listing.new(), near = 0
  for line in lines { near = listing.add(Entry.parse(line, ""), near) + 1 }
  listing
}

fn Listing.shown(self) -> Text { @lines.map(line => "{line.entry.typed}").join(", ") }

test "lines are kept in the order of their numbers" {
  expect typed_in(["100 C", "9 A", "20 B", "200 D"]).shown() == "9 A, 20 B, 100 C, 200 D"
}

test "a line doesn't replace another with its number" {
  expect typed_in(["1 A", "1O B"]).shown() == "1 A, 1O B"
}

test "a line whose number is smudged stays between the lines that were typed around it" {
  expect typed_in(["10 A", "▒0 B", "30 C"]).shown() == "10 A, ▒0 B, 30 C"
  expect typed_in(["90 Z", "10 A", "2▒ B", "30 C"]).shown() == "10 A, 2▒ B, 30 C, 90 Z"
}

test "the numbers are in order wherever the cursor was" (steps: List<(u8?, u8)>) {
  var listing = Listing.new()
  for (number, near) in steps {
    line = if number is some(known) { "{known} A" } else { "▒ A" }
    _ = listing.add(Entry.parse(line, ""), near % (listing.lines.size + 1))
  }

  numbers = listing.lines.filter_map(line => line.entry.typed.cut(' ').0.to_int())
  expect numbers.is_sorted() and listing.lines.size == steps.size
}

test "a corrected line moves with its number, and remembers what it said" {
  var listing = typed_in(["10 A", "20 B", "3O C"])
  expect listing.revise(0, Entry.parse("30 C", "")) == 2
  expect listing.revise(2, Entry.parse("30 C", "")) == 2
  expect listing.shown() == "10 A, 20 B, 30 C"
  expect listing.lines[2].earlier == [Entry.parse("3O C", "")]
}

test "a choice is kept with its rivals, and so is a change of mind" {
  var listing = Listing.new()
  typed = Entry.parse("20 X=O+O", "161")
  _ = listing.add(typed, 0)
  _ = listing.choose(0, 1)
  chosen = Entry { ..typed, choice: Choice { reading: "20 X=O+0", rivals: ["20 X=0+O"] } }
  expect listing.lines == [Line { entry: chosen }]
  _ = listing.choose(0, none)
  expect listing.lines == [Line { entry: typed, earlier: [chosen] }]
}

test "a line moves when a reading settles its number" {
  var listing = typed_in(["20 B"])
  _ = listing.add(Entry.parse("▒0 END", "56"), 1)
  expect listing.choose(1, 0) == 0 and listing.lines[0].entry.text() == "10 END"
}

fn with_clues(clues: List<Clue>) -> Listing {
  var listing = Listing.new()
  listing.set_clues(listing.add(Entry.parse("900 DATA 1▒▒", "79"), 0), clues)
  listing
}

test "clues that are all empty are no clues" {
  expect with_clues(["", ""]).lines[0].clues.is_empty()
  expect with_clues(["", " "]).lines[0].clues == ["", " "]
}

test "a choice keeps the clues under which it was made, and outlasts them" {
  var listing = with_clues(["38", "0-9"])
  _ = listing.choose(0, 0)
  listing.set_clues(0, ["8", "0-9"])
  choice = Choice { reading: "900 DATA 138", rivals: ["900 DATA 183"], clues: ["38", "0-9"] }
  entry = Entry { typed: "900 DATA 1▒▒", check: "79", choice }
  expect listing.lines == [Line { entry, clues: ["8", "0-9"] }]
}

test "a correction keeps the clues only if it leaves as many smudges, in their places" {
  var listing = with_clues(["38", "0-9"])
  _ = listing.revise(0, Entry.parse("900 DATA 2▒▒", "79"))
  expect listing.search(0).readings == ["900 DATA 237", "900 DATA 282"]
  _ = listing.revise(0, Entry.parse("900 DATA 2▒,2▒", "7▒"))
  expect listing.lines[0].clues == ["38", "0-9"]
  line = each("900 DATA 138", "900 DATA 13▒", "900 DATA ▒▒▒", "900 DATA ▒2,2▒")
  _ = listing.revise(0, Entry.parse(line, "7▒"))
  expect listing.lines[0].clues.is_empty()
}
