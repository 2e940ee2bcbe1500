// The first few readings of a long line, as the details show them.
import /src/key
import ./desk { Desk, check_of, details_of, screen_after }

test "previews show each place that they change, however long the line" {
  var desk = Desk {}
  filler = ":A=A".repeat(each(20, 200))
  check = check_of("10 X=0{filler}:Y=O{filler}")
  shown = details_of(desk.press("10 X=O{filler}:Y=O{filler}\r{check}\r")).lines()
  expect shown[2].contains("X=0") and shown[2].contains("Y=O")
  expect shown[3].contains("X=O") and shown[3].contains("Y=0")
  expect details_of(desk.press("{key.readings}{key.down}{key.down}\r")).contains("Y=0")
}

test "previews of a line that repeats itself don't look alike" {
  filler = "+A".repeat(40)
  line = "10 X=A{"{filler}+O".repeat(3)}{filler}"
  shown = details_of(screen_after("{line}\r{(check_of(line) + 225) % 256}\r")).lines()[2..5]
  expect shown.all(row => row.contains("A+0+A")) and Set.of(shown).size == 3
}

test "previews of a long line's smudges show what differs" {
  line = "50 FOR I=0 TO 62:READ D:POKE 832+I,D:NEXT I:POKE 53280,0:POKE 53281,0:X=1▒▒"
  shown = details_of(screen_after("{line}\r77\r{key.clues}38\t0-9\r")).lines()
  expect shown[3].contains("X=138") and shown[4].contains("X=183")
}

test "previews show the smudges that tell them apart, even if there's no room for the rest" {
  line = "10 DATA {"1▒1,".repeat(40)}X=1▒▒"
  check = check_of("10 DATA {"171,".repeat(40)}X=138")
  screen = screen_after("{line}\r{check}\r{key.clues}{"7\t".repeat(40)}38\t0-9\r")
  expect details_of(screen).contains("38\n") and details_of(screen).contains("83\n")
}

test "a preview shows both a smudge and a slip, however far apart" {
  filler = ":A=A".repeat(50)
  check = check_of("10 X=5{filler}:Y=0")
  shown = details_of(screen_after("10 X=▒{filler}:Y=O\r{check}\r{key.clues}5\r"))
  expect shown.lines().any(row => row.contains("X=5") and row.contains("Y=0"))
}
