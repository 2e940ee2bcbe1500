// A line's readings, and choosing one with Ctrl-R.
import /src/checksum { Scheme }
import /src/entry { Choice }
import /src/key
import /src/readings
import ./desk { Desk, details_of, run_together, screen_after }

test "all the readings are shown, and none is chosen until the cursor is moved to it" {
  var desk = Desk {}
  screen = desk.press("20 X=O+O\r161\r")
  expect screen.contains("2 readings pass") and screen.contains("1 failing")
  expect screen.contains("letter O → digit 0  20 X=0+O") and screen.contains("20 X=O+0")
  expect desk.press("{key.readings}\r").contains("1 failing") and desk.entry().choice is none
  expect desk.press("{key.readings}{key.down}{key.escape}").contains("1 failing")
  expect desk.press("{key.readings}{key.down}{key.down}\r").contains("1 line: 1 verified")
  expect desk.entry().text() == "20 X=O+0"
}

test "even a lone reading isn't chosen for the typist" {
  var desk = Desk {}
  expect desk.press("10 EN{key.smudge}\r56\r").contains("1 reading passes")
  expect desk.press("{key.readings}\r").contains("0 verified, 1 unreadable")
}

test "the reading that's stored is the one in the row that was picked, and the rest are its rivals" {
  var desk = Desk {}
  row = each(0..4)
  screen = desk.press("20 X=O+O+O+O\r149\r{key.readings}")
  dialog = screen.cut_text("keep as typed").1 else panic("the picker isn't open")
  shown = dialog.cut_text("by chance").0
    .lines()
    .filter_map(line => line.cut_text("digit 0  ").1.map(rest => copy rest.first_bytes(12)))
  expect shown == ["20 X=0+O+O+O", "20 X=O+0+O+O", "20 X=O+O+0+O", "20 X=O+O+O+0"]

  _ = desk.press("{key.down.repeat(row + 1)}\r")
  rivals = shown.filter(reading => reading != shown[row])
  expect desk.entry().choice == Choice { reading: shown[row], rivals }
}

test "a long list of readings can be scrolled from end to end" {
  var desk = Desk {}, seen = ""
  expect desk.press("10 E{key.smudge}{key.smudge}\r56\r{key.readings}").contains("81 readings pass")
  for _ in 0..10 { seen += desk.press("") + desk.press(key.page_down) }
  expect readings.find(Scheme {}, desk.entry(), []).readings
    .all(reading => seen.contains(reading.trim()))
}

test "a choice can be taken back" {
  var desk = Desk {}
  expect desk.press("10 EN{key.smudge}\r56\r{key.readings}{key.down}\r{key.readings}\r")
    .contains("1 deduced")
  expect desk.press("{key.readings}{key.up}\r").contains("1 unreadable")
}

test "the details say what Ctrl-R does before a choice, after it, and once it fails" {
  var desk = Desk {}
  expect desk.press("20 X=O+O\r161\r").contains("2 readings pass. Ctrl-R lets you choose.")
  expect desk.press("{key.readings}{key.down}\r")
    .contains("You chose this from 2 readings. Ctrl-R changes it.")
  expect desk.entry().text() == "20 X=0+O"

  shown = details_of(desk.press("{key.sum}{key.right}\r"))
  expect shown.starts_with(" adds up to 169, not 161.")
  expect shown.contains("No lookalike or swap fits.")
  expect run_together(shown).contains(run_together("Ctrl-R takes your choice back."))
}

test "a reading that fills a smudge with a small letter says so" {
  var desk = Desk {}
  expect desk.press("10 EN▒\r88\r").contains("▒ → small d         10 ENd")
  expect desk.app.found.readings == ["10 ENd"]
}

test "it says why there are no readings" {
  expect screen_after("10 EN\r56\r").contains("No lookalike or swap fits")
  expect screen_after("10 ▒▒▒\r56\r").contains("clues would help")
  expect screen_after("10 E▒\r56\r").contains("No character fits")
  expect screen_after("10 EN▒\r5▒\r").contains("Without a whole check value")
  expect screen_after("10 END\r56\r{key.readings}").contains("no readings to choose from")
}
