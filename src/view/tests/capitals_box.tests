// The box for "Capitals only", and what it does to the readings on the screen and in the record.
import /src/checksum { Scheme, Sum }
import /src/clue { Clue }
import /src/key
import /src/report
import ./desk { Desk, details_of }

const only_small_letters = `Only readings with small letters pass, and "Capitals only"`

fn Desk.details_and_record(edit self) -> List<Text> {
  [details_of(@press("")), report.record(@app.survey)]
}

test "Capitals only starts clear, and the heading says when it's ticked" {
  var desk = Desk {}
  expect desk.press(key.sum).contains("[ ] Spaces count [ ] Capitals only")
  expect desk.press(key.capitals_box).contains("[ ] Spaces count [x] Capitals only")
  expect not desk.press(key.escape).contains("capitals only")
  expect desk.press(key.sum).contains("[ ] Capitals only")
  expect desk.press("{key.capitals_box}\r")
    .contains("by simple sum modulo 256, ignoring spaces, capitals only")
  expect desk.press("{key.sum}{key.right}\r")
    .contains("weighted sum modulo 256, ignoring spaces, capitals")
  expect not desk.press(key.toggle_capitals).contains("capitals only")
}

test "ticking or clearing Capitals only changes no line, clue, choice or status" {
  var desk = Desk {}
  _ = desk.press("10 end\r56\r30 PRINT \"Hi\"\r229\r60 GOS▒B 500\r155\r{key.clues}t-v\r")
  expect desk.press("{key.readings}{key.down}\r").contains("1 verified, 1 deduced, 1 failing")
  before = copy desk.app.survey
  for is_ticked in [true, false] {
    expect desk.press(key.toggle_capitals).contains("capitals only") == is_ticked
    expect desk.app.survey.listing.lines == before.listing.lines
    expect desk.app.survey.statuses == before.statuses
    expect desk.app.survey.warnings == before.warnings
  }
}

test "with Capitals only, the previews, Ctrl-R, the choice and the record are in capitals" {
  var desk = Desk {}
  expect desk.press("10 E▒▒\r56\r").contains("81 readings pass")
  expect desk.press(key.toggle_capitals).contains("47 readings pass")
  expect desk.app.found.readings.all(reading => reading == reading.upper_ascii())

  rows = report.record(desk.app.survey).lines().filter_map(row => row.cut_text("could be:").1)
  expect rows.size == 47
    and rows.all(row => row.cut_text("   (").0 == row.cut_text("   (").0.upper_ascii())
  expect desk.press(key.readings).contains("╭ 47 readings pass")
  expect desk.press("{key.down}\r").contains("~ deduced       56 10 END")
}

test "a choice with a small letter stays when the box is ticked, though it's no longer found" {
  var desk = Desk {}
  row = "~ deduced       88 10 ENd"
  expect desk.press("10 EN▒\r88\r{key.readings}{key.down}\r{key.toggle_capitals}").contains(row)
  expect desk.press(key.readings).contains("0 readings pass")
    and desk.app.dialog is some(:picker(0))
  expect desk.press(key.escape).contains(row)
}

test "an older line with small letters is offered both ways, and neither is chosen" {
  var desk = Desk {}
  _ = desk.press("{each(`5O PRINT "Hello World"`, `50 PRINT "Hello Worl▒"`)}\r50\r")
  expect desk.press(key.toggle_capitals).contains("2 readings pass.")
  expect desk.app.found.readings.sorted() == [`50 PRINT "HELLO WORLD"`, `50 PRINT "Hello World"`]
  expect desk.entry().choice is none
}

test "an older line in small letters isn't searched in capitals" {
  var desk = Desk {}
  expect desk.press("20 x=▒\r70\r10 en▒\r56\r{key.toggle_capitals}")
    .contains("No character fits, so there's probably a slip as well.")
  expect desk.entry().typed == "10 en▒" and desk.app.found.readings.is_empty()
  _ = desk.press(key.down)
  expect desk.app.found.readings == ["20 x=/"]
}

test "a choice with a small letter isn't said not to fit once the box is ticked" {
  var desk = Desk {}
  expect desk.press("50 PRINT \"H▒\"\r231\r{key.readings}{key.down}\r{key.toggle_capitals}")
    .contains(`~ deduced      231 50 PRINT "Hi"`)
  for said in desk.details_and_record() {
    expect said.contains(only_small_letters) and not said.contains("No character fits")
  }
}

test "with the box ticked, it says whether small letters would fit, and still doesn't offer them" {
  var desk = Desk {}
  (keys, expected) = each(
    ("10 EN▒\r88\r", only_small_letters),
    ("60 PRINT \"OK\"\r241\r", only_small_letters),
    ("10 EN▒\r1\r", "No character fits, so there's probably a slip as well."),
  )
  expect desk.press("{key.toggle_capitals}{keys}{key.readings}")
    .contains("no readings to choose from")
  for said in desk.details_and_record() { expect said.contains(expected) }
}

test "whatever the line and its clue, the box is blamed just when it leaves out every reading" {
  set_time_limit(120s)
  var desk = Desk {}
  clear = Scheme { sum: each(Sum.all) }
  scheme = Scheme { ..clear, is_capitals_only: each(false, true) }
  line = each("10 A=1", "10 a=1", "10 A=▒", "10 A=▒+1", "10 ▒▒")
  smudges = line.count("▒")
  clues = List.filled(smudges, Clue(each("", "B", "b")))

  // The page has a capital, a small letter or something that isn't searched for.
  page = line.replace("▒", each("B", "z", "£")).replace("=1", each("=I", "=l")).replace("+1", "+l")
  _ = desk.press("{line}\r{scheme.value(page.char_list())}\r")
  desk.app.set_clues(clues)
  desk.app.set_scheme(clear)
  has_some_if_clear = not desk.app.found.readings.is_empty()
  desk.app.set_scheme(scheme)
  is_box_to_blame = has_some_if_clear and desk.app.found.readings.is_empty()

  var places = desk.details_and_record()
  if smudges > 0 {
    // The dialog searches again after each change to a clue.
    screen = desk.press("{key.clues}?{key.backspace}")
    places.push(screen.cut_text("Smudge 1 of").1 else panic("the dialog isn't open"))
  }

  for said in places {
    expect said.contains(only_small_letters) == is_box_to_blame
    expect not (has_some_if_clear and (said.contains(" fits") or said.contains("Nothing passes")))
  }
}
