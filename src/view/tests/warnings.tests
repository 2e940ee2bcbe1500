// Missing lines, needless repairs, and finding the lines that are in doubt.
import /src/key
import ./desk { Desk, screen_after }

const needless_repair_warning = "! it passes as it was typed, so the repair may be needless"

test "a jump is pointed out for as long as its line is missing" {
  var desk = Desk {}
  screen = desk.press("10 GOSUB 500\r\r")
  expect screen.contains("! line 500 isn't entered yet")
    and screen.contains("1 line not yet entered: 500")
  expect not desk.press("500 RETURN\r\r").contains("entered")
  expect desk.press("{key.delete}y").contains("1 line not yet entered: 500")
}

test "a jump follows the reading that's chosen" {
  var desk = Desk {}
  expect not desk.press("40 GOTO {key.smudge}\r210\r").contains("entered")
  expect desk.press("{key.readings}{key.down}\r").contains("not yet entered: 5")
}

test "a slip in a line's number hides a missing line until it's repaired" {
  var desk = Desk {}
  hidden = desk.press("50 GOTO 1\r207\r1O0 END\r104\r")
  expect hidden.lines()[2].contains("✗ failing      104 1O0 END")
  expect hidden.lines()[3].contains("50 GOTO 1") and not hidden.contains("entered")
  expect desk.app.found.readings == ["100 END"]

  rows = desk.press("{key.readings}{key.down}\r").lines()
  expect rows[2].contains("50 GOTO 1") and rows[3].contains("! line 1 isn't entered yet")
  expect rows[4].contains("✓ verified     104 100 END")
}

test "a repair gets a warning while its line passes as it was typed" {
  var desk = Desk {}
  row = "✓ verified     223 130 PRINT AB;"
  repaired = desk.press("{key.sum}{key.right}\r130 PRINT A;B\r223\r{key.readings}{key.down}\r")
  expect repaired.contains(row) and not repaired.contains("!")

  screen = desk.press("{key.sum}{key.left}\r140 END\r108\r")
  expect screen.contains(row) and screen.contains("2 lines: 2 verified")
  expect screen.contains(needless_repair_warning)
  expect not desk.press(key.next_doubt).contains("No line is in doubt") and desk.app.selected == 0

  (keys, text) =
    each(("{key.sum}{key.right}\r", "130 PRINT AB;"), ("{key.readings}\r", "130 PRINT A;B"))
  ended = desk.press(keys)
  expect ended.contains("✓ verified     223 {text}") and not ended.contains("!")
}

test "Ctrl-N goes to the next line in doubt" {
  expect screen_after("10 ENF\r56\r20 END\r57\r{key.next_doubt}").contains("adds up to 58, not 56")
  expect screen_after("10 END\r56\r{key.next_doubt}").contains("No line is in doubt.")
}
