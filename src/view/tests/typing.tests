// Typing and entering a line, and keeping it safe meanwhile.
import extra/tui
import /src/key
import /src/report
import ./desk { Desk, screen_after }

test "a line is tested as it's typed" {
  expect screen_after("10 END").contains("adds up to 56")
  expect screen_after("10 END\r5").contains("✗ adds up to 56, not 5")
  expect screen_after("10 END\r56").contains("✓ adds up to 56")
}

test "entered lines are listed and counted" {
  screen = screen_after("20 END\r56\r10 END\r56\r30 EN{key.smudge}\r58\r40 END\r\r")
  expect screen.contains("4 lines: 1 verified, 1 failing, 1 unreadable, 1 unchecked")
  expect screen.lines()[2].contains("✓ verified      56 10 END")
  expect screen.lines()[3].contains("✗ failing       56 20 END")
  expect screen.lines()[4].contains("? unreadable    58 30 EN▒")
  expect screen.lines()[5].contains("- unchecked        40 END")
}

test "a check value can be smudged too" {
  expect screen_after("10 END\r5{key.smudge}\r").contains("? unreadable    5▒ 10 END")
}

test "the record says when a check value is smudged or missing" {
  var desk = Desk {}
  _ = desk.press("10 END\r5▒\r20 END\r\r")
  record = report.record(desk.app.survey)
  expect record.contains("10 END\n  unreadable: adds up to 56, but the check value reads 5▒\n")
  expect record.contains("20 END\n  unchecked:  adds up to 57, with no check value to compare\n")
}

test "a draft that's refused stays, with the cursor in the field that's wrong" {
  var desk = Desk {}
  expect desk.press("END\r56\r").contains("A line has to start with its number.")
  expect desk.press("{key.line_start}10 \rx\r").contains("A check value is a small decimal number.")
  expect desk.press("{key.backspace}\r").contains("1 line: 1 verified")
}

test "the arrows move through the listing" {
  var desk = Desk {}
  _ = desk.press("10 A\r\r20 B\r\r30 C\r\r{key.up}{key.up}{key.down}")
  expect desk.app.selected == 1
}

test "quitting doesn't lose a draft unless it's dropped" {
  var desk = Desk {}
  expect desk.press("10 END{key.quit}").contains("First enter the line")
    and not desk.session.has_quit()
  expect not desk.press(key.escape).contains("10 END")
  _ = desk.press(key.quit)
  expect desk.session.has_quit()
}

test "a draft isn't overwritten by another command" {
  screen = screen_after("10 A\r\r20 B{each(key.correct, key.delete, key.readings, key.clues)}")
  expect screen.contains("20 B") and screen.contains("First enter the line")
}

test "Ctrl-S, pressed out of habit, doesn't swallow the rest of the line" {
  var desk = Desk {}
  expect desk.press("10 E{key.save}ND\r56\r").contains("1 line: 1 verified")
}

test "a Ctrl-E that's refused leaves the cursor in the check value" {
  expect screen_after("10 END\r5{key.correct}6\r").contains("1 line: 1 verified")
}

test "after any shortcut in the middle of a draft, typing carries on in the same field" {
  var desk = Desk {}
  is_in_check = each(false, true)
  mods = each(tui.Mods.ctrl, tui.Mods.alt, tui.Mods.ctrl_alt)
  letter = each("abcdefghijklmnopqrstuvwxyz".char_list())

  // These end the program and suspend it, and a Session can't be resumed.
  if mods is :ctrl and letter is 'c' | 'z' { return }

  _ = desk.press("5 A\r\r10 END\r56{if is_in_check { "" } else { "\t" }}")
  desk.session.send_event(:key(:char(letter), mods))
  _ = desk.press("")
  if desk.app.dialog is not none { _ = desk.press(key.escape) }

  _ = desk.press("7")
  field = if is_in_check { desk.app.draft.check } else { desk.app.draft.line }
  expect field.text().contains("7")
}
