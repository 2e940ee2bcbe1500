// Giving clues with Ctrl-G. What a correction does to them is in corrections.tests.
import extra/term_ui as ui
import /src/clue { Clue }
import /src/entry { text_of }
import /src/key
import ./desk { Desk, details_of, faded_line, screen_after }

test "the dialog counts the readings as clues are typed, and Enter keeps them" {
  var desk = Desk {}
  expect desk.press("{faded_line}{key.clues}").contains("│ 44 readings pass.")
  expect desk.press("0-9\t0-9").contains("│ 8 readings pass.") and desk.clues().is_empty()
  expect desk.press("{key.up}{key.clear}38").contains("│ 2 readings pass.")
  shown = details_of(desk.press("\r"))
  expect shown.contains("Clues: “38”, “0-9”") and shown.contains("2 readings pass.")
  expect desk.press("10 END\r56\r").contains("2 lines: 1 verified")
}

test "a clue chooses nothing, and a line that it helps to settle is only deduced" {
  var desk = Desk {}
  screen = desk.press("{faded_line}{key.clues}3\t8\r")
  expect screen.contains("1 reading passes") and screen.contains("0 verified, 1 unreadable")
  expect desk.press("{key.readings}\r").contains("0 verified, 1 unreadable")
  expect desk.press("{key.readings}{key.down}\r").contains("0 verified, 1 deduced")
  expect desk.press(key.clues).contains("Smudge 2    8")
}

test "it says when a clue may be wrong" {
  expect screen_after("{faded_line}{key.clues}X\tX{each("", "\r")}").contains("a clue may be wrong")
}

test "a clue that isn't printable ASCII is refused, and Esc changes nothing" {
  var desk = Desk {}
  _ = desk.press("40 A=B▒C\r147\r{key.clues}.,\r")
  before = copy desk.app
  expect desk.press("{key.clues}{key.clear}£\r").contains("refused, since £ isn't printable ASCII")
  _ = desk.press(each("", "{key.backspace}+"))
  expect desk.press(key.escape).contains("40 A=B,C")
  expect desk.clues() == [".,"] and desk.app.revision == before.revision
}

test "a tab that's pasted into a clue is refused by name, since it can't be seen" {
  expect screen_after("{faded_line}{key.clues}\t{key.paste("3\t8")}\r")
    .contains("Clue 2 is refused, since a control character isn't")
}

test "a space is a clue" {
  expect screen_after("10▒E▒D\r56\r{key.clues} \r").contains("Clues: “ ”, any")
}

test "a clue that's too long for its field scrolls sideways, or with Capitals only by whole rows" {
  var desk = Desk { session: ui.Session.new((60, 20)) }
  digits = "0123456789"
  (keys, shown) = each(("", "89{digits.repeat(4)}"), (key.toggle_capitals, "23456789"))
  expect desk.press("{keys}{faded_line}{key.clues}{digits.repeat(5)}")
    .contains("Smudge 1    {shown} ")
}

test "Ctrl-G says why it can't open" {
  var desk = Desk {}
  (keys, reason) = each(
    ("", "There's no line"),
    ("10 END\r56\r", "has no smudge"),
    ("10 END\r5▒\r", "has no smudge"),
    ("{faded_line}9", "First enter the line"),
    ("{faded_line}{key.correct}", "First enter the line"),
  )
  expect desk.press("{keys}{key.clues}").contains(reason) and desk.app.dialog is none
}

test "the dialog points at the smudge that the cursor's field is for, however long the line" {
  var desk = Desk {}
  line = "10 DATA {List.filled_by(40, index => "{index + 1}=▒").join(",")}"
  _ = desk.press("{line}\r1\r{key.clues}")
  for number in 1..=40 {
    dialog = desk.press("?").cut_text("Smudge {number} of 40").1 else panic("it isn't named")
    rows = dialog.lines()
    caret = rows[2].char_list().find('^') else panic("there's no caret")
    expect text_of(rows[1].char_list()[..caret + 1]).ends_with("{number}=▒")
    expect dialog.contains("{"Smudge {number}".pad_end(12)}?")
    _ = desk.press("\t")
  }
}

test "clues survive a change of sum" {
  var desk = Desk {}
  _ = desk.press("910 DATA 1▒9,▒2,2▒8\r199\r{key.clues}0-9\t38\t0-9\r")
  expect desk.press("{key.sum}{key.right}\r").contains("910 DATA 169,32,208")
  expect desk.clues() == ["0-9", "38", "0-9"]
}

test "a choice that goes against a changed clue stays, with a warning" {
  var desk = Desk {}
  warning = "! the chosen reading goes against a clue"
  screen = desk.press("{faded_line}{key.clues}38\t0-9\r{key.readings}{key.down}\r")
  expect screen.contains("~ deduced       79 900 DATA 138") and not screen.contains(warning)

  changed = desk.press("{key.clues}{each("{key.clear}8", "{key.clear}8\t{key.clear}")}\r")
  expect changed.contains("~ deduced       79 900 DATA 138") and changed.contains(warning)
  expect desk.press(key.readings).contains("╭ 1 reading passes")
  expect desk.app.found.readings == ["900 DATA 183"] and desk.app.dialog is some(:picker(0))

  expect desk.press(key.escape).contains(warning)
  expect not desk.press("{key.clues}3\r").contains(warning)
  _ = desk.press(key.readings)
  expect desk.app.dialog is some(:picker(1))
}

test "readings that assume a slip say so, and show both changes" {
  var desk = Desk {}
  note = "These readings assume a slip as well."
  expect desk.press("60 GOSUB ▒O0\r123\r").contains("No character fits")
  expect desk.press("{key.clues}56").contains("│ {note}")

  shown = details_of(desk.press("\r"))
  expect shown.contains(note) and shown.contains("60 G0SUB 5O0")
  expect shown.contains("▒ → digit 5         letter O → digit 0  60 GOSUB 500")

  picker = desk.press("{key.readings}{key.down}")
  expect picker.contains("│ {note}") and picker.contains("│ letter O → digit 0")
  expect picker.contains("│ ▒ → digit 5         60 GOSUB 500")

  chosen = desk.press("\r")
  expect chosen.contains("0 verified, 1 deduced") and chosen.contains("not yet entered: 500")
  expect chosen.contains("This reading assumes a slip as well.")
  expect desk.press(key.correct).contains("Line   60 GOSUB ▒O0")
}
