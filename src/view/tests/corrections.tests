// Correcting and deleting a line, and what a correction does to its choice and its clues.
import /src/key
import ./desk { Desk, faded_line, screen_after }

const two_clued_smudges = "10 A=▒:C=▒:D=7\r20\r{key.clues}0-9\tX-Z\r"

fn corrected_to(line: Str) -> Text { "{key.correct}{key.clear}{line}\r\r" }

// None of these erases a character, so none types over a smudge.
table Touch | keys: Str {
  correct   | key.correct
  left      | key.left
  letter    | "A"
  other     | "B"
  space     | " "
  undo      | key.undo
  submit    | "\r\r"
  cancel    | key.escape
  pick_next | "{key.readings}{key.down}\r"
  take_back | "{key.readings}{key.home}\r"
  clue      | "{key.clues}D\r"
  other_sum | "{key.sum}{key.right}\r"
}

type Touches = List<Touch> where it.size <= 20

// The numbers of legible characters before, between and after a line's smudges.
type StretchSize = Int where 0 <= it <= 2

type StretchSizes = List<StretchSize> where 2 <= it.size <= 4

fn line_with(stretches: [Int], legible: Str) -> Text {
  "10{stretches.map(size => legible.repeat(size)).join("▒")}"
}

test "a line can be corrected, even if the selection moves meanwhile" {
  var desk = Desk {}
  expect desk.press("10 ENF\r56\r20 B\r\r{key.up}{key.correct}").contains("Correction")
  expect desk.press("{key.down}{key.backspace}D\r\r").contains("2 lines: 1 verified, 1 unchecked")
}

test "a correction that's dropped leaves the line as it was" {
  expect screen_after("10 END\r56\r{key.correct}XX{key.escape}").contains("1 line: 1 verified")
}

test "a line is deleted only after a yes" {
  var desk = Desk {}
  expect desk.press("10 A\r\r20 B\r\r{key.delete}\r").contains("Delete this line")
  expect desk.press(key.escape).contains("2 lines")
  screen = desk.press("{key.delete}y")
  expect screen.contains("10 A") and not screen.contains("20 B")
  expect desk.press("{key.delete}y{key.delete}{key.correct}10 END\r56\r")
    .contains("1 line: 1 verified")
}

test "a deduced line doesn't become verified by being entered again" {
  var desk = Desk {}
  expect desk.press("10 EN{key.smudge}\r56\r{key.readings}{key.down}\r")
    .contains("0 verified, 1 deduced")
  expect desk.press(key.correct).contains("Line   10 EN▒")
  expect desk.press("\r\r").contains("0 verified, 1 deduced")
  expect desk.press("{key.correct}{key.line_start}{key.right}{key.right} \r\r")
    .contains("0 verified, 1 unreadable")
}

test "no edit that leaves its smudge makes a deduced line verified" (touches: Touches) {
  set_time_limit(120s)
  var desk = Desk {}

  // Under a modulus of 2, every other line adds up.
  expect desk.press(
    "{key.sum}\t{key.clear}2\r10 EN{key.smudge}\r0\r{key.readings}{key.down}\r{key.correct}"
  ).contains("1 deduced")
  for touch in touches {
    screen = desk.press(touch.keys)
    expect screen.contains("1 line: 0 verified") and not screen.contains("✓")
  }
}

test "typing over its smudge verifies a deduced line, and its earlier form stays on record" {
  var desk = Desk {}
  _ = desk.press("10 EN{key.smudge}\r56\r{key.readings}{key.down}\r")
  deduced = desk.entry()
  expect desk.press("{key.correct}{key.backspace}D\r\r").contains("1 line: 1 verified")
  expect desk.app.survey.listing.lines[0].earlier == [deduced]
}

test "passing through a repaired line leaves it alone, even if its reading ends in a space" {
  var desk = Desk {}
  _ = desk.press("{key.sum}{key.right}\t\t \r10 EN D\r3\r{key.readings}{key.down}\r")
  repaired = desk.app.survey.listing
  expect desk.entry().text() == "10 END "
  _ = desk.press("{key.correct}\r\r")
  expect desk.app.survey.listing == repaired
}

test "a correction says so if it drops clues" {
  var desk = Desk {}
  _ = desk.press("{faded_line}{key.clues}38\t0-9\r")
  expect not desk.press("{key.correct}\r\r").contains("dropped")

  kept = desk.press("{key.correct}{key.backspace.repeat(3)}2▒▒\r\r")
  expect kept.contains("900 DATA 237") and kept.contains("900 DATA 282")
  expect desk.clues() == ["38", "0-9"] and not kept.contains("dropped")

  expect desk.press("{key.correct}{key.backspace.repeat(3)}13▒\r\r")
    .contains("The clues were dropped")
  expect desk.clues().is_empty() and desk.app.found.readings == ["900 DATA 138"]
  expect not desk.press("{key.correct}▒\r\r").contains("dropped")
}

test "a correction that fills in a smudge drops the clues, and a message lasts until the next key" {
  var desk = Desk {}
  expect desk.press("{faded_line}{key.clues}38\t0-9\r" + corrected_to("900 DATA 13▒"))
    .contains("The clues were dropped, since the number of smudges has changed.")
  screen = desk.press(key.save)
  expect screen.contains("There's no key to save. Each change is saved by itself.")
  expect not screen.contains("dropped") and not desk.press("9").contains("no key to save")
}

test "a correction that moves a smudge drops the clues, and says so" {
  var desk = Desk {}
  screen = desk.press(two_clued_smudges + corrected_to("10 A=3:C=▒:D=▒"))
  expect screen.contains("The clues were dropped, since a smudge has moved.")
  expect screen.contains("76 readings pass") and desk.app.found.readings.has("10 A=3:C=X:D=5")
}

test "a correction keeps the clues if each smudge is as far from the start, or from the end" {
  var desk = Desk {}
  expect not desk.press(two_clued_smudges + corrected_to("10 A=▒:C=▒:D=5")).contains("dropped")
  expect desk.app.found.readings == ["10 A=1:C=Z:D=5", "10 A=2:C=Y:D=5", "10 A=3:C=X:D=5"]
  screen = desk.press(corrected_to("10 LET A=▒:C=▒:D=5"))
  expect screen.contains("Clues: “0-9”, “X-Z”") and not screen.contains("dropped")
}

test "a clue stays only with a smudge that hasn't moved, and I'm told whenever clues are dropped" (
  before: StretchSizes,
  changes: (StretchSize?, StretchSize?, StretchSize?, StretchSize?),
  other: StretchSizes?,
) {
  set_time_limit(120s)
  resized = [changes.0, changes.1, changes.2, changes.3]
  after = other else List.filled_by(before.size, at => resized[at] else before[at])
  clues = ["A", "B", "C"][..before.size - 1].map(clue => copy clue)
  var desk = Desk {}
  _ = desk.press("{line_with(before, "X")}\r\r{key.clues}{clues.join("\t")}\r")

  // A £ is one character, though it takes two bytes.
  screen = desk.press(corrected_to(line_with(after, "£")))
  var has_moved = after.size != before.size
  for at in 1..min(before.size, after.size) {
    if before[..at].sum() != after[..at].sum() and before[at..].sum() != after[at..].sum() {
      has_moved = true
    }
  }

  expect desk.clues() == if has_moved { [] } else { clues }
  expect screen.contains("The clues were dropped") == has_moved
}
