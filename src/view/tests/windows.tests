// What fits on the screen, in windows of many sizes.
import extra/term_ui as ui
import /src/checksum { Scheme }
import /src/key
import /src/listing { Listing }
import ./any_keys { Step }
import ./desk { Desk, details_of, faded_line, run_together, screen_after }

type Columns = Int where 40 <= it <= 90

type Rows = Int where 10 <= it <= 26

type FewSteps = List<Step> where it.size <= 12

fn Desk.expect_fields_and_messages(self, screen: Str) {
  expect screen.contains("│Line ") and screen.contains("│Check ")
  shown = run_together(screen)
  expect shown.contains(run_together(@app.notice))

  // Only the name of a file that's many folders deep may be cut short.
  if @app.save_failure is some(reason) {
    expect screen.contains("Not saved:")
    expect shown.contains(run_together("{reason.last_bytes(45)}. Quitting keeps a copy."))
  }
}

test "any window of 40 by 10 or more shows both fields and every message, unless a dialog is open" (
  columns: Columns,
  rows: Rows,
  is_smallest: Bool,
  folders: u8?,
  steps: FewSteps,
  statements: u8,
) {
  set_time_limit(120s)
  var desk = Desk { session: ui.Session.new(if is_smallest { (40, 10) } else { (columns, rows) }) }
  desk.app.save_failure = folders.map(count => "\"{"old/".repeat(count)}game.json\": no space left")
  for step in steps {
    screen = desk.press(step.keys)
    if desk.app.dialog is none { desk.expect_fields_and_messages(screen) }
  }

  // These close any dialog, and then drop any draft.
  for _ in 0..2 { _ = desk.press(key.escape) }

  typing = desk.press("10 {"A=A:".repeat(statements)}Z")
  expect typing.contains("Z")
  desk.expect_fields_and_messages(typing)
  for keys in ["\r58", key.save, key.quit, "x\r"] {
    screen = desk.press(keys)
    expect screen.contains("│Check  58")
    desk.expect_fields_and_messages(screen)
  }
}

test "the keys work as usual when the listing has no rows, and the Line field has one" {
  var desk = Desk { session: ui.Session.new((40, 10)) }
  desk.app.save_failure = "\"{"old/".repeat(100)}game.json\": no space left"
  screen = desk.press("10 A\r\r20 B\r\r30 C\r\r{key.up}{key.up}{key.down}")
  expect not screen.contains("Listing") and desk.app.selected == 1
  expect desk.press("{key.paste("40 D\n50 E")}\r\r").contains("can't hold a line break")
}

test "the key help has Ctrl-G, and still takes one row" {
  help = screen_after("").lines()[23]
  expect help.contains("^X") and help.contains("^G clues") and help.contains("^Q quit")
}

test "the hint for many readings is whole" {
  hint = details_of(screen_after(faded_line)).lines()[1]
  expect hint.contains("44 readings pass.") and hint.contains("Ctrl-R shows them all")
  expect hint.ends_with(".")
}

test "at 80 by 24, nothing that's said of a line is cut off, however many readings it has" {
  set_time_limit(120s)
  var desk = Desk {}
  scheme = Scheme { modulus: each(2, 20, 256, 65_536), is_capitals_only: each(false, true) }
  desk.app.set_scheme(scheme)

  // They're short, so that no preview has to leave anything out.
  line = each("10 END", "20 X=O+O+O+O", "10 EN▒", "10 E▒▒", "60 GOSUB ▒O0", "10 ▒▒▒")
  check = each("", "1", "5▒", "{scheme.value(line.replace("▒", "d").char_list())}")
  for keys in ["{line}\r{check}", "\r", "{key.readings}{key.down}\r", "{key.sum}{key.right}\r"] {
    expect not desk.press(keys).contains("…")
  }

  if line.contains("▒") { expect not desk.press("{key.clues}0-9\r").contains("…") }
}
