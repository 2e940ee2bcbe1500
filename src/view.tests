import ./checksum { Scheme }
import ./key
import ./listing { Listing }
import ./report
import ./view/tests/desk { Desk, check_of, details_of, faded_line, run_together, screen_after }

table Step   | keys: Str {
  slip       | "20 X=O+O\r161\r"
  smudged    | "▒0 EN▒\r56\r"
  jump       | "10 GOTO 20\r\r"
  digit      | "1"
  unreadable | key.smudge
  backspace  | key.backspace
  enter      | "\r"
  tab        | "\t"
  cancel     | key.escape
  previous   | key.up
  following  | key.down
  other_sum  | "{key.sum}{key.right}\r"
  sum        | key.sum
  capitals   | key.toggle_capitals
  correct    | key.correct
  delete     | key.delete
  yes        | "y"
  picker     | key.readings
  pick_next  | "{key.readings}{key.down}\r"
  doubt      | key.next_doubt
  clues      | key.clues
  give_clues | "{key.clues}0-9\tD\r"
  paste      | key.paste("30 A\n40 B")
}

type Steps = List<Step> where it.size <= 40

test "whatever is pressed, nothing is chosen or deleted unasked, and no smudge is verified" (
  steps: Steps,
  is_tiny: Bool,
) {
  set_time_limit(120s)
  var desk = Desk { session: ui.Session.new(if is_tiny { (10, 4) } else { (80, 24) }) }
  for step in steps {
    before = copy desk.app
    _ = desk.press(step.keys)
    lines = desk.app.survey.listing.lines

    may_choose = before.dialog is some(:picker(_)) or step is :pick_next
    for line in lines {
      is_unchanged = before.survey.listing.lines.any(was => {
        was.entry == line.entry and was.earlier == line.earlier
      })

      expect may_choose or line.entry.choice is none or is_unchanged
    }

    may_delete = before.dialog is some(:removal) and step is :yes
    expect lines.size >= before.line_count() - (if may_delete { 1 } else { 0 })
    expect desk.app.survey.count(:verified)
      <= lines.count(line => not line.entry.typed.contains("▒"))
    if desk.app.selected_line() is some(line) {
      expect desk.app.found.value
        == readings.find(desk.app.survey.listing.scheme, line.entry, line.clues)
    }
  }
}

test "the key help has Ctrl-G, and still takes one row" {
  help = screen_after("").lines()[23]
  expect help.contains("^X") and help.contains("^G clues") and help.contains("^Q quit")
}

test "Capitals only starts clear, and the heading says when it's ticked" {
  var desk = Desk {}
  expect desk.press(key.sum).contains("[ ] Spaces count [ ] Capitals only")
  expect desk.press(key.capitals_box).contains("[ ] Spaces count [x] Capitals only")
  expect not desk.press(key.escape).contains("capitals only")
  expect desk.press(key.sum).contains("[ ] Capitals only")
  expect desk.press("{key.capitals_box}\r")
    .contains("by simple sum modulo 256, ignoring spaces, capitals only")
  expect desk.press("{key.sum}{key.right}\r")
    .contains("weighted sum modulo 256, ignoring spaces, capitals")
  expect not desk.press(key.toggle_capitals).contains("capitals only")
}

test "ticking or clearing Capitals only changes no line, clue, choice or status" {
  var desk = Desk {}
  _ = desk.press("10 end\r56\r30 PRINT \"Hi\"\r229\r60 GOS▒B 500\r155\r{key.clues}t-v\r")
  expect desk.press("{key.readings}{key.down}\r").contains("1 verified, 1 deduced, 1 failing")
  before = copy desk.app.survey
  for is_ticked in [true, false] {
    expect desk.press(key.toggle_capitals).contains("capitals only") == is_ticked
    expect desk.app.survey.listing.lines == before.listing.lines
    expect desk.app.survey.statuses == before.statuses
    expect desk.app.survey.warnings == before.warnings
  }
}

test "with Capitals only, small letters become capitals as they're typed" {
  var desk = Desk {}
  expect desk.press("{key.toggle_capitals}10 end").contains("Line   10 END")
  expect desk.press("\r56\r").contains("✓ verified      56 10 END")

  screen = desk.press("{key.toggle_capitals}10 end\r56\r")
  expect screen.contains("✗ failing       56 10 end") and screen.contains("adds up to 152, not 56")
}

test "so do those that are pasted or in quotes, and no other character changes" {
  var desk = Desk {}
  expect desk.press("{key.toggle_capitals}{key.paste(`70 print "height";h`)}\r116\r")
    .contains(`✓ verified     116 70 PRINT "HEIGHT";H`)
  expect desk.press("80 print \"café £5\"\r196\r").contains(`✓ verified     196 80 PRINT "CAFé £5"`)
  expect desk.press("90 rem @az[`\{ßÿı{key.smudge}").contains("Line   90 REM @AZ[`\{ßÿı▒")
}

test "a slip that's typed in small letters has the readings of its capitals" {
  var desk = Desk {}
  expect desk.press("{key.toggle_capitals}20 x=o+o\r161\r").contains("✗ failing      161 20 X=O+O")
  expect desk.app.found.readings == ["20 X=0+O", "20 X=O+0"]
}

test "in a correction, only what's then typed becomes capitals" {
  var desk = Desk {}
  row = `✓ verified     229 30 PRINT "Hi"`
  expect desk.press("30 PRINT \"Hi\"\r229\r{key.toggle_capitals}").contains(row)
  before = copy desk.app.survey.listing
  expect desk.press("{key.correct}\r\r").contains(row) and desk.app.survey.listing == before
  expect desk.press("{key.correct};a\r{key.clear}97\r")
    .contains(`✓ verified      97 30 PRINT "Hi";A`)
  expect desk.press("{key.correct}{key.left.repeat(3)}y{key.paste("a")}")
    .contains(`Line   30 PRINT "HiYA";A`)
}

test "a half-typed line keeps its small letters when the box is ticked" {
  expect screen_after("10 en{key.toggle_capitals}d").contains("Line   10 enD")
}

test "the box doesn't send the keys of a check value or a dialog to the line" {
  var desk = Desk {}
  expect desk.press("{key.toggle_capitals}10 end\r{key.paste("5")}6\r")
    .contains("1 line: 1 verified")
  expect desk.press("{key.delete}y").contains("0 lines") and desk.app.draft.is_empty()
}

// What's pressed with Caps Lock off, and with it on.
table Stroke  | small: Str                      | capital: Str {
  letter      | "a"                             | "A"
  words       | "go to z"                       | "GO TO Z"
  others      | "5-é{key.smudge}"               | "5-é{key.smudge}"
  paste       | key.paste("if é")               | key.paste("IF é")
  paste_line  | key.paste("end\r\n\n")          | key.paste("END\r\n\n")
  paste_lines | key.paste("b\r\n\rc\nd\n")      | key.paste("B\r\n\rC\nD\n")
  paste_break | key.paste("\r")                 | key.paste("\r")
  left        | key.left                        | key.left
  word_left   | key.word_left                   | key.word_left
  backspace   | key.backspace                   | key.backspace
  cut_word    | key.cut_word                    | key.cut_word
  put_back    | key.put_back                    | key.put_back
  undo        | key.undo                        | key.undo
  new_line    | "{key.new_line}{key.alt_enter}" | "{key.new_line}{key.alt_enter}"
  search      | key.save                        | key.save
  search_back | key.readings                    | key.readings
  shift_enter | key.shift_enter                 | key.shift_enter
}

type Strokes = List<Stroke> where it.size <= 20

test "with the box ticked, a line in small letters gives just what its capitals give" (
  strokes: Strokes,
  is_other_ticked: Bool,
) {
  set_time_limit(120s)
  var small = Desk {}, capital = Desk {}
  _ = small.press("{key.toggle_capitals}10 ")
  _ = capital.press("{if is_other_ticked { key.toggle_capitals } else { "" }}10 ")
  for stroke in strokes {
    _ = small.press(stroke.small)
    _ = capital.press(stroke.capital)
    expect small.app.draft.line.before_cursor == capital.app.draft.line.before_cursor
    expect small.app.draft.line.after_cursor == capital.app.draft.line.after_cursor
  }

  _ = small.press("\r56\r")
  _ = capital.press("\r56\r")
  expect small.app.survey.listing.lines == capital.app.survey.listing.lines
  expect small.app.notice == capital.app.notice
}

test "the very first key in a listing that opens with the box ticked gives a capital" {
  var listing = Listing.new()
  listing.scheme.is_capitals_only = true
  var desk = Desk { app: App.new(listing) }
  expect desk.press(each("a", key.paste("a"))).contains("Line   A")
}

test "with Capitals only, a clue is typed or pasted in capitals" {
  var desk = Desk {}
  _ = desk.press("{key.toggle_capitals}60 gos{key.smudge}b 500\r123\r{key.clues}")
  expect desk.press(each("t-v", key.paste("t-v"))).contains("Smudge 1    T-V")
  expect desk.press("\r").contains("Clues: “T-V”") and desk.app.found.readings == ["60 GOSUB 500"]
  expect desk.press("{key.readings}{key.down}\r").contains("~ deduced      123 60 GOSUB 500")
}

test "in an older clue, only what's then typed becomes capitals, and the cursor stays with it" {
  var desk = Desk {}
  _ = desk.press("{faded_line}{key.clues}t-v\tx\r{key.toggle_capitals}{key.clues}\r")
  expect desk.clues() == ["t-v", "x"]
  _ = desk.press("{key.clues}{key.line_start}ab{key.down}{key.left}c{key.paste("d")}e\r")
  expect desk.clues() == ["ABt-v", "CDEx"]
}

test "with the box ticked, the clue dialog still counts readings, refuses and goes back" {
  var desk = Desk {}
  _ = desk.press("{key.toggle_capitals}{faded_line}{key.clues}")
  expect desk.press("38\t0-9").contains("│ 2 readings pass.")
  expect desk.press("é\r").contains("Clue 2 is refused, since é isn't")
  _ = desk.press(key.escape)
  expect desk.app.dialog is none and desk.clues().is_empty()
}

fn Desk.clue_fields(self) -> List<Text> {
  some(:clues(form)) = @app.dialog else panic("the dialog isn't open")
  form.texts()
}

test "with the box ticked, a clue in small letters gives just what its capitals give without it" (
  first: Strokes,
  second: Strokes,
) {
  set_time_limit(120s)
  var small = Desk {}, capital = Desk {}
  _ = small.press("{key.toggle_capitals}{faded_line}{key.clues}")
  _ = capital.press("{faded_line}{key.clues}")
  for strokes in [first, second, first] {
    for stroke in strokes {
      _ = small.press(stroke.small)
      _ = capital.press(stroke.capital)
      expect small.clue_fields() == capital.clue_fields()
    }

    _ = small.press("\t")
    _ = capital.press("\t")
  }
}

test "with Capitals only, the previews, Ctrl-R, the choice and the record are in capitals" {
  var desk = Desk {}
  expect desk.press("10 E▒▒\r56\r").contains("81 readings pass")
  expect desk.press(key.toggle_capitals).contains("47 readings pass")
  expect desk.app.found.readings.all(reading => reading == reading.upper_ascii())

  rows = report.record(desk.app.survey).lines().filter_map(row => row.cut_text("could be:").1)
  expect rows.size == 47
    and rows.all(row => row.cut_text("   (").0 == row.cut_text("   (").0.upper_ascii())
  expect desk.press(key.readings).contains("╭ 47 readings pass")
  expect desk.press("{key.down}\r").contains("~ deduced       56 10 END")
}

test "a choice with a small letter stays when the box is ticked, though it's no longer found" {
  var desk = Desk {}
  row = "~ deduced       88 10 ENd"
  expect desk.press("10 EN▒\r88\r{key.readings}{key.down}\r{key.toggle_capitals}").contains(row)
  expect desk.press(key.readings).contains("0 readings pass")
    and desk.app.dialog is some(:picker(0))
  expect desk.press(key.escape).contains(row)
}

test "an older line with small letters is offered both ways, and neither is chosen" {
  var desk = Desk {}
  _ = desk.press("{each(`5O PRINT "Hello World"`, `50 PRINT "Hello Worl▒"`)}\r50\r")
  expect desk.press(key.toggle_capitals).contains("2 readings pass.")
  expect desk.app.found.readings.sorted() == [`50 PRINT "HELLO WORLD"`, `50 PRINT "Hello World"`]
  expect desk.entry().choice is none
}

test "an older line in small letters isn't searched in capitals" {
  var desk = Desk {}
  expect desk.press("20 x=▒\r70\r10 en▒\r56\r{key.toggle_capitals}")
    .contains("No character fits, so there's probably a slip as well.")
  expect desk.entry().typed == "10 en▒" and desk.app.found.readings.is_empty()
  _ = desk.press(key.down)
  expect desk.app.found.readings == ["20 x=/"]
}

type Columns = Int where 40 <= it <= 90
type Rows = Int where 10 <= it <= 26
type FewSteps = List<Step> where it.size <= 12

fn Desk.expect_fields_and_messages(self, screen: Str) {
  expect screen.contains("│Line ") and screen.contains("│Check ")
  shown = run_together(screen)
  expect shown.contains(run_together(@app.notice))

  // Only the name of a file that's many folders deep may be cut short.
  if @app.save_failure is some(reason) {
    expect screen.contains("Not saved:")
    expect shown.contains(run_together("{reason.last_bytes(45)}. Quitting keeps a copy."))
  }
}

test "any window of 40 by 10 or more shows both fields and every message, unless a dialog is open" (
  columns: Columns,
  rows: Rows,
  is_smallest: Bool,
  folders: u8?,
  steps: FewSteps,
  statements: u8,
) {
  set_time_limit(120s)
  var desk = Desk { session: ui.Session.new(if is_smallest { (40, 10) } else { (columns, rows) }) }
  desk.app.save_failure = folders.map(count => "\"{"old/".repeat(count)}game.json\": no space left")
  for step in steps {
    screen = desk.press(step.keys)
    if desk.app.dialog is none { desk.expect_fields_and_messages(screen) }
  }

  // These close any dialog, and then drop any draft.
  for _ in 0..2 { _ = desk.press(key.escape) }

  typing = desk.press("10 {"A=A:".repeat(statements)}Z")
  expect typing.contains("Z")
  desk.expect_fields_and_messages(typing)
  for keys in ["\r58", key.save, key.quit, "x\r"] {
    screen = desk.press(keys)
    expect screen.contains("│Check  58")
    desk.expect_fields_and_messages(screen)
  }
}

test "the keys work as usual when the listing has no rows, and the Line field has one" {
  var desk = Desk { session: ui.Session.new((40, 10)) }
  desk.app.save_failure = "\"{"old/".repeat(100)}game.json\": no space left"
  screen = desk.press("10 A\r\r20 B\r\r30 C\r\r{key.up}{key.up}{key.down}")
  expect not screen.contains("Listing") and desk.app.selected == 1
  expect desk.press("{key.paste("40 D\n50 E")}\r\r").contains("can't hold a line break")
}

test "the hint for many readings is whole" {
  hint = details_of(screen_after(faded_line)).lines()[1]
  expect hint.contains("44 readings pass.") and hint.contains("Ctrl-R shows them all")
  expect hint.ends_with(".")
}

test "at 80 by 24, nothing that's said of a line is cut off, however many readings it has" {
  set_time_limit(120s)
  var desk = Desk {}
  scheme = Scheme { modulus: each(2, 20, 256, 65_536), is_capitals_only: each(false, true) }
  desk.app.set_scheme(scheme)

  // They're short, so that no preview has to leave anything out.
  line = each("10 END", "20 X=O+O+O+O", "10 EN▒", "10 E▒▒", "60 GOSUB ▒O0", "10 ▒▒▒")
  check = each("", "1", "5▒", "{scheme.value(line.replace("▒", "d").char_list())}")
  for keys in ["{line}\r{check}", "\r", "{key.readings}{key.down}\r", "{key.sum}{key.right}\r"] {
    expect not desk.press(keys).contains("…")
  }

  if line.contains("▒") { expect not desk.press("{key.clues}0-9\r").contains("…") }
}

const only_small_letters = `Only readings with small letters pass, and "Capitals only"`

fn Desk.details_and_record(edit self) -> List<Text> {
  [details_of(@press("")), report.record(@app.survey)]
}

test "a choice with a small letter isn't said not to fit once the box is ticked" {
  var desk = Desk {}
  expect desk.press("50 PRINT \"H▒\"\r231\r{key.readings}{key.down}\r{key.toggle_capitals}")
    .contains(`~ deduced      231 50 PRINT "Hi"`)
  for said in desk.details_and_record() {
    expect said.contains(only_small_letters) and not said.contains("No character fits")
  }
}

test "with the box ticked, it says whether small letters would fit, and still doesn't offer them" {
  var desk = Desk {}
  (keys, expected) = each(
    ("10 EN▒\r88\r", only_small_letters),
    ("60 PRINT \"OK\"\r241\r", only_small_letters),
    ("10 EN▒\r1\r", "No character fits, so there's probably a slip as well."),
  )
  expect desk.press("{key.toggle_capitals}{keys}{key.readings}")
    .contains("no readings to choose from")
  for said in desk.details_and_record() { expect said.contains(expected) }
}

test "whatever the line and its clue, the box is blamed just when it leaves out every reading" {
  set_time_limit(120s)
  var desk = Desk {}
  clear = Scheme { sum: each(Sum.all) }
  scheme = Scheme { ..clear, is_capitals_only: each(false, true) }
  line = each("10 A=1", "10 a=1", "10 A=▒", "10 A=▒+1", "10 ▒▒")
  smudges = line.count("▒")
  clues = List.filled(smudges, clue.Clue(each("", "B", "b")))

  // The page has a capital, a small letter or something that isn't searched for.
  page = line.replace("▒", each("B", "z", "£")).replace("=1", each("=I", "=l")).replace("+1", "+l")
  _ = desk.press("{line}\r{scheme.value(page.char_list())}\r")
  desk.app.set_clues(clues)
  desk.app.set_scheme(clear)
  has_some_if_clear = not desk.app.found.readings.is_empty()
  desk.app.set_scheme(scheme)
  is_box_to_blame = has_some_if_clear and desk.app.found.readings.is_empty()

  var places = desk.details_and_record()
  if smudges > 0 {
    // The dialog searches again after each change to a clue.
    screen = desk.press("{key.clues}?{key.backspace}")
    places.push(screen.cut_text("Smudge 1 of").1 else panic("the dialog isn't open"))
  }

  for said in places {
    expect said.contains(only_small_letters) == is_box_to_blame
    expect not (has_some_if_clear and (said.contains(" fits") or said.contains("Nothing passes")))
  }
}
