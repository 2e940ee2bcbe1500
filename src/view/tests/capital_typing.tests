// Typing lines and clues with "Capitals only" ticked.
import /src/app { App }
import /src/clue { Clue }
import /src/key
import /src/listing { Listing }
import ./desk { Desk, faded_line, screen_after }

// What's pressed with Caps Lock off, and with it on.
table Stroke  | small: Str                      | capital: Str {
  letter      | "a"                             | "A"
  words       | "go to z"                       | "GO TO Z"
  others      | "5-é{key.smudge}"               | "5-é{key.smudge}"
  paste       | key.paste("if é")               | key.paste("IF é")
  paste_line  | key.paste("end\r\n\n")          | key.paste("END\r\n\n")
  paste_lines | key.paste("b\r\n\rc\nd\n")      | key.paste("B\r\n\rC\nD\n")
  paste_break | key.paste("\r")                 | key.paste("\r")
  left        | key.left                        | key.left
  word_left   | key.word_left                   | key.word_left
  backspace   | key.backspace                   | key.backspace
  cut_word    | key.cut_word                    | key.cut_word
  put_back    | key.put_back                    | key.put_back
  undo        | key.undo                        | key.undo
  new_line    | "{key.new_line}{key.alt_enter}" | "{key.new_line}{key.alt_enter}"
  search      | key.save                        | key.save
  search_back | key.readings                    | key.readings
  shift_enter | key.shift_enter                 | key.shift_enter
}

type Strokes = List<Stroke> where it.size <= 20

fn Desk.clue_fields(self) -> List<Text> {
  some(:clues(form)) = @app.dialog else panic("the dialog isn't open")
  form.texts()
}

test "with Capitals only, small letters become capitals as they're typed" {
  var desk = Desk {}
  expect desk.press("{key.toggle_capitals}10 end").contains("Line   10 END")
  expect desk.press("\r56\r").contains("✓ verified      56 10 END")

  screen = desk.press("{key.toggle_capitals}10 end\r56\r")
  expect screen.contains("✗ failing       56 10 end") and screen.contains("adds up to 152, not 56")
}

test "so do those that are pasted or in quotes, and no other character changes" {
  var desk = Desk {}
  expect desk.press("{key.toggle_capitals}{key.paste(`70 print "height";h`)}\r116\r")
    .contains(`✓ verified     116 70 PRINT "HEIGHT";H`)
  expect desk.press("80 print \"café £5\"\r196\r").contains(`✓ verified     196 80 PRINT "CAFé £5"`)
  expect desk.press("90 rem @az[`\{ßÿı{key.smudge}").contains("Line   90 REM @AZ[`\{ßÿı▒")
}

test "a slip that's typed in small letters has the readings of its capitals" {
  var desk = Desk {}
  expect desk.press("{key.toggle_capitals}20 x=o+o\r161\r").contains("✗ failing      161 20 X=O+O")
  expect desk.app.found.readings == ["20 X=0+O", "20 X=O+0"]
}

test "the very first key in a listing that opens with the box ticked gives a capital" {
  var listing = Listing.new()
  listing.scheme.is_capitals_only = true
  var desk = Desk { app: App.new(listing) }
  expect desk.press(each("a", key.paste("a"))).contains("Line   A")
}

test "in a correction, only what's then typed becomes capitals" {
  var desk = Desk {}
  row = `✓ verified     229 30 PRINT "Hi"`
  expect desk.press("30 PRINT \"Hi\"\r229\r{key.toggle_capitals}").contains(row)
  before = copy desk.app.survey.listing
  expect desk.press("{key.correct}\r\r").contains(row) and desk.app.survey.listing == before
  expect desk.press("{key.correct};a\r{key.clear}97\r")
    .contains(`✓ verified      97 30 PRINT "Hi";A`)
  expect desk.press("{key.correct}{key.left.repeat(3)}y{key.paste("a")}")
    .contains(`Line   30 PRINT "HiYA";A`)
}

test "a half-typed line keeps its small letters when the box is ticked" {
  expect screen_after("10 en{key.toggle_capitals}d").contains("Line   10 enD")
}

test "the box doesn't send the keys of a check value or a dialog to the line" {
  var desk = Desk {}
  expect desk.press("{key.toggle_capitals}10 end\r{key.paste("5")}6\r")
    .contains("1 line: 1 verified")
  expect desk.press("{key.delete}y").contains("0 lines") and desk.app.draft.is_empty()
}

test "with the box ticked, a line in small letters gives just what its capitals give" (
  strokes: Strokes,
  is_other_ticked: Bool,
) {
  set_time_limit(120s)
  var small = Desk {}, capital = Desk {}
  _ = small.press("{key.toggle_capitals}10 ")
  _ = capital.press("{if is_other_ticked { key.toggle_capitals } else { "" }}10 ")
  for stroke in strokes {
    _ = small.press(stroke.small)
    _ = capital.press(stroke.capital)
    expect small.app.draft.line.before_cursor == capital.app.draft.line.before_cursor
    expect small.app.draft.line.after_cursor == capital.app.draft.line.after_cursor
  }

  _ = small.press("\r56\r")
  _ = capital.press("\r56\r")
  expect small.app.survey.listing.lines == capital.app.survey.listing.lines
  expect small.app.notice == capital.app.notice
}

test "with Capitals only, a clue is typed or pasted in capitals" {
  var desk = Desk {}
  _ = desk.press("{key.toggle_capitals}60 gos{key.smudge}b 500\r123\r{key.clues}")
  expect desk.press(each("t-v", key.paste("t-v"))).contains("Smudge 1    T-V")
  expect desk.press("\r").contains("Clues: “T-V”") and desk.app.found.readings == ["60 GOSUB 500"]
  expect desk.press("{key.readings}{key.down}\r").contains("~ deduced      123 60 GOSUB 500")
}

test "in an older clue, only what's then typed becomes capitals, and the cursor stays with it" {
  var desk = Desk {}
  _ = desk.press("{faded_line}{key.clues}t-v\tx\r{key.toggle_capitals}{key.clues}\r")
  expect desk.clues() == ["t-v", "x"]
  _ = desk.press("{key.clues}{key.line_start}ab{key.down}{key.left}c{key.paste("d")}e\r")
  expect desk.clues() == ["ABt-v", "CDEx"]
}

test "with the box ticked, the clue dialog still counts readings, refuses and goes back" {
  var desk = Desk {}
  _ = desk.press("{key.toggle_capitals}{faded_line}{key.clues}")
  expect desk.press("38\t0-9").contains("│ 2 readings pass.")
  expect desk.press("é\r").contains("Clue 2 is refused, since é isn't")
  _ = desk.press(key.escape)
  expect desk.app.dialog is none and desk.clues().is_empty()
}

test "with the box ticked, a clue in small letters gives just what its capitals give without it" (
  first: Strokes,
  second: Strokes,
) {
  set_time_limit(120s)
  var small = Desk {}, capital = Desk {}
  _ = small.press("{key.toggle_capitals}{faded_line}{key.clues}")
  _ = capital.press("{faded_line}{key.clues}")
  for strokes in [first, second, first] {
    for stroke in strokes {
      _ = small.press(stroke.small)
      _ = capital.press(stroke.capital)
      expect small.clue_fields() == capital.clue_fields()
    }

    _ = small.press("\t")
    _ = capital.press("\t")
  }
}
