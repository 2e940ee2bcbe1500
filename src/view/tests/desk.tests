// What the tests in this folder share. Each other file has the tests of one subject.
import extra/term_ui as ui
import /src/app { App }
import /src/checksum { Scheme }
import /src/entry { Entry }
import /src/listing { Listing }
import /src/view

// The editor on a screen of 80 by 24, with no terminal.
pub data Desk { app: App = App.new(Listing.new()), session: ui.Session = ui.Session.new((80, 24)) }

// Types the keys, and returns what's then on the screen.
pub fn Desk.press(edit self, keys: Str) -> Text {
  @session.send_keys(keys)
  frame = @session.render((edit provider) => with ui.View = edit provider { view.show(edit @app) })
  frame.text()
}

pub fn Desk.entry(self) -> Entry { (@app.selected_line() else panic("there's no line")).entry }

pub fn Desk.clues(self) -> List<Text> {
  (@app.selected_line() else panic("there's no line")).clues.map(clue => "{clue}")
}

pub fn screen_after(keys: Str) -> Text {
  var desk = Desk {}
  desk.press(keys)
}

// The rows between the listing and the draft.
pub fn details_of(screen: Str) -> Text {
  below = screen.cut_text("This line").1 else panic("no line is selected")
  below.cut_text("New line").0
}

// For finding a message in a screen, wherever its rows break.
pub fn run_together(text: Str) -> Text { text.words().list().join("") }

pub fn check_of(page: Str) -> Int { Scheme {}.value(page.char_list()) }

// The keys that enter a line with two smudges and 44 readings.
pub const faded_line = "900 DATA 1▒▒\r79\r"
