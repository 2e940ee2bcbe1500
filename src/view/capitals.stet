// Typing in capitals. The inputs can't change what's typed, and changing their text afterward would
// move the cursor and spoil undo. So these functions take the event, and give the editor capitals.
import extra/term_ui as ui
import extra/tui { Editor }

const line_breaks = ascii_set("\r\n")

// Returns whether it took the event, which it does only if that types or pastes text.
pub fn type_into(edit editor: Editor, event: tui.Event) -> Bool {
  match event {
    :key(:char(char), :plain) => editor.handle_event(:key(:char(char.upper_ascii()), :plain))
    :paste(text) => editor.handle_event(:paste(as_pasted(text).upper_ascii()))
    else => false
  }
}

// As in an input, a paste of one line loses the breaks at its end.
fn as_pasted(text: Str) -> Str {
  end = text.find_in(line_breaks) else return text
  if text.skip(end, line_breaks) == text.size { text[..end] } else { text }
}

// Stands in for a `ui.text_input`, which keeps its editor to itself. Returns true at Enter.
pub fn text_input(name: Str, edit editor: Editor, placeholder: Str) -> Bool {
  if ui.has_focus(name) {
    ui.intercept_keys(event => match event {
      // A `command_input` would search its history, or start another line.
      :key(:char('r' | 's' | 'j'), :ctrl) => true
      :key(:enter, mods) => mods is not :plain
      :paste(text) => type_into(edit editor, :paste(on_one_line(text)))
      else => type_into(edit editor, event)
    })
  }

  ui.command_input(name, edit editor, placeholder: placeholder, max_rows: 1)
}

// As in a `ui.text_input`, line breaks become spaces, and any at the end are dropped.
fn on_one_line(text: Str) -> Text {
  var rows = text.replace("\r\n", "\n").split_in(line_breaks).map(row => copy row)
  while rows.last() == "" { _ = rows.pop() }

  rows.join(" ")
}
