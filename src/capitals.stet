// Typing in capitals. The inputs can't change what's typed, and changing their text afterward would
// move the cursor and spoil undo. So these functions take the event, and give the editor capitals.
import extra/tui { Editor }

const line_breaks = ascii_set("\r\n")

// Returns whether it took the event, which it does only if that types or pastes text.
pub fn type_into(edit editor: Editor, event: tui.Event) -> Bool {
  match event {
    :key(:char(char), :plain) => editor.handle_event(:key(:char(char.upper_ascii()), :plain))
    :paste(text) => editor.handle_event(:paste(as_pasted(text).upper_ascii()))
    else => false
  }
}

// As in an input, a paste of one line loses the breaks at its end.
fn as_pasted(text: Str) -> Str {
  end = text.find_in(line_breaks) else return text
  if text.skip(end, line_breaks) == text.size { text[..end] } else { text }
}
