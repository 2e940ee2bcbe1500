// What a terminal sends for each key that the tests press. Enter and Tab are written \r and \t.

// The editor's shortcuts.
pub const smudge = "\x18"      // Ctrl-X
pub const clues = "\x07"       // Ctrl-G
pub const readings = "\x12"    // Ctrl-R
pub const correct = "\x05"     // Ctrl-E
pub const delete = "\x04"      // Ctrl-D
pub const next_doubt = "\x0e"  // Ctrl-N
pub const sum = "\x14"         // Ctrl-T
pub const save = "\x13"        // Ctrl-S
pub const quit = "\x11"        // Ctrl-Q
pub const interrupt = "\x03"   // Ctrl-C

// The keys for editing a field.
pub const line_start = "\x01"  // Ctrl-A
pub const word_left = "\x1bb"  // Alt-B
pub const clear = "\x15"       // Ctrl-U
pub const cut_word = "\x17"    // Ctrl-W
pub const put_back = "\x19"    // Ctrl-Y
pub const undo = "\x1f"        // Ctrl-_
pub const new_line = "\n"      // Ctrl-J

pub const escape = "\x1b"
pub const backspace = "\x7f"
pub const up = "\x1b[A"
pub const down = "\x1b[B"
pub const right = "\x1b[C"
pub const left = "\x1b[D"
pub const home = "\x1b[H"
pub const page_down = "\x1b[6~"
pub const alt_enter = "\x1b\r"
pub const shift_enter = "\x1b[13;2u"

// In the sum's dialog, these go to the box for "Capitals only", and tick it or clear it.
pub const capitals_box = "\t\t\t "

// These open that dialog, do that, and accept it.
pub const toggle_capitals = "{sum}{capitals_box}\r"

pub fn paste(text: Str) -> Text { "\x1b[200~{text}\x1b[201~" }
