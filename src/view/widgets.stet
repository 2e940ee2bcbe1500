// The styles and small pieces that several parts of the screen share.
import extra/term_ui as ui
import extra/tui { Run, Style }
import /src/entry { Status, text_of }
import /src/wording
import ./excerpt

pub const muted = Style { dim: true }
pub const alarm = Style { color: :red, bold: true }
pub const warning_style = Style { color: :magenta }
const changed_style = Style { color: :cyan, bold: true, underline: true }

// The columns for a change that's put in words, beside its reading.
pub const description_width = 19

pub table status_style(status: Status) -> Style {
  :verified   => Style { color: :green }
  :deduced    => Style { color: :cyan }
  :failing    => Style { color: :red, bold: true }
  :unreadable => Style { color: :yellow, bold: true }
  :unchecked  => Style { dim: true }
}

// A reading, with the characters that differ from what was typed picked out.
pub fn marked_up(typed: Str, reading: Str) -> List<Run> {
  chars = reading.char_list()
  var runs = List<Run>()
  add_runs(edit runs, chars, 0, chars.size, wording.differences(typed, reading))
  runs
}

// A run for each piece, with the characters at `marked` picked out.
pub fn excerpt_runs(chars: [Char], pieces: [excerpt.Piece], marked: [Size]) -> List<Run> {
  var runs = List<Run>()
  runs.reserve(pieces.size)
  for piece in pieces {
    match piece {
      :character(at) => add_runs(edit runs, chars, at, at + 1, marked)
      :gap => runs.push(Run { text: "…", style: muted })
    }
  }

  runs
}

// Adds the characters in `start..end`, and picks out those at `marked`, which are in order. The
// rest share runs, since a listing with a run for each character is much slower to draw.
fn add_runs(edit runs: List<Run>, chars: [Char], start: Size, end: Size, marked: [Size]) {
  var plain_start = start
  for at in marked {
    if at < start or at >= end { continue }
    if plain_start < at { runs.push(Run { text: text_of(chars[plain_start..at]) }) }
    runs.push(Run { text: "{chars[at]}", style: changed_style })
    plain_start = at + 1
  }

  if plain_start < end { runs.push(Run { text: text_of(chars[plain_start..end]) }) }
}

// Shows what `wording.slip_note` has to say, if anything.
pub fn slip_warning(note: Str?) {
  if note is some(text) { ui.text(text, style: warning_style) }
}

pub fn key_help(keys: [(Str, Str)]) {
  ui.styled_text(keys.flat_map(((key, action)) => [
    Run { text: " {key}", style: Style { bold: true } },
    Run { text: " {action} ", style: muted },
  ]))
}
