// The rows below the listing, which say more of the selected line.
import extra/term_ui as ui
import /src/app { App }
import /src/checksum { Scheme }
import /src/clue
import /src/listing { Line }
import /src/readings { Found }
import /src/wording
import ./excerpt
import ./widgets { description_width, excerpt_runs, muted, slip_warning, status_style }

const previewed_readings = 3
const max_clue_rows = 3

// The selected line's verdict and its first few readings. They don't open in a dialog by
// themselves, since that would swallow the next line from a typist who's looking at the page.
pub fn show(app: App) {
  line = app.selected_line() else return ui.column(height: :fixed(2 + previewed_readings), () => {})
  scheme = app.survey.listing.scheme
  status = app.survey.statuses[app.selected]
  ui.column(padding: (1, 0), () => {
    ui.label("This line {line.entry.verdict(scheme)}.", style: status_style(status))
    if not line.clues.is_empty() {
      ui.column(
        height: :at_most(max_clue_rows),
        () => ui.text("Clues: {clue.describe(line.clues)}"),
      )
    }

    // The box keeps its height whatever it holds, so the listing doesn't move when a choice is
    // made.
    note = wording.slip_note(line.entry.typed, app.found.readings)
    ui.column(height: :fixed(previewed_readings + if note is none { 1 } else { 2 }), () => {
      if not line.entry.is_settled(scheme, app.found.readings) {
        preview_readings(scheme, line, app.found.value, note)
      } else if line.entry.choice is some(choice) {
        among = (choice.rivals.size + 1).with_noun("reading", "readings")
        ui.label("You chose this from {among}. Ctrl-R changes it.", style: muted)
        slip_warning(wording.slip_note(line.entry.typed, [choice.reading]))
        previews(line.entry.typed, [choice.reading])
      }
    })
  })
}

fn preview_readings(scheme: Scheme, line: Line, found: Found, note: Str?) {
  offered = found.readings
  hint = if offered.size > previewed_readings {
    " These are the first {previewed_readings}. Ctrl-R shows them all."
  } else if offered.size > 0 {
    " Ctrl-R lets you choose."
  } else if line.entry.choice is not none {
    " Ctrl-R takes your choice back."
  } else {
    ""
  }

  outcome = wording.outcome(scheme, line.entry, line.clues, found) + hint
  if offered.is_empty() { return ui.text(outcome) }
  ui.label(outcome)
  slip_warning(note)
  previews(line.entry.typed, offered.first_items(previewed_readings))
}

// They all show the same parts of the line, so that they can be compared.
fn previews(typed: Str, shown: [Text]) {
  places = wording.telling_places(typed, shown)
  for reading in shown {
    ui.row(gap: 1, () => {
      for change in wording.describe(typed, reading) {
        ui.label(change, width: :fixed(description_width))
      }

      ui.with_size(height: :fixed(1), (columns, _) => {
        chars = reading.char_list()
        pieces = excerpt.around(chars, places, columns)
        ui.styled_text(
          excerpt_runs(chars, pieces, wording.differences(typed, reading)),
          wraps: false,
        )
      })
    })
  }
}
