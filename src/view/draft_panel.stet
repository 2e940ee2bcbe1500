// The two fields in which a line and its check value are typed.
import extra/term_ui as ui
import /src/app { App, Draft }
import ./widgets { status_style }

const max_line_rows = 4
const check_rows = 1
const field_name_width = 7

// The border takes a row above and below, and a column on each side.
const border_size = 2

// With one row for the Line field.
pub const min_rows = border_size + 1 + check_rows

// How many rows `show` takes, in a window of this many columns.
pub fn height(draft: Draft, columns: Size, room: Int) -> Size {
  line_width = max(columns - border_size - field_name_width, 1)
  (line_rows, _) = draft.line.visible_rows(line_width, line_row_limit(room))
  border_size + line_rows.size + check_rows
}

fn line_row_limit(room: Int) -> Size { (room - border_size - check_rows).clamp(1, max_line_rows) }

// A long line wraps, as far as `room`, the number of rows for the whole panel, allows.
pub fn show(edit app: App, room: Int) {
  ui.panel(if app.draft.replaces is none { "New line" } else { "Correction" }, () => {
    ui.row(() => {
      ui.label("Line", width: :fixed(field_name_width))
      if ui.command_input("line", edit app.draft.line, max_rows: line_row_limit(room))
          and not app.draft.is_empty() {
        ui.focus("check")
      }
    })

    ui.row(() => {
      ui.label("Check", width: :fixed(field_name_width))
      if ui.command_input("check", edit app.draft.check, width: :fixed(8), max_rows: check_rows) {
        submit(edit app)
      }

      live_verdict(app)
    })
  })
}

// Enters the draft, and leaves the cursor in the field that's to be typed in next.
fn submit(edit app: App) {
  app.enter_draft() catch refusal {
    app.notice = refusal.message
    if refusal is :bad_check { return }
  }

  ui.focus("line")
}

// A draft that isn't a line yet has no verdict. Enter says what's wrong with it.
fn live_verdict(app: App) {
  entry = app.draft.entry() catch _ { return }
  scheme = app.survey.listing.scheme
  status = entry.status(scheme)
  ui.label("{status.mark} {entry.verdict(scheme)}", style: status_style(status))
}
