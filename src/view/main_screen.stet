// The screen behind the dialogs, and how its rows are shared out.
import extra/term_ui as ui
import extra/tui { Run, Style }
import /src/app { App }
import /src/entry { Entry, LineNumber, Status }
import /src/survey { Warning }
import ./details
import ./draft_panel
import ./widgets { alarm, key_help, marked_up, muted, status_style, warning_style }

const tally_rows = 1

// Rows go first to the messages, which leave at least one for the Line field, then to the rest of
// that field, and then to the key help. The listing and the details have whatever is left. The rows
// are counted here, since a column that's too short would shrink everything in it.
pub fn show(edit app: App, columns: Size, rows: Size) {
  var room = rows - tally_rows - row_count(app.notice, columns)
  failure =
    app.save_failure.map(reason => not_saved(reason, columns, room - draft_panel.min_rows)) else ""
  room -= row_count(failure, columns)
  help_rows = max(room - draft_panel.height(app.draft, columns, room), 0)

  ui.label(" {app.survey.tally()}", style: Style { bold: true })

  // Unlike a column, a `with_size` asks for no rows for what it holds. So this gets only those that
  // are left over, and can't squeeze the fields or the messages in a short window.
  ui.with_size((_, _) => {
    listing_panel(edit app)
    missing_lines(app.survey.missing)
    details.show(app)
  })

  draft_panel.show(edit app, room)
  for message in [failure, app.notice] {
    if not message.is_empty() { ui.text(message, style: alarm) }
  }

  ui.column(height: :at_most(help_rows), footer)
}

fn row_count(text: Str, columns: Size) -> Size {
  if text.is_empty() { 0 } else { tui.wrap([Run { text }], columns).size }
}

// The reason can begin with a path of any length, so its start is left out if there's no room.
fn not_saved(reason: Str, columns: Size, max_rows: Int) -> Text {
  advice = "Quitting keeps a copy."
  var message = "Not saved: {reason}. {advice}", kept = min(reason.size, columns * max_rows)
  while kept > 0 and row_count(message, columns) > max_rows {
    kept -= 1
    message = "Not saved: …{reason.last_bytes(kept)}. {advice}"
  }

  message
}

fn listing_panel(edit app: App) {
  scheme = app.survey.listing.scheme
  ui.panel("Listing, by {scheme.describe()}", height: :fill, () => {
    if app.line_count() == 0 {
      return ui.text(
        "Type a line with its number, Enter, its check value, and Enter again.",
        style: muted,
      )
    }

    selected = ui.list("lines", app.line_count(), app.selected, takes_focus: false, at => {
      line_row(app.survey.listing.lines[at].entry, app.survey.statuses[at], app.survey.warnings[at])
    })

    if selected != app.selected { app.select(selected) }
  })
}

fn line_row(entry: Entry, status: Status, warnings: [Warning]) {
  ui.row(gap: 1, () => {
    ui.label("{status.mark} {status.title}", style: status_style(status), width: :fixed(12))
    ui.label(entry.check, align: :right, width: :fixed(5))
    ui.column(width: :fill, () => {
      ui.styled_text(marked_up(entry.typed, entry.text()))
      if not warnings.is_empty() {
        ui.text("! {warnings.map(warning => warning.message()).join(", ")}", style: warning_style)
      }
    })
  })
}

fn missing_lines(missing: [LineNumber]) {
  if missing.is_empty() { return }
  numbers = missing.map(number => number.digits).join(", ")
  ui.label(
    " Jumps to {missing.size.with_noun("line", "lines")} not yet entered: {numbers}",
    style: warning_style,
  )
}

fn footer() {
  key_help([
    ("^X", "smudge"),
    ("^G", "clues"),
    ("^R", "readings"),
    ("^E", "edit"),
    ("^D", "delete"),
    ("^N", "doubt"),
    ("^T", "sum"),
    ("^Q", "quit"),
  ])
}
