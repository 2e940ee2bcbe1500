// What the screen shows, and what each key does.
import extra/term_ui as ui
import extra/tui { Run, Style }
import ./app { App, Draft }
import ./entry { Entry, Status }

const muted = Style { dim: true }
const alarm = Style { color: :red, bold: true }

table status_style(status: Status) -> Style {
  :verified   => Style { color: :green }
  :failing    => Style { color: :red, bold: true }
  :unreadable => Style { color: :yellow, bold: true }
  :unchecked  => Style { dim: true }
}

// This runs again after every key, so the state changes only inside a handler.
pub fn show(edit app: App) {
  ui.intercept_keys(event => {
    app.notice.clear()
    app.dialog is none and take_shortcut(edit app, event)
  })

  ui.label(" {app.survey.tally()}", style: Style { bold: true })
  listing_panel(edit app)
  draft_panel(edit app)
  footer(app)
  if app.dialog is some(dialog) {
    match dialog {
      :removal => removal_dialog(edit app)
    }
  }
}

// Shortcuts come before the inputs' own keys, some of which they replace.
fn take_shortcut(edit app: App, event: tui.Event) -> Bool {
  match event {
    :key(:char('x'), :ctrl) => type_smudge(edit app)
    :key(:char('e'), :ctrl) => {
      app.start_correction()
      ui.focus("line")
    }
    :key(:char('d'), :ctrl) => app.ask_to_remove()
    :key(:char('q'), :ctrl) => if app.is_between_lines() { ui.quit() }
    :key(:escape, :plain) => {
      app.draft = Draft {}
      ui.focus("line")
    }
    else => return false
  }

  true
}

fn type_smudge(edit app: App) {
  edit editor = if ui.has_focus("check") { app.draft.check } else { app.draft.line }
  _ = editor.handle_event(:key(:char(entry.smudge), :plain))
}

fn listing_panel(edit app: App) {
  scheme = app.survey.listing.scheme
  ui.panel("Listing, by {scheme.sum.title}", height: :fill, () => {
    if app.line_count() == 0 {
      return ui.text(
        "Type a line with its number, Enter, its check value, and Enter again.",
        style: muted,
      )
    }

    selected = ui.list("lines", app.line_count(), app.selected, takes_focus: false, at => {
      line_row(app.survey.listing.lines[at].entry, app.survey.statuses[at])
    })

    app.select(selected)
  })
}

fn line_row(entry: Entry, status: Status) {
  ui.row(gap: 1, () => {
    ui.label("{status.mark} {status.title}", style: status_style(status), width: :fixed(12))
    ui.label(entry.check, align: :right, width: :fixed(5))
    ui.styled_text([Run { text: entry.typed }], width: :fill)
  })
}

fn draft_panel(edit app: App) {
  ui.panel(if app.draft.replaces is none { "New line" } else { "Correction" }, () => {
    ui.row(() => {
      ui.label("Line", width: :fixed(7))
      if ui.command_input("line", edit app.draft.line, max_rows: 4) and not app.draft.is_empty() {
        ui.focus("check")
      }
    })

    ui.row(() => {
      ui.label("Check", width: :fixed(7))
      if ui.command_input("check", edit app.draft.check, width: :fixed(8), max_rows: 1) {
        enter_draft(edit app)
      }

      live_verdict(app)
    })
  })
}

fn enter_draft(edit app: App) {
  app.enter_draft() catch refusal {
    app.notice = refusal.message
    if refusal is :bad_check { return }
  }

  ui.focus("line")
}

// A draft that isn't a line yet has no verdict. Enter says what's wrong with it.
fn live_verdict(app: App) {
  entry = app.draft.entry() catch _ { return }
  scheme = app.survey.listing.scheme
  status = entry.status(scheme)
  ui.label("{status.mark} {entry.verdict(scheme)}", style: status_style(status))
}

fn removal_dialog(edit app: App) {
  line = copy app.selected_line() else panic("the dialog opens only for a line")
  ui.dialog("removal", "Delete this line and its record?", width: :percent(80), gap: 1, () => {
    ui.text(line.entry.typed)
    key_help([("Y", "delete"), ("Esc", "keep")])
    if ui.is_pressed(:char('y')) or ui.is_pressed(:char('Y')) { app.remove_selected() }
    if ui.is_pressed(:escape) { app.dialog = none }
  })
}

fn footer(app: App) {
  if not app.notice.is_empty() { ui.text(app.notice, style: alarm) }
  key_help([
    ("^X", "unreadable {entry.smudge}"),
    ("Esc", "drop draft"),
    ("^E", "edit"),
    ("^D", "delete"),
    ("^Q", "quit"),
  ])
}

fn key_help(keys: [(Str, Str)]) {
  ui.styled_text(keys.flat_map(((key, action)) => [
    Run { text: " {key}", style: Style { bold: true } },
    Run { text: " {action} ", style: muted },
  ]))
}
