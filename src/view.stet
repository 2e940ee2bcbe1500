// What the screen shows, and what each key does.
import extra/term_ui as ui
import extra/tui { Run, Style }
import ./app { App, Draft }
import ./entry { Entry, Status }

const muted = Style { dim: true }
const alarm = Style { color: :red, bold: true }

table status_style(status: Status) -> Style {
  :verified   => Style { color: :green }
  :failing    => Style { color: :red, bold: true }
  :unreadable => Style { color: :yellow, bold: true }
  :unchecked  => Style { dim: true }
}

// This runs again after every key, so the state changes only inside a handler.
pub fn show(edit app: App) {
  ui.intercept_keys(event => {
    app.notice.clear()
    take_shortcut(edit app, event)
  })

  ui.label(" {app.survey.tally()}", style: Style { bold: true })
  listing_panel(edit app)
  draft_panel(edit app)
  footer(app)
}

// Shortcuts come before the inputs' own keys, some of which they replace.
fn take_shortcut(edit app: App, event: tui.Event) -> Bool {
  match event {
    :key(:char('x'), :ctrl) => type_smudge(edit app)
    :key(:char('q'), :ctrl) => quit(edit app)
    :key(:escape, :plain) => {
      app.draft = Draft {}
      ui.focus("line")
    }
    else => return false
  }

  true
}

fn type_smudge(edit app: App) {
  edit editor = if ui.has_focus("check") { app.draft.check } else { app.draft.line }
  _ = editor.handle_event(:key(:char(entry.smudge), :plain))
}

fn quit(edit app: App) {
  if app.draft.is_empty() { return ui.quit() }
  app.notice = "Enter this line, or drop it with Esc, before you quit."
}

fn listing_panel(edit app: App) {
  scheme = app.survey.listing.scheme
  ui.panel("Listing, by {scheme.sum.title}", height: :fill, () => {
    if app.line_count() == 0 {
      return ui.text(
        "Type a line with its number, Enter, its check value, and Enter again.",
        style: muted,
      )
    }

    selected = ui.list("lines", app.line_count(), app.selected, takes_focus: false, at => {
      line_row(app.survey.listing.lines[at].entry, app.survey.statuses[at])
    })

    app.select(selected)
  })
}

fn line_row(entry: Entry, status: Status) {
  ui.row(gap: 1, () => {
    ui.label("{status.mark} {status.title}", style: status_style(status), width: :fixed(12))
    ui.label(entry.check, align: :right, width: :fixed(5))
    ui.styled_text([Run { text: entry.typed }], width: :fill)
  })
}

fn draft_panel(edit app: App) {
  ui.panel("New line", () => {
    ui.row(() => {
      ui.label("Line", width: :fixed(7))
      if ui.command_input("line", edit app.draft.line, max_rows: 4) and not app.draft.is_empty() {
        ui.focus("check")
      }
    })

    ui.row(() => {
      ui.label("Check", width: :fixed(7))
      if ui.command_input("check", edit app.draft.check, width: :fixed(8), max_rows: 1) {
        enter_draft(edit app)
      }

      live_verdict(app)
    })
  })
}

fn enter_draft(edit app: App) {
  app.enter_draft() catch refusal {
    app.notice = refusal.message
    if refusal is :bad_check { return }
  }

  ui.focus("line")
}

// A draft that isn't a line yet has no verdict. Enter says what's wrong with it.
fn live_verdict(app: App) {
  entry = app.draft.entry() catch _ { return }
  scheme = app.survey.listing.scheme
  status = entry.status(scheme)
  ui.label("{status.mark} {entry.verdict(scheme)}", style: status_style(status))
}

fn footer(app: App) {
  if not app.notice.is_empty() { ui.text(app.notice, style: alarm) }
  key_help([("^X", "unreadable {entry.smudge}"), ("Esc", "drop draft"), ("^Q", "quit")])
}

fn key_help(keys: [(Str, Str)]) {
  ui.styled_text(keys.flat_map(((key, action)) => [
    Run { text: " {key}", style: Style { bold: true } },
    Run { text: " {action} ", style: muted },
  ]))
}
