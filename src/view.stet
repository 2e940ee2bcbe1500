// What the screen shows, and what each key does.
import extra/term_ui as ui
import extra/tui { Editor, Run, Style }
import ./app { App, ClueForm, Draft, SchemeForm }
import ./entry { Entry, LineNumber, Status, smudge_places }
import ./listing { Line }
import ./readings { Found }
import ./survey { Warning }
import ./view/capitals
import ./view/clue_dialog
import ./view/details
import ./view/picker_dialog
import ./view/removal_dialog
import ./view/scheme_dialog
import ./view/widgets {
  alarm, description_width, excerpt_runs, key_help, marked_up, muted, slip_warning, status_style,
  warning_style,
}
import ./wording

const max_line_rows = 4

// The tally, the draft's two borders and the Check field.
const fixed_rows = 4

// A field's name, and with it the draft's two borders.
const field_name_width = 7
const beside_line = field_name_width + 2

// This runs again after every key, so the state changes only inside a handler.
pub fn show(edit app: App) {
  // A reading is chosen only by Enter, from the row that the cursor is on, and a line deleted by Y.
  claim before App.pick(_, row) {
    (last ui.is_pressed(key, _, _) returned true and key is :enter)
      and (last ui.list returned cursor and cursor == row)
  }

  claim before App.remove_selected(_) {
    last ui.is_pressed(key, _, _) returned true and key is :char('y' | 'Y')
  }

  // No key goes around the app's commands by starting it afresh.
  claim App.new never called

  ui.intercept_keys(event => {
    app.notice.clear()
    app.dialog is none and (take_shortcut(edit app, event) or type_capitals(edit app, event))
  })

  ui.with_size((columns, rows) => main_screen(edit app, columns, rows))
  if app.dialog is some(dialog) {
    match dialog {
      :scheme(form) => scheme_dialog.show(edit app, form)
      :removal => removal_dialog.show(edit app)
      :clues(form) => clue_dialog.show(edit app, form)
      :picker(row) => picker_dialog.show(edit app, row)
    }
  }
}

// Rows go first to the messages, which leave at least one for the Line field, then to the rest of
// that field, and then to the key help. The listing and the details have whatever is left. The rows
// are counted here, since a column that's too short would shrink everything in it.
fn main_screen(edit app: App, columns: Size, rows: Size) {
  var room = rows - fixed_rows - row_count(app.notice, columns)
  failure = app.save_failure.map(reason => not_saved(reason, columns, room - 1)) else ""
  room -= row_count(failure, columns)
  line_rows = room.clamp(1, max_line_rows)
  room -= app.draft.line.visible_rows(max(columns - beside_line, 1), line_rows).0.size

  ui.label(" {app.survey.tally()}", style: Style { bold: true })
  ui.with_size((_, _) => {
    listing_panel(edit app)
    missing_lines(app.survey.missing)
    details.show(app)
  })

  draft_panel(edit app, line_rows)
  for message in [failure, app.notice] {
    if not message.is_empty() { ui.text(message, style: alarm) }
  }

  ui.column(height: :at_most(max(room, 0)), footer)
}

fn row_count(text: Str, columns: Size) -> Size {
  if text.is_empty() { 0 } else { tui.wrap([Run { text }], columns).size }
}

// The reason can begin with a path of any length, so its start is left out if there's no room.
fn not_saved(reason: Str, columns: Size, max_rows: Int) -> Text {
  advice = "Quitting keeps a copy."
  var message = "Not saved: {reason}. {advice}", kept = min(reason.size, columns * max_rows)
  while kept > 0 and row_count(message, columns) > max_rows {
    kept -= 1
    message = "Not saved: …{reason.last_bytes(kept)}. {advice}"
  }

  message
}

// Shortcuts come before the inputs' own keys, some of which they replace.
fn take_shortcut(edit app: App, event: tui.Event) -> Bool {
  match event {
    :key(:char('x'), :ctrl) => type_smudge(edit app)
    :key(:char('e'), :ctrl) => if app.is_between_lines() {
      app.start_correction()
      ui.focus("line")
    }
    :key(:char('r'), :ctrl) => app.open_picker()
    :key(:char('g'), :ctrl) => app.ask_for_clues()
    :key(:char('t'), :ctrl) => app.ask_for_scheme()
    :key(:char('n'), :ctrl) => app.select_next_doubt()
    :key(:char('d'), :ctrl) => app.ask_to_remove()
    :key(:char('q'), :ctrl) => if app.is_between_lines() { ui.quit() }
    // An input would start to search its history, and swallow what's typed next.
    :key(:char('s'), :ctrl) =>
      app.notice = "There's no key to save. Each change is saved by itself."
    :key(:escape, :plain) => {
      app.draft = Draft {}
      ui.focus("line")
    }
    else => return false
  }

  true
}

fn type_smudge(edit app: App) {
  edit editor = if ui.has_focus("check") { app.draft.check } else { app.draft.line }
  _ = editor.handle_event(:key(:char(entry.smudge), :plain))
}

fn type_capitals(edit app: App, event: tui.Event) -> Bool {
  app.survey.listing.scheme.is_capitals_only
    and ui.has_focus("line")
    and capitals.type_into(edit app.draft.line, event)
}

fn listing_panel(edit app: App) {
  scheme = app.survey.listing.scheme
  ui.panel("Listing, by {scheme.describe()}", height: :fill, () => {
    if app.line_count() == 0 {
      return ui.text(
        "Type a line with its number, Enter, its check value, and Enter again.",
        style: muted,
      )
    }

    selected = ui.list("lines", app.line_count(), app.selected, takes_focus: false, at => {
      line_row(app.survey.listing.lines[at].entry, app.survey.statuses[at], app.survey.warnings[at])
    })

    if selected != app.selected { app.select(selected) }
  })
}

fn line_row(entry: Entry, status: Status, warnings: [Warning]) {
  ui.row(gap: 1, () => {
    ui.label("{status.mark} {status.title}", style: status_style(status), width: :fixed(12))
    ui.label(entry.check, align: :right, width: :fixed(5))
    ui.column(width: :fill, () => {
      ui.styled_text(marked_up(entry.typed, entry.text()))
      if not warnings.is_empty() {
        ui.text("! {warnings.map(warning => warning.message()).join(", ")}", style: warning_style)
      }
    })
  })
}

fn missing_lines(missing: [LineNumber]) {
  if missing.is_empty() { return }
  numbers = missing.map(number => number.digits).join(", ")
  ui.label(
    " Jumps to {missing.size.with_noun("line", "lines")} not yet entered: {numbers}",
    style: warning_style,
  )
}

fn draft_panel(edit app: App, line_rows: Size) {
  ui.panel(if app.draft.replaces is none { "New line" } else { "Correction" }, () => {
    ui.row(() => {
      ui.label("Line", width: :fixed(field_name_width))
      if ui.command_input("line", edit app.draft.line, max_rows: line_rows)
          and not app.draft.is_empty() {
        ui.focus("check")
      }
    })

    ui.row(() => {
      ui.label("Check", width: :fixed(field_name_width))
      if ui.command_input("check", edit app.draft.check, width: :fixed(8), max_rows: 1) {
        enter_draft(edit app)
      }

      live_verdict(app)
    })
  })
}

fn enter_draft(edit app: App) {
  app.enter_draft() catch refusal {
    app.notice = refusal.message
    if refusal is :bad_check { return }
  }

  ui.focus("line")
}

// A draft that isn't a line yet has no verdict. Enter says what's wrong with it.
fn live_verdict(app: App) {
  entry = app.draft.entry() catch _ { return }
  scheme = app.survey.listing.scheme
  status = entry.status(scheme)
  ui.label("{status.mark} {entry.verdict(scheme)}", style: status_style(status))
}

fn footer() {
  key_help([
    ("^X", "smudge"),
    ("^G", "clues"),
    ("^R", "readings"),
    ("^E", "edit"),
    ("^D", "delete"),
    ("^N", "doubt"),
    ("^T", "sum"),
    ("^Q", "quit"),
  ])
}
