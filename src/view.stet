// What each shortcut does, and which parts of the screen are drawn. The parts are in view/.
import extra/term_ui as ui
import extra/tui
import ./app { App, Draft }
import ./entry
import ./view/capitals
import ./view/clue_dialog
import ./view/main_screen
import ./view/picker_dialog
import ./view/removal_dialog
import ./view/scheme_dialog

// This runs again after every key, so the state changes only inside a handler.
pub fn show(edit app: App) {
  // A reading is chosen only by Enter, from the row that the cursor is on, and a line deleted by Y.
  claim before App.pick(_, row) {
    (last ui.is_pressed(key, _, _) returned true and key is :enter)
      and (last ui.list returned cursor and cursor == row)
  }

  claim before App.remove_selected(_) {
    last ui.is_pressed(key, _, _) returned true and key is :char('y' | 'Y')
  }

  // No key goes around the app's commands by starting it afresh.
  claim App.new never called

  ui.intercept_keys(event => {
    app.notice.clear()
    app.dialog is none and (take_shortcut(edit app, event) or type_capitals(edit app, event))
  })

  ui.with_size((columns, rows) => main_screen.show(edit app, columns, rows))
  if app.dialog is some(dialog) {
    match dialog {
      :scheme(form) => scheme_dialog.show(edit app, form)
      :removal => removal_dialog.show(edit app)
      :clues(form) => clue_dialog.show(edit app, form)
      :picker(row) => picker_dialog.show(edit app, row)
    }
  }
}

// Shortcuts come before the inputs' own keys, some of which they replace.
fn take_shortcut(edit app: App, event: tui.Event) -> Bool {
  match event {
    :key(:char('x'), :ctrl) => type_smudge(edit app)
    :key(:char('e'), :ctrl) => if app.is_between_lines() {
      app.start_correction()
      ui.focus("line")
    }
    :key(:char('r'), :ctrl) => app.open_picker()
    :key(:char('g'), :ctrl) => app.ask_for_clues()
    :key(:char('t'), :ctrl) => app.ask_for_scheme()
    :key(:char('n'), :ctrl) => app.select_next_doubt()
    :key(:char('d'), :ctrl) => app.ask_to_remove()
    :key(:char('q'), :ctrl) => if app.is_between_lines() { ui.quit() }
    // An input would start to search its history, and swallow what's typed next.
    :key(:char('s'), :ctrl) =>
      app.notice = "There's no key to save. Each change is saved by itself."
    :key(:escape, :plain) => {
      app.draft = Draft {}
      ui.focus("line")
    }
    else => return false
  }

  true
}

fn type_smudge(edit app: App) {
  edit editor = if ui.has_focus("check") { app.draft.check } else { app.draft.line }
  _ = editor.handle_event(:key(:char(entry.smudge), :plain))
}

fn type_capitals(edit app: App, event: tui.Event) -> Bool {
  app.survey.listing.scheme.is_capitals_only
    and ui.has_focus("line")
    and capitals.type_into(edit app.draft.line, event)
}
