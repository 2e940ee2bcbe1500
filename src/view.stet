// What the screen shows, and what each key does.
import extra/term_ui as ui
import ./app { App }

// This runs again after every key, so the state changes only inside a handler.
pub fn show(edit app: App) {
  ui.panel("New line", () => {
    _ = ui.text_input("line", edit app.draft)
    ui.label("adds up to {app.scheme.value(app.draft.char_list())}")
  })

  if ui.is_pressed(:char('q'), mods: :ctrl, help: "quit") { ui.quit() }
  ui.key_help()
}
