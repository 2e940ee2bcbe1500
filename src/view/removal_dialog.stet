// The dialog that Ctrl-D opens, which asks before a line is deleted.
import extra/term_ui as ui
import /src/app { App }
import ./widgets { key_help }

pub fn show(edit app: App) {
  line = copy app.selected_line() else panic("the dialog opens only for a line")
  ui.dialog("removal", "Delete this line and its record?", width: :percent(80), gap: 1, () => {
    ui.text(line.entry.text())
    key_help([("Y", "delete"), ("Esc", "keep")])
    if ui.is_pressed(:char('y')) or ui.is_pressed(:char('Y')) { app.remove_selected() }
    if ui.is_pressed(:escape) { app.dialog = none }
  })
}
