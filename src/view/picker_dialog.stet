// The dialog that Ctrl-R opens, which lists a line's readings to choose from.
import extra/term_ui as ui
import /src/app { App }
import /src/wording
import ./widgets { description_width, key_help, marked_up, slip_warning }

pub fn show(edit app: App, row: Size) {
  line = copy app.selected_line() else panic("the dialog opens only for a line")
  title = wording.passing_count(app.found.readings)
  ui.dialog("picker", title, width: :fill, height: :percent(80), () => {
    cursor = ui.list("readings", app.found.readings.size + 1, row, at => {
      if at > 0 {
        return reading_row(line.entry.typed, app.found.readings[at - 1])
      }

      ui.row(gap: 1, () => {
        ui.label("keep as typed", width: :fixed(description_width))
        ui.text(line.entry.typed, width: :fill)
      })
    })

    app.dialog = :picker(cursor)

    ui.separator()
    slip_warning(wording.slip_note(line.entry.typed, app.found.readings))
    ui.text("A reading can pass by chance, so choose one only if the page bears it out.")
    key_help([("↑↓ PgUp PgDn", "move"), ("Enter", "choose"), ("Esc", "back")])
    if ui.is_pressed(:enter) { app.pick(cursor) }
    if ui.is_pressed(:escape) { app.dialog = none }
  })
}

fn reading_row(typed: Str, reading: Str) {
  ui.row(gap: 1, () => {
    ui.text(wording.describe(typed, reading).join("\n"), width: :fixed(description_width))
    ui.styled_text(marked_up(typed, reading), width: :fill)
  })
}
