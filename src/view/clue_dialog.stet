// The dialog that Ctrl-G opens, which takes a clue for each smudge.
import extra/term_ui as ui
import extra/tui
import /src/app { App }
import /src/clue
import /src/clue_form { ClueForm, Field }
import /src/entry { smudge_places }
import /src/wording
import ./capitals
import ./excerpt
import ./widgets { alarm, excerpt_runs, key_help, muted, slip_warning }

const max_visible_fields = 6

pub fn show(edit app: App, form: ClueForm) {
  line = copy app.selected_line() else panic("the dialog opens only for a line")
  scheme = copy app.survey.listing.scheme
  ui.dialog("clues", "What can you still see of each smudge?", width: :fill, gap: 1, () => {
    var fields = copy form.fields, is_submitted = false
    for index, at in smudge_places(line.entry.typed.char_list()) {
      if ui.has_focus("clue {index}") {
        point_at(line.entry.typed, at, "Smudge {index + 1} of {fields.size}")
      }
    }

    ui.scroll(
      "fields",
      takes_focus: false,
      height: :fixed(min(fields.size, max_visible_fields)),
      () => {
        for index, edit field in fields {
          ui.row(() => {
            ui.label("Smudge {index + 1}", width: :fixed(12))
            if clue_input("clue {index}", edit field) { is_submitted = true }
          })
        }
      },
    )

    app.try_clues(fields)
    if form.clues() is some(clues) {
      ui.text(wording.outcome(scheme, line.entry, clues, form.found.value))
      slip_warning(wording.slip_note(line.entry.typed, form.found.readings))
      if is_submitted { app.set_clues(clues) }
    } else {
      refusal(form.texts())
    }

    ui.text(
      "List the characters that it could be, such as 38, or ranges, such as 0-9A-F.",
      style: muted,
    )
    key_help([("Tab ↑↓", "move"), ("Enter", "keep these"), ("Esc", "back")])
    if ui.is_pressed(:escape) { app.dialog = none }
  })
}

// Returns true at Enter.
fn clue_input(name: Str, edit field: Field) -> Bool {
  match edit field {
    :as_typed(text) => ui.text_input(name, edit text, placeholder: "any")
    :in_capitals(editor) => capitals.text_input(name, edit editor, placeholder: "any")
  }
}

// The line, with a caret below one of its characters.
fn point_at(line: Str, at: Size, title: Str) {
  chars = line.char_list()
  ui.with_size(height: :fixed(3), (columns, _) => {
    pieces = excerpt.around(chars, [at], columns)
    runs = excerpt_runs(chars, pieces, [at])
    ui.label(title)
    ui.styled_text(runs, wraps: false)
    if pieces.find(:character(at)) is some(position) {
      ui.label(" ".repeat(tui.row_width(runs[..position])) + "^")
    }
  })
}

fn refusal(fields: [Text]) {
  for index, field in fields {
    char = clue.stray_character(field) else continue
    name = if char.is_unsafe_to_print() { "a control character" } else { "{char}" }
    return ui.text("Clue {index + 1} is refused, since {name} isn't printable ASCII.", style: alarm)
  }
}
