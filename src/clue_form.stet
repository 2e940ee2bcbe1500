// A line's clues as they're being typed.
import extra/tui { Editor }
import ./checksum { Scheme }
import ./clue { Clue, clue_at }
import ./listing { Line }
import ./readings { Found }

// A `ui.text_input` holds its own cursor and undo, and so needs only the text. It can't type in
// capitals, so that takes an editor of ours. One input can't serve for both without changing the
// screen, since they scroll a long clue differently.
pub type Field = as_typed(Text) | in_capitals(Editor)

fn Field.new(text: Str, scheme: Scheme) -> Field {
  if scheme.is_capitals_only { :in_capitals(Editor.with_text(text, [])) } else { :as_typed(text) }
}

fn Field.text(self) -> Text {
  match self {
    :as_typed(text) => text
    :in_capitals(editor) => editor.text()
  }
}

// There's a field for each smudge. Unless one is refused, `found` has the readings that they would
// leave.
pub type ClueForm { pub readonly fields: List<Field>, pub readonly found: Frozen<Found> }

// Starts from the line's own clues, whose readings are `found`.
pub fn ClueForm.new(line: Line, scheme: Scheme, take found: Frozen<Found>) -> ClueForm {
  fields = List.filled_by(
    line.entry.smudge_count(),
    index => Field.new(clue_at(line.clues, index), scheme),
  )
  ClueForm { fields, found }
}

pub fn ClueForm.texts(self) -> List<Text> { @fields.map(field => field.text()) }

// Returns none if any field is refused.
pub fn ClueForm.clues(self) -> List<Clue>? {
  var clues = List<Clue>()
  for field in @fields { clues.push(try Clue.of(field.text())) }

  clues
}

// This is called whenever the dialog is drawn, so it searches only if a field's text has changed.
pub fn ClueForm.set_fields(edit self, take fields: List<Field>, search: fn(List<Clue>) -> Found) {
  before = @texts()
  @fields = fields
  if @texts() != before and @clues() is some(clues) { @found = Frozen.of(search(clues)) }
}
