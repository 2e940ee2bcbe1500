// What has to hold after any keys at all.
import extra/term_ui as ui
import /src/key
import /src/readings
import ./desk { Desk }

pub table Step | keys: Str {
  slip         | "20 X=O+O\r161\r"
  smudged      | "▒0 EN▒\r56\r"
  jump         | "10 GOTO 20\r\r"
  digit        | "1"
  unreadable   | key.smudge
  backspace    | key.backspace
  enter        | "\r"
  tab          | "\t"
  cancel       | key.escape
  previous     | key.up
  following    | key.down
  other_sum    | "{key.sum}{key.right}\r"
  sum          | key.sum
  capitals     | key.toggle_capitals
  correct      | key.correct
  delete       | key.delete
  yes          | "y"
  picker       | key.readings
  pick_next    | "{key.readings}{key.down}\r"
  doubt        | key.next_doubt
  clues        | key.clues
  give_clues   | "{key.clues}0-9\tD\r"
  paste        | key.paste("30 A\n40 B")
}

type Steps = List<Step> where it.size <= 40

test "whatever is pressed, nothing is chosen or deleted unasked, and no smudge is verified" (
  steps: Steps,
  is_tiny: Bool,
) {
  set_time_limit(120s)
  var desk = Desk { session: ui.Session.new(if is_tiny { (10, 4) } else { (80, 24) }) }
  for step in steps {
    before = copy desk.app
    _ = desk.press(step.keys)
    lines = desk.app.survey.listing.lines

    may_choose = before.dialog is some(:picker(_)) or step is :pick_next
    for line in lines {
      is_unchanged = before.survey.listing.lines.any(was => {
        was.entry == line.entry and was.earlier == line.earlier
      })

      expect may_choose or line.entry.choice is none or is_unchanged
    }

    may_delete = before.dialog is some(:removal) and step is :yes
    expect lines.size >= before.line_count() - (if may_delete { 1 } else { 0 })
    expect desk.app.survey.count(:verified)
      <= lines.count(line => not line.entry.typed.contains("▒"))
    if desk.app.selected_line() is some(line) {
      expect desk.app.found.value
        == readings.find(desk.app.survey.listing.scheme, line.entry, line.clues)
    }
  }
}
