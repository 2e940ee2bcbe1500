fn written(chars: [Char], pieces: [Piece]) -> Text {
  text_of(pieces.map(piece => if piece is :character(at) { chars[at] } else { '…' }))
}

fn shown(line: Str, places: [Size], columns: Size) -> Text {
  written(line.char_list(), around(line.char_list(), places, columns))
}

const alphabet = "abcdefghijklmnopqrstuvwxyz"

test "a line that fits is whole" { expect shown(alphabet, [25], 26) == alphabet }

test "a line that doesn't fit is cut down to the places and what's around them" {
  expect shown(alphabet, [0], 7) == "abcdef…"
  expect shown(alphabet, [12], 7) == "…klmno…"
  expect shown(alphabet, [25], 7) == "…uvwxyz"
  expect shown(alphabet, [20, 5], 9) == "…efg…tuv…"
}

test "the first places are kept if there's no room for all" {
  expect shown(alphabet, [20, 5, 10, 15], 5) == "…f…u…"
}

type Places = List<u8> where 1 <= it.size <= 6

test "an excerpt fits and has its places, even among wide characters" (
  are_wide: List<Bool>,
  drawn: Places,
  spare: u8,
) {
  chars = ['1'] + are_wide.map(is_wide => if is_wide { '漢' } else { 'A' })
  places: List<Size> = drawn.map(place => place % chars.size)
  columns = 3 * places.size + 1 + spare % 20
  pieces = around(chars, places, columns)
  expect tui.display_width(written(chars, pieces)) <= columns
  expect places.all(at => pieces.has(:character(at)))
}
