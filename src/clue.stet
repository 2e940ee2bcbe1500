// What the typist can still see of a smudge: a list of the characters that it could be.

// The characters that a smudge can stand for, in order.
pub const printable: List<Char> = List.filled_by(95, offset => Char(u8(32 + offset)))

// The first character that a clue can't hold.
pub fn stray_character(text: Str) -> Char? {
  chars = text.char_list()
  chars[try chars.find_where(char => char is not ' '..='~')]
}

// A clue is kept as it was typed. An empty one allows any character.
pub type Clue = Text where stray_character(it) is none, "isn't printable ASCII"

// A line has a clue for each of its smudges, in order, or else none at all.
pub fn clue_at(clues: [Clue], index: Size) -> Str {
  if index < clues.size { clues[index] } else { "" }
}

// Such as “38”, any, “0-9”. A clue can't hold these quotes, so its own commas and spaces are plain.
pub fn describe(clues: [Clue]) -> Text {
  clues.map(clue => if clue.is_empty() { "any" } else { "“{clue}”" }).join(", ")
}

// What a clue means, as README.md defines it, for claims.
pub spec fn allows(clue: Str, char: Char) -> Bool {
  char is ' '..='~' and (clue.is_empty() or lists(clue.char_list(), char))
}

spec fn lists(clue: [Char], char: Char) -> Bool {
  if clue.size == 0 { return false }
  if clue.size >= 3 and clue[1] == '-' and are_range_ends(clue[0], clue[2]) {
    clue[0] <= char <= clue[2] or lists(clue[3..], char)
  } else {
    clue[0] == char or lists(clue[1..], char)
  }
}

spec fn are_range_ends(low: Char, high: Char) -> Bool {
  '0' <= low <= high <= '9' or 'A' <= low <= high <= 'Z' or 'a' <= low <= high <= 'z'
}

// The characters that a clue allows, each once. Their order doesn't depend on how it's written.
pub fn allowed_by(clue: Str) -> List<Char> {
  claim result == printable.filter(char => allows(clue, char))
  claim every char: Char { result.has(char) == allows(clue, char) } by {
    prove if char is ' '..='~' { printable[Int(char) - 32] == char }
  }

  spans = spans_of(clue.char_list())
  printable.filter(char => clue.is_empty() or spans.any(((low, high)) => low <= char <= high))
}

// A character that stands for itself is a span from it to itself.
fn spans_of(clue: [Char]) -> List<(Char, Char)> {
  claim every char: Char {
    result.any(((low, high)) => low <= char <= high) == lists(clue, char)
  }

  var spans = List<(Char, Char)>(), at = 0
  while at < clue.size {
    invariant every char: Char {
      lists(clue, char)
        == (spans.any(((low, high)) => low <= char <= high) or lists(clue[at..], char))
    }

    if clue[at..] is [low, '-', high, ..] and is_same_kind(low, high) and low <= high {
      spans.push((low, high))
      at += 3
    } else {
      spans.push((clue[at], clue[at]))
      at += 1
    }
  }

  spans
}

table is_same_kind(first: Char, second: Char) -> Bool {
  '0'..='9' | '0'..='9' => true
  'A'..='Z' | 'A'..='Z' => true
  'a'..='z' | 'a'..='z' => true
  _         | _         => false
}
