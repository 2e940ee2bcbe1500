// A slow, plain model of the readings, for readings.tests to compare with. It's written from the
// words of README.md, and has to stay apart from the search, so that one slip can't change both.
import ./checksum { Scheme }
import ./entry { smudge_places, text_of }

// The check value of a line.
pub fn value(scheme: Scheme, line: Str) -> Int {
  counted = if scheme.counts_spaces { line } else { line.replace(" ", "") }
  var sum = 0
  for at, char in counted.char_list() {
    sum += Int(char) * (if scheme.sum is :weighted { at + 1 } else { 1 })
  }

  sum % scheme.modulus
}

pub const printable = List.filled_by(95, offset => Char(u8(32 + offset)))

// Every pair that's mistaken for each other, either way round. It's written apart from the
// program's groups, so that a pair can't drop out of both at once.
const confused_pairs = """
  0O 0o Oo 0D 0Q OD OQ DQ 08
  1I 1l Il 1| I| l| 1! I! l! |! 1i 17 7/
  2Z 38 4A 5S 5$ S$ 56 68 6G 6b 89 8B 8& 9g 9q gq
  BR CG C( EF HM HN MN IT KX MW PF PR UV VY
  Cc Kk Pp Ss Uu Vv Ww Xx Zz ce hn ij uv
  ., ,; :; "' '` -= -_ -+ +*
  ([ (\{ (< [\{ [< \{< )] )} )> ]} ]> }>
  """

pub fn confused_with(char: Char) -> List<Char> {
  confused_pairs.words().filter_map(pair => match pair.char_list() {
    [first, second] if first == char => second
    [first, second] if second == char => first
    else => none
  })
}

// A clue, and what it allows, written out by hand. An empty one allows anything.
pub table KnownClue | text: Str | allowed: Str {
  nothing           | ""        | ""
  zero              | "0"       | "0"
  pair              | "O5O"     | "5O"
  blank             | " ;"      | " ;"
  backward          | "5-0"     | "-05"
  digits            | "0-9"     | "0123456789"
  eleven            | "0-9B"    | "0123456789B"
  small             | "a-cB"    | "Babc"
}

pub fn KnownClue.choices(self) -> List<Char> {
  if self is :nothing { printable } else { @allowed.char_list() }
}

// Every line that README.md says is tried, built without the program's guesses.
pub fn candidates(typed: [Char]) -> Set<Text> {
  var lines = Set<Text>()
  match text_of(typed).replace("▒", "\n").split('\n').list() {
    [_] => for start in 0..typed.size {
      before = text_of(typed[..start])
      char = typed[start]
      run_size = typed[start..].find_where(other => other != char) else (typed.size - start)
      begins_run = start == 0 or typed[start - 1] != char
      for other in confused_with(char) {
        for size in [1, if begins_run { run_size } else { 1 }] {
          lines.add("{before}{"{other}".repeat(size)}{text_of(typed[start + size..])}")
        }
      }

      if typed.get(start + 1) is some(next) {
        lines.add("{before}{next}{char}{text_of(typed[start + 2..])}")
      }
    }
    [before, after] => for char in printable { lines.add("{before}{char}{after}") }
    [before, between, after] => for first in printable {
      for second in printable { lines.add("{before}{first}{between}{second}{after}") }
    }
    else => {}
  }

  lines
}

// The readings of a smudged line, from the words of README.md. A slip lies in one legible stretch.
pub fn readings(scheme: Scheme, line: Str, clues: [KnownClue], printed: Int) -> List<Text> {
  var ways = 1
  for clue in clues { ways *= clue.choices().size }

  if ways > 10_000 { return [] }
  filled = passing(scheme, fillings(line, clues), printed)
  if not filled.is_empty() or ways > 100 or clues.has(:nothing) { return filled }

  stretches = line.split_text("▒").map(stretch => copy stretch)
  var tried = List<Text>()
  for at, stretch in stretches {
    for slipped in candidates(stretch.char_list()) {
      parts = stretches[..at] + [slipped] + stretches[at + 1..]
      tried.append(fillings(parts.join("▒"), clues))
    }
  }

  passing(scheme, tried, printed)
}

pub fn fillings(line: Str, clues: [KnownClue]) -> List<Text> {
  (before, some(after)) = line.cut_text("▒") else return [copy line]
  endings = fillings(after, clues[1..])
  clues[0].choices().flat_map(char => endings.map(ending => "{before}{char}{ending}"))
}

pub fn passing(scheme: Scheme, lines: [Text], printed: Int) -> List<Text> {
  Set.of(lines.filter(line => line[0].is_digit() and value(scheme, line) == printed)).keys()
}

// What's offered, in sorted order, if these pages are the readings of what was typed.
pub fn offers(scheme: Scheme, pages: [Text], typed: Str, clues: [KnownClue] = []) -> List<Text> {
  if not scheme.is_capitals_only { return Set.of(pages).keys().sorted() }

  keeps_small = has_small_letter(typed) or clues.any(clue => has_small_letter(clue.text))
  var offered = Set<Text>()
  for page in pages {
    capitals = capitals_of(page)
    if keeps_small { offered.add(page) }
    if fits(typed, clues, capitals) and value(scheme, capitals) == value(scheme, page) {
      offered.add(capitals)
    }
  }

  offered.keys().sorted()
}

fn fits(typed: Str, clues: [KnownClue], page: Str) -> Bool {
  filled = smudge_places(typed.char_list()).map(at => page.char_list()[at])
  for index, clue in clues {
    if not clue.choices().has(filled[index]) { return false }
  }

  true
}

fn has_small_letter(text: Str) -> Bool { capitals_of(text) != text }

fn capitals_of(line: Str) -> Text {
  var capitals = copy line
  for at, small in "abcdefghijklmnopqrstuvwxyz".char_list() {
    capitals = capitals.replace("{small}", "{"ABCDEFGHIJKLMNOPQRSTUVWXYZ".char_list()[at]}")
  }

  capitals
}
