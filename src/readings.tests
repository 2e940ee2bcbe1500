import ./entry { text_of }
import ./faults { lookalikes_of }
import ./wording

const weighted = Scheme { sum: :weighted }

// The check value, written from README.md's words. It shares nothing with the program.
fn model_value(scheme: Scheme, line: Str) -> Int {
  counted = if scheme.counts_spaces { line } else { line.replace(" ", "") }
  var sum = 0
  for at, char in counted.char_list() {
    sum += Int(char) * (if scheme.sum is :weighted { at + 1 } else { 1 })
  }

  sum % scheme.modulus
}

fn model_capitals(line: Str) -> Text {
  var capitals = copy line
  for at, small in "abcdefghijklmnopqrstuvwxyz".char_list() {
    capitals = capitals.replace("{small}", "{"ABCDEFGHIJKLMNOPQRSTUVWXYZ".char_list()[at]}")
  }

  capitals
}

// What's offered for a line that passes, from the words of NOTES.md. `own` is all that was typed,
// in the line and its clues. `allowed` has what each smudge can be, or nothing if there are no
// clues.
fn model_offer(scheme: Scheme, line: Str, own: Str, allowed: [List<Char>] = []) -> List<Text> {
  if not scheme.is_capitals_only { return [copy line] }
  capitals = model_capitals(line)
  filled = smudge_places(own.char_list()).map(at => capitals.char_list()[at])
  fits_clues =
    List.filled_by(allowed.size, index => allowed[index].has(filled[index])).all(fits => fits)
  var offers = List<Text>()
  if model_capitals(own) != own { offers.push(line) }
  if fits_clues and model_value(scheme, capitals) == model_value(scheme, line) {
    offers.push(capitals)
  }

  offers
}

fn model_offers(scheme: Scheme, lines: [Text], own: Str, allowed: [List<Char>] = []) -> List<Text> {
  Set.of(lines.flat_map(line => model_offer(scheme, line, own, allowed))).keys().sorted()
}

// What's offered to someone who types `typed` from a page that says `page`.
fn offered(scheme: Scheme, typed: Str, page: Str) -> List<Text> {
  find(scheme, Entry.parse(typed, "{model_value(scheme, page)}"), []).readings
}

test "a lookalike is found, even in the line number" {
  scheme = each(Scheme {}, weighted)
  expect offered(scheme, "10 PR1NT X", "10 PRINT X").has("10 PRINT X")
  expect offered(scheme, "1O PRINT X", "10 PRINT X").has("10 PRINT X")
  expect offered(scheme, "10 PRINT X:", "10 PRINT X;").has("10 PRINT X;")
  expect offered(scheme, "10 GOTO 1OO", "10 GOTO 100").has("10 GOTO 100")
}

test "a swap is found under a weighted sum, at either end too" {
  expect offered(weighted, "10 PRITN X", "10 PRINT X").has("10 PRINT X")
  expect offered(weighted, "21 END", "12 END").has("12 END")
  expect offered(weighted, "12 EDN", "12 END").has("12 END")
}

test "all the readings that pass are offered" {
  expect offered(Scheme {}, "20 X=O+O", "20 X=0+O") == ["20 X=0+O", "20 X=O+0"]
}

test "a smudge is filled, and may turn out to be a space" {
  expect offered(Scheme {}, "10 PR▒NT", "10 PRINT") == ["10 PRINT"]
  expect offered(weighted, "10 PRINT▒X", "10 PRINT X").has("10 PRINT X")
  expect offered(weighted, "▒0 PR▒NT", "10 PRINT").has("10 PRINT")
}

test "nothing is offered for a line that passes, has no check value or has too many smudges" {
  expect offered(Scheme {}, "10 END", "10 END").is_empty()
  expect find(Scheme {}, Entry.parse(each("1O END", "10 EN▒"), each("", "5▒")), []).readings
    .is_empty()
  expect offered(Scheme {}, "10 ▒▒▒", "10 END").is_empty()
}

test "a reading begins with a digit" { expect offered(Scheme {}, "10 END", "I0 END").is_empty() }

type Printable = u8 where 32 <= it <= 126
type Body = List<Printable> where 2 <= it.size <= 30

fn page_of(body: Body) -> List<Char> { "10 ".char_list() + body.map(code => Char(code)) + [';'] }

test "one smudge gives exactly the characters that fit" (scheme: Scheme, body: Body, place: u8) {
  page = page_of(body)
  at = 1 + place % (page.size - 1)
  (before, after) = (text_of(page[..at]), text_of(page[at + 1..]))
  printed = model_value(scheme, text_of(page))
  every_filling = List.filled_by(95, offset => "{before}{Char(u8(32 + offset))}{after}")
  fitting = every_filling.filter(line => model_value(scheme, line) == printed)
  expect offered(scheme, "{before}▒{after}", text_of(page)).sorted()
    == model_offers(scheme, fitting, "{before}▒{after}")
}

// Every pair that's mistaken for each other, either way round. It's written apart from the
// program's groups, so that a pair can't drop out of both at once.
const confused_pairs = """
  0O 0o Oo 0D 0Q OD OQ DQ 08
  1I 1l Il 1| I| l| 1! I! l! |! 1i 17 7/
  2Z 38 4A 5S 5$ S$ 56 68 6G 6b 89 8B 8& 9g 9q gq
  BR CG C( EF HM HN MN IT KX MW PF PR UV VY
  Cc Kk Pp Ss Uu Vv Ww Xx Zz ce hn ij uv
  ., ,; :; "' '` -= -_ -+ +*
  ([ (\{ (< [\{ [< \{< )] )} )> ]} ]> }>
  """

const printable = List.filled_by(95, offset => Char(u8(32 + offset)))

fn confused_with(char: Char) -> List<Char> {
  confused_pairs.words().filter_map(pair => match pair.char_list() {
    [first, second] if first == char => second
    [first, second] if second == char => first
    else => none
  })
}

test "the lookalikes are the usual pairs, and each is repaired either way round" {
  for char in printable {
    expect lookalikes_of(char).sorted() == confused_with(char).sorted()
    for other in confused_with(char) {
      expect offered(Scheme {}, "10 {char};", "10 {other};").has("10 {other};")
    }
  }
}

// Every line that README.md says is tried, built without the program's guesses.
fn model_candidates(typed: [Char]) -> Set<Text> {
  var lines = Set<Text>()
  match text_of(typed).replace("▒", "\n").split('\n').list() {
    [_] => for start in 0..typed.size {
      before = text_of(typed[..start])
      char = typed[start]
      run_size = typed[start..].find_where(other => other != char) else (typed.size - start)
      begins_run = start == 0 or typed[start - 1] != char
      for other in confused_with(char) {
        for size in [1, if begins_run { run_size } else { 1 }] {
          lines.add("{before}{"{other}".repeat(size)}{text_of(typed[start + size..])}")
        }
      }

      if typed.get(start + 1) is some(next) {
        lines.add("{before}{next}{char}{text_of(typed[start + 2..])}")
      }
    }
    [before, after] => for char in printable { lines.add("{before}{char}{after}") }
    [before, between, after] => for first in printable {
      for second in printable { lines.add("{before}{first}{between}{second}{after}") }
    }
    else => {}
  }

  lines
}

// With a small modulus many readings pass, so one that's left out is noticed.
type SmallModulus = Int where 2 <= it <= 8

// Few characters, so that runs and several smudges are common.
table Glyph | char: Char {
  zero      | '0'
  letter_o  | 'O'
  five      | '5'
  letter_b  | 'B'
  small_c   | 'c'
  semicolon | ';'
  space     | ' '
  pound     | '£'
  smudged   | '▒'
}

type Glyphs = List<Glyph> where it.size <= 8

test "the readings are exactly the lines that are tried and pass, each once" (
  sum: checksum.Sum,
  modulus: SmallModulus,
  counts_spaces: Bool,
  is_capitals_only: Bool,
  first: u8,
  glyphs: Glyphs,
  check: u8,
) {
  set_time_limit(120s)
  scheme = Scheme { sum, modulus, counts_spaces, is_capitals_only }
  printed = Int(check) % modulus
  start = ["0", "1", "5", "▒"][first % 4]
  line = Entry.parse(start + text_of(glyphs.map(glyph => glyph.char)), "{printed}")
  is_sound = not line.typed.contains("▒") and model_value(scheme, line.typed) == printed
  expected = model_candidates(line.typed.char_list())
    .filter(text => not is_sound and text[0].is_digit() and model_value(scheme, text) == printed)
  expect find(scheme, line, []).readings.sorted()
    == model_offers(scheme, expected.keys(), line.typed)
}

test "what's on the page is offered, once, after any slip that's searched for" (
  scheme: Scheme,
  body: Body,
  place: u8,
  other: u8,
) {
  page = page_of(body)
  at = 3 + place % (body.size - 1)
  var typed = copy page
  match other % 3 {
    0 => typed.swap(at, at + 1)
    1 => {
      similar = confused_with(page[at])
      if not similar.is_empty() { typed[at] = similar[other % similar.size] }
    }
    else => {
      typed[at] = smudge
      typed[3 + other % body.size] = smudge
    }
  }

  printed = model_value(scheme, text_of(page))
  found = offered(scheme, text_of(typed), text_of(page))
  goes_unnoticed = not typed.has(smudge) and model_value(scheme, text_of(typed)) == printed
  offers = model_offer(scheme, text_of(page), text_of(typed))
  for offer in offers { expect found.has(offer) == not goes_unnoticed }
  expect offers.has(text_of(page)) or not found.has(text_of(page))

  expect found.all(line => model_value(scheme, line) == printed)
  expect Set.of(found).size == found.size
}

test "a reading that spells BASIC comes first" {
  scheme = each(Scheme {}, weighted)
  expect offered(scheme, "10 PR▒▒T X", "10 PRINT X")[0] == "10 PRINT X"
  expect offered(scheme, "10 G▒SU▒ 90", "10 GOSUB 90")[0] == "10 GOSUB 90"
}

fn clued(scheme: Scheme, line: Str, check: Str, clues: List<Clue>) -> List<Text> {
  find(scheme, Entry.parse(line, check), clues).readings.sorted()
}

fn told(scheme: Scheme, line: Str, check: Str, clues: List<Clue>) -> Text {
  typed = Entry.parse(line, check)
  wording.outcome(scheme, typed, clues, find(scheme, typed, clues))
}

test "clues narrow the readings" {
  line = "900 DATA 1▒▒"
  expect clued(Scheme {}, line, "79", []).size == 44
  expect clued(Scheme {}, line, "79", ["0-9", "0-9"])
    == [129, 138, 147, 156, 165, 174, 183, 192].map(number => "900 DATA {number}")
  expect clued(Scheme {}, line, "79", ["38", "0-9"]) == ["900 DATA 138", "900 DATA 183"]
  expect clued(Scheme {}, line, "79", ["3", "8"]) == ["900 DATA 138"]
  expect told(Scheme {}, line, "79", ["X", "X"]) == "Nothing passes, so a clue may be wrong."
}

test "a hyphen in a clue isn't always a range" {
  expect clued(Scheme {}, "40 A=B▒C", "147", [each("", ".,")]) == ["40 A=B,C"]
  expect clued(Scheme {}, "40 A=B▒C", "147", ["+-/"]).is_empty()
}

test "three smudges are searched once their clues leave few enough ways" {
  line = "910 DATA 1▒9,▒2,2▒8"
  expect told(weighted, line, "199", [each("", "0-9"), "", ""]).contains("clues would help")
  expect clued(weighted, line, "199", ["0-9", "0-9", "0-9"])
    == ["910 DATA 129,22,238", "910 DATA 129,62,208", "910 DATA 169,32,208"]
  expect clued(weighted, line, "199", ["0-9", "38", "0-9"]) == ["910 DATA 169,32,208"]
}

test "10,000 ways are all tried, and beyond that none is" {
  line = "920 DATA ▒▒▒▒"
  found = clued(weighted, line, "197", ["0-9", "0-9", "0-9", each("0-9", "0-90-9")])
  expect found.size == 32 and found.has("920 DATA 1234")
  expect told(weighted, line, "197", ["0-9", "0-9", "0-9", "0-9."]).contains("clues would help")
}

test "forty smudges are searched only with clues" {
  line = "920 DATA {"▒".repeat(40)}"
  page = "920 DATA {"7".repeat(40)}"
  check = "{model_value(weighted, page)}"
  expect told(weighted, line, check, []).contains("clues would help")
  expect clued(weighted, line, check, List.filled(40, "7")) == [page]
}

test "a slip is tried as well if no filling passes, and every smudge has a clue" {
  expect clued(Scheme {}, "60 GOSUB ▒O0", "123", []).is_empty()
  expect clued(Scheme {}, "60 GOSUB ▒O0", "123", ["56"]) == ["60 G0SUB 5O0", "60 GOSUB 500"]
}

fn finds(scheme: Scheme, typed: Str, clues: List<Clue>, page: Str) -> Bool {
  clued(scheme, typed, "{model_value(scheme, page)}", clues).has(page)
}

// Under this modulus, a filling seldom passes by chance.
const exact = Scheme { sum: :weighted, modulus: 65_536 }

test "that slip is a lookalike, a run of one or a swap, among the legible characters" {
  expect finds(exact, "10 GOTO ▒OO", ["5"], "10 GOTO 500")
  expect finds(exact, "10 GOOT ▒", ["5"], "10 GOTO 5")
  expect not finds(exact, "10 GOTO ▒0", ["5"], "10 GOTO 05")
  expect not finds(exact, "10 GOTO ▒0", ["5"], "10 GOTO 60")
  expect not finds(exact, "10 GOTO O▒O", ["O"], each("10 GOTO 000", "10 GOTO 0O0"))
}

test "no slip is tried beyond 100 ways, or while a smudge has no clue" {
  (typed, page) = ("10 PR1NT ▒▒", "10 PRINT 12")
  expect finds(exact, typed, ["0-9", "0-9"], page)
  expect not finds(exact, typed, each(["0-9", "0-9."], ["1", ""]), page)
  expect finds(exact, typed, ["1", text_of(printable)], page)
}

// A clue, and what it allows, written out by hand. An empty one allows anything.
table Hint | clue: Str | allowed: Str {
  nothing  | ""        | ""
  zero     | "0"       | "0"
  pair     | "O5O"     | "5O"
  blank    | " ;"      | " ;"
  backward | "5-0"     | "-05"
  digits   | "0-9"     | "0123456789"
  eleven   | "0-9B"    | "0123456789B"
  small    | "a-cB"    | "Babc"
}

fn Hint.choices(self) -> List<Char> {
  if self is :nothing { printable } else { @allowed.char_list() }
}

fn model_fillings(line: Str, hints: [Hint]) -> List<Text> {
  (before, some(after)) = line.cut_text("▒") else return [copy line]
  endings = model_fillings(after, hints[1..])
  hints[0].choices().flat_map(char => endings.map(ending => "{before}{char}{ending}"))
}

// The readings of a smudged line, from the words of README.md. A slip lies in one legible stretch.
fn model_readings(scheme: Scheme, line: Str, hints: [Hint], printed: Int) -> List<Text> {
  var ways = 1
  for hint in hints { ways *= hint.choices().size }

  if ways > 10_000 { return [] }
  filled = model_passing(scheme, model_fillings(line, hints), printed)
  if not filled.is_empty() or ways > 100 or hints.has(:nothing) { return filled }

  stretches = line.split_text("▒").map(stretch => copy stretch)
  var tried = List<Text>()
  for at, stretch in stretches {
    for slipped in model_candidates(stretch.char_list()) {
      parts = stretches[..at] + [slipped] + stretches[at + 1..]
      tried.append(model_fillings(parts.join("▒"), hints))
    }
  }

  model_passing(scheme, tried, printed)
}

fn model_passing(scheme: Scheme, lines: [Text], printed: Int) -> List<Text> {
  Set.of(lines.filter(line => line[0].is_digit() and model_value(scheme, line) == printed)).keys()
}

fn model_clued_offers(scheme: Scheme, lines: [Text], typed: Str, hints: [Hint]) -> List<Text> {
  own = typed + hints.map(hint => hint.clue).join("")
  model_offers(scheme, lines, own, hints.map(hint => hint.choices()))
}

// Each smudge, with the legible characters that follow it.
type Stretch = List<Glyph> where it.size <= 3
type Smudges = List<(Hint, Stretch)> where 1 <= it.size <= 4

test "with clues, the readings are exactly the lines that are tried and pass, each once" (
  sum: checksum.Sum,
  modulus: u8,
  counts_spaces: Bool,
  is_capitals_only: Bool,
  has_number: Bool,
  smudges: Smudges,
  check: u8,
) {
  set_time_limit(120s)
  scheme = Scheme { sum, modulus: 2 + modulus % 40, counts_spaces, is_capitals_only }
  printed = Int(check) % scheme.modulus
  stretches = smudges.map(((_, glyphs)) => {
    "▒" + text_of(glyphs.map(glyph => if glyph is :smudged { 'O' } else { glyph.char }))
  })

  line = Entry.parse((if has_number { "10" } else { "" }) + stretches.join(""), "{printed}")
  hints = smudges.map(((hint, _)) => hint)
  expected = model_readings(scheme, line.typed, hints, printed)
  expect find(scheme, line, hints.map(hint => Clue(hint.clue))).readings.sorted()
    == model_clued_offers(scheme, expected, line.typed, hints)
}

test "what's on the page is offered after a smudge and a slip, unless a filling passes by itself" (
  scheme: Scheme,
  body: Body,
  place: u8,
  pick: u8,
  hint: Hint,
) {
  legible = text_of(page_of(body))
  slipped = model_candidates(legible.char_list()).keys().filter(text => text[0].is_digit())
  page = "{slipped[pick % slipped.size]}{hint.choices()[place % hint.choices().size]};"
  printed = model_value(scheme, page)
  found = clued(scheme, "{legible}▒;", "{printed}", [Clue(hint.clue)])
  expected = model_readings(scheme, "{legible}▒;", [hint], printed)
  expect found == model_clued_offers(scheme, expected, "{legible}▒;", [hint])

  filled = model_passing(scheme, model_fillings("{legible}▒;", [hint]), printed)
  if filled.is_empty() and hint is not :nothing {
    expect found.has(page) or scheme.is_capitals_only
    expect model_clued_offers(scheme, [page], "{legible}▒;", [hint]).all(offer => found.has(offer))
  }
}

const capitals_only = Scheme { is_capitals_only: true }

test "with capitals only, a reading that would fail in capitals isn't offered" {
  expect clued(Scheme {}, "10 EN▒", "88", []) == ["10 ENd"]
  expect clued(capitals_only, "10 EN▒", "88", []).is_empty()
  expect clued(capitals_only, "10 EN▒", "56", []) == ["10 END"]
  expect offered(capitals_only, "10 X=1", "10 X=l").is_empty()
}

test "a reading that passes in capitals too is offered in them, once" {
  // The eighth weight makes a small letter count for 256 more than its capital.
  scheme = Scheme { sum: :weighted, is_capitals_only: true }
  expect offered(weighted, "10 PRINT ▒", "10 PRINT X").sorted()
    == ["10 PRINT 8", "10 PRINT X", "10 PRINT x"]
  expect offered(scheme, "10 PRINT ▒", "10 PRINT X").sorted() == ["10 PRINT 8", "10 PRINT X"]
  expect offered(scheme, "10 PRINT 1", "10 PRINT l").has("10 PRINT L")
  expect clued(capitals_only, "10 EN▒", "56", ["Da"]) == ["10 END"]
}

test "if the line or a clue has a small letter, a reading that passes both ways is offered in both" {
  expect offered(capitals_only, "10 print abc▒", "10 print abc;").sorted()
    == ["10 PRINT ABC;", "10 print abc;"]
  expect clued(Scheme { modulus: 32, is_capitals_only: true }, "60 GOS▒B 500", "27", ["t-vU"])
    == ["60 GOSUB 500", "60 GOSuB 500"]
}

test "a line or a clue that has small letters keeps the readings that need them" {
  expect clued(capitals_only, `30 PRINT "Hi▒`, "229", []) == [`30 PRINT "Hi"`]
  expect offered(capitals_only, "10 pr1nt", "10 print").has("10 print")
  expect clued(capitals_only, "60 GOS▒B 500", "155", ["t-v"]) == ["60 GOSuB 500"]
}

test "a capital that goes against a clue isn't offered, even if it passes" {
  scheme = Scheme { modulus: 32, is_capitals_only: true }
  expect clued(scheme, "60 GOS▒B 500", "27", ["t-v"]) == ["60 GOSuB 500"]
}

test "readings that turn a line's own letters to capitals are said to assume a slip" {
  line = "10 print ab▒▒"
  some_do = "Some of these readings assume a slip as well."
  found = offered(capitals_only, line, "10 print abcD")
  expect found.has("10 PRINT ABCD") and found.has("10 print abcD")
  expect wording.slip_note(line, each(found, found.reversed())) == some_do
  expect wording.slip_note(line, ["10 PRINT ABCD"]) == "This reading assumes a slip as well."
  expect wording.slip_note(line, offered(Scheme {}, line, "10 print abcD")) is none
}
