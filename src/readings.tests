import ./entry { text_of }
import ./faults { lookalikes_of }
import ./readings_model as model { KnownClue }
import ./wording

const weighted = Scheme { sum: :weighted }

// What's offered to someone who types `typed` from a page that says `page`.
fn offered(scheme: Scheme, typed: Str, page: Str) -> List<Text> {
  find(scheme, Entry.parse(typed, "{model.value(scheme, page)}"), []).readings
}

test "a lookalike is found, even in the line number" {
  scheme = each(Scheme {}, weighted)
  expect offered(scheme, "10 PR1NT X", "10 PRINT X").has("10 PRINT X")
  expect offered(scheme, "1O PRINT X", "10 PRINT X").has("10 PRINT X")
  expect offered(scheme, "10 PRINT X:", "10 PRINT X;").has("10 PRINT X;")
  expect offered(scheme, "10 GOTO 1OO", "10 GOTO 100").has("10 GOTO 100")
}

test "a swap is found under a weighted sum, at either end too" {
  expect offered(weighted, "10 PRITN X", "10 PRINT X").has("10 PRINT X")
  expect offered(weighted, "21 END", "12 END").has("12 END")
  expect offered(weighted, "12 EDN", "12 END").has("12 END")
}

test "all the readings that pass are offered" {
  expect offered(Scheme {}, "20 X=O+O", "20 X=0+O") == ["20 X=0+O", "20 X=O+0"]
}

test "a smudge is filled, and may turn out to be a space" {
  expect offered(Scheme {}, "10 PR▒NT", "10 PRINT") == ["10 PRINT"]
  expect offered(weighted, "10 PRINT▒X", "10 PRINT X").has("10 PRINT X")
  expect offered(weighted, "▒0 PR▒NT", "10 PRINT").has("10 PRINT")
}

test "nothing is offered for a line that passes, has no check value or has too many smudges" {
  expect offered(Scheme {}, "10 END", "10 END").is_empty()
  expect find(Scheme {}, Entry.parse(each("1O END", "10 EN▒"), each("", "5▒")), []).readings
    .is_empty()
  expect offered(Scheme {}, "10 ▒▒▒", "10 END").is_empty()
}

test "a reading begins with a digit" { expect offered(Scheme {}, "10 END", "I0 END").is_empty() }

type Printable = u8 where 32 <= it <= 126
type Body = List<Printable> where 2 <= it.size <= 30

fn page_of(body: Body) -> List<Char> { "10 ".char_list() + body.map(code => Char(code)) + [';'] }

test "one smudge gives exactly the characters that fit" (scheme: Scheme, body: Body, place: u8) {
  page = page_of(body)
  at = 1 + place % (page.size - 1)
  (before, after) = (text_of(page[..at]), text_of(page[at + 1..]))
  printed = model.value(scheme, text_of(page))
  every_filling = List.filled_by(95, offset => "{before}{Char(u8(32 + offset))}{after}")
  fitting = every_filling.filter(line => model.value(scheme, line) == printed)
  expect offered(scheme, "{before}▒{after}", text_of(page)).sorted()
    == model.offers(scheme, fitting, "{before}▒{after}")
}

test "the lookalikes are the usual pairs, and each is repaired either way round" {
  for char in model.printable {
    expect lookalikes_of(char).sorted() == model.confused_with(char).sorted()
    for other in model.confused_with(char) {
      expect offered(Scheme {}, "10 {char};", "10 {other};").has("10 {other};")
    }
  }
}

// With a tiny modulus many readings pass, so one that's left out is noticed.
type TinyModulus = Int where 2 <= it <= 8

// Few characters, so that runs and several smudges are common.
table Glyph | char: Char {
  zero      | '0'
  letter_o  | 'O'
  five      | '5'
  letter_b  | 'B'
  small_c   | 'c'
  semicolon | ';'
  space     | ' '
  pound     | '£'
  smudged   | '▒'
}

type Glyphs = List<Glyph> where it.size <= 8

test "the readings are exactly the lines that are tried and pass, each once" (
  sum: checksum.Sum,
  modulus: TinyModulus,
  counts_spaces: Bool,
  is_capitals_only: Bool,
  first: u8,
  glyphs: Glyphs,
  check: u8,
) {
  set_time_limit(120s)
  scheme = Scheme { sum, modulus, counts_spaces, is_capitals_only }
  printed = Int(check) % modulus
  start = ["0", "1", "5", "▒"][first % 4]
  line = Entry.parse(start + text_of(glyphs.map(glyph => glyph.char)), "{printed}")
  is_sound = not line.typed.contains("▒") and model.value(scheme, line.typed) == printed
  expected = model.candidates(line.typed.char_list())
    .filter(text => not is_sound and text[0].is_digit() and model.value(scheme, text) == printed)
  expect find(scheme, line, []).readings.sorted()
    == model.offers(scheme, expected.keys(), line.typed)
}

test "what's on the page is offered, once, after any slip that's searched for" (
  scheme: Scheme,
  body: Body,
  place: u8,
  other: u8,
) {
  page = page_of(body)
  at = 3 + place % (body.size - 1)
  var typed = copy page
  match other % 3 {
    0 => typed.swap(at, at + 1)
    1 => {
      similar = model.confused_with(page[at])
      if not similar.is_empty() { typed[at] = similar[other % similar.size] }
    }
    else => {
      typed[at] = smudge
      typed[3 + other % body.size] = smudge
    }
  }

  printed = model.value(scheme, text_of(page))
  found = offered(scheme, text_of(typed), text_of(page))
  goes_unnoticed = not typed.has(smudge) and model.value(scheme, text_of(typed)) == printed
  offers = model.offers(scheme, [text_of(page)], text_of(typed))
  for offer in offers { expect found.has(offer) == not goes_unnoticed }
  expect offers.has(text_of(page)) or not found.has(text_of(page))

  expect found.all(line => model.value(scheme, line) == printed)
  expect Set.of(found).size == found.size
}

test "a reading that spells BASIC comes first" {
  scheme = each(Scheme {}, weighted)
  expect offered(scheme, "10 PR▒▒T X", "10 PRINT X")[0] == "10 PRINT X"
  expect offered(scheme, "10 G▒SU▒ 90", "10 GOSUB 90")[0] == "10 GOSUB 90"
}

fn clued(scheme: Scheme, line: Str, check: Str, clues: List<Clue>) -> List<Text> {
  find(scheme, Entry.parse(line, check), clues).readings.sorted()
}

fn told(scheme: Scheme, line: Str, check: Str, clues: List<Clue>) -> Text {
  typed = Entry.parse(line, check)
  wording.outcome(scheme, typed, clues, find(scheme, typed, clues))
}

test "clues narrow the readings" {
  line = "900 DATA 1▒▒"
  expect clued(Scheme {}, line, "79", []).size == 44
  expect clued(Scheme {}, line, "79", ["0-9", "0-9"])
    == [129, 138, 147, 156, 165, 174, 183, 192].map(number => "900 DATA {number}")
  expect clued(Scheme {}, line, "79", ["38", "0-9"]) == ["900 DATA 138", "900 DATA 183"]
  expect clued(Scheme {}, line, "79", ["3", "8"]) == ["900 DATA 138"]
  expect told(Scheme {}, line, "79", ["X", "X"]) == "Nothing passes, so a clue may be wrong."
}

test "a hyphen in a clue isn't always a range" {
  expect clued(Scheme {}, "40 A=B▒C", "147", [each("", ".,")]) == ["40 A=B,C"]
  expect clued(Scheme {}, "40 A=B▒C", "147", ["+-/"]).is_empty()
}

test "three smudges are searched once their clues leave few enough ways" {
  line = "910 DATA 1▒9,▒2,2▒8"
  expect told(weighted, line, "199", [each("", "0-9"), "", ""]).contains("clues would help")
  expect clued(weighted, line, "199", ["0-9", "0-9", "0-9"])
    == ["910 DATA 129,22,238", "910 DATA 129,62,208", "910 DATA 169,32,208"]
  expect clued(weighted, line, "199", ["0-9", "38", "0-9"]) == ["910 DATA 169,32,208"]
}

test "10,000 ways are all tried, and beyond that none is" {
  line = "920 DATA ▒▒▒▒"
  found = clued(weighted, line, "197", ["0-9", "0-9", "0-9", each("0-9", "0-90-9")])
  expect found.size == 32 and found.has("920 DATA 1234")
  expect told(weighted, line, "197", ["0-9", "0-9", "0-9", "0-9."]).contains("clues would help")
}

test "forty smudges are searched only with clues" {
  line = "920 DATA {"▒".repeat(40)}"
  page = "920 DATA {"7".repeat(40)}"
  check = "{model.value(weighted, page)}"
  expect told(weighted, line, check, []).contains("clues would help")
  expect clued(weighted, line, check, List.filled(40, "7")) == [page]
}

test "a slip is tried as well if no filling passes, and every smudge has a clue" {
  expect clued(Scheme {}, "60 GOSUB ▒O0", "123", []).is_empty()
  expect clued(Scheme {}, "60 GOSUB ▒O0", "123", ["56"]) == ["60 G0SUB 5O0", "60 GOSUB 500"]
}

fn finds(scheme: Scheme, typed: Str, clues: List<Clue>, page: Str) -> Bool {
  clued(scheme, typed, "{model.value(scheme, page)}", clues).has(page)
}

// Under this modulus, a filling seldom passes by chance.
const exact = Scheme { sum: :weighted, modulus: 65_536 }

test "that slip is a lookalike, a run of one or a swap, among the legible characters" {
  expect finds(exact, "10 GOTO ▒OO", ["5"], "10 GOTO 500")
  expect finds(exact, "10 GOOT ▒", ["5"], "10 GOTO 5")
  expect not finds(exact, "10 GOTO ▒0", ["5"], "10 GOTO 05")
  expect not finds(exact, "10 GOTO ▒0", ["5"], "10 GOTO 60")
  expect not finds(exact, "10 GOTO O▒O", ["O"], each("10 GOTO 000", "10 GOTO 0O0"))
}

test "no slip is tried beyond 100 ways, or while a smudge has no clue" {
  (typed, page) = ("10 PR1NT ▒▒", "10 PRINT 12")
  expect finds(exact, typed, ["0-9", "0-9"], page)
  expect not finds(exact, typed, each(["0-9", "0-9."], ["1", ""]), page)
  expect finds(exact, typed, ["1", text_of(model.printable)], page)
}

// Each smudge, with the legible characters that follow it.
type Legible = List<Glyph> where it.size <= 3
type Smudges = List<(KnownClue, Legible)> where 1 <= it.size <= 4

test "with clues, the readings are exactly the lines that are tried and pass, each once" (
  sum: checksum.Sum,
  modulus: u8,
  counts_spaces: Bool,
  is_capitals_only: Bool,
  has_number: Bool,
  smudges: Smudges,
  check: u8,
) {
  set_time_limit(120s)
  scheme = Scheme { sum, modulus: 2 + modulus % 40, counts_spaces, is_capitals_only }
  printed = Int(check) % scheme.modulus
  stretches = smudges.map(((_, glyphs)) => {
    "▒" + text_of(glyphs.map(glyph => if glyph is :smudged { 'O' } else { glyph.char }))
  })

  line = Entry.parse((if has_number { "10" } else { "" }) + stretches.join(""), "{printed}")
  clues = smudges.map(((known, _)) => known)
  expected = model.readings(scheme, line.typed, clues, printed)
  expect find(scheme, line, clues.map(known => Clue(known.text))).readings.sorted()
    == model.offers(scheme, expected, line.typed, clues)
}

test "what's on the page is offered after a smudge and a slip, unless a filling passes by itself" (
  scheme: Scheme,
  body: Body,
  place: u8,
  pick: u8,
  known: KnownClue,
) {
  legible = text_of(page_of(body))
  slipped = model.candidates(legible.char_list()).keys().filter(text => text[0].is_digit())
  page = "{slipped[pick % slipped.size]}{known.choices()[place % known.choices().size]};"
  printed = model.value(scheme, page)
  found = clued(scheme, "{legible}▒;", "{printed}", [Clue(known.text)])
  expected = model.readings(scheme, "{legible}▒;", [known], printed)
  expect found == model.offers(scheme, expected, "{legible}▒;", [known])

  filled = model.passing(scheme, model.fillings("{legible}▒;", [known]), printed)
  if filled.is_empty() and known is not :nothing {
    expect found.has(page) or scheme.is_capitals_only
    expect model.offers(scheme, [page], "{legible}▒;", [known]).all(offer => found.has(offer))
  }
}

const capitals_only = Scheme { is_capitals_only: true }

test "with capitals only, a reading that would fail in capitals isn't offered" {
  expect clued(Scheme {}, "10 EN▒", "88", []) == ["10 ENd"]
  expect clued(capitals_only, "10 EN▒", "88", []).is_empty()
  expect clued(capitals_only, "10 EN▒", "56", []) == ["10 END"]
  expect offered(capitals_only, "10 X=1", "10 X=l").is_empty()
}

test "a reading that passes in capitals too is offered in them, once" {
  // The eighth weight makes a small letter count for 256 more than its capital.
  scheme = Scheme { sum: :weighted, is_capitals_only: true }
  expect offered(weighted, "10 PRINT ▒", "10 PRINT X").sorted()
    == ["10 PRINT 8", "10 PRINT X", "10 PRINT x"]
  expect offered(scheme, "10 PRINT ▒", "10 PRINT X").sorted() == ["10 PRINT 8", "10 PRINT X"]
  expect offered(scheme, "10 PRINT 1", "10 PRINT l").has("10 PRINT L")
  expect clued(capitals_only, "10 EN▒", "56", ["Da"]) == ["10 END"]
}

test "if the line or a clue has a small letter, a reading that passes both ways is offered in both" {
  expect offered(capitals_only, "10 print abc▒", "10 print abc;").sorted()
    == ["10 PRINT ABC;", "10 print abc;"]
  expect clued(Scheme { modulus: 32, is_capitals_only: true }, "60 GOS▒B 500", "27", ["t-vU"])
    == ["60 GOSUB 500", "60 GOSuB 500"]
}

test "a line or a clue that has small letters keeps the readings that need them" {
  expect clued(capitals_only, `30 PRINT "Hi▒`, "229", []) == [`30 PRINT "Hi"`]
  expect offered(capitals_only, "10 pr1nt", "10 print").has("10 print")
  expect clued(capitals_only, "60 GOS▒B 500", "155", ["t-v"]) == ["60 GOSuB 500"]
}

test "a capital that goes against a clue isn't offered, even if it passes" {
  scheme = Scheme { modulus: 32, is_capitals_only: true }
  expect clued(scheme, "60 GOS▒B 500", "27", ["t-v"]) == ["60 GOSuB 500"]
}

test "readings that turn a line's own letters to capitals are said to assume a slip" {
  line = "10 print ab▒▒"
  some_do = "Some of these readings assume a slip as well."
  found = offered(capitals_only, line, "10 print abcD")
  expect found.has("10 PRINT ABCD") and found.has("10 print abcD")
  expect wording.slip_note(line, each(found, found.reversed())) == some_do
  expect wording.slip_note(line, ["10 PRINT ABCD"]) == "This reading assumes a slip as well."
  expect wording.slip_note(line, offered(Scheme {}, line, "10 print abcD")) is none
}
