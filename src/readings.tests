import ./entry { text_of }
import ./faults { lookalikes_of }
import ./readings_model as model { KnownClue }
import ./wording

const weighted = Scheme { sum: :weighted }
const capitals_only = Scheme { is_capitals_only: true }

// Under this modulus, a filling seldom passes by chance.
const exact = Scheme { sum: :weighted, modulus: 65_536 }

// The readings in the order in which they're shown.
fn offered(scheme: Scheme, line: Str, check: Int, clues: List<Clue> = []) -> List<Text> {
  find(scheme, Entry.parse(line, "{check}"), clues).readings
}

// Whether the page is offered to someone who types it as `line`, with the page's check value.
fn finds(scheme: Scheme, line: Str, page: Str, clues: List<Clue> = []) -> Bool {
  offered(scheme, line, model.value(scheme, page), clues).has(page)
}

fn told(scheme: Scheme, line: Str, check: Int, clues: List<Clue> = []) -> Text {
  typed = Entry.parse(line, "{check}")
  wording.outcome(scheme, typed, clues, find(scheme, typed, clues))
}

test "a lookalike is found, even in the line number" {
  scheme = each(Scheme {}, weighted)
  expect finds(scheme, "10 PR1NT X", "10 PRINT X")
  expect finds(scheme, "1O PRINT X", "10 PRINT X")
  expect finds(scheme, "10 PRINT X:", "10 PRINT X;")
  expect finds(scheme, "10 GOTO 1OO", "10 GOTO 100")
}

test "a swap is found under a weighted sum, at either end too" {
  expect finds(weighted, "10 PRITN X", "10 PRINT X")
  expect finds(weighted, "21 END", "12 END")
  expect finds(weighted, "12 EDN", "12 END")
}

test "all the readings that pass are offered" {
  expect offered(Scheme {}, "20 X=O+O", model.value(Scheme {}, "20 X=0+O"))
    == ["20 X=0+O", "20 X=O+0"]
}

test "a smudge is filled, and may turn out to be a space" {
  expect offered(Scheme {}, "10 PR▒NT", model.value(Scheme {}, "10 PRINT")) == ["10 PRINT"]
  expect finds(weighted, "10 PRINT▒X", "10 PRINT X")
  expect finds(weighted, "▒0 PR▒NT", "10 PRINT")
}

test "nothing is offered for a line that passes, has no check value or has too many smudges" {
  expect offered(Scheme {}, "10 END", model.value(Scheme {}, "10 END")).is_empty()
  expect find(Scheme {}, Entry.parse(each("1O END", "10 EN▒"), each("", "5▒")), []).readings
    .is_empty()
  expect offered(Scheme {}, "10 ▒▒▒", model.value(Scheme {}, "10 END")).is_empty()
}

test "a reading begins with a digit" {
  expect offered(Scheme {}, "10 END", model.value(Scheme {}, "I0 END")).is_empty()
}

test "the lookalikes are the usual pairs, and each is repaired either way round" {
  for char in model.printable {
    expect lookalikes_of(char).sorted() == model.confused_with(char).sorted()
    for other in model.confused_with(char) { expect finds(Scheme {}, "10 {char};", "10 {other};") }
  }
}

test "a reading that spells BASIC comes first" {
  scheme = each(Scheme {}, weighted)
  expect offered(scheme, "10 PR▒▒T X", model.value(scheme, "10 PRINT X"))[0] == "10 PRINT X"
  expect offered(scheme, "10 G▒SU▒ 90", model.value(scheme, "10 GOSUB 90"))[0] == "10 GOSUB 90"
}

test "clues narrow the readings" {
  line = "900 DATA 1▒▒"
  expect offered(Scheme {}, line, 79).size == 44
  expect offered(Scheme {}, line, 79, ["0-9", "0-9"]).sorted()
    == [129, 138, 147, 156, 165, 174, 183, 192].map(number => "900 DATA {number}")
  expect offered(Scheme {}, line, 79, ["38", "0-9"]).sorted() == ["900 DATA 138", "900 DATA 183"]
  expect offered(Scheme {}, line, 79, ["3", "8"]) == ["900 DATA 138"]
  expect told(Scheme {}, line, 79, ["X", "X"]) == "Nothing passes, so a clue may be wrong."
}

test "a hyphen in a clue isn't always a range" {
  expect offered(Scheme {}, "40 A=B▒C", 147, [each("", ".,")]) == ["40 A=B,C"]
  expect offered(Scheme {}, "40 A=B▒C", 147, ["+-/"]).is_empty()
}

test "three smudges are searched once their clues leave few enough ways" {
  line = "910 DATA 1▒9,▒2,2▒8"
  expect told(weighted, line, 199, [each("", "0-9"), "", ""]).contains("clues would help")
  expect offered(weighted, line, 199, ["0-9", "0-9", "0-9"]).sorted()
    == ["910 DATA 129,22,238", "910 DATA 129,62,208", "910 DATA 169,32,208"]
  expect offered(weighted, line, 199, ["0-9", "38", "0-9"]) == ["910 DATA 169,32,208"]
}

test "10,000 ways are all tried, and beyond that none is" {
  line = "920 DATA ▒▒▒▒"
  found = offered(weighted, line, 197, ["0-9", "0-9", "0-9", each("0-9", "0-90-9")])
  expect found.size == 32 and found.has("920 DATA 1234")
  expect told(weighted, line, 197, ["0-9", "0-9", "0-9", "0-9."]).contains("clues would help")
}

test "forty smudges are searched only with clues" {
  line = "920 DATA {"▒".repeat(40)}"
  page = "920 DATA {"7".repeat(40)}"
  check = model.value(weighted, page)
  expect told(weighted, line, check).contains("clues would help")
  expect offered(weighted, line, check, List.filled(40, "7")) == [page]
}

test "a slip is tried as well if no filling passes, and every smudge has a clue" {
  expect offered(Scheme {}, "60 GOSUB ▒O0", 123).is_empty()
  expect offered(Scheme {}, "60 GOSUB ▒O0", 123, ["56"]).sorted()
    == ["60 G0SUB 5O0", "60 GOSUB 500"]
}

test "that slip is a lookalike, a run of one or a swap, among the legible characters" {
  expect finds(exact, "10 GOTO ▒OO", "10 GOTO 500", ["5"])
  expect finds(exact, "10 GOOT ▒", "10 GOTO 5", ["5"])
  expect not finds(exact, "10 GOTO ▒0", "10 GOTO 05", ["5"])
  expect not finds(exact, "10 GOTO ▒0", "10 GOTO 60", ["5"])
  expect not finds(exact, "10 GOTO O▒O", each("10 GOTO 000", "10 GOTO 0O0"), ["O"])
}

test "no slip is tried beyond 100 ways, or while a smudge has no clue" {
  (typed, page) = ("10 PR1NT ▒▒", "10 PRINT 12")
  expect finds(exact, typed, page, ["0-9", "0-9"])
  expect not finds(exact, typed, page, each(["0-9", "0-9."], ["1", ""]))
  expect finds(exact, typed, page, ["1", text_of(model.printable)])
}

test "with capitals only, a reading that would fail in capitals isn't offered" {
  expect offered(Scheme {}, "10 EN▒", 88) == ["10 ENd"]
  expect offered(capitals_only, "10 EN▒", 88).is_empty()
  expect offered(capitals_only, "10 EN▒", 56) == ["10 END"]
  expect offered(capitals_only, "10 X=1", model.value(capitals_only, "10 X=l")).is_empty()
}

test "a reading that passes in capitals too is offered in them, once" {
  // The eighth weight makes a small letter count for 256 more than its capital.
  scheme = Scheme { sum: :weighted, is_capitals_only: true }
  expect offered(weighted, "10 PRINT ▒", model.value(weighted, "10 PRINT X")).sorted()
    == ["10 PRINT 8", "10 PRINT X", "10 PRINT x"]
  expect offered(scheme, "10 PRINT ▒", model.value(scheme, "10 PRINT X")).sorted()
    == ["10 PRINT 8", "10 PRINT X"]
  expect offered(scheme, "10 PRINT 1", model.value(scheme, "10 PRINT l")).has("10 PRINT L")
  expect offered(capitals_only, "10 EN▒", 56, ["Da"]) == ["10 END"]
}

test "if the line or a clue has a small letter, a reading that passes both ways is offered in both" {
  check = model.value(capitals_only, "10 print abc;")
  expect offered(capitals_only, "10 print abc▒", check).sorted()
    == ["10 PRINT ABC;", "10 print abc;"]

  scheme = Scheme { modulus: 32, is_capitals_only: true }
  expect offered(scheme, "60 GOS▒B 500", 27, ["t-vU"]).sorted() == ["60 GOSUB 500", "60 GOSuB 500"]
}

test "a line or a clue that has small letters keeps the readings that need them" {
  expect offered(capitals_only, `30 PRINT "Hi▒`, 229) == [`30 PRINT "Hi"`]
  expect finds(capitals_only, "10 pr1nt", "10 print")
  expect offered(capitals_only, "60 GOS▒B 500", 155, ["t-v"]) == ["60 GOSuB 500"]
}

test "a capital that goes against a clue isn't offered, even if it passes" {
  scheme = Scheme { modulus: 32, is_capitals_only: true }
  expect offered(scheme, "60 GOS▒B 500", 27, ["t-v"]) == ["60 GOSuB 500"]
}

test "readings that turn a line's own letters to capitals are said to assume a slip" {
  line = "10 print ab▒▒"
  some_do = "Some of these readings assume a slip as well."
  found = offered(capitals_only, line, model.value(capitals_only, "10 print abcD"))
  expect found.has("10 PRINT ABCD") and found.has("10 print abcD")
  expect wording.slip_note(line, each(found, found.reversed())) == some_do
  expect wording.slip_note(line, ["10 PRINT ABCD"]) == "This reading assumes a slip as well."
  expect wording.slip_note(line, offered(Scheme {}, line, model.value(Scheme {}, "10 print abcD")))
    is none
}

// The rest of this file compares the readings with the model's, on drawn lines.
type Printable = u8 where 32 <= it <= 126
type Body = List<Printable> where 2 <= it.size <= 30

fn page_of(body: Body) -> List<Char> { "10 ".char_list() + body.map(code => Char(code)) + [';'] }

// With a tiny modulus many readings pass, so one that's left out is noticed.
type TinyModulus = Int where 2 <= it <= 8

// Few characters, so that runs and several smudges are common.
table Glyph | char: Char {
  zero      | '0'
  letter_o  | 'O'
  five      | '5'
  letter_b  | 'B'
  small_c   | 'c'
  semicolon | ';'
  space     | ' '
  pound     | '£'
  smudged   | '▒'
}

type Glyphs = List<Glyph> where it.size <= 8

// Each smudge, with the legible characters that follow it.
type Legible = List<Glyph> where it.size <= 3
type Smudges = List<(KnownClue, Legible)> where 1 <= it.size <= 4

test "one smudge gives exactly the characters that fit" (scheme: Scheme, body: Body, place: u8) {
  page = page_of(body)
  at = 1 + place % (page.size - 1)
  (before, after) = (text_of(page[..at]), text_of(page[at + 1..]))
  printed = model.value(scheme, text_of(page))
  every_filling = List.filled_by(95, offset => "{before}{Char(u8(32 + offset))}{after}")
  fitting = every_filling.filter(line => model.value(scheme, line) == printed)
  expect offered(scheme, "{before}▒{after}", printed).sorted()
    == model.offers(scheme, fitting, "{before}▒{after}")
}

test "the readings are exactly the lines that are tried and pass, each once" (
  sum: checksum.Sum,
  modulus: TinyModulus,
  counts_spaces: Bool,
  is_capitals_only: Bool,
  first: u8,
  glyphs: Glyphs,
  check: u8,
) {
  set_time_limit(120s)
  scheme = Scheme { sum, modulus, counts_spaces, is_capitals_only }
  printed = Int(check) % modulus
  start = ["0", "1", "5", "▒"][first % 4]
  line = Entry.parse(start + text_of(glyphs.map(glyph => glyph.char)), "{printed}")
  is_sound = not line.typed.contains("▒") and model.value(scheme, line.typed) == printed
  expected = model.candidates(line.typed.char_list())
    .filter(text => not is_sound and text[0].is_digit() and model.value(scheme, text) == printed)
  expect offered(scheme, line.typed, printed).sorted()
    == model.offers(scheme, expected.keys(), line.typed)
}

test "what's on the page is offered, once, after any slip that's searched for" (
  scheme: Scheme,
  body: Body,
  place: u8,
  other: u8,
) {
  page = page_of(body)
  at = 3 + place % (body.size - 1)
  var typed = copy page
  match other % 3 {
    0 => typed.swap(at, at + 1)
    1 => {
      similar = model.confused_with(page[at])
      if not similar.is_empty() { typed[at] = similar[other % similar.size] }
    }
    else => {
      typed[at] = smudge
      typed[3 + other % body.size] = smudge
    }
  }

  printed = model.value(scheme, text_of(page))
  found = offered(scheme, text_of(typed), printed)
  goes_unnoticed = not typed.has(smudge) and model.value(scheme, text_of(typed)) == printed
  offers = model.offers(scheme, [text_of(page)], text_of(typed))
  for offer in offers { expect found.has(offer) == not goes_unnoticed }
  expect offers.has(text_of(page)) or not found.has(text_of(page))

  expect found.all(line => model.value(scheme, line) == printed)
  expect Set.of(found).size == found.size
}

test "with clues, the readings are exactly the lines that are tried and pass, each once" (
  sum: checksum.Sum,
  modulus: u8,
  counts_spaces: Bool,
  is_capitals_only: Bool,
  has_number: Bool,
  smudges: Smudges,
  check: u8,
) {
  set_time_limit(120s)
  scheme = Scheme { sum, modulus: 2 + modulus % 40, counts_spaces, is_capitals_only }
  printed = Int(check) % scheme.modulus
  stretches = smudges.map(((_, glyphs)) => {
    "▒" + text_of(glyphs.map(glyph => if glyph is :smudged { 'O' } else { glyph.char }))
  })

  line = Entry.parse((if has_number { "10" } else { "" }) + stretches.join(""), "{printed}")
  clues = smudges.map(((known, _)) => known)
  expected = model.readings(scheme, line.typed, clues, printed)
  expect offered(scheme, line.typed, printed, clues.map(known => Clue(known.text))).sorted()
    == model.offers(scheme, expected, line.typed, clues)
}

test "what's on the page is offered after a smudge and a slip, unless a filling passes by itself" (
  scheme: Scheme,
  body: Body,
  place: u8,
  pick: u8,
  known: KnownClue,
) {
  legible = text_of(page_of(body))
  slipped = model.candidates(legible.char_list()).keys().filter(text => text[0].is_digit())
  page = "{slipped[pick % slipped.size]}{known.choices()[place % known.choices().size]};"
  printed = model.value(scheme, page)
  found = offered(scheme, "{legible}▒;", printed, [Clue(known.text)]).sorted()
  expected = model.readings(scheme, "{legible}▒;", [known], printed)
  expect found == model.offers(scheme, expected, "{legible}▒;", [known])

  filled = model.passing(scheme, model.fillings("{legible}▒;", [known]), printed)
  if filled.is_empty() and known is not :nothing {
    expect found.has(page) or scheme.is_capitals_only
    expect model.offers(scheme, [page], "{legible}▒;", [known]).all(offer => found.has(offer))
  }
}
