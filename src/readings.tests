const weighted = Scheme { sum: :weighted }

// The check value, written from README.md's words. It shares nothing with the program.
fn model_value(scheme: Scheme, line: Str) -> Int {
  counted = if scheme.counts_spaces { line } else { line.replace(" ", "") }
  var sum = 0
  for at, char in counted.char_list() {
    sum += Int(char) * (if scheme.sum is :weighted { at + 1 } else { 1 })
  }

  sum % scheme.modulus
}

// What's offered to someone who types `typed` from a page that says `page`.
fn offered(scheme: Scheme, typed: Str, page: Str) -> List<Text> {
  find(scheme, Entry.parse(typed, "{model_value(scheme, page)}"))
}

test "a lookalike is found, even in the line number" {
  scheme = each(Scheme {}, weighted)
  expect offered(scheme, "10 PR1NT X", "10 PRINT X").has("10 PRINT X")
  expect offered(scheme, "1O PRINT X", "10 PRINT X").has("10 PRINT X")
  expect offered(scheme, "10 PRINT X:", "10 PRINT X;").has("10 PRINT X;")
  expect offered(scheme, "10 GOTO 1OO", "10 GOTO 100").has("10 GOTO 100")
}

test "a swap is found under a weighted sum, at either end too" {
  expect offered(weighted, "10 PRITN X", "10 PRINT X").has("10 PRINT X")
  expect offered(weighted, "21 END", "12 END").has("12 END")
  expect offered(weighted, "12 EDN", "12 END").has("12 END")
}

test "all the readings that pass are offered" {
  expect offered(Scheme {}, "20 X=O+O", "20 X=0+O") == ["20 X=0+O", "20 X=O+0"]
}

test "a smudge is filled, and may turn out to be a space" {
  expect offered(Scheme {}, "10 PR▒NT", "10 PRINT") == ["10 PRINT"]
  expect offered(weighted, "10 PRINT▒X", "10 PRINT X").has("10 PRINT X")
  expect offered(weighted, "▒0 PR▒NT", "10 PRINT").has("10 PRINT")
}

test "nothing is offered for a line that passes, has no check value or has too many smudges" {
  expect offered(Scheme {}, "10 END", "10 END").is_empty()
  expect find(Scheme {}, Entry.parse(each("1O END", "10 EN▒"), each("", "5▒"))).is_empty()
  expect offered(Scheme {}, "10 ▒▒▒", "10 END").is_empty()
}

test "a reading begins with a digit" { expect offered(Scheme {}, "10 END", "I0 END").is_empty() }

type Printable = u8 where 32 <= it <= 126
type Body = List<Printable> where 2 <= it.size <= 30

fn page_of(body: Body) -> List<Char> { "10 ".char_list() + body.map(code => Char(code)) + [';'] }

test "one smudge gives exactly the characters that fit" (scheme: Scheme, body: Body, place: u8) {
  page = page_of(body)
  at = 1 + place % (page.size - 1)
  (before, after) = (text_of(page[..at]), text_of(page[at + 1..]))
  printed = model_value(scheme, text_of(page))
  every_filling = List.filled_by(95, offset => "{before}{Char(u8(32 + offset))}{after}")
  expect offered(scheme, "{before}▒{after}", text_of(page)).sorted()
    == every_filling.filter(line => model_value(scheme, line) == printed)
}

test "what's on the page is offered, once, after any slip that's searched for" (
  scheme: Scheme,
  body: Body,
  place: u8,
  other: u8,
) {
  page = page_of(body)
  at = 3 + place % (body.size - 1)
  var typed = copy page
  match other % 3 {
    0 => typed.swap(at, at + 1)
    1 => {
      similar = lookalikes_of(page[at])
      if not similar.is_empty() { typed[at] = similar[other % similar.size] }
    }
    else => {
      typed[at] = smudge
      typed[3 + other % body.size] = smudge
    }
  }

  printed = model_value(scheme, text_of(page))
  found = offered(scheme, text_of(typed), text_of(page))
  goes_unnoticed = not typed.has(smudge) and model_value(scheme, text_of(typed)) == printed
  expect found.has(text_of(page)) == not goes_unnoticed
  expect found.all(line => model_value(scheme, line) == printed)
  expect Set.of(found).size == found.size
}

test "a change is put in words" {
  expect describe("1O END", "10 END") == "letter O → digit 0"
  expect describe("10▒END", "10 END") == "▒ → space"
  expect describe("10 EDN", "10 END") == "[DN] → [ND]"
}

test "a reading that spells BASIC comes first" {
  scheme = each(Scheme {}, weighted)
  expect offered(scheme, "10 PR▒▒T X", "10 PRINT X")[0] == "10 PRINT X"
  expect offered(scheme, "10 G▒SU▒ 90", "10 GOSUB 90")[0] == "10 GOSUB 90"
}
