fn status_of(line: Str, check: Str) -> Status { Entry.parse(line, check).status(Scheme {}) }

test "a line is verified if it adds up to its check value" {
  expect status_of("10 END", "56") == :verified
  expect status_of("  10 END ", " 056 ") == :verified
  expect status_of("10 END", "57") == :failing
  expect status_of("10 END", "312") == :failing
  expect status_of("10 END", "") == :unchecked
}

test "a smudge isn't verified, even if the placeholder's own code adds up" {
  expect status_of("10 EN▒", "{each(0..256)}") == :unreadable
  expect status_of("10 EN▒", "") == :unreadable
  expect status_of("10 END", each("5▒", "▒56", "▒")) == :unreadable
}

test "what isn't a numbered line with a check value is refused" {
  expect Entry.parse(each("", "END", "l0 END"), "1") fails :no_number
  expect Entry.parse(each("10 A\n20 B", "10\tA", "10 \x1b[2J"), "1") fails :not_printable
  expect Entry.parse(
    "10 END",
    each("x", "-1", "+1", "1 2", "99999999999999999999"),
  ) fails :bad_check
}

fn number_of(line: Str) -> Text? { Entry.parse(line, "").number()?.digits }

test "a line's number is known unless a smudge touches it" {
  expect number_of("10 END") == "10" and number_of("010END") == "10" and number_of("00") == "0"
  expect number_of("99999999999999999999 END") == "99999999999999999999"
  expect number_of(each("▒0 END", "1▒0 END", "10▒END")) is none
}

test "line numbers are ordered by value" (first: u16, second: u16) {
  expect LineNumber { digits: "{first}" }.is_before(LineNumber { digits: "{second}" })
    == (first < second)
}

fn with_choice(typed: Str, check: Str, reading: Str) -> Entry {
  Entry { typed, check, choice: Choice { reading, rivals: [] } }
}

test "a repaired slip is verified, but a filled smudge is only deduced" {
  expect with_choice("1O END", "56", "10 END").status(Scheme {}) == :verified
  expect with_choice("10 EN▒", "56", "10 END").status(Scheme {}) == :deduced
}

test "a choice that was made under another sum fails" {
  expect with_choice(each("1O END", "10 EN▒"), "56", "10 END").status(Scheme { sum: :weighted })
    == :failing
}
