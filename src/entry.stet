// A line as it was read off the page, and whether its check value bears it out.
import ./checksum { Scheme }
import ./clue { Clue }

// Stands for one character that can't be read. It's outside ASCII, since some dialect of BASIC has
// a use for every character that's in it.
pub const smudge: Char = '▒'

pub fn has_smudge(text: Str) -> Bool { text.char_list().has(smudge) }

// The positions of the smudges, in order.
pub fn smudge_places(chars: [Char]) -> List<Size> {
  claim every at in result { at < chars.size and chars[at] == smudge }
  claim every at in 0..chars.size {
    if chars[at] == smudge { result.has(at) }
  }

  claim every later in 0..result.size {
    every first in 0..later { result[first] < result[later] }
  }

  var places = List<Size>()
  for at, char in chars {
    if char == smudge { places.push(at) }
  }

  places
}

proof fn trimming_keeps_smudges(text: Str) {
  claim has_smudge(text.trim()) == has_smudge(text)

  utf8_chars_trimmed(text, code => code == Int(smudge))
}

pub fn is_digit_or_smudge(char: Char) -> Bool { char.is_digit() or char == smudge }

pub table Refusal | message: Str {
  no_number       | "A line has to start with its number."
  not_printable   | "A line can't hold a line break, a tab or another control character."
  bad_check       | "A check value is a small decimal number. Leave it empty if none is printed."
}

fn line_refusal(text: Str) -> Refusal? {
  chars = text.char_list()
  if not (chars.first() is some(first) and is_digit_or_smudge(first)) { return :no_number }
  if chars.any(char => char.is_unsafe_to_print()) { return :not_printable }
  none
}

fn is_check(text: Str) -> Bool {
  text.char_list().all(char => is_digit_or_smudge(char))
    and (text.is_empty() or has_smudge(text) or text.to_int() is not none)
}

pub type LineText = Text where line_refusal(it) is none, "isn't a numbered line"
pub type CheckText = Text where is_check(it), "isn't a check value"

// The reading that the typist picked, with the others that passed and the clues at the time.
pub data Choice { reading: LineText, rivals: List<Text>, clues: List<Clue> = [] }
  where rivals.all(rival => line_refusal(rival) is none), "has a rival that isn't a numbered line"

// `check` is empty if the magazine prints none for this line. A choice leaves `typed` as it was.
pub data Entry { typed: LineText, check: CheckText, choice: Choice? = none }

// Spaces at either end are dropped, since they can't be seen in print.
pub fn Entry.parse(line: Str, check: Str) -> Entry {
  claim if succeeds { result.choice is none }
  claim if succeeds { result.typed == line.trim() and result.check == check.trim() }
  claim if succeeds {
    has_smudge(result.typed) == has_smudge(line) and has_smudge(result.check) == has_smudge(check)
  } by {
    trimming_keeps_smudges(line)
  }

  typed = line.trim()
  digits = check.trim()
  if line_refusal(typed) is some(refusal) { fail refusal }
  if not is_check(digits) { fail Refusal.bad_check }
  Entry { typed, check: digits }
}

pub fn Entry.without_choice(self) -> Entry { Entry { typed: @typed, check: @check } }

// How many smudges were typed in the line, whether or not they've been filled since.
pub fn Entry.smudge_count(self) -> Size { smudge_places(@typed.char_list()).size }

// The check value, if all of it could be read.
pub fn Entry.printed(self) -> Int? {
  if has_smudge(@check) { none } else { @check.to_int() }
}

// What the listing says for this line.
pub fn Entry.text(self) -> Str {
  if @choice is some(choice) { choice.reading } else { @typed }
}

pub table Status | mark: Str | title: Str {
  verified       | "✓"       | "verified"
  deduced        | "~"       | "deduced"
  failing        | "✗"       | "failing"
  unreadable     | "?"       | "unreadable"
  unchecked      | "-"       | "unchecked"
}

// A reading that fills a smudge was found from the check value, which therefore can't vouch for it.
// So such a line is only `deduced`.
pub fn Entry.status(self, scheme: Scheme) -> Status {
  spec chars = (@choice?.reading else @typed).char_list()
  spec is_legible = not @typed.char_list().has(smudge)
    and not chars.has(smudge)
    and not @check.char_list().has(smudge)
  spec adds_up = @check.to_int() == checksum.defined_value(scheme, chars)
  claim (result is :verified) == (is_legible and adds_up)
  claim if result is :deduced { @choice is not none and adds_up }

  if has_smudge(@text()) or has_smudge(@check) { return :unreadable }
  printed = @printed() else return :unchecked
  if scheme.value(@text().char_list()) != printed { return :failing }
  if has_smudge(@typed) { :deduced } else { :verified }
}

// Whether the line would be verified if no reading had been chosen for it.
pub fn Entry.is_verified_as_typed(self, scheme: Scheme) -> Bool {
  @without_choice().status(scheme) is :verified
}

// Whether the readings that pass now, which are `found`, have nothing new to say of this line.
pub fn Entry.is_settled(self, scheme: Scheme, found: [Text]) -> Bool {
  choice = @choice else return @status(scheme) is :verified

  // After a change of sum, these may not be the readings that the choice was made among.
  found.has(choice.reading) and found.filter(reading => reading != choice.reading) == choice.rivals
}

// Says why the line has its status.
pub fn Entry.verdict(self, scheme: Scheme) -> Text {
  chars = @text().char_list()
  smudges = chars.count(char => char == smudge)
  if smudges > 0 {
    return "has {smudges.with_noun("unreadable character", "unreadable characters")}"
  }

  sum = "adds up to {scheme.value(chars)}"
  match @status(scheme) {
    :verified => "{sum}, as printed"
    :deduced => "{sum}, but only by a guess at what's unreadable"
    :failing => "{sum}, not {@check}"
    :unreadable => "{sum}, but the check value reads {@check}"
    :unchecked => "{sum}, with no check value to compare"
  }
}

// A line number's digits, without leading zeros. It's kept as text so that no number is too large.
pub data LineNumber { digits: Text }

// Returns the number at the start of `chars`, unless there's none or a smudge may be part of it.
pub fn LineNumber.at_start(chars: [Char]) -> LineNumber? {
  end = chars.find_where(char => not char.is_digit()) else chars.size
  if end == 0 or chars.get(end) == smudge { return none }
  start = chars[..end].find_where(char => char != '0') else (end - 1)
  LineNumber { digits: text_of(chars[start..end]) }
}

pub fn LineNumber.is_before(self, other: LineNumber) -> Bool {
  if @digits.size == other.digits.size {
    @digits < other.digits
  } else {
    @digits.size < other.digits.size
  }
}

pub fn Entry.number(self) -> LineNumber? { LineNumber.at_start(@text().char_list()) }

pub fn text_of(chars: [Char]) -> Text {
  claim result.char_list() == chars

  var text = ""
  for char in chars { text.push_char(char) }

  text
}
