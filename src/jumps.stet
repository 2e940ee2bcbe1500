// Finds the line numbers that a line of BASIC jumps to, in the common home-computer dialects.
import ./entry { LineNumber, is_digit_or_smudge }

// Some keywords count only at the start of a statement, since they're common inside names.
table Keyword | text: Str | only_at_start: Bool {
  goto        | "GOTO"    | false
  gosub       | "GOSUB"   | false
  then        | "THEN"    | false
  otherwise   | "ELSE"    | false
  restore     | "RESTORE" | true
  resume      | "RESUME"  | true
  run         | "RUN"     | true
  remark      | "REM"     | true
  values      | "DATA"    | true
  print       | "PRINT"   | true
  input       | "INPUT"   | true
  on_error    | "ONERROR" | true
  on          | "ON"      | false
}

// A line in capitals and without its spaces, which are optional in most dialects, as in
// IFA=1THEN90. `follows_space` has an item for each character.
type Code { chars: List<Char> = [], follows_space: List<Bool> = [] }

fn Code.of(line: Str) -> Code {
  var code = Code {}, follows_space = false
  code.chars.reserve(line.size)
  code.follows_space.reserve(line.size)
  for char in line.chars {
    if char != ' ' {
      code.chars.push(char.upper_ascii())
      code.follows_space.push(follows_space)
    }

    follows_space = char == ' '
  }

  code
}

// What's been seen of the statement that's being read.
type Statement {
  start: Size,
  opener: Keyword? = none,
  has_on: Bool = false,
  // ON's list of targets has begun. It runs to the statement's end, and may hold expressions.
  is_in_list: Bool = false,
  open_brackets: Int = 0,
}

// Returns each target once. One that's computed, or has a smudge in it, is left out.
pub fn targets(line: Str) -> List<LineNumber> {
  code = Code.of(line)
  chars = code.chars
  var found = List<LineNumber>(), at = number_end(chars, 0), statement = Statement { start: at }
  while at < chars.size {
    keyword = if statement.opener is :values {
      none
    } else {
      code.keyword_at(at, at == statement.start)
    }

    if keyword is some(word) {
      if word is :remark { break }
      if word is :on { statement.has_on = true }
      if at == statement.start { statement.opener = word }
      at += word.text.size
      if word is :goto | :gosub | :then | :otherwise | :restore | :resume | :run {
        statement.is_in_list = statement.has_on
        for target in number_list(chars[at..]) {
          // After ON ERROR GOTO and RESUME, 0 doesn't name a line.
          if target.digits != "0" or statement.opener is not :on_error | :resume {
            found.push_unique(target)
          }
        }
      }

      if word is :then | :otherwise { statement = Statement { start: at } }
      continue
    }

    match chars[at] {
      '"' => at += 1 + (chars[at + 1..].find('"') else break)
      ':' => statement = Statement { start: at + 1 }
      '(' | '[' => statement.open_brackets += 1
      ')' | ']' => statement.open_brackets -= 1
      ',' if statement.is_in_list and statement.open_brackets <= 0 => {
        if plain_number(chars[at + 1..]) is some(target) { found.push_unique(target) }
      }
      // An apostrophe begins a comment, except where some dialects use it to start a new row.
      '\'' if statement.opener is not :print | :input | :values => break
      else => {}
    }

    at += 1
  }

  found
}

fn Code.keyword_at(self, at: Size, is_at_start: Bool) -> Keyword? {
  for word in Keyword.all {
    if word.only_at_start and not is_at_start or not begins_with(@chars[at..], word.text) {
      continue
    }

    may_be_variable = word is :remark | :values | :restore | :resume | :run
    if not (may_be_variable and @continues_as_variable(at + word.text.size)) { return word }
  }

  none
}

// Whether the word that ends at `word_end` is only the start of a variable that's being assigned,
// as in REMAIN=5 or DATA$(1)="A". Some dialects read the keyword even so, but a needless warning
// does less harm than a jump that's missed.
fn Code.continues_as_variable(self, word_end: Size) -> Bool {
  var end = word_end
  while end < @chars.size and not @follows_space[end] and is_in_name(@chars[end]) { end += 1 }
  end > word_end and @chars.get(end) is some('=' | '(')
}

fn is_in_name(char: Char) -> Bool {
  is_digit_or_smudge(char) or char is 'A'..='Z' | '_' | '$' | '%' | '!' | '#'
}

fn begins_with(code: [Char], word: Str) -> Bool {
  for at, letter in word.bytes {
    if code.get(at) != Char(letter) { return false }
  }

  true
}

fn number_end(code: [Char], start: Size) -> Size {
  start + (code[start..].find_where(char => not is_digit_or_smudge(char)) else (code.size - start))
}

// Reads the numbers at the start of `code`, for as long as only commas separate them.
fn number_list(code: [Char]) -> List<LineNumber> {
  var numbers = List<LineNumber>(), start = 0
  loop {
    if plain_number(code[start..]) is some(number) { numbers.push(number) }
    end = number_end(code, start)
    if code.get(end) != ',' { return numbers }
    start = end + 1
  }
}

// The number at the start of `code`, unless it's smudged or begins a calculation.
fn plain_number(code: [Char]) -> LineNumber? {
  end = number_end(code, 0)
  is_computed = code.get(end) is some('+' | '-' | '*' | '/' | '^' | '.' | '=')
  if is_computed { none } else { LineNumber.at_start(code[..end]) }
}
