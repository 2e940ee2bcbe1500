// Finds the line numbers that a line of BASIC jumps to, in the common home-computer dialects.
import ./entry { LineNumber, is_digit_or_smudge }

// Some keywords count only at the start of a statement, since they're common inside names.
table Keyword | text: Str | only_at_start: Bool {
  goto        | "GOTO"    | false
  gosub       | "GOSUB"   | false
  then        | "THEN"    | false
  otherwise   | "ELSE"    | false
  restore     | "RESTORE" | true
  resume      | "RESUME"  | true
  run         | "RUN"     | true
  remark      | "REM"     | true
  values      | "DATA"    | true
  print       | "PRINT"   | true
  input       | "INPUT"   | true
  on_error    | "ONERROR" | true
  on          | "ON"      | false
}

// What's been seen of the statement that's being read.
type Statement {
  start: Size,
  opener: Keyword? = none,
  has_on: Bool = false,
  // ON's list of targets has begun. It runs to the statement's end, and may hold expressions.
  is_in_list: Bool = false,
  open_brackets: Int = 0,
}

// Returns each target once. One that's computed, or has a smudge in it, is left out.
pub fn targets(line: Str) -> List<LineNumber> {
  // Spaces are optional in most dialects, as in IFA=1THEN90, and GO TO means GOTO.
  code = line.upper_ascii().replace(" ", "").char_list()
  var found = List<LineNumber>(), at = number_end(code, 0), statement = Statement { start: at }
  while at < code.size {
    keyword = if statement.opener is :values {
      none
    } else {
      keyword_at(code[at..], at == statement.start)
    }

    if keyword is some(word) {
      if word is :remark { break }
      if word is :on { statement.has_on = true }
      if at == statement.start { statement.opener = word }
      at += word.text.size
      if word is :goto | :gosub | :then | :otherwise | :restore | :resume | :run {
        statement.is_in_list = statement.has_on
        for target in number_list(code[at..]) {
          // After ON ERROR GOTO and RESUME, 0 doesn't name a line.
          if target.digits != "0" or statement.opener is not :on_error | :resume {
            found.push_unique(target)
          }
        }
      }

      if word is :then | :otherwise { statement = Statement { start: at } }
      continue
    }

    match code[at] {
      '"' => at += 1 + (code[at + 1..].find('"') else break)
      ':' => statement = Statement { start: at + 1 }
      '(' | '[' => statement.open_brackets += 1
      ')' | ']' => statement.open_brackets -= 1
      ',' if statement.is_in_list and statement.open_brackets <= 0 => {
        if plain_number(code[at + 1..]) is some(target) { found.push_unique(target) }
      }
      // An apostrophe begins a comment, except where some dialects use it to start a new row.
      '\'' if statement.opener is not :print | :input | :values => break
      else => {}
    }

    at += 1
  }

  found
}

fn keyword_at(code: [Char], is_at_start: Bool) -> Keyword? {
  for word in Keyword.all {
    if (is_at_start or not word.only_at_start) and begins_with(code, word.text) { return word }
  }

  none
}

fn begins_with(code: [Char], word: Str) -> Bool {
  for at, letter in word.bytes {
    if code.get(at) != Char(letter) { return false }
  }

  true
}

fn number_end(code: [Char], start: Size) -> Size {
  start + (code[start..].find_where(char => not is_digit_or_smudge(char)) else (code.size - start))
}

// Reads the numbers at the start of `code`, for as long as only commas separate them.
fn number_list(code: [Char]) -> List<LineNumber> {
  var numbers = List<LineNumber>(), start = 0
  loop {
    if plain_number(code[start..]) is some(number) { numbers.push(number) }
    end = number_end(code, start)
    if code.get(end) != ',' { return numbers }
    start = end + 1
  }
}

// The number at the start of `code`, unless it's smudged or begins a calculation.
fn plain_number(code: [Char]) -> LineNumber? {
  end = number_end(code, 0)
  is_computed = code.get(end) is some('+' | '-' | '*' | '/' | '^' | '.' | '=')
  if is_computed { none } else { LineNumber.at_start(code[..end]) }
}
