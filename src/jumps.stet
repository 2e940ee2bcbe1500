// Finds the line numbers that a line of BASIC jumps to, in the common home-computer dialects.
import ./entry { LineNumber, is_digit_or_smudge }

// Some keywords count only at the start of a statement, since they're common inside names.
table Keyword | text: Str | only_at_start: Bool {
  goto        | "GOTO"    | false
  gosub       | "GOSUB"   | false
  then        | "THEN"    | false
  otherwise   | "ELSE"    | false
  restore     | "RESTORE" | true
  resume      | "RESUME"  | true
  run         | "RUN"     | true
  remark      | "REM"     | true
  values      | "DATA"    | true
  print       | "PRINT"   | true
  input       | "INPUT"   | true
  on_error    | "ONERROR" | true
}

// Returns each target once. One that's computed, or has a smudge in it, is left out.
pub fn targets(line: Str) -> List<LineNumber> {
  // Spaces are optional in most dialects, as in IFA=1THEN90, and GO TO means GOTO.
  code = line.upper_ascii().replace(" ", "").char_list()
  var found = List<LineNumber>(), at = number_end(code, 0), statement_start = at
  var statement: Keyword? = none
  while at < code.size {
    keyword = if statement is :values {
      none
    } else {
      keyword_at(code[at..], at == statement_start)
    }

    if keyword is some(word) {
      if word is :remark { break }
      if at == statement_start { statement = word }
      at += word.text.size
      if word is :goto | :gosub | :then | :otherwise | :restore | :resume | :run {
        for target in number_list(code[at..]) {
          // After ON ERROR GOTO and RESUME, 0 doesn't name a line.
          if target.digits != "0" or statement is not :on_error | :resume {
            found.push_unique(target)
          }
        }
      }

      if word is :then | :otherwise { (statement_start, statement) = (at, none) }
      continue
    }

    match code[at] {
      '"' => at += 1 + (code[at + 1..].find('"') else break)
      ':' => (statement_start, statement) = (at + 1, none)
      // An apostrophe begins a comment, except where some dialects use it to start a new row.
      '\'' if statement is not :print | :input | :values => break
      else => {}
    }

    at += 1
  }

  found
}

fn keyword_at(code: [Char], is_at_start: Bool) -> Keyword? {
  for word in Keyword.all {
    if (is_at_start or not word.only_at_start) and begins_with(code, word.text) { return word }
  }

  none
}

fn begins_with(code: [Char], word: Str) -> Bool {
  for at, letter in word.bytes {
    if code.get(at) != Char(letter) { return false }
  }

  true
}

fn number_end(code: [Char], start: Size) -> Size {
  start + (code[start..].find_where(char => not is_digit_or_smudge(char)) else (code.size - start))
}

// Reads the numbers at the start of `code`, which are separated by commas, as in ON X GOTO 10,,30.
fn number_list(code: [Char]) -> List<LineNumber> {
  var numbers = List<LineNumber>(), start = 0
  loop {
    end = number_end(code, start)
    is_computed = code.get(end) is some('+' | '-' | '*' | '/' | '^' | '.' | '=')
    if not is_computed and LineNumber.at_start(code[start..end]) is some(number) {
      numbers.push(number)
    }

    if code.get(end) != ',' { return numbers }
    start = end + 1
  }
}
