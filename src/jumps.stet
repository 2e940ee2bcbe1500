// Finds the line numbers that a line of BASIC jumps to, in the common home-computer dialects.
import ./entry { LineNumber, is_digit_or_smudge }

// Where a keyword counts. Some are common inside names, so they have to begin a statement, or have
// a space after them, as in IF A=1 RUN 100.
type Place = anywhere | at_start | at_start_or_spaced

table Keyword | text: Str | place: Place        | is_jump: Bool {
  goto        | "GOTO"    | :anywhere           | true
  gosub       | "GOSUB"   | :anywhere           | true
  then        | "THEN"    | :anywhere           | true
  otherwise   | "ELSE"    | :anywhere           | true
  restore     | "RESTORE" | :at_start_or_spaced | true
  resume      | "RESUME"  | :at_start_or_spaced | true
  run         | "RUN"     | :at_start_or_spaced | true
  go_back     | "RETURN"  | :at_start_or_spaced | true
  trap        | "TRAP"    | :at_start_or_spaced | true
  remark      | "REM"     | :at_start           | false
  values      | "DATA"    | :at_start           | false
  print       | "PRINT"   | :anywhere           | false
  input       | "INPUT"   | :anywhere           | false
  on          | "ON"      | :anywhere           | false
}

// A line in capitals and without its spaces, which are optional in most dialects, as in
// IFA=1THEN90. `follows_space` has an item for each character.
type Code { chars: List<Char> = [], follows_space: List<Bool> = [] }

fn Code.of(line: Str) -> Code {
  var code = Code {}, follows_space = false
  code.chars.reserve(line.size)
  code.follows_space.reserve(line.size)
  for char in line.chars {
    if char != ' ' {
      code.chars.push(char.upper_ascii())
      code.follows_space.push(follows_space)
    }

    follows_space = char == ' '
  }

  code
}

// What's been seen of the statement that's being read.
type Statement {
  start: Size,
  is_data: Bool = false,
  // An apostrophe begins a comment, except in data, and where some dialects start a new row by it.
  allows_apostrophe: Bool = false,
  has_on: Bool = false,
  // ON's list of targets has begun. It runs to the statement's end, and may hold expressions.
  is_in_list: Bool = false,
  open_brackets: Int = 0,
}

fn Statement.note(edit self, word: Keyword, word_end: Size) {
  match word {
    :then | :otherwise => self = Statement { start: word_end }
    :goto | :gosub | :restore | :resume | :run | :go_back | :trap => @is_in_list = @has_on
    :values => (@is_data, @allows_apostrophe) = (true, true)
    :print | :input => @allows_apostrophe = true
    :on => @has_on = true
    :remark => {}
  }
}

// Returns each target once. One that's computed, or has a smudge in it, is left out.
pub fn targets(line: Str) -> List<LineNumber> {
  code = Code.of(line)
  chars = code.chars
  var found = List<LineNumber>(), at = number_end(chars, 0), statement = Statement { start: at }
  while at < chars.size {
    is_at_start = at == statement.start
    if not statement.is_data and code.keyword_at(at, is_at_start) is some(word) {
      if word is :remark { break }
      word_end = at + word.text.size
      statement.note(word, word_end)
      if word.is_jump {
        // After ON ERROR GOTO and RESUME, 0 doesn't name a line.
        skips_zero = word is :resume or word is :goto and ends_with(chars[..at], "ONERROR")
        for target in number_list(chars[word_end..]) {
          if target.digits != "0" or not skips_zero { found.push_unique(target) }
        }
      }

      // Inside a statement, a word may be a name's end and a real keyword's start, as PRINT is in
      // IF X>PRIN THEN 20.
      at = if is_at_start { word_end } else { at + 1 }
      continue
    }

    match chars[at] {
      '"' => at += 1 + (chars[at + 1..].find('"') else break)
      ':' => statement = Statement { start: at + 1 }
      '(' | '[' => statement.open_brackets += 1
      ')' | ']' => statement.open_brackets -= 1
      ',' if statement.is_in_list and statement.open_brackets <= 0 => {
        if plain_number(chars[at + 1..]) is some(target) { found.push_unique(target) }
      }
      '\'' if not statement.allows_apostrophe => break
      else => {}
    }

    at += 1
  }

  found
}

fn Code.keyword_at(self, at: Size, is_at_start: Bool) -> Keyword? {
  rest = @chars[at..]
  if not (rest.first() is some(first) and first is 'A'..='Z') { return none }
  for word in Keyword.all {
    if not begins_with(rest, word.text) { continue }
    word_end = at + word.text.size
    is_opener = is_at_start and not @continues_as_variable(word_end)
    counts = match word.place {
      :anywhere => true
      :at_start => is_opener
      :at_start_or_spaced => is_opener or @follows_space.get(word_end) == true
    }

    if counts { return word }
  }

  none
}

// Whether the word that ends at `word_end` is only the start of a variable that's being assigned,
// as in REMAIN=5 or DATA$(1)="A". Some dialects read the keyword even so, but a needless warning
// does less harm than a jump that's missed.
fn Code.continues_as_variable(self, word_end: Size) -> Bool {
  // RESTORE100ELSEA=1 is two statements.
  if begins_with(@chars[number_end(@chars, word_end)..], "ELSE") { return false }

  var end = word_end
  while end < @chars.size and not @follows_space[end] and is_in_name(@chars[end]) { end += 1 }
  end > word_end and @chars.get(end) is some('=' | '(')
}

fn is_in_name(char: Char) -> Bool {
  is_digit_or_smudge(char) or char is 'A'..='Z' | '_' | '$' | '%' | '!' | '#'
}

fn begins_with(code: [Char], word: Str) -> Bool {
  for at, letter in word.bytes {
    if code.get(at) != Char(letter) { return false }
  }

  true
}

fn ends_with(code: [Char], word: Str) -> Bool { begins_with(code.last_items(word.size), word) }

fn number_end(code: [Char], start: Size) -> Size {
  start + (code[start..].find_where(char => not is_digit_or_smudge(char)) else (code.size - start))
}

// Reads the numbers at the start of `code`, for as long as only commas separate them.
fn number_list(code: [Char]) -> List<LineNumber> {
  var numbers = List<LineNumber>(), start = 0
  loop {
    if plain_number(code[start..]) is some(number) { numbers.push(number) }
    end = number_end(code, start)
    if code.get(end) != ',' { return numbers }
    start = end + 1
  }
}

// The number at the start of `code`, unless it's smudged or begins a calculation.
fn plain_number(code: [Char]) -> LineNumber? {
  end = number_end(code, 0)
  is_computed = code.get(end) is some('+' | '-' | '*' | '/' | '^' | '.' | '=')
  if is_computed { none } else { LineNumber.at_start(code[..end]) }
}
