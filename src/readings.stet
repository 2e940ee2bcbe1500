// The search for what a line that doesn't pass may really say.
part proofs/readings

import ./checksum { Scheme }
import ./entry { Entry, has_smudge, smudge, text_of }
import ./faults {
  has_lookalike, is_filled_in, is_searched_for, is_swapped, is_whole_run, lookalikes_of,
}

// Words that make a reading likelier. They only decide the order in which readings are shown.
const basic_words = """
  AND ASC CHR$ CLOSE CLS DATA DEF DIM ELSE END FOR GET GOSUB GOTO IF INKEY$ INPUT INT LEFT$ LEN LET
  MID$ NEXT NOT OPEN PEEK PLOT POKE PRINT READ REM RESTORE RETURN RIGHT$ RND RUN SOUND STEP STOP STR$
  TAB THEN TO VAL
  """

// Each further smudge multiplies the readings by 95. With three, thousands pass by chance.
pub const max_smudges = 2

// A guess at what's different on the page: these characters at these positions.
type Guess = List<(Size, Char)>

// A line that starts with its number, is all legible, and produces this check value.
spec fn is_passing(scheme: Scheme, chars: [Char], value: Int) -> Bool {
  chars.size > 0
    and chars[0] is '0'..='9'
    and not chars.has(smudge)
    and checksum.defined_value(scheme, chars) == value
}

// Returns every reading that was tried and that produces the printed check value, likeliest first.
// A line that passes as it's typed has none, and nor does one whose check value isn't known.
pub fn find(scheme: Scheme, entry: Entry) -> List<Text> {
  claim every reading in result {
    entry.check.to_int() == checksum.defined_value(scheme, reading.char_list())
  }

  claim every reading in result { not reading.char_list().has(smudge) }

  // No reading is left out: whatever the page says, it's offered if its fault is searched for.
  spec as_typed = entry.typed.char_list()
  claim every page: List<Char> {
    if not entry.check.char_list().has(smudge)
        and entry.check.to_int() is some(value)
        and not is_passing(scheme, as_typed, value)
        and is_searched_for(as_typed, page)
        and is_passing(scheme, page, value) {
      any reading in result { reading.char_list() == page }
    }
  }

  printed = entry.printed() else return []
  typed = entry.typed.char_list()
  if passes(scheme, typed, printed) { return [] }

  guesses = if typed.has(smudge) { fillings(typed) } else { lookalikes(typed) + swaps(typed) }
  var found = List<Text>()
  for done, guess in guesses {
    invariant every earlier in guesses[..done] {
      page = patched(earlier, typed)
      if is_passing(scheme, page, printed) {
        any reading in found { reading.char_list() == page }
      }
    }

    chars = applied(guess, typed)
    if passes(scheme, chars, printed) { found.push(text_of(chars)) }
  }

  found.sort_by(reading => -likelihood(reading))
  found
}

// Higher for a reading that spells more BASIC, and has fewer characters that old listings seldom
// do.
fn likelihood(reading: Str) -> Int {
  spelled = basic_words.words().list().sum(word => word.size * reading.count(word))
  spelled - reading.bytes.count(byte => byte is '['..='~')
}

// A reading has to begin with a line number too.
fn passes(scheme: Scheme, chars: [Char], printed: Int) -> Bool {
  scheme.value(chars) == printed
    and not chars.has(smudge)
    and chars.first() is some(first)
    and first.is_digit()
}

fn applied(guess: Guess, typed: [Char]) -> List<Char> {
  claim result == patched(guess, typed)

  var chars = copy typed
  for (at, char) in guess { chars[at] = char }

  chars
}

// Every way to put a printable ASCII character in place of each smudge.
fn fillings(typed: [Char]) -> List<Guess> {
  claim every page: List<Char> {
    if typed.count(char => char == smudge) <= 2 and is_filled_in(typed, page) {
      is_guessed(page, result, typed)
    }
  } by {
    filling_gives_page(page, typed, typed.size)
  }

  if typed.count(char => char == smudge) > max_smudges { return [] }
  var guesses: List<Guess> = [[]]
  for at, char in typed {
    invariant every page: List<Char> {
      if is_filled_in(typed, page) { guesses.has(filling_for(page, typed, at)) }
    }

    if char != smudge { continue }
    longer = with_each_character(guesses, at)
    prove every page: List<Char> {
      if is_filled_in(typed, page) { longer.has(filling_for(page, typed, at + 1)) }
    } by {
      prove page[at] is ' '..='~'
    }

    guesses = longer
  }

  guesses
}

fn with_each_character(guesses: [Guess], at: Size) -> List<Guess> {
  claim every guess in guesses {
    every char in ' '..='~' { result.has(guess + [(at, char)]) }
  }

  var longer = List<Guess>()
  for guess in guesses {
    for code in u8(' ')..=u8('~') { longer.push(guess + [(at, Char(code))]) }
  }

  longer
}

// One character mistaken for another, or a whole run of it, as in 1OO for 100.
fn lookalikes(typed: [Char]) -> List<Guess> {
  claim every page: List<Char> {
    if has_lookalike(typed, page, 0, typed.size) { is_guessed(page, result, typed) }
  }

  var guesses = List<Guess>(), start = 0
  while start < typed.size {
    invariant start == 0 or start == typed.size or typed[start - 1] != typed[start]
    invariant every page: List<Char> {
      if has_lookalike(typed, page, 0, start) { is_guessed(page, guesses, typed) }
    }

    size = typed[start..].find_where(char => char != typed[start]) else (typed.size - start)
    guesses.append(lookalikes_in_run(typed, start, start + size))
    start += size
  }

  guesses
}

fn lookalikes_in_run(typed: [Char], start: Size, end: Size) -> List<Guess> {
  proved require is_whole_run(typed, start, end)
  claim every page: List<Char> {
    if has_lookalike(typed, page, start, end) { is_guessed(page, result, typed) }
  } by {
    run_is_covered(typed, page, start, end, result)
  }

  var guesses = List<Guess>()
  others = lookalikes_of(typed[start])
  for done, other in others {
    invariant every char in others[..done] { tries_in_run(guesses, start, end, char) }

    for at in start..end { guesses.push([(at, other)]) }
    if end > start + 1 {
      guesses.push(List.filled_by(end - start, offset => (start + offset, other)))
    }
  }

  guesses
}

// Two neighbors typed in the wrong order.
fn swaps(typed: [Char]) -> List<Guess> {
  claim every page: List<Char> {
    if is_swapped(typed, page) { is_guessed(page, result, typed) }
  }

  var guesses = List<Guess>()
  for at in 1..typed.size { guesses.push([(at - 1, typed[at]), (at, typed[at - 1])]) }
  guesses
}

// The positions at which a reading differs from what was typed.
pub fn differences(typed: Str, reading: Str) -> List<Size> {
  before = typed.char_list()
  var positions = List<Size>()
  for at, char in reading.char_list() {
    if before.get(at) != char { positions.push(at) }
  }

  positions
}

// Says what a reading changes. Single characters are named, since they look alike on a screen too.
pub fn describe(typed: Str, reading: Str) -> Text {
  positions = differences(typed, reading)
  "{spell(typed.char_list(), positions)} → {spell(reading.char_list(), positions)}"
}

fn spell(chars: [Char], positions: [Size]) -> Text {
  picked = positions.filter_map(at => chars.get(at))
  [char] = picked else return "[{text_of(picked)}]"
  match char {
    '0'..='9' => "digit {char}"
    'A'..='Z' => "letter {char}"
    'a'..='z' => "small {char}"
    ' ' => "space"
    else => "{char}"
  }
}

// Sums up a search that found this many readings, or says why it could find none.
pub fn outcome(scheme: Scheme, entry: Entry, count: Size) -> Text {
  smudges = entry.typed.char_list().count(char => char == smudge)
  if count > 0 {
    count.with_noun("reading passes", "readings pass") + "."
  } else if entry.without_choice().status(scheme) is :verified {
    "It passes as it was typed."
  } else if entry.printed() is none {
    "Without a whole check value, no reading can be tested."
  } else if smudges > max_smudges {
    "One check value can't settle more than {max_smudges} unreadable characters."
  } else if smudges > 0 {
    "No character fits, so there's probably a slip as well."
  } else {
    "No lookalike or swap fits. Compare the line and its check value with the page."
  }
}
