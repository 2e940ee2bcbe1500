// The search for what a line that doesn't pass may really say.
import ./checksum { Scheme }
import ./entry { Entry, has_smudge, smudge, text_of }

// Characters that are mistaken for each other in faded print. A character can be in several groups.
const lookalike_groups = """
  0ODQ 0Oo 08 1Il|! 1i 17 2Z 38 4A 5S$ 56 6G 68 6b 89 8B 8& 9gq
  BR CG C( EF HMN IT KX MW PF PR UV VY
  Cc Kk Pp Ss Uu Vv Ww Xx Zz ce hn ij uv
  ., ,; :; "' '` ([\{< )]}> -= -_ -+ +* /7
  """

// Words that make a reading likelier. They only decide the order in which readings are shown.
const basic_words = """
  AND ASC CHR$ CLOSE CLS DATA DEF DIM ELSE END FOR GET GOSUB GOTO IF INKEY$ INPUT INT LEFT$ LEN LET
  MID$ NEXT NOT OPEN PEEK PLOT POKE PRINT READ REM RESTORE RETURN RIGHT$ RND RUN SOUND STEP STOP STR$
  TAB THEN TO VAL
  """

// Each further smudge multiplies the readings by 95. With three, thousands pass by chance.
pub const max_smudges = 2

// A guess at what's different on the page: these characters at these positions.
type Guess = List<(Size, Char)>

// Returns every reading that was tried and that produces the printed check value, likeliest first.
// A line that passes as it's typed has none, and nor does one whose check value isn't known.
pub fn find(scheme: Scheme, entry: Entry) -> List<Text> {
  claim every reading in result {
    entry.check.to_int() == checksum.defined_value(scheme, reading.char_list())
  }

  claim every reading in result { not reading.char_list().has(smudge) }

  printed = entry.printed() else return []
  typed = entry.typed.char_list()
  if passes(scheme, typed, printed) { return [] }

  guesses = if typed.has(smudge) { fillings(typed) } else { lookalikes(typed) + swaps(typed) }
  var found = List<Text>()
  for guess in guesses {
    chars = applied(guess, typed)
    if passes(scheme, chars, printed) { found.push(text_of(chars)) }
  }

  found.sort_by(reading => -likelihood(reading))
  found
}

// Higher for a reading that spells more BASIC, and has fewer characters that old listings seldom
// do.
fn likelihood(reading: Str) -> Int {
  spelled = basic_words.words().list().sum(word => word.size * reading.count(word))
  spelled - reading.bytes.count(byte => byte is '['..='~')
}

// A reading has to begin with a line number too.
fn passes(scheme: Scheme, chars: [Char], printed: Int) -> Bool {
  scheme.value(chars) == printed
    and not chars.has(smudge)
    and chars.first() is some(first)
    and first.is_digit()
}

fn applied(guess: Guess, typed: [Char]) -> List<Char> {
  var chars = copy typed
  for (at, char) in guess { chars[at] = char }
  chars
}

// Every way to put a printable ASCII character in place of each smudge.
fn fillings(typed: [Char]) -> List<Guess> {
  if typed.count(char => char == smudge) > max_smudges { return [] }
  var guesses: List<Guess> = [[]]
  for at, char in typed {
    if char != smudge { continue }
    var longer = List<Guess>()
    for guess in guesses {
      for code in u8(' ')..=u8('~') { longer.push(guess + [(at, Char(code))]) }
    }

    guesses = longer
  }

  guesses
}

// One character mistaken for another, or a whole run of it, as in 1OO for 100.
fn lookalikes(typed: [Char]) -> List<Guess> {
  var guesses = List<Guess>(), start = 0
  for run in typed.chunks_by(char => char) {
    for other in lookalikes_of(run[0]) {
      for at in start..start + run.size { guesses.push([(at, other)]) }
      if run.size > 1 {
        guesses.push(List.filled_by(run.size, offset => (start + offset, other)))
      }
    }

    start += run.size
  }

  guesses
}

fn lookalikes_of(char: Char) -> List<Char> {
  var others = List<Char>()
  for group in lookalike_groups.words() {
    members = group.char_list()
    if not members.has(char) { continue }
    for other in members {
      if other != char { others.push_unique(other) }
    }
  }

  others
}

// Two neighbors typed in the wrong order.
fn swaps(typed: [Char]) -> List<Guess> {
  var guesses = List<Guess>()
  for at in 1..typed.size { guesses.push([(at - 1, typed[at]), (at, typed[at - 1])]) }
  guesses
}

// The positions at which a reading differs from what was typed.
pub fn differences(typed: Str, reading: Str) -> List<Size> {
  before = typed.char_list()
  var positions = List<Size>()
  for at, char in reading.char_list() {
    if before.get(at) != char { positions.push(at) }
  }

  positions
}

// Says what a reading changes. Single characters are named, since they look alike on a screen too.
pub fn describe(typed: Str, reading: Str) -> Text {
  positions = differences(typed, reading)
  "{spell(typed.char_list(), positions)} → {spell(reading.char_list(), positions)}"
}

fn spell(chars: [Char], positions: [Size]) -> Text {
  picked = positions.filter_map(at => chars.get(at))
  [char] = picked else return "[{text_of(picked)}]"
  match char {
    '0'..='9' => "digit {char}"
    'A'..='Z' => "letter {char}"
    'a'..='z' => "small {char}"
    ' ' => "space"
    else => "{char}"
  }
}

// Sums up a search that found this many readings, or says why it could find none.
pub fn outcome(entry: Entry, count: Size) -> Text {
  smudges = entry.typed.char_list().count(char => char == smudge)
  if count > 0 {
    count.with_noun("reading passes", "readings pass") + "."
  } else if entry.printed() is none {
    "Without a whole check value, no reading can be tested."
  } else if smudges > max_smudges {
    "One check value can't settle more than {max_smudges} unreadable characters."
  } else if smudges > 0 {
    "No character fits, so there's probably a slip as well."
  } else {
    "No lookalike or swap fits. Compare the line and its check value with the page."
  }
}
