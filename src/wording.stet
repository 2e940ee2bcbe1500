// What the screen and the record say of a search and its readings, and which places they show.
import ./checksum { Scheme }
import ./clue { Clue }
import ./entry { Entry, smudge, text_of }
import ./readings { Found }
import ./search

// The positions at which a reading differs from what was typed.
pub fn differences(typed: Str, reading: Str) -> List<Size> {
  before = typed.char_list()
  var positions = List<Size>()
  for at, char in reading.char_list() {
    if before.get(at) != char { positions.push(at) }
  }

  positions
}

// The positions of each change that a reading makes: of its filling, and then of its slip.
fn changes(typed: Str, reading: Str) -> List<List<Size>> {
  chars = typed.char_list()
  positions = differences(typed, reading)
  filled = positions.filter(at => chars.get(at) == smudge)
  slipped = positions.filter(at => chars.get(at) != smudge)
  if filled.is_empty() or slipped.is_empty() { [positions] } else { [filled, slipped] }
}

// What to say of readings from one search, if they fill smudges and assume a slip too.
pub fn slip_note(typed: Str, found: [Text]) -> Str? {
  samples = one_of_each_kind(found)
  slipped = samples.count(reading => changes(typed, reading).size > 1)
  if slipped == 0 { return none }
  if slipped < samples.size {
    "Some of these readings assume a slip as well."
  } else if found.size == 1 {
    "This reading assumes a slip as well."
  } else {
    "These readings assume a slip as well."
  }
}

// A search assumes a slip in all of its readings or in none. But "Capitals only" can add their
// capitals, which count as a slip if they change the line's own small letters. So there are two
// kinds, and the first of each stands for the rest, which may be too many to compare at every key.
fn one_of_each_kind(found: [Text]) -> List<Text> {
  var samples = List<Text>()
  if found.first_where(is_in_capitals) is some(first) { samples.push(first) }
  if found.first_where(reading => not is_in_capitals(reading)) is some(first) {
    samples.push(first)
  }

  samples
}

fn is_in_capitals(reading: Text) -> Bool { reading == reading.upper_ascii() }

// Where these few readings differ from each other, and then from what was typed. The start of each
// difference comes before all the rest, so that a long run can't crowd out another.
pub fn telling_places(typed: Str, shown: [Text]) -> List<Size> {
  contrasts = shown.flat_map(first => shown.map(second => differences(first, second)))
  groups = contrasts + shown.flat_map(reading => changes(typed, reading))
  groups.filter_map(group => group.first()) + groups.flat_map(group => copy group)
}

// Puts each of a reading's changes in words. Single characters are named, since they look alike on
// a screen too.
pub fn describe(typed: Str, reading: Str) -> List<Text> {
  changes(typed, reading).map(positions => {
    "{spell(typed.char_list(), positions)} → {spell(reading.char_list(), positions)}"
  })
}

fn spell(chars: [Char], positions: [Size]) -> Text {
  picked = positions.filter_map(at => chars.get(at))
  [char] = picked else return "[{text_of(picked)}]"
  match char {
    '0'..='9' => "digit {char}"
    'A'..='Z' => "letter {char}"
    'a'..='z' => "small {char}"
    ' ' => "space"
    else => "{char}"
  }
}

pub fn passing_count(found: [Text]) -> Text {
  found.size.with_noun("reading passes", "readings pass")
}

// Sums up a search, or says why it has no readings to offer.
pub fn outcome(scheme: Scheme, entry: Entry, clues: [Clue], found: Found) -> Text {
  smudges = entry.smudge_count()
  if not found.readings.is_empty() {
    "{passing_count(found.readings)}."
  } else if found.are_all_left_out {
    `Only readings with small letters pass, and "Capitals only" leaves them out.`
  } else if entry.is_verified_as_typed(scheme) {
    "It passes as it was typed."
  } else if entry.printed() is none {
    "Without a whole check value, no reading can be tested."
  } else if search.has_more_ways(clues, smudges, search.max_ways) {
    "Over {search.max_ways.with_commas()} ways to fill it are too many to try, so clues would help."
  } else if clues.any(clue => not clue.is_empty()) {
    "Nothing passes, so a clue may be wrong."
  } else if smudges > 0 {
    "No character fits, so there's probably a slip as well."
  } else {
    "No lookalike or swap fits. Compare the line and its check value with the page."
  }
}
