// The readings that a line is offered: what the search finds, as "Capitals only" leaves it.
part proofs/readings

import ./capital_readings { admits_small_letters, capitals_of, in_capitals, is_offered }
import ./checksum { Scheme }
import ./clue { Clue }
import ./entry { Entry, smudge, smudge_places }
import ./faults { agrees, is_filled_in_after_slip, is_searched_for }
import ./search { is_among, is_passing, needs_slip }

// Words that make a reading likelier. They only decide the order in which readings are shown.
const basic_words = """
  AND ASC CHR$ CLOSE CLS DATA DEF DIM ELSE END FOR GET GOSUB GOTO IF INKEY$ INPUT INT LEFT$ LEN LET
  MID$ NEXT NOT OPEN PEEK PLOT POKE PRINT READ REM RESTORE RETURN RIGHT$ RND RUN SOUND STEP STOP STR$
  TAB THEN TO VAL
  """

// The readings on offer. `are_all_left_out` says that some pass, but that "Capitals only" offers
// none.
pub data Found { readings: List<Text> = [], are_all_left_out: Bool = false }

// Returns every reading that was tried and that produces the printed check value, likeliest first.
// A line that passes as it's typed has none, and nor does one whose check value isn't known.
pub fn find(scheme: Scheme, entry: Entry, clues: [Clue]) -> Found {
  claim every reading in result.readings {
    entry.check.to_int() == checksum.defined_value(scheme, reading.char_list())
  }

  claim every reading in result.readings { not reading.char_list().has(smudge) }

  // No reading goes against a clue.
  spec as_typed = entry.typed.char_list()
  claim every reading in result.readings {
    agrees(smudge_places(as_typed), clues, reading.char_list())
  }

  // No reading is left out: whatever the page says, it's offered if its fault is searched for.
  claim every page: List<Char> {
    if not entry.check.char_list().has(smudge)
        and entry.check.to_int() is some(value)
        and not is_passing(scheme, as_typed, value)
        and is_searched_for(as_typed, clues, page)
        and is_passing(scheme, page, value) {
      is_offered(scheme, as_typed, clues, value, page, result.readings)
    }
  }

  // Nor is one that needs a slip as well, when that's searched for.
  claim every page: List<Char> {
    if not entry.check.char_list().has(smudge)
        and entry.check.to_int() is some(value)
        and as_typed.has(smudge)
        and needs_slip(scheme, as_typed, clues, value)
        and is_filled_in_after_slip(as_typed, clues, page)
        and is_passing(scheme, page, value) {
      is_offered(scheme, as_typed, clues, value, page, result.readings)
    }
  }

  // Otherwise a smudged line's readings only fill it in, and beyond 10,000 ways there are none.
  claim if as_typed.has(smudge) and entry.check.to_int() is some(value) {
    needs_slip(scheme, as_typed, clues, value) or every reading in result.readings {
      is_searched_for(as_typed, clues, reading.char_list())
        or scheme.is_capitals_only and any page: List<Char> {
          is_searched_for(as_typed, clues, page) and reading.char_list() == capitals_of(page)
        }
    }
  }

  // With capitals only, a reading has small letters only if its line or a clue does.
  claim admits_small_letters(scheme, as_typed, clues) or every reading in result.readings {
    every char in reading.char_list() { char is not 'a'..='z' }
  }

  printed = entry.printed() else return Found {}
  typed = entry.typed.char_list()
  var found = search.passing_lines(scheme, typed, clues, printed)
  spec searched = found
  has_found_any = not found.is_empty()
  if scheme.is_capitals_only { found = in_capitals(scheme, found, typed, clues, printed) }
  found.sort_by(reading => -likelihood(reading))

  // Without this step, the claims that no reading is left out take a minute to prove.
  prove every page: List<Char> {
    if is_among(page, searched) { is_offered(scheme, typed, clues, printed, page, found) }
  }

  Found { readings: found, are_all_left_out: has_found_any and found.is_empty() }
}

// Higher for a reading that spells more BASIC, and has fewer characters that old listings seldom
// do.
fn likelihood(reading: Str) -> Int {
  spelled = basic_words.words().list().sum(word => word.size * reading.count(word))
  spelled - reading.bytes.count(byte => byte is '['..='~')
}
