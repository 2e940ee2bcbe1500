// What "Capitals only" makes of the readings that the search has found.
import ./checksum { Scheme }
import ./clue { Clue, allowed_by, clue_at }
import ./entry { smudge_places, text_of }
import ./faults { agrees }
import ./search { is_among, is_passing, passes }

pub spec fn capitals_of(chars: [Char]) -> [Char] { chars.map(char => char.upper_ascii()) }

// Whether the page is offered in capitals, which it can be only if it's still a reading in them.
spec fn is_capitalized(
  scheme: Scheme,
  typed: [Char],
  clues: [Clue],
  value: Int,
  page: [Char],
) -> Bool {
  scheme.is_capitals_only
    and is_passing(scheme, capitals_of(page), value)
    and agrees(smudge_places(typed), clues, capitals_of(page))
}

// Whether a reading may have small letters. The typist's own show that this line can have them.
pub spec fn admits_small_letters(scheme: Scheme, typed: [Char], clues: [Clue]) -> Bool {
  not scheme.is_capitals_only or (any char in typed { char is 'a'..='z' }) or any clue in clues {
    any char in clue.char_list() { char is 'a'..='z' }
  }
}

// The page is among these, unless it needs small letters that its line can't have. So are its
// capitals, if they're to be offered.
pub spec fn is_offered(
  scheme: Scheme,
  typed: [Char],
  clues: [Clue],
  value: Int,
  page: [Char],
  found: [Text],
) -> Bool {
  is_ruled_out = not admits_small_letters(scheme, typed, clues) and page != capitals_of(page)
  (is_ruled_out or is_among(page, found))
    and (not is_capitalized(scheme, typed, clues, value, page)
      or is_among(capitals_of(page), found))
}

// A capital has another code than its small letter, so each reading is tested again in capitals.
// If the line or a clue has small letters, each is kept as it was found too.
pub fn in_capitals(
  scheme: Scheme,
  found: [Text],
  typed: [Char],
  clues: [Clue],
  printed: Int,
) -> List<Text> {
  proved require scheme.is_capitals_only
  proved require every reading in found {
    is_passing(scheme, reading.char_list(), printed)
      and agrees(smudge_places(typed), clues, reading.char_list())
  }

  claim every reading in result {
    is_passing(scheme, reading.char_list(), printed)
      and agrees(smudge_places(typed), clues, reading.char_list())
  }

  claim every reading in found {
    is_offered(scheme, typed, clues, printed, reading.char_list(), result)
  }

  claim if admits_small_letters(scheme, typed, clues) {
    every reading in found { result.has(reading) }
  }

  claim every reading in result {
    (any was in found { reading.char_list() == capitals_of(was.char_list()) })
      or found.has(reading) and admits_small_letters(scheme, typed, clues)
  }

  places = smudge_places(typed)
  keeps_small = has_small_letter(typed) or clues.any(clue => has_small_letter(clue.char_list()))
  prove keeps_small == admits_small_letters(scheme, typed, clues)
  var offered = List<Text>()
  for done, reading in found {
    invariant every offer in offered {
      is_passing(scheme, offer.char_list(), printed) and agrees(places, clues, offer.char_list())
    }

    invariant every was in found[..done] {
      is_offered(scheme, typed, clues, printed, was.char_list(), offered)
    }

    invariant every was in found[..done] { not keeps_small or offered.has(was) }
    invariant every offer in offered {
      (any was in found { offer.char_list() == capitals_of(was.char_list()) })
        or found.has(offer) and keeps_small
    }

    if keeps_small { offered.push(reading) }
    chars = reading.char_list()
    capitals = chars.map(char => char.upper_ascii())
    prove capitals == capitals_of(chars)
    if passes(scheme, capitals, printed) and still_agrees(places, clues, chars, capitals) {
      offered.push(text_of(capitals))
    }
  }

  without_repeats(offered)
}

fn without_repeats(lines: [Text]) -> List<Text> {
  claim every line in lines { result.has(line) }
  claim every line in result { lines.has(line) }

  Set.of(lines).keys()
}

fn has_small_letter(chars: [Char]) -> Bool { chars.any(char => char is 'a'..='z') }

// Whether `after` agrees with the clues, given that `before` does.
fn still_agrees(places: [Size], clues: [Clue], before: [Char], after: [Char]) -> Bool {
  proved require agrees(places, clues, before) and after.size == before.size
  claim result == agrees(places, clues, after)

  for index, at in places {
    if after[at] != before[at] and not allowed_by(clue_at(clues, index)).has(after[at]) {
      return false
    }
  }

  true
}
