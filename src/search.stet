// The search for what a line that doesn't pass may really say.
part proofs/search

import ./checksum { Scheme }
import ./clue { Clue, allowed_by, allows, clue_at }
import ./entry { smudge, smudge_places, text_of }
import ./faults {
  agrees, are_narrow, has_lookalike, is_filled_in, is_filled_in_after_slip, is_slip, is_swapped,
  is_whole_run, lookalikes_of,
}

// The most ways of filling a line's smudges that are tried. The more, the more pass by chance.
pub const max_ways = 10_000
const max_ways_with_slip = 100

// A guess at what's different on the page: these characters at these positions.
type Guess = List<(Size, Char)>

// A line that starts with its number, is all legible, and produces this check value.
pub spec fn is_passing(scheme: Scheme, chars: [Char], value: Int) -> Bool {
  chars.size > 0
    and chars[0] is '0'..='9'
    and not chars.has(smudge)
    and checksum.defined_value(scheme, chars) == value
}

pub spec fn is_among(page: [Char], found: [Text]) -> Bool {
  any reading in found { reading.char_list() == page }
}

// Whether a slip is searched for as well as the smudges.
pub spec fn needs_slip(scheme: Scheme, typed: [Char], clues: [Clue], value: Int) -> Bool {
  are_narrow(clues, smudge_places(typed).size) and every page: List<Char> {
    not (is_filled_in(typed, clues, page) and is_passing(scheme, page, value))
  }
}

// Every line that's tried in place of what was typed, and that produces the printed check value.
// "Capitals only" plays no part here.
pub fn passing_lines(scheme: Scheme, typed: [Char], clues: [Clue], printed: Int) -> List<Text> {
  if passes(scheme, typed, printed) { return [] }
  if typed.has(smudge) {
    with_smudges_filled(scheme, typed, clues, printed)
  } else {
    passing(scheme, slips(typed), typed, printed)
  }
}

fn with_smudges_filled(scheme: Scheme, typed: [Char], clues: [Clue], printed: Int) -> List<Text> {
  spec is_searched = faults.ways(clues, smudge_places(typed).size) <= 10_000
  claim every reading in result {
    is_passing(scheme, reading.char_list(), printed)
      and agrees(smudge_places(typed), clues, reading.char_list())
  }

  claim every page: List<Char> {
    if is_searched and is_filled_in(typed, clues, page) and is_passing(scheme, page, printed) {
      is_among(page, result)
    }
  }

  claim if needs_slip(scheme, typed, clues, printed) {
    every page: List<Char> {
      if is_filled_in_after_slip(typed, clues, page) and is_passing(scheme, page, printed) {
        is_among(page, result)
      }
    }
  } else {
    every reading in result {
      is_searched and is_filled_in(typed, clues, reading.char_list())
    }
  }

  places = smudge_places(typed)
  if has_more_ways(clues, places.size, max_ways) { return [] }
  guesses = fillings(places, clues)
  found = filled_in(scheme, guesses, typed, clues, printed)
  prove if found.first() is some(first) {
    is_filled_in(typed, clues, first.char_list()) and is_passing(scheme, first.char_list(), printed)
  }

  if found.is_empty() and can_assume_slip(clues, places.size) {
    filled_in_after_slips(scheme, guesses, typed, clues, printed)
  } else {
    found
  }
}

fn filled_in(
  scheme: Scheme,
  guesses: [Guess],
  typed: [Char],
  clues: [Clue],
  printed: Int,
) -> List<Text> {
  proved require are_fillings(guesses, smudge_places(typed), clues)
  claim every reading in result {
    is_passing(scheme, reading.char_list(), printed)
      and is_filled_in(typed, clues, reading.char_list())
  } by {
    fillings_give_only_pages(guesses, typed, clues, reading.char_list())
  }

  claim every page: List<Char> {
    if is_filled_in(typed, clues, page) and is_passing(scheme, page, printed) {
      is_among(page, result)
    }
  } by {
    fillings_give_page(guesses, typed, clues, page)
  }

  passing(scheme, guesses, typed, printed)
}

fn filled_in_after_slips(
  scheme: Scheme,
  guesses: [Guess],
  typed: [Char],
  clues: [Clue],
  printed: Int,
) -> List<Text> {
  proved require are_fillings(guesses, smudge_places(typed), clues)
  claim every reading in result {
    is_passing(scheme, reading.char_list(), printed)
      and agrees(smudge_places(typed), clues, reading.char_list())
  }

  claim every page: List<Char> {
    if is_filled_in_after_slip(typed, clues, page) and is_passing(scheme, page, printed) {
      is_among(page, result)
    }
  }

  places = smudge_places(typed)
  tried = slips(typed)
  var found = List<Text>()
  for done, slip in tried {
    invariant every mended: List<Char> {
      every page: List<Char> {
        if is_guessed(mended, tried[..done], typed)
            and smudge_places(mended) == places
            and is_filled_in(mended, clues, page)
            and is_passing(scheme, page, printed) {
          is_among(page, found)
        }
      }
    }

    mended = applied(slip, typed)

    // A swap that moves a smudge isn't one of two legible neighbors.
    if smudge_places(mended) == places {
      found.append(filled_in(scheme, guesses, mended, clues, printed))
    }
  }

  found
}

fn can_assume_slip(clues: [Clue], smudges: Size) -> Bool {
  claim result == are_narrow(clues, smudges)

  has_every_clue = clues.size >= smudges and clues[..smudges].all(clue => not clue.is_empty())
  has_every_clue and not has_more_ways(clues, smudges, max_ways_with_slip)
}

pub fn has_more_ways(clues: [Clue], smudges: Size, limit: Size) -> Bool {
  claim result == (faults.ways(clues, smudges) > limit)

  // The count stops just past the limit, since that of ten smudges wouldn't fit in an Int.
  var ways = 1
  for index in 0..smudges {
    invariant ways == min(faults.ways(clues, index), limit + 1)

    ways = min(ways * allowed_by(clue_at(clues, index)).size, limit + 1)
  }

  ways > limit
}

// The lines that these guesses give, of those that pass.
fn passing(scheme: Scheme, guesses: [Guess], typed: [Char], printed: Int) -> List<Text> {
  claim every reading in result {
    is_passing(scheme, reading.char_list(), printed)
      and is_guessed(reading.char_list(), guesses, typed)
  }

  claim every page: List<Char> {
    if is_guessed(page, guesses, typed) and is_passing(scheme, page, printed) {
      is_among(page, result)
    }
  }

  var found = List<Text>()
  for guess in guesses {
    chars = applied(guess, typed)
    if passes(scheme, chars, printed) { found.push(text_of(chars)) }
  }

  found
}

// A reading has to begin with a line number too.
pub fn passes(scheme: Scheme, chars: [Char], printed: Int) -> Bool {
  scheme.value(chars) == printed
    and not chars.has(smudge)
    and chars.first() is some(first)
    and first.is_digit()
}

fn applied(guess: Guess, typed: [Char]) -> List<Char> {
  claim result == patched(guess, typed)

  var chars = copy typed
  for (at, char) in guess { chars[at] = char }

  chars
}

// Every way to put a character that its clue allows at each of these places.
fn fillings(places: [Size], clues: [Clue]) -> List<Guess> {
  claim are_fillings(result, places, clues)

  var guesses: List<Guess> = [[]]
  for index, at in places {
    invariant are_fillings(guesses, places[..index], clues)

    longer = with_each_character(guesses, at, allowed_by(clue_at(clues, index)))
    prove every guess: Guess {
      if is_filling(guess, places[..index + 1], clues) { longer.has(guess) }
    } by {
      prove is_filling(guess[..index], places[..index], clues)
      prove guess == guess[..index] + [(at, guess[index].1)]
    }

    guesses = longer
  }

  guesses
}

fn with_each_character(guesses: [Guess], at: Size, chars: [Char]) -> List<Guess> {
  claim every guess in guesses {
    every char in chars { result.has(guess + [(at, char)]) }
  }

  claim every longer in result {
    any guess in guesses {
      any char in chars { longer == guess + [(at, char)] }
    }
  }

  var longer = List<Guess>()
  for guess in guesses {
    for char in chars { longer.push(guess + [(at, char)]) }
  }

  longer
}

fn slips(typed: [Char]) -> List<Guess> {
  claim every page: List<Char> {
    if is_slip(typed, page) { is_guessed(page, result, typed) }
  }

  lookalikes(typed) + swaps(typed)
}

// One character mistaken for another, or a whole run of it, as in 1OO for 100.
fn lookalikes(typed: [Char]) -> List<Guess> {
  claim every page: List<Char> {
    if has_lookalike(typed, page, 0, typed.size) { is_guessed(page, result, typed) }
  }

  var guesses = List<Guess>(), start = 0
  while start < typed.size {
    invariant start == 0 or start == typed.size or typed[start - 1] != typed[start]
    invariant every page: List<Char> {
      if has_lookalike(typed, page, 0, start) { is_guessed(page, guesses, typed) }
    }

    size = typed[start..].find_where(char => char != typed[start]) else (typed.size - start)
    guesses.append(lookalikes_in_run(typed, start, start + size))
    start += size
  }

  guesses
}

fn lookalikes_in_run(typed: [Char], start: Size, end: Size) -> List<Guess> {
  proved require is_whole_run(typed, start, end)
  claim every page: List<Char> {
    if has_lookalike(typed, page, start, end) { is_guessed(page, result, typed) }
  } by {
    run_is_covered(typed, page, start, end, result)
  }

  var guesses = List<Guess>()
  others = lookalikes_of(typed[start])
  for done, other in others {
    invariant every char in others[..done] { tries_in_run(guesses, start, end, char) }

    for at in start..end { guesses.push([(at, other)]) }
    if end > start + 1 {
      guesses.push(List.filled_by(end - start, offset => (start + offset, other)))
    }
  }

  guesses
}

// Two neighbors typed in the wrong order.
fn swaps(typed: [Char]) -> List<Guess> {
  claim every page: List<Char> {
    if is_swapped(typed, page) { is_guessed(page, result, typed) }
  }

  var guesses = List<Guess>()
  for at in 1..typed.size { guesses.push([(at - 1, typed[at]), (at, typed[at - 1])]) }
  guesses
}
