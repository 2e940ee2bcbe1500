// Why the search's guesses cover each kind of fault.
part of search

spec fn patched(guess: [(Size, Char)], typed: [Char]) -> [Char] {
  claim result.size == typed.size

  (at, char) = guess.last() else return typed
  before = patched(guess[..guess.size - 1], typed)
  if at < before.size { before.with_item_at(at, char) } else { before }
}

spec fn is_guessed(page: [Char], guesses: [Guess], typed: [Char]) -> Bool {
  any guess in guesses { patched(guess, typed) == page }
}

// The guess puts a character that its clue allows at each of these places.
spec fn is_filling(guess: [(Size, Char)], places: [Size], clues: [Clue]) -> Bool {
  guess.size == places.size and every index, at in places {
    guess[index].0 == at and allows(clue_at(clues, index), guess[index].1)
  }
}

spec fn are_fillings(guesses: [Guess], places: [Size], clues: [Clue]) -> Bool {
  (every guess in guesses { is_filling(guess, places, clues) }) and every guess: Guess {
    if is_filling(guess, places, clues) { guesses.has(guess) }
  }
}

proof fn patches_in_order(guess: [(Size, Char)], typed: [Char]) {
  require every (at, _) in guess { at < typed.size }
  require every later in 0..guess.size {
    every first in 0..later { guess[first].0 < guess[later].0 }
  }

  claim every (at, char) in guess { patched(guess, typed)[at] == char }
  claim every at in 0..typed.size {
    patched(guess, typed)[at] == typed[at] or any (place, _) in guess { place == at }
  }

  if guess.size > 0 { patches_in_order(guess[..guess.size - 1], typed) }
}

proof fn fillings_give_only_pages(guesses: [Guess], typed: [Char], clues: [Clue], page: [Char]) {
  require typed.size <= 1 << 48, are_fillings(guesses, smudge_places(typed), clues)
  claim if is_guessed(page, guesses, typed) { is_filled_in(typed, clues, page) }

  prove every guess in guesses { is_filled_in(typed, clues, patched(guess, typed)) } by {
    patches_in_order(guess, typed)
  }
}

proof fn fillings_give_page(guesses: [Guess], typed: [Char], clues: [Clue], page: [Char]) {
  require typed.size <= 1 << 48, are_fillings(guesses, smudge_places(typed), clues)
  claim if is_filled_in(typed, clues, page) { is_guessed(page, guesses, typed) }

  if is_filled_in(typed, clues, page) {
    guess = smudge_places(typed).map(at => (at, page[at]))
    patches_in_order(guess, typed)
  }
}

// The guess that puts `char` all through `start..end`.
spec fn replacing(start: Int, end: Int, char: Char) -> [(Size, Char)] {
  require 0 <= start <= end <= 1 << 48
  claim result.size == end - start
  claim every at in 0..end - start { result[at] == (start + at, char) }

  if end == start { [] } else { replacing(start, end - 1, char) + [(end - 1, char)] }
}

proof fn replacing_patches(typed: [Char], start: Int, end: Int, char: Char) {
  require 0 <= start <= end <= typed.size <= 1 << 48
  claim every at in 0..typed.size {
    patched(replacing(start, end, char), typed)[at]
      == if start <= at < end { char } else { typed[at] }
  }

  if end > start { replacing_patches(typed, start, end - 1, char) }
}

spec fn tries_in_run(guesses: [Guess], start: Size, end: Size, char: Char) -> Bool {
  start < end <= 1 << 48
    and guesses.has(replacing(start, end, char))
    and every at in start..end { guesses.has([(at, char)]) }
}

proof fn run_is_covered(typed: [Char], page: [Char], start: Size, end: Size, guesses: [Guess]) {
  require is_whole_run(typed, start, end), typed.size <= 1 << 48
  require every char: Char {
    if faults.looks_like(typed[start], char) { tries_in_run(guesses, start, end, char) }
  }

  claim if has_lookalike(typed, page, start, end) { is_guessed(page, guesses, typed) }

  prove every from in start..end {
    every to in from + 1..=typed.size {
      if faults.is_lookalike(typed, page, from, to) { is_guessed(page, guesses, typed) }
    }
  } by {
    // A whole run that starts inside this one is this one.
    prove to == from + 1 or from == start and to == end
    replacing_patches(typed, from, to, page[from])
  }
}
