// How a line's readings compare with those that it would have in other circumstances.
part of readings

// The typist's own small letters show that the page may have them, whatever the box says.
pub proof fn ticking_takes_no_reading_away(scheme: Scheme, entry: Entry, clues: [Clue]) {
  require admits_small_letters(scheme, entry.typed.char_list(), clues)
  claim if find(scheme, entry, clues) returns found
      and find(scheme.with_small_letters(), entry, clues) returns if_clear {
    every reading in if_clear.readings { found.readings.has(reading) }
  }

  claim if find(scheme, entry, clues) returns found and entry.printed() is some(value) {
    every reading in search.passing_lines(scheme, entry.typed.char_list(), clues, value) {
      found.readings.has(reading)
    }
  }
}

// So no caller has to take a line's choice back before it asks for the readings.
pub proof fn a_choice_changes_no_reading(scheme: Scheme, entry: Entry, clues: [Clue]) {
  claim if find(scheme, entry, clues) returns found
      and find(scheme, entry.without_choice(), clues) returns as_typed {
    found == as_typed
  }
}
