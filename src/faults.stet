// The ways in which a typed line can differ from the page, of those that README.md promises a
// search for. The spec functions say what each is, and know nothing of how the search goes about
// it.
import ./clue { Clue, allows, clue_at, printable }
import ./entry { smudge, smudge_places }

// Characters that are mistaken for each other in faded print. A character can be in several groups.
const lookalike_table = """
  0ODQ 0Oo 08 1Il|! 1i 17 2Z 38 4A 5S$ 56 6G 68 6b 89 8B 8& 9gq
  BR CG C( EF HMN IT KX MW PF PR UV VY
  Cc Kk Pp Ss Uu Vv Ww Xx Zz ce hn ij uv
  ., ,; :; "' '` ([\{< )]}> -= -_ -+ +* /7
  """

const lookalike_groups: List<List<Char>> = lookalike_table.words().map(group => group.char_list())

pub spec fn looks_like(char: Char, other: Char) -> Bool {
  char != other and any group in lookalike_groups { group.has(char) and group.has(other) }
}

pub fn lookalikes_of(char: Char) -> List<Char> {
  claim every other: Char { result.has(other) == looks_like(char, other) }

  var others = List<Char>()
  for group in lookalike_groups {
    if not group.has(char) { continue }
    for other in group {
      if other != char { others.push_unique(other) }
    }
  }

  others
}

pub spec fn is_searched_for(typed: [Char], clues: [Clue], page: [Char]) -> Bool {
  if typed.has(smudge) {
    ways(clues, smudge_places(typed).size) <= 10_000 and is_filled_in(typed, clues, page)
  } else {
    is_slip(typed, page)
  }
}

pub spec fn is_slip(typed: [Char], page: [Char]) -> Bool {
  is_swapped(typed, page) or has_lookalike(typed, page, 0, typed.size)
}

// With clues like these, a slip is searched for as well, if no filling passes by itself.
pub spec fn are_narrow(clues: [Clue], smudges: Size) -> Bool {
  ways(clues, smudges) <= 100 and every index in 0..smudges { not clue_at(clues, index).is_empty() }
}

// The page has one slip that leaves the smudges where they are, and has those filled in.
pub spec fn is_filled_in_after_slip(typed: [Char], clues: [Clue], page: [Char]) -> Bool {
  any mended: List<Char> {
    is_slip(typed, mended)
      and smudge_places(mended) == smudge_places(typed)
      and is_filled_in(mended, clues, page)
  }
}

// The numbers of characters that this many smudges allow, multiplied.
pub spec fn ways(clues: [Clue], smudges: Size) -> Int {
  claim result >= 0

  if smudges == 0 { return 1 }
  ways(clues, smudges - 1) * printable.count(char => allows(clue_at(clues, smudges - 1), char))
}

// The page has a character that its clue allows for each smudge, and is otherwise as typed.
pub spec fn is_filled_in(typed: [Char], clues: [Clue], page: [Char]) -> Bool {
  page.size == typed.size
    and agrees(smudge_places(typed), clues, page)
    and every at in 0..typed.size { typed[at] == smudge or page[at] == typed[at] }
}

// The page goes against none of the clues for the smudges that are at these places.
pub spec fn agrees(places: [Size], clues: [Clue], page: [Char]) -> Bool {
  every index, at in places { at < page.size and allows(clue_at(clues, index), page[at]) }
}

pub spec fn is_swapped(typed: [Char], page: [Char]) -> Bool {
  any at in 1..typed.size {
    page == typed.with_item_at(at - 1, typed[at]).with_item_at(at, typed[at - 1])
  }
}

// The only fault is a lookalike, which starts somewhere in `from..to`.
pub spec fn has_lookalike(typed: [Char], page: [Char], from: Int, to: Int) -> Bool {
  any start in from..to {
    any end in start + 1..=typed.size { is_lookalike(typed, page, start, end) }
  }
}

// The page has a lookalike in `start..end`, which is one character or a whole run of it.
pub spec fn is_lookalike(typed: [Char], page: [Char], start: Int, end: Int) -> Bool {
  0 <= start < end <= typed.size
    and page.size == typed.size
    and (end == start + 1 or is_whole_run(typed, start, end))
    and looks_like(typed[start], page[start])
    and every at in 0..typed.size {
      page[at] == if start <= at < end { page[start] } else { typed[at] }
    }
}

pub spec fn is_whole_run(chars: [Char], start: Int, end: Int) -> Bool {
  0 <= start < end <= chars.size
    and (start == 0 or chars[start - 1] != chars[start])
    and (end == chars.size or chars[end] != chars[start])
    and every at in start..end { chars[at] == chars[start] }
}
