// The lines that have been entered, in the order of their numbers.
import json { Json }
import ./checksum { Scheme }
import ./clue { Clue, allowed_by }
import ./entry { Choice, Entry, smudge_places }
import ./readings { Found }
import ./faults

// `earlier` holds what the line said before each correction, oldest first. `clues` are the present
// ones, and each choice has its own.
pub data Line { entry: Entry, earlier: List<Entry> = [], clues: List<Clue> = [] }
  where clues.is_empty() or clues.size == entry.smudge_count(), "hasn't one clue for each smudge"

pub fn Line.goes_against_clue(self) -> Bool {
  claim result
    == (@entry.choice is some(choice)
      and not @clues.is_empty()
      and not faults.agrees(
        smudge_places(@entry.typed.char_list()),
        @clues,
        choice.reading.char_list(),
      ))

  choice = @entry.choice else return false
  if @clues.is_empty() { return false }
  reading = choice.reading.char_list()
  for index, at in smudge_places(@entry.typed.char_list()) {
    is_allowed = reading.get(at) is some(char) and allowed_by(@clues[index]).has(char)
    if not is_allowed { return true }
  }

  false
}

// What was first typed for this line.
pub spec fn Line.original(self) -> Entry { (@earlier.first() else @entry).without_choice() }

// If `was` had a chosen reading, this line still has it and its rivals, as they stand or on record.
pub spec fn Line.keeps_choice_of(self, was: Line) -> Bool {
  was.entry.choice is none or @entry == was.entry or @earlier.has(was.entry)
}

pub type Listing { pub scheme: Scheme = Scheme {}, pub readonly lines: List<Line> = [] }

pub Listing is Json { is_saved = true }

pub fn Listing.new() -> Listing { Listing {} }

// What passes now for the line at this position, if there is one, whatever was chosen for it.
// `trial_clues` are used in place of the line's own, to see what they would leave.
pub fn Listing.search(self, at: Size, trial_clues: List<Clue>? = none) -> Found {
  line = @lines.get(at) else return Found {}
  readings.find(@scheme, line.entry, trial_clues else line.clues)
}

// Adds a line and returns its position. One that has the same number stays, since either number may
// be a slip. A line whose number is smudged goes at `near`.
pub fn Listing.add(edit self, take entry: Entry, near: Size) -> Size {
  require near <= @lines.size
  proved require entry.choice is none
  claim result <= (old @lines).size and @scheme == old @scheme
  claim @lines == (old @lines)[..result] + [Line { entry: old entry }] + (old @lines)[result..]

  at = @place_for(entry, near)
  @lines.insert(at, Line { entry })
  at
}

// Corrects a line, and returns its position, which follows its number.
pub fn Listing.revise(edit self, at: Size, entry: Entry) -> Size {
  require at < @lines.size
  claim result < @lines.size and @lines[result].entry == entry
  claim without(@lines, result) == without(old @lines, at) and @scheme == old @scheme
  claim @lines[result].earlier == (old @lines)[at].history_before(entry)
  claim @lines[result].original() == (old @lines)[at].original()
  claim @lines[result].keeps_choice_of((old @lines)[at])
  claim @lines[result].clues == (old @lines)[at].clues_for(entry)

  line = @lines.remove(at)
  to = @place_for(entry, at)
  @lines.insert(to, Line {
    entry,
    earlier: line.history_before(entry),
    clues: line.clues_for(entry),
  })

  to
}

pub table ClueLoss | message: Str {
  count_changed    | "The clues were dropped, since the number of smudges has changed."
  smudge_moved     | "The clues were dropped, since a smudge has moved."
}

// Why this line loses its clues when it becomes `next`, if it has any and does lose them.
pub fn Line.clue_loss(self, next: Entry) -> ClueLoss? {
  if @clues.is_empty() { return none }
  if next.smudge_count() != @entry.smudge_count() { return :count_changed }
  if moves_a_smudge(@entry.typed.char_list(), next.typed.char_list()) { return :smudge_moved }
  none
}

// The clues that this line keeps when it becomes `next`.
fn Line.clues_for(self, next: Entry) -> List<Clue> {
  if @clue_loss(next) is none { @clues } else { [] }
}

// The text can't always tell which smudge is which. So they're paired in order, and one has moved
// unless it's as far from the line's start, or from its end, as it was.
fn moves_a_smudge(before: [Char], after: [Char]) -> Bool {
  places = smudge_places(after)
  for index, was in smudge_places(before) {
    if places[index] != was and after.size - places[index] != before.size - was { return true }
  }

  false
}

// Takes a clue for each of a line's smudges. If they're all empty, the line has no clues.
pub fn Listing.set_clues(edit self, at: Size, clues: [Clue]) {
  require at < @lines.size
  claim @lines.size == (old @lines).size and @scheme == old @scheme
  claim without(@lines, at) == without(old @lines, at)
  claim @lines[at].entry == (old @lines)[at].entry
    and @lines[at].earlier == (old @lines)[at].earlier
  claim @lines[at].clues == if clues.all(clue => clue.is_empty()) { [] } else { clues }

  if clues.all(clue => clue.is_empty()) {
    @lines[at].clues.clear()
  } else {
    // allow(slow-guard): it counts one line's smudges, once for each change of clues.
    @lines[at].clues = clues
  }
}

// What stays on record when this line becomes `next`.
fn Line.history_before(self, next: Entry) -> List<Entry> {
  claim result[..@earlier.size] == @earlier
  claim result.last() == @entry or @entry.typed == next.typed and @entry.check == next.check

  // A first choice loses nothing, since it keeps what was typed.
  is_still_known = @entry == next or @entry == next.without_choice()
  if is_still_known { @earlier } else { @earlier + [@entry] }
}

// Settles a line on one of its readings, by its position among them, or on what was typed.
pub fn Listing.choose(edit self, at: Size, pick: Size?) -> Size {
  require at < @lines.size
  spec as_typed = (old @lines)[at].entry.without_choice()
  claim result < @lines.size and @lines[result].entry.without_choice() == as_typed
  claim without(@lines, result) == without(old @lines, at) and @scheme == old @scheme
  claim @lines[result].earlier[..(old @lines)[at].earlier.size] == (old @lines)[at].earlier
  claim @lines[result].original() == (old @lines)[at].original()
  claim @lines[result].keeps_choice_of((old @lines)[at])
  claim @lines[result].clues == (old @lines)[at].clues
  claim (@lines[result].entry.choice is none) == (pick is none)
  claim if @lines[result].entry.choice is some(choice) {
    @lines[result].entry.check.to_int()
      == checksum.defined_value(@scheme, choice.reading.char_list())
  }

  claim if pick is some(position) {
    is_pick(@lines[result], (old self).search(at).readings, position)
  }

  var entry = @lines[at].entry.without_choice()
  if pick is some(position) {
    var rivals = @search(at).readings
    reading = rivals.remove(position)

    // allow(slow-guard): it looks at one line's readings, once for each choice.
    entry.choice = Choice { reading, rivals, clues: @lines[at].clues }
  }

  @revise(at, entry)
}

// The line holds the reading at this position, with all the others as its rivals, and with the
// line's present clues.
pub spec fn is_pick(line: Line, offered: [Text], position: Int) -> Bool {
  0 <= position < offered.size
    and line.entry.choice is some(choice)
    and choice.reading == offered[position]
    and choice.rivals == offered.without(position)
    and choice.clues == line.clues
}

pub fn Listing.remove(edit self, at: Size) {
  require at < @lines.size
  claim @lines == without(old @lines, at)

  _ = @lines.remove(at)
}

pub spec fn without(lines: [Line], at: Size) -> [Line] {
  if at < lines.size { lines[..at] + lines[at + 1..] } else { lines }
}

// Returns the position nearest to `near` that keeps the numbers in order. Lines whose numbers are
// smudged can lie on either side, so there may be several.
fn Listing.place_for(self, entry: Entry, near: Size) -> Size {
  require near <= @lines.size
  claim result <= @lines.size

  number = entry.number() else return near
  first_later =
    @lines.find_where(line => line.entry.number() is some(other) and number.is_before(other))
  last_earlier =
    @lines.find_last_where(line => line.entry.number() is some(other) and other.is_before(number))
  if first_later is some(later) and later < near { return later }
  if last_earlier is some(earlier) and earlier >= near { return earlier + 1 }
  near
}
