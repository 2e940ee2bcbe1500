// The editor's state, and what each command does to it.
import extra/tui { Editor }
import ./checksum { Modulus, Scheme, Sum }
import ./clue { Clue, clue_at }
import ./clue_form { ClueForm }
import ./entry { Entry, Refusal, has_smudge }
import ./listing { Line, Listing, is_pick, without }
import ./readings { Found }
import ./survey { Survey }

// The line that's being typed, with its check value. `replaces` is the position of the line that
// it corrects. No line moves while that's set.
pub data Draft {
  line: Editor = Editor.new([]),
  check: Editor = Editor.new([]),
  replaces: Size? = none,
}

pub fn Draft.entry(self) -> Entry { Entry.parse(@line.text(), @check.text()) }

pub fn Draft.is_empty(self) -> Bool {
  @line.text().is_empty() and @check.text().is_empty() and @replaces is none
}

// A scheme as it's being filled in. `sum` is a position in `Sum.all`.
pub data SchemeForm { sum: Size, modulus: Text, counts_spaces: Bool, is_capitals_only: Bool }

pub fn SchemeForm.scheme(self) -> Scheme? {
  modulus = try Modulus.of(try @modulus.trim().to_int())
  Scheme {
    sum: Sum.all[@sum],
    modulus,
    counts_spaces: @counts_spaces,
    is_capitals_only: @is_capitals_only,
  }
}

// In `picker`, row 0 keeps the line as it was typed, and the readings follow.
pub type Dialog = removal | picker(row: Size) | scheme(SchemeForm) | clues(ClueForm)

pub type App {
  // It's frozen because the event loop copies the state for every key.
  pub readonly survey: Frozen<Survey>,
  // Counts the changes to the listing.
  pub readonly revision: Int = 0,
  // A position in the listing, or 0 if that's empty.
  pub readonly selected: Size = 0,
  // The readings that pass for the selected line.
  pub readonly found: Frozen<Found>,
  pub draft: Draft = Draft {},
  pub dialog: Dialog? = none,
  // A message that's shown until the next key.
  pub notice: Text = "",
  pub save_failure: Text? = none,
}
  // The readings on offer are never those of another line, another sum or other clues.
  claim if @survey.listing.lines.get(@selected) is some(line) {
    @found.value == readings.find(@survey.listing.scheme, line.entry, line.clues)
  } else {
    @found.readings.is_empty()
  }

  // The listing is saved when its revision changes.
  claim every method {
    @survey.listing == (old @survey).listing or @revision > old @revision
  }

  // These four cover any command that's added later. `change` is private, and does as it's told.
  claim every method except [change, enter_draft, pick, remove_selected, set_clues] {
    @survey.listing.lines == (old @survey).listing.lines
  }

  claim every method except [change, set_scheme] {
    @survey.listing.scheme == (old @survey).listing.scheme
  }

  // Only `pick` chooses a reading. `set_clues` claims that it changes no line's entry.
  claim every method except [change, pick, set_clues] {
    every line in @survey.listing.lines {
      line.entry.choice is none or (old @survey).listing.lines.has(line)
    }
  }

  // Only `remove_selected` loses what was first typed for a line, or a choice that was made for it.
  claim every method except [change, remove_selected] {
    every was in (old @survey).listing.lines {
      any line in @survey.listing.lines {
        line.original() == was.original() and line.keeps_choice_of(was)
      }
    }
  }

// Starts at the last line, where the typist left off.
pub fn App.new(take listing: Listing) -> App {
  selected = max(listing.lines.size - 1, 0)
  found = Frozen.of(listing.search(selected))
  App { survey: Frozen.of(Survey.of(listing)), selected, found }
}

pub fn App.line_count(self) -> Size { @survey.listing.lines.size }

pub fn App.selected_line(self) -> read Line? { @survey.listing.lines.get(@selected) }

spec fn App.unselected_lines(self) -> [Line] { without(@survey.listing.lines, @selected) }

spec fn App.verifies_nothing_new(self, before: App) -> Bool {
  @survey.listing.scheme == before.survey.listing.scheme and every line in @survey.listing.lines {
    line.entry.status(@survey.listing.scheme) is not :verified
      or before.survey.listing.lines.has(line)
  }
}

pub fn App.select(edit self, at: Size) {
  @selected = at
  @found = Frozen.of(@survey.listing.search(at))
}

pub fn App.select_next_doubt(edit self) {
  if @survey.next_doubt(@selected) is some(at) {
    @select(at)
  } else {
    @notice = "No line is in doubt."
  }
}

// Every change to the listing goes through here. `apply` returns the line to select.
fn App.change(edit self, apply: fn(edit Listing) -> Size) {
  var listing = copy @survey.listing
  at = apply(edit listing)
  @selected = at
  @found = Frozen.of(listing.search(at))
  @survey = Frozen.of(Survey.of(listing))
  @revision += 1
}

// Puts the draft in the listing, whether or not it passes. Fails if it isn't a line at all.
pub fn App.enter_draft(edit self) fails Refusal {
  // A draft that's accepted becomes the selected line, unless it's a correction that alters
  // nothing. The other lines are just those that there were, apart from the one that it corrects.
  spec before = (old @survey).listing.lines
  claim if (old @draft).entry() returns typed {
    succeeds and match (old @draft).replaces {
      none => @selected_line()?.entry == typed and @unselected_lines() == before
      some(at) => if typed == starting_point(before[at].entry) {
        @survey.listing.lines == before
      } else {
        @selected_line()?.entry == typed and @unselected_lines() == without(before, at)
      }
    }
  } else {
    @survey.listing.lines == before
  }

  // While the draft has a smudge, entering it makes no line verified.
  claim if has_smudge((old @draft).line.text()) or has_smudge((old @draft).check.text()) {
    @verifies_nothing_new(old self)
  }

  entry = @draft.entry()

  if @draft.replaces is some(at) {
    // Passing through a line without altering it keeps its chosen reading.
    line = @survey.listing.lines[at]
    is_altered = entry != starting_point(line.entry)
    if is_altered {
      if line.clue_loss(entry) is some(loss) { @notice = loss.message }
      @change((edit listing) => listing.revise(at, entry))
    }
  } else {
    near = min(@selected + 1, @line_count())
    @change((edit listing) => listing.add(entry, near))
  }

  @draft = Draft {}
}

// Returns whether there's no draft to lose. If there is one, it tells the typist.
pub fn App.is_between_lines(edit self) -> Bool {
  if not @draft.is_empty() {
    @notice = "First enter the line that you're typing, or drop it with Esc."
  }

  @draft.is_empty()
}

pub fn App.start_correction(edit self) {
  // A line that was typed with smudges is corrected from what was typed, and not from its reading.
  claim if (old @draft).is_empty() and @selected_line() is some(line) {
    @draft.replaces == @selected
      and @draft.check.text() == line.entry.check
      and (not has_smudge(line.entry.typed) or @draft.line.text() == line.entry.typed.trim())
  }

  if not @is_between_lines() { return }
  line = @selected_line() else return
  entry = starting_point(line.entry)
  @draft = Draft {
    line: Editor.with_text(entry.typed, []),
    check: Editor.with_text(entry.check, []),
    replaces: @selected,
  }
}

// What a correction starts from. Deduced characters turn back into smudges, or entering the line
// again would pass them off as read from the page. A reading can end in a space, which a draft
// drops.
fn starting_point(entry: Entry) -> Entry {
  typed = if has_smudge(entry.typed) { entry.typed[..] } else { entry.text() }
  Entry { typed: typed.trim(), check: entry.check }
}

// The cursor starts on the chosen reading if that's still offered, and otherwise on what was typed.
// So Enter alone never picks a new reading.
pub fn App.open_picker(edit self) {
  if not @is_between_lines() { return }
  line = @selected_line() else return
  if @found.readings.is_empty() and line.entry.choice is none {
    @notice = "This line has no readings to choose from."
    return
  }

  chosen = @found.readings.find_where(reading => line.entry.choice?.reading == reading)
  @dialog = :picker(chosen.map(position => position + 1) else 0)
}

pub fn App.pick(edit self, row: Size) {
  // What's stored is the reading that was on offer in that row, with all the others as its rivals.
  claim @selected_line() is some(line)
    and if row == 0 {
      line.entry.choice is none
    } else {
      is_pick(line, (old @found).readings, row - 1)
    }

  claim @unselected_lines() == (old self).unselected_lines()

  // No choice makes a smudged line verified.
  claim if (old self).selected_line() is some(was) and has_smudge(was.entry.typed) {
    @verifies_nothing_new(old self)
  }

  at = @selected
  @dialog = none
  @change((edit listing) => listing.choose(at, if row == 0 { none } else { row - 1 }))
}

pub fn App.ask_for_clues(edit self) {
  if not @is_between_lines() { return }
  line = @selected_line() else {
    @notice = "There's no line to give clues for."
    return
  }

  if line.entry.smudge_count() == 0 {
    @notice = "This line has no smudge to give a clue for. Those in a check value take none."
    return
  }

  @dialog = :clues(ClueForm.new(line, @survey.listing.scheme, @found))
}

// Takes the dialog's fields as they now are, and works out what they would leave. It keeps no clue.
pub fn App.try_clues(edit self, take fields: List<clue_form.Field>) {
  some(:clues(form)) = edit @dialog else panic("the dialog isn't open")
  form.set_fields(fields, clues => @survey.listing.search(@selected, trial_clues: clues))
}

pub fn App.set_clues(edit self, clues: [Clue]) {
  // The selected line gets these clues. Nothing else about it changes, so nothing is chosen.
  claim @selected == old @selected and @line_count() == (old self).line_count()
  claim @unselected_lines() == (old self).unselected_lines()
  claim @selected_line() is some(line)
    and (old self).selected_line() is some(was)
    and line.entry == was.entry
    and line.earlier == was.earlier
    and every index in 0..clues.size { clue_at(line.clues, index) == clues[index] }

  // No clue makes a line verified.
  claim @survey.statuses == (old @survey).statuses

  at = @selected
  @dialog = none
  @change((edit listing) => {
    listing.set_clues(at, clues)
    at
  })
}

pub fn App.ask_to_remove(edit self) {
  if @is_between_lines() and @line_count() > 0 { @dialog = :removal }
}

pub fn App.remove_selected(edit self) {
  claim @survey.listing.lines == (old self).unselected_lines()

  at = @selected
  @dialog = none
  @change((edit listing) => {
    listing.remove(at)
    max(at - 1, 0)
  })
}

pub fn App.ask_for_scheme(edit self) {
  scheme = @survey.listing.scheme
  @dialog = :scheme(SchemeForm {
    sum: Int(scheme.sum),
    modulus: "{scheme.modulus}",
    counts_spaces: scheme.counts_spaces,
    is_capitals_only: scheme.is_capitals_only,
  })
}

// Tests every line again. None of them changes.
pub fn App.set_scheme(edit self, scheme: Scheme) {
  claim @survey.listing.scheme == scheme

  // Ticking or clearing "Capitals only" changes no line's status.
  spec was = (old @survey).listing.scheme
  claim if scheme == Scheme { ..was, is_capitals_only: scheme.is_capitals_only } {
    @survey.statuses == (old @survey).statuses
  }

  at = @selected
  @dialog = none
  @change((edit listing) => {
    listing.scheme = scheme
    at
  })
}
