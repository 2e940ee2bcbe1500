// The editor's state, and what each command does to it.
import extra/tui { Editor }
import ./entry { Entry, Refusal }
import ./listing { Listing }
import ./survey { Survey }

// The line that's being typed, with its check value.
pub data Draft { line: Editor = Editor.new([]), check: Editor = Editor.new([]) }

pub fn Draft.entry(self) -> Entry { Entry.parse(@line.text(), @check.text()) }

pub fn Draft.is_empty(self) -> Bool { @line.text().is_empty() and @check.text().is_empty() }

pub type App {
  // It's frozen because the event loop copies the state for every key.
  pub readonly survey: Frozen<Survey>,
  // A position in the listing, or 0 if that's empty.
  pub readonly selected: Size = 0,
  pub draft: Draft = Draft {},
  // A message that's shown until the next key.
  pub notice: Text = "",
}

// Starts at the last line, where the typist left off.
pub fn App.new(take listing: Listing) -> App {
  selected = max(listing.lines.size - 1, 0)
  App { survey: Frozen.of(Survey.of(listing)), selected }
}

pub fn App.line_count(self) -> Size { @survey.listing.lines.size }

pub fn App.select(edit self, at: Size) { @selected = at }

// Every change to the listing goes through here. `apply` returns the line to select.
fn App.change(edit self, apply: fn(edit Listing) -> Size) {
  var listing = copy @survey.listing
  at = apply(edit listing)
  @survey = Frozen.of(Survey.of(listing))
  @select(at)
}

// Puts the draft in the listing, whether or not it passes. Fails if it isn't a line at all.
pub fn App.enter_draft(edit self) fails Refusal {
  entry = @draft.entry()
  near = min(@selected + 1, @line_count())
  @change((edit listing) => listing.add(entry, near))
  @draft = Draft {}
}
