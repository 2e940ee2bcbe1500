// A listing, with all that's worked out from the whole of it. It's made afresh after each change,
// so that drawing the screen doesn't have to add up every line.
import ./entry { Entry, LineNumber, Status }
import ./jumps
import ./listing { Listing }

// Something that's amiss with a line, and that its check value can't show.
pub type Warning = missing_target(LineNumber) | repeated_number

pub fn Warning.message(self) -> Text {
  match self {
    :missing_target(number) => "line {number.digits} isn't entered yet"
    :repeated_number => "another line has this number"
  }
}

pub type Survey {
  pub readonly listing: Listing,
  // These two have an item for each line.
  pub readonly statuses: List<Status>,
  pub readonly warnings: List<List<Warning>>,
  // The lines that are jumped to and haven't been entered, in order.
  pub readonly missing: List<LineNumber>,
}
  claim @statuses.size == @listing.lines.size
  claim every at, line in @listing.lines { @statuses[at] == line.entry.status(@listing.scheme) }

pub fn Survey.of(take listing: Listing) -> Survey {
  statuses = listing.lines.map(line => line.entry.status(listing.scheme))
  var uses = Map<LineNumber, Int>()
  for line in listing.lines {
    if line.entry.number() is some(number) { uses.increment(number) }
  }

  warnings = listing.lines.map(line => warnings_for(line.entry, uses))

  var missing = Set<LineNumber>()
  for of_line in warnings {
    for warning in of_line {
      if warning is :missing_target(number) { missing.add(number) }
    }
  }

  var in_order = missing.keys()
  in_order.sort_with((first, second) => first.is_before(second))
  Survey { listing, statuses, warnings, missing: in_order }
}

// `uses` counts the lines that have each number.
fn warnings_for(entry: Entry, uses: Map<LineNumber, Int>) -> List<Warning> {
  var warnings = List<Warning>()
  if entry.number() is some(number) and uses.get(number) != 1 { warnings.push(:repeated_number) }
  for target in jumps.targets(entry.text()) {
    if not uses.has(target) { warnings.push(:missing_target(target)) }
  }

  warnings
}

pub fn Survey.is_in_doubt(self, at: Size) -> Bool {
  @statuses[at] is not :verified or not @warnings[at].is_empty()
}

// Returns the first line in doubt after `from`, going round from the end to the start.
pub fn Survey.next_doubt(self, from: Size) -> Size? {
  for step in 1..=@statuses.size {
    at = (from + step) % @statuses.size
    if @is_in_doubt(at) { return at }
  }

  none
}

pub fn Survey.count(self, status: Status) -> Size {
  claim result == @listing.lines.count(line => line.entry.status(@listing.scheme) == status)

  @statuses.count(each => each == status)
}

// Such as "3 lines: 2 verified, 1 failing".
pub fn Survey.tally(self) -> Text {
  shown = Status.all.filter(status => status is :verified or @count(status) > 0)
  counts = shown.map(status => "{@count(status).with_commas()} {status.title}")
  "{@statuses.size.with_noun("line", "lines")}: {counts.join(", ")}"
}
