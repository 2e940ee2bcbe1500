// A listing, with all that's worked out from the whole of it. It's made afresh after each change,
// so that drawing the screen doesn't have to add up every line.
import ./checksum { Scheme }
import ./entry { Entry, LineNumber, Status, smudge }
import ./jumps
import ./listing { Line, Listing }

// Something that's amiss with a line, and that its check value can't show.
pub type Warning = missing_target(LineNumber) | repeated_number | against_clue | needless_repair

pub fn Warning.message(self) -> Text {
  match self {
    :missing_target(number) => "line {number.digits} isn't entered yet"
    :repeated_number => "another line has this number"
    :against_clue => "the chosen reading goes against a clue"
    :needless_repair => "it passes as it was typed, so the repair may be needless"
  }
}

pub type Survey {
  pub readonly listing: Listing,
  // These two have an item for each line.
  pub readonly statuses: List<Status>,
  pub readonly warnings: List<List<Warning>>,
  // The lines that are jumped to and haven't been entered, in order.
  pub readonly missing: List<LineNumber>,
}
  claim @statuses.size == @listing.lines.size
  claim every at, line in @listing.lines { @statuses[at] == line.entry.status(@listing.scheme) }
  claim @warnings.size == @listing.lines.size
  // A line is warned of just those of its jumps that lead to no line.
  claim every at, line in @listing.lines {
    every number: LineNumber {
      @warnings[at].has(:missing_target(number))
        == (jumps.targets(line.entry.text()).has(number) and not is_entered(@listing.lines, number))
    }
  }
  claim every number: LineNumber { @missing.has(number) == is_warned_of(@warnings, number) }
  claim every at, line in @listing.lines {
    @warnings[at].has(:against_clue) == line.goes_against_clue()
  }
  claim every at, line in @listing.lines {
    @warnings[at].has(:needless_repair)
      == (line.entry.choice is not none and passes_as_typed(@listing.scheme, line.entry))
  }

spec fn passes_as_typed(scheme: Scheme, entry: Entry) -> Bool {
  not entry.typed.char_list().has(smudge)
    and not entry.check.char_list().has(smudge)
    and entry.check.to_int() == checksum.defined_value(scheme, entry.typed.char_list())
}

spec fn is_entered(lines: [Line], number: LineNumber) -> Bool {
  any line in lines { line.entry.number() == number }
}

spec fn is_warned_of(warnings: [List<Warning>], number: LineNumber) -> Bool {
  any of_line in warnings { of_line.has(:missing_target(number)) }
}

pub fn Survey.of(take listing: Listing) -> Survey {
  claim result.listing == old listing

  statuses = listing.lines.map(line => line.entry.status(listing.scheme))
  uses = count_numbers(listing.lines)
  warnings = listing.lines.map(line => warnings_for(line, listing.scheme, uses))
  missing = missing_in_order(warnings)
  Survey { listing, statuses, warnings, missing }
}

fn missing_in_order(warnings: [List<Warning>]) -> List<LineNumber> {
  claim every number: LineNumber { result.has(number) == is_warned_of(warnings, number) }

  var missing = Set<LineNumber>()
  for done, of_line in warnings {
    for at, warning in of_line {
      invariant every number: LineNumber {
        missing.has(number)
          == (is_warned_of(warnings[..done], number) or of_line[..at].has(:missing_target(number)))
      }

      if warning is :missing_target(number) { missing.add(number) }
    }
  }

  var in_order = missing.keys()
  in_order.sort_with((first, second) => first.is_before(second))
  in_order
}

fn count_numbers(lines: [Line]) -> Map<LineNumber, Int> {
  claim every number: LineNumber { result.has(number) == is_entered(lines, number) }

  var uses = Map<LineNumber, Int>()
  for line in lines {
    if line.entry.number() is some(number) { uses.increment(number) }
  }

  uses
}

// `uses` counts the lines that have each number.
fn warnings_for(line: Line, scheme: Scheme, uses: Map<LineNumber, Int>) -> List<Warning> {
  claim every number: LineNumber {
    result.has(:missing_target(number))
      == (jumps.targets(line.entry.text()).has(number) and not uses.has(number))
  }

  claim result.has(:against_clue) == line.goes_against_clue()
  claim result.has(:needless_repair)
    == (line.entry.choice is not none and passes_as_typed(scheme, line.entry))

  entry = line.entry
  var warnings = List<Warning>()
  if line.goes_against_clue() { warnings.push(:against_clue) }
  if entry.choice is not none and entry.is_verified_as_typed(scheme) {
    warnings.push(:needless_repair)
  }

  if entry.number() is some(number) and uses.get(number) != 1 { warnings.push(:repeated_number) }
  targets = jumps.targets(entry.text())
  for done, target in targets {
    invariant every number: LineNumber {
      warnings.has(:missing_target(number))
        == (targets[..done].has(number) and not uses.has(number))
    }

    if not uses.has(target) { warnings.push(:missing_target(target)) }
  }

  warnings
}

pub fn Survey.is_in_doubt(self, at: Size) -> Bool {
  // A line that was typed rightly is never printed as something else in silence.
  spec entry = @listing.lines[at].entry
  claim if passes_as_typed(@listing.scheme, entry) and entry.text() != entry.typed { result }

  @statuses[at] is not :verified or not @warnings[at].is_empty()
}

// Returns the first line in doubt after `from`, going round from the end to the start.
pub fn Survey.next_doubt(self, from: Size) -> Size? {
  for step in 1..=@statuses.size {
    at = (from + step) % @statuses.size
    if @is_in_doubt(at) { return at }
  }

  none
}

pub fn Survey.count(self, status: Status) -> Size {
  claim result == @listing.lines.count(line => line.entry.status(@listing.scheme) == status)

  @statuses.count(each => each == status)
}

// Such as "3 lines: 2 verified, 1 failing".
pub fn Survey.tally(self) -> Text {
  shown = Status.all.filter(status => status is :verified or @count(status) > 0)
  counts = shown.map(status => "{@count(status).with_commas()} {status.title}")
  "{@statuses.size.with_noun("line", "lines")}: {counts.join(", ")}"
}
