// The lines that have been entered, in the order of their numbers.
import ./checksum { Scheme }
import ./entry { Entry }

pub data Line { entry: Entry }

pub type Listing { pub scheme: Scheme = Scheme {}, pub readonly lines: List<Line> = [] }

pub fn Listing.new() -> Listing { Listing {} }

// Adds a line and returns its position. One that has the same number stays, since either number may
// be a slip. A line whose number is smudged goes at `near`.
pub fn Listing.add(edit self, take entry: Entry, near: Size) -> Size {
  require near <= @lines.size
  claim result <= (old @lines).size
  claim @lines == (old @lines)[..result] + [Line { entry: old entry }] + (old @lines)[result..]

  at = @place_for(entry, near)
  @lines.insert(at, Line { entry })
  at
}

// Returns the position nearest to `near` that keeps the numbers in order. Lines whose numbers are
// smudged can lie on either side, so there may be several.
fn Listing.place_for(self, entry: Entry, near: Size) -> Size {
  require near <= @lines.size
  claim result <= @lines.size

  number = entry.number() else return near
  first_later =
    @lines.find_where(line => line.entry.number() is some(other) and number.is_before(other))
  last_earlier =
    @lines.find_last_where(line => line.entry.number() is some(other) and other.is_before(number))
  if first_later is some(later) and later < near { return later }
  if last_earlier is some(earlier) and earlier >= near { return earlier + 1 }
  near
}
