// A listing, with all that's worked out from the whole of it. It's made afresh after each change,
// so that drawing the screen doesn't have to add up every line.
import ./entry { Status }
import ./listing { Listing }

pub type Survey { pub readonly listing: Listing, pub readonly statuses: List<Status> }
  claim @statuses.size == @listing.lines.size
  claim every at, line in @listing.lines { @statuses[at] == line.entry.status(@listing.scheme) }

pub fn Survey.of(take listing: Listing) -> Survey {
  statuses = listing.lines.map(line => line.entry.status(listing.scheme))
  Survey { listing, statuses }
}

pub fn Survey.count(self, status: Status) -> Size {
  claim result == @listing.lines.count(line => line.entry.status(@listing.scheme) == status)

  @statuses.count(each => each == status)
}

// Such as "3 lines: 2 verified, 1 failing".
pub fn Survey.tally(self) -> Text {
  shown = Status.all.filter(status => status is :verified or @count(status) > 0)
  counts = shown.map(status => "{@count(status)} {status.title}")
  "{@statuses.size.with_noun("line", "lines")}: {counts.join(", ")}"
}
