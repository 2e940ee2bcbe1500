// The listing's file, which holds the lines and their record together so that they can't part.
import io
import json
import sha256 { sha256 }
import ./listing { Listing }

// How long a save waits for another editor's save of the same file.
const max_wait = 2s

pub data ChangedElsewhere {}

ChangedElsewhere is Shown {
  fn text(self) -> LogLine { "something else has changed the file" }
}

// `known` has the hashes of what the file may hold without anyone else having written it. There can
// be several, since a save that reports a failure may still have replaced the file.
pub type Storage { known: List<[u8; 32]> }

// The listing is none if the file doesn't exist yet.
pub fn open(path: Path) -> (Storage, Listing?) {
  contents = io.read(path) catch io.Error { reason: :missing, .. } {
    return (Storage { known: [] }, none)
  }

  (Storage { known: [sha256(contents)] }, json.decode_saved<Listing>(contents))
}

pub fn encode(listing: Listing) -> Text { json.pretty(json.encode(listing)) + "\n" }

// Replaces the file, unless that would erase somebody else's work.
pub fn Storage.save(edit self, path: Path, listing: Listing) {
  contents = encode(listing).into_bytes()
  hash = sha256(contents)
  @known.push_unique(hash)
  io.update(path, wait: max_wait, found => {
    if found is some(bytes) and not @known.has(sha256(bytes)) { fail ChangedElsewhere {} }
    copy contents
  })

  @known = [hash]
}
