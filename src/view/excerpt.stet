// The parts of a long line that matter, for showing it in one row.
import extra/tui
import /src/entry { text_of }

// `gap` stands for characters that are left out, and takes one column.
pub type Piece = character(at: Size) | gap

// Keeps as many of `places` as fit in `columns`, from the first on, and then what's nearest to
// them.
pub fn around(chars: [Char], places: [Size], columns: Size) -> List<Piece> {
  if tui.display_width(text_of(chars)) <= columns {
    return List.filled_by(chars.size, at => :character(at))
  }

  var excerpt = Excerpt { is_kept: List.filled(chars.size, false), room: columns - 1 }
  for at in places { excerpt.keep(chars, at) }

  centers = excerpt.positions()
  for distance in 1..columns {
    for center in centers {
      excerpt.keep(chars, center - distance)
      excerpt.keep(chars, center + distance)
    }
  }

  excerpt.pieces()
}

// It starts as one gap. `room` is the number of columns that are still free.
type Excerpt { is_kept: List<Bool>, room: Int }

// Does nothing if there's no such character, or no room for it.
fn Excerpt.keep(edit self, chars: [Char], at: Int) {
  if not @is_left_out(at) { return }

  // The character's gap is replaced by one on each side that still has something left out.
  gaps = [at - 1, at + 1].count(beside => @is_left_out(beside))
  cost = tui.display_width("{chars[at]}") + gaps - 1
  if cost <= @room {
    @is_kept[at] = true
    @room -= cost
  }
}

fn Excerpt.is_left_out(self, at: Int) -> Bool { @is_kept.get(at) == false }

fn Excerpt.positions(self) -> List<Size> {
  @pieces().filter_map(piece => if piece is :character(at) { at } else { none })
}

fn Excerpt.pieces(self) -> List<Piece> {
  var pieces = List<Piece>()
  for at, is_kept in @is_kept {
    if is_kept {
      pieces.push(:character(at))
    } else if not @is_left_out(at - 1) {
      pieces.push(:gap)
    }
  }

  pieces
}
