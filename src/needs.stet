// The room that something needs. There's no one answer, since text can trade width for height. So
// this keeps every smallest room that will do, and combines them exactly for rows and columns. That
// is how a format is refused only if there's no way at all to divide it.
import ./geometry { Axis, Extent }

// Each room is wider and lower than the one before. If there are none, nothing is large enough.
pub type Needs { pub readonly rooms: List<Extent> }

// Any of these rooms will do.
pub fn Needs.any_of(candidates: [Extent]) -> Needs {
  claim every room in result.rooms { candidates.has(room) }

  var rooms = List<Extent>()
  for room in candidates.sorted_by(each => (each.width, each.height)) {
    if rooms.last() is some(narrower) and narrower.height <= room.height { continue }
    rooms.push(room)
  }

  Needs { rooms }
}

pub fn Needs.either(self, other: Needs) -> Needs { Needs.any_of(@rooms + other.rooms) }

pub fn Needs.fits_in(self, room: Extent) -> Bool { @rooms.any(least => least.fits_in(room)) }

// Nothing smaller than `minimum` will do.
pub spec fn Needs.asks_for(self, minimum: Extent) -> Bool {
  every room in @rooms {
    minimum.width <= room.width and minimum.height <= room.height
  }
}

// Returns the least length along `axis` that's enough, if the room stays as it is the other way.
pub fn Needs.least_along(self, axis: Axis, room: Extent) -> Int? {
  match axis {
    :horizontal => @rooms.first_where(least => least.height <= room.height)?.width
    :vertical => @rooms.last_where(least => least.width <= room.width)?.height
  }
}

// Returns what the two need, one after the other with a gap between.
pub fn Needs.joined(self, other: Needs, axis: Axis, gap: Int) -> Needs {
  match axis {
    :horizontal => @beside(other, gap)
    :vertical => @turned().beside(other.turned(), gap).turned()
  }
}

fn Needs.beside(self, other: Needs, gap: Int) -> Needs {
  var rooms = List<Extent>(), i = 0, j = 0
  while i < @rooms.size and j < other.rooms.size {
    (left, right) = (@rooms[i], other.rooms[j])
    height = max(left.height, right.height)
    rooms.push(Extent { width: left.width + gap + right.width, height })

    // More width only helps if it goes to whichever is taller.
    if left.height == height { i += 1 }
    if right.height == height { j += 1 }
  }

  Needs { rooms }
}

// Swaps widths and heights.
fn Needs.turned(self) -> Needs {
  Needs { rooms: @rooms.reversed().map(room => Extent { width: room.height, height: room.width }) }
}
