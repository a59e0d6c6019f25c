// The typed slots that a template is made of.
import ./geometry { Extent, Side }
import ./names { Name }

pub type TypeSize = Int where 1 <= it <= 5_000    // pixels to the em
pub type LineHeight = Int where 100 <= it <= 300  // as a percentage of the type size
pub type LineCount = Int where 1 <= it <= 200

pub type Align = left | center | right
pub type VerticalAlign = top | middle | bottom

pub data TextSlot {
  name: Name,
  font: Name,
  min_size: TypeSize,
  max_size: TypeSize,
  line_height: LineHeight = 120,
  max_lines: LineCount = 200,
  align: Align = :left,
  vertical_align: VerticalAlign = :middle,
  min_width: Side = 1,
  min_height: Side = 1,
} where min_size <= max_size, "min_size can't be above max_size"

pub fn TextSlot.minimum(self) -> Extent { Extent { width: @min_width, height: @min_height } }

// The height of one line, in pixels.
pub fn TextSlot.leading(self, size: Int) -> Int { (size * @line_height).ceil_div(100) }
