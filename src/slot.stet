// The typed slots that a template is made of.
import json { Json }
import ./geometry { Extent, Side }
import ./names { Name }

pub type Slot = text(TextSlot) | small_print(TextSlot) | picture(PictureSlot)
pub Slot is Json { tag = :member("type") }

pub fn Slot.name(self) -> Str {
  match self {
    :text(slot) | :small_print(slot) => slot.name
    :picture(slot) => slot.name
  }
}

// A picture has none.
pub fn Slot.style(self) -> TextSlot? {
  match self {
    :text(slot) | :small_print(slot) => slot
    :picture(_) => none
  }
}

pub fn Slot.minimum(self) -> Extent {
  // The promises call this too, so only this claim would notice a mistake in it.
  claim if self is :text(slot) | :small_print(slot) {
    result.width == slot.min_width and result.height == slot.min_height
  }

  claim if self is :picture(slot) {
    result.width == slot.min_width and result.height == slot.min_height
  }

  match self {
    :text(slot) | :small_print(slot) => Extent { width: slot.min_width, height: slot.min_height }
    :picture(slot) => slot.minimum()
  }
}

pub data PictureSlot { name: Name, min_width: Side, min_height: Side }

pub fn PictureSlot.minimum(self) -> Extent { Extent { width: @min_width, height: @min_height } }

pub const max_type_size = 5_000

pub type TypeSize = Int where 1 <= it <= max_type_size  // pixels to the em
pub type LineHeight = Int where 100 <= it <= 300        // as a percentage of the type size
pub type LineCount = Int where 1 <= it <= 200

pub type Align = left | center | right
pub type VerticalAlign = top | middle | bottom

pub data TextSlot {
  name: Name,
  font: Name,
  min_size: TypeSize,
  max_size: TypeSize,
  line_height: LineHeight = 120,
  max_lines: LineCount = 200,
  align: Align = :left,
  vertical_align: VerticalAlign = :middle,
  min_width: Side = 1,
  min_height: Side = 1,
} where min_size <= max_size, "min_size can't be above max_size"

// The height of one line, in pixels.
pub fn TextSlot.leading(self, size: Int) -> Int { (size * @line_height).ceil_div(100) }
