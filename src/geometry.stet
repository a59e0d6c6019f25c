// Rectangles in whole pixels. The origin is at the top left, and y grows downward.
import json { Json }

// The longest side of a format. An A0 poster at 300 dpi is 14,043 pixels high.
pub const max_side = 20_000

pub type Length = Int where 0 <= it <= max_side
pub type Side = Int where 1 <= it <= max_side

pub data Extent { width: Int, height: Int }

pub data Rect { x: Int, y: Int, width: Int, height: Int }
pub Rect is Json

pub fn Rect.extent(self) -> Extent { Extent { width: @width, height: @height } }

pub fn Extent.area(self) -> Int { @width * @height }

pub fn Extent.fits_in(self, room: Extent) -> Bool {
  @width <= room.width and @height <= room.height
}

pub spec fn is_inside(inner: Rect, outer: Rect) -> Bool {
  outer.x <= inner.x <= inner.x + inner.width <= outer.x + outer.width
    and outer.y <= inner.y <= inner.y + inner.height <= outer.y + outer.height
}

// The two may touch, but share no pixel.
pub spec fn are_apart(a: Rect, b: Rect) -> Bool {
  a.x + a.width <= b.x or b.x + b.width <= a.x or a.y + a.height <= b.y or b.y + b.height <= a.y
}

// Scaled by just enough to cover the box, the crop sticks out of it by less than a pixel.
pub spec fn covers_closely(crop: Extent, box: Extent) -> Bool {
  if crop.width * box.height >= box.width * crop.height {
    crop.width * box.height < (box.width + 1) * crop.height  // It's as high as the box.
  } else {
    crop.height * box.width < (box.height + 1) * crop.width  // It's as wide as the box.
  }
}

// The direction in which a row or a column lines up its parts.
pub type Axis = horizontal | vertical

pub fn Extent.length_along(self, axis: Axis) -> Int {
  if axis is :horizontal { @width } else { @height }
}

pub fn Extent.with_length(self, axis: Axis, length: Int) -> Extent {
  match axis {
    :horizontal => Extent { ..self, width: length }
    :vertical => Extent { ..self, height: length }
  }
}

// Returns the strip that starts `offset` pixels along the axis, and goes all the way across it.
pub fn Rect.strip(self, axis: Axis, offset: Int, length: Int) -> Rect {
  match axis {
    :horizontal => Rect { ..self, x: @x + offset, width: length }
    :vertical => Rect { ..self, y: @y + offset, height: length }
  }
}
