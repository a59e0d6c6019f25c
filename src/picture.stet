// Pictures, and how they're cropped. A crop is scaled to cover its box, so it has the box's shape,
// give or take the rounding of each to whole pixels. The focal area limits what shapes there are.
import json { Json }
import ./geometry { Extent, Rect, is_inside, max_side }

pub type Offset = Int where 0 <= it < 100_000
pub type Span = Int where 1 <= it <= 100_000

pub data Focus { x: Offset, y: Offset, width: Span, height: Span }

// All of these are in the picture's own pixels. With no focus, as for a logo, nothing is cut off.
pub data Picture { width: Span, height: Span, focus: Focus? = none }
  where focus is not some(area)
      or (area.x + area.width <= width and area.y + area.height <= height),
    "the focus must be inside the picture"

pub Picture is Json

pub fn Picture.whole(self) -> Rect { Rect { x: 0, y: 0, width: @width, height: @height } }

pub fn Picture.focal_area(self) -> Rect {
  claim if @focus is some(area) {
    (result.x, result.y, result.width, result.height) == (area.x, area.y, area.width, area.height)
  } else {
    result == Rect { x: 0, y: 0, width: @width, height: @height }
  }

  area = @focus else return @whole()
  Rect { x: area.x, y: area.y, width: area.width, height: area.height }
}

// Returns the largest box in `room` whose crop can hold the focal area. That's all of the room,
// unless it's too wide or too tall.
pub fn Picture.largest_box(self, room: Extent) -> Extent {
  require room.width >= 1 and room.height >= 1
  claim 1 <= result.width <= room.width and 1 <= result.height <= room.height

  focus = @focal_area()
  Extent {
    width: min(room.width, (room.height * @width).ceil_div(focus.height)),
    height: min(room.height, (room.width * @height).ceil_div(focus.width)),
  }
}

// Returns the least room in which `largest_box` is as large as `minimum`.
pub fn Picture.least_room(self, minimum: Extent) -> Extent {
  focus = @focal_area()
  Extent {
    width: max(minimum.width, (minimum.height - 1) * focus.width / @height + 1),
    height: max(minimum.height, (minimum.width - 1) * focus.height / @width + 1),
  }
}

// So a picture is refused only where no large enough box can show its focal area.
pub proof fn least_room_is_exact(picture: Picture, minimum: Extent, room: Extent) {
  require [minimum.width, minimum.height, room.width, room.height].all(
    side => 1 <= side <= max_side
  )
  claim picture.least_room(minimum).fits_in(room) == minimum.fits_in(picture.largest_box(room))

  focus = picture.focal_area()
  rounding_agrees(minimum.width, room.height, picture.width, focus.height)
  rounding_agrees(minimum.height, room.width, picture.height, focus.width)
}

proof fn rounding_agrees(wanted: Int, given: Int, whole: Int, part: Int) {
  require wanted >= 1 and given >= 1 and whole >= 1 and part >= 1
  claim (wanted <= (given * whole).ceil_div(part)) == ((wanted - 1) * part / whole < given)
}

// Returns as much of the picture as a box of this shape can show, centered on the focal area as far
// as the picture's edges allow. The box has to come from `largest_box`, or the crop is distorted.
pub fn Picture.crop_for(self, box: Extent) -> Rect {
  require box.width >= 1 and box.height >= 1
  claim is_inside(@focal_area(), result) and is_inside(result, @whole())

  focus = @focal_area()
  width = (@height * box.width).ceil_div(box.height).clamp(focus.width, @width)
  height = (@width * box.height).ceil_div(box.width).clamp(focus.height, @height)
  Rect {
    x: (focus.x - (width - focus.width) / 2).clamp(0, @width - width),
    y: (focus.y - (height - focus.height) / 2).clamp(0, @height - height),
    width,
    height,
  }
}
