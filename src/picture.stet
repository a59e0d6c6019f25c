// Pictures, and how they're cropped. A crop is scaled to cover its box, and whatever sticks out is
// lost. Both are in whole pixels, so their shapes seldom agree exactly, but they're chosen together
// so that less than a pixel sticks out. The focal area limits what shapes there are.
part proofs/picture

import json { Json }
import ./geometry { Extent, Rect, covers_closely, is_inside, max_side }

pub type Offset = Int where 0 <= it < 100_000
pub type Span = Int where 1 <= it <= 100_000

// How much closer a picture is shown, as a percentage. At 200, a crop's sides are half as long.
pub type Zoom = Int where 100 <= it <= 400

pub data Focus { x: Offset, y: Offset, width: Span, height: Span }

// All of these are in the picture's own pixels. With no focus, as for a logo, nothing is cut off.
pub data Picture { width: Span, height: Span, focus: Focus? = none }
  where focus is not some(area)
      or (area.x + area.width <= width and area.y + area.height <= height),
    "the focus must be inside the picture"

pub Picture is Json

pub fn Picture.whole(self) -> Rect { Rect { x: 0, y: 0, width: @width, height: @height } }

pub fn Picture.focal_area(self) -> Rect {
  claim if @focus is some(area) {
    (result.x, result.y, result.width, result.height) == (area.x, area.y, area.width, area.height)
  } else {
    result == Rect { x: 0, y: 0, width: @width, height: @height }
  }

  area = @focus else return @whole()
  Rect { x: area.x, y: area.y, width: area.width, height: area.height }
}

// Scaled until it's as high as the box, the crop is less than a pixel wider, and scaled until it's
// as wide, it's less than a pixel higher. Covering the box takes one of those two scales.
fn barely_overhangs(crop: Extent, box: Extent) -> Bool {
  crop.width * box.height < (box.width + 1) * crop.height
    and crop.height * box.width < (box.height + 1) * crop.width
}

// The size of a picture's box, and the part of the picture that it shows.
pub data Framing { box: Extent, crop: Rect }

// The crop holds the focal area and stays in the picture. Scaled to cover its box, it loses less
// than a pixel.
pub spec fn Picture.can_show(self, crop: Rect, box: Extent) -> Bool {
  is_inside(@focal_area(), crop)
    and is_inside(crop, @whole())
    and covers_closely(crop.extent(), box)
}

spec fn is_framed(picture: Picture, minimum: Extent, room: Extent, framing: Framing) -> Bool {
  Framing { box, crop } = framing
  minimum.fits_in(box) and box.fits_in(room) and picture.can_show(crop, box)
}

// ## Framing

// Returns a box in `room` that's as large as `minimum`, and a crop for it that holds the focal
// area. A full crop shows the most, so it's preferred.
pub fn Picture.frame(self, minimum: Extent, room: Extent) -> Framing? {
  require minimum.width >= 1 and minimum.height >= 1
  require 1 <= room.width <= max_side and 1 <= room.height <= max_side
  claim if result is some(framing) { is_framed(self, minimum, room, framing) }

  @frame_full_crop(minimum, room) else @frame_tight_fit(minimum, room)
}

// `frame` finds a box in just the rooms that are as large as one of these. Any room that holds a
// full crop's box holds a tight fit too, so those are all that it takes.
pub fn Picture.least_rooms(self, minimum: Extent) -> List<Extent> {
  require minimum.width >= 1 and minimum.height >= 1

  @tight_fits(minimum).map(fit => fit.box)
}

// Finds the largest box for a full crop, which has the picture's whole width or its whole height.
fn Picture.frame_full_crop(self, minimum: Extent, room: Extent) -> Framing? {
  require minimum.width >= 1 and minimum.height >= 1
  require 1 <= room.width <= max_side and 1 <= room.height <= max_side
  claim if result is some(framing) { is_framed(self, minimum, room, framing) }

  near = @crops_near(room)
  (up, down) = (@box_for(near.rounded_up, room), @box_for(near.rounded_down, room))
  rounds_down = minimum.fits_in(down) and (not minimum.fits_in(up) or down.area() > up.area())
  box = if rounds_down { down } else { up }
  if not minimum.fits_in(box) { return none }

  // The box may not have the room's shape, so its crop is cut afresh.
  spec chosen = if rounds_down { near.rounded_down } else { near.rounded_up }
  proof box_suits_its_crop(self, chosen, room)
  proof a_near_crop_suits(self, chosen, box, box, box)
  NearCrops { rounded_up, rounded_down } = @crops_near(box)
  crop = if barely_overhangs(rounded_up, box) { rounded_up } else { rounded_down }
  Framing { box, crop: @around_focus(crop) }
}

// Finds the best tight fit that the room holds, and makes its box as large as it can.
fn Picture.frame_tight_fit(self, minimum: Extent, room: Extent) -> Framing? {
  require minimum.width >= 1 and minimum.height >= 1
  require 1 <= room.width <= max_side and 1 <= room.height <= max_side
  claim if result is some(framing) { is_framed(self, minimum, room, framing) }

  fits = @tight_fits(minimum)
  TightFit { crop, box } = try fits.first_where(fit => fit.box.fits_in(room))
  proof box_suits_its_crop(self, crop, room)
  largest = @box_for(crop, room)
  Framing { box: if minimum.fits_in(largest) { largest } else { box }, crop: @around_focus(crop) }
}

// A crop's size, and the smallest box for it that meets the slot's minimum size.
data TightFit { crop: Extent, box: Extent }

// Returns the ways to frame the picture in as little room as `minimum` allows, best first. Full
// crops aren't enough for that. Once a picture is enlarged their shapes are several pixels apart,
// and a smaller crop may have a shape in between.
fn Picture.tight_fits(self, minimum: Extent) -> List<TightFit> {
  require minimum.width >= 1 and minimum.height >= 1
  claim every fit in result {
    is_crop(self, fit.crop) and minimum.fits_in(fit.box) and covers_closely(fit.crop, fit.box)
  }

  untrimmed = @before_trimming(minimum)
  var fits =
    @crops_to_try(untrimmed).map(crop => TightFit { crop, box: grown_for(crop, untrimmed) })

  // Trimming alone mustn't get a picture refused, so the last resort is a box that isn't trimmed.
  // A logo of 3 by 1 loses two thirds of a pixel in 140 by 46, but trimmed, that's only 138 wide.
  nearest = @crops_near(minimum).rounded_up
  fits.push(TightFit { crop: nearest, box: grown_for(nearest, minimum) })
  fits
}

// ## Crops of a given shape

// Returns the two crops of each height that come nearest to this box's shape, largest first. It
// stops at one that covers the box, since no other could need less room.
fn Picture.crops_to_try(self, box: Extent) -> List<Extent> {
  require box.width >= 1 and box.height >= 1
  claim every crop in result { is_crop(self, crop) }
  claim result.any(crop => barely_overhangs(crop, box))
    or every height in @focal_area().height..@crops_near(box).rounded_up.height + 1 {
      result.has(@crops_of_height(height, box).rounded_up)
        and result.has(@crops_of_height(height, box).rounded_down)
    }

  var crops = List<Extent>()
  for height in reverse @focal_area().height..@crops_near(box).rounded_up.height + 1 {
    NearCrops { rounded_up, rounded_down } = @crops_of_height(height, box)
    crops.push(rounded_up)
    crops.push(rounded_down)
    if barely_overhangs(rounded_up, box) or barely_overhangs(rounded_down, box) { break }
  }

  crops
}

// The sizes of the two crops that come nearest to some shape. Each holds the focal area.
data NearCrops { rounded_up: Extent, rounded_down: Extent }

// Returns the two full crops that are nearest to this shape.
fn Picture.crops_near(self, shape: Extent) -> NearCrops {
  require shape.width >= 1 and shape.height >= 1

  focus = @focal_area()
  (across, down) = (@height * shape.width, @width * shape.height)
  NearCrops {
    rounded_up: Extent {
      width: across.ceil_div(shape.height).clamp(focus.width, @width),
      height: down.ceil_div(shape.width).clamp(focus.height, @height),
    },
    rounded_down: Extent {
      width: (across / shape.height).clamp(focus.width, @width),
      height: (down / shape.width).clamp(focus.height, @height),
    },
  }
}

// Returns the two crops of this height that are nearest to this shape.
fn Picture.crops_of_height(self, height: Int, shape: Extent) -> NearCrops {
  (across, focus) = (height * shape.width, @focal_area())
  NearCrops {
    rounded_up: Extent { width: across.ceil_div(shape.height).clamp(focus.width, @width), height },
    rounded_down: Extent { width: (across / shape.height).clamp(focus.width, @width), height },
  }
}

// Centers a crop on the focal area, as far as the picture's edges allow.
fn Picture.around_focus(self, size: Extent) -> Rect {
  Extent { width, height } = size
  focus = @focal_area()
  Rect {
    x: (focus.x - (width - focus.width) / 2).clamp(0, @width - width),
    y: (focus.y - (height - focus.height) / 2).clamp(0, @height - height),
    width,
    height,
  }
}

// ## Boxes for a given crop

// Returns the largest box in `room` for a crop of this size, trimmed to a shape that the focal area
// allows. A side is 0 if there's none.
fn Picture.box_for(self, crop: Extent, room: Extent) -> Extent {
  most = shrunk_for(crop, room)

  // A logo of 10 by 1 could cover 169 by 16 and lose under a pixel, but at 160 it loses nothing.
  focus = @focal_area()
  Extent {
    width: min(most.width, (most.height * @width).ceil_div(focus.height)),
    height: min(most.height, (most.width * @height).ceil_div(focus.width)),
  }
}

// The smallest box that still meets `minimum` once `box_for` has trimmed it.
fn Picture.before_trimming(self, minimum: Extent) -> Extent {
  focus = @focal_area()
  Extent {
    width: max(minimum.width, (minimum.height - 1) * focus.width / @height + 1),
    height: max(minimum.height, (minimum.width - 1) * focus.height / @width + 1),
  }
}

// The largest box in `room` that the crop barely overhangs.
fn shrunk_for(crop: Extent, room: Extent) -> Extent {
  Extent {
    width: min(room.width, ((room.height + 1) * crop.width - 1) / crop.height),
    height: min(room.height, ((room.width + 1) * crop.height - 1) / crop.width),
  }
}

// The smallest box that the crop barely overhangs, and that's as large as `start`.
fn grown_for(crop: Extent, start: Extent) -> Extent {
  claim if crop.width >= 1 and crop.height >= 1 and start.width >= 1 and start.height >= 1 {
    covers_closely(crop, result)
  }

  Extent {
    width: max(start.width, start.height * crop.width / crop.height),
    height: max(start.height, start.width * crop.height / crop.width),
  }
}

// ## Zooming

// Each side is at least the crop's, times 100 over the zoom.
spec fn is_no_closer(size: Extent, crop: Rect, zoom: Int) -> Bool {
  size.width * zoom >= crop.width * 100 and size.height * zoom >= crop.height * 100
}

// The zoomed crop is no larger than the framing's, and no closer than the zoom asks. Of the sizes
// that are no closer, and could show the focal area in the box, it's the narrowest and the lowest.
pub spec fn Picture.is_zoomed(self, framing: Framing, zoom: Int, zoomed: Rect) -> Bool {
  Framing { box, crop } = framing
  zoomed.extent().fits_in(crop.extent())
    and is_no_closer(zoomed.extent(), crop, zoom)
    and every other: Extent {
      if @focal_area().extent().fits_in(other)
          and is_no_closer(other, crop, zoom)
          and covers_closely(other, box) {
        zoomed.extent().fits_in(other)
      }
    }
}

// Returns the crop that replaces the framing's at this zoom. It stops short of the zoom where that
// would cut into the focal area, or have a pixel stick out of the box.
pub fn Picture.zoomed_crop(self, framing: Framing, zoom: Zoom) -> Rect {
  proved require framing.box.width >= 1 and framing.box.height >= 1
  proved require @can_show(framing.crop, framing.box)
  claim @can_show(result, framing.box) and @is_zoomed(framing, zoom, result)
  claim terminates

  Framing { box, crop } = framing
  focus = @focal_area()
  var size = Extent {
    width: max((crop.width * 100).ceil_div(zoom), focus.width),
    height: max((crop.height * 100).ceil_div(zoom), focus.height),
  }

  // Each side only grows to what the other needs, so this stops at the framing's crop, or before.
  while not barely_overhangs(size, box) {
    invariant size.fits_in(crop.extent()) and focus.extent().fits_in(size)
    invariant every other: Extent {
      if focus.extent().fits_in(other)
          and is_no_closer(other, crop, zoom)
          and covers_closely(other, box) {
        size.fits_in(other)
      }
    }

    decreases crop.width + crop.height - size.width - size.height

    size = Extent {
      width: max(size.width, size.height * box.width / (box.height + 1) + 1),
      height: max(size.height, size.width * box.height / (box.width + 1) + 1),
    }
  }

  @around_focus(size)
}
