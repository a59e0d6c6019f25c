// Why the crops that are tried are enough, and why `least_rooms` and `frame` agree.
part of picture

// If any crop that holds the focal area covers any box that the slot and the room allow, the
// picture isn't refused.
pub proof fn no_crop_is_overlooked(
  picture: Picture,
  minimum: Extent,
  room: Extent,
  box: Extent,
  crop: Rect,
) {
  require 1 <= minimum.width <= box.width <= room.width <= max_side
  require 1 <= minimum.height <= box.height <= room.height <= max_side
  require is_inside(picture.focal_area(), crop) and is_inside(crop, picture.whole())
  require covers_closely(crop.extent(), box)
  claim picture.frame(minimum, room) is not none

  least = picture.least_for_focus(minimum)
  prove suits(crop.extent(), minimum, room)
  if least == minimum {
    a_tried_crop_suits(picture, crop.extent(), least, room)
    closer_crop_is_found(picture, minimum, room)
  } else {
    the_furthest_crop_suits(picture, crop.extent(), minimum, room)
    grown_fits_if_it_suits(picture.crops_near(minimum).0, minimum, room)
  }
}

// Trimming only matters to a minimum that's wider than the widest crop, or taller than the tallest.
// That crop is then between it and any other.
proof fn the_furthest_crop_suits(picture: Picture, crop: Extent, minimum: Extent, room: Extent) {
  require 1 <= minimum.width <= room.width <= max_side
  require 1 <= minimum.height <= room.height <= max_side
  require is_crop(picture, crop) and suits(crop, minimum, room)
  require picture.least_for_focus(minimum) != minimum
  claim suits(picture.crops_near(minimum).0, minimum, room)

  (furthest, focus) = (picture.crops_near(minimum).0, picture.focal_area())
  if picture.least_for_focus(minimum).height > minimum.height {
    prove minimum.height * picture.width <= minimum.width * focus.height
    prove furthest == Extent { width: picture.width, height: focus.height }
  } else {
    prove minimum.width * picture.height <= minimum.height * focus.width
    prove furthest == Extent { width: focus.width, height: picture.height }
  }

  between_suits(crop, furthest, minimum, minimum, room)
}

// So a picture is refused only where `frame` has no box for it, and never given a cell without one.
pub proof fn least_rooms_are_exact(picture: Picture, minimum: Extent, room: Extent) {
  require [minimum.width, minimum.height, room.width, room.height].all(
    side => 1 <= side <= max_side
  )
  claim picture.least_rooms(minimum).any(least => least.fits_in(room))
    == (picture.frame(minimum, room) is not none)

  least = picture.least_for_focus(minimum)
  closer_crop_is_found(picture, minimum, room)
  prove every crop in picture.crops_to_try(least) {
    grown_for(crop, least).fits_in(room) == suits(crop, least, room)
  } by {
    grown_fits_if_it_suits(crop, least, room)
  }

  (more, less) = picture.crops_near(room)
  box_will_do_if_it_suits(picture, more, minimum, room)
  box_will_do_if_it_suits(picture, less, minimum, room)
  if suits(more, least, room) { a_tried_crop_suits(picture, more, least, room) }
  if suits(less, least, room) { a_tried_crop_suits(picture, less, least, room) }
}

proof fn closer_crop_is_found(picture: Picture, minimum: Extent, room: Extent) {
  require [minimum.width, minimum.height, room.width, room.height].all(
    side => 1 <= side <= max_side
  )

  spec least = picture.least_for_focus(minimum)
  claim (picture.frame_closer_crop(minimum, room) is not none)
    == picture.crops_to_try(least).any(crop => suits(crop, least, room))

  prove every crop in picture.crops_to_try(least) {
    minimum.fits_in(picture.box_for(crop, room)) == suits(crop, least, room)
  } by {
    box_will_do_if_it_suits(picture, crop, minimum, room)
  }
}

// If any crop suits, then so does one of the two of its height that are nearest to `least`'s shape.
proof fn a_tried_crop_suits(picture: Picture, crop: Extent, least: Extent, room: Extent) {
  require 1 <= least.width <= room.width <= max_side
    and 1 <= least.height <= room.height <= max_side
  require is_crop(picture, crop) and suits(crop, least, room)
  claim picture.crops_to_try(least).any(each => suits(each, least, room))

  // A crop that's higher than any that's tried is further from that shape than the first is.
  tallest = picture.crops_near(least).0
  prove is_crop(picture, tallest)
  start = if crop.height > tallest.height { tallest } else { crop }
  if crop.height > tallest.height {
    prove tallest.width == picture.width and is_no_wider(tallest, least)
    prove is_no_wider(crop, tallest)
  }

  a_crop_of_its_height_suits(picture, start, least, room)
  prove every each in picture.crops_to_try(least) {
    if barely_overhangs(each, least) { suits(each, least, room) }
  }
}

proof fn a_crop_of_its_height_suits(picture: Picture, crop: Extent, least: Extent, room: Extent) {
  require 1 <= least.width <= room.width <= max_side
    and 1 <= least.height <= room.height <= max_side
  require is_crop(picture, crop) and suits(crop, least, room)
  claim suits(picture.crops_of_height(crop.height, least).0, least, room)
    or suits(picture.crops_of_height(crop.height, least).1, least, room)
}

// The size of a crop that holds the focal area.
spec fn is_crop(picture: Picture, crop: Extent) -> Bool {
  focus = picture.focal_area()
  focus.width <= crop.width <= picture.width and focus.height <= crop.height <= picture.height
}

spec fn is_full_crop(picture: Picture, crop: Extent) -> Bool {
  is_crop(picture, crop) and (crop.width == picture.width or crop.height == picture.height)
}

// The crop barely overhangs some box that's between `least` and `room`.
spec fn suits(crop: Extent, least: Extent, room: Extent) -> Bool {
  least.fits_in(room)
    and crop.width * least.height < (room.width + 1) * crop.height
    and crop.height * least.width < (room.height + 1) * crop.width
}

// This is why two full crops are enough to try. The shapes that suit have no gaps between them, so
// if any crop's does, so does that of the nearest on the same side of `shape`.
proof fn a_near_crop_suits(
  picture: Picture,
  crop: Extent,
  least: Extent,
  shape: Extent,
  room: Extent,
) {
  require 1 <= least.width <= shape.width <= room.width <= max_side
  require 1 <= least.height <= shape.height <= room.height <= max_side
  require is_full_crop(picture, crop) and suits(crop, least, room)
  claim suits(picture.crops_near(shape).0, least, room)
    or suits(picture.crops_near(shape).1, least, room)

  (more, less) = picture.crops_near(shape)
  a_near_crop_is_between(picture, crop, shape)

  // Whichever of the two is between them suits as well.
  between_suits(crop, if is_between(crop, more, shape) { more } else { less }, least, shape, room)
}

spec fn is_no_wider(a: Extent, b: Extent) -> Bool { a.width * b.height <= b.width * a.height }

spec fn is_between(a: Extent, middle: Extent, b: Extent) -> Bool {
  (is_no_wider(a, middle) and is_no_wider(middle, b))
    or (is_no_wider(b, middle) and is_no_wider(middle, a))
}

// A shape that's wider than the picture's gets crops of its whole width, and otherwise of its whole
// height. So only the other side has to be compared.
proof fn a_near_crop_is_between(picture: Picture, crop: Extent, shape: Extent) {
  require 1 <= shape.width <= max_side and 1 <= shape.height <= max_side
  require is_full_crop(picture, crop)
  claim is_between(crop, picture.crops_near(shape).0, shape)
    or is_between(crop, picture.crops_near(shape).1, shape)

  (more, less) = picture.crops_near(shape)
  if is_no_wider(picture.whole().extent(), shape) {
    prove more.width == picture.width and less.width == picture.width
    if is_no_wider(crop, shape) {
      prove more.height <= crop.height
      prove is_no_wider(crop, more) and is_no_wider(more, shape)
    } else {
      prove crop.width == picture.width and crop.height <= less.height
    }
  } else {
    prove more.height == picture.height and less.height == picture.height
    if is_no_wider(shape, crop) {
      prove more.width <= crop.width
    } else {
      prove crop.height == picture.height and crop.width <= less.width
    }
  }
}

proof fn box_suits_its_crop(picture: Picture, crop: Extent, room: Extent) {
  require 1 <= room.width <= max_side and 1 <= room.height <= max_side
  require is_crop(picture, crop)
  claim suits(crop, picture.box_for(crop, room), picture.box_for(crop, room))

  (most, box, focus) = (shrunk_for(crop, room), picture.box_for(crop, room), picture.focal_area())
  prove suits(crop, most, most)
  trimming_is_safe(crop.width, crop.height, picture.width, focus.height, most.height)
  trimming_is_safe(crop.height, crop.width, picture.height, focus.width, most.width)
  prove crop.width * most.height < (box.width + 1) * crop.height
  prove crop.height * most.width < (box.height + 1) * crop.width
}

proof fn trimming_is_safe(long: Int, short: Int, whole: Int, part: Int, given: Int) {
  require 1 <= long <= whole and 1 <= part <= short and given >= 0
  claim long * given <= (given * whole).ceil_div(part) * short
}

proof fn between_suits(crop: Extent, near: Extent, least: Extent, shape: Extent, room: Extent) {
  require 1 <= least.width <= shape.width <= room.width
  require 1 <= least.height <= shape.height <= room.height
  require crop.width >= 1 and crop.height >= 1 and near.width >= 1 and near.height >= 1
  require suits(crop, least, room) and is_between(crop, near, shape)
  claim suits(near, least, room)
}

proof fn grown_fits_if_it_suits(crop: Extent, least: Extent, room: Extent) {
  require crop.width >= 1 and crop.height >= 1 and least.width >= 1 and least.height >= 1
  require [crop.width, crop.height, least.width, least.height].all(side => side <= 2_000_000_000)
  claim grown_for(crop, least).fits_in(room) == suits(crop, least, room)
}

proof fn box_will_do_if_it_suits(picture: Picture, crop: Extent, minimum: Extent, room: Extent) {
  require [minimum.width, minimum.height, room.width, room.height].all(
    side => 1 <= side <= max_side
  )
  require is_crop(picture, crop)
  claim minimum.fits_in(picture.box_for(crop, room))
    == suits(crop, picture.least_for_focus(minimum), room)

  (most, least, focus) =
    (shrunk_for(crop, room), picture.least_for_focus(minimum), picture.focal_area())
  prove least.fits_in(most) == suits(crop, least, room)
  rounding_agrees(minimum.width, most.height, picture.width, focus.height)
  rounding_agrees(minimum.height, most.width, picture.height, focus.width)
}

proof fn rounding_agrees(wanted: Int, given: Int, whole: Int, part: Int) {
  require wanted >= 1 and given >= 0 and whole >= 1 and part >= 1
  claim (wanted <= (given * whole).ceil_div(part)) == ((wanted - 1) * part / whole < given)
}
