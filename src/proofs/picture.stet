// Why the crops that are tried are enough, and why `least_rooms` and `frame` agree.
part of picture

// If any crop that holds the focal area covers any box that the slot and the room allow, the
// picture isn't refused.
pub proof fn no_crop_is_overlooked(
  picture: Picture,
  minimum: Extent,
  room: Extent,
  box: Extent,
  crop: Rect,
) {
  require 1 <= minimum.width <= box.width <= room.width <= max_side
  require 1 <= minimum.height <= box.height <= room.height <= max_side
  require is_inside(picture.focal_area(), crop) and is_inside(crop, picture.whole())
  require covers_closely(crop.extent(), box)
  claim picture.frame(minimum, room) is not none

  untrimmed = picture.before_trimming(minimum)
  a_tight_fit_is_found(picture, minimum, room)
  if untrimmed == minimum {
    a_tried_crop_suits(picture, crop.extent(), untrimmed, room)
  } else {
    the_furthest_crop_suits(picture, crop.extent(), minimum, room)
  }
}

// Trimming only matters to a minimum that's wider than the widest crop, or taller than the tallest.
// That crop is then between it and any other.
proof fn the_furthest_crop_suits(picture: Picture, crop: Extent, minimum: Extent, room: Extent) {
  require 1 <= minimum.width <= room.width <= max_side
  require 1 <= minimum.height <= room.height <= max_side
  require is_crop(picture, crop) and suits(crop, minimum, room)
  require picture.before_trimming(minimum) != minimum
  claim suits(picture.crops_near(minimum).rounded_up, minimum, room)

  (furthest, focus) = (picture.crops_near(minimum).rounded_up, picture.focal_area())
  if picture.before_trimming(minimum).height > minimum.height {
    prove minimum.height * picture.width <= minimum.width * focus.height
    prove furthest == Extent { width: picture.width, height: focus.height }
  } else {
    prove minimum.width * picture.height <= minimum.height * focus.width
    prove furthest == Extent { width: focus.width, height: picture.height }
  }

  between_suits(crop, furthest, minimum, minimum, room)
}

// So a picture is refused only where `frame` has no box for it, and never given a cell without one.
pub proof fn least_rooms_are_exact(picture: Picture, minimum: Extent, room: Extent) {
  require [minimum.width, minimum.height, room.width, room.height].all(
    side => 1 <= side <= max_side
  )
  claim picture.least_rooms(minimum).any(each => each.fits_in(room))
    == (picture.frame(minimum, room) is not none)

  untrimmed = picture.before_trimming(minimum)
  a_tight_fit_is_found(picture, minimum, room)
  prove picture.least_rooms(minimum).any(each => each.fits_in(room))
    == picture.tight_fits(minimum).any(fit => fit.box.fits_in(room))
  NearCrops { rounded_up, rounded_down } = picture.crops_near(room)
  box_will_do_if_it_suits(picture, rounded_up, minimum, room)
  box_will_do_if_it_suits(picture, rounded_down, minimum, room)
  if suits(rounded_up, untrimmed, room) { a_tried_crop_suits(picture, rounded_up, untrimmed, room) }
  if suits(rounded_down, untrimmed, room) {
    a_tried_crop_suits(picture, rounded_down, untrimmed, room)
  }
}

// The room holds a tight fit just if one of their crops suits it.
proof fn a_tight_fit_is_found(picture: Picture, minimum: Extent, room: Extent) {
  require [minimum.width, minimum.height, room.width, room.height].all(
    side => 1 <= side <= max_side
  )

  spec untrimmed = picture.before_trimming(minimum)
  spec nearest = picture.crops_near(minimum).rounded_up
  claim (picture.frame_tight_fit(minimum, room) is not none)
    == (picture.crops_to_try(untrimmed).any(crop => suits(crop, untrimmed, room))
      or suits(nearest, minimum, room))

  prove every crop in picture.crops_to_try(untrimmed) {
    grown_for(crop, untrimmed).fits_in(room) == suits(crop, untrimmed, room)
  }

  grown_fits_if_it_suits(nearest, minimum, room)
}

// If any crop suits, then so does one of the two of its height that are nearest to `start`'s shape.
proof fn a_tried_crop_suits(picture: Picture, crop: Extent, start: Extent, room: Extent) {
  require 1 <= start.width <= room.width <= max_side
    and 1 <= start.height <= room.height <= max_side
  require is_crop(picture, crop) and suits(crop, start, room)
  claim picture.crops_to_try(start).any(each => suits(each, start, room))

  // A crop that's higher than any that's tried is further from that shape than the first is.
  tallest = picture.crops_near(start).rounded_up
  prove is_crop(picture, tallest)
  tried = if crop.height > tallest.height { tallest } else { crop }
  if crop.height > tallest.height {
    prove tallest.width == picture.width and is_no_wider(tallest, start)
    prove is_no_wider(crop, tallest)
  }

  a_crop_of_its_height_suits(picture, tried, start, room)

  // The list may stop before that height, but only at a crop that suits.
  prove every each in picture.crops_to_try(start) {
    if barely_overhangs(each, start) { suits(each, start, room) }
  }
}

proof fn a_crop_of_its_height_suits(picture: Picture, crop: Extent, start: Extent, room: Extent) {
  require 1 <= start.width <= room.width <= max_side
    and 1 <= start.height <= room.height <= max_side
  require is_crop(picture, crop) and suits(crop, start, room)
  claim suits(picture.crops_of_height(crop.height, start).rounded_up, start, room)
    or suits(picture.crops_of_height(crop.height, start).rounded_down, start, room)
}

// The size of a crop that holds the focal area.
spec fn is_crop(picture: Picture, crop: Extent) -> Bool {
  focus = picture.focal_area()
  focus.width <= crop.width <= picture.width and focus.height <= crop.height <= picture.height
}

spec fn is_full_crop(picture: Picture, crop: Extent) -> Bool {
  is_crop(picture, crop) and (crop.width == picture.width or crop.height == picture.height)
}

// The crop barely overhangs some box that's between `start` and `room`.
spec fn suits(crop: Extent, start: Extent, room: Extent) -> Bool {
  start.fits_in(room)
    and crop.width * start.height < (room.width + 1) * crop.height
    and crop.height * start.width < (room.height + 1) * crop.width
}

// This is why two full crops are enough to try. The shapes that suit have no gaps between them, so
// if any crop's does, so does that of the nearest on the same side of `shape`.
proof fn a_near_crop_suits(
  picture: Picture,
  crop: Extent,
  start: Extent,
  shape: Extent,
  room: Extent,
) {
  require 1 <= start.width <= shape.width <= room.width <= max_side
  require 1 <= start.height <= shape.height <= room.height <= max_side
  require is_full_crop(picture, crop) and suits(crop, start, room)
  claim suits(picture.crops_near(shape).rounded_up, start, room)
    or suits(picture.crops_near(shape).rounded_down, start, room)

  NearCrops { rounded_up, rounded_down } = picture.crops_near(shape)
  a_near_crop_is_between(picture, crop, shape)

  // Whichever of the two is between them suits as well.
  between_suits(
    crop,
    if is_between(crop, rounded_up, shape) { rounded_up } else { rounded_down },
    start,
    shape,
    room,
  )
}

spec fn is_no_wider(a: Extent, b: Extent) -> Bool { a.width * b.height <= b.width * a.height }

spec fn is_between(a: Extent, middle: Extent, b: Extent) -> Bool {
  (is_no_wider(a, middle) and is_no_wider(middle, b))
    or (is_no_wider(b, middle) and is_no_wider(middle, a))
}

// A shape that's wider than the picture's gets crops of its whole width, and otherwise of its whole
// height. So only the other side has to be compared.
proof fn a_near_crop_is_between(picture: Picture, crop: Extent, shape: Extent) {
  require 1 <= shape.width <= max_side and 1 <= shape.height <= max_side
  require is_full_crop(picture, crop)
  claim is_between(crop, picture.crops_near(shape).rounded_up, shape)
    or is_between(crop, picture.crops_near(shape).rounded_down, shape)

  NearCrops { rounded_up, rounded_down } = picture.crops_near(shape)
  if is_no_wider(picture.whole().extent(), shape) {
    prove rounded_up.width == picture.width and rounded_down.width == picture.width
    if is_no_wider(crop, shape) {
      prove rounded_up.height <= crop.height
      prove is_no_wider(crop, rounded_up) and is_no_wider(rounded_up, shape)
    } else {
      prove crop.width == picture.width and crop.height <= rounded_down.height
    }
  } else {
    prove rounded_up.height == picture.height and rounded_down.height == picture.height
    if is_no_wider(shape, crop) {
      prove rounded_up.width <= crop.width
    } else {
      prove crop.height == picture.height and crop.width <= rounded_down.width
    }
  }
}

proof fn box_suits_its_crop(picture: Picture, crop: Extent, room: Extent) {
  require 1 <= room.width <= max_side and 1 <= room.height <= max_side
  require is_crop(picture, crop)
  claim suits(crop, picture.box_for(crop, room), picture.box_for(crop, room))

  (most, box, focus) = (shrunk_for(crop, room), picture.box_for(crop, room), picture.focal_area())
  prove suits(crop, most, most)
  trimming_is_safe(crop.width, crop.height, picture.width, focus.height, most.height)
  trimming_is_safe(crop.height, crop.width, picture.height, focus.width, most.width)
  prove crop.width * most.height < (box.width + 1) * crop.height
  prove crop.height * most.width < (box.height + 1) * crop.width
}

proof fn trimming_is_safe(long: Int, short: Int, whole: Int, part: Int, given: Int) {
  require 1 <= long <= whole and 1 <= part <= short and given >= 0
  claim long * given <= (given * whole).ceil_div(part) * short
}

proof fn between_suits(crop: Extent, near: Extent, start: Extent, shape: Extent, room: Extent) {
  require 1 <= start.width <= shape.width <= room.width
  require 1 <= start.height <= shape.height <= room.height
  require crop.width >= 1 and crop.height >= 1 and near.width >= 1 and near.height >= 1
  require suits(crop, start, room) and is_between(crop, near, shape)
  claim suits(near, start, room)
}

proof fn grown_fits_if_it_suits(crop: Extent, start: Extent, room: Extent) {
  require crop.width >= 1 and crop.height >= 1 and start.width >= 1 and start.height >= 1
  require [crop.width, crop.height, start.width, start.height].all(side => side <= 2_000_000_000)
  claim grown_for(crop, start).fits_in(room) == suits(crop, start, room)
}

proof fn box_will_do_if_it_suits(picture: Picture, crop: Extent, minimum: Extent, room: Extent) {
  require [minimum.width, minimum.height, room.width, room.height].all(
    side => 1 <= side <= max_side
  )
  require is_crop(picture, crop)
  claim minimum.fits_in(picture.box_for(crop, room))
    == suits(crop, picture.before_trimming(minimum), room)

  (most, untrimmed, focus) =
    (shrunk_for(crop, room), picture.before_trimming(minimum), picture.focal_area())
  prove untrimmed.fits_in(most) == suits(crop, untrimmed, room)
  rounding_agrees(minimum.width, most.height, picture.width, focus.height)
  rounding_agrees(minimum.height, most.width, picture.height, focus.width)
}

proof fn rounding_agrees(wanted: Int, given: Int, whole: Int, part: Int) {
  require wanted >= 1 and given >= 0 and whole >= 1 and part >= 1
  claim (wanted <= (given * whole).ceil_div(part)) == ((wanted - 1) * part / whole < given)
}
