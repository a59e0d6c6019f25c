import random
import ./needs { Needs }
import ./plain_fit
import ./slot { PictureSlot }

const portrait = Picture {
  width: 1200,
  height: 800,
  focus: Focus { x: 800, y: 100, width: 300, height: 400 },
}

const logo = Picture { width: 1001, height: 500 }

fn extent(width: Int, height: Int) -> Extent { Extent { width, height } }

fn Picture.in_room(self, width: Int, height: Int) -> Framing {
  @frame(extent(1, 1), extent(width, height)) else panic("it fits")
}

test "a crop is centered on the focal area, until it meets an edge" {
  expect portrait.in_room(50, 100).crop == Rect { x: 750, y: 0, width: 400, height: 800 }
  expect portrait.in_room(100, 100).crop == Rect { x: 400, y: 0, width: 800, height: 800 }
  expect portrait.in_room(300, 100).crop == Rect { x: 0, y: 100, width: 1200, height: 400 }
}

test "a box gives way where its shape would cut the focal area" {
  expect portrait.in_room(200, 100).box == extent(200, 100)
  expect portrait.in_room(728, 90).box == extent(270, 90)
  expect portrait.in_room(30, 600).box == extent(30, 80)
}

test "a picture with no focus is shown whole, at any scale" {
  expect logo.in_room(300, 40) == Framing { box: extent(81, 40), crop: logo.whole() }
}

test "a long, low logo gets a box of its own shape" {
  wordmark = Picture { width: 1000, height: 100 }
  expect wordmark.in_room(each(150, 151, 159), 16).box == extent(150, 15)
  expect wordmark.in_room(each(160, 169, 500), 16).box == extent(160, 16)
  expect wordmark.frame(extent(48, 16), extent(159, 90)) is none
  expect wordmark.frame(extent(1, 1), extent(9, 90)) is none
}

test "an enlarged picture's box takes the shape of a crop in whole pixels" {
  icon = Picture { width: 10, height: 10, focus: Focus { x: 0, y: 0, width: 10, height: 7 } }
  expect icon.in_room(1000, 730).box == extent(1000, 700)
  expect icon.in_room(1000, 790).box == extent(988, 790)
  expect Needs.any_of(icon.least_rooms(extent(1000, 730))).rooms
    == [extent(1000, 800), extent(1042, 730)]
}

test "a box is only wider than the widest crop if no crop has a better one" {
  long = Picture { width: 60, height: 30, focus: Focus { x: 0, y: 0, width: 10, height: 20 } }
  expect long.frame(extent(140, 1), extent(140, 47))
    == Framing { box: extent(140, 47), crop: Rect { x: 0, y: 0, width: 59, height: 20 } }
  expect long.frame(extent(140, 1), extent(each(140, 500), 46))
    == Framing { box: extent(140, 46), crop: Rect { x: 0, y: 0, width: 60, height: 20 } }
}

test "a focus that leaves the picture is refused" {
  sent = `{"width":10,"height":10,"focus":{"x":5,"y":0,"width":5,"height":10}}`
  expect json.try_decode<Picture>(sent) is not none
  expect json.try_decode<Picture>(sent.replace(`"x":5`, `"x":6`)) is none
  expect json.try_decode<Picture>(sent.replace(`"y":0`, `"y":1`)) is none
}

test "with no minimum size, a picture gets a full crop that's within a pixel of its box's shape" (
  picture: Picture,
  width: geometry.Side,
  height: geometry.Side,
) {
  Framing { box, crop } = picture.frame(extent(1, 1), extent(width, height)) else {
    // Even a box that's one pixel across would be too long for the room.
    focus = picture.focal_area()
    expect focus.width >= (width + 1) * picture.height
      or focus.height >= (height + 1) * picture.width
    return
  }

  // With a pixel less on one side of each, the shapes would cross over.
  expect (crop.width - 1) * (box.height - 1) < crop.height * box.width
  expect (crop.height - 1) * (box.width - 1) < crop.width * box.height
  expect crop.width == picture.width or crop.height == picture.height
}

test "a picture that isn't enlarged fills any room whose shape can hold its focal area" (
  picture: Picture,
  width: geometry.Side,
  height: geometry.Side,
) {
  focus = picture.focal_area()
  if width > picture.width or height > picture.height { return }
  if focus.width * height > width * picture.height { return }
  if focus.height * width > height * picture.width { return }
  expect picture.in_room(width, height).box == extent(width, height)
}

// Random ads seldom enlarge a picture into a room that's so near its minimum size.
test "an enlarged picture gets a box just if the model finds one" (seed: u64) {
  var rng = random.new(seed)
  (width, height) = (1 + rng.below(12), 1 + rng.below(12))
  focus = Focus { x: 0, y: 0, width: 1 + rng.below(width), height: 1 + rng.below(height) }
  picture = Picture { width, height, focus }
  minimum = extent(1 + rng.below(90), 1 + rng.below(90))
  for across in minimum.width..minimum.width + 4 {
    for down in minimum.height..minimum.height + 4 {
      check_with_model(picture, minimum, extent(across, down))
    }
  }
}

// Here one minimum is what decides, so every room is tried on the other side.
test "a picture gets a box just if the model finds one, however long it or its minimum is" (
  seed: u64,
) {
  var rng = random.new(seed)
  (long, short) = (1 + rng.below(40), 1 + rng.below(6))
  (part, low) = (1 + rng.below(long), 1 + rng.below(short))
  (least, other) = (1 + rng.below(60), 1 + rng.below(3))
  wide = Picture {
    width: long,
    height: short,
    focus: Focus { x: 0, y: 0, width: part, height: low },
  }

  tall = Picture {
    width: short,
    height: long,
    focus: Focus { x: 0, y: 0, width: low, height: part },
  }

  for along in least..least + 3 {
    for across in 1..20 {
      check_with_model(wide, extent(least, other), extent(along, across))
      check_with_model(tall, extent(other, least), extent(across, along))
    }
  }
}

fn check_with_model(picture: Picture, minimum: Extent, room: Extent) {
  slot = PictureSlot { name: "photo", min_width: minimum.width, min_height: minimum.height }
  fits = plain_fit.picture_fits(picture, slot, room.width, room.height)
  expect (picture.frame(minimum, room) is not none) == fits
  expect Needs.any_of(picture.least_rooms(minimum)).fits_in(room) == fits
}

// ## Zooms

fn Picture.zoomed_in_room(self, width: Int, height: Int, zoom: Zoom) -> Rect {
  @zoomed_crop(@in_room(width, height), zoom)
}

test "a zoom stops short of cutting into the focal area" {
  expect portrait.zoomed_in_room(800, 800, 200) == Rect { x: 750, y: 100, width: 400, height: 400 }
  expect portrait.zoomed_in_room(800, 800, each(201, 400))
    == Rect { x: 750, y: 100, width: 400, height: 400 }

  // This crop is already no higher than the focal area.
  expect portrait.zoomed_in_room(1200, 400, 150) == Rect { x: 2, y: 100, width: 1198, height: 400 }
}

test "a zoom stops short where its rounding would cost a pixel of the format" {
  dot = Picture { width: 400, height: 200, focus: Focus { x: 0, y: 0, width: 1, height: 1 } }
  expect dot.zoomed_in_room(100, 50, 150).extent() == extent(267, 134)

  // In this box, 267 by 134 would be nearly four pixels too high.
  expect dot.zoomed_in_room(2000, 1000, 150).extent() == extent(268, 134)
}

test "a zoom leaves a picture with no focus whole" {
  expect logo.zoomed_in_room(300, 40, each(101, 400)) == logo.whole()
}

test "a zoom of 100 changes nothing" (
  picture: Picture,
  width: geometry.Side,
  height: geometry.Side,
) {
  framing = picture.frame(extent(1, 1), extent(width, height)) else return
  expect picture.zoomed_crop(framing, 100) == framing.crop
}

test "a zoomed crop is the model's, however much its picture is enlarged" (seed: u64, zoom: Zoom) {
  var rng = random.new(seed)
  (width, height) = (1 + rng.below(90), 1 + rng.below(90))
  (x, y) = (rng.below(width), rng.below(height))
  most = 1 + rng.below(60)
  focus = Focus {
    x,
    y,
    width: 1 + rng.below(min(most, width - x)),
    height: 1 + rng.below(min(most, height - y)),
  }

  picture = Picture { width, height, focus }
  for longest in [10, 100, 1_000, max_side] {
    room = extent(1 + rng.below(longest), 1 + rng.below(longest))
    framing = picture.frame(extent(1, 1), room) else continue
    expect picture.zoomed_crop(framing, zoom)
      == plain_fit.zoomed_crop(picture, framing.box, framing.crop, zoom)
  }
}
