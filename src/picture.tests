const portrait = Picture {
  width: 1200,
  height: 800,
  focus: Focus { x: 800, y: 100, width: 300, height: 400 },
}

const logo = Picture { width: 1001, height: 500 }

fn extent(width: Int, height: Int) -> Extent { Extent { width, height } }

test "a crop is centered on the focal area, until it meets an edge" {
  expect portrait.crop_for(extent(50, 100)) == Rect { x: 750, y: 0, width: 400, height: 800 }
  expect portrait.crop_for(extent(100, 100)) == Rect { x: 400, y: 0, width: 800, height: 800 }
  expect portrait.crop_for(extent(300, 100)) == Rect { x: 0, y: 100, width: 1200, height: 400 }
}

test "a box gives way where its shape would cut the focal area" {
  expect portrait.largest_box(extent(200, 100)) == extent(200, 100)
  expect portrait.largest_box(extent(728, 90)) == extent(270, 90)
  expect portrait.largest_box(extent(30, 600)) == extent(30, 80)
}

test "a picture with no focus is shown whole, at any scale" {
  box = logo.largest_box(extent(300, 40))
  expect box == extent(81, 40) and logo.crop_for(box) == logo.whole()
}

test "a focus that leaves the picture is refused" {
  sent = `{"width":10,"height":10,"focus":{"x":5,"y":0,"width":5,"height":10}}`
  expect json.try_decode<Picture>(sent) is not none
  expect json.try_decode<Picture>(sent.replace(`"x":5`, `"x":6`)) is none
  expect json.try_decode<Picture>(sent.replace(`"y":0`, `"y":1`)) is none
}

test "a picture is stretched by no more than rounding" (
  picture: Picture,
  width: geometry.Side,
  height: geometry.Side,
) {
  box = picture.largest_box(extent(width, height))
  crop = picture.crop_for(box)

  // With a pixel less on one side of each, the shapes would cross over.
  expect (crop.width - 1) * (box.height - 1) < crop.height * box.width
  expect (crop.height - 1) * (box.width - 1) < crop.width * box.height
  expect crop.width == picture.width or crop.height == picture.height
}
