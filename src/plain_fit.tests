// A slow, plain answer to "could this fit?", which tries every pixel and calls none of the fitting
// code.
import ./campaign { Campaign }
import ./font { Font }
import ./geometry { Extent, Rect }
import ./hierarchy { Level }
import ./part { Part }
import ./picture { Picture }
import ./plain_text
import ./slot { PictureSlot, TextSlot }
import ./template { Arrangement, Template }

pub data Ad { template: Template, fonts: Map<Text, Font>, campaign: Campaign }

pub fn Ad.has_copy(self, name: Str) -> Bool {
  @campaign.wordings.has(name) or @campaign.pictures.has(name)
}

pub fn Ad.arrangement_for(self, width: Int, height: Int) -> Arrangement? {
  // An aspect has two decimals, so these are the nearest on each side of the format's.
  (below, above) = (width * 100 / height, (width * 100).ceil_div(height))
  for each in @template.arrangements {
    if width < each.min_width { continue }
    if each.min_aspect is some(least) and below < least.units { continue }
    if each.max_aspect is some(most) and above > most.units { continue }
    return each
  }

  none
}

pub fn has_place(part: Part, name: Str) -> Bool {
  match part {
    :slot(placeholder) => placeholder.name == name
    :row(group) | :column(group) => group.parts.any(inner => has_place(inner, name))
  }
}

// An attempt at a layout, which goes without some slots and may only use some texts' long wordings.
// It may be let off some pictures' focal areas, or the hierarchy.
pub data Attempt {
  ad: Ad,
  arrangement: Arrangement,
  without: List<Text>,
  long_only: List<Text> = [],
  any_crop: List<Text> = [],
  ignores_hierarchy: Bool = false,
}

pub fn Attempt.levels(self) -> List<Level> {
  if @ignores_hierarchy { return [] }
  if @arrangement.hierarchy is some(own) { return own }
  if @ad.template.hierarchy is some(general) { return general }
  []
}

// Counts up from a text's own minimum, until its level and those below it can all have theirs.
pub fn Attempt.least_size(self, slot: TextSlot) -> Int {
  levels = @levels()
  var size = Int(slot.min_size)
  at = levels.find_where(level => level.slots.has(slot.name)) else return size
  while not @is_enough(size, levels[at..]) { size += 1 }
  size
}

fn Attempt.is_enough(self, size: Int, levels: [Level]) -> Bool {
  for slot in @ad.template.slots {
    :text(style) | :small_print(style) = slot else continue
    if levels[0].slots.has(style.name) and @is_shown(style.name) and size < style.min_size {
      return false
    }
  }

  below = levels.get(1) else return true
  @is_enough(size * (below.percent else panic("it isn't the first")) / 100, levels[1..])
}

pub fn Attempt.is_shown(self, name: Str) -> Bool {
  @ad.has_copy(name) and not @without.has(name) and has_place(@arrangement.root, name)
}

// Returns the width and height inside a format's margins.
pub fn Attempt.room_in(self, width: Int, height: Int) -> (Int, Int) {
  margins = @arrangement.margins
  (width - margins.left - margins.right, height - margins.top - margins.bottom)
}

pub fn Attempt.fits_format(self, width: Int, height: Int) -> Bool {
  (across, down) = @room_in(width, height)
  @fits(@arrangement.root, across, down)
}

fn Attempt.fits(self, part: Part, width: Int, height: Int) -> Bool {
  match part {
    :slot(placeholder) => @slot_fits(placeholder.name, width, height)
    :row(group) | :column(group) => {
      is_row = part is :row(_)
      across = if is_row { height } else { width }
      var left = (if is_row { width } else { height }) + group.gap
      for inner in group.parts {
        if not @shows(inner) { continue }

        // Trying all that's left first saves a long search for a part that never fits.
        if not @fits_along(inner, is_row, left - group.gap, across) { return false }
        var length = 1
        while not @fits_along(inner, is_row, length, across) { length += 1 }
        left -= length + group.gap
      }

      true
    }
  }
}

fn Attempt.fits_along(self, part: Part, is_row: Bool, length: Int, across: Int) -> Bool {
  if is_row { @fits(part, length, across) } else { @fits(part, across, length) }
}

fn Attempt.shows(self, part: Part) -> Bool {
  match part {
    :slot(placeholder) => @is_shown(placeholder.name)
    :row(group) | :column(group) => group.parts.any(inner => @shows(inner))
  }
}

pub fn Attempt.slot_fits(self, name: Str, width: Int, height: Int) -> Bool {
  Ad { template, campaign, .. } = @ad
  match template.slots.first_where(slot => slot.name() == name) else panic("it's declared") {
    :small_print(slot) => @text_fits(campaign.wordings[name].long, slot, width, height)
    :text(slot) => {
      wordings = campaign.wordings[name]
      @text_fits(wordings.long, slot, width, height)
        or (not @long_only.has(name)
          and wordings.short is some(short)
          and @text_fits(short, slot, width, height))
    }
    :picture(slot) if @any_crop.has(name) => width >= slot.min_width and height >= slot.min_height
    :picture(slot) => picture_fits(campaign.pictures[name], slot, width, height)
  }
}

fn Attempt.text_fits(self, wording: Str, slot: TextSlot, width: Int, height: Int) -> Bool {
  plain_text.set(wording, slot, @ad.fonts[slot.font], @least_size(slot), width, height) is not none
}

// Tries every box with every crop.
pub fn picture_fits(picture: Picture, slot: PictureSlot, width: Int, height: Int) -> Bool {
  focus_width = picture.focus?.width else picture.width
  focus_height = picture.focus?.height else picture.height
  for w in slot.min_width..=width {
    for h in slot.min_height..=height {
      for down in reverse focus_height..=picture.height {
        for across in focus_width..=picture.width {
          if covers_closely(across, down, w, h) { return true }
        }
      }
    }
  }

  false
}

// Whether less than a pixel of a crop sticks out, once it's scaled to cover a box.
pub fn covers_closely(crop_width: Int, crop_height: Int, width: Int, height: Int) -> Bool {
  if crop_width * height >= width * crop_height {
    crop_width * height / crop_height == width
  } else {
    crop_height * width / crop_width == height
  }
}

// Tries every size from the one that the zoom asks for up to the crop with no zoom, and takes the
// smallest that holds the focal area and covers the box.
pub fn zoomed_crop(picture: Picture, box: Extent, crop: Rect, zoom: Int) -> Rect {
  focus = picture.focus else return crop
  var best = crop.extent()
  for width in focus.width..=crop.width {
    for height in focus.height..=crop.height {
      if width * zoom < crop.width * 100 or height * zoom < crop.height * 100 { continue }
      if width * height < best.area() and covers_closely(width, height, box.width, box.height) {
        best = Extent { width, height }
      }
    }
  }

  Rect {
    x: centered(best.width, focus.x, focus.width, picture.width),
    y: centered(best.height, focus.y, focus.height, picture.height),
    width: best.width,
    height: best.height,
  }
}

// Where a crop starts if its middle is as near as it can be to the focus's. Of two, it's the later.
fn centered(length: Int, focus_start: Int, focus_length: Int, whole: Int) -> Int {
  List
      .filled_by(whole - length + 1, start => start)
      .min_by(start => ((2 * start + length - 2 * focus_start - focus_length).abs(), -start))
    else panic("the crop is no larger than its picture")
}
