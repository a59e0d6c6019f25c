// A slow, plain answer to "could this fit?", which tries every pixel and calls none of the fitting
// code. It knows one font, whose letters are all half an em wide, and breaks lines only at spaces.
import ./campaign { Campaign }
import ./part { Part }
import ./picture { Picture }
import ./slot { PictureSlot, TextSlot }
import ./template { Template }

// An attempt at a layout, which goes without some slots and may only use some texts' long wordings.
pub data Attempt {
  template: Template,
  campaign: Campaign,
  without: List<Text>,
  long_only: List<Text> = [],
}

pub fn Attempt.fits(self, part: Part, width: Int, height: Int) -> Bool {
  match part {
    :slot(placeholder) => @slot_fits(placeholder.name, width, height)
    :row(group) | :column(group) => {
      is_row = part is :row(_)
      var left = (if is_row { width } else { height }) + group.gap
      for inner in group.parts {
        if not @shows(inner) { continue }
        var length = 1
        while not @fits(
          inner,
          if is_row { length } else { width },
          if is_row { height } else { length },
        ) {
          if length > left { return false }
          length += 1
        }

        left -= length + group.gap
      }

      left >= 0
    }
  }
}

fn Attempt.shows(self, part: Part) -> Bool {
  match part {
    :slot(placeholder) => not @without.has(placeholder.name)
    :row(group) | :column(group) => group.parts.any(inner => @shows(inner))
  }
}

fn Attempt.slot_fits(self, name: Str, width: Int, height: Int) -> Bool {
  match @template.slots.first_where(slot => slot.name() == name) else panic("it's declared") {
    :small_print(slot) =>
      text_fits(@campaign.wordings[name].long, slot, slot.min_size, width, height)
    :text(slot) => {
      wordings = @campaign.wordings[name]
      text_fits(wordings.long, slot, slot.min_size, width, height)
        or (not @long_only.has(name)
          and wordings.short is some(short)
          and text_fits(short, slot, slot.min_size, width, height))
    }
    :picture(slot) => picture_fits(@campaign.pictures[name], slot, width, height)
  }
}

pub fn text_fits(text: Str, slot: TextSlot, size: Int, width: Int, height: Int) -> Bool {
  letters_per_line = 2 * width / size
  var lines = 1, used = -1
  for word in text.words() {
    if word.size > letters_per_line { return false }
    if used + 1 + word.size > letters_per_line {
      lines += 1
      used = -1
    }

    used += 1 + word.size
  }

  width >= slot.min_width
    and height >= slot.min_height
    and lines <= slot.max_lines
    and lines * (size * slot.line_height).ceil_div(100) <= height
}

// Tries every box. One may be under a pixel wider than the widest crop, and likewise the tallest.
fn picture_fits(picture: Picture, slot: PictureSlot, width: Int, height: Int) -> Bool {
  focus_width = picture.focus?.width else picture.width
  focus_height = picture.focus?.height else picture.height
  for w in slot.min_width..=width {
    for h in slot.min_height..=height {
      if (w - 1) * focus_height >= h * picture.width { continue }
      if (h - 1) * focus_width >= w * picture.height { continue }

      // A crop has the picture's whole height or its whole width.
      for across in focus_width..=picture.width {
        if covers_closely(across, picture.height, w, h) { return true }
      }

      for down in focus_height..=picture.height {
        if covers_closely(picture.width, down, w, h) { return true }
      }
    }
  }

  false
}

// Whether less than a pixel of a crop sticks out, once it's scaled to cover a box.
pub fn covers_closely(crop_width: Int, crop_height: Int, width: Int, height: Int) -> Bool {
  if crop_width * height >= width * crop_height {
    crop_width * height / crop_height == width
  } else {
    crop_height * width / crop_width == height
  }
}
