// What a layout promises, in terms of the template and the campaign as their authors wrote them.
// `fit.lay_out` is proved to keep each of these.
import ./campaign { Campaign }
import ./font { Font }
import ./geometry { Extent, are_apart, covers_closely, is_inside }
import ./layout { Layout, Placement }
import ./slot { Slot, TextSlot }
import ./template { Margins, Template }
import ./text { Setting, ink, is_as_wide_as_its_letters, printed, stays_in }

pub spec fn keeps_promises(
  template: Template,
  fonts: Map<Text, Font>,
  campaign: Campaign,
  size: Extent,
  layout: Layout,
) -> Bool {
  keeps_margins(template, size, layout)
    and has_no_overlap(layout.boxes)
    and has_small_print(template, campaign, layout.boxes)
    and every placed in layout.boxes {
      keeps_focus(campaign, placed) and holds_its_text(template, fonts, placed)
    }
}

// Every box is inside the margins of the arrangement that the layout names.
pub spec fn keeps_margins(template: Template, size: Extent, layout: Layout) -> Bool {
  any arrangement in template.arrangements {
    arrangement.name == layout.arrangement
      and every placed in layout.boxes { is_clear_of(arrangement.margins, size, placed) }
  }
}

pub spec fn is_clear_of(margins: Margins, size: Extent, placed: Placement) -> Bool {
  box = placed.box
  margins.left <= box.x <= box.x + box.width <= size.width - margins.right
    and margins.top <= box.y <= box.y + box.height <= size.height - margins.bottom
}

pub spec fn has_no_overlap(boxes: [Placement]) -> Bool {
  every j in 0..boxes.size {
    every i in 0..j { are_apart(boxes[i].box, boxes[j].box) }
  }
}

// Each slot of small print has a box with every letter of its long wording, in order, at its
// minimum size or above.
pub spec fn has_small_print(template: Template, campaign: Campaign, boxes: [Placement]) -> Bool {
  every slot in template.slots {
    if slot is :small_print(style) {
      any placed in boxes { shows_in_full(campaign, style, placed) }
    }
  }
}

pub spec fn shows_in_full(campaign: Campaign, style: TextSlot, placed: Placement) -> Bool {
  placed.slot == style.name
    and campaign.wordings.get(style.name) is some(wordings)
    and placed.text is some(setting)
    and setting.size >= style.min_size
    and printed(setting.lines) == ink(wordings.long)
}

// A box that isn't text has a crop, which holds its picture's focal area and stays in the picture.
// Scaled to cover its box, it loses less than a pixel.
pub spec fn keeps_focus(campaign: Campaign, placed: Placement) -> Bool {
  crop = placed.crop else return placed.text is not none
  campaign.pictures.get(placed.slot) is some(picture)
    and is_inside(picture.focal_area(), crop)
    and is_inside(crop, picture.whole())
    and covers_closely(crop.extent(), placed.box.extent())
}

// Every line is inside its box, and is as wide as its letters are in the slot's font at that size.
pub spec fn holds_its_text(template: Template, fonts: Map<Text, Font>, placed: Placement) -> Bool {
  setting = placed.text else return true
  stays_in(setting, placed.box) and any slot in template.slots {
    slot.name() == placed.slot and is_measured_for(slot, fonts, setting)
  }
}

pub spec fn is_measured_for(slot: Slot, fonts: Map<Text, Font>, setting: Setting) -> Bool {
  :text(style) | :small_print(style) = slot else return false
  fonts.get(style.font) is some(font)
    and every line in setting.lines { is_as_wide_as_its_letters(line, setting.size, font) }
}
