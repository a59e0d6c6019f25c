// What a layout promises, in terms of the template and the campaign as their authors wrote them.
// `fit.lay_out` is proved to keep each of these.
import ./campaign { Campaign }
import ./font { Font }
import ./geometry { Extent, are_apart, covers_closely, is_inside }
import ./hierarchy { Level }
import ./layout { Layout, Placement }
import ./names { Name }
import ./part { Part }
import ./picture { Framing, Picture }
import ./slot { Slot, TextSlot }
import ./template { Arrangement, Margins, Template }
import ./text { has_something_to_read, ink, is_set, printed }

pub spec fn keeps_promises(
  template: Template,
  fonts: Map<Text, Font>,
  campaign: Campaign,
  size: Extent,
  layout: Layout,
) -> Bool {
  follows_its_arrangement(template, size, layout)
    and has_no_overlap(layout.boxes)
    and has_small_print(template, campaign, layout.boxes)
    and has_slots_for_all_copy(template, campaign)
    and accounts_for_every_slot(template, campaign, layout)
    and shows_the_copy(template, fonts, campaign, layout)
    and keeps_its_hierarchy(template, size, layout.boxes)
}

// ## The arrangement

// The layout has the name and the margins of the first arrangement that's for the format's size.
pub spec fn follows_its_arrangement(template: Template, size: Extent, layout: Layout) -> Bool {
  arrangement = template.arrangements.first_where(each => is_for(each, size)) else return false
  arrangement.name == layout.arrangement
    and drops_in_order(template.drop_order, arrangement.root, layout)
    and every placed in layout.boxes { is_clear_of(arrangement.margins, size, placed) }
}

// An aspect's `units` are hundredths.
pub spec fn is_for(arrangement: Arrangement, size: Extent) -> Bool {
  if size.width < arrangement.min_width { return false }
  if arrangement.min_aspect is some(low) and 100 * size.width < low.units * size.height {
    return false
  }

  if arrangement.max_aspect is some(high) and 100 * size.width > high.units * size.height {
    return false
  }

  true
}

// A slot that the arrangement has a place for is only dropped once all those before it have gone.
pub spec fn drops_in_order(order: [Name], root: Part, layout: Layout) -> Bool {
  every j in 0..order.size {
    if layout.dropped.has(order[j]) and root.has_slot(order[j]) {
      every i in 0..j { not has_box(layout.boxes, order[i]) }
    }
  }
}

pub spec fn is_clear_of(margins: Margins, size: Extent, placed: Placement) -> Bool {
  box = placed.box
  margins.left <= box.x <= box.x + box.width <= size.width - margins.right
    and margins.top <= box.y <= box.y + box.height <= size.height - margins.bottom
}

pub spec fn has_no_overlap(boxes: [Placement]) -> Bool {
  every j in 0..boxes.size {
    every i in 0..j { are_apart(boxes[i].box, boxes[j].box) }
  }
}

// ## Which slots are shown

// The rules below go by the template's slots, so they'd miss small print whose slot was renamed.
pub spec fn has_slots_for_all_copy(template: Template, campaign: Campaign) -> Bool {
  (every name, _ in campaign.wordings {
    any slot in template.slots { slot.name() == name }
  })
    and every name, _ in campaign.pictures {
      any slot in template.slots { slot.name() == name }
    }
}

// Each required slot has a box, and none has two. `dropped` has just the slots that have copy and
// no box.
pub spec fn accounts_for_every_slot(
  template: Template,
  campaign: Campaign,
  layout: Layout,
) -> Bool {
  Layout { boxes, dropped, .. } = layout
  (every j in 0..boxes.size {
    every i in 0..j { boxes[i].slot != boxes[j].slot }
  })
    and (every name in dropped {
      any optional in template.drop_order { optional == name and campaign.has_copy_for(optional) }
    })
    and every slot in template.slots {
      is_shown = has_box(boxes, slot.name())
      (is_shown or template.drop_order.has(slot.name()))
        and dropped.has(slot.name()) == (campaign.has_copy_for(slot.name()) and not is_shown)
    }
}

pub spec fn has_box(boxes: [Placement], name: Str) -> Bool {
  any placed in boxes { placed.slot == name }
}

// Each slot of small print has a box with every letter of its long wording, in order, at its
// minimum size or above. That's more than blanks and formatting characters.
pub spec fn has_small_print(template: Template, campaign: Campaign, boxes: [Placement]) -> Bool {
  every slot in template.slots {
    if slot is :small_print(style) {
      any placed in boxes { shows_in_full(campaign, style, placed) }
    }
  }
}

pub spec fn shows_in_full(campaign: Campaign, style: TextSlot, placed: Placement) -> Bool {
  placed.slot == style.name
    and campaign.wordings.get(style.name) is some(wordings)
    and placed.text is some(setting)
    and setting.size >= style.min_size
    and printed(setting.lines) == ink(wordings.long)
    and has_something_to_read(wordings.long)
}

// ## What's in a box

// Each box is for one of the template's slots, and `shortened` names only slots that have a box.
pub spec fn shows_the_copy(
  template: Template,
  fonts: Map<Text, Font>,
  campaign: Campaign,
  layout: Layout,
) -> Bool {
  (every name in layout.shortened { has_box(layout.boxes, name) })
    and every placed in layout.boxes {
      any slot in template.slots {
        fills(slot, fonts, campaign, layout.shortened.has(placed.slot), placed)
      }
    }
}

// The box meets its slot's minimum size, and has its slot's kind of copy. That's the short wording
// just if the layout says so, which it can only say of a `text` slot.
pub spec fn fills(
  slot: Slot,
  fonts: Map<Text, Font>,
  campaign: Campaign,
  is_shortened: Bool,
  placed: Placement,
) -> Bool {
  if placed.slot != slot.name() or (is_shortened and slot is not :text(_)) { return false }
  if placed.box.width < slot.minimum().width or placed.box.height < slot.minimum().height {
    return false
  }

  match slot {
    :picture(_) =>
      campaign.pictures.get(slot.name()) is some(picture) and shows_picture(picture, placed)
    :text(style) | :small_print(style) => {
      font = fonts.get(style.font) else return false
      wordings = campaign.wordings.get(style.name) else return false
      if not is_shortened { return shows_text(wordings.long, style, font, placed) }
      wordings.short is some(short) and shows_text(short, style, font, placed)
    }
  }
}

// The crop holds the focal area and stays in the picture. Scaled to cover its box, it loses less
// than a pixel.
pub spec fn shows_picture(picture: Picture, placed: Placement) -> Bool {
  placed.text is none
    and placed.crop is some(crop)
    and is_inside(picture.focal_area(), crop)
    and is_inside(crop, picture.whole())
    and covers_closely(crop.extent(), placed.box.extent())
}

pub spec fn shows_text(wording: Str, style: TextSlot, font: Font, placed: Placement) -> Bool {
  placed.crop is none
    and placed.text is some(setting)
    and is_set(setting, wording, style, font, placed.box)
}

// ## A zoom

// The layouts are the same apart from their crops.
pub spec fn zooms_only_crops(campaign: Campaign, zoom: Int, plain: Layout, zoomed: Layout) -> Bool {
  zoomed.arrangement == plain.arrangement
    and zoomed.dropped == plain.dropped
    and zoomed.shortened == plain.shortened
    and zoomed.boxes.size == plain.boxes.size
    and every at, placed in plain.boxes {
      zooms_only_its_crop(campaign, zoom, placed, zoomed.boxes[at])
    }
}

pub spec fn zooms_only_its_crop(
  campaign: Campaign,
  zoom: Int,
  plain: Placement,
  zoomed: Placement,
) -> Bool {
  if zoomed.slot != plain.slot or zoomed.box != plain.box or zoomed.text != plain.text {
    return false
  }

  crop = plain.crop else return zoomed.crop is none
  campaign.pictures.get(plain.slot) is some(picture)
    and shows_picture(picture, zoomed)
    and zoomed.crop is some(closer)
    and picture.is_zoomed(Framing { box: plain.box.extent(), crop }, zoom, closer)
}

// ## The hierarchy

// That's the arrangement's own if it has one, and otherwise the template's.
pub spec fn keeps_its_hierarchy(template: Template, size: Extent, boxes: [Placement]) -> Bool {
  arrangement = template.arrangements.first_where(each => is_for(each, size)) else return false
  if arrangement.hierarchy is some(own) { return keeps_hierarchy(own, boxes) }
  template.hierarchy is not some(general) or keeps_hierarchy(general, boxes)
}

pub spec fn keeps_hierarchy(levels: [Level], boxes: [Placement]) -> Bool {
  every upper in boxes {
    every lower in boxes {
      if upper.text is some(above) and lower.text is some(below) {
        are_in_proportion(levels, upper.slot, above.size, lower.slot, below.size)
      }
    }
  }
}

// Two texts on a level are one size, and a text on any lower level is within its share.
pub spec fn are_in_proportion(
  levels: [Level],
  upper: Text,
  upper_size: Int,
  lower: Text,
  lower_size: Int,
) -> Bool {
  from = level_of(levels, upper) else return true
  to = level_of(levels, lower) else return true
  if from == to { return lower_size == upper_size }
  to < from or lower_size <= share(levels, from, to, upper_size)
}

// No slot is on two levels.
pub spec fn level_of(levels: [Level], name: Text) -> Int? {
  levels.find_where(level => level.slots.any(slot => slot == name))
}

// What a size on one level allows on a lower one, rounded down at each level on the way.
pub spec fn share(levels: [Level], from: Int, to: Int, size: Int) -> Int {
  decreases max(to - from, 0)

  if to <= from { return size }
  share(levels, from, to - 1, size) * (levels.get(to)?.percent else 100) / 100
}
