// Matches a campaign's copy to its template's slots, and measures it. None of that depends on the
// format, so it's done once for them all.
import ./campaign { Campaign }
import ./font { Font, MissingLetter }
import ./geometry { Extent }
import ./hierarchy { Sizes }
import ./needs { Needs }
import ./picture { Picture }
import ./promises { has_slots_for_all_copy }
import ./refusal { Refusal }
import ./slot { PictureSlot, Slot, TextSlot }
import ./template { Template }
import ./text { Measured, Shapes, Wording, has_something_to_read }

// A slot, and the copy that goes in it.
pub type Item = text(TextItem) | picture(PictureItem)

pub data TextItem {
  style: TextSlot,
  is_small_print: Bool,
  long: PreparedWording,
  short: PreparedWording?,
}

pub data PictureItem { slot: PictureSlot, picture: Picture, needs: Needs }

// One wording of a text, measured and ready to wrap. `needs` is for the slot's own minimum type
// size.
pub data PreparedWording { words: Measured, shapes: Shapes, needs: Needs }

// The room that the wording needs at a type size, to which a hierarchy may have raised its minimum.
pub fn PreparedWording.needs_at(self, style: TextSlot, size: Int) -> Needs {
  spec minimum = Extent { width: style.min_width, height: style.min_height }
  claim if @needs.asks_for(minimum) { result.asks_for(minimum) }

  if size == style.min_size { @needs } else { @shapes.needs(style, size) }
}

pub fn TextItem.words(self, is_shortened: Bool) -> read Measured {
  if is_shortened and @short is some(short) { short.words } else { @long.words }
}

pub fn Item.name(self) -> Str {
  match self {
    :text(item) => item.style.name
    :picture(item) => item.slot.name
  }
}

// The room that the item needs, in whichever wording suits that room. A short wording isn't always
// the smaller, since it may have a longer word. `minimums` has to have a size for a text.
pub fn Item.needs(self, minimums: Sizes) -> Needs {
  claim if asks_for_its_minimum(self) { result.asks_for(@slot().minimum()) }

  match self {
    :text(TextItem { style, long, short, .. }) => {
      size = minimums[style.name]
      shorter = short else return long.needs_at(style, size)
      long.needs_at(style, size).either(shorter.needs_at(style, size))
    }
    :picture(item) => item.needs
  }
}

// ## What's claimed of items

// The slot as its template has it.
pub spec fn Item.slot(self) -> Slot {
  match self {
    :text(item) => if item.is_small_print { :small_print(item.style) } else { :text(item.style) }
    :picture(item) => :picture(item.slot)
  }
}

pub spec fn slots_of(items: [Item]) -> [Slot] { items.map(item => item.slot()) }

pub spec fn Item.has_short_wording(self) -> Bool { self is :text(item) and item.short is not none }

// The item has the campaign's own copy for its slot, measured in the slot's font. Small print has
// no short wording.
pub spec fn is_from(campaign: Campaign, fonts: Map<Text, Font>, item: Item) -> Bool {
  claim if result { campaign.has_copy_for(item.name()) }

  match item {
    :picture(PictureItem { slot, picture, .. }) => campaign.pictures.get(slot.name) == picture
    :text(TextItem { style, is_small_print, long, short }) => {
      wordings = campaign.wordings.get(style.name) else return false
      font = fonts.get(style.font) else return false
      is_prepared_from(long, wordings.long, font)
        and (short is not some(shorter)
          or (not is_small_print
            and wordings.short is some(wording)
            and is_prepared_from(shorter, wording, font)))
    }
  }
}

pub spec fn is_prepared_from(prepared: PreparedWording, wording: Str, font: Font) -> Bool {
  prepared.words.text == wording and identical(prepared.words.font, font)
}

// Whichever wording is chosen, it needs at least its slot's minimum size.
pub spec fn asks_for_its_minimum(item: Item) -> Bool {
  minimum = item.slot().minimum()
  match item {
    :text(TextItem { long, short, .. }) => long.needs.asks_for(minimum)
      and (short is not some(shorter) or shorter.needs.asks_for(minimum))
    :picture(PictureItem { needs, .. }) => needs.asks_for(minimum)
  }
}

pub spec fn have_distinct_names(items: [Item]) -> Bool {
  every j in 0..items.size {
    every i in 0..j { items[i].name() != items[j].name() }
  }
}

pub spec fn are_sound(items: [Item]) -> Bool {
  have_distinct_names(items) and every item in items { asks_for_its_minimum(item) }
}

// ## A campaign's items

pub spec fn has_readable_small_print(template: Template, campaign: Campaign) -> Bool {
  every slot in template.slots {
    if slot is :small_print(style) and campaign.wordings.get(style.name) is some(wordings) {
      has_something_to_read(wordings.long)
    }
  }
}

// It has an item for each slot that has copy, in the template's order.
pub type Brief {
  pub readonly template: Template,
  pub readonly fonts: ProofOnly<Map<Text, Font>>,
  pub readonly campaign: Campaign,
  pub readonly items: List<Item>,
}
  claim have_distinct_names(@items)
  claim has_slots_for_all_copy(@template, @campaign)
  claim has_readable_small_print(@template, @campaign)
  claim every item in @items { @template.slots.has(item.slot()) }
  claim every item in @items {
    is_from(@campaign, @fonts, item) and asks_for_its_minimum(item)
  }
  claim every item in @items {
    item.slot() is not :small_print(_) or not @template.drop_order.has(item.name())
  }
  claim every slot in @template.slots {
    if @campaign.has_copy_for(slot.name()) or not @template.drop_order.has(slot.name()) {
      any item in @items { item.slot() == slot }
    }
  }

// Fails with the first fault that it finds in the copy, so the order of its steps decides which
// reason is given. `fonts` has to have all of the template's.
pub fn Brief.new(template: Template, fonts: Map<Text, Font>, campaign: Campaign) -> Brief {
  claim if succeeds {
    identical(result.template, template)
      and identical(result.fonts, fonts)
      and identical(result.campaign, campaign)
  }

  check_small_print(template, campaign)
  check_slots_for_copy(template, campaign)
  items = items_for(template, fonts, campaign)
  Brief { template, fonts: proof_only(fonts), campaign, items }
}

// A campaign that's already saved may have small print that can't be seen.
fn check_small_print(template: Template, campaign: Campaign) {
  claim if succeeds { has_readable_small_print(template, campaign) }

  for slot in template.slots {
    :small_print(style) = slot else continue
    wordings = campaign.wordings.get(style.name) else continue
    if not has_something_to_read(wordings.long) { fail Refusal.missing_copy(style.name) }
  }
}

// No picture's slot has a wording, and no text's slot has a picture.
spec fn has_right_kinds(template: Template, campaign: Campaign) -> Bool {
  every slot in template.slots {
    if slot is :picture(_) {
      not campaign.wordings.has(slot.name())
    } else {
      not campaign.pictures.has(slot.name())
    }
  }
}

// Copy with nowhere to go might be small print, so it's never just left out.
fn check_slots_for_copy(template: Template, campaign: Campaign) {
  claim if succeeds {
    has_slots_for_all_copy(template, campaign) and has_right_kinds(template, campaign)
  }

  for name, _ in campaign.wordings {
    if not template.slots.any(slot => slot.name() == name and slot is not :picture(_)) {
      fail Refusal.no_such_slot(name)
    }
  }

  for name, _ in campaign.pictures {
    if not template.slots.any(slot => slot.name() == name and slot is :picture(_)) {
      fail Refusal.no_such_slot(name)
    }
  }
}

// Returns an item for each slot that has copy. Only an optional slot may have none.
fn items_for(template: Template, fonts: Map<Text, Font>, campaign: Campaign) -> List<Item> {
  proved require has_right_kinds(template, campaign)
  claim if succeeds {
    are_sound(result) and every item in result {
      is_from(campaign, fonts, item) and template.slots.has(item.slot())
    }
  }

  claim if succeeds {
    every slot in template.slots {
      if campaign.has_copy_for(slot.name()) or not template.drop_order.has(slot.name()) {
        any item in result { item.slot() == slot }
      }
    }
  }

  var items = List<Item>()
  for at, slot in template.slots {
    invariant every item in items {
      is_from(campaign, fonts, item)
        and asks_for_its_minimum(item)
        and any i in 0..at { item.slot() == template.slots[i] }
    }

    invariant every i in 0..at {
      if campaign.has_copy_for(template.slots[i].name())
          or not template.drop_order.has(template.slots[i].name()) {
        any item in items { item.slot() == template.slots[i] }
      }
    }

    if item_for(slot, fonts, campaign) is some(item) {
      items.push(item)
    } else if not template.drop_order.has(slot.name()) {
      fail Refusal.missing_copy(slot.name())
    }
  }

  items
}

fn item_for(slot: Slot, fonts: Map<Text, Font>, campaign: Campaign) -> Item? {
  claim if succeeds and result is some(item) {
    item.slot() == slot and is_from(campaign, fonts, item) and asks_for_its_minimum(item)
  }

  claim if succeeds and result is none {
    if slot is :picture(_) {
      not campaign.pictures.has(slot.name())
    } else {
      not campaign.wordings.has(slot.name())
    }
  }

  match slot {
    :text(style) | :small_print(style) => {
      wordings = try campaign.wordings.get(style.name)
      is_small_print = slot is :small_print(_)
      long = prepare(wordings.long, style, fonts)
      short = if not is_small_print and wordings.short is some(wording) {
        prepare(wording, style, fonts)
      } else {
        none
      }

      :text(TextItem { style, is_small_print, long, short })
    }
    :picture(picture_slot) => {
      picture = try campaign.pictures.get(picture_slot.name)
      needs = Needs.any_of(picture.least_rooms(picture_slot.minimum()))
      :picture(PictureItem { slot: picture_slot, picture, needs })
    }
  }
}

fn prepare(wording: Wording, style: TextSlot, fonts: Map<Text, Font>) -> PreparedWording {
  font = fonts.get(style.font) else panic("a font that's in use can't be deleted")
  words = text.measure(wording, font) catch MissingLetter { letter } {
    fail Refusal.missing_letter(style.name, letter)
  }

  shapes = words.shapes(style)
  PreparedWording { words, shapes, needs: shapes.needs(style, style.min_size) }
}
