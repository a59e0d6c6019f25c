// Fits a campaign's copy into each of its formats.
part proofs/fit

import ./brief { Brief, Item, Version, have_distinct_names }
import ./campaign { Campaign, Format }
import ./canvas {
  Canvas, are_sound, canvas_for, have_own_styles, keeps_minimums, own_minimums, slots_of,
}
import ./explaining
import ./font { Font }
import ./geometry { Extent, Rect, Side, is_inside, max_side }
import ./hierarchy { Level, Sizes }
import ./layout { Layout, Outcome, Placement }
import ./needs { Needs }
import ./part { Cell, Part, Plan }
import ./picture { Framing }
import ./promises
import ./refusal { Refusal }
import ./slot { Slot }
import ./template { Arrangement, Template }
import ./zooming { is_zoom_of, zoom_in }

// Returns an outcome for each of the campaign's formats, in order.
pub fn lay_out(template: Template, fonts: Map<Text, Font>, campaign: Campaign) -> List<Outcome> {
  claim result.size == campaign.formats.size

  // This allows any refusal. That none is needless is tested, against a model.
  claim every at, outcome in result {
    if outcome is :fitted(layout) {
      promises.keeps_promises(template, fonts, campaign, campaign.formats[at].extent(), layout)
    }
  }

  // `fit` is given a format's size, and not its zoom.
  claim if Brief(template, fonts, campaign) returns prepared {
    every at, format in campaign.formats {
      if fit(prepared, format.extent()) returns plain {
        is_zoom_of(plain, campaign, format.zoom, result[at])
      }
    }
  }

  prepared = Brief(template, fonts, campaign) catch refusal {
    return List.filled(campaign.formats.size, Outcome.refused(refusal))
  }

  campaign.formats.map(format => {
    plain = fit(prepared, format.extent())
    spec before = plain
    zoomed = zoom_in(plain, campaign, format.zoom)
    proof zooming_keeps_promises(template, fonts, campaign, format, before, zoomed)
    zoomed
  })
}

// Gives up as little as it can. Slots are dropped only if short wordings aren't enough, and then
// the texts that are left get their long wordings back wherever there's room.
fn fit(prepared: Brief, size: Extent) -> Outcome {
  claim if result is :fitted(layout) {
    promises.keeps_promises(prepared.template, prepared.fonts, prepared.campaign, size, layout)
  }

  claim (result is :refused(:no_arrangement))
    == not prepared.template.arrangements.any(each => promises.is_for(each, size))

  Brief { template, items, .. } = prepared
  canvas = canvas_for(template, size) else return :refused(:no_arrangement)
  Canvas { arrangement, area, .. } = canvas
  if area.width <= 0 or area.height <= 0 { return :refused(:margins_too_large) }

  // Dropping a slot never raises a minimum, or makes the rest need more room.
  drop_count = template.drop_order.size.partition_point(count => {
    not canvas.holds(canvas.needs_of(items, without: left_out(template, arrangement.root, count)))
  })

  gone = left_out(template, arrangement.root, drop_count)
  shown = items.filter(item => not gone.has(item.name()))
  var needs = canvas.needs_of(items, without: gone)
  if not canvas.holds(needs) {
    return :refused(explaining.refusal_for(template, canvas, shown))
  }

  proof filtering_keeps_facts(prepared, gone, shown)
  prove keeps_minimums(needs, shown)
  shortened = choose_wordings(canvas, shown, edit needs)
  proof shown_slots_keep_hierarchy(prepared, arrangement, shown)
  boxes = place_all(canvas, shown, shortened, needs)
  dropped = gone.filter(name => items.any(item => item.name() == name))
  layout = Layout { arrangement: arrangement.name, boxes, dropped, shortened }

  proof accounts_for_slots(prepared, gone, shown, layout)
  proof shows_copy(prepared, shown, layout)
  proof keeps_small_print(template, prepared.fonts, prepared.campaign, layout)
  prove promises.drops_in_order(template.drop_order, arrangement.root, layout)
  prove promises.follows_its_arrangement(template, size, layout)
  :fitted(layout)
}

// The first `count` slots in the drop order, and any others that the arrangement does without.
fn left_out(template: Template, root: Part, count: Int) -> List<Text> {
  claim every name in result { template.drop_order.has(name) }
  claim every at, name in template.drop_order {
    result.has(name) == (at < count or not root.has_slot(name))
  }

  arranged = root.slot_names()
  first = template.drop_order[..count]
  template.drop_order.filter(name => first.has(name) or not arranged.has(name))
}

// Settles each text on one wording, in the order of the template's slots. It's the long one if the
// texts that aren't yet settled can make room for that. Returns the slots that are shortened.
fn choose_wordings(canvas: Canvas, shown: [Item], edit needs: Map<Text, Needs>) -> List<Text> {
  claim every name in result {
    any item in shown {
      item.name() == name and item.material is :text(_, _, some(_))
    }
  }

  proved require are_sound(shown) and keeps_minimums(needs, shown)
  claim keeps_minimums(needs, shown)

  minimums = canvas.minimum_sizes(shown)
  var shortened = List<Text>()
  for item in shown {
    :text(style, long, some(short)) = item.material else continue
    needs[item.name()] = long.needs_at(style, minimums[item.name()])
    if not canvas.holds(needs) {
      needs[item.name()] = short.needs_at(style, minimums[item.name()])
      shortened.push(item.name())
    }
  }

  shortened
}

// What `place` does for one item, from which `fit` gets the promises.
spec fn is_placed(item: Item, is_shortened: Bool, placed: Placement) -> Bool {
  placed.slot == item.name()
    and item.slot.minimum().fits_in(placed.box.extent())
    and match item.material {
      :text(style, long, short) => {
        version = if is_shortened and short is some(shorter) { shorter } else { long }
        promises.shows_text(version.words.text, style, version.words.font, placed)
      }
      :picture(picture, _) => promises.shows_picture(picture, placed)
    }
}

spec fn has_its_size(sizes: Sizes, placed: Placement) -> Bool {
  placed.text is not some(setting) or sizes.get(placed.slot) == setting.size
}

fn place_all(
  canvas: Canvas,
  items: [Item],
  shortened: [Text],
  needs: Map<Text, Needs>,
) -> List<Placement> {
  proved require have_distinct_names(items) and keeps_minimums(needs, items)
  proved require have_own_styles(items) and hierarchy.is_possible(canvas.levels, slots_of(items))
  claim result.size == items.size and promises.has_no_overlap(result)
  claim promises.keeps_hierarchy(canvas.levels, result)
  claim every at, placed in result {
    is_inside(placed.box, canvas.area)
      and is_placed(items[at], shortened.has(items[at].name()), placed)
  }

  plan = canvas.plan_for(needs)
  cells = plan.divide(canvas.area)
  sizes = type_sizes(items, shortened, canvas.levels, cells)
  var boxes = List<Placement>()
  for at, item in items {
    invariant boxes.size == at and promises.has_no_overlap(boxes)
    invariant every placed in boxes { has_its_size(sizes, placed) }

    invariant every i, placed in boxes {
      any cell in cells {
        cell.slot == items[i].name() and is_inside(placed.box, cell.area)
      }
    }

    cell = cell_for(item, cells)
    proof part.accepted_cell_meets_needs(plan, needs, cell)
    boxes.push(place(item, shortened.has(item.name()), sizes, cell.area))
  }

  boxes
}

fn cell_for(item: Item, cells: [Cell]) -> read Cell {
  cells.first_where(cell => cell.slot == item.name())
    else panic("the plan has every slot that's shown")
}

fn version_used(long: Version, short: Version?, is_shortened: Bool) -> read Version {
  if is_shortened and short is some(shorter) { shorter } else { long }
}

// A text's size is one that its slot allows.
spec fn has_allowed_size(sizes: Sizes, item: Item) -> Bool {
  :text(style, _, _) = item.material else return true
  sizes.get(item.name()) is some(size) and style.min_size <= size <= style.max_size
}

// Each text is as large as its cell and the hierarchy allow.
fn type_sizes(items: [Item], shortened: [Text], levels: [Level], cells: [Cell]) -> Sizes {
  proved require have_distinct_names(items) and have_own_styles(items)
  proved require hierarchy.is_possible(levels, slots_of(items))
  claim every item in items { has_allowed_size(result, item) }
  claim every upper, upper_size in result {
    every lower, lower_size in result {
      promises.are_in_proportion(levels, upper, upper_size, lower, lower_size)
    }
  }

  own = own_minimums(items)
  raised = hierarchy.raise_minimums(levels, own)
  prove every item in items { has_allowed_size(raised, item) } by {
    hierarchy.no_minimum_passes_its_maximum(levels, slots_of(items), own, item.slot)
  }

  largest = largest_sizes(items, shortened, raised, cells)
  sizes = hierarchy.lower_to_shares(levels, largest)
  prove every item in items {
    if item.material is :text(_, _, _) { has_allowed_size(sizes, item) }
  } by {
    hierarchy.no_text_goes_below_its_minimum(levels, own, largest, item.name())
  }

  sizes
}

// The largest size that each text's cell holds. It was made to hold the text's size in `minimums`.
fn largest_sizes(items: [Item], shortened: [Text], minimums: Sizes, cells: [Cell]) -> Sizes {
  proved require have_distinct_names(items)
  proved require every item in items { has_allowed_size(minimums, item) }
  claim every item in items { has_allowed_size(result, item) }
  claim every name, size in result {
    minimums.get(name) is some(least)
      and least <= size
      and any item in items { item.name() == name and item.material is :text(_, _, _) }
  }

  var largest = Sizes()
  for item in items {
    :text(style, long, short) = item.material else continue
    words = version_used(long, short, shortened.has(item.name())).words
    largest[item.name()] =
      words.largest_size(style, minimums[item.name()], cell_for(item, cells).area.extent())
  }

  largest
}

// Text takes its whole cell. A picture takes as much as it can, in the middle.
fn place(item: Item, is_shortened: Bool, sizes: Sizes, cell: Rect) -> Placement {
  proved require item.slot.minimum().fits_in(cell.extent()) and has_allowed_size(sizes, item)
  claim is_inside(result.box, cell) and is_placed(item, is_shortened, result)
  claim has_its_size(sizes, result)

  slot = item.name()
  match item.material {
    :text(style, long, short) => {
      words = version_used(long, short, is_shortened).words
      text = words.set_at(style, sizes[slot], cell) else panic("a cell meets its text's needs")
      Placement { slot, box: cell, text }
    }
    :picture(picture, _) => {
      Framing { box: size, crop } = picture.frame(item.slot.minimum(), cell.extent())
        else panic("a cell meets its picture's needs")
      box = Rect {
        x: cell.x + (cell.width - size.width) / 2,
        y: cell.y + (cell.height - size.height) / 2,
        width: size.width,
        height: size.height,
      }

      Placement { slot, box, crop }
    }
  }
}
