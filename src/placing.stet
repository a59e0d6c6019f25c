// Gives each item that's shown a box, and sets its text or frames its picture there.
import ./brief { Item, PictureItem, TextItem, have_distinct_names, slots_of }
import ./canvas { Canvas, keeps_minimums }
import ./geometry { Rect, is_inside }
import ./hierarchy { Sizes }
import ./layout { Placement }
import ./needs { Needs }
import ./part { cell_for }
import ./picture { Framing }
import ./promises
import ./sizing { has_allowed_size, type_sizes }

// What `place` does for one item, from which `fit` gets the promises.
pub spec fn is_placed(item: Item, is_shortened: Bool, placed: Placement) -> Bool {
  if placed.slot != item.name() { return false }
  if not item.slot().minimum().fits_in(placed.box.extent()) { return false }
  match item {
    :text(TextItem { style, long, short, .. }) => {
      wording = if is_shortened and short is some(shorter) { shorter } else { long }
      promises.shows_text(wording.words.text, style, wording.words.font, placed)
    }
    :picture(PictureItem { picture, .. }) => promises.shows_picture(picture, placed)
  }
}

spec fn has_its_size(sizes: Sizes, placed: Placement) -> Bool {
  placed.text is not some(setting) or sizes.get(placed.slot) == setting.size
}

pub fn place_all(
  canvas: Canvas,
  items: [Item],
  shortened: [Text],
  needs: Map<Text, Needs>,
) -> List<Placement> {
  proved require have_distinct_names(items) and keeps_minimums(needs, items)
  proved require hierarchy.is_possible(canvas.levels, slots_of(items))
  claim result.size == items.size and promises.has_no_overlap(result)
  claim promises.keeps_hierarchy(canvas.levels, result)
  claim every at, placed in result {
    is_inside(placed.box, canvas.area)
      and is_placed(items[at], shortened.has(items[at].name()), placed)
  }

  plan = canvas.plan_for(needs)
  cells = plan.divide(canvas.area)
  sizes = type_sizes(items, shortened, canvas.levels, cells)
  var boxes = List<Placement>()
  for at, item in items {
    invariant boxes.size == at and promises.has_no_overlap(boxes)
    invariant every placed in boxes { has_its_size(sizes, placed) }

    invariant every i, placed in boxes {
      any cell in cells {
        cell.slot == items[i].name() and is_inside(placed.box, cell.area)
      }
    }

    cell = cell_for(item.name(), cells)
    proof part.accepted_cell_meets_needs(plan, needs, cell)
    boxes.push(place(item, shortened.has(item.name()), sizes, cell.area))
  }

  boxes
}

// Text takes its whole cell. A picture takes as much as it can, in the middle.
fn place(item: Item, is_shortened: Bool, sizes: Sizes, cell: Rect) -> Placement {
  proved require item.slot().minimum().fits_in(cell.extent()) and has_allowed_size(sizes, item)
  claim is_inside(result.box, cell) and is_placed(item, is_shortened, result)
  claim has_its_size(sizes, result)

  slot = item.name()
  match item {
    :text(text_item) => {
      text = text_item.words(is_shortened).set_at(text_item.style, sizes[slot], cell)
        else panic("a cell meets its text's needs")
      Placement { slot, box: cell, text }
    }
    :picture(PictureItem { slot: picture_slot, picture, .. }) => {
      Framing { box: size, crop } = picture.frame(picture_slot.minimum(), cell.extent())
        else panic("a cell meets its picture's needs")
      box = Rect {
        x: cell.x + (cell.width - size.width) / 2,
        y: cell.y + (cell.height - size.height) / 2,
        width: size.width,
        height: size.height,
      }

      Placement { slot, box, crop }
    }
  }
}
