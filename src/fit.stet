// Fits a campaign's copy into each of its formats.
import ./brief { Item }
import ./campaign { Campaign }
import ./font { Font }
import ./geometry { Extent, Rect }
import ./layout { Layout, Placement }
import ./refusal { Refusal }
import ./template { Template }

pub type Outcome = fitted(Layout) | refused(Refusal)

// Returns an outcome for each of the campaign's formats, in order.
pub fn lay_out(template: Template, fonts: Map<Text, Font>, campaign: Campaign) -> List<Outcome> {
  items = brief.items_for(template, fonts, campaign) catch refusal {
    return List.filled(campaign.formats.size, Outcome.refused(refusal))
  }

  campaign.formats.map(format => fit(template, items, format.extent()))
}

fn fit(template: Template, items: [Item], size: Extent) -> Outcome {
  arrangement = template.arrangement_for(size) else return :refused(:no_arrangement)
  area = arrangement.margins.area_in(size)
  arranged = arrangement.root.slot_names()
  shown = items.filter(item => arranged.has(item.slot.name()))
  plan = arrangement.root.plan(Map.of(shown, item => (Text(item.slot.name()), item.needs())))
    else panic("an arrangement has a required slot")
  if not plan.needs.fits_in(area.extent()) { return :refused(:not_enough_room) }

  cells = plan.divide(area)
  boxes = shown.map(item => {
    cell = cells.first_where(each => each.slot == item.slot.name())
      else panic("the plan has every slot that's shown")
    place(item, cell.area)
  })

  :fitted(Layout { arrangement: arrangement.name, boxes })
}

// Text takes its whole cell. A picture takes as much as it can, in the middle.
fn place(item: Item, cell: Rect) -> Placement {
  slot = item.slot.name()
  match item.material {
    :text(style, long) => {
      text = long.words.set(style, cell) else panic("a cell meets its text's needs")
      Placement { slot, box: cell, text }
    }
    :picture(picture, _) => {
      size = picture.largest_box(cell.extent())
      box = Rect {
        x: cell.x + (cell.width - size.width) / 2,
        y: cell.y + (cell.height - size.height) / 2,
        width: size.width,
        height: size.height,
      }

      Placement { slot, box, crop: picture.crop_for(size) }
    }
  }
}
