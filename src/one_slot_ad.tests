// Ads with one slot and no margins, so that the slot's room is the whole format.
import ./campaign { Campaign, Format, Wordings }
import ./font { Font }
import ./geometry { Side }
import ./names { Name }
import ./part { Placeholder }
import ./picture { Picture }
import ./plain_fit { Ad }
import ./slot { PictureSlot, Slot, TextSlot }
import ./template { Arrangement, Template }

// The slot is `terms`, which is small print in the font `even`. Each letter is 10 pixels wide.
pub fn of_terms(wordings: Wordings, formats: [Format]) -> Ad {
  slot = TextSlot { name: "terms", font: "even", min_size: 10, max_size: 10 }
  even = Font { units_per_em: 1000, widths: Map(), default_width: 1000 }
  Ad {
    template: template_of(:small_print(slot)),
    fonts: Map.of_pairs([(Text("even"), even)]),
    campaign: Campaign {
      template: "one",
      formats,
      wordings: Map.of_pairs([(slot.name, wordings)]),
    },
  }
}

// The slot is `photo`, with this minimum width and height.
pub fn of_picture(picture: Picture, minimum: (Side, Side), formats: [Format]) -> Ad {
  slot = PictureSlot { name: "photo", min_width: minimum.0, min_height: minimum.1 }
  Ad {
    template: template_of(:picture(slot)),
    fonts: Map(),
    campaign: Campaign { template: "one", formats, pictures: Map.of_pairs([(slot.name, picture)]) },
  }
}

fn template_of(slot: Slot) -> Template {
  root = Placeholder { name: Name(slot.name()) }
  Template { slots: [slot], arrangements: [Arrangement { name: "all", root: :slot(root) }] }
}
