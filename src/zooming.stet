// Shows a layout's pictures closer. That's done once a format has been fitted, so that nothing but
// its crops can change.
import ./campaign { Campaign }
import ./layout { Layout, Outcome, Placement }
import ./picture { Framing, Zoom }
import ./promises

// Each crop is of its slot's picture, and suits its box.
pub spec fn has_sound_crops(campaign: Campaign, layout: Layout) -> Bool {
  every placed in layout.boxes {
    placed.crop is none
      or (placed.box.width >= 1
        and placed.box.height >= 1
        and campaign.pictures.get(placed.slot) is some(picture)
        and promises.shows_picture(picture, placed))
  }
}

// A refusal stays as it is, and so does a layout with no zoom.
pub spec fn is_zoom_of(plain: Outcome, campaign: Campaign, zoom: Zoom?, zoomed: Outcome) -> Bool {
  percent = zoom else return zoomed == plain
  :fitted(before) = plain else return zoomed == plain
  zoomed is :fitted(after) and promises.zooms_only_crops(campaign, percent, before, after)
}

pub fn zoom_in(take outcome: Outcome, campaign: Campaign, zoom: Zoom?) -> Outcome {
  proved require outcome is not :fitted(layout) or has_sound_crops(campaign, layout)
  claim is_zoom_of(outcome, campaign, zoom, result)

  percent = zoom else return outcome
  :fitted(layout) = outcome else return outcome
  boxes = layout.boxes.map(placed => {
    crop = placed.crop else return placed
    framing = Framing { box: placed.box.extent(), crop }
    Placement { ..placed, crop: campaign.pictures[placed.slot].zoomed_crop(framing, percent) }
  })

  :fitted(Layout { ..layout, boxes })
}
