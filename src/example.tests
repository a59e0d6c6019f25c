// How the files in example/ are laid out, with one thing changed at a time.
import json
import ./campaign { Campaign, Format }
import ./fit
import ./font { Font }
import ./geometry { Extent, Rect, Side }
import ./layout { Layout, Outcome }
import ./picture { Focus, Picture }
import ./template { Template }

pub const sans: Str = embed "../example/font.json"
pub const seasonal: Str = embed "../example/template.json"
pub const summer: Str = embed "../example/campaign.json"

fn outcomes_of(campaign: Campaign) -> List<Outcome> {
  fonts = Map.of_pairs([(Text("sans"), json.decode<Font>(sans))])
  fit.lay_out(json.decode<Template>(seasonal), fonts, campaign)
}

fn outcome_in(format: Format, campaign: Campaign) -> Outcome {
  outcomes_of(Campaign { ..campaign, formats: [format] })[0]
}

fn layout_in(format: Format, campaign: Campaign) -> Layout {
  :fitted(layout) = outcome_in(format, campaign) else panic("it fits")
  layout
}

fn sized(width: Side, height: Side) -> Format { Format { name: "a", width, height } }

test "a larger format can be refused, since it gets another arrangement" {
  campaign = json.decode<Campaign>(summer)
  low = layout_in(sized(240, 80), campaign)
  expect low.arrangement == "banner" and low.dropped == ["body", "photo"]
  expect outcome_in(sized(240, 81), campaign) == :refused(:not_enough_room(318, 90))

  wide = layout_in(sized(318, 81), campaign)
  expect wide.arrangement == "banner" and wide.dropped.is_empty()
  expect wide.shortened == ["headline", "body"]
}

test "a photo whose focal area doesn't fit takes the body with it" {
  var campaign = json.decode<Campaign>(summer)
  focus = Focus { x: 0, y: 0, width: 3000, height: 900 }
  campaign.pictures["photo"] = Picture { width: 3000, height: 1000, focus }
  skyscraper = layout_in(sized(160, 600), campaign)
  expect skyscraper.dropped == ["body", "photo"] and skyscraper.shortened.is_empty()
}

test "a crop that's no higher than its focal area can hardly be zoomed" {
  campaign = json.decode<Campaign>(summer)
  rectangle = sized(300, 250)
  plain = layout_in(rectangle, campaign).boxes[2]
  expect plain.slot == "photo" and plain.box.extent() == Extent { width: 244, height: 73 }
  expect plain.crop == Rect { x: 0, y: 500, width: 3000, height: 900 }

  zoomed = layout_in(Format { ..rectangle, zoom: each(150, 200, 400) }, campaign).boxes[2]
  expect zoomed.box == plain.box
  expect zoomed.crop == Rect { x: 32, y: 500, width: 2968, height: 900 }
}

fn outcomes_with_short(slot: Str, wording: Str) -> List<Outcome> {
  var campaign = json.decode<Campaign>(summer)
  campaign.wordings[slot].short = Text(wording)
  outcomes_of(campaign)
}

test "a missing letter in a short wording refuses every format, unless that's small print's" {
  expect outcomes_with_short("headline", "Ж")
    == List.filled(8, Outcome.refused(:missing_letter("headline", "Ж")))
  expect outcomes_with_short("terms", "Ж") == outcomes_of(json.decode<Campaign>(summer))
}
