// Worked examples of fitting. against_model.tests has the random ones.
import json
import ./campaign { Wordings }
import ./column_ad
import ./geometry { Rect, Side }
import ./layout { Placement }
import ./one_slot_ad
import ./picture { Focus, Picture, Span, Zoom }
import ./plain_fit { Ad }
import ./template { Aspect }
import ./text { Line, Setting, Wording }

// At size 10, a letter is 5 pixels wide and a line is 10 high.
const mono = Font { units_per_em: 1000, widths: Map(), default_width: 500 }

const strip = `
  {"slots": [
    {"type": "text", "name": "headline", "font": "mono", "min_size": 10, "max_size": 20, "line_height": 100},
    {"type": "text", "name": "offer", "font": "mono", "min_size": 10, "max_size": 10, "line_height": 100},
    {"type": "picture", "name": "photo", "min_width": 20, "min_height": 10},
    {"type": "small_print", "name": "terms", "font": "mono", "min_size": 10, "max_size": 10, "line_height": 100}
  ],
  "drop_order": ["offer", "photo"],
  "arrangements": [{"name": "strip", "min_aspect": 1, "margins": {"top": 1, "right": 2, "bottom": 3, "left": 4},
    "root": {"type": "row", "parts": [
      {"type": "slot", "name": "photo"},
      {"type": "slot", "name": "headline"},
      {"type": "slot", "name": "offer"},
      {"type": "slot", "name": "terms", "weight": 0}
    ]}}]}
  `

// On one line, the long wordings are 60, 40 and 50 pixels wide, and the short ones 20, 15 and 5.
const sale = `
  {"template": "strip", "formats": [{"name": "a", "width": WIDTH, "height": HEIGHT}],
  "wordings": {
    "headline": {"long": "Big sale now", "short": "Sale"},
    "offer": {"long": "Save 20%", "short": "20%"},
    "terms": {"long": "Ends 1 May", "short": "*"}
  },
  "pictures": {"photo": {"width": 400, "height": 200, "focus": {"x": 0, "y": 0, "width": 100, "height": 100}}}}
  `

// Lays out a campaign in a format of this size.
fn outcome(width: Int, height: Int, template: Str, campaign: Str, font: Font = mono) -> Outcome {
  sized = campaign.replace("WIDTH", "{width}").replace("HEIGHT", "{height}")
  fonts = Map.of_pairs([(Text("mono"), font)])
  lay_out(json.decode<Template>(template), fonts, json.decode<Campaign>(sized))[0]
}

// Lays out the strip with this much room inside its margins, which take 6 across and 4 down.
fn strip_in(
  width: Int,
  height: Int,
  template: Str = strip,
  campaign: Str = sale,
  font: Font = mono,
) -> Outcome {
  outcome(width + 6, height + 4, template, campaign, font)
}

fn Ad.outcomes(self) -> List<Outcome> { lay_out(@template, @fonts, @campaign) }

fn format_of(name: Str, width: Side, height: Side, zoom: Zoom? = none) -> Format {
  Format { name, width, height, zoom }
}

fn Outcome.slots(self) -> List<Text>? {
  :fitted(layout) = self else return none
  layout.boxes.map(placed => placed.slot)
}

fn one_line(text: Str, size: Int, x: Int, y: Int) -> Setting {
  Setting { size, line_height: size, lines: [Line { text, x, y, width: text.size * size / 2 }] }
}

// ## Layouts and refusals

test "each slot gets a box, with a type size or a crop" {
  :fitted(layout) = strip_in(320, 18) else panic("it fits")
  expect layout.boxes == [
    Placement {
      slot: "headline",
      box: Rect { x: 94, y: 1, width: 90, height: 18 },
      text: one_line("Big sale now", 15, 94, 2),
    },
    Placement {
      slot: "offer",
      box: Rect { x: 184, y: 1, width: 90, height: 18 },
      text: one_line("Save 20%", 10, 184, 5),
    },
    Placement {
      slot: "photo",
      box: Rect { x: 13, y: 1, width: 72, height: 18 },
      crop: Rect { x: 0, y: 0, width: 400, height: 100 },
    },
    Placement {
      slot: "terms",
      box: Rect { x: 274, y: 1, width: 50, height: 18 },
      text: one_line("Ends 1 May", 10, 274, 5),
    },
  ]
}

test "a format that's too small, or that no arrangement suits, is refused" {
  expect strip_in(170, 10).slots() == ["headline", "offer", "photo", "terms"]
  expect strip_in(69, 10) == :refused(:not_enough_room(70 + 6, 20 + 4))
  expect strip_in(39, 30) == :refused(:not_enough_room(40 + 6, none))
  expect strip_in(49, 10) == :refused(:slot_does_not_fit("terms"))
  expect strip_in(each(0, -1), 1) == :refused(:margins_too_large)
  expect strip_in(100, 0) == :refused(:margins_too_large)
  expect strip_in(300, 400) == :refused(:no_arrangement)
}

test "a refusal doesn't ask for a size that would be refused too" {
  // It would fit at 44 by 54, but the only arrangement is for formats that are no higher than wide.
  tall = strip.replace(`"type": "row"`, `"type": "column", "gap": 20`)
  expect strip_in(38, 50, tall) == :refused(:no_arrangement)
  expect strip_in(38, 30, tall) == :refused(:not_enough_room(none, none))

  // It would fit at 20,076 pixels, which is wider than any format.
  wide = strip.replace(`"type": "row"`, `"type": "row", "gap": 20000`)
  expect strip_in(100, 10, wide) == :refused(:not_enough_room(none, none))
}

test "a format's aspect isn't rounded to meet an arrangement's limit" {
  limits: List<(Aspect?, Aspect?, Bool)> = [
    (1.77, none, true),
    (none, 1.78, true),
    (1.78, none, false),
    (none, 1.77, false),
  ]
  var ad = one_slot_ad.of_terms(Wordings { long: "Sale" }, [format_of("a", 1920, 1080)])
  for (min_aspect, max_aspect, suits) in limits {
    ad.template.arrangements = [
      Arrangement { ..ad.template.arrangements[0], min_aspect, max_aspect },
    ]
    answer = ad.outcomes()[0]
    expect if suits { answer is :fitted(_) } else { answer == :refused(:no_arrangement) }
  }
}

// ## Copy that's missing or doesn't match

test "only an optional slot may go without copy" {
  no_offer = sale.replace(`"offer": {"long": "Save 20%", "short": "20%"},`, "")
  expect strip_in(300, 10, campaign: no_offer).slots() == ["headline", "photo", "terms"]

  no_terms = no_offer.replace(`"terms"`, `"offer"`)
  expect strip_in(300, 10, campaign: no_terms) == :refused(:missing_copy("terms"))
}

// A campaign can't be saved with these wordings any more, but one that has been may still have
// them.
test "small print with nothing to read is missing, whatever else is wrong with the copy" {
  unseen = sale.replace("Ends 1 May", "\u{200b}")
  missing = Outcome.refused(:missing_copy("terms"))
  expect strip_in(300, 10, campaign: unseen) == missing
  expect strip_in(300, 10, campaign: unseen, font: Font { ..mono, default_width: none }) == missing
  expect strip_in(300, 10, campaign: unseen.replace("offer", "other")) == missing
}

test "any other wording with nothing to read is still laid out" {
  unseen = sale.replace(each("Big sale now", "Save 20%", "*"), "\u{200b}")
  expect strip_in(300, 10, campaign: unseen).slots() == ["headline", "offer", "photo", "terms"]
}

test "copy that has no slot of its kind is never silently left out" {
  expect strip_in(300, 10, template: strip.replace("terms", "legal"))
    == :refused(:no_such_slot("terms"))
  expect strip_in(300, 10, campaign: sale.replace("offer", "photo"))
    == :refused(:no_such_slot("photo"))
  expect strip_in(300, 10, campaign: sale.replace("photo", "offer"))
    == :refused(:no_such_slot("offer"))
}

test "a letter that the font has no width for is named" {
  font = Font { ..mono, widths: Map.of_pairs([("B", 500)]), default_width: none }
  expect strip_in(300, 10, font: font) == :refused(:missing_letter("headline", "i"))
}

// ## Dropping and shortening

// What was dropped, and what was shortened.
fn Outcome.given_up(self) -> (List<Text>, List<Text>)? {
  :fitted(layout) = self else return none
  (layout.dropped, layout.shortened)
}

test "wordings are shortened first, and then slots are dropped in order" {
  expect strip_in(170, 10).given_up() == ([], [])
  expect strip_in(169, 10).given_up() == ([], ["offer"])
  expect strip_in(144, 10).given_up() == ([], ["headline"])
  expect strip_in(129, 10).given_up() == ([], ["headline", "offer"])
  expect strip_in(105, 10).given_up() == ([], ["headline", "offer"])
  expect strip_in(104, 10).given_up() == (["offer"], ["headline"])
  expect strip_in(89, 10).given_up() == (["offer", "photo"], ["headline"])
  expect strip_in(70, 10).slots() == ["headline", "terms"]
}

test "a dropped slot's room goes to long wordings" {
  photo_first = strip
    .replace(`["offer", "photo"]`, `["photo", "offer"]`)
    .replace(`"min_width": 20`, `"min_width": 90`)
  expect strip_in(150, 10, template: photo_first).given_up() == (["photo"], [])
}

test "small print keeps its long wording, though only its short one would fit" {
  expect strip_in(69, 10) is :refused(_)
}

test "a long wording is used if it's the short one that doesn't fit" {
  awkward = sale.replace(`"Sale"`, `"Supercalifragilistic"`)
  expect strip_in(110, 10, campaign: awkward).given_up() == (["offer", "photo"], [])
}

test "a slot that the arrangement leaves out is reported, and one with no copy isn't" {
  no_photo = strip.replace(`{"type": "slot", "name": "photo"},`, "")
  expect strip_in(300, 10, template: no_photo).given_up() == (["photo"], [])

  no_offer = sale.replace(`"offer": {"long": "Save 20%", "short": "20%"},`, "")
  expect strip_in(70, 10, campaign: no_offer).given_up() == (["photo"], ["headline"])
}

// ## Pictures

test "a format is refused if a required picture would lose some of its focal area" {
  needs_photo = strip.replace(`["offer", "photo"]`, `["offer"]`)
  wide_focus = sale.replace(`"width": 100, "height": 100`, `"width": 400, "height": 100`)
  tall_focus =
    sale.replace(`"width": 400`, `"width": 100`).replace(`"height": 100`, `"height": 200`)
  expect strip_in(90, 10, needs_photo).slots() == ["headline", "photo", "terms"]
  expect strip_in(90, 10, needs_photo, tall_focus) == :refused(:focal_area_does_not_fit("photo"))
  expect strip_in(90, 10, strip, tall_focus).slots() == ["headline", "terms"]

  // The photo is 10 high, and has to be wide enough for that to hold all of its width.
  very_wide = wide_focus.replace(`"height": 200`, `"height": 100`)
  expect strip_in(109, 10, needs_photo, very_wide) == :refused(:focal_area_does_not_fit("photo"))
  expect strip_in(110, 10, needs_photo, very_wide).slots() == ["headline", "photo", "terms"]
}

const two_logos = `
  {"slots": [
    {"type": "picture", "name": "ours", "min_width": 20, "min_height": 20},
    {"type": "picture", "name": "theirs", "min_width": 20, "min_height": 20}
  ],
  "arrangements": [{"name": "stack", "root": {"type": "column",
    "parts": [{"type": "slot", "name": "ours"}, {"type": "slot", "name": "theirs"}]}}]}
  `

const partners = `
  {"template": "two_logos", "formats": [{"name": "a", "width": WIDTH, "height": HEIGHT}],
  "pictures": {"ours": {"width": 1000, "height": 100}, "theirs": {"width": 1000, "height": 100}}}
  `

test "focal areas get the blame when two pictures would both have to be cut" {
  expect outcome(200, 40, two_logos, partners).slots() == ["ours", "theirs"]
  expect outcome(199, 40, two_logos, partners) == :refused(:focal_area_does_not_fit("theirs"))

  // Each would fit alone at its minimum size, but cutting them both isn't enough.
  expect outcome(199, 39, two_logos, partners) == :refused(:not_enough_room(none, none))
}

test "an enlarged photo can fill a poster, though no crop of its whole height has that shape" {
  focus = Focus { x: 2500, y: 1500, width: 1000, height: 1000 }
  beach = Picture { width: 6000, height: 4000, focus }
  poster = one_slot_ad.of_picture(beach, (9933, 14043), [format_of("a0", 9933, 14043)])
  :fitted(layout) = poster.outcomes()[0] else panic("it fits")
  expect layout.boxes[0].box == Rect { x: 0, y: 0, width: 9933, height: 14043 }
  expect layout.boxes[0].crop == Rect { x: 1586, y: 1, width: 2828, height: 3998 }
}

// Lays out a picture that has no focus.
fn logo_in(format: (Side, Side), size: (Span, Span), minimum: (Side, Side)) -> Outcome {
  logo = Picture { width: size.0, height: size.1 }
  one_slot_ad.of_picture(logo, minimum, [format_of("a", format.0, format.1)]).outcomes()[0]
}

fn Outcome.box_size(self) -> (Int, Int)? {
  :fitted(layout) = self else return none
  (layout.boxes[0].box.width, layout.boxes[0].box.height)
}

test "a logo fits a format that's as wide as its min_width, or as high as its min_height" {
  for side in 61..=360 {
    expect logo_in((side, 600), (600, 200), (side, 1)).box_size() == (side, side / 3)
    expect logo_in((600, side), (200, 600), (1, side)).box_size() == (side / 3, side)
  }

  expect logo_in((300, 600), (1000, 35), (300, 1)).box_size() == (300, 10)
}

test "a logo only loses part of a pixel to its minimum, and never a whole one" {
  expect logo_in((140, 600), (600, 200), (138, 1)).box_size() == (138, 46)
  expect logo_in((140, 600), (600, 200), (139, 1)).box_size() == (139, 46)
  expect logo_in((140, 45), (600, 200), (140, 1)) == :refused(:focal_area_does_not_fit("photo"))
}

// ## Line breaks

// Each letter is 10 pixels wide. Returns the lines with bars between, or the reason for a refusal.
fn terms_in(width: Side, long: Wording) -> Text {
  match one_slot_ad.of_terms(Wordings { long }, [format_of("a", width, 100)]).outcomes()[0] {
    :fitted(layout) => {
      setting = layout.boxes[0].text else panic("it's a text")
      setting.lines.map(line => line.text).join(" | ")
    }
    :refused(refusal) => refusal.explanation().reason
  }
}

test "a price goes to the next line whole" {
  expect terms_in(40, "只要9块9") == "只要 | 9块9"
  expect terms_in(60, "只需100美元") == "只需 | 100美元"
  expect terms_in(50, "今なら3か月") == "今なら | 3か月"
  expect terms_in(70, "月額500ユーロ") == "月額 | 500ユーロ"
  expect terms_in(70, "月額500円/月") == "月額 | 500円/月"
  expect terms_in(120, "up to 100km/h") == "up to | 100km/h"
}

test "a price is never split to make it fit, and what's past its unit may break" {
  expect terms_in(40, "100美元") == "slot_does_not_fit"
  expect terms_in(30, "3大特典付き") == "3大特 | 典付き"
  expect terms_in(70, "月額1万5000円") == "月額 | 1万5000円"
}

test "a word that starts with a quotation mark, an apostrophe or a full stop may start a line" {
  expect terms_in(40, "Back to the ’90s") == "Back | to | the | ’90s"
  expect terms_in(80, "Jetzt »Sommer« buchen") == "Jetzt | »Sommer« | buchen"
  expect terms_in(80, "Köp ”Sommar” nu") == "Köp | ”Sommar” | nu"
  expect terms_in(40, "Only .99") == "Only | .99"
}

test "closing punctuation stays with the word before it, even after a space" {
  expect terms_in(60, "Quoi ? Oui !") == "Quoi ? | Oui !"
  expect terms_in(70, "Soldes »") == "slot_does_not_fit"
}

test "a Chinese or Japanese list breaks at its commas, and a number doesn't" {
  expect terms_in(100, "100元，200元，300元，500元") == "100元，200元， | 300元，500元"
  expect terms_in(70, "500円、1000円、3000円") == "500円、 | 1000円、 | 3000円"
  expect terms_in(90, "iPhone、iPad、MacBook対応") == "iPhone、 | iPad、 | MacBook対応"
  expect terms_in(40, "1，000円") == "slot_does_not_fit"
}

test "a price with a space in it can break there, unless that's a no-break space" {
  expect terms_in(50, "ab 59 €") == "ab 59 | €"
  expect terms_in(50, "ab 59\u{a0}€") == "ab | 59\u{a0}€"
}

test "a space at the start of a wording can become an empty line" {
  expect terms_in(130, " Unforgettable") == " | Unforgettable"
}

test "a date is held together as a price is, unless it has a zero-width space" {
  expect terms_in(90, "2027年1月7日発売") == "slot_does_not_fit"
  expect terms_in(90, "2027年\u{200b}1月7日発売") == "2027年\u{200b} | 1月7日発売"
}

// ## Hierarchies

fn column_in(
  width: Int,
  height: Int,
  template: Str = column_ad.template(),
  campaign: Str = column_ad.campaign,
) -> Outcome {
  outcome(width, height, template, campaign)
}

fn Outcome.sizes(self) -> List<Int>? {
  :fitted(layout) = self else return none
  layout.boxes.filter_map(placed => placed.text?.size)
}

fn without_copy(lines: [Str]) -> Text {
  column_ad.campaign.lines().filter(line => not lines.any(name => line.contains(name))).join("\n")
}

test "each level is held to its share of the one above, and a text on no level isn't" {
  expect column_in(400, 1000).sizes() == [40, 20, 20, 16]
  expect column_in(400, 1000, column_ad.template(each("[]", "null"))).sizes() == [40, 80, 100, 72]

  free_price = column_ad.template(column_ad.levels.replace(`, "price"`, ""))
  expect column_in(400, 1000, free_price).sizes() == [40, 20, 100, 16]
}

test "a level is only as large as its tightest box allows" {
  wordy = column_ad.campaign.replace("Sleep well", "z".repeat(50))
  expect column_in(400, 1000, campaign: wordy).sizes() == [40, 16, 16, 12]
}

test "a headline is shortened when it can't be large enough for the levels below" {
  expect column_in(240, 1000).given_up() == ([], [])
    and column_in(240, 1000).sizes() == [24, 12, 12, 9]
  expect column_in(239, 1000).given_up() == ([], ["head"])
  expect column_in(239, 1000).sizes() == [43, 21, 21, 16]
}

test "slots are dropped by their raised minimums, and a dropped slot raises nothing" {
  expect column_in(120, 1000).given_up() == (["price", "body"], ["head"])
  expect column_in(120, 1000).sizes() == [21, 8]
  expect column_in(400, 55).given_up() == (["price"], [])
    and column_in(400, 55).sizes() == [24, 12, 9]
  expect column_in(110, 1000).sizes() == [20, 8] and column_in(400, 28).sizes() == [20, 8]
}

test "a level with nothing shown passes its limit down, rounded at each level" {
  expect column_in(350, 1000, campaign: without_copy(["body", "price"])).sizes() == [35, 13]
}

test "the highest level that shows something has no limit" {
  price_first = `[{"slots": ["price"]}, {"slots": ["head"], "percent": 20}, {"slots": ["body", "terms"], "percent": 60}]`
  template = column_ad.template(price_first)
  expect column_in(400, 1000, template).sizes() == [20, 12, 100, 12]
  expect column_in(400, 1000, template, without_copy(["price"])).sizes() == [40, 24, 24]
}

test "an arrangement's own hierarchy replaces the template's, even if it's empty" {
  free_strip = column_ad.with_strip("[]")
  expect column_in(400, 27, free_strip).given_up() == (["price", "body"], [])
  expect column_in(400, 27, free_strip).sizes() == [13, 14]
  expect column_in(400, 1000, free_strip).sizes() == [40, 20, 20, 16]

  even_strip = column_ad.with_strip(`[{"slots": ["head", "terms"]}]`)
  expect column_in(400, 27, even_strip).sizes() == [13, 13]
}

test "a refusal blames the hierarchy just if the format would fit without it" {
  expect column_in(100, 1000) == :refused(:hierarchy_does_not_fit(110, none))
  expect column_in(400, 27) == :refused(:hierarchy_does_not_fit(none, 28))
  expect column_in(400, 17) == :refused(:not_enough_room(none, 28))
  expect column_in(50, 1000) == :refused(:slot_does_not_fit("head"))

  // The headline fits alone at its own minimum, though not at its raised one.
  expect column_in(100, 17) == :refused(:not_enough_room(none, none))
}

test "a suggested size allows for the hierarchy of the arrangement that it would get" {
  steep = column_ad.with_strip(`[{"slots": ["head"]}, {"slots": ["terms"], "percent": 10}]`)
  narrow = steep.replace(`"min_aspect": 10`, `"min_width": 105`)
  expect column_in(100, 1000, steep) == :refused(:hierarchy_does_not_fit(110, none))

  // Now 110 by 1000 would be a strip, whose headline needs a width of 440.
  expect column_in(100, 1000, narrow) == :refused(:hierarchy_does_not_fit(none, none))
}

// ## Zooms

// The photo is 4000 by 2000, and its focus is 200 by 200, at this x and y.
fn photo_in(formats: [Format], x: Int = 1900, y: Int = 900) -> List<Outcome> {
  photo = Picture { width: 4000, height: 2000, focus: Focus { x, y, width: 200, height: 200 } }
  one_slot_ad.of_picture(photo, (10, 10), formats).outcomes()
}

fn crops_in(formats: [Format], x: Int = 1900, y: Int = 900) -> List<(Int, Int, Int, Int)> {
  var crops = List<(Int, Int, Int, Int)>()
  for at, each in photo_in(formats, x, y) {
    :fitted(layout) = each else panic("it fits")
    expect layout.boxes[0].box
      == Rect { x: 0, y: 0, width: formats[at].width, height: formats[at].height }
    crop = layout.boxes[0].crop else panic("it's a picture")
    crops.push((crop.x, crop.y, crop.width, crop.height))
  }

  crops
}

test "each format of a campaign has its own zoom" {
  expect crops_in([
    format_of("a", 400, 200),
    format_of("b", 400, 200, 100),
    format_of("c", 400, 200, 200),
    format_of("d", 400, 200, 400),
  ]) == [(0, 0, 4000, 2000), (0, 0, 4000, 2000), (1000, 500, 2000, 1000), (1500, 750, 1000, 500)]
}

test "a zoom divides the sides of the format's own crop, and rounds them up" {
  expect crops_in([format_of("a", 200, 200)]) == [(1000, 0, 2000, 2000)]
  expect crops_in([format_of("a", 200, 200, 125)]) == [(1200, 200, 1600, 1600)]
  expect crops_in([format_of("a", 400, 100, 400)]) == [(1500, 875, 1000, 250)]
  expect crops_in([format_of("a", 400, 200, 150)]) == [(667, 333, 2667, 1334)]
}

test "a zoomed crop stops at the picture's edges" {
  expect crops_in([format_of("a", 400, 200, 200)], 3700, 100) == [(2000, 0, 2000, 1000)]
}

test "a zoom makes no difference to a refusal" {
  expect photo_in([format_of("a", 9, 200, 200), format_of("b", 9, 200)])
    == [:refused(:slot_does_not_fit("photo")), :refused(:slot_does_not_fit("photo"))]
}
