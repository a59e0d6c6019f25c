// Lays out random ads, and checks each outcome against the slow model in plain_fit and plain_text.
import random
import ./campaign { Campaign, Format }
import ./fit
import ./font { Font }
import ./geometry { Extent, Rect }
import ./hierarchy { Level }
import ./layout { Layout, Outcome, Placement }
import ./part { Part }
import ./plain_fit { Ad, Attempt, has_place }
import ./plain_text { PlainLine }
import ./random_ad { random_ad, random_ad_with_hierarchies }
import ./refusal { Refusal }
import ./slot { Slot, TextSlot }
import ./template { Arrangement, Template }
import ./text { Line, Setting }

// ## The checker

// Checks each format of a random ad, and returns their outcomes.
fn compare_with_model(ad: Ad) -> List<Outcome> {
  outcomes = fit.lay_out(ad.template, ad.fonts, ad.campaign)
  faults = faults_in_copy(ad)
  for at, format in ad.campaign.formats {
    if not faults.is_empty() {
      expect outcomes[at] is :refused(refusal) and faults.has(refusal)
      continue
    }

    arrangement = ad.arrangement_for(format.width, format.height) else {
      expect outcomes[at] == :refused(:no_arrangement)
      continue
    }

    bare = Attempt { ad, arrangement, without: ad.template.drop_order }
    match outcomes[at] {
      :fitted(layout) => {
        expect layout.arrangement == arrangement.name
        check_what_was_given_up(bare, format.extent(), layout)
        check_boxes(ad, bare.levels(), layout)
        check_shares(Attempt { ..bare, without: layout.dropped }, format, layout)
        _ = check_order(arrangement.root, layout)
      }
      :refused(refusal) => check_refusal(bare, format.extent(), refusal)
    }
  }

  outcomes
}

fn faults_in_copy(ad: Ad) -> List<Refusal> {
  Ad { template, fonts, campaign } = ad
  var faults = List<Refusal>()
  for slot in template.slots {
    name = slot.name()
    if not ad.has_copy(name) {
      if not template.drop_order.has(name) { faults.push(:missing_copy(name)) }
      continue
    }

    if campaign.pictures.has(name) != (slot is :picture(_)) { faults.push(:no_such_slot(name)) }
    :text(style) | :small_print(style) = slot else continue
    wordings = campaign.wordings.get(name) else continue
    usable = if slot is :text(_) and wordings.short is some(short) {
      "{wordings.long}{short}"
    } else {
      Text(wordings.long)
    }

    for letter in usable.chars {
      if plain_text.width_of(letter, fonts[style.font]) is none {
        faults.push(:missing_letter(name, "{letter}"))
      }
    }
  }

  faults
}

// Not even the required slots fit, and the reason that's given is true.
fn check_refusal(bare: Attempt, size: Extent, refusal: Refusal) {
  Extent { width, height } = size
  (across, down) = bare.room_in(width, height)
  expect not bare.fits_format(width, height)
  expect (refusal is :margins_too_large) == (across <= 0 or down <= 0)

  // The hierarchy is blamed just when it's all that stands in the way, and failing that, so are
  // focal areas.
  is_hierarchy = Attempt { ..bare, ignores_hierarchy: true }.fits_format(width, height)
  expect (refusal is :hierarchy_does_not_fit(_, _)) == is_hierarchy
  names = bare.ad.template.slots.map(slot => Text(slot.name()))
  any_crops = Attempt { ..bare, any_crop: names }
  expect (refusal is :focal_area_does_not_fit(_))
    == (not is_hierarchy and any_crops.fits_format(width, height))
  alone = Attempt { ..any_crops, ignores_hierarchy: true }
  match refusal {
    :margins_too_large => {}
    :focal_area_does_not_fit(slot) => {
      // Cutting the pictures before it isn't enough, and cutting it too is.
      at = names.find(slot) else panic("it's declared")
      expect not Attempt { ..bare, any_crop: names[..at] }.fits_format(width, height)
      expect Attempt { ..bare, any_crop: names[..at + 1] }.fits_format(width, height)
    }
    :slot_does_not_fit(slot) =>
      expect not bare.without.has(slot) and not alone.slot_fits(slot, across, down)
    :not_enough_room(wider, higher) | :hierarchy_does_not_fit(wider, higher) => {
      expect names.all(name => bare.without.has(name) or alone.slot_fits(name, across, down))

      // No ad here needs as much as 500 pixels.
      least_width = 500.partition_point(each => not bare.fits_format(each, height))
      least_height = 500.partition_point(each => not bare.fits_format(width, each))
      can_widen = least_width < 500 and gets_layout(bare.ad, least_width, height)
      can_heighten = least_height < 500 and gets_layout(bare.ad, width, least_height)
      expect wider == if can_widen { least_width } else { none }
      expect higher == if can_heighten { least_height } else { none }
    }
    else => panic("the copy is sound, and an arrangement suits the format")
  }
}

// Follows a refusal's advice as its reader would, by asking for a format of that size.
fn gets_layout(ad: Ad, width: Int, height: Int) -> Bool {
  resized = Campaign { ..ad.campaign, formats: [Format { name: "resized", width, height }] }
  fit.lay_out(ad.template, ad.fonts, resized)[0] is :fitted(_)
}

fn check_what_was_given_up(bare: Attempt, size: Extent, layout: Layout) {
  Attempt { ad, arrangement, .. } = bare
  order = ad.template.drop_order
  var count = 0
  while not Attempt { ..bare, without: order[..count] }.fits_format(size.width, size.height) {
    count += 1
  }

  expect layout.dropped == order.filter(name => {
    ad.has_copy(name) and (order[..count].has(name) or not has_place(arrangement.root, name))
  })

  var attempt = Attempt { ..bare, without: layout.dropped }
  for slot in ad.template.slots {
    attempt.long_only.push(slot.name())
    is_shortened = layout.shortened.has(slot.name())
    expect attempt.fits_format(size.width, size.height) != is_shortened
    if is_shortened { _ = attempt.long_only.pop() }
  }
}

fn check_boxes(ad: Ad, levels: [Level], layout: Layout) {
  shown = ad.template.slots.filter(
    slot => ad.has_copy(slot.name()) and not layout.dropped.has(slot.name())
  )
  expect layout.boxes.map(placed => placed.slot) == shown.map(slot => Text(slot.name()))
  var texts = List<PlainText>()
  for at, Placement { slot, box, crop, .. } in layout.boxes {
    expect shown[at].minimum().fits_in(box.extent())
    if crop is some(Rect { width, height, .. }) {
      expect plain_fit.covers_closely(width, height, box.width, box.height)
    }

    :text(style) | :small_print(style) = shown[at] else continue
    wordings = ad.campaign.wordings[slot]
    wording = if layout.shortened.has(slot) {
      wordings.short else panic("it has one")
    } else {
      wordings.long
    }

    font = ad.fonts[style.font]
    level = levels.find_where(each => each.slots.has(slot))
    texts.push(PlainText { at, wording, style, font, box, level, size: style.max_size })
  }

  // Each text starts at its slot's largest size, and loses a pixel for as long as it has to.
  while texts.find_where(text => is_too_large(text, texts, levels)) is some(at) {
    texts[at].size -= 1
    expect texts[at].size >= texts[at].style.min_size
  }

  for text in texts { expect layout.boxes[text.at].text == text.setting() }
}

// `at` is its place in the layout's boxes.
data PlainText {
  at: Int,
  wording: Text,
  style: TextSlot,
  font: Font,
  box: Rect,
  level: Int?,
  size: Int,
}

fn is_too_large(text: PlainText, texts: [PlainText], levels: [Level]) -> Bool {
  if text.setting() is none { return true }
  own_level = text.level else return false
  texts.any(other => {
    level = other.level else return false
    if level > own_level { return false }
    var share = other.size
    for below in levels[level + 1..own_level + 1] {
      share = share * (below.percent else panic("it isn't the first")) / 100
    }

    text.size > share
  })
}

// The room is shared out as it is for a template with no hierarchy, but with the raised minimums.
fn check_shares(attempt: Attempt, format: Format, layout: Layout) {
  Ad { template, fonts, campaign } = attempt.ad
  slots = template.slots.map(slot => match slot {
    :text(style) => Slot.text(TextSlot { ..style, min_size: attempt.least_size(style) })
    :small_print(style) =>
      Slot.small_print(TextSlot { ..style, min_size: attempt.least_size(style) })
    :picture(_) => slot
  })

  arrangements = [Arrangement { ..attempt.arrangement, hierarchy: none }]
  flat = Template { slots, arrangements, drop_order: template.drop_order }
  var shown = Campaign { ..campaign, formats: [format] }
  shown.wordings.retain((name, _) => attempt.is_shown(name))
  shown.pictures.retain((name, _) => attempt.is_shown(name))
  :fitted(same) = fit.lay_out(flat, fonts, shown)[0] else panic("it fits")
  expect same.boxes.map(placed => placed.box) == layout.boxes.map(placed => placed.box)
}

// Each part of a row is to the right of those before it, and each part of a column is below them,
// by at least the gap. Returns the part's boxes.
fn check_order(part: Part, layout: Layout) -> List<Rect> {
  match part {
    :slot(placeholder) =>
      layout.boxes.filter(placed => placed.slot == placeholder.name).map(placed => placed.box)
    :row(group) | :column(group) => {
      var earlier = List<Rect>()
      for inner in group.parts {
        boxes = check_order(inner, layout)
        for box in boxes {
          expect earlier.all(other => if part is :row(_) {
            other.x + other.width + group.gap <= box.x
          } else {
            other.y + other.height + group.gap <= box.y
          })
        }

        earlier.append(boxes)
      }

      earlier
    }
  }
}

// Returns none if the wording doesn't fit its box.
fn PlainText.setting(self) -> Setting? {
  PlainText { wording, style, font, box, size, .. } = self
  plain = try plain_text.set(wording, style, font, size, box.width, box.height)
  line_height = plain_text.line_height(style, size)

  // An alignment's number is how many halves of the spare room go before the text.
  top = box.y + (box.height - plain.size * line_height) * Int(style.vertical_align) / 2
  lines = List.filled_by(plain.size, row => {
    PlainLine { text, width } = plain[row]
    Line {
      text,
      x: box.x + (box.width - width) * Int(style.align) / 2,
      y: top + row * line_height,
      width,
    }
  })

  Setting { size, line_height, lines }
}

// ## Random ads

test "nothing is refused, dropped or shortened that could have fitted" (seed: u64) {
  _ = compare_with_model(random_ad(seed))
}

test "nothing is given up that could have fitted with the hierarchy kept" (seed: u64) {
  _ = compare_with_model(random_ad_with_hierarchies(seed))
}

test "a zoom changes nothing but its own format's crops, which are the model's" (seed: u64) {
  ad = random_ad_with_hierarchies(seed)
  var rng = random.new(seed)
  formats = ad.campaign.formats.map(format => Format {
    ..format,
    zoom: if rng.below(4) > 0 { 100 + rng.below(301) } else { none },
  })

  var expected = fit.lay_out(ad.template, ad.fonts, ad.campaign)
  for at, format in formats {
    if edit expected[at] is :fitted(layout) {
      for edit placed in layout.boxes {
        crop = placed.crop else continue
        photo = ad.campaign.pictures[placed.slot]
        placed.crop = plain_fit.zoomed_crop(photo, placed.box.extent(), crop, format.zoom else 100)
      }
    }
  }

  expect fit.lay_out(ad.template, ad.fonts, Campaign { ..ad.campaign, formats }) == expected
}

test "random ads end in every way" {
  set_time_limit(120s)
  outcomes =
    List.filled_by(800, seed => compare_with_model(random_ad(u64(seed)))).flat_map(each => each)
  expect outcomes.count(
    each => each is :fitted(layout) and layout.dropped.is_empty() and layout.shortened.is_empty()
  ) > 100
  expect outcomes.count(each => each is :fitted(layout) and not layout.dropped.is_empty()) > 100
  expect outcomes.count(each => each is :fitted(layout) and not layout.shortened.is_empty()) > 100
  for name in ["a0", "a1", "a2"] {
    expect outcomes.count(each => each is :fitted(layout) and layout.arrangement == name) > 100
  }

  reasons = outcomes.filter_map(each => if each is :refused(refusal) {
    refusal.explanation().reason
  } else {
    none
  })

  for reason in [
    "no_such_slot", "missing_copy", "missing_letter", "no_arrangement", "margins_too_large",
    "focal_area_does_not_fit", "slot_does_not_fit", "not_enough_room",
  ] {
    expect reasons.count(each => each == reason) > 10
  }
}

test "random hierarchies change a format's outcome in every way" {
  set_time_limit(120s)

  // Each is an outcome with the ad's hierarchies, and one without.
  var pairs = List<(Outcome, Outcome)>()
  for seed in 0..2_000 {
    ad = random_ad_with_hierarchies(u64(seed))
    arrangements = ad.template.arrangements.map(each => Arrangement { ..each, hierarchy: none })
    flat =
      fit.lay_out(Template { ..ad.template, arrangements, hierarchy: none }, ad.fonts, ad.campaign)
    for at, kept in compare_with_model(ad) { pairs.push((kept, flat[at])) }
  }

  changes = pairs.filter_map(pair => match pair {
    (:refused(:hierarchy_does_not_fit(none, none)), _) => "refused"
    (:refused(:hierarchy_does_not_fit(_, _)), _) => "refused with a size"
    (:refused(one), :refused(other)) if one != other => "refused otherwise"
    (:fitted(one), :fitted(other)) if one.dropped != other.dropped => "dropped"
    (:fitted(one), :fitted(other)) if one.shortened != other.shortened => "shortened"
    (:fitted(one), :fitted(other)) if one != other => "resized"
    else => none
  })

  for change in [
    "refused",
    "refused with a size",
    "refused otherwise",
    "dropped",
    "shortened",
    "resized",
  ] {
    expect changes.count(each => each == change) > 5
  }
}
