// Fits a campaign's copy into each of its formats. This module decides what to drop and shorten.
// It then has `placing` make the boxes, or `explaining` give the reason why there are none.
part proofs/fit

import ./brief { Brief, Item, TextItem, are_sound, have_distinct_names, slots_of }
import ./campaign { Campaign, Format }
import ./canvas { Canvas, canvas_for, keeps_minimums }
import ./explaining
import ./font { Font }
import ./geometry { Extent }
import ./hierarchy
import ./layout { Layout, Outcome }
import ./needs { Needs }
import ./part { Part }
import ./placing { is_placed }
import ./promises
import ./template { Arrangement, Template }
import ./zooming { is_zoom_of }

// Returns an outcome for each of the campaign's formats, in order.
pub fn lay_out(template: Template, fonts: Map<Text, Font>, campaign: Campaign) -> List<Outcome> {
  claim result.size == campaign.formats.size

  // This allows any refusal. That none is needless is tested, against a model.
  claim every at, outcome in result {
    if outcome is :fitted(layout) {
      promises.keeps_promises(template, fonts, campaign, campaign.formats[at].extent(), layout)
    }
  }

  // `fit` is given a format's size, and not its zoom.
  claim if Brief(template, fonts, campaign) returns prepared {
    every at, format in campaign.formats {
      if fit(prepared, format.extent()) returns plain {
        is_zoom_of(plain, campaign, format.zoom, result[at])
      }
    }
  }

  prepared = Brief(template, fonts, campaign) catch refusal {
    return List.filled(campaign.formats.size, Outcome.refused(refusal))
  }

  campaign.formats.map(format => {
    plain = fit(prepared, format.extent())
    spec before = plain
    zoomed = zooming.zoom_in(plain, campaign, format.zoom)
    proof zooming_keeps_promises(template, fonts, campaign, format, before, zoomed)
    zoomed
  })
}

// Gives up as little as it can. Slots are dropped only if short wordings aren't enough, and then
// the texts that are left get their long wordings back wherever there's room.
fn fit(prepared: Brief, size: Extent) -> Outcome {
  claim if result is :fitted(layout) {
    promises.keeps_promises(prepared.template, prepared.fonts, prepared.campaign, size, layout)
  }

  claim (result is :refused(:no_arrangement))
    == not prepared.template.arrangements.any(each => promises.is_for(each, size))

  Brief { template, items, .. } = prepared
  canvas = canvas_for(template, size) else return :refused(:no_arrangement)
  Canvas { arrangement, area, .. } = canvas
  if area.width <= 0 or area.height <= 0 { return :refused(:margins_too_large) }

  // Dropping a slot never raises a minimum, or makes the rest need more room.
  drop_count = template.drop_order.size.partition_point(count => {
    not canvas.holds(canvas.needs_of(items, without: left_out(template, arrangement.root, count)))
  })

  gone = left_out(template, arrangement.root, drop_count)
  shown = items.filter(item => not gone.has(item.name()))
  var needs = canvas.needs_of(items, without: gone)
  if not canvas.holds(needs) {
    return :refused(explaining.refusal_for(template, canvas, shown))
  }

  proof filtering_keeps_facts(prepared, gone, shown)
  prove keeps_minimums(needs, shown)
  shortened = choose_wordings(canvas, shown, edit needs)
  proof shown_slots_keep_hierarchy(prepared, arrangement, shown)
  boxes = placing.place_all(canvas, shown, shortened, needs)
  dropped = gone.filter(name => items.any(item => item.name() == name))
  layout = Layout { arrangement: arrangement.name, boxes, dropped, shortened }

  proof accounts_for_slots(prepared, gone, shown, layout)
  proof shows_copy(prepared, shown, layout)
  proof keeps_small_print(template, prepared.fonts, prepared.campaign, layout)
  prove promises.drops_in_order(template.drop_order, arrangement.root, layout)
  prove promises.follows_its_arrangement(template, size, layout)
  :fitted(layout)
}

// The first `count` slots in the drop order, and any others that the arrangement does without.
fn left_out(template: Template, root: Part, count: Int) -> List<Text> {
  claim every name in result { template.drop_order.has(name) }
  claim every at, name in template.drop_order {
    result.has(name) == (at < count or not root.has_slot(name))
  }

  arranged = root.slot_names()
  first = template.drop_order[..count]
  template.drop_order.filter(name => first.has(name) or not arranged.has(name))
}

// Settles each text on one wording, in the order of the template's slots. It's the long one if the
// texts that aren't yet settled can make room for that. Returns the slots that are shortened.
fn choose_wordings(canvas: Canvas, shown: [Item], edit needs: Map<Text, Needs>) -> List<Text> {
  claim every name in result {
    any item in shown { item.name() == name and item.has_short_wording() }
  }

  proved require are_sound(shown) and keeps_minimums(needs, shown)
  claim keeps_minimums(needs, shown)

  minimums = canvas.minimum_sizes(shown)
  var shortened = List<Text>()
  for item in shown {
    :text(TextItem { style, long, short: some(short), .. }) = item else continue
    needs[item.name()] = long.needs_at(style, minimums[item.name()])
    if not canvas.holds(needs) {
      needs[item.name()] = short.needs_at(style, minimums[item.name()])
      shortened.push(item.name())
    }
  }

  shortened
}
