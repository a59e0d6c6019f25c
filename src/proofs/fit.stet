// The lemmas that take `fit` and `lay_out` from what each step claims to the promises. The spec
// functions that they name are beside the code that claims them.
part of fit

// ## Which slots are shown, and what's in their boxes

proof fn filtering_keeps_facts(prepared: Brief, gone: [Text], shown: [Item]) {
  require identical(shown, prepared.items.filter(item => not gone.has(item.name())))
  claim are_sound(shown)
  claim every item in shown {
    brief.is_from(prepared.campaign, prepared.fonts, item)
      and prepared.template.slots.has(item.slot())
  }

  claim every item in shown {
    not gone.has(item.name()) and prepared.campaign.has_copy_for(item.name())
  }

  claim every item in prepared.items {
    gone.has(item.name()) or any each in shown { each.name() == item.name() }
  }
}

proof fn accounts_for_slots(prepared: Brief, gone: [Text], shown: [Item], layout: Layout) {
  require have_distinct_names(shown)
  require every item in shown { not gone.has(item.name()) }
  require every item in prepared.items {
    gone.has(item.name()) or any each in shown { each.name() == item.name() }
  }

  require every name in gone {
    any optional in prepared.template.drop_order { optional == name }
  }

  require layout.boxes.size == shown.size
  require every at, placed in layout.boxes { placed.slot == shown[at].name() }
  require layout.dropped == gone.filter(name => prepared.items.any(item => item.name() == name))
  claim every name in gone { not promises.has_box(layout.boxes, name) }
  claim promises.accounts_for_every_slot(prepared.template, prepared.campaign, layout)

  // Each item has copy, and has a box just if it isn't gone.
  Brief { campaign, items, .. } = prepared
  prove every item in items { campaign.has_copy_for(item.name()) }
  prove every item in items {
    promises.has_box(layout.boxes, item.name()) == not gone.has(item.name())
  }
}

proof fn shows_copy(prepared: Brief, shown: [Item], layout: Layout) {
  require have_distinct_names(shown) and layout.boxes.size == shown.size
  require every item in shown {
    brief.is_from(prepared.campaign, prepared.fonts, item)
      and prepared.template.slots.has(item.slot())
  }

  require every name in layout.shortened {
    any item in shown { item.name() == name and item.has_short_wording() }
  }

  require every at, placed in layout.boxes {
    is_placed(shown[at], layout.shortened.has(shown[at].name()), placed)
  }

  claim promises.shows_the_copy(prepared.template, prepared.fonts, prepared.campaign, layout)
}

// Small print is never in the drop order, so it has a box, and that can't be shortened.
proof fn keeps_small_print(
  template: Template,
  fonts: Map<Text, Font>,
  campaign: Campaign,
  layout: Layout,
) {
  require promises.accounts_for_every_slot(template, campaign, layout)
  require promises.shows_the_copy(template, fonts, campaign, layout)
  require brief.has_readable_small_print(template, campaign)
  claim promises.has_small_print(template, campaign, layout.boxes)
}

// ## Type sizes

// A template's hierarchies are possible with all of its slots, and so with any of them.
proof fn shown_slots_keep_hierarchy(prepared: Brief, arrangement: Arrangement, shown: [Item]) {
  require prepared.template.arrangements.has(arrangement)
  require every item in shown { prepared.template.slots.has(item.slot()) }
  claim hierarchy.is_possible(prepared.template.levels_for(arrangement), slots_of(shown))

  levels = prepared.template.levels_for(arrangement)
  prove every sizes: [Int] {
    if hierarchy.are_allowed(levels, prepared.template.slots, sizes) {
      hierarchy.are_allowed(levels, slots_of(shown), sizes)
    }
  }
}

// ## A zoom

proof fn zooming_keeps_promises(
  template: Template,
  fonts: Map<Text, Font>,
  campaign: Campaign,
  format: Format,
  plain: Outcome,
  zoomed: Outcome,
) {
  require plain is not :fitted(before)
    or promises.keeps_promises(template, fonts, campaign, format.extent(), before)
  require is_zoom_of(plain, campaign, format.zoom, zoomed)
  claim zoomed is not :fitted(after)
    or promises.keeps_promises(template, fonts, campaign, format.extent(), after)
}
