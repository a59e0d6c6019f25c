// What a format offers its copy, and how much of that some items need.
import ./brief { Item, TextItem, are_sound, have_distinct_names, slots_of }
import ./geometry { Extent, Rect }
import ./hierarchy { Level, Sizes }
import ./needs { Needs }
import ./part { Plan }
import ./template { Arrangement, Template }

// A format's size, the arrangement and the hierarchy that it gets, and the area inside its margins.
pub data Canvas { size: Extent, arrangement: read Arrangement, levels: List<Level>, area: Rect }

// Returns none if no arrangement suits a format of this size.
pub fn canvas_for(template: Template, size: Extent) -> Canvas? {
  arrangement = try template.arrangement_for(size)
  Canvas {
    size,
    arrangement,
    levels: template.levels_for(arrangement),
    area: arrangement.margins.area_in(size),
  }
}

pub fn Canvas.room(self) -> Extent { @area.extent() }

pub fn Canvas.without_hierarchy(self) -> Canvas {
  Canvas { size: @size, arrangement: @arrangement, levels: [], area: @area }
}

// The room that each item needs at its minimum size, by its slot's name.
pub fn Canvas.needs_of(self, items: [Item], without: [Text] = []) -> Map<Text, Needs> {
  claim if are_sound(items) { keeps_minimums(result, items) }

  minimums = @minimum_sizes(items, without)
  var needs = Map<Text, Needs>()
  for item in items {
    if not without.has(item.name()) { needs[item.name()] = item.needs(minimums) }
  }

  needs
}

// None of the items can be given less than its slot's minimum size.
pub spec fn keeps_minimums(needs: Map<Text, Needs>, items: [Item]) -> Bool {
  every item in items {
    needs.get(item.name()) is not some(own) or own.asks_for(item.slot().minimum())
  }
}

// The least type size of each text, once the hierarchy has raised it.
pub fn Canvas.minimum_sizes(self, items: [Item], without: [Text] = []) -> Sizes {
  hierarchy.raise_minimums(@levels, own_minimums(items, without))
}

pub fn own_minimums(items: [Item], without: [Text] = []) -> Sizes {
  claim if without.is_empty() and have_distinct_names(items) {
    hierarchy.are_own_minimums(result, slots_of(items))
  }

  var own = Sizes()
  for item in items {
    :text(TextItem { style, .. }) = item else continue
    if not without.has(item.name()) { own[item.name()] = style.min_size }
  }

  own
}

// Arranges the slots that `needs` names.
pub fn Canvas.plan_for(self, needs: Map<Text, Needs>) -> Plan {
  @arrangement.root.plan(needs) else panic("an arrangement has a required slot")
}

pub fn Canvas.holds(self, needs: Map<Text, Needs>) -> Bool {
  @plan_for(needs).needs.fits_in(@room())
}
