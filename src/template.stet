// A template: its slots, the ways to arrange them, and the order in which optional ones are
// dropped.
import json { Json }
import ./geometry { Extent, Length, Rect, Side }
import ./hierarchy { Hierarchy, Level, can_be_kept, has_only_texts }
import ./names { Name, are_distinct }
import ./part { Part }
import ./slot { Slot }

pub const max_slots = 32

// A slot is optional if it's in `drop_order`, where the first is the first to go.
pub data Template {
  slots: List<Slot>,
  arrangements: List<Arrangement>,
  drop_order: List<Name> = [],
  hierarchy: Hierarchy? = none,
}
  where 1 <= slots.size <= max_slots, "a template must have 1 to 32 slots",
    1 <= arrangements.size <= 16, "a template must have 1 to 16 arrangements",
    every j in 0..slots.size {
      every i in 0..j { slots[i].name() != slots[j].name() }
    }, "two slots have the same name",
    are_distinct(arrangements.map(each => Text(each.name))), "two arrangements have the same name",
    are_distinct(drop_order), "drop_order has a slot twice",
    drop_order.all(name => is_declared(slots, name)), "drop_order names a slot that isn't in slots",
    slots.all(slot => slot is not :small_print(_) or not drop_order.has(slot.name())),
    "small print can't be in drop_order",
    drop_order.size < slots.size, "drop_order must leave at least one slot",
    arrangements.all(each => each.root.slot_names().all(name => is_declared(slots, name))),
    "an arrangement names a slot that isn't in slots",
    arrangements.all(each => has_required_slots(each, slots, drop_order)),
    "each arrangement must have every slot that isn't in drop_order",
    has_only_texts(hierarchy, slots)
      and arrangements.all(each => has_only_texts(each.hierarchy, slots)),
    "a hierarchy names something that isn't a text or small_print slot",
    can_be_kept(hierarchy, slots) and arrangements.all(each => can_be_kept(each.hierarchy, slots)),
    "no sizes between the slots' min_size and max_size can keep a hierarchy with all its slots shown"

pub Template is Json

fn is_declared(slots: [Slot], name: Str) -> Bool { slots.any(slot => slot.name() == name) }

fn has_required_slots(arrangement: Arrangement, slots: [Slot], drop_order: [Name]) -> Bool {
  placed = arrangement.root.slot_names()
  slots.all(slot => drop_order.has(slot.name()) or placed.has(slot.name()))
}

// A format's width divided by its height.
pub type Aspect = Decimal(2) where 0 < it <= 20_000

// One way to place the slots, for the formats that are within its limits.
pub data Arrangement {
  name: Name,
  min_aspect: Aspect? = none,
  max_aspect: Aspect? = none,
  min_width: Side = 1,
  margins: Margins = Margins {},
  root: Part,
  hierarchy: Hierarchy? = none,  // This replaces the template's, even if it's empty.
}
  where min_aspect is not some(low) or max_aspect is not some(high) or low <= high,
    "min_aspect can't be above max_aspect",
    root.depth() <= 8, "rows and columns can be nested at most 8 deep",
    are_distinct(root.slot_names()), "an arrangement has a slot twice"

pub data Margins { top: Length = 0, right: Length = 0, bottom: Length = 0, left: Length = 0 }

fn Arrangement.suits(self, size: Extent) -> Bool {
  size.width >= @min_width
    and (@min_aspect is not some(low) or size.width * 100 >= low.units * size.height)
    and (@max_aspect is not some(high) or size.width * 100 <= high.units * size.height)
}

// The first arrangement that suits a format is the one that it gets.
pub fn Template.arrangement_for(self, size: Extent) -> read Arrangement? {
  @arrangements.first_where(arrangement => arrangement.suits(size))
}

pub fn Template.levels_for(self, arrangement: Arrangement) -> List<Level> {
  arrangement.hierarchy else @hierarchy else []
}

// The area inside the margins. If they take the whole format, its width or height is 0 or less.
pub fn Margins.area_in(self, size: Extent) -> Rect {
  Rect {
    x: @left,
    y: @top,
    width: size.width - @left - @right,
    height: size.height - @top - @bottom,
  }
}

pub fn Template.font_names(self) -> Set<Text> {
  Set.of(@slots.filter_map(slot => Text((try slot.style()).font)))
}
