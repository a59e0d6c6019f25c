// A type hierarchy: levels of texts, largest first, where each is held to a share of the one above.
import ./names { Name, are_distinct }
import ./slot { Slot, max_type_size }

pub type Percent = Int where 1 <= it <= 100

// `percent` is the most that the level's type size may be, as a share of the level above's.
pub data Level { slots: List<Name>, percent: Percent? = none }
  where not slots.is_empty(), "a level must have slots"

pub type Hierarchy = List<Level>
  where are_distinct(it.flat_map(level => level.slots.map(name => Text(name)))),
    "a hierarchy has a slot twice",
    it.first()?.percent is none, "a hierarchy's first level can't have a percent",
    every at in 1..it.size { it[at].percent is not none },
    "each level of a hierarchy after the first must have a percent"

pub fn has_only_texts(hierarchy: Hierarchy?, slots: [Slot]) -> Bool {
  levels = hierarchy else return true
  levels.all(level => level.slots.all(name => {
    slots.any(slot => slot.name() == name and slot is not :picture(_))
  }))
}

// Whether any type sizes that the slots allow would keep the hierarchy, with all of them shown. If
// any would, the largest will.
pub fn can_be_kept(hierarchy: Hierarchy?, slots: [Slot]) -> Bool {
  levels = hierarchy else return true
  var size = max_type_size
  for level in levels {
    styles = slots.filter(slot => level.slots.has(slot.name())).filter_map(slot => slot.style())
    if level.percent is some(percent) { size = size * percent / 100 }
    for style in styles { size = min(size, style.max_size) }
    if styles.any(style => size < style.min_size) { return false }
  }

  true
}
