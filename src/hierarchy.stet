// A type hierarchy: levels of texts, largest first, where each is held to a share of the one above.
part proofs/hierarchy

import ./names { Name, are_distinct }
import ./promises { are_in_proportion, level_of, share }
import ./slot { Slot, max_type_size }

pub type Percent = Int where 1 <= it <= 100

// `percent` is the most that the level's type size may be, as a share of the level above's.
pub data Level { slots: List<Name>, percent: Percent? = none }
  where not slots.is_empty(), "a level must have slots"

pub type Hierarchy = List<Level>
  where are_distinct(it.flat_map(level => level.slots.map(name => Text(name)))),
    "a hierarchy has a slot twice",
    it.first()?.percent is none, "a hierarchy's first level can't have a percent",
    every at in 1..it.size { it[at].percent is not none },
    "each level of a hierarchy after the first must have a percent"

pub fn has_only_texts(hierarchy: Hierarchy?, slots: [Slot]) -> Bool {
  levels = hierarchy else return true
  levels.all(level => level.slots.all(name => {
    slots.any(slot => slot.name() == name and slot is not :picture(_))
  }))
}

// Whether any type sizes that the slots allow would keep the hierarchy, with all of them shown. If
// any would, the largest will.
pub fn can_be_kept(hierarchy: Hierarchy?, slots: [Slot]) -> Bool {
  claim if result and hierarchy is some(levels) { is_possible(levels, slots) }

  levels = hierarchy else return true
  var size = max_type_size
  spec var sizes = List<Int>()  // Each level's size, which shows that it's possible.
  for level in levels {
    invariant are_allowed(levels, slots, sizes)
    invariant 0 <= size <= max_type_size and (sizes.is_empty() or size == sizes[sizes.size - 1])

    styles = slots.filter(slot => level.slots.has(slot.name())).filter_map(slot => slot.style())
    if level.percent is some(percent) { size = size * percent / 100 }
    spec limit = size
    for style in styles {
      invariant 0 <= size <= limit

      size = min(size, style.max_size)
    }

    if styles.any(style => size < style.min_size) { return false }
    prove every slot in slots {
      if level.slots.has(slot.name()) and slot.style() is some(style) { styles.has(style) }
    }

    prove every style in styles { style.min_size <= size <= style.max_size }
    spec sizes = sizes + [size]
  }

  true
}

// A type size for each text that's shown, by its slot's name.
pub type Sizes = Map<Text, Int>

// Raises each text's minimum size to the least that lets the hierarchy hold.
pub fn raise_minimums(levels: [Level], minimums: Sizes) -> Sizes {
  by_slot(levels, level_minimums(levels, minimums), minimums)
}

// Lowers each text from the largest size that its box allows to the largest that the hierarchy
// does.
pub fn lower_to_shares(levels: [Level], largest: Sizes) -> Sizes {
  claim every upper, upper_size in result {
    every lower, lower_size in result {
      are_in_proportion(levels, upper, upper_size, lower, lower_size)
    }
  }

  claim every name, size in largest { result.get(name) is some(lowered) and lowered <= size }

  by_level = level_sizes(levels, largest)
  lowered = by_slot(levels, by_level, largest)
  proof shares_hold(levels, by_level, lowered)
  lowered
}

// Each level needs enough for its own texts, and enough that its share is what the next one needs.
fn level_minimums(levels: [Level], minimums: Sizes) -> List<Int?> {
  claim result.size == levels.size and are_enough(levels, minimums, result, 0)
  claim every at in 0..levels.size { is_needed(levels, minimums, result, at) }

  var by_level = List<Int?>.filled(levels.size, none), least = 0
  for at, level in reverse levels {
    invariant least >= 0
      and (at == levels.size
        or (by_level[at] is some(below) and below <= least * (levels[at].percent else 100) / 100))

    invariant if at == levels.size {
      least == 0
    } else {
      by_level[at] is some(below) and (least - 1) * (levels[at].percent else 100) < below * 100
    }

    spec for_below = least
    for done, name in level.slots {
      invariant least >= for_below and every i in 0..done {
        minimums.get(level.slots[i]) is not some(own) or own <= least
      }

      invariant least == for_below or any each in level.slots { minimums.get(each) == least }

      least = max(least, minimums.get(name) else continue)
    }

    by_level[at] = least
    if level.percent is some(percent) { least = (least * 100).ceil_div(percent) }
  }

  by_level
}

// A level that shows nothing is at its limit, or has no size if none above it shows anything
// either.
fn level_sizes(levels: [Level], largest: Sizes) -> List<Int?> {
  claim steps_down(levels, result) and result.size == levels.size
  claim every at in 0..levels.size { is_held_back(levels, largest, result, at) }
  claim every at in 0..levels.size { is_within_boxes(levels[at], largest, result[at]) }

  var sizes = List<Int?>(), size: Int? = none
  for at, level in levels {
    invariant size == if at == 0 { none } else { sizes[at - 1] }

    if size is some(above) and level.percent is some(percent) { size = above * percent / 100 }
    for name in level.slots {
      own = largest.get(name) else continue
      size = min(size else own, own)
    }

    sizes.push(size)
  }

  sizes
}

// Gives each text its level's size. One that's on no level keeps its own.
fn by_slot(levels: [Level], by_level: [Int?], own: Sizes) -> Sizes {
  claim every name, size in result { has_its_levels_size(levels, by_level, name, size) }
  claim every name, size in own {
    result.has(name) and (level_of(levels, name) is not none or result[name] == size)
  }

  var sizes = Sizes()
  for name, size in own {
    on_level = levels.find_where(level => level.slots.any(slot => slot == name))
    sizes[name] = if on_level is some(at) {
      by_level[at] else panic("its level shows something")
    } else {
      size
    }
  }

  sizes
}
