// Why sizing by level keeps the hierarchy, and takes no text below its minimum.
part of hierarchy

// ## A limit between each level and the next gives one between any two

// Each level's size is within its share of the one just above.
spec fn steps_down(levels: [Level], sizes: [Int?]) -> Bool {
  every at in 1..sizes.size {
    if sizes[at - 1] is some(above) {
      sizes[at] is some(size) and size <= above * (levels.get(at)?.percent else 100) / 100
    }
  }
}

spec fn has_its_levels_size(levels: [Level], by_level: [Int?], name: Text, size: Int) -> Bool {
  at = level_of(levels, name) else return true
  at < by_level.size and by_level[at] == size
}

proof fn shares_hold(levels: [Level], by_level: [Int?], sizes: Sizes) {
  require steps_down(levels, by_level)
  require every name, size in sizes { has_its_levels_size(levels, by_level, name, size) }
  claim every upper, upper_size in sizes {
    every lower, lower_size in sizes {
      are_in_proportion(levels, upper, upper_size, lower, lower_size)
    }
  }

  prove every from in 0..by_level.size {
    every to in from..by_level.size {
      if by_level[from] is some(above) {
        by_level[to] is some(size) and size <= share(levels, from, to, above)
      }
    }
  }
}

// ## The raised minimums are enough

// From level `first` down, each size is enough for its own texts and for the level below.
spec fn are_enough(levels: [Level], minimums: Sizes, sizes: [Int?], first: Int) -> Bool {
  sizes.size == levels.size and every at in max(first, 0)..levels.size {
    sizes[at] is some(size)
      and size >= 0
      and (every name in levels[at].slots { minimums.get(name) is not some(own) or own <= size })
      and (at + 1 == levels.size
        or (sizes[at + 1] is some(below)
          and below <= size * (levels[at + 1].percent else 100) / 100))
  }
}

// The level's size, if it has one, is its whole share or the most that one of its boxes allows.
spec fn is_held_back(levels: [Level], largest: Sizes, sizes: [Int?], at: Int) -> Bool {
  level = levels.get(at) else return false
  if at >= sizes.size { return false }
  size = sizes[at] else return true
  (any name in level.slots { largest.get(name) == size })
    or (at > 0 and sizes[at - 1] is some(above) and size == above * (level.percent else 100) / 100)
}

// Each text's box allows the least size of its level.
spec fn holds_minimums(levels: [Level], least: [Int?], largest: Sizes) -> Bool {
  least.size == levels.size and every name, size in largest {
    level_of(levels, name) is not some(at) or (least[at] is some(needed) and needed <= size)
  }
}

proof fn level_keeps_minimum(
  levels: [Level],
  minimums: Sizes,
  least: [Int?],
  largest: Sizes,
  sizes: [Int?],
  at: Int,
) {
  require are_enough(levels, minimums, least, 0)
    and sizes.size == levels.size
    and 0 <= at < levels.size
  require every i in 0..levels.size { is_held_back(levels, largest, sizes, i) }
  require holds_minimums(levels, least, largest)

  claim sizes[at] is not some(size) or (least[at] is some(needed) and needed <= size)

  if at > 0 {
    level_keeps_minimum(levels, minimums, least, largest, sizes, at - 1)
  }
}

// If each box holds its text at its raised minimum, no text ends up below its own.
pub proof fn no_text_goes_below_its_minimum(
  levels: [Level],
  minimums: Sizes,
  largest: Sizes,
  name: Text,
) {
  require largest.has(name) and every each, _ in largest { minimums.has(each) }
  claim if raise_minimums(levels, minimums) returns raised {
    if lower_to_shares(levels, largest) returns sizes {
      if every each, size in largest { raised[each] <= size } { sizes[name] >= minimums[name] }
    }
  }

  if level_minimums(levels, minimums) returns least {
    if level_sizes(levels, largest) returns by_level {
      if level_of(levels, name) is some(at) and holds_minimums(levels, least, largest) {
        level_keeps_minimum(levels, minimums, least, largest, by_level, at)
      }
    }
  }
}

// ## No size goes above a slot's maximum

// These are sizes for the first levels. Each is within its share of the one above, and is one that
// all of its level's slots allow.
pub spec fn are_allowed(levels: [Level], slots: [Slot], sizes: [Int]) -> Bool {
  sizes.size <= levels.size and every at in 0..sizes.size {
    0 <= sizes[at] <= max_type_size
      and (at == 0 or sizes[at] <= sizes[at - 1] * (levels[at].percent else 100) / 100)
      and every slot in slots {
        if levels[at].slots.has(slot.name()) and slot.style() is some(style) {
          style.min_size <= sizes[at] <= style.max_size
        }
      }
  }
}

// Some sizes keep the hierarchy, with all of these slots shown.
pub spec fn is_possible(levels: [Level], slots: [Slot]) -> Bool {
  any sizes: [Int] {
    sizes.size == levels.size and are_allowed(levels, slots, sizes)
  }
}

// `minimums` has the `min_size` of each text among the slots, and nothing else.
pub spec fn are_own_minimums(minimums: Sizes, slots: [Slot]) -> Bool {
  (every slot in slots {
    slot.style() is not some(style) or minimums.get(slot.name()) == style.min_size
  })
    and every name, _ in minimums {
      any slot in slots { slot.name() == name and slot.style() is not none }
    }
}

// The level's size is 0, or one of its texts' own minimum, or the least that the level below needs.
spec fn is_needed(levels: [Level], minimums: Sizes, sizes: [Int?], at: Int) -> Bool {
  level = levels.get(at) else return false
  if sizes.size != levels.size { return false }
  size = sizes[at] else return false
  size == 0
    or (any name in level.slots { minimums.get(name) == size })
    or (at + 1 < sizes.size
      and sizes[at + 1] is some(below)
      and (size - 1) * (levels[at + 1].percent else 100) < below * 100)
}

spec fn is_within_boxes(level: Level, largest: Sizes, size: Int?) -> Bool {
  every name in level.slots {
    largest.get(name) is not some(own) or (size is some(shared) and shared <= own)
  }
}

// A level's raised minimum is no more than its size in any way of keeping the hierarchy.
proof fn level_needs_no_more(
  levels: [Level],
  slots: [Slot],
  minimums: Sizes,
  least: [Int?],
  allowed: [Int],
  at: Int,
) {
  require are_own_minimums(minimums, slots) and 0 <= at < levels.size
  require every i in 0..levels.size { is_needed(levels, minimums, least, i) }
  require allowed.size == levels.size and are_allowed(levels, slots, allowed)
  claim least.size == levels.size and least[at] is some(size) and size <= allowed[at]
  decreases levels.size - at

  if at + 1 < levels.size {
    level_needs_no_more(levels, slots, minimums, least, allowed, at + 1)
  }
}

// This is what refusing an impossible hierarchy is for.
pub proof fn no_minimum_passes_its_maximum(
  levels: [Level],
  slots: [Slot],
  minimums: Sizes,
  slot: Slot,
) {
  require is_possible(levels, slots) and are_own_minimums(minimums, slots) and slots.has(slot)
  claim if slot.style() is some(style) {
    if raise_minimums(levels, minimums) returns raised {
      raised.get(slot.name()) is some(size) and style.min_size <= size <= style.max_size
    }
  }

  if level_minimums(levels, minimums) returns least {
    if level_of(levels, slot.name()) is some(at) and slot.style() is some(style) {
      prove every allowed: [Int] {
        if allowed.size == levels.size and are_allowed(levels, slots, allowed) {
          least[at] is some(size) and size <= style.max_size
        }
      } by {
        level_needs_no_more(levels, slots, minimums, least, allowed, at)
      }
    }
  }
}
