// Why sizing by level keeps the hierarchy, and takes no text below its minimum.
part of hierarchy

// ## A limit between each level and the next gives one between any two

// Each level's size is within its share of the one just above.
spec fn steps_down(levels: [Level], sizes: [Int?]) -> Bool {
  every at in 1..sizes.size {
    if sizes[at - 1] is some(above) {
      sizes[at] is some(size) and size <= above * (levels.get(at)?.percent else 100) / 100
    }
  }
}

spec fn has_its_levels_size(levels: [Level], by_level: [Int?], name: Text, size: Int) -> Bool {
  at = level_of(levels, name) else return true
  at < by_level.size and by_level[at] == size
}

proof fn shares_hold(levels: [Level], by_level: [Int?], sizes: Sizes) {
  require steps_down(levels, by_level)
  require every name, size in sizes { has_its_levels_size(levels, by_level, name, size) }
  claim every upper, upper_size in sizes {
    every lower, lower_size in sizes {
      are_in_proportion(levels, upper, upper_size, lower, lower_size)
    }
  }

  prove every from in 0..by_level.size {
    every to in from..by_level.size {
      if by_level[from] is some(above) {
        by_level[to] is some(size) and size <= share(levels, from, to, above)
      }
    }
  }
}

// ## The raised minimums are enough

// From level `first` down, each size is enough for its own texts and for the level below.
spec fn are_enough(levels: [Level], minimums: Sizes, sizes: [Int?], first: Int) -> Bool {
  sizes.size == levels.size and every at in max(first, 0)..levels.size {
    sizes[at] is some(size)
      and size >= 0
      and (every name in levels[at].slots { minimums.get(name) is not some(own) or own <= size })
      and (at + 1 == levels.size
        or (sizes[at + 1] is some(below)
          and below <= size * (levels[at + 1].percent else 100) / 100))
  }
}

// The level's size, if it has one, is its whole share or the most that one of its boxes allows.
spec fn is_held_back(levels: [Level], largest: Sizes, sizes: [Int?], at: Int) -> Bool {
  level = levels.get(at) else return false
  if at >= sizes.size { return false }
  size = sizes[at] else return true
  (any name in level.slots { largest.get(name) == size })
    or (at > 0 and sizes[at - 1] is some(above) and size == above * (level.percent else 100) / 100)
}

// Each text's box allows the least size of its level.
spec fn holds_minimums(levels: [Level], least: [Int?], largest: Sizes) -> Bool {
  least.size == levels.size and every name, size in largest {
    level_of(levels, name) is not some(at) or (least[at] is some(needed) and needed <= size)
  }
}

proof fn level_keeps_minimum(
  levels: [Level],
  minimums: Sizes,
  least: [Int?],
  largest: Sizes,
  sizes: [Int?],
  at: Int,
) {
  require are_enough(levels, minimums, least, 0)
    and sizes.size == levels.size
    and 0 <= at < levels.size
  require every i in 0..levels.size { is_held_back(levels, largest, sizes, i) }
  require holds_minimums(levels, least, largest)

  claim sizes[at] is not some(size) or (least[at] is some(needed) and needed <= size)

  if at > 0 {
    level_keeps_minimum(levels, minimums, least, largest, sizes, at - 1)
  }
}

// If each box holds its text at its raised minimum, no text ends up below its own.
pub proof fn no_text_goes_below_its_minimum(
  levels: [Level],
  minimums: Sizes,
  largest: Sizes,
  name: Text,
) {
  require largest.has(name) and every each, _ in largest { minimums.has(each) }
  claim if raise_minimums(levels, minimums) returns raised {
    if lower_to_shares(levels, largest) returns sizes {
      if every each, size in largest { raised[each] <= size } { sizes[name] >= minimums[name] }
    }
  }

  if level_minimums(levels, minimums) returns least {
    if level_sizes(levels, largest) returns by_level {
      if level_of(levels, name) is some(at) and holds_minimums(levels, least, largest) {
        level_keeps_minimum(levels, minimums, least, largest, by_level, at)
      }
    }
  }
}
