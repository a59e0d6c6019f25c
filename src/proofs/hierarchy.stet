// How a limit between each level and the next gives one between any two.
part of hierarchy

// Each level's size is within its share of the one just above.
spec fn steps_down(levels: [Level], sizes: [Int?]) -> Bool {
  every at in 1..sizes.size {
    if sizes[at - 1] is some(above) {
      sizes[at] is some(size) and size <= above * (levels.get(at)?.percent else 100) / 100
    }
  }
}

spec fn has_its_levels_size(levels: [Level], by_level: [Int?], name: Text, size: Int) -> Bool {
  at = level_of(levels, name) else return true
  at < by_level.size and by_level[at] == size
}

proof fn limit_passes_down(levels: [Level], sizes: [Int?], from: Int, to: Int) {
  require steps_down(levels, sizes) and 0 <= from <= to < sizes.size
  claim if sizes[from] is some(above) {
    sizes[to] is some(size) and size <= share(levels, from, to, above)
  }

  if from < to { limit_passes_down(levels, sizes, from, to - 1) }
}

proof fn shares_hold(levels: [Level], by_level: [Int?], sizes: Sizes) {
  require steps_down(levels, by_level)
  require every name, size in sizes { has_its_levels_size(levels, by_level, name, size) }
  claim every upper, upper_size in sizes {
    every lower, lower_size in sizes {
      are_in_proportion(levels, upper, upper_size, lower, lower_size)
    }
  }

  prove every from in 0..by_level.size {
    every to in from..by_level.size {
      if by_level[from] is some(above) {
        by_level[to] is some(size) and size <= share(levels, from, to, above)
      }
    }
  } by {
    limit_passes_down(levels, by_level, from, to)
  }
}
