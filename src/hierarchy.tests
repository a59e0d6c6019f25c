import random { Rng }
import ./slot { TextSlot }

// Up to four levels of one or two small texts. They may well be impossible to keep.
fn random_levels(edit rng: Rng) -> (Hierarchy, List<TextSlot>) {
  var levels = List<Level>(), styles = List<TextSlot>()
  for at in 0..1 + rng.below(4) {
    names = List.filled_by(1 + rng.below(2), number => Name("s{at}-{number}"))
    for name in names {
      min_size = 1 + rng.below(5)
      styles.push(TextSlot { name, font: "a", min_size, max_size: min_size + rng.below(10) })
    }

    levels.push(Level { slots: names, percent: if at > 0 { 30 + rng.below(71) } else { none } })
  }

  (levels, styles)
}

// Tries every size for every level.
fn has_sizes(levels: [Level], styles: [TextSlot], above: Int) -> Bool {
  level = levels.first() else return true
  on_level = styles.filter(style => level.slots.has(style.name))
  for size in 1..=15 {
    if level.percent is some(percent) and size * 100 > above * percent { continue }
    if on_level.all(style => style.min_size <= size <= style.max_size)
        and has_sizes(levels[1..], styles, size) {
      return true
    }
  }

  false
}

test "a hierarchy is accepted just if some sizes would keep it" {
  var rng = random.new(1), accepted = 0
  for _ in 0..2_000 {
    (levels, styles) = random_levels(edit rng)
    is_possible = has_sizes(levels, styles, 0)
    expect can_be_kept(levels, styles.map(style => Slot.text(style))) == is_possible
    if is_possible { accepted += 1 }
  }

  expect 500 < accepted < 1_500
}

test "a share of a share of a share may come to nothing" {
  slots = List.filled_by(32, at => {
    Slot.text(TextSlot { name: "s{at}", font: "a", min_size: 1, max_size: 5_000 })
  })

  levels =
    List.filled_by(32, at => Level { slots: ["s{at}"], percent: if at > 0 { 1 } else { none } })
  expect can_be_kept(Hierarchy(levels.first_items(2)), slots)
  expect not can_be_kept(Hierarchy(levels), slots)
}
