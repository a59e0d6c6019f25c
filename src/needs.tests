type Small = Int where 1 <= it <= 6
type Gap = Int where 0 <= it <= 2

fn extents(sizes: [(Small, Small)]) -> List<Extent> {
  sizes.map(((width, height)) => Extent { width, height })
}

test "a room that's larger than another both ways is left out" {
  needs = Needs.any_of(extents([(6, 1), (2, 4), (3, 4), (2, 5), (4, 2), (6, 1)]))
  expect needs.rooms == extents([(2, 4), (4, 2), (6, 1)])
  expect needs.least_along(:horizontal, Extent { width: 1, height: 3 }) == 4
  expect needs.least_along(:vertical, Extent { width: 3, height: 1 }) == 4
  expect needs.least_along(:vertical, Extent { width: 1, height: 9 }) is none
}

test "joining two is the same as trying every pair of their rooms" (
  first: [(Small, Small)],
  second: [(Small, Small)],
  gap: Gap,
) {
  var rows = List<Extent>(), columns = List<Extent>()
  for a in extents(first) {
    for b in extents(second) {
      rows.push(Extent { width: a.width + gap + b.width, height: max(a.height, b.height) })
      columns.push(Extent { width: max(a.width, b.width), height: a.height + gap + b.height })
    }
  }

  (one, other) = (Needs.any_of(extents(first)), Needs.any_of(extents(second)))
  expect one.joined(other, :horizontal, gap) == Needs.any_of(rows)
  expect one.joined(other, :vertical, gap) == Needs.any_of(columns)
}
