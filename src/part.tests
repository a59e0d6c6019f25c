import ./geometry { Extent }

fn shares(total: Int, demands: [(Length, Weight)]) -> List<Int> {
  share_out(total, demands.map(((least, weight)) => Demand { least, weight }))
}

test "a length is shared by weight, to the last pixel" {
  expect shares(100, [(1, 1), (1, 3)]) == [25, 75]
  expect shares(100, [(1, 1), (1, 1), (1, 1)]) == [33, 33, 34]
}

test "a part that needs more than its share takes it evenly from the others" {
  expect shares(90, [(1, 1), (1, 1), (50, 1)]) == [20, 20, 50]
  expect shares(90, [(1, 1), (25, 1), (50, 1)]) == [15, 25, 50]
}

test "a part with no weight gets only what it needs" {
  expect shares(100, [(10, 0), (1, 1), (20, 0)]) == [10, 70, 20]
  expect shares(100, [(10, 0), (20, 0)]) == [10, 20]
}

test "no pixel is left over if any part has weight" (
  demands: [(geometry.Side, Weight)],
  spare: u16,
) {
  total = demands.sum(((least, _)) => Int(least)) + spare
  if demands.any(((_, weight)) => weight > 0) {
    expect shares(total, demands.map(((least, weight)) => (least, weight))).sum() == total
  }
}

const banner = `{"type":"row","gap":10,"parts":[{"type":"slot","name":"a"},{"type":"column","gap":4,"parts":[{"type":"slot","name":"b"},{"type":"slot","name":"c","weight":0}]}]}`

// Each slot needs either 20 by 30 or 60 by 10.
fn plan_of(slots: [Str]) -> Plan? {
  needs = Needs.any_of([Extent { width: 20, height: 30 }, Extent { width: 60, height: 10 }])
  part = json.try_decode<Part>(banner) else panic("it's valid")
  part.plan(Map.of(slots, slot => (Text(slot), needs)))
}

fn cells(slots: [Str], width: Int, height: Int) -> List<(Text, Int, Int, Int, Int)>? {
  (try plan_of(slots)).divide(Rect { x: 5, y: 5, width, height }).map(cell => {
    (cell.slot, cell.area.x, cell.area.y, cell.area.width, cell.area.height)
  })
}

test "nested parts need what their slots do, and their gaps" {
  plan = plan_of(["a", "b", "c"]) else panic("it has slots")
  expect plan.needs.rooms.map(room => (room.width, room.height)) == [(50, 64), (90, 30), (130, 24)]
}

test "a column takes the width that it needs for the row's height" {
  expect cells(["a", "b", "c"], 90, 70)
    == [("a", 5, 5, 40, 70), ("b", 55, 5, 40, 36), ("c", 55, 45, 40, 30)]
  expect cells(["a", "b", "c"], 90, 30)
    == [("a", 5, 5, 20, 30), ("b", 35, 5, 60, 16), ("c", 35, 25, 60, 10)]
}

test "a slot that isn't shown leaves no gap" {
  expect cells(["a", "c"], 90, 30) == [("a", 5, 5, 40, 30), ("c", 55, 5, 40, 30)]
  expect cells(["a"], 90, 30) == [("a", 5, 5, 90, 30)]
  expect cells([], 90, 30) is none
}
