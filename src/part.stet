// Nested rows and columns of slots, and how they divide an area among those slots.
import json { Json }
import ./geometry { Axis, Length, Rect, are_apart, is_inside }
import ./names { Name }
import ./needs { Needs }

// A part's share of its row's width, or its column's height. With 0 it gets only what it needs.
pub type Weight = Int where 0 <= it <= 1_000

pub type Part = slot(Placeholder) | row(Group) | column(Group)
pub data Placeholder { name: Name, weight: Weight = 1 }

pub data Group { parts: List<Part>, gap: Length = 0, weight: Weight = 1 }
  where not parts.is_empty(), "a row or a column must have parts"

pub Part is Json { tag = :member("type") }

pub spec fn Part.has_slot(self, name: Str) -> Bool {
  match self {
    :slot(slot) => slot.name == name
    :row(group) | :column(group) => any part in group.parts { part.has_slot(name) }
  }
}

pub fn Part.slot_names(self) -> List<Text> {
  claim every name: Text { result.has(name) == @has_slot(name) }

  match self {
    :slot(slot) => [slot.name]
    :row(group) | :column(group) => group.parts.flat_map(part => part.slot_names())
  }
}

// How many rows and columns are inside one another.
pub fn Part.depth(self) -> Int {
  match self {
    :slot(_) => 0
    :row(group) | :column(group) => 1 + (group.parts.map(part => part.depth()).max() else 0)
  }
}

// A part with only the slots that are to be shown, and the room that each piece of it needs.
pub type Plan { pub readonly needs: Needs, weight: Weight, kind: PlanKind }
type PlanKind = slot(Text) | group(Axis, Length, List<Plan>)

// Each slot in the plan has the needs that `shown` gives it.
pub spec fn Plan.is_for(self, shown: Map<Text, Needs>) -> Bool {
  match @kind {
    :slot(name) => shown.get(name) == @needs
    :group(_, _, plans) => every plan in plans { plan.is_for(shown) }
  }
}

// The cell is for one of the plan's slots, and meets that slot's needs.
pub spec fn Plan.accepts(self, cell: Cell) -> Bool {
  match @kind {
    :slot(name) => name == cell.slot and @needs.fits_in(cell.area.extent())
    :group(_, _, plans) => any plan in plans { plan.accepts(cell) }
  }
}

pub proof fn accepted_cell_meets_needs(plan: Plan, shown: Map<Text, Needs>, cell: Cell) {
  require plan.is_for(shown) and plan.accepts(cell)
  claim shown.get(cell.slot) is some(needs) and needs.fits_in(cell.area.extent())

  if plan.kind is :group(_, _, plans)
      and plans.first_where(each => each.accepts(cell)) is some(inner) {
    accepted_cell_meets_needs(inner, shown, cell)
  }
}

// Slots that aren't in `shown` are left out with their gaps, and so are groups that end up empty.
// Returns none if nothing is left.
pub fn Part.plan(self, shown: Map<Text, Needs>) -> Plan? {
  claim if result is some(plan) { plan.is_for(shown) }

  match self {
    :slot(slot) => Plan {
      needs: try shown.get(slot.name),
      weight: slot.weight,
      kind: :slot(slot.name),
    }
    :row(group) => group.plan(:horizontal, shown)
    :column(group) => group.plan(:vertical, shown)
  }
}

fn Group.plan(self, axis: Axis, shown: Map<Text, Needs>) -> Plan? {
  claim if result is some(plan) { plan.is_for(shown) }

  plans = @parts.filter_map(part => part.plan(shown))
  var needs = (try plans.first()).needs
  for plan in plans[1..] { needs = needs.joined(plan.needs, axis, @gap) }
  Plan { needs, weight: @weight, kind: :group(axis, @gap, plans) }
}

// The area that one slot is given.
pub data Cell { slot: Text, area: Rect }

pub fn cell_for(slot: Str, cells: [Cell]) -> read Cell {
  from cells

  cells.first_where(cell => cell.slot == slot) else panic("the plan has every slot that's shown")
}

pub spec fn is_division(cells: [Cell], area: Rect) -> Bool {
  (every cell in cells { is_inside(cell.area, area) }) and every j in 0..cells.size {
    every i in 0..j { are_apart(cells[i].area, cells[j].area) }
  }
}

// Gives each slot a cell that meets its needs. The area has to meet the plan's.
pub fn Plan.divide(self, area: Rect) -> List<Cell> {
  require area.width >= 0 and area.height >= 0
  require @needs.fits_in(area.extent())
  claim is_division(result, area)
  claim every cell in result { @accepts(cell) }

  match @kind {
    :slot(slot) => [Cell { slot, area }]
    :group(axis, gap, plans) => divide_among(plans, axis, gap, area)
  }
}

fn divide_among(plans: [Plan], axis: Axis, gap: Length, area: Rect) -> List<Cell> {
  require area.width >= 0 and area.height >= 0
  claim is_division(result, area)
  claim every cell in result {
    any plan in plans { plan.accepts(cell) }
  }

  demands = plans.map(plan => {
    least =
      plan.needs.least_along(axis, area.extent()) else panic("the area meets the group's needs")
    Demand { least: Length(least), weight: plan.weight }
  })

  lengths = share_out(area.extent().length_along(axis) - gap * (plans.size - 1), demands)
  var cells = List<Cell>(), offset = 0
  for at, plan in plans {
    invariant offset == lengths[..at].sum() + gap * at and offset >= 0

    // The cells so far end before this part starts, which is why they can't overlap it.
    invariant every cell in cells { is_inside(cell.area, area.strip(axis, 0, offset)) }

    cells.append(plan.divide(area.strip(axis, offset, lengths[at])))
    offset += lengths[at] + gap
  }

  cells
}

data Demand { least: Length, weight: Weight }

// Shares out a length by weight. Any part whose share is too small gets the least that it needs,
// and the others share what's left.
fn share_out(total: Int, demands: [Demand]) -> List<Int> {
  claim result.size == demands.size and result.sum() <= total
  claim every at, length in result { length >= demands[at].least }

  var lengths = demands.map(demand => Int(demand.least))
  var spare = total - lengths.sum()
  if spare < 0 { panic("the area meets the group's needs") }

  // Those that need the most for their weight go first, so that the rest all feel it alike.
  var order = List.filled_by(demands.size, at => at)
  order.sort_with(
    (a, b) => demands[a].least * demands[b].weight > demands[b].least * demands[a].weight
  )

  var length_left = total, weight_left = demands.sum(demand => Int(demand.weight))
  for at in order {
    // Each pixel is either given out or still spare, so the parts can't outgrow the whole.
    invariant spare >= 0 and lengths.sum() + spare == total

    Demand { least, weight } = demands[at]
    share = if weight == 0 { 0 } else { length_left * weight / weight_left }
    extra = (share - least).clamp(0, spare)
    lengths[at] += extra
    spare -= extra
    length_left -= lengths[at]
    weight_left -= weight
  }

  lengths
}
