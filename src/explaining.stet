// Says why a format's required slots don't fit, and what size would do.
import ./brief { Item, PictureItem }
import ./canvas { Canvas, canvas_for }
import ./geometry { Axis, Side }
import ./needs { Needs }
import ./refusal { Refusal }
import ./template { Template }

// More than one reason may be true, and the first of them is given.
pub fn refusal_for(template: Template, canvas: Canvas, required: [Item]) -> Refusal {
  claim result is not :no_arrangement

  needs = canvas.needs_of(required)
  together = canvas.plan_for(needs).needs
  width = suggested_side(:horizontal, template, canvas, required, together)
  height = suggested_side(:vertical, template, canvas, required, together)

  own_needs = canvas.without_hierarchy().needs_of(required)
  if canvas.holds(own_needs) { return :hierarchy_does_not_fit(width, height) }
  if picture_to_cut(canvas, required, needs) is some(slot) { return :focal_area_does_not_fit(slot) }
  if too_large_alone(canvas, required, own_needs) is some(slot) { return :slot_does_not_fit(slot) }
  :not_enough_room(width, height)
}

// The least that the format needs along this axis, if its other side stays as it is. Returns none
// unless a format of that size gets a layout, since it may get another arrangement.
fn suggested_side(
  axis: Axis,
  template: Template,
  canvas: Canvas,
  required: [Item],
  together: Needs,
) -> Side? {
  margins = canvas.size.length_along(axis) - canvas.room().length_along(axis)
  side = try Side.of(margins + try together.least_along(axis, canvas.room()))
  resized = try canvas_for(template, canvas.size.with_length(axis, side))
  if resized.holds(resized.needs_of(required)) { side } else { none }
}

// Lets each picture in turn cut into its focal area, and returns the one that makes everything fit.
fn picture_to_cut(canvas: Canvas, required: [Item], take needs: Map<Text, Needs>) -> Text? {
  for item in required {
    :picture(PictureItem { slot, .. }) = item else continue
    needs[item.name()] = Needs.any_of([slot.minimum()])
    if canvas.holds(needs) { return Text(item.name()) }
  }

  none
}

// This goes by each slot's own minimum, whatever a focal area or the hierarchy adds to it.
fn too_large_alone(canvas: Canvas, required: [Item], own_needs: Map<Text, Needs>) -> Text? {
  too_large = try required.first_where(item => match item {
    :picture(PictureItem { slot, .. }) => not slot.minimum().fits_in(canvas.room())
    :text(_) => not own_needs[item.name()].fits_in(canvas.room())
  })

  Text(too_large.name())
}
