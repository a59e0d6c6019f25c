// Why a format has no layout.

pub type Refusal =
  // These come from the copy, so every format gets them.
  | no_such_slot(slot: Text)
  | missing_copy(slot: Text)
  | missing_letter(slot: Text, letter: Text)
  // These come from the format's size.
  | no_arrangement
  | margins_too_large
  | focal_area_does_not_fit(slot: Text)
  | slot_does_not_fit(slot: Text)
  // The width that would do at the format's height, and the height that would do at its width.
  | not_enough_room(width: Int?, height: Int?)
