// Why a format has no layout.

pub type Refusal =
  | no_such_slot(slot: Text)
  | missing_copy(slot: Text)
  | missing_letter(slot: Text, letter: Text)
  | no_arrangement
  | not_enough_room
