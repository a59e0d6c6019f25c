// Why a format has no layout.
import json { Json }
import ./geometry { Side }

pub type Refusal =
  // These come from the copy, so every format gets them.
  | no_such_slot(slot: Text)
  | missing_copy(slot: Text)
  | missing_letter(slot: Text, letter: Text)
  // These come from the format's size.
  | no_arrangement
  | margins_too_large
  | focal_area_does_not_fit(slot: Text)
  | slot_does_not_fit(slot: Text)
  // A width that gets a layout at the format's height, and a height that gets one at its width.
  | not_enough_room(width: Side?, height: Side?)
  // It would fit without its hierarchy. The sizes are as above.
  | hierarchy_does_not_fit(width: Side?, height: Side?)

// A refusal as it's sent. `reason` is for programs, and `message` is for people.
pub data Explanation {
  reason: Text,
  message: Text,
  slot: Text? = none,
  letter: Text? = none,
  width_needed: Int? = none,
  height_needed: Int? = none,
}

pub Explanation is Json

pub fn Refusal.explanation(self) -> Explanation {
  match self {
    :no_such_slot(slot) => Explanation {
      reason: "no_such_slot",
      message: "The campaign has copy for {slot}, and the template has no slot of that name and kind.",
      slot,
    }
    :missing_copy(slot) => Explanation {
      reason: "missing_copy",
      message: "The template requires {slot}, and the campaign has no copy for it.",
      slot,
    }
    :missing_letter(slot, letter) => Explanation {
      reason: "missing_letter",
      message: "The font for {slot} has no width for \"{letter}\".",
      slot,
      letter,
    }
    :no_arrangement => Explanation {
      reason: "no_arrangement",
      message: "None of the template's arrangements is for a format of this shape.",
    }
    :margins_too_large => Explanation {
      reason: "margins_too_large",
      message: "The margins leave no room.",
    }
    :focal_area_does_not_fit(slot) => Explanation {
      reason: "focal_area_does_not_fit",
      message: "The required slots only fit by cutting into a focal area, such as that of {slot}.",
      slot,
    }
    :slot_does_not_fit(slot) => Explanation {
      reason: "slot_does_not_fit",
      message: "Even alone and at its minimum size, {slot} doesn't fit inside the margins and its max_lines.",
      slot,
    }
    :not_enough_room(width_needed, height_needed) => Explanation {
      reason: "not_enough_room",
      message: "The required slots don't fit together, even at their minimum sizes.",
      width_needed,
      height_needed,
    }
    :hierarchy_does_not_fit(width_needed, height_needed) => Explanation {
      reason: "hierarchy_does_not_fit",
      message: "The required slots would fit, but not at type sizes that keep the hierarchy.",
      width_needed,
      height_needed,
    }
  }
}
