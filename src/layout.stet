// What a format gets: a layout if it fits, and otherwise a refusal.
import json { Json }
import ./geometry { Rect }
import ./refusal { Refusal }
import ./text { Setting }

pub type Outcome = fitted(Layout) | refused(Refusal)

// `dropped` has the slots whose copy isn't shown, and `shortened` those in their short wording.
pub data Layout {
  arrangement: Text,
  boxes: List<Placement>,
  dropped: List<Text>,
  shortened: List<Text>,
}

pub Layout is Json

// `box` is in the format's pixels, and a crop is in the picture's. Each has one of the last two.
pub data Placement { slot: Text, box: Rect, text: Setting? = none, crop: Rect? = none }
