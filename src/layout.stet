// What a format gets if it fits.
import json { Json }
import ./geometry { Rect }
import ./text { Setting }

pub data Layout { arrangement: Text, boxes: List<Placement> }
pub Layout is Json

// `box` is in the format's pixels, and a crop is in the picture's. Each has one of the last two.
pub data Placement { slot: Text, box: Rect, text: Setting? = none, crop: Rect? = none }
