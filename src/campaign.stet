// A campaign: the copy for a template's slots, and the sizes that it has to run in.
import json { Json }
import ./geometry { Extent, Side }
import ./names { Name, are_distinct }
import ./picture { Picture, Zoom }
import ./text { Wording }

// `wordings` and `pictures` are by slot name.
pub data Campaign {
  template: Name,
  formats: List<Format>,
  wordings: Map<Name, Wordings> = Map(),
  pictures: Map<Name, Picture> = Map(),
}
  where 1 <= formats.size <= 50, "a campaign must have 1 to 50 formats",
    are_distinct(formats.map(format => Text(format.name))), "two formats have the same name"

pub Campaign is Json

pub spec fn Campaign.has_copy_for(self, slot: Str) -> Bool {
  @wordings.has(slot) or @pictures.has(slot)
}

// No zoom means 100. That isn't a default, which would be written out and change a campaign's ETag.
pub data Format { name: Name, width: Side, height: Side, zoom: Zoom? = none }
pub Format is Json { null_is_none = false }

pub fn Format.extent(self) -> Extent { Extent { width: @width, height: @height } }

// Small print is always set in its long wording.
pub data Wordings { long: Wording, short: Wording? = none }
