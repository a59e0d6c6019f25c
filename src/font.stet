// A font, as far as fitting needs it: how wide each letter is.
import json { Json }

// One Unicode code point.
pub type Letter = Text where it.char_count() == 1, "must be one character"

// These are the ranges that an OpenType font has room for.
pub type UnitsPerEm = Int where 16 <= it <= 16_384
pub type LetterWidth = Int where 0 <= it <= 65_535

// At a type size of `units_per_em` pixels, a width is in pixels.
pub data Font {
  units_per_em: UnitsPerEm,
  widths: Map<Letter, LetterWidth>,
  default_width: LetterWidth? = none,  // for letters that aren't listed, as in a Chinese font
}

pub Font is Json

pub data MissingLetter { letter: Text }

// Adds up the widths of a text's letters, in the font's units. A line break has no width.
pub fn Font.width_of(self, text: Str) -> Int {
  var total = 0
  for char in text.chars {
    if char == '\n' { continue }
    letter = "{char}"
    total += @widths.get(letter) else @default_width else fail MissingLetter { letter }
  }

  total
}
