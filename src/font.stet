// A font, as far as fitting needs it: how wide each letter is.
import json { Json }

// One Unicode code point.
pub type Letter = Text where it.char_count() == 1, "must be one character"

// These are the ranges that an OpenType font has room for.
pub type UnitsPerEm = Int where 16 <= it <= 16_384
pub type LetterWidth = Int where 0 <= it <= 65_535

// At a type size of `units_per_em` pixels, a width is in pixels.
pub data Font {
  units_per_em: UnitsPerEm,
  widths: Map<Letter, LetterWidth>,
  default_width: LetterWidth? = none,  // for letters that aren't listed, as in a Chinese font
}

pub Font is Json

pub data MissingLetter { letter: Text }

// The width that the font gives a code point, if it has one. A line break has no width.
pub spec fn Font.advance(self, code: Int) -> Int? {
  letter = try Char.of(try u32.of(code))
  if letter == '\n' { return 0 }
  if @widths.get("{letter}") is some(listed) { return listed }
  if @default_width is some(other) { return other }
  none
}

pub spec fn Font.has_letters(self, text: [u8]) -> Bool {
  every code in utf8_chars(text) { @advance(code) is not none }
}

// How wide a text is, in the font's units, if the font has its letters.
pub spec fn Font.span(self, text: [u8]) -> Int {
  claim result >= 0

  utf8_chars(text).sum(code => @advance(code) else 0)
}

pub proof fn spans_add_up(font: Font, first: [u8], second: [u8]) {
  require is_utf8(first)
  claim font.span(first + second) == font.span(first) + font.span(second)
  claim font.has_letters(first + second) == (font.has_letters(first) and font.has_letters(second))

  sum_join(utf8_chars(first), utf8_chars(second), code => font.advance(code) else 0)
}

// Adds up the widths of a text's letters, in the font's units.
pub fn Font.width_of(self, text: Str) -> Int {
  claim succeeds == @has_letters(text)
  claim if succeeds { result == @span(text) }

  var total = 0
  spec var done: List<Int> = []
  for char in text.chars {
    invariant utf8_chars(text) == done + utf8_chars(_rest)
    invariant total == done.sum(code => @advance(code) else 0)
    invariant @has_letters(_rest) == @has_letters(text)

    proof sum_join(done, [Int(char)], code => @advance(code) else 0)
    spec done = done + [Int(char)]
    if char == '\n' { continue }
    letter = "{char}"
    total += @widths.get(letter) else @default_width else fail MissingLetter { letter }
  }

  total
}
