// Measuring a wording, wrapping it, and setting it in a box.
part proofs/text

import json { Json }
import unicode
import ./breaks
import ./font { Font, UnitsPerEm, spans_add_up }
import ./geometry { Extent, Rect, max_side }
import ./needs { Needs }
import ./slot { Align, TextSlot, VerticalAlign }

pub type Wording = Text
  where not unicode.trim(it).is_empty() and it.char_count() <= 5_000,
    "must have 1 to 5000 characters, and not be blank",
    is_plain(it), "can't have a soft hyphen, or a control character other than a line feed"

fn is_plain(text: Str) -> Bool {
  text.chars.all(char => {
    char == '\n'
      or (char != '\u{ad}'
        and unicode.category(char) is not :control | :line_separator | :paragraph_separator)
  })
}

// Every wording that's sent needs this. It isn't in Wording's type, since campaigns that are
// already saved may have one without.
pub fn has_something_to_read(text: Str) -> Bool { text.chars.any(char => is_readable(char)) }

// A letter, a digit, a punctuation mark or a symbol.
fn is_readable(char: Char) -> Bool {
  // Unicode files a few blanks as letters or symbols: the Hangul fillers, which are ignorable, and
  // those of braille, hieroglyphs and music.
  if unicode.is_default_ignorable(char) { return false }
  if char is '\u{2800}' | '\u{13441}' | '\u{13442}' | '\u{1d159}' { return false }

  unicode.is_letter(char)
    or unicode.category(char) is :decimal_number | :letter_number | :other_number
    or unicode.is_punctuation_or_symbol(char)
}

// These take no room at the end of a line, and are left out there.
const blanks = ascii_set(" \n")

// What a reader sees of a text, however it's broken into lines.
pub spec fn ink(text: [u8]) -> [u8] { text.filter(byte => byte != ' ' and byte != '\n') }

// The text without the blanks at its end.
pub spec fn visible(text: [u8]) -> [u8] {
  last = text.last() else return []
  if last == ' ' or last == '\n' { visible(text[..text.size - 1]) } else { text }
}

fn trimmed(text: Str) -> Str {
  claim ink(result) == ink(text)
  claim result.bytes == visible(text)

  kept = text.trim_end_chars(blanks)
  prove text.bytes == kept.bytes + text.bytes[kept.size..]
  kept
}

// What lies between two places where a line may break. `start` is a byte offset. If the whole
// wording were on one line, the word would begin at `left`, and the last letter so far end at
// `right`.
data Word { start: Size, left: Int, right: Int, ends_line: Bool }

// The word runs up to byte `end`, and its places are right for this font, in the font's units.
spec fn is_measured(word: Word, end: Int, text: Str, font: Font) -> Bool {
  word.start <= end <= text.size
    and word.left == font.span(text.bytes[..word.start])
    and word.right == font.span(visible(text.bytes[..end]))
}

// Where the word at `at` ends, if the last one ends at `last_end`.
spec fn end_of(words: [Word], at: Int, last_end: Int) -> Int {
  words.get(at + 1)?.start else last_end
}

// A wording that has been measured in one font.
pub type Measured {
  pub readonly text: Text,
  pub readonly font: ProofOnly<Font>,
  words: List<Word>,
  units_per_em: UnitsPerEm,
} where not words.is_empty()
  claim @units_per_em == @font.units_per_em and @font.has_letters(@text) and @words[0].start == 0
  claim every at, word in @words {
    is_measured(word, end_of(@words, at, @text.size), @text, @font)
  }

pub fn measure(text: Wording, font: Font) -> Measured {
  claim if succeeds { result.text == text and identical(result.font, font) }

  var words = List<Word>(), start = 0, left = 0, right = 0
  pieces = breaks.pieces(text)
  for at, piece in pieces {
    invariant 0 <= start <= text.size
      and text.bytes[..start] == pieces[..at].flat_map(each => each.bytes)
    invariant is_utf8(text.bytes[..start]) and font.has_letters(text.bytes[..start])
    invariant left == font.span(text.bytes[..start])
      and right == font.span(visible(text.bytes[..start]))
    invariant every i, word in words { is_measured(word, end_of(words, i, start), text, font) }

    end = start + piece.size
    prove pieces == pieces[..at] + [piece] + pieces[at + 1..]
    prove end <= text.size and text.bytes[..end] == text.bytes[..start] + piece.bytes
    proof utf8_join(text.bytes[..start], piece)
    proof spans_add_up(font, text.bytes[..start], piece)
    proof visible_span(font, text.bytes[..start], piece)
    letters = trimmed(piece)
    if not letters.is_empty() { right = left + font.width_of(letters) }
    words.push(Word { start, left, right, ends_line: piece.ends_with("\n") or end == text.size })
    start = end
    left += font.width_of(piece)
  }

  Measured { text, font: proof_only(font), words, units_per_em: font.units_per_em }
}

// A wrapped line. It ends at byte `end`, where the next one starts, and its width is in pixels.
data Run { end: Size, width: Int }

// `pixels` is the width of so many of the font's units at this type size, rounded up.
pub spec fn is_in_pixels(pixels: Int, units: Int, size: Int, font: Font) -> Bool {
  (pixels - 1) * font.units_per_em < units * size <= pixels * font.units_per_em
}

// Each run is as wide as the letters between its end and that of the run before.
spec fn are_measured(runs: [Run], text: Str, font: Font, size: Int) -> Bool {
  every row, run in runs {
    is_run(if row == 0 { 0 } else { runs[row - 1].end }, run, text, font, size)
  }
}

spec fn is_run(start: Size, run: Run, text: Str, font: Font, size: Int) -> Bool {
  start <= text.size
    and run.end <= text.size
    and is_in_pixels(
      run.width,
      max(font.span(visible(text.bytes[..run.end])) - font.span(text.bytes[..start]), 0),
      size,
      font,
    )
}

// Fills each line with as many words as fit, which takes the fewest lines. Returns none if a word
// is too wide, or if that's over `max_lines`.
fn Measured.wrap(self, size: Int, width: Int, max_lines: Int) -> List<Run>? {
  claim if result is some(runs) {
    1 <= runs.size <= max_lines
      and runs[runs.size - 1].end == @text.size
      and every run in runs { run.width <= width }
      and are_measured(runs, @text, @font, size)
  }

  var runs = List<Run>(), first = 0
  while first < @words.size {
    invariant if first >= @words.size {
      1 <= runs.size <= max_lines and runs[runs.size - 1].end == @text.size
    }

    invariant if first < @words.size { @words[first].start == (runs.last()?.end else 0) }

    left = @words[first].left
    var last = first
    while not @words[last].ends_line
        and (@words[last + 1].right - left) * size <= width * @units_per_em {
      last += 1
    }

    run = Run {
      end: @words.get(last + 1)?.start else @text.size,
      width: (max(@words[last].right - left, 0) * size).ceil_div(@units_per_em),
    }

    if run.width > width or runs.size >= max_lines { return none }
    runs.push(run)
    first = last + 1
  }

  runs
}

fn Measured.wrap_in(self, slot: TextSlot, size: Int, room: Extent) -> List<Run>? {
  @wrap(size, room.width, min(slot.max_lines, room.height / slot.leading(size)))
}

// The least width, in the font's units, in which a wording takes so many lines.
data Shape { width: Int, lines: Int }

// The ways that a wording can be wrapped. Finding them is slow, and they hold at any type size.
pub type Shapes { each: List<Shape>, units_per_em: UnitsPerEm }

pub fn Measured.shapes(self, slot: TextSlot) -> Shapes {
  widest = max_side * @units_per_em / slot.min_size
  var each = List<Shape>(), width = 0, max_lines = Int(slot.max_lines)
  while max_lines > 0 {
    // A wider box never takes more lines, and the next shape is seldom much wider than the last.
    var reach = 1 + width / max_lines
    while reach < widest - width and @lines_in(width + reach, max_lines) is none { reach *= 2 }
    width += min(reach, widest - width)
      .partition_point(more => @lines_in(width + more, max_lines) is none)

    lines = @lines_in(width, max_lines) else break
    each.push(Shape { width, lines })
    max_lines = lines - 1
  }

  Shapes { each, units_per_em: @units_per_em }
}

// `width` is in the font's units, which are pixels at a type size of `units_per_em`.
fn Measured.lines_in(self, width: Int, max_lines: Int) -> Int? {
  @wrap(@units_per_em, width, max_lines)?.size
}

// The room that the wording needs in this slot, at this type size.
pub fn Shapes.needs(self, slot: TextSlot, size: Int) -> Needs {
  claim result.asks_for(Extent { width: slot.min_width, height: slot.min_height })

  Needs.any_of(@each.map(shape => Extent {
    width: max((shape.width * size).ceil_div(@units_per_em), slot.min_width),
    height: max(shape.lines * slot.leading(size), slot.min_height),
  }))
}

// `y` is the top of the line, and the line is as high as its setting's `line_height`.
pub data Line { text: Text, x: Int, y: Int, width: Int }
pub data Setting { size: Int, line_height: Int, lines: List<Line> }
pub Setting is Json

pub spec fn printed(lines: [Line]) -> [u8] { lines.flat_map(line => ink(line.text)) }

pub spec fn stays_in(setting: Setting, box: Rect) -> Bool {
  every line in setting.lines {
    box.x <= line.x
      and line.x + line.width <= box.x + box.width
      and box.y <= line.y
      and line.y + setting.line_height <= box.y + box.height
  }
}

// The line's width is that of its letters in this font and size, rounded up to a whole pixel.
pub spec fn is_as_wide_as_its_letters(line: Line, size: Int, font: Font) -> Bool {
  is_in_pixels(line.width, font.span(line.text), size, font)
}

// The lines are the text cut into pieces, each less the blanks at its end. So no space is lost from
// the middle of a line either.
pub spec fn spells_out(lines: [Line], text: [u8]) -> Bool {
  last = lines.last() else return text.size == 0
  any cut in 0..=text.size {
    last.text.bytes == visible(text[cut..]) and spells_out(lines[..lines.size - 1], text[..cut])
  }
}

// The setting has the whole wording, inside the box and as the slot allows, and no line runs into
// the next.
pub spec fn is_set(setting: Setting, wording: Str, slot: TextSlot, font: Font, box: Rect) -> Bool {
  Setting { size, line_height, lines } = setting
  spells_out(lines, wording)
    and printed(lines) == ink(wording)
    and slot.min_size <= size <= slot.max_size
    and lines.size <= slot.max_lines
    and line_height * 100 >= size * slot.line_height
    and (every row in 1..lines.size { lines[row].y == lines[row - 1].y + line_height })
    and stays_in(setting, box)
    and font.has_letters(wording)
    and every line in lines { is_as_wide_as_its_letters(line, size, font) }
}

// The largest type size that the room holds, from `least` up to the slot's largest. If there's
// none, it's `least`.
pub fn Measured.largest_size(self, slot: TextSlot, least: Int, room: Extent) -> Int {
  proved require slot.min_size <= least <= slot.max_size
  claim least <= result <= slot.max_size

  least + (slot.max_size - least).partition_point(step => {
    @wrap_in(slot, least + step + 1, room) is not none
  })
}

// Sets the wording at this type size, if the box holds it.
pub fn Measured.set_at(self, slot: TextSlot, size: Int, box: Rect) -> Setting? {
  require box.height >= 0
  proved require slot.min_size <= size <= slot.max_size
  claim if result is some(setting) {
    setting.size == size and is_set(setting, @text, slot, @font, box)
  }

  runs = try @wrap_in(slot, size, box.extent())
  line_height = slot.leading(size)
  top = box.y + space_above(slot.vertical_align, box.height - runs.size * line_height)

  var lines = List<Line>(), start = 0
  for row, run in runs {
    invariant start == if row == 0 { 0 } else { runs[row - 1].end }
    invariant 0 <= start <= @text.size and printed(lines) == ink(@text.bytes[..start])

    // The lines so far are the text up to where this one starts.
    invariant spells_out(lines, @text.bytes[..start])
    invariant lines.size == row and every i, line in lines { line.y == top + i * line_height }
    invariant every line in lines { is_as_wide_as_its_letters(line, size, @font) }

    text = trimmed(@text[start..run.end])
    prove @text.bytes[..run.end] == @text.bytes[..start] + @text.bytes[start..run.end]
    proof visible_span(@font, @text[..start], @text[start..run.end])
    lines.push(Line {
      text,
      x: box.x + space_before(slot.align, box.width - run.width),
      y: top + row * line_height,
      width: run.width,
    })

    proof one_more_line(lines, @text.bytes[..run.end], start)
    start = run.end
  }

  Setting { size, line_height, lines }
}

table space_before(align: Align, spare: Int) -> Int {
  :left   | _ => 0
  :center | _ => spare / 2
  :right  | _ => spare
}

table space_above(align: VerticalAlign, spare: Int) -> Int {
  :top    | _ => 0
  :middle | _ => spare / 2
  :bottom | _ => spare
}
