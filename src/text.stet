// Measuring a wording, wrapping it, and setting it in a box.
import json { Json }
import unicode
import ./breaks
import ./font { Font, UnitsPerEm }
import ./geometry { Extent, Rect, max_side }
import ./needs { Needs }
import ./slot { Align, TextSlot, VerticalAlign }

pub type Wording = Text
  where not unicode.trim(it).is_empty() and it.char_count() <= 5_000,
    "must have 1 to 5000 characters, and not be blank",
    is_plain(it), "can't have a soft hyphen, or a control character other than a line feed"

fn is_plain(text: Str) -> Bool {
  text.chars.all(char => {
    char == '\n'
      or (char != '\u{ad}'
        and unicode.category(char) is not :control | :line_separator | :paragraph_separator)
  })
}

// These take no room at the end of a line, and are left out there.
const blanks = ascii_set(" \n")

// What a reader sees of a text, however it's broken into lines.
pub spec fn ink(text: [u8]) -> [u8] { text.filter(byte => byte != ' ' and byte != '\n') }

fn trimmed(text: Str) -> Str {
  claim ink(result) == ink(text)

  kept = text.trim_end_chars(blanks)
  prove text.bytes == kept.bytes + text.bytes[kept.size..]
  kept
}

// What lies between two places where a line may break. `start` is a byte offset. `left` and `right`
// are where its letters would begin and end if the whole wording were on one line, in font units.
data Word { start: Size, left: Int, right: Int, ends_line: Bool }

// A wording that has been measured in one font.
pub type Measured { pub readonly text: Text, words: List<Word>, units_per_em: UnitsPerEm }
  where not words.is_empty()

pub fn measure(text: Wording, font: Font) -> Measured {
  claim if succeeds { result.text == text }

  var words = List<Word>(), start = 0, left = 0
  for piece in breaks.pieces(text) {
    end = start + piece.size
    right = left + font.width_of(trimmed(piece))
    words.push(Word { start, left, right, ends_line: piece.ends_with("\n") or end == text.size })
    start = end
    left += font.width_of(piece)
  }

  Measured { text, words, units_per_em: font.units_per_em }
}

// A wrapped line. It ends at byte `end`, where the next one starts, and its width is in pixels.
data Run { end: Size, width: Int }

// Fills each line with as many words as fit, which takes the fewest lines. Returns none if a word
// is too wide, or if that's over `max_lines`.
fn Measured.wrap(self, size: Int, width: Int, max_lines: Int) -> List<Run>? {
  claim if result is some(runs) {
    1 <= runs.size <= max_lines
      and runs[runs.size - 1].end == @text.size
      and every run in runs { run.width <= width }
  }

  var runs = List<Run>(), first = 0
  while first < @words.size {
    invariant if first >= @words.size {
      1 <= runs.size <= max_lines and runs[runs.size - 1].end == @text.size
    }

    left = @words[first].left
    var last = first
    while not @words[last].ends_line
        and (@words[last + 1].right - left) * size <= width * @units_per_em {
      last += 1
    }

    run = Run {
      end: @words.get(last + 1)?.start else @text.size,
      width: ((@words[last].right - left) * size).ceil_div(@units_per_em),
    }

    if run.width > width or runs.size >= max_lines { return none }
    runs.push(run)
    first = last + 1
  }

  runs
}

fn Measured.wrap_in(self, slot: TextSlot, size: Int, room: Extent) -> List<Run>? {
  @wrap(size, room.width, min(slot.max_lines, room.height / slot.leading(size)))
}

// The room that the wording needs in this slot, at the slot's minimum type size.
pub fn Measured.needs(self, slot: TextSlot) -> Needs {
  var rooms = List<Extent>(), width = Int(slot.min_width), max_lines = Int(slot.max_lines)
  while max_lines > 0 {
    // A wider box never takes more lines.
    width += (max_side - width).partition_point(
      more => @wrap(slot.min_size, width + more, max_lines) is none
    )
    runs = @wrap(slot.min_size, width, max_lines) else break
    rooms.push(Extent {
      width,
      height: max(runs.size * slot.leading(slot.min_size), slot.min_height),
    })

    max_lines = runs.size - 1
  }

  Needs.any_of(rooms)
}

// `y` is the top of the line, and the line is as high as its setting's `line_height`.
pub data Line { text: Text, x: Int, y: Int, width: Int }
pub data Setting { size: Int, line_height: Int, lines: List<Line> }
pub Setting is Json

pub spec fn printed(lines: [Line]) -> [u8] { lines.flat_map(line => ink(line.text)) }

pub spec fn stays_in(setting: Setting, box: Rect) -> Bool {
  every line in setting.lines {
    box.x <= line.x
      and line.x + line.width <= box.x + box.width
      and box.y <= line.y
      and line.y + setting.line_height <= box.y + box.height
  }
}

// Sets the wording at the largest size that the slot allows and the box holds, if there is one.
pub fn Measured.set(self, slot: TextSlot, box: Rect) -> Setting? {
  require box.height >= 0
  claim if result is some(setting) {
    slot.min_size <= setting.size <= slot.max_size
      and printed(setting.lines) == ink(@text)
      and stays_in(setting, box)
  }

  room = box.extent()
  size = slot.min_size + (slot.max_size - slot.min_size).partition_point(step => {
    @wrap_in(slot, slot.min_size + step + 1, room) is not none
  })

  runs = try @wrap_in(slot, size, room)
  line_height = slot.leading(size)
  top = box.y + space_above(slot.vertical_align, box.height - runs.size * line_height)

  var lines = List<Line>(), start = 0
  for row, run in runs {
    invariant start == if row == 0 { 0 } else { runs[row - 1].end }
    invariant 0 <= start <= @text.size and printed(lines) == ink(@text.bytes[..start])

    text = trimmed(@text[start..run.end])
    lines.push(Line {
      text,
      x: box.x + space_before(slot.align, box.width - run.width),
      y: top + row * line_height,
      width: run.width,
    })

    start = run.end
  }

  Setting { size, line_height, lines }
}

table space_before(align: Align, spare: Int) -> Int {
  :left   | _ => 0
  :center | _ => spare / 2
  :right  | _ => spare
}

table space_above(align: VerticalAlign, spare: Int) -> Int {
  :top    | _ => 0
  :middle | _ => spare / 2
  :bottom | _ => spare
}
