// A slow, plain way to wrap a wording, which goes letter by letter and calls none of the code that
// measures or breaks text. It has README.md's rules for the letters in `alphabet`.
import ./font { Font }
import ./slot { TextSlot }

pub const alphabet: Str = "imé1万-/\u{ff0f}.’!日本アー。，\u{a0} \n"

// A line's width is in pixels.
pub data PlainLine { text: Text, width: Int }

pub fn width_of(letter: Char, font: Font) -> Int? {
  if letter == '\n' { return 0 }
  Int(try (font.widths.get("{letter}") else font.default_width))
}

// Returns the wording's lines in a box of this size, or none if it doesn't fit.
pub fn set(
  wording: Str,
  slot: TextSlot,
  font: Font,
  size: Int,
  width: Int,
  height: Int,
) -> List<PlainLine>? {
  if width < slot.min_width or height < slot.min_height { return none }
  letters = wording.char_list()
  var lines = List<PlainLine>(), start = 0
  while start < letters.size {
    var longest: (Int, PlainLine)? = none
    for end in start + 1..=letters.size {
      if not may_end_at(letters, end) { continue }
      line = line_of(letters[start..end], font, size)
      if line.width > width { break }
      longest = (end, line)
      if letters[end - 1] == '\n' { break }
    }

    (end, line) = try longest
    lines.push(line)
    start = end
  }

  if lines.size > slot.max_lines or lines.size * line_height(slot, size) > height { return none }
  lines
}

pub fn line_height(slot: TextSlot, size: Int) -> Int { (size * slot.line_height + 99) / 100 }

fn line_of(letters: [Char], font: Font, size: Int) -> PlainLine {
  count = (letters.find_last_where(letter => letter is not ' ' | '\n') else -1) + 1
  var text = "", units = 0
  for letter in letters[..count] {
    text.push_char(letter)
    units += width_of(letter, font) else panic("the font has every letter")
  }

  PlainLine { text, width: (units * size).ceil_div(font.units_per_em) }
}

pub fn may_end_at(letters: [Char], at: Int) -> Bool {
  if at == letters.size { return true }
  match (letters[at - 1], letters[at]) {
    ('\n', _) => true
    (' ', '.' | '’') => letters.get(at + 1) is some(next) and (next == '1' or is_letter(next))
    (_, ' ' | '\n' | '.' | '’' | '!' | '。' | '，' | 'ー') => false
    (' ', _) => true
    ('\u{a0}', _) | (_, '\u{a0}') | ('1' | '万', _) => false
    _ if splits_a_price(letters, at) => false
    ('-' | '/', after) => at >= 2 and is_letter(letters[at - 2]) and is_letter(after)
    ('。' | '，', '1') => at < 2 or letters[at - 2] != '1'
    ('。' | '，', after) => is_letter(after)
    ('日' | '本' | 'ア', _) | (_, '万' | '日' | '本' | 'ア') => true
    else => false
  }
}

// Whether a line that ended here would part some number from its unit, or be next to its slash.
fn splits_a_price(letters: [Char], at: Int) -> Bool {
  for number in 0..at {
    if letters[number] is not '1' | '万' { continue }
    rest = letters[number + 1..]
    plain = rest.find_where(char => char != '1' and not is_letter(char)) else rest.size
    katakana = rest.find_where(char => char is not 'ア' | 'ー') else rest.size
    end = number + 1 + max(min(plain, 2), katakana)
    if at < end or (letters.get(end) is some('/' | '\u{ff0f}') and at <= end + 1) { return true }
  }

  false
}

fn is_letter(char: Char) -> Bool { char is 'i' | 'm' | 'é' | '万' | '日' | '本' | 'ア' | 'ー' }
