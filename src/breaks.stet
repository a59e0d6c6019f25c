// Where a line of text may break. This is a small, cautious part of Unicode's rules: a break that's
// missed only costs room, but a wrong one can change what a price says.
import unicode

// Splits a text at each place where a line may break. Spaces and line feeds stay with what's before
// them, so the pieces add up to the text.
pub fn pieces(text: Str) -> List<Str> {
  claim result.flat_map(piece => piece.bytes) == text.bytes

  var found = List<Str>(), start = 0, at = 0
  var earlier = '\n', before = '\n', place = Place.outside

  // A letter is never parted from its accents, so only the first character of each cluster counts.
  for cluster in unicode.graphemes(text) {
    after = cluster.chars.first() else panic("a cluster isn't empty")
    later = text[at + cluster.size..].chars.first() else '\n'
    if at > 0 and may_break(earlier, before, after, later) and not place.holds(after) {
      found.push(text[start..at])
      start = at
    }

    (earlier, before, place) = (before, after, place.after(after))
    at += cluster.size
  }

  found.push(text[start..])
  found
}

// Whether a line may end between `before` and `after`. `earlier` and `later` are the characters on
// each side of those.
fn may_break(earlier: Char, before: Char, after: Char, later: Char) -> Bool {
  if before == '\n' { return true }
  if after is ' ' | '\n' { return false }
  if before is ' ' | '\u{200b}' | '\u{3000}' {
    return not cannot_start_line(after) or (can_open_word(after) and is_letter_or_numeral(later))
  }

  if is_glue(before) or is_glue(after) { return false }
  if cannot_end_line(before) or cannot_start_line(after) { return false }

  // This leaves 3-5, 1/2 and -€5 whole.
  if before is '-' | '/' | '–' | '—' {
    return unicode.is_letter(earlier) and unicode.is_letter(after)
  }

  // These have no space after them. This leaves 1，000 and 10：30 whole.
  if ends_phrase(before) and is_letter_or_numeral(after) {
    return not (unicode.is_digit(earlier) and unicode.is_digit(after))
  }

  // Chinese and Japanese have no spaces, but a number stays with whatever comes next.
  (is_spaceless(before) or is_spaceless(after)) and not is_numeral(before)
}

// Where a character is in a price or a measure, such as 500円/月. At a numeral, the unit's length
// is 0.
type Place = outside | unit(length: Int, is_all_katakana: Bool) | slash

// Whether the next character has to be on the same line. There's no knowing where a unit ends, so
// it's taken to be two letters or digits, or a whole word of katakana.
fn Place.holds(self, next: Char) -> Bool {
  match self {
    :outside => false
    :unit(length, is_all_katakana) => is_slash(next)
      or (length < 2 and is_letter_or_numeral(next))
      or (is_all_katakana and is_katakana(next))
    :slash => true
  }
}

fn Place.after(self, next: Char) -> Place {
  if is_numeral(next) { return :unit(0, true) }
  :unit(length, is_all_katakana) = self else return :outside
  if is_slash(next) { return :slash }
  if @holds(next) { :unit(length + 1, is_all_katakana and is_katakana(next)) } else { :outside }
}

fn cannot_start_line(char: Char) -> Bool {
  char is '!' | '?' | ',' | '.' | ':' | ';' | '%' | '％' | 'ー' | '々'
    or ends_phrase(char)
    or unicode.category(char) is :close_punctuation | :final_punctuation
}

fn ends_phrase(char: Char) -> Bool { char is '、' | '，' | '。' | '！' | '？' | '：' | '；' }

// These usually close something, but not in ’90s, »Sommer« or .99.
fn can_open_word(char: Char) -> Bool { char is '’' | '”' | '»' | '›' | '.' }

fn cannot_end_line(char: Char) -> Bool {
  unicode.category(char) is :open_punctuation | :initial_punctuation | :currency_symbol
}

// The no-break spaces, and the word joiner.
fn is_glue(char: Char) -> Bool { char is '\u{a0}' | '\u{2007}' | '\u{202f}' | '\u{2060}' }

fn is_numeral(char: Char) -> Bool {
  unicode.is_digit(char) or "〇零一二两兩三四五六七八九十百千万萬億亿兆".chars.has(char)
}

fn is_letter_or_numeral(char: Char) -> Bool { unicode.is_letter(char) or is_numeral(char) }

fn is_slash(char: Char) -> Bool { char is '/' | '\u{ff0f}' }

// Hiragana shares the marks for a long vowel, so Unicode files them under neither.
fn is_katakana(char: Char) -> Bool { unicode.script(char) is :katakana or char is 'ー' | 'ｰ' }

fn is_spaceless(char: Char) -> Bool { unicode.script(char) is :han | :hiragana | :katakana }
