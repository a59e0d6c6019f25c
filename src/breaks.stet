// Where a line of text may break. This is a small, cautious part of Unicode's rules: a break that's
// missed only costs room, but a wrong one can change what a price says.
import unicode

// Splits a text at each place where a line may break. Spaces and line feeds stay with what's before
// them, so the pieces add up to the text.
pub fn pieces(text: Str) -> List<Str> {
  claim result.flat_map(piece => piece.bytes) == text.bytes

  var found = List<Str>(), start = 0, at = 0
  var earlier = '\n', before = '\n', price_part = PricePart.outside

  // A letter is never parted from its accents, so only the first character of each cluster counts.
  for cluster in unicode.graphemes(text) {
    after = cluster.chars.first() else panic("a cluster isn't empty")
    later = text[at + cluster.size..].chars.first() else '\n'
    if at > 0 and may_break(earlier, before, after, later) and not splits_price(price_part, after) {
      found.push(text[start..at])
      start = at
    }

    price_part = next_price_part(price_part, after)
    (earlier, before) = (before, after)
    at += cluster.size
  }

  found.push(text[start..])
  found
}

// Whether a line may end between `before` and `after`, leaving prices aside. `earlier` and `later`
// are the characters on each side of those.
//
// The first rule that applies decides, so their order matters. Line feeds and spaces come first,
// then what forbids a break, and last what allows one where there's no space.
fn may_break(earlier: Char, before: Char, after: Char, later: Char) -> Bool {
  if before == '\n' { return true }
  if after is ' ' | '\n' { return false }
  if is_breaking_space(before) {
    return not cannot_start_line(after) or (can_open_word(after) and is_letter_or_numeral(later))
  }

  if is_glue(before) or is_glue(after) { return false }
  if cannot_end_line(before) or cannot_start_line(after) { return false }

  // This leaves 3-5, 1/2 and -€5 whole.
  if before is '-' | '/' | '–' | '—' {
    return unicode.is_letter(earlier) and unicode.is_letter(after)
  }

  // These have no space after them. This leaves 1，000 and 10：30 whole.
  if ends_phrase(before) and is_letter_or_numeral(after) {
    return not (unicode.is_digit(earlier) and unicode.is_digit(after))
  }

  is_spaceless(before) or is_spaceless(after)
}

// ## Prices

// What a character is in a price or a measure, such as 500円/月. A unit's fields cover it so far.
type PricePart = outside | number | unit(length: Int, is_all_katakana: Bool) | slash

// Whether a break before `char` would split a price. There's no knowing where a unit ends, so it's
// taken to be two letters or digits, or a whole word of katakana.
fn splits_price(previous: PricePart, char: Char) -> Bool {
  match previous {
    :outside => false
    :number | :slash => true
    :unit(length, is_all_katakana) => is_slash(char)
      or (length < 2 and is_letter_or_numeral(char))
      or (is_all_katakana and is_katakana(char))
  }
}

// Returns the part that `char` is, given the part that the character before it is.
fn next_price_part(previous: PricePart, char: Char) -> PricePart {
  if is_numeral(char) { return :number }
  match previous {
    :number | :unit(_, _) if is_slash(char) => :slash
    :number if unicode.is_letter(char) or is_katakana(char) => :unit(1, is_katakana(char))
    :unit(length, is_all_katakana) if splits_price(previous, char) =>
      :unit(length + 1, is_all_katakana and is_katakana(char))
    else => :outside
  }
}

// ## Kinds of character

const zero_width_space: Char = '\u{200b}'
const japanese_space: Char = '\u{3000}'

fn is_breaking_space(char: Char) -> Bool {
  char == ' ' or char == zero_width_space or char == japanese_space
}

fn cannot_start_line(char: Char) -> Bool {
  char is '!' | '?' | ',' | '.' | ':' | ';' | '%' | '％' | 'ー' | '々'
    or ends_phrase(char)
    or unicode.category(char) is :close_punctuation | :final_punctuation
}

fn ends_phrase(char: Char) -> Bool { char is '、' | '，' | '。' | '！' | '？' | '：' | '；' }

// These usually close something, but not in ’90s, »Sommer« or .99.
fn can_open_word(char: Char) -> Bool { char is '’' | '”' | '»' | '›' | '.' }

fn cannot_end_line(char: Char) -> Bool {
  unicode.category(char) is :open_punctuation | :initial_punctuation | :currency_symbol
}

// The no-break spaces, and the word joiner.
fn is_glue(char: Char) -> Bool { char is '\u{a0}' | '\u{2007}' | '\u{202f}' | '\u{2060}' }

fn is_numeral(char: Char) -> Bool {
  unicode.is_digit(char) or "〇零一二两兩三四五六七八九十百千万萬億亿兆".chars.has(char)
}

fn is_letter_or_numeral(char: Char) -> Bool { unicode.is_letter(char) or is_numeral(char) }

fn is_slash(char: Char) -> Bool { char is '/' | '\u{ff0f}' }

// Hiragana shares the marks for a long vowel, so Unicode files them under neither.
fn is_katakana(char: Char) -> Bool { unicode.script(char) is :katakana or char is 'ー' | 'ｰ' }

// Chinese and Japanese have no spaces between their words.
fn is_spaceless(char: Char) -> Bool { unicode.script(char) is :han | :hiragana | :katakana }
