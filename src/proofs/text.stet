// Lemmas for text.stet. Most say why a line's width can be read off its first and last words.
part of text

proof fn visible_span(font: Font, before: [u8], piece: [u8]) {
  require is_utf8(before)
  claim if visible(piece).size == 0 {
    visible(before + piece) == visible(before)
      and font.span(visible(before)) <= font.span(before)
      and font.span(visible(piece)) == 0
  } else {
    font.span(visible(before + piece)) == font.span(before) + font.span(visible(piece))
  }

  visible_is_a_prefix(before)
  spans_add_up(font, before, visible(piece))
  spans_add_up(font, visible(before), before[visible(before).size..])
}

proof fn visible_is_a_prefix(text: [u8]) {
  require is_utf8(text)
  claim visible(text).is_prefix_of(text) and is_utf8(visible(text))

  if text.last() is some(last) and (last == ' ' or last == '\n') {
    visible_is_a_prefix(text[..text.size - 1])
  }
}

proof fn one_more_line(lines: [Line], text: [u8], cut: Int) {
  require lines.size >= 1 and 0 <= cut <= text.size
  require lines[lines.size - 1].text.bytes == visible(text[cut..])
  require spells_out(lines[..lines.size - 1], text[..cut])
  claim spells_out(lines, text)
}
