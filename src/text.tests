// At size 10, an i is 2.5 pixels wide, and anything else is 5.
const sans = Font { units_per_em: 1000, widths: Map.of_pairs([("i", 250)]), default_width: 500 }
const body = TextSlot { name: "body", font: "sans", min_size: 10, max_size: 10 }

fn box_of(width: Int, height: Int) -> Rect { Rect { x: 0, y: 0, width, height } }

fn Measured.set(self, slot: TextSlot, box: Rect) -> Setting? {
  @set_at(slot, @largest_size(slot, slot.min_size, box.extent()), box)
}

fn wrapped(text: Str, width: Int) -> List<Text>? {
  setting = try measure(text, sans).set(body, box_of(width, 1000))
  setting.lines.map(line => line.text)
}

test "a line takes each word that fits, to the pixel" {
  expect wrapped("one two three", 65) == ["one two three"]
  expect wrapped("one two three", 64) == ["one two", "three"]
  expect wrapped("one two three", 34) == ["one", "two", "three"]
  expect wrapped("one two three", 24) is none
}

test "a width is rounded up once for each line" {
  expect wrapped("iii", 8) == ["iii"] and wrapped("iii", 7) is none
}

test "lines break only where they may, and at each line feed" {
  expect wrapped("half-term", 25) == ["half-", "term"]
  expect wrapped("a  b \n\nc\n", 100) == ["a  b", "", "c"]
  expect wrapped("日本語。", 10) == ["日本", "語。"]
  expect wrapped("10\u{a0}kg", 20) is none
  expect wrapped("a -€5", 20) == ["a", "-€5"]
}

test "type is as large as the box and the slot allow" {
  headline = TextSlot { ..body, max_size: 60 }
  sale = measure("Sale now", sans)
  expect sale.set(headline, box_of(100, 200))?.size == 50
  expect sale.set(headline, box_of(100, 60))?.size == 25
  expect sale.set(headline, box_of(900, 900))?.size == 60
  expect sale.set(TextSlot { ..headline, max_lines: 1 }, box_of(100, 200))?.size == 25
  expect sale.set(headline, box_of(100, 11)) is none
}

test "lines are aligned in their box" {
  sale = measure("Sale now", sans)
  box = Rect { x: 100, y: 200, width: 30, height: 50 }
  expect sale.set(body, box)?.lines == [
    Line { text: "Sale", x: 100, y: 213, width: 20 },
    Line { text: "now", x: 100, y: 225, width: 15 },
  ]
  expect sale.set(TextSlot { ..body, align: :center, vertical_align: :top }, box)?.lines == [
    Line { text: "Sale", x: 105, y: 200, width: 20 },
    Line { text: "now", x: 107, y: 212, width: 15 },
  ]
  expect sale.set(TextSlot { ..body, align: :right, vertical_align: :bottom }, box)?.lines == [
    Line { text: "Sale", x: 110, y: 226, width: 20 },
    Line { text: "now", x: 115, y: 238, width: 15 },
  ]
}

test "a letter with no width isn't guessed at" {
  expect measure("ié", Font { ..sans, default_width: none }) fails font.MissingLetter {
    letter: "é",
  }
}

test "a wording isn't blank, and has nothing that can't be set" {
  expect Wording.of(each("", " \n", "\u{3000}", "a\tb", "a\r\nb", "a\u{ad}b", "a\u{2028}b")) is none
  expect Wording.of("a".repeat(5_001)) is none and Wording.of("é".repeat(5_000)) is not none
}

// Each character that has one of these Unicode properties, as a text of its own.
fn each_with(properties: [Str]) -> List<Text> {
  var found = List<Text>()
  for property in properties {
    for range in (unicode.property_ranges(property) else panic("Unicode has it")).chunks(2) {
      for code in range[0]..=range[1] {
        if Char.of(u32(code)) is some(char) { found.push("{char}") }
      }
    }
  }

  found
}

test "every letter, digit, punctuation mark and symbol is something to read, unless it's a blank" {
  expect each_with(["L", "N", "P", "S"]).filter(char => not has_something_to_read(char)) == [
    "\u{115f}",
    "\u{1160}",
    "\u{3164}",
    "\u{ffa0}",
    "\u{13441}",
    "\u{13442}",
    "\u{2800}",
    "\u{1d159}",
  ]
}

test "no space, formatting character or lone accent is something to read" {
  others = each_with(["Z", "C", "M", "White_Space", "Default_Ignorable_Code_Point"]).join("")
  expect not has_something_to_read(others) and has_something_to_read("{others}*{others}")
}

test "each line is as wide as its letters" (text: Wording, width: u8) {
  setting = measure(text, sans).set(body, box_of(width, 20_000)) else return
  for line in setting.lines {
    quarters = line.text.char_count() * 2 - line.text.count("i")
    expect line.width == (quarters * 10).ceil_div(4)
  }
}

test "blanks count at the start of a line and not at its end, and an empty line has no width" {
  setting = measure("  ai  \n \n\né i\n", sans).set(body, box_of(100, 100)) else panic("it fits")
  expect setting.lines.map(line => (line.text, line.width))
    == [("  ai", 18), ("", 0), ("", 0), ("é i", 13)]
}

test "a wording needs one room for each number of lines" {
  words = measure("one two three", sans)
  expect words.shapes(body).needs(body, 10).rooms.map(room => (room.width, room.height))
    == [(25, 36), (35, 24), (65, 12)]

  limited = TextSlot { ..body, max_lines: 2, min_width: 40, min_height: 15 }
  expect words.shapes(limited).needs(limited, 10).rooms.map(room => (room.width, room.height))
    == [(40, 24), (65, 15)]
  expect measure("a\nb\nc", sans).shapes(limited).needs(limited, 10).rooms.is_empty()
}

type SmallSize = Int where 1 <= it <= 30

test "at any type size, a wording can be set in just the rooms that meet its needs" (
  text: Wording,
  size: SmallSize,
  width: u8,
  height: u8,
) {
  (words, box) = (measure(text, sans), box_of(Int(width) + 1, height))
  needs = words.shapes(TextSlot { ..body, min_size: 1 }).needs(body, size)
  fixed = TextSlot { ..body, min_size: size, max_size: size }
  expect needs.fits_in(box.extent()) == (words.set(fixed, box) is not none)
}

test "a wording may need the whole of the widest format" {
  for (letters, fits) in [(4_000, true), (4_001, false)] {
    needs = measure("m".repeat(letters), sans).shapes(body).needs(body, 10)
    expect needs.fits_in(Extent { width: max_side, height: 12 }) == fits
  }
}
