fn marked(text: Str) -> Text { pieces(text).join("|") }

test "a line may break after spaces, and has to after a line feed" {
  expect marked("  a  b \n\n c\n") == "  |a  |b \n|\n| |c\n"
  expect marked("a\n!") == "a\n|!"
}

test "a hyphen, a dash or a slash between letters allows a break" {
  expect marked("half-term x.com/terms now—or") == "half-|term |x.com/|terms |now—|or"
}

test "numbers and prices stay whole" {
  expect marked("-€5 3-5 1/2 20 % 1,000.50") == "-€5 |3-5 |1/2 |20 % |1,000.50"
  expect marked("10\u{a0}kg") == "10\u{a0}kg"
}

test "Chinese and Japanese break between characters, apart from punctuation and units" {
  expect marked("「日本」は500円。セール") == "「日|本」|は|500円。|セー|ル"
}

test "a Japanese price isn't split at its ten thousands" {
  expect marked("価格は1万5000円です") == "価|格|は|1万5000円|で|す"
}

test "a price stays whole, whichever numerals it's written in" {
  numerals = "05５〇零一二两兩三四五六七八九十百千万萬億亿兆".char_list()
  for first in numerals {
    for second in numerals {
      price = "{first}{second}円"
      expect marked("は{price}で") == "は|{price}|で"
    }
  }
}

test "a letter keeps its marks" { expect marked("か\u{3099}き") == "か\u{3099}|き" }

test "the pieces add up to the text" (text: Text) { expect pieces(text).join("") == text }
