import random
import ./plain_text

fn marked(text: Str) -> Text { pieces(text).join("|") }

test "a line may break after spaces, and has to after a line feed" {
  expect marked("  a  b \n\n c\n") == "  |a  |b \n|\n| |c\n"
  expect marked("a\n!") == "a\n|!"
}

test "a hyphen, a dash or a slash between letters allows a break" {
  expect marked("half-term x.com/terms now—or") == "half-|term |x.com/|terms |now—|or"
}

test "numbers and prices stay whole" {
  expect marked("-€5 3-5 1/2 20 % 1,000.50") == "-€5 |3-5 |1/2 |20 % |1,000.50"
  expect marked("10\u{a0}kg") == "10\u{a0}kg"
}

test "Chinese and Japanese break between characters, apart from punctuation and units" {
  expect marked("「日本」は500円。セール") == "「日|本」|は|500円。|セー|ル"
}

test "a Japanese price isn't split at its ten thousands" {
  expect marked("価格は1万5000円です") == "価|格|は|1万5000円で|す"
}

test "a price stays whole, whichever numerals it's written in" {
  numerals = "05５〇零一二两兩三四五六七八九十百千万萬億亿兆".char_list()
  for first in numerals {
    for second in numerals {
      price = "{first}{second}円"
      expect marked("は{price}です") == "は|{price}で|す"
    }
  }
}

test "a unit ends after two letters, unless it's katakana or has word joiners" {
  expect marked("20パーセント引き 100人民币 5kWh/day")
    == "20パーセント|引|き |100人民|币 |5kWh/|day"
  expect marked("100人民\u{2060}币起 5kWh/\u{2060}day") == "100人民\u{2060}币|起 |5kWh/\u{2060}day"
}

test "a space or a line feed after a unit's slash still allows a break" {
  expect marked("5円/ 月 5円/\n月") == "5円/ |月 |5円/\n|月"
}

test "a letter keeps its marks" { expect marked("か\u{3099}き") == "か\u{3099}|き" }

test "the pieces add up to the text" (text: Text) { expect pieces(text).join("") == text }

// Each text has only a few different characters, so that they meet in every order.
test "a line may break just where the model says" (seed: u64) {
  var rng = random.new(seed)
  alphabet = plain_text.alphabet.char_list()
  for _ in 0..200 {
    few = List.filled_by(2 + rng.below(5), _ => alphabet[rng.below(alphabet.size)])
    letters = List.filled_by(1 + rng.below(12), _ => few[rng.below(few.size)])
    var text = "", expected = ""
    for at, letter in letters {
      if at > 0 and plain_text.may_end_at(letters, at) { expected.add("|") }
      expected.push_char(letter)
      text.push_char(letter)
    }

    expect marked(text) == expected
  }
}

test "whatever is around a price, its number, its unit and what it's per are on one line" (
  before: Text,
  after: Text,
) {
  for number in ["9", "５００", "1,000", "19.9", "1万5000", "两百", "二〇"] {
    for unit in [
      "",
      "円",
      "美元",
      "块9",
      "点〇",
      "か月",
      "ヶ月",
      "km",
      "ユーロ",
      "パーセント",
      "ﾕｰﾛ",
      "ト\u{3099}ル",
    ] {
      for per in ["", "/月", "\u{ff0f}月", "/h"] {
        price = "{number}{unit}{per}"
        expect pieces("{before}は{price}で{after}").any(piece => piece.contains(price))
      }
    }
  }
}

test "after any space, a mark starts a line just if it can open a word and has one to open" {
  space = each(" ", "  ", "\u{200b}", "\u{3000}")
  for mark in "’”»›.!?,:;%)]」。、".chars {
    for next in ["a", "Ж", "9", "９", "", " a", "\n", ".", "»", "-", "€"] {
      opens = "’”»›.".chars.has(mark) and ["a", "Ж", "9", "９"].has(next)
      expect marked("a{space}{mark}{next}").starts_with("a{space}|") == opens
      expect marked("a{mark}{next}").starts_with("a{mark}")
      expect marked("a\u{a0}{mark}{next}").starts_with("a\u{a0}{mark}")
    }
  }
}

test "a list may break after each of its marks, unless that's between two digits" {
  mark = each("、", "，", "。", "！", "？", "：", "；")
  (digits, letters) = ("1５९".char_list(), "aЖ한円万ア".char_list())
  for last in digits + letters + ['%', '）'] {
    for first in digits + letters {
      bar = if digits.has(last) and digits.has(first) { "" } else { "|" }
      expect marked("{last}{mark}{first}") == "{last}{mark}{bar}{first}"
    }

    for closing in ["」", "！", "ー", "\u{2060}"] {
      expect marked("{last}{mark}{closing}") == "{last}{mark}{closing}"
    }
  }
}
