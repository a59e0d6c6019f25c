// Makes up small templates and campaigns, at sizes where it's a close thing whether they fit.
import random { Rng }
import ./campaign { Campaign, Format, Wordings }
import ./font { Font, Letter, LetterWidth }
import ./hierarchy { Hierarchy, Level }
import ./names { Name }
import ./part { Group, Part, Placeholder }
import ./picture { Focus, Picture }
import ./plain_fit { Ad }
import ./plain_text { alphabet }
import ./slot { Align, PictureSlot, Slot, TextSlot, VerticalAlign }
import ./template { Arrangement, Aspect, Margins, Template }
import ./text { Wording }

pub fn random_ad(seed: u64) -> Ad {
  var rng = random.new(seed)
  fonts =
    Map.of_pairs([(Text("sans"), random_font(edit rng)), (Text("serif"), random_font(edit rng))])
  var slots = List<Slot>(), drop_order = List<Name>()
  var wordings = Map<Name, Wordings>(), pictures = Map<Name, Picture>()
  for number in 0..1 + rng.below(5) {
    name: Name = "s{number}"
    kind = rng.below(4)
    slots.push(match kind {
      0 => :picture(PictureSlot { name, min_width: 1 + rng.below(9), min_height: 1 + rng.below(9) })
      1 => :small_print(random_style(edit rng, name))
      else => :text(random_style(edit rng, name))
    })

    is_optional = number > 0 and kind != 1 and rng.below(3) > 0
    if is_optional { drop_order.push(name) }

    // Optional copy is often left out. Now and then required copy is, or it's of the wrong kind.
    if rng.below(if is_optional { 5 } else { 60 }) == 0 { continue }
    if (kind == 0) != (rng.below(100) == 0) {
      pictures[name] = random_picture(edit rng)
    } else {
      wordings[name] = Wordings {
        long: random_wording(edit rng, 6),
        short: if rng.below(3) > 0 { random_wording(edit rng, 2) } else { none },
      }
    }
  }

  rng.shuffle(edit drop_order)
  var arrangements = List<Arrangement>()
  for later in reverse 0..1 + rng.below(3) {
    var names = slots.map(slot => Name(slot.name()))
    names.retain(name => not drop_order.has(name) or rng.below(6) > 0)
    rng.shuffle(edit names)
    arrangements.push(
      random_arrangement(edit rng, "a{later}", names, later > 0 or rng.below(8) == 0)
    )
  }

  formats = List.filled_by(4, at => Format {
    name: "f{at}",
    width: 3 + rng.below(42),
    height: 3 + rng.below(32),
  })

  Ad {
    template: Template { slots, arrangements, drop_order },
    fonts,
    campaign: Campaign { template: "t", formats, wordings, pictures },
  }
}

// The same ad, with a hierarchy for the template and for some of its arrangements.
pub fn random_ad_with_hierarchies(seed: u64) -> Ad {
  ad = random_ad(seed)
  var rng = random.new(~seed)

  // The upper levels need larger type, which most slots would otherwise rule out.
  slots = ad.template.slots.map(slot => match slot {
    :text(style) => Slot.text(TextSlot { ..style, max_size: style.max_size + rng.below(8) })
    else => slot
  })

  arrangements = ad.template.arrangements.map(each => Arrangement {
    ..each,
    hierarchy: match rng.below(6) {
      0 => Hierarchy([])
      1 | 2 => random_hierarchy(edit rng, slots)
      else => none
    },
  })

  general = if rng.below(8) > 0 { random_hierarchy(edit rng, slots) } else { none }
  Ad { ..ad, template: Template { ..ad.template, slots, arrangements, hierarchy: general } }
}

// A template can't have one that's impossible, so this tries again until it isn't.
fn random_hierarchy(edit rng: Rng, slots: [Slot]) -> Hierarchy {
  loop {
    var names = slots.filter(slot => slot is not :picture(_)).map(slot => Name(slot.name()))
    names.retain(_ => rng.below(8) > 0)
    rng.shuffle(edit names)
    var levels = List<Level>()
    for name in names {
      if levels.is_empty() {
        levels.push(Level { slots: [name] })
      } else if rng.below(3) == 0 {
        levels[rng.below(levels.size)].slots.push(name)
      } else {
        levels.push(Level { slots: [name], percent: min(35 + rng.below(75), 100) })
      }
    }

    if hierarchy.can_be_kept(Hierarchy(levels), slots) { return levels }
  }
}

// Its letters are from nothing to one em wide, and now and then it has no width for one.
fn random_font(edit rng: Rng) -> Font {
  units_per_em = [16, 1000, 2048][rng.below(3)]
  has_default = rng.below(2) == 0
  var widths = Map<Letter, LetterWidth>()
  for letter in alphabet.chars {
    if letter == '\n' or rng.below(if has_default { 3 } else { 100 }) == 0 { continue }
    widths["{letter}"] = rng.below(units_per_em + 1)
  }

  Font {
    units_per_em,
    widths,
    default_width: if has_default { rng.below(units_per_em + 1) } else { none },
  }
}

fn random_style(edit rng: Rng, name: Name) -> TextSlot {
  min_size = 2 + rng.below(3)
  TextSlot {
    name,
    font: if rng.below(2) == 0 { "sans" } else { "serif" },
    min_size,
    max_size: min_size + rng.below(6),
    line_height: 100 + rng.below(50),
    max_lines: 2 + rng.below(6),
    align: Align.all[rng.below(3)],
    vertical_align: VerticalAlign.all[rng.below(3)],
    min_width: 1 + rng.below(9),
    min_height: 1 + rng.below(6),
  }
}

// Most of it is words with spaces between, but any letter can be next to any other.
fn random_wording(edit rng: Rng, most_words: Int) -> Text {
  letters = alphabet.char_list()
  var text = ""
  for word in 0..1 + rng.below(most_words) {
    if word > 0 { text.add([" ", " ", " ", "-", "/", "\n", ""][rng.below(7)]) }
    for _ in 0..1 + rng.below(4) {
      text.push_char(letters[rng.below(if rng.below(2) == 0 { 3 } else { letters.size })])
    }
  }

  if Wording.of(text) is none { text + "m" } else { text }
}

fn random_arrangement(edit rng: Rng, name: Name, slots: [Name], has_limits: Bool) -> Arrangement {
  margins = Margins {
    top: rng.below(3),
    right: rng.below(3),
    bottom: rng.below(3),
    left: rng.below(3),
  }

  any_size = Arrangement { name, margins, root: random_part(edit rng, slots) }
  if not has_limits { return any_size }

  // These are round, so that some formats are right at a limit.
  aspects: List<Aspect> = [0.25, 0.5, 0.75, 1, 1.33, 1.5, 2, 3]
  low = rng.below(aspects.size)
  high = low + rng.below(aspects.size - low)
  Arrangement {
    ..any_size,
    min_aspect: if rng.below(2) == 0 { aspects[low] } else { none },
    max_aspect: if rng.below(2) == 0 { aspects[high] } else { none },
    min_width: 1 + rng.below(30),
  }
}

fn random_picture(edit rng: Rng) -> Picture {
  most = if rng.below(3) == 0 { 8 } else { 60 }  // The small ones have to be enlarged.
  (width, height) = (1 + rng.below(most), 1 + rng.below(most))
  if rng.below(4) == 0 { return Picture { width, height } }
  (x, y) = (rng.below(width), rng.below(height))
  Picture {
    width,
    height,
    focus: Focus { x, y, width: 1 + rng.below(width - x), height: 1 + rng.below(height - y) },
  }
}

fn random_part(edit rng: Rng, names: [Name]) -> Part {
  weight = rng.below(4)
  if names is [name] { return :slot(Placeholder { name, weight }) }
  parts =
    names.chunks(1 + rng.below(names.size - 1)).map(some_names => random_part(edit rng, some_names))
  group = Group { parts, gap: rng.below(3), weight }
  if rng.below(2) == 0 { :row(group) } else { :column(group) }
}
