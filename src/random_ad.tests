// Makes up small templates and campaigns, at sizes where it's a close thing whether they fit.
import random { Rng }
import ./campaign { Campaign, Format, Wordings }
import ./names { Name }
import ./part { Group, Part, Placeholder }
import ./picture { Focus, Picture }
import ./slot { PictureSlot, Slot, TextSlot }
import ./template { Arrangement, Margins, Template }

pub fn random_ad(seed: u64) -> (Template, Campaign) {
  var rng = random.new(seed)
  var slots = List<Slot>(), drop_order = List<Name>()
  var wordings = Map<Name, Wordings>(), pictures = Map<Name, Picture>()
  for number in 0..1 + rng.below(5) {
    name: Name = "s{number}"
    kind = rng.below(4)
    if kind == 0 {
      slots.push(:picture(PictureSlot {
        name,
        min_width: 1 + rng.below(9),
        min_height: 1 + rng.below(9),
      }))

      pictures[name] = random_picture(edit rng)
    } else {
      style = random_style(edit rng, name)
      slots.push(if kind == 1 { :small_print(style) } else { :text(style) })
      wordings[name] = Wordings {
        long: random_words(edit rng, 7),
        short: if rng.below(3) > 0 { random_words(edit rng, 2) } else { none },
      }
    }

    if number > 0 and kind != 1 and rng.below(3) > 0 { drop_order.push(name) }
  }

  rng.shuffle(edit drop_order)
  var names = slots.map(slot => Name(slot.name()))
  rng.shuffle(edit names)
  margins = Margins {
    top: rng.below(3),
    right: rng.below(3),
    bottom: rng.below(3),
    left: rng.below(3),
  }

  arrangements = [Arrangement { name: "only", margins, root: random_part(edit rng, names) }]
  formats = List.filled_by(4, at => Format {
    name: "f{at}",
    width: 5 + rng.below(40),
    height: 5 + rng.below(30),
  })

  (
    Template { slots, arrangements, drop_order },
    Campaign { template: "t", formats, wordings, pictures },
  )
}

fn random_style(edit rng: Rng, name: Name) -> TextSlot {
  min_size = 2 + rng.below(3)
  TextSlot {
    name,
    font: "mono",
    min_size,
    max_size: min_size + rng.below(6),
    line_height: 100 + rng.below(50),
    max_lines: 2 + rng.below(6),
    min_width: 1 + rng.below(9),
    min_height: 1 + rng.below(6),
  }
}

fn random_words(edit rng: Rng, most: Int) -> Text {
  List.filled_by(1 + rng.below(most), _ => "abcde".first_bytes(1 + rng.below(5))).join(" ")
}

fn random_picture(edit rng: Rng) -> Picture {
  (width, height) = (1 + rng.below(60), 1 + rng.below(60))
  if rng.below(4) == 0 { return Picture { width, height } }
  (x, y) = (rng.below(width), rng.below(height))
  Picture {
    width,
    height,
    focus: Focus { x, y, width: 1 + rng.below(width - x), height: 1 + rng.below(height - y) },
  }
}

fn random_part(edit rng: Rng, names: [Name]) -> Part {
  weight = rng.below(4)
  if names is [name] { return :slot(Placeholder { name, weight }) }
  parts =
    names.chunks(1 + rng.below(names.size - 1)).map(some_names => random_part(edit rng, some_names))
  group = Group { parts, gap: rng.below(3), weight }
  if rng.below(2) == 0 { :row(group) } else { :column(group) }
}
