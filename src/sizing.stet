// Chooses each text's type size, once the room has been divided into cells.
import ./brief { Item, TextItem, have_distinct_names, slots_of }
import ./canvas { own_minimums }
import ./hierarchy { Level, Sizes }
import ./part { Cell, cell_for }
import ./promises

// A text's size is one that its slot allows.
pub spec fn has_allowed_size(sizes: Sizes, item: Item) -> Bool {
  :text(TextItem { style, .. }) = item else return true
  sizes.get(item.name()) is some(size) and style.min_size <= size <= style.max_size
}

// Each text is as large as its cell and the hierarchy allow.
pub fn type_sizes(items: [Item], shortened: [Text], levels: [Level], cells: [Cell]) -> Sizes {
  proved require have_distinct_names(items)
  proved require hierarchy.is_possible(levels, slots_of(items))
  claim every item in items { has_allowed_size(result, item) }
  claim every upper, upper_size in result {
    every lower, lower_size in result {
      promises.are_in_proportion(levels, upper, upper_size, lower, lower_size)
    }
  }

  own = own_minimums(items)
  raised = hierarchy.raise_minimums(levels, own)
  prove every item in items { has_allowed_size(raised, item) } by {
    hierarchy.no_minimum_passes_its_maximum(levels, slots_of(items), own, item.slot())
  }

  largest = largest_sizes(items, shortened, raised, cells)
  sizes = hierarchy.lower_to_shares(levels, largest)
  prove every item in items {
    if item is :text(_) { has_allowed_size(sizes, item) }
  } by {
    hierarchy.no_text_goes_below_its_minimum(levels, own, largest, item.name())
  }

  sizes
}

// The largest size that each text's cell holds. It was made to hold the text's size in `minimums`.
fn largest_sizes(items: [Item], shortened: [Text], minimums: Sizes, cells: [Cell]) -> Sizes {
  proved require have_distinct_names(items)
  proved require every item in items { has_allowed_size(minimums, item) }
  claim every item in items { has_allowed_size(result, item) }
  claim every name, size in result {
    minimums.get(name) is some(least)
      and least <= size
      and any item in items { item.name() == name and item is :text(_) }
  }

  var largest = Sizes()
  for item in items {
    :text(text) = item else continue
    name = item.name()
    room = cell_for(name, cells).area.extent()
    largest[name] = text.words(shortened.has(name)).largest_size(text.style, minimums[name], room)
  }

  largest
}
