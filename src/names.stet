// The names that people give to fonts, templates, slots, campaigns and formats.

const name_letters = ascii_set("abcdefghijklmnopqrstuvwxyz0123456789_-")

// A name has one spelling, and goes in a path with no escapes.
pub type Name = Text
  where 1 <= it.size <= 64 and it.skip(0, name_letters) == it.size,
    "must be 1 to 64 lower-case letters, digits, hyphens and underscores"

pub fn are_distinct(names: [Text]) -> Bool { Set.of(names).size == names.size }
