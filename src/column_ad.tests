// A column of four one-line texts with a hierarchy, which the tests of hierarchies start from.

pub const font: Str = `{"units_per_em": 1000, "widths": {}, "default_width": 500}`

pub const levels: Str = `[{"slots": ["head"]}, {"slots": ["body", "price"], "percent": 50}, {"slots": ["terms"], "percent": 80}]`

pub const campaign: Str = `
  {"template": "column", "formats": [{"name": "a", "width": WIDTH, "height": HEIGHT}],
  "wordings": {
    "head": {"long": "Night train to Paris", "short": "Night train"},
    "body": {"long": "Sleep well"},
    "price": {"long": "From $59"},
    "terms": {"long": "Terms apply"}
  }}
  `

const root: Str = `
  {"type": "column", "parts": [
    {"type": "slot", "name": "head"},
    {"type": "slot", "name": "body"},
    {"type": "slot", "name": "price"},
    {"type": "slot", "name": "terms"}
  ]}
  `

const outline: Str = `
  {"slots": [
    {"type": "text", "name": "head", "min_size": 10, "max_size": 100, STYLE},
    {"type": "text", "name": "body", "min_size": 12, "max_size": 100, STYLE},
    {"type": "text", "name": "price", "min_size": 8, "max_size": 100, STYLE},
    {"type": "small_print", "name": "terms", "min_size": 8, "max_size": 100, STYLE}
  ],
  "drop_order": ["price", "body"],
  "hierarchy": LEVELS,
  "arrangements": [{"name": "column", "root": ROOT}]}
  `

pub fn template(hierarchy: Str = levels) -> Text {
  outline
    .replace("STYLE", `"font": "mono", "max_lines": 1, "line_height": 100`)
    .replace("LEVELS", hierarchy)
    .replace("ROOT", root)
}

// The template has a first arrangement for long, low formats, with a hierarchy of its own.
pub fn with_strip(hierarchy: Str) -> Text {
  strip =
    `{"name": "strip", "min_aspect": 10, "hierarchy": ` + hierarchy + `, "root": ` + root + "}"
  template().replace(`"arrangements": [`, `"arrangements": [` + strip + ", ")
}
