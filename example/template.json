{
  "slots": [
    {"type": "text", "name": "headline", "font": "sans", "min_size": 16, "max_size": 160, "max_lines": 3},
    {"type": "text", "name": "body", "font": "sans", "min_size": 12, "max_size": 56},
    {"type": "picture", "name": "photo", "min_width": 80, "min_height": 60},
    {"type": "picture", "name": "logo", "min_width": 48, "min_height": 16},
    {"type": "small_print", "name": "terms", "font": "sans", "min_size": 9, "max_size": 24}
  ],
  "drop_order": ["body", "photo"],
  "arrangements": [
    {
      "name": "banner",
      "min_aspect": 3,
      "margins": {"top": 4, "right": 8, "bottom": 4, "left": 8},
      "root": {"type": "row", "gap": 10, "parts": [
        {"type": "slot", "name": "photo", "weight": 2},
        {"type": "column", "gap": 2, "weight": 6, "parts": [
          {"type": "slot", "name": "headline", "weight": 2},
          {"type": "slot", "name": "body"},
          {"type": "slot", "name": "terms", "weight": 0}
        ]},
        {"type": "slot", "name": "logo"}
      ]}
    },
    {
      "name": "poster",
      "min_width": 800,
      "margins": {"top": 60, "right": 60, "bottom": 60, "left": 60},
      "root": {"type": "column", "gap": 24, "parts": [
        {"type": "slot", "name": "photo", "weight": 8},
        {"type": "slot", "name": "headline", "weight": 4},
        {"type": "slot", "name": "body", "weight": 2},
        {"type": "row", "gap": 40, "parts": [
          {"type": "slot", "name": "terms", "weight": 4},
          {"type": "slot", "name": "logo"}
        ]}
      ]}
    },
    {
      "name": "tile",
      "margins": {"top": 10, "right": 10, "bottom": 10, "left": 10},
      "root": {"type": "column", "gap": 6, "parts": [
        {"type": "slot", "name": "photo", "weight": 6},
        {"type": "slot", "name": "headline", "weight": 4},
        {"type": "slot", "name": "body", "weight": 2},
        {"type": "slot", "name": "logo"},
        {"type": "slot", "name": "terms", "weight": 0}
      ]}
    }
  ]
}
