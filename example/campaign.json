{
  "template": "seasonal",
  "formats": [
    {"name": "poster", "width": 1200, "height": 1800},
    {"name": "billboard", "width": 970, "height": 250},
    {"name": "leaderboard", "width": 728, "height": 90},
    {"name": "skyscraper", "width": 160, "height": 600},
    {"name": "rectangle", "width": 300, "height": 250},
    {"name": "square", "width": 200, "height": 200},
    {"name": "banner", "width": 468, "height": 50},
    {"name": "mobile", "width": 320, "height": 50}
  ],
  "wordings": {
    "headline": {"long": "Take the night train to the coast this summer", "short": "Wake up by the sea"},
    "body": {"long": "Board after dinner, sleep in your own cabin, and step off in time for breakfast on the harbor. Cabins from $59.", "short": "Cabins from $59."},
    "terms": {"long": "One-way fare per person, sharing. Book by 30 June. Subject to availability."}
  },
  "pictures": {
    "photo": {"width": 3000, "height": 2000, "focus": {"x": 1700, "y": 500, "width": 800, "height": 900}},
    "logo": {"width": 600, "height": 200}
  }
}
