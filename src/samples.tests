// A small round that several modules' tests share.

// A rotation takes 70 seconds, and the rest takes one rotation.
pub const round_json = """
  \{
    "title": "Winter Bloc",
    "climbs": ["Slab", "Roof"],
    "turn_seconds": 60,
    "changeover_seconds": 10,
    "rest_seconds": 60,
    "entrants": [
      \{"bib": 11, "name": "Ana"},
      \{"bib": 12, "name": "Bo"},
      \{"bib": 13, "name": "Chidi"}
    ]
  }
  """
