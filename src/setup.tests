import ./samples { round_json }

// Returns why the sample round is refused once this change is made to it.
fn refusal(before: Str, after: Str) -> Text {
  _ = parse(round_json.replace(before, after)) catch e { return "{e}" }
  "accepted"
}

test "a round is read, with its entrants in starting order" {
  setup = parse(round_json)
  expect setup.climbs == ["Slab", "Roof"] and setup.turn_seconds == 60
  expect setup.entrants.map(entrant => entrant.bib) == [11, 12, 13]
}

test "a round that can't be run is refused, with the reason" {
  expect refusal(`"bib": 12`, `"bib": 11`).contains("has the same bib twice")
  expect refusal(`"Bo"`, `" "`).contains("can't be blank")
  expect refusal(`"Slab", "Roof"`, "").contains("needs 1 to 9 climbs")
  expect refusal(`"Slab", `, `"Slab", `.repeat(9)).contains("needs 1 to 9 climbs")
  expect refusal(`"turn_seconds": 60`, `"turn_seconds": 0`).contains("turn_seconds")
  expect refusal(`"rest_seconds": 60`, `"rest_seconds": -1`).contains("rest_seconds")
  expect refusal(`"tops", `, "").contains("tops before top_attempts")
  expect refusal(`"title"`, `"colour": "red", "title"`).contains("line 2: the name at column 3")
}

test "a round needs an entrant" {
  (start, _) = round_json.cut_text(`"entrants"`)
  expect parse(start + `"entrants": []}`) fails json.Error { path: "entrants", .. }
}
