import ./samples { round_json }

test "a climb's name gives way to its number" {
  sample = Setup { ..setup.parse(round_json), climbs: ["Slab", "Pinch"] }
  names = [5, 4, 3, 2, 0].map(width => climb_name(sample, 1, width))
  expect names == ["Pinch", "2 P…", "2 …", "2", "2"]
}
