test "a bar's ends are rounded outward" {
  bar = range_bar(Standing { place: 2, best: 2, worst: 2 }, places: 3, bar_width: 4, Style {})
  expect bar.map(run => run.text).join("") == "·━━·"
}
