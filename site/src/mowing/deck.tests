import ../grid/pictures { region_of }

test "a deck is round, and covers each patch that it overlaps at all" {
  spot = region_of(["", "", "", "", "....#", "", "", ""])
  expect sweep.sweep(spot, footprint(24)) == region_of([
    ".######.",
    "########",
    "########",
    "########",
    "########",
    "########",
    "########",
    ".######.",
  ])
}

test "a footprint is never narrower than its deck, nor a whole patch wider" (width: Width) {
  strokes = footprint(width)
  across = strokes.map(stroke => stroke.span.to - stroke.span.from).max() else 0
  expect width <= across * 3 < width + 3
  expect strokes.size == across
}
