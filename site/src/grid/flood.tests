import ./pictures { region_of }

test "a flood goes round a bend and back up, but not across a corner" {
  area = region_of([
    "#.#.#",
    "#.#.#",
    "###.#",
    "...##",
  ])
  expect flood(area, [Patch { x: 0, y: 0 }]) == region_of(["#.#", "#.#", "###", "..."])
}

test "a start that's outside the area reaches nothing" {
  starts = [Patch { x: 1, y: 0 }, Patch { x: 0, y: -1 }]
  expect flood(region_of(["#.#"]), starts).count() == 0
}
