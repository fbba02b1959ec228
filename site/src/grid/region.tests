type Small = Int where -2 <= it <= 12

fn region_of(runs: [(Small, Small, Small)]) -> Region {
  var region = Region(3)
  region.add_all(runs.map(((y, from, to)) => Run { y: y % 4, span: Span { from, to } }))
  region
}

fn patches_of(runs: [(Small, Small, Small)]) -> Set<Patch> {
  var patches = Set<Patch>()
  for (y, from, to) in runs {
    if y % 4 is not 0..=2 { continue }
    for x in from..to { patches.add(Patch { x, y: y % 4 }) }
  }

  patches
}

test "spans that touch become one" {
  region = region_of([(0, 1, 3), (0, 5, 7), (0, 9, 10), (0, 3, 5)])
  expect region.rows[0].spans == [Span { from: 1, to: 7 }, Span { from: 9, to: 10 }]
}

test "regions count as plain sets do" (
  a: List<(Small, Small, Small)>,
  b: List<(Small, Small, Small)>,
) {
  (first, second) = (patches_of(a), patches_of(b))
  shared = first.count(patch => second.has(patch))
  expect region_of(a).count() == first.size
  expect region_of(a).within(region_of(b)).count() == shared
  expect region_of(a).without(region_of(b)).count() == first.size - shared
  expect region_of(a).plus(region_of(b)).count() == first.size + second.size - shared
}
