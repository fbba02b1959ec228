import ./yards { machine, yard }

type Place = Int where 0 <= it <= 11
type Narrow = Int where 12 <= it <= 27

test "one spot has room just when it's in the mower's room" (
  posts: [(Place, Place); 2],
  steep: (Place, Place),
  width: Narrow,
  can_climb: Bool,
) {
  lines = List.filled_by(12, y => {
    List
      .filled_by(12, x => if posts.has((x, y)) { "#" } else if steep == (x, y) { "/" } else { "." })
      .join("")
  })

  ground = yard(lines.map(line => line[..]))
  mower = machine(width, slope_limit: if can_climb { 20 } else { 19 })
  (spots, strokes) = (reach.fitting_spots(ground, mower), footprint(width))
  for at in 0..144 {
    spot = Patch { x: at % 12, y: at / 12 }
    expect has_room(ground, mower, strokes, spot) == spots.has(spot)
  }
}

test "those passed over are just the mowers that had an earlier pick" {
  ground = yard([
    "________..//.#.",
    "________..//.#.",
    "________..//.#.",
    "____T___..//.#.",
    "________..//.#.",
    "________..//.#.",
  ])
  mowers = [machine(12, slope_limit: 25), machine(18), machine(15, slope_limit: 25)]
  shared = shares.share_out(ground, mowers, [])
  verdicts = [7, 8, 10, 14].map(x => {
    verdict = explain(ground, mowers, [], shared, Patch { x, y: 3 }) else return "not grass"
    reasons = verdict.passed_over.map(((mower, reason)) => "{mower.width} {reason.phrase}")
    "{verdict.owner else -1}: {reasons.join(", ")}"
  })

  expect verdicts
    == ["not grass", "1: ", "2: 18 too steep", "-1: 12 no room, 18 no room, 15 no room"]
}
