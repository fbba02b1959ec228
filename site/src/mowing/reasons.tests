import ./reach { room }
import ./yards { machine, yard }

type Place = Int where 0 <= it <= 11
type Narrow = Int where 12 <= it <= 27

test "one spot has room just when it's in the mower's room" (
  posts: [(Place, Place); 2],
  steep: (Place, Place),
  width: Narrow,
  can_climb: Bool,
) {
  lines = List.filled_by(12, y => {
    List
      .filled_by(12, x => if posts.has((x, y)) { "#" } else if steep == (x, y) { "/" } else { "." })
      .join("")
  })

  ground = yard(lines.map(line => line[..]))
  mower = machine(width, slope_limit: if can_climb { 20 } else { 19 })
  (spots, strokes) = (room(ground, mower), footprint(width))
  for at in 0..144 {
    spot = Patch { x: at % 12, y: at / 12 }
    expect has_room(ground, mower, strokes, spot) == spots.has(spot)
  }
}
