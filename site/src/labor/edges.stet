// Measures the edges that are trimmed or edged. Lengths follow the shapes as they were drawn, and
// patches say whether there's grass beside them.
import ../grid/measure { border }
import ../grid/region { Patch, patch_inches }
import ../mowing/ground { Ground }
import ../plan/outline { Stretch, outline_of }
import ../plan/places { Point, Vector, whole }
import ../plan/survey { Placed }

// Lengths of edge are in tenths of an inch, which is within 2% of the smallest thing's.
pub const tenths_per_foot = 120

const side = F64(patch_inches)

// How many inches out from an edge to look. The last is just beyond the diagonal of a patch.
const looks = [0.01, 1.5, 3.0, 4.25]

// Upright things are trimmed round, and beds are edged. The trimmer has to stop at each obstacle
// that touches grass.
pub data Edges { trimmed_length: Int, edged_length: Int, stops: Int }

pub fn measure_edges(things: [Placed], ground: Ground) -> Edges {
  // The beds come last, so an edge that one shares with an upright thing is trimmed.
  obstacles = List
    .filled_by(things.size, at => at)
    .filter(at => things[at].item.kind.is_obstacle())
    .sorted_by(at => things[at].item.kind.role is :bed)
  is_stop = obstacles.map(at => border(things[at].runs, ground.grass) > 0)
  site = Point { x: ground.columns * patch_inches, y: ground.rows * patch_inches }
  var trimmed = 0.0, edged = 0.0
  for stretch in outline_of(obstacles.map(at => things[at].item.shape), site) {
    thing = things[obstacles[stretch.owner]]
    inches = inches_where(stretch, (place, outward) => {
      has_grass_beside(thing, place, outward, ground)
        else (is_stop[stretch.owner] and has_lawn_below(things, patch_under(place)))
    })

    if thing.item.kind.role is :bed { edged += inches } else { trimmed += inches }
  }

  Edges {
    trimmed_length: whole((trimmed * 10.0).round()),
    edged_length: whole((edged * 10.0).round()),
    stops: is_stop.count(it => it),
  }
}

// It takes steps of about a patch, and asks at the middle of each.
fn inches_where(stretch: Stretch, counts: fn(Vector, Vector) -> Bool) -> F64 {
  steps = max(1, whole((stretch.length() / side).round()))
  step = stretch.length() / F64(steps)
  var inches = 0.0
  for taken in 0..steps {
    (place, outward) = stretch.curve.at(stretch.from + (F64(taken) + 0.5) * step)
    if counts(place, outward) { inches += step }
  }

  inches
}

// It goes by the first patch, straight out from the edge, that the thing doesn't take up itself. It
// gives none in a notch that's too narrow to hold one.
fn has_grass_beside(thing: Placed, place: Vector, outward: Vector, ground: Ground) -> Bool? {
  for inches in looks {
    patch = patch_under(place.moved(outward, inches))
    if ground.grass.has(patch) { return true }
    if not has_patch(thing, patch) { return false }
  }

  none
}

// Whether the patch would be grass if no obstacle were on it.
fn has_lawn_below(things: [Placed], patch: Patch) -> Bool {
  surface =
    things.find_last_where(thing => thing.item.kind.is_surface() and has_patch(thing, patch))
  surface is some(at) and things[at].item.kind.role is :grass
}

// It searches just the patch's row, since a thing's runs are in order.
fn has_patch(thing: Placed, patch: Patch) -> Bool {
  from = thing.runs.partition_point(run => run.y < patch.y)
  to = thing.runs.partition_point(run => run.y <= patch.y)
  thing.runs[from..to].any(run => run.has(patch))
}

fn patch_under(place: Vector) -> Patch {
  Patch { x: whole((place.east / side).floor()), y: whole((place.south / side).floor()) }
}
