// Finds the gaps between the things that can stop a mower. A gap is measured on the shapes as they
// were drawn, from a corner of one straight to where the other comes nearest.
import ../mowing/ground { Gap, sheer }
import ./meaning { are_drawn_alike }
import ./places { Point }
import ./plan { Plan }
import ./raster
import ./shape { Bounds, Shape, rectangle }

data Barrier { shape: Shape, bounds: Bounds, slope: Int }

// It leaves out those that are wide enough for every mower.
pub fn gaps_of(plan: Plan) -> List<Gap> {
  widest = plan.mowers.map(mower => mower.width).max() else return []
  barriers = barriers_of(plan)
  var gaps = List<Gap>()
  for a in barriers {
    // A thing is paired with itself too, since it may have a notch or a courtyard.
    for b in barriers {
      radii = a.shape.radius + b.shape.radius
      if not a.bounds.is_within(widest - 1 + radii, b.bounds) { continue }
      for corner in a.shape.corners {
        for (point, distance) in b.shape.approaches_to(corner) {
          inches = distance.floor().to_int_clamped(0, widest + radii) - radii
          if distance <= F64(radii) or inches >= widest { continue }

          // The line is thick enough to meet both things, though its end has been rounded.
          line = raster.patches_under(Shape { corners: [corner, point], radius: 1 })
          gaps.push(Gap { inches, slope: min(a.slope, b.slope), line })
        }
      }
    }
  }

  gaps
}

pub proof fn choices_move_no_gap(plan: Plan, other: Plan) {
  require are_drawn_alike(plan, other)
  claim if gaps_of(plan) returns gaps and gaps_of(other) returns others { gaps == others }

  prove barriers_of(plan) == barriers_of(other)
}

fn barriers_of(plan: Plan) -> List<Barrier> {
  edge = rectangle(Point { x: 0, y: 0 }, Point { x: plan.width * 12, y: plan.depth * 12 })
  var barriers: List<Barrier> = [barrier(edge, sheer)]
  for item in plan.items {
    if item.kind.is_obstacle() { barriers.push(barrier(item.shape, sheer)) }
    if item.kind is :bank { barriers.push(barrier(item.shape, item.slope)) }
  }

  barriers
}

fn barrier(shape: Shape, slope: Int) -> Barrier { Barrier { shape, bounds: shape.bounds(), slope } }
