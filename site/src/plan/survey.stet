// Turns a plan into the ground that mowers see.
import ../grid/region { Patch, Region, Run, patch_inches, patches_per_foot }
import ../mowing/ground { Bank, Degrees, Ground }
import ./item { Item }
import ./plan { Plan }
import ./raster
import ./shape { Point }

// An item, with the patches that it overlaps.
pub data Placed { item: Item, runs: List<Run> }

pub fn place(plan: Plan) -> List<Placed> {
  plan.items.map(item => Placed { item, runs: raster.patches_under(item.shape) })
}

pub fn patch_at(point: Point) -> Patch {
  Patch { x: point.x / patch_inches, y: point.y / patch_inches }
}

spec fn Placed.has(self, patch: Patch) -> Bool { @runs.any(run => run.has(patch)) }

pub fn survey(plan: Plan, things: [Placed]) -> Ground {
  // Nothing that's drawn over an obstacle or a steep bank can open it to a mower.
  claim every thing in things {
    every patch: Patch {
      every limit: Degrees {
        is_barrier =
          thing.item.kind.is_obstacle() or (thing.item.kind is :bank and thing.item.slope > limit)
        if is_barrier and thing.has(patch) { not result.is_passable(patch, limit) }
      }
    }
  }

  rows = plan.depth * patches_per_foot
  obstacles = covered_by(things, rows, item => item.kind.is_obstacle())
  var ground = Ground {
    columns: plan.width * patches_per_foot,
    rows,
    grass: turf(things, rows).without(obstacles),
    obstacles,
    banks: banks(things, rows),
    trailers: things.filter_map(thing => if thing.item.kind is :trailer {
      patch_at(thing.item.shape.corners[0])
    } else {
      none
    }),
  }

  ground.grass = ground.grass.within(ground.whole())
  ground
}

pub fn covered_by(things: [Placed], rows: Size, is_chosen: pure fn(Item) -> Bool) -> Region {
  claim every patch: Patch {
    result.has(patch)
      == (0 <= patch.y < rows
        and any thing in things { is_chosen(thing.item) and thing.has(patch) })
  }

  var covered = Region(rows)
  for thing in things {
    if is_chosen(thing.item) { covered.add_all(thing.runs) }
  }

  covered
}

// Where grass and paving overlap, the one that was drawn later shows.
fn turf(things: [Placed], rows: Size) -> Region {
  var grass = Region(rows)
  for thing in things {
    match thing.item.kind.role {
      :grass => grass.add_all(thing.runs)
      :pavement => grass = grass.without(thing.region(rows))
      :bed | :upright | :start => {}
    }
  }

  grass
}

fn banks(things: [Placed], rows: Size) -> List<Bank> {
  claim every thing in things {
    every patch: Patch {
      if thing.item.kind is :bank and thing.has(patch) and 0 <= patch.y < rows {
        any bank in result { bank.slope == thing.item.slope and bank.region.has(patch) }
      }
    }
  }

  var found = List<Bank>()
  for thing in things {
    if thing.item.kind is :bank {
      found.push(Bank { slope: thing.item.slope, region: thing.region(rows) })
    }
  }

  found
}

fn Placed.region(self, rows: Size) -> Region {
  claim every patch: Patch { result.has(patch) == (0 <= patch.y < rows and @has(patch)) }

  var covered = Region(rows)
  covered.add_all(@runs)
  covered
}
