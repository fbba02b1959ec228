// Turns a plan into the ground that mowers see.
import ../grid/region { Patch, Region, Run, patch_inches, patches_per_foot }
import ../mowing/choices { Choice, chosen_at }
import ../mowing/ground { Bank, Ground }
import ./gaps { gaps_of }
import ./item { Item }
import ./meaning { is_ground_of, takes_up }
import ./places { Point }
import ./plan { Plan }
import ./raster

// An item, with the patches that it takes up, in the order of their rows. An obstacle has those
// that it blocks, and any other thing just those that it overlaps.
pub data Placed { item: Item, runs: List<Run> }

pub fn place(plan: Plan) -> List<Placed> {
  claim are_placed(plan.items, result)

  plan.items.map(item => Placed {
    item,
    runs: if item.kind.is_obstacle() {
      raster.patches_blocked_by(item.shape)
    } else {
      raster.patches_under(item.shape)
    },
  })
}

pub fn patch_at(point: Point) -> Patch {
  Patch { x: point.x / patch_inches, y: point.y / patch_inches }
}

spec fn Placed.has(self, patch: Patch) -> Bool { @runs.any(run => run.has(patch)) }

// Whether each item is there, in order, with its own patches.
pub spec fn are_placed(items: [Item], things: [Placed]) -> Bool {
  things.size == items.size and every at, thing in things {
    thing.item == items[at]
      and every patch: Patch { thing.has(patch) == takes_up(items[at], patch) }
  }
}

pub fn survey(plan: Plan, things: [Placed]) -> Ground {
  claim if are_placed(plan.items, things) { is_ground_of(plan, result) }
  claim result.gaps == gaps_of(plan)

  rows = plan.depth * patches_per_foot
  obstacles = covered_by(things, rows, item => item.kind.is_obstacle())
  var ground = Ground {
    columns: plan.width * patches_per_foot,
    rows,
    grass: turf(things, rows).without(obstacles),
    obstacles,
    banks: banks(things, rows),
    trailers: trailers(plan),
    gaps: gaps_of(plan),
  }

  ground.grass = ground.grass.within(ground.whole())
  ground
}

pub fn choices_of(plan: Plan, things: [Placed]) -> List<Choice> {
  claim if are_placed(plan.items, things) {
    every patch: Patch {
      every id: Int {
        (chosen_at(result, patch) == id) == meaning.is_chosen(plan, id, patch)
      }
    }
  }

  things
    .filter(thing => thing.item.kind.role is :grass)
    .map(thing => Choice { cut_with: thing.item.cut_with, runs: thing.runs })
}

fn trailers(plan: Plan) -> List<Patch> {
  claim every patch: Patch { result.has(patch) == meaning.has_trailer(plan, patch) }

  plan.items.filter(item => item.kind is :trailer).map(item => patch_at(item.shape.corners[0]))
}

pub fn covered_by(things: [Placed], rows: Size, is_chosen: pure fn(Item) -> Bool) -> Region {
  claim every patch: Patch {
    result.has(patch)
      == (0 <= patch.y < rows
        and any thing in things { is_chosen(thing.item) and thing.has(patch) })
  }

  var covered = Region(rows)
  for thing in things {
    if is_chosen(thing.item) { covered.add_all(thing.runs) }
  }

  covered
}

// Where grass and paving overlap, the one that was drawn later shows.
fn turf(things: [Placed], rows: Size) -> Region {
  claim every patch: Patch {
    result.has(patch) == (0 <= patch.y < rows and shows_grass(things, things.size, patch))
  }

  var grass = Region(rows)
  for thing in things {
    invariant grass.rows.size == rows

    match thing.item.kind.role {
      :grass => grass.add_all(thing.runs)
      :pavement => grass = grass.without(thing.region(rows))
      :bed | :upright | :start => {}
    }
  }

  grass
}

// Whether the patch is grass once the first `count` things have been laid.
spec fn shows_grass(things: [Placed], count: Int, patch: Patch) -> Bool {
  any at in 0..min(count, things.size) {
    things[at].item.kind is :lawn | :bank
      and things[at].has(patch)
      and every later in at + 1..min(count, things.size) {
        not (things[later].item.kind is :paving and things[later].has(patch))
      }
  }
}

fn banks(things: [Placed], rows: Size) -> List<Bank> {
  claim every bank in result {
    every patch: Patch {
      if bank.region.has(patch) {
        any thing in things {
          thing.item.kind is :bank and thing.item.slope == bank.slope and thing.has(patch)
        }
      }
    }
  }

  claim every thing in things {
    every patch: Patch {
      if thing.item.kind is :bank and thing.has(patch) and 0 <= patch.y < rows {
        any bank in result { bank.slope == thing.item.slope and bank.region.has(patch) }
      }
    }
  }

  var found = List<Bank>()
  for thing in things {
    if thing.item.kind is :bank {
      found.push(Bank { slope: thing.item.slope, region: thing.region(rows) })
    }
  }

  found
}

fn Placed.region(self, rows: Size) -> Region {
  claim every patch: Patch { result.has(patch) == (0 <= patch.y < rows and @has(patch)) }

  var covered = Region(rows)
  covered.add_all(@runs)
  covered
}
