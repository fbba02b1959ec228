// A slow model of the work, which counts it a patch at a time, and small sites to try it on.
import random
import ../grid/region { Patch }
import ../mowing/mower { Mower }
import ../mowing/shares { Shares }
import ../plan/geometry { overlaps }
import ../plan/item { Kind }
import ../plan/places { Point }
import ../plan/plan { Plan }
import ../plan/shape { Shape, rectangle }
import ../plan/sketches { box, disc }
import ./work { Work }

// The generated sites are 20 feet square, which is this many patches.
pub const patches_a_side = 80

pub fn cluttered_site(seed: u32) -> Plan {
  var dice = random.new(seed)
  var plan = Plan { name: "", width: 20, depth: 20 }
  plan.add(:lawn, box(dice.below(6), 0, 20, 20 - dice.below(6)))
  plan.add(:trailer, disc(3, 17, 48))
  for _ in 0..dice.below(9) {
    corner = Point { x: dice.below(241), y: dice.below(241) }
    far = Point { x: min(240, corner.x + dice.below(90)), y: max(0, corner.y - dice.below(90)) }
    var shape = if dice.below(3) == 0 {
      Shape { corners: [corner] }
    } else {
      rectangle(corner, far)
    }

    shape.radius = 1 + dice.below(12)
    plan.add(Kind.all[dice.below(Kind.all.size)], shape)
  }

  for id in 0..dice.below(4) {
    plan.mowers.push(Mower {
      id,
      name: "",
      width: 21 + dice.below(3) * 20,
      speed: if dice.below(2) == 0 { 3.0 } else { 5.0 },
      slope_limit: 19 + dice.below(2),
    })
  }

  plan
}

type Cover = pavement | grass | bed | upright

fn cover_of(plan: Plan, patch: Patch) -> Cover {
  kinds = plan.items.filter(item => overlaps(item.shape, patch)).map(item => item.kind)
  if kinds.any(kind => kind is :building | :pond | :fence | :sign | :tree | :post) {
    return :upright
  }

  if kinds.has(:bed) { return :bed }
  top = kinds.last_where(kind => kind is not :trailer) else return :pavement
  if top is :paving { :pavement } else { :grass }
}

fn neighbors(patch: Patch) -> List<Patch> {
  [(1, 0), (-1, 0), (0, 1), (0, -1)].map(((x, y)) => Patch { x: patch.x + x, y: patch.y + y })
}

fn count_big_pieces(patches: [Patch]) -> Int {
  var left = Set.of(patches), count = 0
  for start in patches {
    var waiting: List<Patch> = [start], size = 0
    while waiting.pop() is some(patch) {
      if not left.has(patch) { continue }
      _ = left.swap_remove(patch)
      size += 1
      waiting.extend(neighbors(patch))
    }

    if size >= 5 * 16 { count += 1 }
  }

  count
}

// The model takes the shares as given, since those are proved. Its lengths are right only for edges
// that run along the patches' sides, and edges.tests has the rest.
pub fn work_by_patches(plan: Plan, shared: Shares) -> Work {
  patches = List.filled_by(patches_a_side * patches_a_side, at => Patch {
    x: at % patches_a_side,
    y: at / patches_a_side,
  })

  covers = Map.of(patches, patch => (patch, cover_of(plan, patch)))
  grass = patches.filter(patch => covers.get(patch) == Cover.grass)
  beside_grass = grass.flat_map(neighbors).filter(patch => covers.get(patch) != Cover.grass)

  // Hand trimming is the owner that's none.
  owned = grass.group_by(patch => shared.by_mower.find_where(share => share.has(patch)))
  widest = owned.keys()
    .filter(owner => count_big_pieces(owned[owner]) > 0)
    .filter_map(owner => owner)
    .min_by(at => (-plan.mowers[at].width, -plan.mowers[at].speed.units, at))
  Work {
    mown_areas: shared.by_mower.map(share => grass.count(patch => share.has(patch))),
    hand_area: grass.count(patch => not shared.by_mower.any(share => share.has(patch))),
    trimmed_length: beside_grass.count(patch => covers.get(patch) == Cover.upright) * 30,
    edged_length: beside_grass.count(patch => covers.get(patch) == Cover.bed) * 30,
    stops: plan.items.count(item => {
      item.kind is not :lawn | :bank | :paving | :trailer
        and beside_grass.any(patch => overlaps(item.shape, patch))
    }),
    scraps: owned.keys()
      .filter(owner => owner is none or owner != widest)
      .sum(owner => count_big_pieces(owned[owner])),
    bed_area: patches.count(patch => covers.get(patch) == Cover.bed),
  }
}
