// The plans that someone can start from.
import ../mowing/ground { Degrees }
import ../mowing/mower { Mower }
import ./item { Item, Kind }
import ./places { Inches, Point }
import ./plan { Plan }
import ./shape { Shape }

const usual_mowers: List<Mower> = [
  Mower { id: 1, name: "Zero-turn", width: 72, speed: 6.0, slope_limit: 15 },
  Mower { id: 2, name: "Walk-behind", width: 36, speed: 3.5, slope_limit: 20 },
  Mower { id: 3, name: "Push mower", width: 21, speed: 2.5, slope_limit: 25 },
]

pub fn blank() -> Plan {
  var plan = Plan { name: "New site", width: 150, depth: 100, mowers: usual_mowers }
  draw(edit plan, :trailer, "Trailer", [(12, 88)])
  plan
}

// A site that has each of the usual ways to keep a big mower out.
pub fn sample() -> Plan {
  var plan = Plan {
    name: "Alder Court Business Park",
    width: 190,
    depth: 140,
    mowers: usual_mowers,
  }

  draw_ground(edit plan)
  draw_buildings(edit plan)
  draw_planting(edit plan)
  draw(edit plan, :trailer, "Trailer", [(22, 122)])
  plan
}

fn draw_ground(edit plan: Plan) {
  draw(edit plan, :lawn, "Main lawn", [
    (0, 0), (190, 0), (190, 132), (112, 132), (104, 124), (104, 104), (96, 96), (0, 96),
  ])
  draw(edit plan, :lawn, "Parking island", [(48, 118), (82, 118)], radius: 54)
  draw(edit plan, :bank, "Pond bank", [(148, 38), (160, 34), (158, 52)], radius: 216, slope: 18)
  draw(edit plan, :bank, "Roadside berm", [(150, 122), (178, 122)], radius: 54, slope: 24)
  draw(edit plan, :bank, "Steep cutting", [(166, 0), (190, 0), (190, 16)], slope: 34)
  draw(edit plan, :paving, "Front walk", [(72, 58), (80, 58), (80, 96), (72, 96)])
}

fn draw_buildings(edit plan: Plan) {
  draw(edit plan, :building, "Offices", [
    (40, 18), (112, 18), (112, 46), (92, 46), (92, 58), (40, 58),
  ])
  draw(edit plan, :pond, "Pond", [(148, 38), (160, 34), (158, 52)], radius: 120)
  draw(edit plan, :fence, "North fence", [(12, 22), (40, 22)])
  draw(edit plan, :fence, "West fence", [(12, 22), (12, 54)])
  draw(edit plan, :fence, "South fence", [(12, 54), (24, 54)])
  draw(edit plan, :fence, "Gate fence", [(28, 54), (40, 54)])
  draw(edit plan, :sign, "Entrance sign", [(113, 120), (119, 126)])
  for x in [68, 84] { plan.add(:post, shape_of([(x, 90)], 3)) }
}

fn draw_planting(edit plan: Plan) {
  draw(edit plan, :bed, "Front bed", [(44, 58), (72, 58), (72, 64), (48, 64)])
  grove = [(136, 88), (142, 85), (148, 88), (150, 94), (145, 99), (138, 99), (133, 94), (142, 93)]
  screen = [(5, 66), (5, 73), (5, 80), (5, 87)]
  singles = [(36, 80), (56, 82), (104, 70), (174, 88), (56, 118), (74, 118)]
  for spot in grove[..] + screen + singles { plan.add(:tree, shape_of([spot], 9)) }
}

fn draw(
  edit plan: Plan,
  kind: Kind,
  name: Str,
  feet: [(Int, Int)],
  radius: Inches? = none,
  slope: Degrees = 0,
) {
  shape = shape_of(feet, radius else kind.usual_radius)
  plan.items.push(Item { id: plan.items.size + 1, kind, name, shape, slope })
}

fn shape_of(feet: [(Int, Int)], radius: Inches) -> Shape {
  Shape { corners: feet.map(((x, y)) => Point { x: x * 12, y: y * 12 }), radius }
}
