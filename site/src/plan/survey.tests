import ./item { Kind }
import ./sketches { box, disc, feet, two_mower_lawn }

fn ground_of(plan: Plan) -> Ground { survey(plan, place(plan)) }

fn grass_square_feet(plan: Plan) -> Int { ground_of(plan).grass.count() / 16 }

test "paving covers earlier grass, and later grass covers paving" {
  var plan = two_mower_lawn()
  plan.add(:paving, box(40, 0, 50, 60))
  expect grass_square_feet(plan) == 2400 - 400
  plan.add(:lawn, box(42, 20, 48, 30))
  expect grass_square_feet(plan) == 2400 - 400 + 60
}

test "a lawn that's drawn over a bed or a bank doesn't remove it" {
  var plan = two_mower_lawn()
  plan.add(:bed, box(40, 20, 50, 30))
  plan.add(:bank, box(60, 20, 70, 30))
  plan.add(:lawn, box(30, 10, 90, 50))
  expect grass_square_feet(plan) == 2300
  expect ground_of(plan).is_too_steep(patch_at(feet(65, 25)), 19)
}

test "grass beyond the site's edge isn't counted" {
  var plan = two_mower_lawn().without([1])
  plan.add(:lawn, disc(0, 0, 6))
  expect ground_of(plan).grass.count() == 4
}

test "each kind of thing takes its grass or leaves it, and stops mowers or lets them by" {
  middle = patch_at(feet(45, 25))
  lines = Kind.all.map(kind => {
    var plan = two_mower_lawn()
    plan.add(kind, box(40, 20, 50, 30))
    ground = ground_of(plan)
    way = if ground.is_passable(middle, 20) { "open" } else { "closed" }
    "{kind.name} {grass_square_feet(plan)} {way} {ground.trailers.size}"
  })

  expect lines == [
    "lawn 2400 open 1", "bank 2400 open 1", "paving 2300 open 1", "bed 2300 closed 1",
    "building 2300 closed 1", "pond 2300 closed 1", "fence 2300 closed 1", "sign 2300 closed 1",
    "tree 2300 closed 1", "post 2300 closed 1", "trailer 2400 open 2",
  ]
}

test "every one of hundreds of things is on the ground" {
  var plan = two_mower_lawn()
  for at in 0..300 {
    (x, y) = (30 + at % 30 * 2, 10 + at / 30 * 2)
    plan.add(:post, box(x, y, x + 1, y + 1))
  }

  expect grass_square_feet(plan) == 2400 - 300
}
