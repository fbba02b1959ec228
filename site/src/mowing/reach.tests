import ./yards { machine, yard }

fn cut_count(ground: Ground, mower: Mower) -> Int {
  reach(ground, mower).within(ground.grass).count()
}

test "a mower goes through a gate of its own width, and not through one that's an inch less" {
  // The gate is 15 inches wide.
  ground = yard([
    "______######......",
    "____________......",
    "____________......",
    "___T________......",
    "____________......",
    "____________......",
    "______######......",
  ])
  expect cut_count(ground, machine(15)) == 42
  expect cut_count(ground, machine(16)) == 0
}

test "a bank that's too steep also cuts off the level lawn behind it" {
  ground = yard([
    "____....//........",
    "____....//........",
    "__T_....//........",
    "____....//........",
  ])
  expect cut_count(ground, machine(12, slope_limit: 19)) == 16
  expect cut_count(ground, machine(12, slope_limit: 20)) == 56
}

test "a mower that has no room at the trailer cuts nothing" {
  ground = yard([
    "____..............",
    "____..............",
    "__T_..............",
    "____..............",
    "____..............",
    "____..............",
  ])
  expect cut_count(ground, machine(15)) == 84
  expect cut_count(ground, machine(18)) == 0
  expect cut_count(Ground { ..ground, trailers: [] }, machine(15)) == 0
}
