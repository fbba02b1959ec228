import ../plan/sketches { box, disc, two_mower_lawn, with_things }

fn asks_for(wanted: Str, entry: fn() -> Int fails Refusal) -> Bool {
  _ = entry() catch Refusal(refusal) { return refusal.advice == "Enter {wanted}." }
  false
}

test "a bank's slope and a rate take any keypad's digits, and a mower's figures don't" {
  expect bank_slope("２０") == 20 and rate("２０", slope_limits) == 20
  expect mower_slope_limit("２０") fails Refusal { .. }
  expect mower_width("２０") fails Refusal { .. }
  expect mower_slope_limit(" +20 ") == 20 and mower_width(" +20 ") == 20
}

test "a margin and a thickness take each end of their ranges, and nothing past them" {
  (bed, post) = (box(40, 20, 50, 30), disc(50, 30, 3))
  expect margin("0", bed) == 0 and margin("1", post) == 1 and margin("50 ft", post) == 600
  expect asks_for("from 0 to 600 inches", () => margin("601", bed))
  expect asks_for("from 1 to 600 inches", () => margin("0", post))
  expect thickness("2") == 2 and thickness("50 ft") == 600
  typed = each("0", "1", "599", "602")
  expect asks_for("an even number of inches, from 2 to 600", () => thickness(typed))
}

test "an entry for a thing that has gone, or for two that touch, leaves the plan as it was" {
  plan = with_things(two_mower_lawn(), [(:tree, disc(50, 30, 9)), (:tree, disc(51, 30, 9))])
  expect measure("wide", plan, 9, :across) == plan and measure("wide", plan, 3, :width) == plan
  expect gap("wide", plan, 3, each(4, 9)) == plan
}
