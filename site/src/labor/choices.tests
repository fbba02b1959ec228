// Who cuts what, and the labor, once a mower is chosen for a lawn.
import random
import ../grid/region { Patch }
import ../plan/geometry { overlaps }
import ../plan/item { Item }
import ../plan/places { Point }
import ../plan/plan { Plan }
import ../plan/shape { Shape, rectangle }
import ../plan/sketches { box, disc, feet, fence, three_mower_lawn }
import ../plan/starters
import ./costs { costs_of }
import ./estimate { estimate }
import ./tally { cluttered_site, patches_a_side, work_by_patches }
import ./work { Work }

// These are the ids of a blank site's mowers.
const zero_turn = 1
const walk_behind = 2
const push_mower = 3

// The square feet of each mower and then of hand trimming, the trips, and the season's minutes.
fn figures(plan: Plan) -> Text {
  found = estimate(plan)
  areas = (found.work.mown_areas + [found.work.hand_area]).map(patches => "{patches / 16}")
  "{areas.join(" ")}, {found.work.scraps}, {found.labor.total()}"
}

test "the chosen mower has the lawn, and it's no trip" {
  (cut_with, expected) = each(
    (none, "2400 0 0 0, 0, 28"),
    (some(walk_behind), "0 2400 0 0, 0, 97"),
    (some(push_mower), "0 0 2400 0, 0, 233"),
    (some(zero_turn), "2400 0 0 0, 0, 28"),
  )
  var plan = three_mower_lawn()
  plan.items[0].cut_with = cut_with
  expect figures(plan) == expected
}

test "the lawn on top decides, even if it says Widest" {
  var plan = three_mower_lawn()
  plan.add(:lawn, box(40, 20, 60, 40))
  plan.items[2].cut_with = push_mower
  expect figures(plan) == "2000 0 400 0, 1, 91"
  plan.items[0].cut_with = walk_behind
  expect figures(plan) == "0 2000 400 0, 1, 148"
  plan.items[2].cut_with = none
  expect figures(plan) == "400 2000 0 0, 1, 114"
  plan.items.reverse()
  expect figures(plan) == "0 2400 0 0, 0, 97"
}

test "a wider mower still drives across a lawn that's chosen for another" {
  var plan = three_mower_lawn()
  plan.add(:lawn, box(20, 0, 28, 60))
  plan.items[2].cut_with = walk_behind
  expect figures(plan) == "2400 480 0 0, 1, 75"
}

test "a bank that's too steep for the chosen mower goes to the widest that can climb it" {
  (slope, expected) = each((15, "2400 0 0 0"), (16, "2000 400 0 0"), (26, "2000 0 0 400"))
  var plan = three_mower_lawn()
  plan.add(:bank, box(70, 10, 80, 50))
  plan.items[2].slope = slope
  plan.items[2].cut_with = zero_turn
  expect figures(plan).starts_with("{expected},")
}

test "a bank under a later lawn keeps its slope, and loses its say" {
  var plan = three_mower_lawn()
  plan.add(:bank, box(70, 10, 80, 50))
  plan.items[2].cut_with = push_mower
  expect figures(plan).starts_with("2000 0 400 0,")
  plan.items.reverse()
  expect figures(plan).starts_with("2000 400 0 0,")
}

// The gate is 54 inches wide.
test "a lawn behind a gate that's too narrow for the chosen mower goes to the widest that fits" {
  var plan = three_mower_lawn()
  plan.add(:fence, fence(feet(25, 0), feet(25, 28)))
  plan.add(:fence, fence(feet(25, 33), feet(25, 60)))
  plan.items[0].cut_with = zero_turn
  expect figures(plan).starts_with("0 2400 0 0,")
}

test "a wider mower takes a bank that's too steep for the narrower one that was chosen" {
  var plan = three_mower_lawn()
  plan.mowers[2].slope_limit = 10
  plan.add(:bank, box(70, 10, 80, 50))
  plan.items[2].slope = 12
  plan.items[2].cut_with = push_mower
  expect figures(plan) == "2400 0 0 0, 0, 28"
}

// At 34 ft 6 in, the 60-inch deck covers four patches between the trees that the 48 just misses.
test "a speck that a wider mower takes from a chosen lawn adds no trip" {
  var plan = three_mower_lawn()
  plan.mowers[0].width = 60
  plan.mowers[1].width = 48
  plan.items[0].cut_with = walk_behind
  plan.add(:tree, disc(60, 30, 9))
  before = estimate(plan).labor
  plan.add(:tree, Shape { corners: [Point { x: 720, y: each(408, 414, 420) }], radius: 9 })
  found = estimate(plan)
  expect found.labor.change_from(before).total == 16
  expect found.work.scraps == 0 and found.labor.total() == 106
  expect costs_of(plan).map(cost => cost.total) == [16, 16]
}

test "a mower is the widest at work once it has a piece of 5 square feet" {
  (right, expected) = each((264, "4 2400 0 0, 0, 97"), (270, "5 2400 0 0, 1, 125"))
  var plan = three_mower_lawn()
  plan.items[0].cut_with = walk_behind
  plan.add(:lawn, rectangle(feet(20, 0), Point { x: right, y: 24 }))
  expect figures(plan) == expected
}

test "the sample has 6 trips, and takes 21 h 37 min" {
  expect figures(starters.sample()).ends_with(", 6, 1297")
}

// A cluttered site with more lawns and banks, most of which have a mower chosen.
fn site_with_choices(seed: u32) -> Plan {
  var plan = cluttered_site(seed), dice = random.new(seed +% 1)
  for _ in 0..dice.below(4) {
    (x, y) = (dice.below(200), dice.below(200))
    far = Point { x: min(240, x + 1 + dice.below(150)), y: min(240, y + 1 + dice.below(150)) }
    plan.add(if dice.below(2) == 0 { :lawn } else { :bank }, rectangle(Point { x, y }, far))
  }

  dice.shuffle(edit plan.items)
  for edit item in plan.items {
    item.cut_with = plan.mowers.get(dice.below(plan.mowers.size + 1))?.id
  }

  plan
}

// The model finds where each mower can cut by making it the only one, with nothing chosen.
test "each patch goes to its top lawn's mower if that can cut it, and else as if none were chosen" (
  seed: u32,
) {
  set_time_limit(120s)
  plan = site_with_choices(seed)
  plain = Plan { ..plan, items: plan.items.map(item => Item { ..item, cut_with: none }) }
  alone = plan.mowers.map(mower => estimate(Plan { ..plain, mowers: [mower] }).shares.by_mower[0])
  (found, by_width) = (estimate(plan), estimate(plain).shares)
  expect found.shares.by_hand == by_width.by_hand
  for spot in 0..patches_a_side * patches_a_side {
    patch = Patch { x: spot % patches_a_side, y: spot / patches_a_side }
    top = plan.items.last_where(item => item.kind is :lawn | :bank and overlaps(item.shape, patch))
    chosen = plan.mowers.find_where(mower => top?.cut_with == mower.id)
    for at, share in found.shares.by_mower {
      if chosen is some(first) and alone[first].has(patch) {
        expect share.has(patch) == (at == first)
      } else {
        expect share.has(patch) == by_width.by_mower[at].has(patch)
      }
    }
  }

  Work { trimmed_length, edged_length, .. } = found.work
  expect found.work == Work { ..work_by_patches(plan, found.shares), trimmed_length, edged_length }
}
