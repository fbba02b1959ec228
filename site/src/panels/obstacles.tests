import test_tabs { css, wait }
import ../plan/item { Kind }
import ../plan/sketches { box, disc, two_mower_lawn }
import ../visits { open_with, text_of }

// The figures are worked out in map/pointing.tests.
test "obstacles are listed with the dearest first, and the list follows the plan" with test_tabs {
  var plan = two_mower_lawn()
  plan.add(:tree, disc(40, 40, 9))
  plan.add(:bed, box(50, 20, 70, 30))
  tab = open_with(plan)
  tab.click("Costs")
  wait(1s)
  expect text_of(tab, "tr:has(.link) > *")
    == "Bed 1 | +35 min | +51 min | Tree 1 | +17 min | +17 min"
  tab.click("Bed 1")
  tab.click("Delete")
  wait(1s)
  expect text_of(tab, "tr:has(.link) > *") == "Tree 1 | +17 min | +17 min"
}

test "every kind of obstacle is listed, and no other thing is" with test_tabs {
  var plan = two_mower_lawn()
  for at, kind in Kind.all { plan.add(kind, box(32 + at * 5, 20, 33 + at * 5, 21 + at)) }

  tab = open_with(plan)
  tab.click("Costs")
  wait(1s)
  expect tab.texts(css(".link")).sorted()
    == ["Bed 1", "Building 1", "Fence 1", "Pond 1", "Post 1", "Sign 1", "Tree 1"]
}

// The post shuts the rider out of a 6-foot way between two buildings. The push mower then takes 203
// minutes where the rider took 41.
test "a post that shuts out the rider ranks by all that it adds" with test_tabs {
  var plan = two_mower_lawn()
  plan.add(:tree, disc(40, 40, 9))
  plan.add(:building, box(20, 0, 22, 27))
  plan.add(:building, box(20, 33, 22, 60))
  plan.add(:post, disc(21, 30, 3))
  tab = open_with(plan)
  tab.click("Costs")
  wait(1s)
  rows = tab.texts(css("tr:has(.link) > *")).chunks(3).map(cells => cells.join(", "))
  expect rows == [
    "Building 1, 0 min, +2 h 42 min",
    "Building 2, 0 min, +2 h 42 min",
    "Post 1, 0 min, +2 h 42 min",
    "Tree 1, +17 min, +16 min",
  ]
}
