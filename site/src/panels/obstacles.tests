import test_tabs { wait }
import ../plan/sketches { box, disc, open_lawn }
import ../visits { open_with, text_of }

// The figures are worked out in map/pointing.tests.
test "obstacles are listed with the dearest first, and the list follows the plan" with test_tabs {
  var plan = open_lawn()
  plan.add(:tree, disc(40, 40, 9))
  plan.add(:bed, box(50, 20, 70, 30))
  tab = open_with(plan)
  tab.click("Costs")
  wait(1s)
  expect text_of(tab, "tr:has(.link) > *")
    == "Bed 1 | +35 min | +51 min | Tree 1 | +17 min | +17 min"
  tab.click("Bed 1")
  tab.click("Delete")
  wait(1s)
  expect text_of(tab, "tr:has(.link) > *") == "Tree 1 | +17 min | +17 min"
}
