import test_tabs { css }
import ../plan/plan { Plan }
import ../plan/sketches { box, disc, feet, three_mower_lawn, two_mower_lawn, with_things }
import ../visits { begin_drag, click_at, enter, open_with, point_at, saved_plan, text_of, touch_at }

with test_tabs

// A tree takes 14 minutes of stops, and 3 to trim the 4.7 feet round it. The lawn alone takes 41.
const one_tree = with_things(two_mower_lawn(), [(:tree, disc(50, 30, 9))])

test "a new tree's cost is shown before it's planted" {
  tab = open_with(two_mower_lawn())
  tab.click("Tree")
  point_at(tab, 20.0, 10.0)
  expect text_of(tab, "#price") == "A tree here: 0 min of hand trimming a season, 0 min in all"
  point_at(tab, 50.0, 30.0)
  expect text_of(tab, "#price") == "A tree here: +17 min of hand trimming a season, +17 min in all"
  tab.hover("Tree")
  expect text_of(tab, "#total") == "41 min" and saved_plan(tab) == two_mower_lawn()
  click_at(tab, 50.0, 30.0)
  expect text_of(tab, "#total") == "58 min" and saved_plan(tab) == one_tree
}

test "the labor follows a tree while it's dragged, and the move is kept" {
  tab = open_with(one_tree)
  begin_drag(tab, (50.0, 30.0), (20.0, 10.0))
  expect text_of(tab, "#price b, #total") == "−17 min | −17 min | 41 min"
  expect saved_plan(tab) == one_tree
  tab.pointer_up()
  tab.reload()
  expect tab.attribute(css(".tree .body"), "d") == "M240 120Z"
}

test "a bed shows its sides and its cost while it's drawn" {
  tab = open_with(two_mower_lawn())
  tab.click("Bed")
  begin_drag(tab, (50.0, 20.0), (70.0, 30.0))
  expect text_of(tab, ".length") == "20 ft | 10 ft | 20 ft | 10 ft"

  // Edging takes 21 minutes and stops 14. Weeding takes 20, and there are 4 fewer of mowing.
  expect text_of(tab, "#price b") == "+35 min | +51 min"
  tab.pointer_up()
  expect saved_plan(tab).items[2].shape == box(50, 20, 70, 30)
}

test "an outline can be canceled, finished, or left for another tool" {
  tab = open_with(two_mower_lawn())
  tab.click("Bank")
  click_at(tab, 35.0, 15.0)
  tab.click("Cancel")
  click_at(tab, 35.0, 25.0)
  tab.click("Pond")
  click_at(tab, 40.0, 20.0)
  click_at(tab, 60.0, 20.0)
  expect tab.is_disabled("Finish")
  click_at(tab, 60.0, 40.0)
  tab.click("Finish")
  expect saved_plan(tab).items[2..].map(item => item.shape.corners)
    == [[feet(40, 20), feet(60, 20), feet(60, 40)]]
}

test "a building that's outlined as a wall across the site stops the mowers, and opens again" {
  tab = open_with(three_mower_lawn())
  tab.click("Building")
  for (x, y) in [(25.0, 0.0), (25.0, 60.0), (25.0, 30.0), (28.0, 30.0), (25.0, 30.0)] {
    click_at(tab, x, y)
  }

  tab.click("Finish")
  expect text_of(tab, "#total") == "19 h 08 min"
  tab.reload()
  expect text_of(tab, "#total") == "19 h 08 min"
}

test "an outline can't be finished off a site that has shrunk, in this tab or another" {
  tab = open_with(two_mower_lawn())
  tab.click("Pond")
  for (x, y) in [(80.0, 20.0), (98.0, 20.0), (98.0, 40.0)] { click_at(tab, x, y) }
  expect not tab.is_disabled("Finish")
  shrinker = if each(true, false) { tab } else { test_tabs.open_tab("/") }
  shrinker.click("Settings")
  enter(shrinker, "Across (ft)", "90")
  expect test_tabs.becomes_true(5s, () => tab.is_disabled("Finish"))
  click_at(tab, 80.0, 20.0)
  tab.reload()
  expect saved_plan(tab) == Plan { ..two_mower_lawn(), width: 90 }
}

test "a finger's drag comes to nothing if it's canceled, or turns into a pinch" {
  tab = open_with(one_tree)
  map = css("#map")
  touch_at(tab, 50.0, 30.0)
  tab.finger_move(map, 240.0, 120.0)
  expect text_of(tab, "#total") == "41 min"
  if each(true, false) {
    tab.cancel_touch()
  } else {
    tab.finger_down(map, 800.0, 360.0, finger: 2)
    tab.finger_move(map, 900.0, 400.0, finger: 2)
    tab.finger_up(finger: 2)
    tab.finger_up()
  }

  expect text_of(tab, "#total") == "58 min" and saved_plan(tab) == one_tree
}

test "planting a row of trees on the sample site" {
  tab = test_tabs.open_tab("/")
  tab.click("Tree")
  for at in 0..8 { click_at(tab, 120.0 + F64(at) * 6.0, 78.0) }
  expect tab.count(css(".thing.tree")) == 18 + 8
}
