// Undo, and how it meets a gesture that's under way.
import test_tabs { css }
import ../plan/shape { Shape }
import ../plan/sketches { disc, feet, two_mower_lawn }
import ../visits { added_shapes, begin_drag, click_at, drag, open_with, point_at, saved_plan }

with test_tabs

test "Delete removes all that's selected, and Undo skips a drag that went nowhere" {
  var plan = two_mower_lawn()
  for x in [40, 50] { plan.add(:tree, disc(x, 30, 9)) }
  tab = open_with(plan)
  begin_drag(tab, (40.0, 30.0), (45.0, 35.0))
  point_at(tab, 40.0, 30.0)
  tab.pointer_up()
  expect tab.is_disabled("Undo")
  drag(tab, (35.0, 25.0), (55.0, 35.0))
  tab.press("delete")
  expect saved_plan(tab) == two_mower_lawn()
}

test "Undo in the middle of a drag ends the drag" {
  tab = open_with(two_mower_lawn())
  click_at(tab, 10.0, 30.0)
  tab.press("right")
  begin_drag(tab, (10.0, 30.0), (20.0, 10.0))
  tab.press("ctrl+z")
  tab.pointer_up()
  expect saved_plan(tab) == two_mower_lawn()
}

test "Undo in the middle of an outline takes back its last corner, and nothing else" {
  tab = open_with(two_mower_lawn())
  tab.press("t")
  click_at(tab, 50.0, 45.0)
  tab.press("b")
  for (x, y) in [(40.0, 20.0), (60.0, 20.0), (60.0, 40.0), (90.0, 5.0)] { click_at(tab, x, y) }
  for key in ["ctrl+z", "enter"] { tab.press(key) }
  expect added_shapes(tab)
    == [disc(50, 45, 9), Shape { corners: [feet(40, 20), feet(60, 20), feet(60, 40)] }]
}

test "each Undo takes back just the latest click, and Redo costs an outline nothing" {
  tab = open_with(two_mower_lawn())
  tab.focus("Site plan")
  var states = List<(Plan, Int)>()
  for tool in each(["b", "b", "b"], ["t", "t", "b", "b", "b", "b"]) {
    if not tab.is_visible("Finish") { tab.press(tool) }
    states.push((saved_plan(tab), tab.count(css(".dot"))))
    for key in ["right", "down", "space", "ctrl+shift+z"] { tab.press(key) }
    expect (saved_plan(tab), tab.count(css(".dot"))) != states.last()
  }

  for state in reverse states {
    tab.click("Undo")
    expect (saved_plan(tab), tab.count(css(".dot"))) == state
  }

  expect tab.is_disabled("Undo")
}
