// Dragging a thing that's selected, by a finger and by a mouse.
import test_tabs { BrowserTab, css }
import ../plan/places { Point }
import ../plan/plan { Plan }
import ../plan/sketches { box, disc, feet, three_mower_lawn, with_things }
import ../plan/starters
import ../visits {
  added_shapes, click_at, drag, open_on_phone, open_with, saved_plan, shift_click_at, swipe, tap_at,
  text_of,
}

with test_tabs

fn corners_of(tab: BrowserTab, name: Str) -> List<Point>? {
  saved_plan(tab).items.first_where(item => item.name == name)?.shape.corners
}

fn with_sign_moved_twice(plan: Plan) -> BrowserTab {
  tab = open_with(plan)
  tab.resize(1400, 900)
  tab.click("Sign")
  click_at(tab, 60.0, 30.0)
  tab.click("Select")
  drag(tab, (60.0, 30.0), (70.0, 30.0))
  drag(tab, (70.0, 30.0), (50.0, 42.0))
  tab
}

test "a finger moves a selected sign by its middle" {
  tab = open_on_phone(three_mower_lawn())
  tab.tap("Sign")
  tap_at(tab, 60.0, 30.0)
  tab.tap("Select")
  swipe(tab, (60.0, 30.0), (70.0, 30.0))
  swipe(tab, (70.0, 30.0), (50.0, 42.0))
  expect corners_of(tab, "Sign 1") == [feet(47, 42), feet(53, 42)].list()
  expect text_of(tab, "#total") == "50 min"
}

test "a mouse moves a selected sign by its middle, on a site of 300 by 200 feet" {
  tab = with_sign_moved_twice(Plan { ..three_mower_lawn(), width: 300, depth: 200 })
  expect corners_of(tab, "Sign 1") == [feet(47, 42), feet(53, 42)].list()
  expect text_of(tab, "#total") == "50 min"
}

test "a sign's end still stretches it" {
  tab = with_sign_moved_twice(three_mower_lawn())
  drag(tab, (53.0, 42.0), (57.0, 42.0))
  expect corners_of(tab, "Sign 1") == [feet(47, 42), feet(57, 42)].list()
  expect text_of(tab, "#total") == "55 min"
}

test "a finger moves the sample's Front bed and its sign whole" {
  tab = open_on_phone(starters.sample())
  tap_at(tab, 59.0, 61.0)
  swipe(tab, (59.0, 61.0), (59.0, 71.0))
  expect corners_of(tab, "Front bed")
    == [feet(44, 68), feet(72, 68), feet(72, 74), feet(48, 74)].list()
  expect text_of(tab, "#total") == "22 h 03 min"
  tab.tap("Undo")
  tap_at(tab, 116.0, 123.0)
  swipe(tab, (116.0, 123.0), (126.0, 113.0))
  expect corners_of(tab, "Entrance sign") == [feet(123, 110), feet(129, 116)].list()
}

test "a finger still takes the Front bed's corner" {
  tab = open_on_phone(starters.sample())
  tap_at(tab, 59.0, 61.0)
  swipe(tab, (71.0, 64.0), (72.0, 70.0))
  expect corners_of(tab, "Front bed")
    == [feet(44, 58), feet(72, 58), feet(72, 70), feet(48, 64)].list()
}

test "a drag from a selected lawn's middle takes the selected tree too, and a click there doesn't" {
  tab = open_with(with_things(three_mower_lawn(), [(:tree, disc(40, 20, 9))]))
  click_at(tab, 80.0, 45.0)
  shift_click_at(tab, 40.0, 20.0)
  drag(tab, (60.0, 30.0), (65.0, 35.0))
  expect corners_of(tab, "Lawn 1") == box(35, 15, 95, 55).corners
  expect added_shapes(tab) == [disc(45, 25, 9)] and text_of(tab, "#total") == "45 min"
  click_at(tab, 65.0, 35.0)
  expect text_of(tab, ".inspector h2") == "Lawn 1"
}
