// Dragging a thing that's selected, by a finger and by a mouse.
import test_tabs { BrowserTab, css }
import ../plan/plan { Plan }
import ../plan/shape { Point }
import ../plan/sketches { feet, three_mower_lawn }
import ../plan/starters
import ../visits { click_at, drag, open_on_phone, open_with, saved_plan, swipe, tap_at, text_of }

with test_tabs

fn corners_of(tab: BrowserTab, name: Str) -> List<Point>? {
  saved_plan(tab).items.first_where(item => item.name == name)?.shape.corners
}

fn with_sign_moved_twice(plan: Plan) -> BrowserTab {
  tab = open_with(plan)
  tab.resize(1400, 900)
  tab.click("Sign")
  click_at(tab, 60.0, 30.0)
  tab.click("Select")
  drag(tab, (60.0, 30.0), (70.0, 30.0))
  drag(tab, (70.0, 30.0), (50.0, 42.0))
  tab
}

test "a finger moves a selected sign by its middle" {
  tab = open_on_phone(three_mower_lawn())
  tab.tap("Sign")
  tap_at(tab, 60.0, 30.0)
  tab.tap("Select")
  swipe(tab, (60.0, 30.0), (70.0, 30.0))
  swipe(tab, (70.0, 30.0), (50.0, 42.0))
  expect corners_of(tab, "Sign 1") == [feet(47, 42), feet(53, 42)].list()
  expect text_of(tab, "#total") == "50 min"
}

test "a mouse moves a selected sign by its middle, on a site of 300 by 200 feet" {
  tab = with_sign_moved_twice(Plan { ..three_mower_lawn(), width: 300, depth: 200 })
  expect corners_of(tab, "Sign 1") == [feet(47, 42), feet(53, 42)].list()
  expect text_of(tab, "#total") == "50 min"
}

test "a sign's end still stretches it" {
  tab = with_sign_moved_twice(three_mower_lawn())
  drag(tab, (53.0, 42.0), (57.0, 42.0))
  expect corners_of(tab, "Sign 1") == [feet(47, 42), feet(57, 42)].list()
  expect text_of(tab, "#total") == "55 min"
}

test "a finger moves the sample's Front bed and its sign whole" {
  tab = open_on_phone(starters.sample())
  tap_at(tab, 59.0, 61.0)
  swipe(tab, (59.0, 61.0), (59.0, 71.0))
  expect corners_of(tab, "Front bed")
    == [feet(44, 68), feet(72, 68), feet(72, 74), feet(48, 74)].list()
  expect text_of(tab, "#total") == "22 h 03 min"
  tab.tap("Undo")
  tap_at(tab, 116.0, 123.0)
  swipe(tab, (116.0, 123.0), (126.0, 113.0))
  expect corners_of(tab, "Entrance sign") == [feet(123, 110), feet(129, 116)].list()
}

test "a finger still takes the Front bed's corner" {
  tab = open_on_phone(starters.sample())
  tap_at(tab, 59.0, 61.0)
  swipe(tab, (71.0, 64.0), (72.0, 70.0))
  expect corners_of(tab, "Front bed")
    == [feet(44, 58), feet(72, 58), feet(72, 70), feet(48, 64)].list()
}
