// The map, with only a keyboard.
import test_tabs
import ../plan/sketches { disc, open_lawn }
import ../visits { open_with, saved_plan, text_of }

with test_tabs

test "the keyboard reaches the map, and prices and plants a tree there" {
  tab = open_with(open_lawn())
  tab.press_in("Trailer", "tab")
  expect tab.is_focused("Site plan")
  for key in ["t", "right", "down"] { tab.press(key) }
  expect text_of(tab, "#price b") == "+17 min | +17 min"
  tab.press("space")
  expect saved_plan(tab).items[2].shape == disc(51, 31, 9)
}
