import test_tabs { BrowserTab, css }
import ../plan/places { Point }
import ../plan/shape { Shape, rectangle }
import ../plan/sketches { box, disc, feet, fence, three_mower_lawn }
import ../visits { click_at, drag, enter, open_with, saved_plan, text_of }

with test_tabs

fn shape_of_last(tab: BrowserTab) -> Shape? { saved_plan(tab).items.last()?.shape }

fn with_tree_selected() -> BrowserTab {
  var plan = three_mower_lawn()
  plan.add(:tree, disc(60, 30, 9))
  tab = open_with(plan)
  click_at(tab, 60.0, 30.0)
  tab
}

test "a tree goes to the inch that's typed, however that's written, in one Undo" {
  tab = with_tree_selected()
  expect text_of(tab, ".measures label") == "Across | Down" and tab.value("Down") == "30 ft"
  for entry in ["61 ft 7 in", "739 in", "61.58 ft", "61.58"] {
    enter(tab, "Across", entry)
    expect shape_of_last(tab)?.corners == [Point { x: 739, y: 360 }]
    expect tab.value("Across") == "61 ft 7 in"
    tab.click("Undo")
    expect tab.value("Across") == "60 ft" and tab.is_disabled("Undo")
  }
}

test "a measure that can't be read or is off the site is refused, and leaves nothing to undo" {
  (entry, advice) = each(
    ("abc", "written like 63 in, 5 ft 3 in or 5.25 ft"),
    ("-3", "written like 63 in, 5 ft 3 in or 5.25 ft"),
    ("101", "which fits on the site"),
  )
  tab = with_tree_selected()
  enter(tab, "Across", entry)
  expect tab.is_visible("Across: Enter a length from 0 ft to 100 ft, {advice}.")
  expect tab.value("Across") == "60 ft" and tab.is_disabled("Undo")
}

test "a tree that's been typed into place is still dragged in steps of 6 inches" {
  tab = with_tree_selected()
  enter(tab, "Down", "361 in")
  drag(tab, (60.0, 30.0), (60.0, 32.1))
  expect tab.value("Down") == "32 ft 1 in"
}

test "a bed takes a typed width and depth, and the labor follows" {
  var plan = three_mower_lawn()
  plan.add(:bed, box(50, 20, 70, 40))
  tab = open_with(plan)
  click_at(tab, 60.0, 30.0)
  enter(tab, "Width", "25 ft 6 in")
  enter(tab, "Depth", "10")
  enter(tab, "Width", "51")
  expect tab.is_visible("Width: Enter a length from 1 in to 50 ft, which fits on the site.")
  expect shape_of_last(tab) == rectangle(feet(50, 20), Point { x: 906, y: 360 })
  expect text_of(tab, "#total, tbody tr:is(:nth-child(6), :last-child) > :nth-child(2)")
    == "1 h 30 min | 71 ft | 255 sq ft"
  expect text_of(tab, ".length") == "25 ft 6 in | 10 ft | 25 ft 6 in | 10 ft"
}

test "a fence takes a typed length, and keeps its first end and its direction" {
  var plan = three_mower_lawn()
  plan.add(:fence, fence(feet(40, 15), feet(80, 45)))
  tab = open_with(plan)
  click_at(tab, 60.0, 30.0)
  expect tab.value("Length") == "50 ft"
  enter(tab, "Length", "25")
  enter(tab, "Length", "0")
  expect tab.is_visible("Length: Enter a length from 1 in to 75 ft, which fits on the site.")
  expect shape_of_last(tab) == fence(feet(40, 15), feet(60, 30)) and tab.value("Length") == "25 ft"
}
