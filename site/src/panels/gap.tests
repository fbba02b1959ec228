import test_tabs { BrowserTab, css }
import ../plan/places { Point }
import ../plan/plan { Plan }
import ../plan/sketches { disc, feet, fence, outline_in_inches, three_mower_lawn, with_things }
import ../plan/starters
import ../visits {
  begin_drag, click_at, drag, enter, open_with, saved_plan, shift_click_at, tap_at, text_of,
}

with test_tabs

const one_tree = with_things(three_mower_lawn(), [(:tree, disc(50, 30, 9))])
const two_trees = with_things(one_tree, [(:tree, disc(56, 38, 9))])

fn with_two_selected(plan: Plan, first: (F64, F64), second: (F64, F64)) -> BrowserTab {
  tab = open_with(plan)
  click_at(tab, first.0, first.1)
  shift_click_at(tab, second.0, second.1)
  tab
}

test "the sample's gate is drawn and measured, and each mower is judged by it" {
  tab = with_two_selected(starters.sample(), (18.0, 54.0), (34.0, 54.0))
  expect text_of(tab, "#gap") == "The gap between South fence and Gate fence is 42 inches."
  expect tab.texts(css("#fits li"))
    == ["Zero-turn (72 in): too wide", "Walk-behind (36 in): tight", "Push mower (21 in): clears"]
  expect tab.is_visible("A tight mower has under 13 inches to spare, and the map may keep it out.")
  expect tab.attribute(css(".tape path:first-child"), "d") == "M291.0 648.0L333.0 648.0"
  expect text_of(tab, ".tape text") == "42 in"
}

test "the line follows a thing's pair while they're dragged" {
  tab = with_two_selected(two_trees, (50.0, 30.0), (56.0, 38.0))
  begin_drag(tab, (50.0, 30.0), (60.0, 30.0))
  expect tab.attribute(css(".tape path:first-child"), "d") == "M725.4 367.2L786.6 448.8"
}

test "trees that touch have no gap" {
  tab = open_with(with_things(one_tree, [(:tree, disc(51, 30, 9))]))
  drag(tab, (45.0, 25.0), (55.0, 35.0))
  expect text_of(tab, "#gap") == "Tree 1 and Tree 2 touch."
  expect tab.count(css(".tape, #fits, .inspector input")) == 0
}

test "a trailer or a lawn has no gap to a tree" {
  tab = with_two_selected(two_trees, (50.0, 30.0), each((10.0, 30.0), (80.0, 20.0)))
  expect text_of(tab, ".inspector h2") == "2 things" and tab.count(css("#gap, .tape")) == 0
}

test "a typed gate moves just the end of the fence that was selected second" {
  var plan = starters.sample()
  tab = with_two_selected(plan, (18.0, 54.0), (34.0, 54.0))
  expect text_of(tab, "#mover") == "Typing a gap moves the near end of Gate fence."
  enter(tab, "Gap (in)", "71")
  expect text_of(tab, "#total, #gap b, #fits li:first-child b")
    == "21 h 34 min | 71 inches | too wide"
  enter(tab, "Gap (in)", "6 ft")
  expect text_of(tab, "#total, #gap b, #fits li:first-child b") == "20 h 41 min | 72 inches | tight"
  plan.items[11].shape = fence(Point { x: 366, y: 648 }, feet(40, 54))
  expect saved_plan(tab) == plan and tab.value("Gap (in)") == "72"
  for _ in 0..2 { tab.click("Undo") }
  expect saved_plan(tab) == starters.sample() and tab.is_disabled("Undo")
}

test "the map keeps a tight mower out of one gate, and lets it through the next" {
  var plan = three_mower_lawn()
  plan.mowers[0].width = 61
  plan.add(:fence, fence(feet(25, 0), feet(25, 20)))
  plan.add(:fence, fence(Point { x: 300, y: 306 }, feet(25, 60)))
  tab = with_two_selected(plan, (25.0, 10.0), (25.0, 40.0))
  figures = "#total, #gap b, #fits li:first-child b, tbody tr:first-child > :nth-child(2)"
  expect text_of(tab, figures) == "1 h 37 min | 60 inches | too wide | 0 sq ft"
  enter(tab, "Gap (in)", "62")
  expect text_of(tab, figures) == "1 h 37 min | 62 inches | tight | 0 sq ft"
  enter(tab, "Gap (in)", "63")
  expect text_of(tab, figures) == "33 min | 63 inches | tight | 2,400 sq ft"
}

test "a tree moves along the line until the gap reads as typed" {
  tab = with_two_selected(two_trees, (50.0, 30.0), (56.0, 38.0))
  expect text_of(tab, "#gap b, #mover") == "102 inches | Typing a gap moves Tree 2."
  enter(tab, "Gap (in)", "60")
  trees = saved_plan(tab).items[2..].map(item => item.shape.corners[0])
  expect text_of(tab, "#gap b") == "60 inches" and trees == [feet(50, 30), Point { x: 647, y: 423 }]
}

// The tree's center meets the bottom of the site 450 inches from the other's.
test "a gap that can't be read or met is refused, with what to enter" {
  (entry, advice) = each(
    ("60 ft", "which is as far as Tree 2 can go on the site"),
    ("0", "which is as far as Tree 2 can go on the site"),
    ("wide", "written like 63, 5 ft 3 in or 5.25 ft"),
  )
  tab = with_two_selected(two_trees, (50.0, 30.0), (56.0, 38.0))
  enter(tab, "Gap (in)", entry)
  expect text_of(tab, ".toast").starts_with("Gap: Enter from 1 to 433 inches, {advice}.")
  expect tab.value("Gap (in)") == "102" and tab.is_disabled("Undo")
}

test "a gap is refused if the second thing has no room to move at all" {
  first = outline_in_inches([(1182, 357)], radius: 9)
  plan = with_things(three_mower_lawn(), [(:tree, first), (:tree, disc(100, 30, 9))])
  tab = with_two_selected(plan, (98.5, 29.75), (100.0, 30.0))
  expect text_of(tab, "#gap b") == "0 inches"
  enter(tab, "Gap (in)", "12")
  expect tab.is_visible("Gap: Tree 2 has no room to move.") and saved_plan(tab) == plan
}

test "the one that moves is the second that was clicked, or the later drawn if both were boxed" {
  tab = with_two_selected(two_trees, (56.0, 38.0), (50.0, 30.0))
  expect text_of(tab, "#mover") == "Typing a gap moves Tree 1."
  enter(tab, "Gap (in)", "42")
  expect saved_plan(tab).items[2..].map(item => item.shape) == [disc(53, 34, 9), disc(56, 38, 9)]
  drag(tab, (65.0, 45.0), (45.0, 25.0))
  expect text_of(tab, "#mover") == "Typing a gap moves Tree 2."
}

test "a finger selects two fences in order, and the gap fits a phone" {
  tab = open_with(starters.sample())
  tab.resize(390, 800)
  tap_at(tab, 20.0, 54.0)
  tab.tap("Select more")
  tap_at(tab, 34.0, 54.0)
  expect text_of(tab, "#gap b, #mover")
    == "42 inches | Typing a gap moves the near end of Gate fence."
  expect not tab.overflows_horizontally(css("html"))
  tab.tap("Select more")
  tap_at(tab, 34.0, 54.0)
  expect text_of(tab, ".inspector h2") == "Gate fence"
}

test "the keys select two trees and type their gap" {
  tab = open_with(with_things(one_tree, [(:tree, disc(54, 30, 9))]))
  tab.focus("Site plan")
  for key in ["space"][..] + List.filled(4, "shift+right") + ["shift+space"] { tab.press(key) }
  enter(tab, "Gap (in)", "54")
  expect saved_plan(tab) == with_things(one_tree, [(:tree, disc(56, 30, 9))])
    and tab.is_focused("Gap (in)")
}
