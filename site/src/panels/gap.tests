import test_tabs { BrowserTab, css }
import ../plan/plan { Plan }
import ../plan/sketches { disc, usual_lawn }
import ../plan/starters
import ../visits { begin_drag, click_at, open_with, text_of }

with test_tabs

fn with_two_selected(plan: Plan, first: (F64, F64), second: (F64, F64)) -> BrowserTab {
  tab = open_with(plan)
  click_at(tab, first.0, first.1)
  tab.key_down("shift")
  click_at(tab, second.0, second.1)
  tab.key_up("shift")
  tab
}

fn lawn_with_trees(x: Int, y: Int) -> Plan {
  var plan = usual_lawn()
  plan.add(:tree, disc(50, 30, 9))
  plan.add(:tree, disc(x, y, 9))
  plan
}

test "the sample's gate is drawn and measured, and each mower is judged by it" {
  tab = with_two_selected(starters.sample(), (18.0, 54.0), (34.0, 54.0))
  expect text_of(tab, "#gap") == "The gap between South fence and Gate fence is 42 inches."
  expect tab.texts(css("#fits li"))
    == ["Zero-turn (72 in): too wide", "Walk-behind (36 in): tight", "Push mower (21 in): clears"]
  expect tab.is_visible("A tight mower has under 13 inches to spare, and the map may keep it out.")
  expect tab.attribute(css(".tape path:first-child"), "d") == "M291.0 648.0L333.0 648.0"
  expect text_of(tab, ".tape text") == "42 in"
}

test "the line follows a thing's pair while they're dragged" {
  tab = with_two_selected(lawn_with_trees(56, 38), (50.0, 30.0), (56.0, 38.0))
  begin_drag(tab, (50.0, 30.0), (60.0, 30.0))
  expect tab.attribute(css(".tape path:first-child"), "d") == "M725.4 367.2L786.6 448.8"
}

test "trees that touch have no gap" {
  tab = open_with(lawn_with_trees(51, 30))
  begin_drag(tab, (45.0, 25.0), (55.0, 35.0))
  tab.pointer_up()
  expect text_of(tab, "#gap") == "Tree 1 and Tree 2 touch."
  expect tab.count(css(".tape, #fits, .inspector input")) == 0
}

test "a trailer or a lawn has no gap to a tree" {
  tab = with_two_selected(lawn_with_trees(56, 38), (50.0, 30.0), each((10.0, 30.0), (80.0, 20.0)))
  expect text_of(tab, ".inspector h2") == "2 things" and tab.count(css("#gap, .tape")) == 0
}
