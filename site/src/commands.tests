import json
import test_tabs { css }
import ./plan/plan { Plan }
import ./plan/sketches { disc, open_lawn }
import ./visits { begin_drag, click_at, open_with, saved_plan, text_of }

with test_tabs

test "the keys plant, move and delete a tree, and each step can be undone" {
  tab = open_with(open_lawn())
  tab.press("t")
  click_at(tab, 50.0, 30.0)
  tab.press("escape")
  click_at(tab, 50.0, 30.0)
  for key in ["right", "right", "up", "up", "delete"] { tab.press(key) }
  expect saved_plan(tab) == open_lawn()
  tab.click("Undo")
  expect saved_plan(tab).items[2].shape == disc(51, 29, 9)
  for _ in 0..5 { tab.click("Undo") }
  expect tab.is_disabled("Undo") and text_of(tab, "#total") == "41 min"
  tab.click("Redo")
  expect text_of(tab, "#total") == "58 min"
}

test "Escape puts back what's being dragged" {
  tab = open_with(open_lawn())
  begin_drag(tab, (10.0, 30.0), (20.0, 10.0))
  tab.press("escape")
  tab.pointer_up()
  expect saved_plan(tab) == open_lawn()
}

test "a downloaded plan can be opened again, and any other file is refused" {
  tab = open_with(open_lawn())
  tab.click("Download")
  tab.add_file("plan.json", "application/json", tab.downloads()[0].body)
  tab.add_file("other.json", "application/json", "[]".bytes)
  tab.click("New")
  tab.click("Blank site")
  tab.type(css("[type=file]"), "other.json")
  expect tab.is_visible("That file isn't a plan from this page.")
    and text_of(tab, "#total") == "0 min"
  tab.type(css("[type=file]"), "plan.json")
  expect saved_plan(tab) == open_lawn()
}

test "Undo can't erase what another tab has saved" {
  tab = open_with(open_lawn())
  tab.click("Mowers")
  tab.click("Add a mower")
  tab.store(:local, "plan", json.encode(Plan { ..open_lawn(), name: "Theirs" }))
  expect text_of(tab, "#site-name") == "Theirs · 100 by 60 ft" and tab.is_disabled("Undo")
}

test "the page survives random use" {
  set_time_limit(120s)
  open_with(open_lawn()).run_random_steps(60)
}
