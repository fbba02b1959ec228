import json
import test_tabs { BrowserTab, css }
import ./plan/plan { Plan }
import ./plan/shape { Shape }
import ./plan/sketches { disc, feet, two_mower_lawn }
import ./plan/starters
import ./visits {
  begin_drag, click_at, drag, open_with, point_at, saved_plan, shift_click_at, text_of,
}

with test_tabs

// The saved shapes, apart from the lawn and the trailer.
fn shapes(tab: BrowserTab) -> List<Shape> { saved_plan(tab).items[2..].map(item => item.shape) }

test "the keys plant, move and delete a tree, and each step can be undone" {
  tab = open_with(two_mower_lawn())
  tab.press("t")
  click_at(tab, 50.0, 30.0)
  tab.press("escape")
  click_at(tab, 50.0, 30.0)
  for key in ["right", "right", "up", "up", "delete"] { tab.press(key) }
  expect saved_plan(tab) == two_mower_lawn()
  tab.click("Undo")
  expect saved_plan(tab).items[2].shape == disc(51, 29, 9)
  for _ in 0..5 { tab.click("Undo") }
  expect tab.is_disabled("Undo") and text_of(tab, "#total") == "41 min"
  tab.click("Redo")
  expect text_of(tab, "#total") == "58 min"
}

test "each tool has its key" {
  tab = open_with(two_mower_lawn())
  var chosen = List<Text>()
  for key in "h l k a b u o f s t p r v".words() {
    tab.press(key)
    chosen.push(text_of(tab, ".tools [aria-pressed=true]"))
  }

  expect chosen.join(" ")
    == "Pan Lawn Bank Paving Bed Building Pond Fence Sign Tree Post Trailer Select"
}

test "the keys move, join and delete what's selected with Shift, and undo and redo that" {
  var plan = two_mower_lawn()
  for x in [40, 50, 60] { plan.add(:tree, disc(x, 30, 9)) }
  tab = open_with(plan)
  click_at(tab, 40.0, 30.0)
  shift_click_at(tab, 50.0, 30.0)
  for key in ["left", "left", "down", "down", "j"] { tab.press(key) }
  bed = Shape { corners: [feet(39, 31), feet(49, 31)], radius: 33 }
  expect shapes(tab) == [disc(39, 31, 9), disc(49, 31, 9), disc(60, 30, 9), bed]
  tab.press("backspace")
  expect shapes(tab).size == 3
  tab.press("ctrl+z")
  expect shapes(tab).last() == bed
  tab.press("ctrl+shift+z")
  expect shapes(tab).size == 3
}

test "Enter finishes an outline" {
  tab = open_with(two_mower_lawn())
  tab.press("b")
  for (x, y) in [(40.0, 20.0), (60.0, 20.0), (60.0, 40.0)] { click_at(tab, x, y) }
  tab.press("enter")
  expect shapes(tab) == [Shape { corners: [feet(40, 20), feet(60, 20), feet(60, 40)] }]
}

test "Enter on Cancel cancels an outline" {
  tab = open_with(two_mower_lawn())
  tab.press("b")
  for (x, y) in [(40.0, 20.0), (60.0, 20.0), (60.0, 40.0)] { click_at(tab, x, y) }
  tab.press_in("Cancel", "enter")
  expect shapes(tab) == [] and not tab.is_visible("Finish")
}

test "Backspace in an open menu doesn't delete what's selected" {
  tab = open_with(two_mower_lawn())
  click_at(tab, 50.0, 30.0)
  tab.click("New")
  tab.press("backspace")
  expect saved_plan(tab) == two_mower_lawn()
}

test "halfway through an outline, Enter on a button does what a click on it does" {
  set_time_limit(120s)
  label = each("Finish", "Cancel", "Pond", "Zoom in", "Mowers", "Download")
  screens = [true, false].map(uses_key => {
    tab = open_with(two_mower_lawn())
    tab.press("b")
    for (x, y) in [(40.0, 20.0), (60.0, 20.0), (60.0, 40.0)] { click_at(tab, x, y) }
    earlier_downloads = tab.downloads().size
    if uses_key { tab.press_in(label, "enter") } else { tab.click(label) }

    // A button's tip shows while it has the keyboard's focus.
    tab.click(css("h1"))
    (tab.screen(), saved_plan(tab), tab.downloads().size - earlier_downloads)
  })

  expect screens[0] == screens[1]
}

test "no shortcut acts on the page behind an open menu" {
  tab = open_with(two_mower_lawn())
  click_at(tab, 50.0, 30.0)
  tab.press("right")
  before = (saved_plan(tab), text_of(tab, ".inspector h2, .tools [aria-pressed=true]"))
  tab.click("New")
  for command in for_selection + for_moving + for_tools + always {
    if command.id is not :back_out { tab.press(command.keys.replace("mod", "ctrl")) }
    expect (saved_plan(tab), text_of(tab, ".inspector h2, .tools [aria-pressed=true]")) == before
  }

  tab.press("escape")
  expect tab.count(css(".inspector")) == 1 and not tab.is_visible("Blank site")
}

test "a saved plan that can't be read is reported, and isn't overwritten by a visit" {
  tab = open_with(two_mower_lawn())
  expect tab.count(css("[role=alert].warning")) == 0
  tab.store(:local, "plan", "\{}")
  tab.reload()
  expect tab.is_visible("The plan that this browser saved can't be read, so this is the sample.")
  expect tab.stored(:local, "plan") == "\{}"
}

test "each starting plan is saved so that it reads back, and can be undone" {
  tab = open_with(two_mower_lawn())
  (choice, plan) = each(("Blank site", starters.blank()), ("Sample site", starters.sample()))
  tab.click("New")
  tab.click(choice)
  tab.click("Replace")
  expect saved_plan(tab) == plan and tab.count(css(".sidebar .alert")) == 0
  tab.click("Undo")
  expect saved_plan(tab) == two_mower_lawn()
}

test "a look at the sample, and a reload, don't lose the plan" {
  tab = open_with(two_mower_lawn())
  tab.click("New")
  tab.click("Sample site")
  tab.reload()
  expect saved_plan(tab) == two_mower_lawn()
}

test "each way to start another plan asks first, and a no leaves the plan as it was" {
  tab = open_with(two_mower_lawn())
  tab.add_file("plan.json", "application/json", json.encode(starters.sample()).bytes)
  way = each("Blank site", "Sample site", "Open")
  for answer in ["Cancel", "Replace"] {
    if way == "Open" {
      tab.type(css("[type=file]"), "plan.json")
    } else {
      tab.click("New")
      tab.click(way)
    }

    expect tab.is_visible("Replace Test?")
    tab.click(answer)
    expect (saved_plan(tab) == two_mower_lawn()) == (answer == "Cancel")
  }
}

test "Escape puts back what's being dragged" {
  tab = open_with(two_mower_lawn())
  begin_drag(tab, (10.0, 30.0), (20.0, 10.0))
  tab.press("escape")
  tab.pointer_up()
  expect saved_plan(tab) == two_mower_lawn()
}

test "a downloaded plan can be opened again, and any other file is refused" {
  tab = open_with(two_mower_lawn())
  tab.click("Download")
  tab.add_file("plan.json", "application/json", tab.downloads()[0].body)
  tab.add_file("other.json", "application/json", "[]".bytes)
  tab.click("New")
  tab.click("Blank site")
  tab.click("Replace")
  tab.type(css("[type=file]"), "other.json")
  expect tab.is_visible("That file isn't a plan from this page.")
    and text_of(tab, "#total") == "0 min"
  tab.type(css("[type=file]"), "plan.json")
  expect saved_plan(tab) == two_mower_lawn()
}

test "a plan in which two things share an id is refused, from storage or from a file" {
  broken = Plan { ..two_mower_lawn(), items: two_mower_lawn().items + two_mower_lawn().items }
  tab = open_with(broken)
  expect text_of(tab, "#site-name").starts_with("Alder Court")
  tab.add_file("broken.json", "application/json", json.encode(broken).bytes)
  tab.type(css("[type=file]"), "broken.json")
  expect tab.is_visible("That file isn't a plan from this page.")
}

// The page's first version could save such a plan.
test "a saved plan with an outline that's off its site opens, on a site that's grown to hold it" {
  var plan = Plan { ..two_mower_lawn(), width: 90 }
  plan.add(:pond, Shape { corners: [feet(80, 20), feet(98, 20), feet(98, 40)] })
  tab = open_with(plan)
  expect text_of(tab, "#site-name") == "Test · 98 by 60 ft" and tab.count(css(".thing.pond")) == 1
}

test "starting another plan lets go of the selection" {
  tab = open_with(two_mower_lawn())
  click_at(tab, 50.0, 30.0)
  expect tab.count(css(".inspector")) == 1
  tab.click("New")
  tab.click("Sample site")
  tab.click("Replace")
  expect tab.count(css(".inspector")) == 0
}

test "Delete removes all that's selected, and Undo skips a drag that went nowhere" {
  var plan = two_mower_lawn()
  for x in [40, 50] { plan.add(:tree, disc(x, 30, 9)) }
  tab = open_with(plan)
  begin_drag(tab, (40.0, 30.0), (45.0, 35.0))
  point_at(tab, 40.0, 30.0)
  tab.pointer_up()
  expect tab.is_disabled("Undo")
  drag(tab, (35.0, 25.0), (55.0, 35.0))
  tab.press("delete")
  expect saved_plan(tab) == two_mower_lawn()
}

test "Undo in the middle of a drag ends the drag" {
  tab = open_with(two_mower_lawn())
  click_at(tab, 10.0, 30.0)
  tab.press("right")
  begin_drag(tab, (10.0, 30.0), (20.0, 10.0))
  tab.press("ctrl+z")
  tab.pointer_up()
  expect saved_plan(tab) == two_mower_lawn()
}

test "Undo in the middle of an outline takes back its last corner, and nothing else" {
  tab = open_with(two_mower_lawn())
  tab.press("t")
  click_at(tab, 50.0, 45.0)
  tab.press("b")
  for (x, y) in [(40.0, 20.0), (60.0, 20.0), (60.0, 40.0), (90.0, 5.0)] { click_at(tab, x, y) }
  for key in ["ctrl+z", "enter"] { tab.press(key) }
  expect shapes(tab)
    == [disc(50, 45, 9), Shape { corners: [feet(40, 20), feet(60, 20), feet(60, 40)] }]
}

test "each Undo takes back just the latest click, and Redo costs an outline nothing" {
  tab = open_with(two_mower_lawn())
  tab.focus("Site plan")
  var states = List<(Plan, Int)>()
  for tool in each(["b", "b", "b"], ["t", "t", "b", "b", "b", "b"]) {
    if not tab.is_visible("Finish") { tab.press(tool) }
    states.push((saved_plan(tab), tab.count(css(".dot"))))
    for key in ["right", "down", "space", "ctrl+shift+z"] { tab.press(key) }
    expect (saved_plan(tab), tab.count(css(".dot"))) != states.last()
  }

  for state in reverse states {
    tab.click("Undo")
    expect (saved_plan(tab), tab.count(css(".dot"))) == state
  }

  expect tab.is_disabled("Undo")
}

test "Undo can't erase what another tab has saved" {
  tab = open_with(two_mower_lawn())
  tab.click("Mowers")
  tab.click("Add a mower")
  tab.store(:local, "plan", json.encode(Plan { ..two_mower_lawn(), name: "Theirs" }))
  expect text_of(tab, "#site-name") == "Theirs · 100 by 60 ft" and tab.is_disabled("Undo")
}

test "the page survives random use" {
  set_time_limit(120s)
  open_with(two_mower_lawn()).run_random_steps(60)
}
