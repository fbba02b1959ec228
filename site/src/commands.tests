// What the keys do.
import test_tabs { css }
import ./plan/shape { Shape }
import ./plan/sketches { disc, feet, two_mower_lawn }
import ./visits {
  added_shapes, begin_drag, click_at, open_with, saved_plan, shift_click_at, text_of,
}

with test_tabs

test "the keys plant, move and delete a tree, and each step can be undone" {
  tab = open_with(two_mower_lawn())
  tab.press("t")
  click_at(tab, 50.0, 30.0)
  tab.press("escape")
  click_at(tab, 50.0, 30.0)
  for key in ["right", "right", "up", "up", "delete"] { tab.press(key) }
  expect saved_plan(tab) == two_mower_lawn()
  tab.click("Undo")
  expect saved_plan(tab).items[2].shape == disc(51, 29, 9)
  for _ in 0..5 { tab.click("Undo") }
  expect tab.is_disabled("Undo") and text_of(tab, "#total") == "41 min"
  tab.click("Redo")
  expect text_of(tab, "#total") == "58 min"
}

test "each tool has its key" {
  tab = open_with(two_mower_lawn())
  var chosen = List<Text>()
  for key in "h l k a b u o f s t p r v".words() {
    tab.press(key)
    chosen.push(text_of(tab, ".tools [aria-pressed=true]"))
  }

  expect chosen.join(" ")
    == "Pan Lawn Bank Paving Bed Building Pond Fence Sign Tree Post Trailer Select"
}

test "the keys move, join and delete what's selected with Shift, and undo and redo that" {
  var plan = two_mower_lawn()
  for x in [40, 50, 60] { plan.add(:tree, disc(x, 30, 9)) }
  tab = open_with(plan)
  click_at(tab, 40.0, 30.0)
  shift_click_at(tab, 50.0, 30.0)
  for key in ["left", "left", "down", "down", "j"] { tab.press(key) }
  bed = Shape { corners: [feet(39, 31), feet(49, 31)], radius: 33 }
  expect added_shapes(tab) == [disc(39, 31, 9), disc(49, 31, 9), disc(60, 30, 9), bed]
  tab.press("backspace")
  expect added_shapes(tab).size == 3
  tab.press("ctrl+z")
  expect added_shapes(tab).last() == bed
  tab.press("ctrl+shift+z")
  expect added_shapes(tab).size == 3
}

test "Enter finishes an outline" {
  tab = open_with(two_mower_lawn())
  tab.press("b")
  for (x, y) in [(40.0, 20.0), (60.0, 20.0), (60.0, 40.0)] { click_at(tab, x, y) }
  tab.press("enter")
  expect added_shapes(tab) == [Shape { corners: [feet(40, 20), feet(60, 20), feet(60, 40)] }]
}

test "Enter on Cancel cancels an outline" {
  tab = open_with(two_mower_lawn())
  tab.press("b")
  for (x, y) in [(40.0, 20.0), (60.0, 20.0), (60.0, 40.0)] { click_at(tab, x, y) }
  tab.press_in("Cancel", "enter")
  expect added_shapes(tab) == [] and not tab.is_visible("Finish")
}

test "Backspace in an open menu doesn't delete what's selected" {
  tab = open_with(two_mower_lawn())
  click_at(tab, 50.0, 30.0)
  tab.click("New")
  tab.press("backspace")
  expect saved_plan(tab) == two_mower_lawn()
}

test "halfway through an outline, Enter on a button does what a click on it does" {
  set_time_limit(120s)
  label = each("Finish", "Cancel", "Pond", "Zoom in", "Mowers", "Download")
  screens = [true, false].map(uses_key => {
    tab = open_with(two_mower_lawn())
    tab.press("b")
    for (x, y) in [(40.0, 20.0), (60.0, 20.0), (60.0, 40.0)] { click_at(tab, x, y) }
    earlier_downloads = tab.downloads().size
    if uses_key { tab.press_in(label, "enter") } else { tab.click(label) }

    // A button's tip shows while it has the keyboard's focus.
    tab.click(css("h1"))
    (tab.screen(), saved_plan(tab), tab.downloads().size - earlier_downloads)
  })

  expect screens[0] == screens[1]
}

test "no shortcut acts on the page behind an open menu" {
  tab = open_with(two_mower_lawn())
  click_at(tab, 50.0, 30.0)
  tab.press("right")
  before = (saved_plan(tab), text_of(tab, ".inspector h2, .tools [aria-pressed=true]"))
  tab.click("New")
  for command in for_selection + for_moving + for_tools + always {
    if command.id is not :back_out { tab.press(command.keys.replace("mod", "ctrl")) }
    expect (saved_plan(tab), text_of(tab, ".inspector h2, .tools [aria-pressed=true]")) == before
  }

  tab.press("escape")
  expect tab.count(css(".inspector")) == 1 and not tab.is_visible("Blank site")
}

test "Escape puts back what's being dragged" {
  tab = open_with(two_mower_lawn())
  begin_drag(tab, (10.0, 30.0), (20.0, 10.0))
  tab.press("escape")
  tab.pointer_up()
  expect saved_plan(tab) == two_mower_lawn()
}
