// The plan that the browser saves.
import json
import test_tabs { css }
import ../plan/shape { Shape }
import ../plan/sketches { feet, two_mower_lawn }
import ../visits { open_with, text_of }

with test_tabs

test "a saved plan that can't be read is reported, and isn't overwritten by a visit" {
  tab = open_with(two_mower_lawn())
  expect tab.count(css("[role=alert].warning")) == 0
  tab.store(:local, "plan", "\{}")
  tab.reload()
  expect tab.is_visible("The plan that this browser saved can't be read, so this is the sample.")
  expect tab.stored(:local, "plan") == "\{}"
}

test "a plan in which two things share an id is refused, from storage or from a file" {
  broken = Plan { ..two_mower_lawn(), items: two_mower_lawn().items + two_mower_lawn().items }
  tab = open_with(broken)
  expect text_of(tab, "#site-name").starts_with("Alder Court")
  tab.add_file("broken.json", "application/json", json.encode(broken).bytes)
  tab.type(css("[type=file]"), "broken.json")
  expect tab.is_visible("That file isn't a plan from this page.")
}

// The page's first version could save such a plan.
test "a saved plan with an outline that's off its site opens, on a site that's grown to hold it" {
  var older = Plan { ..two_mower_lawn(), width: 90 }
  older.add(:pond, Shape { corners: [feet(80, 20), feet(98, 20), feet(98, 40)] })
  tab = open_with(older)
  expect text_of(tab, "#site-name") == "Test · 98 by 60 ft" and tab.count(css(".thing.pond")) == 1
}

test "Undo can't erase what another tab has saved" {
  tab = open_with(two_mower_lawn())
  tab.click("Mowers")
  tab.click("Add a mower")
  tab.store(:local, "plan", json.encode(Plan { ..two_mower_lawn(), name: "Theirs" }))
  expect text_of(tab, "#site-name") == "Theirs · 100 by 60 ft" and tab.is_disabled("Undo")
}
