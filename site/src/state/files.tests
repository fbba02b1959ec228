import test_tabs { BrowserTab, becomes_true, css, open_tab }
import ../editing/placing
import ../plan/sketches { two_mower_lawn }
import ../visits { choose_picture, click_at, open_with, picture_on_map, png, saved_plan, text_of }

with test_tabs

// This is as the page wrote it before a plan could have a picture.
const older_file = `{"name":"Older","width":100,"depth":60,"items":[{"id":1,"kind":"lawn","name":"Lawn 1","shape":{"corners":[{"x":360,"y":120},{"x":1080,"y":120},{"x":1080,"y":600}],"radius":0},"slope":0}],"mowers":[]}`

const placed: List<Int> = [1, 0, 175, 140]

fn traced_sample() -> BrowserTab {
  tab = open_with(starters.sample())
  choose_picture(tab, png)
  tab.click("Move picture")
  for key in ["right", "right", "escape"] { tab.press(key) }
  tab
}

fn downloaded(tab: BrowserTab) -> Text {
  tab.click("Download")
  expect becomes_true(10s, () => tab.downloads().size == 1)
  tab.downloads()[0].text()
}

fn open_file(tab: BrowserTab, contents: Str) {
  tab.add_file("plan.json", "application/json", contents.bytes)
  tab.type(css(".top-bar [type=file]"), "plan.json")
}

test "each starting plan is saved so that it reads back, and can be undone" {
  tab = open_with(two_mower_lawn())
  (choice, plan) = each(("Blank site", starters.blank()), ("Sample site", starters.sample()))
  tab.click("New")
  tab.click(choice)
  tab.click("Replace")
  expect saved_plan(tab) == plan and tab.count(css(".sidebar .alert")) == 0
  tab.click("Undo")
  expect saved_plan(tab) == two_mower_lawn()
}

test "a look at the sample, and a reload, don't lose the plan" {
  tab = open_with(two_mower_lawn())
  tab.click("New")
  tab.click("Sample site")
  tab.reload()
  expect saved_plan(tab) == two_mower_lawn()
}

test "each way to start another plan asks first, and a no leaves the plan as it was" {
  tab = open_with(two_mower_lawn())
  tab.add_file("plan.json", "application/json", json.encode(starters.sample()).bytes)
  way = each("Blank site", "Sample site", "Open")
  for answer in ["Cancel", "Replace"] {
    if way == "Open" {
      tab.type(css("[type=file]"), "plan.json")
    } else {
      tab.click("New")
      tab.click(way)
    }

    expect tab.is_visible("Replace Test?")
    tab.click(answer)
    expect (saved_plan(tab) == two_mower_lawn()) == (answer == "Cancel")
  }
}

test "a downloaded plan can be opened again, and any other file is refused" {
  tab = open_with(two_mower_lawn())
  tab.click("Download")
  tab.add_file("plan.json", "application/json", tab.downloads()[0].body)
  tab.add_file("other.json", "application/json", "[]".bytes)
  tab.click("New")
  tab.click("Blank site")
  tab.click("Replace")
  tab.type(css("[type=file]"), "other.json")
  expect tab.is_visible("That file isn't a plan from this page.")
    and text_of(tab, "#total") == "0 min"
  tab.type(css("[type=file]"), "plan.json")
  expect saved_plan(tab) == two_mower_lawn()
}

test "starting another plan lets go of the selection" {
  tab = open_with(two_mower_lawn())
  click_at(tab, 50.0, 30.0)
  expect tab.count(css(".inspector")) == 1
  tab.click("New")
  tab.click("Sample site")
  tab.click("Replace")
  expect tab.count(css(".inspector")) == 0
}

test "one file takes the plan and its picture to a browser that has never seen the page" {
  tab = traced_sample()
  other = open_tab("/", browser: "other")
  open_file(other, downloaded(tab))
  expect becomes_true(10s, () => picture_on_map(other) == placed)
  other.reload()
  expect becomes_true(10s, () => picture_on_map(other) == placed)
  expect saved_plan(other) == saved_plan(tab) and text_of(other, "#total") == "21 h 37 min"
}

test "an older file opens with no picture, and Undo brings back the plan that had one" {
  tab = traced_sample()
  open_file(tab, older_file)
  tab.click("Replace")
  expect text_of(tab, "#site-name") == "Older · 100 by 60 ft" and picture_on_map(tab) == []
  tab.click("Undo")
  expect picture_on_map(tab) == placed
}

test "a file's drawing is kept if its picture is damaged, or there's no room for that" {
  text = downloaded(traced_sample())
  other = open_tab("/", browser: "other")
  (contents, is_full, warning, place) = each(
    (text.replace("iVBOR", "AAAAA"), false, "doesn't have the plan's picture", List<Int>()),
    (copy text, true, "no room for the picture", placed),
  )
  other.set_storage_full(is_full)
  open_file(other, contents.replace("Alder Court", "Elm Court"))
  expect becomes_true(10s, () => text_of(other, ".sidebar .alert").contains(warning))
  expect picture_on_map(other) == place and text_of(other, "#site-name").starts_with("Elm Court")
}

test "a download says so if its picture is missing" {
  plan = placing.with_picture(starters.blank(), "gone", 10, 10)
  tab = open_with(plan)
  expect plans.from_json(downloaded(tab)) == plan
  expect tab.is_visible("This browser doesn't have the picture, so the file has only the drawing.")
}

fn total_and_trips(tab: BrowserTab) -> Text {
  text_of(tab, "#total, tbody tr:nth-child(8) > :nth-child(2)")
}

test "a lawn's mower is kept through a reload and a file, and an older file says Widest" {
  set_time_limit(120s)
  tab = open_tab("/")
  expect total_and_trips(tab) == "21 h 37 min | 6"
  click_at(tab, 65.0, 118.0)
  tab.type("Cut with", "Walk-behind (36 in)")
  expect total_and_trips(tab) == "22 h 16 min | 7"
  tab.reload()
  expect total_and_trips(tab) == "22 h 16 min | 7"

  text = downloaded(tab)
  other = open_tab("/", browser: "other")
  open_file(other, text)
  expect becomes_true(10s, () => total_and_trips(other) == "22 h 16 min | 7")

  older = text.replace(`,"cut_with":2`, "").replace(`,"cut_with":null`, "")
  expect not older.contains("cut_with")
  open_file(other, older)
  other.click("Replace")
  expect total_and_trips(other) == "21 h 37 min | 6"
  expect saved_plan(other).items.all(item => item.cut_with is none)
}
