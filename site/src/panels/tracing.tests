import test_tabs { BrowserTab, becomes_true, css }
import ../plan/plan { Plan }
import ../plan/starters
import ../visits {
  begin_drag, choose_picture, click_at, enter, open_with, picture_on_map, png, saved_plan, swipe,
  tap_at, text_of,
}

with test_tabs

fn tracing(plan: Plan) -> BrowserTab {
  tab = open_with(plan)
  choose_picture(tab, png)
  tab
}

fn mark(tab: BrowserTab, first: F64, second: F64) {
  tab.click("Set scale")
  for x in [first, second] { click_at(tab, x, 50.0) }
}

fn sizes(tab: BrowserTab) -> Text { text_of(tab, "#site-name, #picture-size b") }

test "the picture is scaled by two marks, the site is fitted to it, and each is one Undo" {
  tab = tracing(starters.blank())
  mark(tab, 25.0, 75.0)
  expect tab.is_focused("Real distance")
  enter(tab, "Real distance", "120")
  expect picture_on_map(tab) == [0, 0, 300, 240]
    and tab.is_visible("The picture is now 300 by 240 ft.")
  expect Plan { ..saved_plan(tab), picture: none } == starters.blank()
  tab.click("Fit site")
  for shown in [
    "300 by 240 ft | 300 by 240 ft",
    "150 by 100 ft | 300 by 240 ft",
    "150 by 100 ft | 125 by 100 ft",
  ] {
    expect sizes(tab) == "New site · {shown}"
    tab.click("Undo")
  }

  expect saved_plan(tab) == starters.blank() and tab.is_disabled("Undo")
}

test "Fit site stops at 1,000 feet, and won't leave the trailer off the site" {
  (typed, shown) =
    each(("480", "1000 by 960 ft | 1,200 by 960 ft"), ("20", "150 by 100 ft | 50 by 40 ft"))
  tab = tracing(starters.blank())
  mark(tab, 25.0, 75.0)
  enter(tab, "Real distance", typed)
  tab.click("Fit site")
  expect sizes(tab) == "New site · {shown}"
  expect tab.is_visible("That would leave something off the site. Move it first.")
    == (typed == "20")
}

test "a bad mark or distance is refused with its reason, and the picture is as it was" {
  tab = tracing(starters.blank())
  before = saved_plan(tab)
  mark(tab, 25.0, 25.0)
  expect tab.is_visible(placing.BadMark.same_point.text) and tab.count(css("#real-distance")) == 0
  click_at(tab, 140.0, 20.0)
  expect tab.is_visible(placing.BadMark.off_picture.text)
  click_at(tab, 75.0, 50.0)
  for (typed, wanted) in [
    ("0", "a length of 1 in or more, written like 63 in, 5 ft 3 in or 5.25 ft"),
    ("999999", "a length that keeps the picture under 1,000,000 ft"),
  ] {
    enter(tab, "Real distance", typed)
    expect tab.is_visible("Real distance: Enter {wanted}.")
  }

  tab.press("escape")
  expect saved_plan(tab) == before and tab.count(css("#real-distance, .dot")) == 0
}

test "marks go when the picture changes under them" {
  tab = tracing(starters.blank())
  mark(tab, 25.0, 75.0)
  expect tab.count(css(".dot")) == 2
  tab.click("Undo")
  expect tab.count(css("#real-distance, .dot")) == 0
  expect text_of(tab, ".tools [aria-pressed=true]") == "Select"
}

test "the sample's labor is the same as its picture is scaled, dragged and faded" {
  tab = tracing(starters.sample())
  always(
    () => text_of(tab, "#total") == "21 h 37 min",
    () => {
      mark(tab, 20.0, 120.0)
      enter(tab, "Real distance", "80")
      tab.click("Move picture")
      begin_drag(tab, (56.0, 82.0), (46.1, 102.6))
      expect picture_on_map(tab)[0] == -10 and saved_plan(tab).picture?.left == 0
      tab.pointer_up()
      tab.type("Fade from picture to drawing", "20")
    },
  )

  expect Plan { ..saved_plan(tab), picture: none } == starters.sample()
  tab.reload()
  tab.click("Picture")
  expect text_of(tab, "#picture-size")
    == "The picture is 140 by 112 ft, with its top left corner −10 ft across and 20.5 ft down."
  expect becomes_true(10s, () => tab.count(css("#backdrop img")) == 1)
}

// The pointer begins in the middle of the site, and each of its steps is 2 feet.
test "the keys scale and move the picture" {
  tab = tracing(starters.blank())
  tab.press_in("Set scale", "enter")
  for key in ["left", "space", "right", "right", "space"] { tab.press(key) }
  expect tab.is_focused("Real distance") and tab.value("Real distance") == ""
  enter(tab, "Real distance", "8")
  tab.press_in("Move picture", "enter")
  for key in ["right", "right", "space", "down", "down", "space", "escape", "right"] {
    tab.press(key)
  }

  expect picture_on_map(tab) == [1, 4, 250, 200]
}

test "a finger scales and moves the picture on a phone" {
  tab = tracing(starters.blank())
  tab.resize(390, 800)
  tab.tap("Set scale")
  for x in [25.0, 75.0] { tap_at(tab, x, 50.0) }
  tab.type("Real distance", "100")
  expect not tab.overflows_horizontally(css("html"))
  tab.tap("Resize")
  tab.tap("Move picture")
  swipe(tab, (25.0, 25.0), (35.0, 20.0))
  expect picture_on_map(tab) == [10, -5, 250, 200]
}

test "the page survives random use with a picture" {
  set_time_limit(120s)
  tab = tracing(starters.blank())
  mark(tab, 25.0, 75.0)
  tab.run_random_steps(60)
}
