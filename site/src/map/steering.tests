// The map, with only a keyboard.
import test_tabs { BrowserTab, css }
import ../editing/editor { Editor }
import ../plan/item { Kind }
import ../plan/plan { Plan }
import ../plan/shape { Shape }
import ../plan/sketches { box, disc, feet, two_mower_lawn }
import ../visits { open_with, saved_plan, text_of }
import ./tools

with test_tabs

// The pointer begins in the middle of this site, at 50 feet by 30, and each step is a foot.
fn at_map(plan: Plan) -> BrowserTab {
  tab = open_with(plan)
  tab.focus("Site plan")
  tab
}

fn walk(tab: BrowserTab, across: Int, down: Int) {
  for _ in 0..across.abs() {
    tab.press(if across > 0 { "shift+right" } else { "shift+left" })
  }

  for _ in 0..down.abs() {
    tab.press(if down > 0 { "shift+down" } else { "shift+up" })
  }
}

test "the keyboard reaches the map, and prices and plants a tree there" {
  tab = open_with(two_mower_lawn())
  tab.press_in("Trailer", "tab")
  expect tab.is_focused("Site plan")
  for key in ["t", "right", "down"] { tab.press(key) }
  expect text_of(tab, "#price b") == "+17 min | +17 min"
  tab.press("space")
  expect saved_plan(tab).items[2].shape == disc(51, 31, 9)
}

test "each tool draws with the keys what it draws with clicks" {
  tab = at_map(two_mower_lawn())
  var clicked = two_mower_lawn(), x = 50, y = 30
  for kind in Kind.all {
    var clicker = Editor { tool: :draw(kind) }
    tab.press(tools.keys(clicker.tool))
    for (across, down) in [(3, 0), (0, 3), (-2, -3), (0, 0)] {
      walk(tab, across, down)
      tab.press("space")
      x += across
      y += down
      clicker.press(clicked, feet(x, y), 6.0)
      if clicker.release(clicked, 6.0) is some(next) { clicked = next }
    }

    expect saved_plan(tab) == clicked and clicked.items.last()?.kind == kind
  }
}

test "the keys select a thing of any kind, and move it" {
  kind = each(Kind.all)
  var plan = two_mower_lawn()
  plan.add(kind, disc(52, 30, 9))
  tab = at_map(plan)
  walk(tab, 2, 0)
  for key in ["space", "down", "down"] { tab.press(key) }
  expect saved_plan(tab).items[2].shape == disc(52, 31, 9)
}

test "the keys select two trees, and join them" {
  var plan = two_mower_lawn()
  for x in [50, 54] { plan.add(:tree, disc(x, 30, 9)) }
  tab = at_map(plan)
  tab.press("space")
  walk(tab, 4, 0)
  for key in ["shift+space", "j"] { tab.press(key) }
  expect saved_plan(tab).items[4].shape.corners == [feet(50, 30), feet(54, 30)]
}

test "Space picks up a corner and puts it down, unless the focus leaves first" {
  var plan = two_mower_lawn()
  plan.add(:bed, box(48, 28, 52, 32))
  tab = at_map(plan)
  tab.press("space")
  walk(tab, 2, 2)
  for key in ["space", "right", "down", "space", "space", "right", "tab"] { tab.press(key) }
  expect saved_plan(tab).items[2].shape
    == Shape { corners: [feet(48, 28), feet(52, 28), feet(53, 33), feet(48, 32)] }
  expect tab.count(css("#price, .crosshair")) == 0
}

test "the keys' pointer shows where it is, and who cuts the grass there" {
  var plan = two_mower_lawn()
  plan.add(:bank, box(51, 20, 60, 40))
  tab = at_map(plan)
  walk(tab, 2, 0)
  expect tab.attribute(css(".crosshair"), "transform") == "translate(624 360)"
  expect text_of(tab, "#readout li") == "Push (24 in) | Rider (60 in): too steep"
}

test "a map that's zoomed in has finer steps, and follows the pointer to the site's edge" {
  tab = at_map(two_mower_lawn())
  tab.click("Zoom in")
  tab.focus("Site plan")
  walk(tab, 0, -1)
  expect tab.attribute(css(".crosshair"), "transform") == "translate(600 354)"
  walk(tab, 0, -62)
  expect tab.attribute(css(".crosshair"), "transform") == "translate(600 0)"
  expect tab.attribute(css("#map"), "viewBox") == "270.0 -18.0 660.0 396.0"
}
