// The Cut with field, and all that follows it on the page.
import test_tabs { BrowserTab, becomes_true, css, open_tab, wait }
import ../plan/item { Kind }
import ../plan/sketches { box, three_mower_lawn }
import ../visits { click_at, drag, enter, open_with, point_at, saved_plan, tap_at, text_of }

with test_tabs

const zero_turn = "Zero-turn (72 in)"
const walk_behind = "Walk-behind (36 in)"
const push_mower = "Push mower (21 in)"

fn with_lawn_selected() -> BrowserTab {
  tab = open_with(three_mower_lawn())
  click_at(tab, 80.0, 45.0)
  tab
}

fn select_at(tab: BrowserTab, x: F64, y: F64) {
  tab.press("escape")
  click_at(tab, x, y)
}

fn draw_lawn(tab: BrowserTab, from: (F64, F64), to: (F64, F64)) {
  tab.click("Lawn")
  drag(tab, from, to)
}

fn choice_and_total(tab: BrowserTab) -> Text {
  "{text_of(tab, "option:checked")}, {text_of(tab, "#total")}"
}

// The grass of each of the three mowers, and then the trips.
fn amounts(tab: BrowserTab) -> Text {
  text_of(tab, "tbody tr:is(:nth-child(-n + 3), :nth-child(8)) > :nth-child(2)")
}

test "the labor and the map follow each choice, and each is one Undo" {
  tab = with_lawn_selected()
  expect tab.texts(css("option")) == ["Widest", zero_turn, walk_behind, push_mower]
  expect choice_and_total(tab) == "Widest, 28 min"
  tab.type("Cut with", walk_behind)
  expect amounts(tab) == "0 sq ft | 2,400 sq ft | 0 sq ft | 0"
  expect tab.attribute(css(".mower-1 .share"), "d") == "M360 120H1080V600H360Z"
  expect tab.attribute(css(".mower-0 .share"), "d") == ""
  tab.type("Cut with", push_mower)
  tab.type("Cut with", zero_turn)
  for shown in ["{zero_turn}, 28 min", "{push_mower}, 3 h 53 min", "{walk_behind}, 1 h 37 min"] {
    expect choice_and_total(tab) == shown
    tab.click("Undo")
  }

  expect choice_and_total(tab) == "Widest, 28 min" and tab.is_disabled("Undo")
}

test "pointing at grass says that its mower was chosen, or why the chosen one was passed over" {
  set_time_limit(120s)
  var plan = three_mower_lawn()
  plan.items[0].cut_with = 2
  plan.mowers[2].slope_limit = 10

  // Each bank has its slope, its mower, and what's said of it.
  banks = [
    (0, none, "{zero_turn}"),
    (0, some(1), "{zero_turn}: chosen for this lawn"),
    (18, some(2), "{walk_behind}: chosen for this lawn"),
    (18, some(1), "{walk_behind} | {zero_turn}: chosen for this lawn, but too steep"),
    (12, some(3), "{zero_turn} | {push_mower}: chosen for this lawn, but too steep"),
    (
      22,
      some(2),
      "Hand trimming | {zero_turn}: too steep | {walk_behind}: chosen for this lawn, but too steep | {push_mower}: too steep",
    ),
  ]
  for at, (slope, cut_with, _) in banks {
    plan.add(:bank, box(30 + at * 10, 10, 38 + at * 10, 20))
    plan.items[at + 2].slope = slope
    plan.items[at + 2].cut_with = cut_with
  }

  tab = open_with(plan)
  point_at(tab, 60.0, 30.0)
  expect text_of(tab, "#readout li") == "{walk_behind}: chosen for this lawn"
  for at, (_, _, said) in banks {
    point_at(tab, F64(34 + at * 10), 15.0)
    expect text_of(tab, "#readout li") == said
  }
}

test "pointing says when a narrow gate leaves the chosen mower no way in" {
  tab = with_lawn_selected()
  tab.type("Cut with", zero_turn)
  tab.click("Fence")
  drag(tab, (30.0, 0.0), (30.0, 27.0))
  drag(tab, (30.0, 33.0), (30.0, 60.0))
  point_at(tab, 60.0, 30.0)
  expect text_of(tab, "#readout li")
    == "{walk_behind} | {zero_turn}: chosen for this lawn, but no way in"
  expect text_of(tab, "#total") == "2 h 24 min"
}

test "pointing says when an alley leaves the chosen mower no room" {
  tab = with_lawn_selected()
  tab.type("Cut with", zero_turn)
  for left in [40.0, 54.0] {
    tab.click("Building")
    drag(tab, (left, 20.0), (left + 10.0, 40.0))
  }

  point_at(tab, 52.0, 30.0)
  expect text_of(tab, "#readout li")
    == "{walk_behind} | {zero_turn}: chosen for this lawn, but no room"
  expect amounts(tab).ends_with("| 80 sq ft | 0 sq ft | 1")
  expect text_of(tab, "#total") == "2 h 29 min"
}

test "only a lawn or a bank has the field" {
  set_time_limit(120s)
  var plan = three_mower_lawn()
  for at, kind in Kind.all { plan.add(kind, box(2 + at * 9, 52, 8 + at * 9, 58)) }
  tab = open_with(plan)
  for at, kind in Kind.all {
    select_at(tab, F64(5 + at * 9), 55.0)
    expect text_of(tab, ".inspector h2").starts_with(kind.label)
    expect tab.is_visible("Cut with") == (kind is :lawn | :bank)
  }
}

test "a new lawn says Widest, and decides for its grass until the other is brought to the front" {
  set_time_limit(120s)
  tab = open_with(three_mower_lawn())
  draw_lawn(tab, (40.0, 20.0), (60.0, 40.0))
  expect choice_and_total(tab) == "Widest, 28 min"
  tab.type("Cut with", push_mower)
  expect amounts(tab) == "2,000 sq ft | 0 sq ft | 400 sq ft | 1"
  expect text_of(tab, "#total") == "1 h 31 min"
  select_at(tab, 80.0, 45.0)
  expect choice_and_total(tab) == "Widest, 1 h 31 min"
  tab.type("Cut with", walk_behind)
  select_at(tab, 50.0, 30.0)
  expect choice_and_total(tab) == "{push_mower}, 2 h 28 min"
  tab.type("Cut with", "Widest")
  expect amounts(tab) == "400 sq ft | 2,000 sq ft | 0 sq ft | 1"
  expect choice_and_total(tab) == "Widest, 1 h 54 min"
  select_at(tab, 80.0, 45.0)
  tab.click("Bring to front")
  expect choice_and_total(tab) == "{walk_behind}, 1 h 37 min"
}

test "a tree on a chosen lawn costs what its price said" {
  set_time_limit(120s)
  tab = with_lawn_selected()
  tab.type("Cut with", walk_behind)
  tab.click("Tree")
  point_at(tab, 60.0, 30.0)
  expect text_of(tab, "#price b:last-child") == "+17 min"
  click_at(tab, 60.0, 30.0)
  tab.click("Costs")
  wait(1s)
  expect text_of(tab, "#total, tr:has(.link) > *") == "1 h 54 min | Tree 1 | +17 min | +17 min"
}

test "a post that shuts out the zero-turn costs nothing if the walk-behind is chosen" {
  (cut_with, price) = each((none, "+1 h 09 min"), (some(2), "0 min"))
  var plan = three_mower_lawn()
  plan.items[0].cut_with = cut_with
  plan.add(:building, box(20, 0, 22, 25))
  plan.add(:building, box(20, 35, 22, 60))
  tab = open_with(plan)
  tab.click("Post")
  point_at(tab, 21.0, 30.0)
  expect text_of(tab, "#price b:last-child") == price
  click_at(tab, 21.0, 30.0)
  tab.click("Costs")
  wait(1s)
  expect tab.texts(css("tr:has(.link) > *")).chunks(3).any(row => row == ["Post 1", "0 min", price])
}

test "a choice follows its mower's name, and goes when the mower does, in the same Undo" {
  set_time_limit(120s)
  tab = with_lawn_selected()
  tab.type("Cut with", walk_behind)
  tab.click("Mowers")
  enter(tab, "Name of Walk-behind", "Toro")
  expect choice_and_total(tab) == "Toro (36 in), 1 h 37 min"
  tab.click("Remove Zero-turn")
  expect choice_and_total(tab) == "Toro (36 in), 1 h 37 min"
  tab.click("Undo")
  tab.click("Remove Toro")
  expect choice_and_total(tab) == "Widest, 28 min"
  tab.click("Add a mower")
  expect choice_and_total(tab) == "Widest, 28 min"
  for _ in 0..2 { tab.click("Undo") }
  expect choice_and_total(tab) == "Toro (36 in), 1 h 37 min"
}

// Half the lawn, with a mower that's half as wide, takes as long.
test "a choice stays when its lawn is moved, resized and renamed, and its mower is changed" {
  tab = with_lawn_selected()
  tab.type("Cut with", walk_behind)
  drag(tab, (70.0, 40.0), (72.0, 42.0))
  enter(tab, "Width", "30")
  enter(tab, "Name", "Front lawn")
  tab.click("Mowers")
  enter(tab, css(".mower-1 [name=width]"), "18")
  expect saved_plan(tab).items[0].shape == box(32, 12, 62, 52)
  expect choice_and_total(tab) == "Walk-behind (18 in), 1 h 37 min"
}

test "the keys choose a mower and undo that, and don't act on the map meanwhile" {
  tab = open_with(three_mower_lawn())
  tab.focus("Site plan")
  tab.press("space")
  tab.press_in("Margin (in)", "tab")
  expect tab.is_focused("Cut with")
  for key in ["space", "down", "down", "enter"] { tab.press(key) }
  expect choice_and_total(tab) == "{walk_behind}, 1 h 37 min"
  tab.press("ctrl+z")
  expect choice_and_total(tab) == "Widest, 28 min" and tab.is_disabled("Undo")

  // On the map, these would take the post tool, move the lawn and delete it.
  for key in ["p", "up", "delete"] { tab.press(key) }
  expect choice_and_total(tab) == "{walk_behind}, 1 h 37 min"
  expect saved_plan(tab).items[0].shape == box(30, 10, 90, 50)
}

test "a finger chooses a mower on a phone, where the longest name fits" {
  var plan = three_mower_lawn()
  plan.mowers[1].name = "W".repeat(24)
  tab = open_with(plan)
  tab.resize(320, 700)
  tap_at(tab, 60.0, 30.0)
  tab.type("Cut with", plan.mowers[1].title())
  expect text_of(tab, "#total") == "1 h 37 min" and not tab.overflows_horizontally(css("html"))
}

test "a second tab follows a choice, and can remove its mower" {
  tab = with_lawn_selected()
  other = open_tab("/")
  tab.type("Cut with", walk_behind)
  expect becomes_true(10s, () => text_of(other, "#total") == "1 h 37 min")
  other.click("Mowers")
  other.click("Remove Walk-behind")
  expect becomes_true(10s, () => choice_and_total(tab) == "Widest, 28 min")
  expect tab.texts(css("option")) == ["Widest", zero_turn, push_mower]
}
