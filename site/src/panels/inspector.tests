import test_tabs { css }
import ../plan/item { Kind }
import ../plan/shape { Shape }
import ../plan/sketches { box, disc, three_mower_lawn, two_mower_lawn }
import ../visits { click_at, drag, enter, open_with, point_at, saved_plan, swipe, tap_at, text_of }

with test_tabs

test "joining trees saves what its button said" {
  var plan = two_mower_lawn()
  for x in [50, 54, 58] { plan.add(:tree, disc(x, 30, 9)) }
  tab = open_with(plan)
  drag(tab, (45.0, 25.0), (65.0, 35.0))

  // The trees take 42 minutes of stops, and 8 to trim 14 feet. The bed is 13.5 by 5.5 feet, so it
  // takes 14 of stops, 12 to edge 33 feet and 6 to weed round the trunks, and there's a minute less
  // of mowing.
  expect text_of(tab, "#total, #cost b, #saving")
    == "1 h 31 min | +50 min | +50 min | Saves 19 min a season"
  tab.click("Join into one bed")
  expect text_of(tab, "#total, .inspector h2") == "1 h 12 min | Bed 1"
  tab.click("Delete")
  expect saved_plan(tab) == plan
}

test "a bed keeps its name when a tree is joined to it, and one Undo brings back its outline" {
  var plan = three_mower_lawn()
  plan.add(:bed, box(50, 20, 70, 40))
  plan.items[2].name = "Rose bed"
  plan.add(:tree, disc(76, 30, 9))
  tab = open_with(plan)
  drag(tab, (45.0, 15.0), (85.0, 45.0))
  tab.click("Join into one bed")
  expect text_of(tab, ".inspector h2") == "Rose bed" and tab.count(css(".thing.bed")) == 1
  area = text_of(tab, "tbody tr:last-child > :nth-child(2)")
  expect area.strip_suffix(" sq ft")?.to_int() is some(495..=540)
  point_at(tab, 49.0, 30.0)
  expect text_of(tab, "#readout li") == "Zero-turn (72 in)"

  joined = saved_plan(tab)
  drag(tab, (45.0, 15.0), (85.0, 45.0))
  expect text_of(tab, ".inspector h2") == "2 things" and not tab.is_visible("Join into one bed")
  tab.press("j")
  expect saved_plan(tab) == joined
  tab.click("Undo")
  expect saved_plan(tab) == plan
}

test "a bank goes to the rider once it's gentle enough, and a bad slope is refused" {
  var plan = two_mower_lawn()
  plan.add(:bank, box(40, 35, 60, 40))
  tab = open_with(plan)
  click_at(tab, 50.0, 37.0)
  tab.type("Slope (°)", "95")
  tab.press("enter")
  expect text_of(tab, "#total") == "1 h 15 min"
  tab.type("Slope (°)", "15")
  tab.press("enter")
  expect text_of(tab, ".caption, #total") == "15° | 41 min"
}

test "a half-finished entry goes to the thing that it was typed for" {
  var plan = two_mower_lawn()
  for x in [40, 60] { plan.add(:tree, disc(x, 30, 9)) }
  tab = open_with(plan)
  click_at(tab, 40.0, 30.0)
  tab.type("Thickness (in)", "30")
  click_at(tab, 60.0, 30.0)
  expect tab.value("Thickness (in)") == "18"
  expect saved_plan(tab).items[2..].map(item => item.shape.radius) == [15, 9]
}

test "a name that's been typed is kept when a finger picks another tree" {
  var plan = two_mower_lawn()
  for x in [40, 60] { plan.add(:tree, disc(x, 30, 9)) }
  tab = open_with(plan)
  click_at(tab, 40.0, 30.0)
  tab.type("Name", "Oak")
  tap_at(tab, 60.0, 30.0)
  expect text_of(tab, ".inspector h2") == "Tree 2"
  expect saved_plan(tab).items[2..].map(item => item.name) == ["Oak", "Tree 2"]
}

test "an entry in any field is kept, whatever a finger then does on the map" {
  set_time_limit(120s)
  (kind, field) = each(
    (Kind.bank, "Name"),
    (Kind.bank, "Slope (°)"),
    (Kind.bank, "Margin (in)"),
    (Kind.sign, "Thickness (in)"),
  )
  var plan = two_mower_lawn()
  plan.add(kind, Shape { ..box(40, 20, 50, 30), radius: 3 })
  plan.add(:tree, disc(60, 30, 9))
  tab = open_with(plan)
  click_at(tab, 45.0, 25.0)

  // It taps the tree, drags the tree, and taps the pavement.
  for (entry, from, to) in [("30", 60.0, 60.0), ("32", 60.0, 67.0), ("34", 96.0, 96.0)] {
    tab.type(field, entry)
    if to == from { tap_at(tab, from, 30.0) } else { swipe(tab, (from, 30.0), (to, 30.0)) }
    tab.press("escape")
    click_at(tab, 45.0, 25.0)
    expect tab.value(field) == entry
  }
}

// The paving takes half of the lawn, and 28 × 1,200 ÷ 1,650 is 20.4.
test "a lawn that's brought to the front covers the paving that was over it" {
  var plan = two_mower_lawn()
  plan.add(:paving, box(60, 0, 95, 60))
  tab = open_with(plan)
  click_at(tab, 45.0, 30.0)
  expect text_of(tab, "#total") == "20 min"
  tab.click("Bring to front")
  expect text_of(tab, "#total") == "41 min" and not tab.is_visible("Bring to front")
  expect saved_plan(tab).items.map(item => item.name) == ["Trailer 1", "Paving 1", "Lawn 1"]
}

test "a thing can be renamed and given a margin, but not left without a name" {
  var plan = two_mower_lawn()
  plan.add(:bed, box(50, 20, 70, 30))
  tab = open_with(plan)
  click_at(tab, 60.0, 25.0)
  enter(tab, "Name", " Roses ")
  enter(tab, "Name", " ")
  enter(tab, "Margin (in)", "12")
  enter(tab, "Margin (in)", "601")
  plan.items[2].name = "Roses"
  plan.items[2].shape.radius = 12
  expect saved_plan(tab) == plan
}

// A bed 5.5 feet across takes 6 minutes to edge where the trunk took 3 to trim, and 2 to weed.
// There's a minute less of mowing.
test "the offer says so when mulch would add labor" {
  var plan = two_mower_lawn()
  plan.add(:tree, disc(50, 30, 9))
  tab = open_with(plan)
  click_at(tab, 50.0, 30.0)
  expect text_of(tab, "#total, #saving") == "58 min | Adds 4 min a season"
  tab.click("Mulch round it")
  expect text_of(tab, "#total") == "1 h 02 min"
}

// The figures are worked out in map/pointing.tests.
test "a selection's cost has its hand trimming first, and then its total" {
  var plan = two_mower_lawn()
  plan.add(:bed, box(50, 20, 70, 30))
  tab = open_with(plan)
  click_at(tab, 60.0, 25.0)
  expect text_of(tab, "#cost b") == "+35 min | +51 min"
}

test "a thickness or a margin reads back as typed, or is refused with what to enter" {
  (kind, field, typed, advice) = each(
    (
      Kind.tree,
      "Thickness (in)",
      "29",
      "Thickness: Enter an even number of inches, from 2 to 600.",
    ),
    (Kind.tree, "Thickness (in)", "0", "Thickness: Enter an even number of inches, from 2 to 600."),
    (Kind.bed, "Margin (in)", "0", "Margin: Enter from 1 to 600 inches."),
  )
  var plan = two_mower_lawn()
  plan.add(kind, disc(50, 30, 9))
  tab = open_with(plan)
  click_at(tab, 50.0, 30.0)
  enter(tab, field, typed)
  expect tab.is_visible(advice) and tab.is_disabled("Undo")
  enter(tab, field, "2 ft 6 in")
  expect tab.value(field) == "30"
}

test "a bank's slope refuses what it can't take, and says what to enter" {
  set_time_limit(120s)
  var plan = two_mower_lawn()
  plan.add(:bank, box(40, 20, 60, 40))
  tab = open_with(plan)
  click_at(tab, 50.0, 30.0)
  enter(tab, "Slope (°)", each("abc", "-1", "61", ""))
  expect tab.is_visible("Slope: Enter whole degrees, from 0 to 60.")
  expect tab.value("Slope (°)") == "20" and tab.is_disabled("Undo")
  for end in [0, 60] {
    enter(tab, "Slope (°)", "{end}")
    expect saved_plan(tab).items[2].slope == end
  }
}

test "a bed's margin can be typed in feet, up to 600 inches, and the labor follows" {
  tab = open_with(three_mower_lawn())
  tab.click("Bed")
  drag(tab, (50.0, 20.0), (70.0, 40.0))
  expect text_of(tab, "#total") == "1 h 46 min"
  enter(tab, "Margin (in)", "51 ft")
  expect tab.is_visible("Margin: Enter from 0 to 600 inches.")
  enter(tab, "Margin (in)", "1 ft")
  expect tab.value("Margin (in)") == "12" and text_of(tab, "#total") == "1 h 55 min"
}
